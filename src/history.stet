// Reads the tables into the plain values that src/rules works on. What's loaded is complete for the
// days that were asked for, and says nothing reliable about any others.
import sql { Row }
import time { Date }
import server/db { Tx }
import ./leaves
import ./members { Membership }
import ./pairs
import ./parties { Alignment }
import ./recalls
import ./register
import ./rules/chamber { Chamber, Member, Seat, Term }
import ./rules/days { Span, Timeline }
import ./rules/pairing { Sides }
import ./seats
import ./suspensions
import ./terms
import ./votes

// Every seat, and everyone who holds one on any of these days.
pub fn load_chamber(edit tx: Tx, from: Date, to: Date) -> Chamber {
  held = tx.all<terms.Term>("""
    select * from {register.term_rows()}
    where first_day <= {to} and (last_day is null or last_day >= {from})
    """)
  by_seat = held.group_by(term => term.seat_id)
  Chamber {
    seats: tx.all<Int>("select id from {seats.rows()} order by id").map(id => Seat {
      id,
      terms: (by_seat.get(id) else []).map(term => {
        Term { member_id: term.member_id, days: Span.of(term.first_day, term.last_day) }
      }),
    }),
    members: load_members(edit tx, held.map(term => term.member_id), from, to),
  }
}

type Kind = term | suspension | leave | pair
Kind is Row

data Spell is Row { kind: Kind, member_id: Int, first_day: Date, last_day: Date? }
data Recalled is Row { member_id: Int, vote_ids: List<Int> }

pub fn load_members(edit tx: Tx, ids: [Int], from: Date, to: Date) -> Map<Int, Member> {
  var loaded = Map.of(ids, id => (id, Member {}))

  memberships = tx.all<Membership>(
    "select * from {register.membership_rows()} where member_id = any({ids}) order by first_day"
  )
  for joined in memberships {
    edit member = loaded.get(joined.member_id) else panic("only these members were selected")
    member.party.add(joined.first_day.day_number(), joined.party_id)
  }

  spells = tx.all<Spell>("""
    select * from (
      select 'term' as kind, member_id, first_day, last_day from {register.term_rows()}
      union all
      select 'suspension', member_id, first_day, last_day from {suspensions.rows()}
      union all
      select 'leave', member_id, first_day, last_day from {leaves.granted()}
      union all
      select 'pair', member_id, first_day, free_from - 1 from {pairs.bonds()}
      where {pairs.bond_days} && daterange({from}, {to}, '[]')
    ) spell
    where member_id = any({ids}) and first_day <= {to} and (last_day is null or last_day >= {from})
    """)
  for spell in spells {
    edit member = loaded.get(spell.member_id) else panic("only these members were selected")
    span = Span.of(spell.first_day, spell.last_day)
    match spell.kind {
      :term => member.terms.push(span)
      :suspension => member.suspensions.push(span)
      :leave => member.leaves.push(span)
      :pair => member.pairs.push(span)
    }
  }

  called_back = tx.all<Recalled>("""
    select member_id, array_agg(vote_id) as vote_ids from {recalls.rows()}
    where member_id = any({ids})
      and vote_id in (select id from {votes.rows()} where day between {from} and {to})
    group by member_id
    """)
  for recalled in called_back {
    edit member = loaded.get(recalled.member_id) else panic("only these members were selected")
    member.recalls = Set.of(recalled.vote_ids)
  }

  loaded
}

pub fn member_in(loaded: Map<Int, Member>, id: Int) -> read Member {
  loaded.get(id) else panic("load_members has an entry for each id that it's given")
}

pub fn load_sides(edit tx: Tx) -> Sides {
  var sides: Sides = Map()
  for aligned in tx.all<Alignment>("select * from {register.alignment_rows()} order by first_day") {
    edit timeline = sides.get_or_insert(aligned.party_id, Timeline { initial: none })
    timeline.add(aligned.first_day.day_number(), aligned.side)
  }

  sides
}
