// Asking for leave. A request that's safe is granted at once, and any other waits for a whip.
part of leaves

data NewLeave is Json { member_id: Int, first_day: Date, last_day: Date }
data Asked is Json { leave: Leave, effects: List<Effect> }

// A type is only read from one place in a request, so this one reads the same fields from a query.
data NewLeaveInQuery is http.Query { new: Flat<NewLeave> }

// Weighs a request as things stand, and saves nothing.
fn preview(_: Clerk, edit tx: Tx, query: NewLeaveInQuery) -> Weighing {
  new = query.new.value
  _ = members.find(edit tx, new.member_id)
  weigh(edit tx, new.member_id, new.first_day, new.last_day)
}

// Writes take turns, so two requests can't both be given the last spare vote.
fn ask(_: Clerk, edit tx: Tx, new: NewLeave) -> Created<Asked> {
  // What's saved is granted exactly if that same request has just been found safe.
  claim before insert(_, saved, status) {
    last weigh(_, saved.member_id, saved.first_day, saved.last_day) returned found
      and (status is :granted) == found.is_safe
  }

  weighed = weigh(edit tx, new.member_id, new.first_day, new.last_day)
  leave = insert(edit tx, new, if weighed.is_safe { :granted } else { :pending })
  Created(Asked { leave, effects: weighed.effects })
}

fn weigh(edit tx: Tx, member_id: Int, first_day: Date, last_day: Date) -> Weighing {
  // The answer is that of the proved rule, for this member, with the chamber as it is on these
  // days.
  claim before weighing.weigh(house, _, who, days) {
    who == member_id
      and days == Span.of(first_day, last_day)
      and last history.load_chamber(_, first_day, last_day) returned loaded
      and identical(house, loaded)
  }

  // Every vote that was loaded for these days is weighed.
  claim before votes.in_period(period) { period == Period { from: first_day, to: last_day } }
  claim before weighing.weigh(_, weighed, _, _) {
    last votes.all returned loaded
      and weighed.size == loaded.size
      and every at, vote in loaded { weighed[at].id == vote.id.value }
  }

  claim if succeeds { last weighing.weigh returned found and found == result }
  claim if succeeds {
    result.is_safe == result.effects.all(effect => effect.finding is :keeps_margin)
  }

  affected = votes.all(edit tx, votes.in_period(Period { from: first_day, to: last_day }))
  weighing.weigh(
    history.load_chamber(edit tx, first_day, last_day),
    affected.map(vote => vote.plain()),
    member_id,
    Span.of(first_day, last_day),
  )
}

fn insert(edit tx: Tx, new: NewLeave, status: Status) -> Leave {
  row.required(tx.execute_one<Leave>("""
    insert into {Leaves.rows()} (member_id, first_day, last_day, status)
    values ({new.member_id}, {new.first_day}, {new.last_day}, {status}) returning *
    """))
}
