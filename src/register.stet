// The one way to write a term, a membership, a party's side or a pair.
//
// The day on which a pair lapses follows from those. It's stored so that the database can keep each
// member to one pair at a time, so every write has to work it out again. No route can forget to,
// since the tables' lines are private, and rows that can be written are only lent to one statement.
import error
import sql
import time { Date }
import server/db { Tx }
import server/tables
import ./history
import ./members { Membership }
import ./pairs { Pair }
import ./parties { Alignment }
import ./rules/days { Span }
import ./rules/pairing
import ./terms { Term }

// The row that a write returns says which pairs to settle, so the columns that say so are fixed.
pub type Terms {}

Terms is tables.Shared {
  name = "term"
  fixed = ["member_id"]
}

pub type Memberships {}

Memberships is tables.Shared {
  name = "membership"
  fixed = ["member_id"]
}

pub type Alignments {}

Alignments is tables.Shared {
  name = "alignment"
  fixed = ["first_day"]
}

pub type Pairs {}

Pairs is tables.Shared {
  name = "pair"
  fixed = ["member_id", "partner_id", "first_day"]
}

// ## Reading
//
// Other modules call their one table `rows`. This one has four.

pub fn term_rows() -> sql.Rows<Terms> { Terms.rows().read_only() }

pub fn membership_rows() -> sql.Rows<Memberships> { Memberships.rows().read_only() }

pub fn alignment_rows() -> sql.Rows<Alignments> { Alignments.rows().read_only() }

pub fn pair_rows() -> sql.Rows<Pairs> { Pairs.rows().read_only() }

pub fn pairs_of(member_id: Int) -> sql.Rows<Pairs> {
  pair_rows().where_any(["member_id = {member_id}", "partner_id = {member_id}"])
}

// ## Writing
//
// Each takes a statement that writes one row and returns it, and fails with 404 if it finds none.

pub type Writable<Table> = sql.Writable<Table, sql.Everyone>
pub type Write<Row> = sql.Statement<sql.Returning<Row>>

pub fn write_term(edit tx: Tx, write: fn(Writable<Terms>) -> Write<Term>) -> Term {
  claim if succeeds {
    after Tx.execute_one<Term> returned some(term) { settle_member(_, term.member_id) returned _ }
  }

  term = error.found(tx.execute_one<Term>(write(Terms.rows())))
  settle_member(edit tx, term.member_id)
  term
}

pub fn write_membership(edit tx: Tx, write: fn(Writable<Memberships>) -> Write<Membership>) {
  claim if succeeds {
    after Tx.execute_one<Membership> returned some(joined) {
      settle_member(_, joined.member_id) returned _
    }
  }

  joined = error.found(tx.execute_one<Membership>(write(Memberships.rows())))
  settle_member(edit tx, joined.member_id)
}

pub fn write_alignment(edit tx: Tx, write: fn(Writable<Alignments>) -> Write<Alignment>) {
  claim if succeeds {
    after Tx.execute_one<Alignment> returned some(aligned) {
      settle_from(_, aligned.first_day) returned _
    }
  }

  aligned = error.found(tx.execute_one<Alignment>(write(Alignments.rows())))
  settle_from(edit tx, aligned.first_day)
}

// Returns the pair's id, as its row may change again when it's settled.
pub fn write_pair(edit tx: Tx, write: fn(Writable<Pairs>) -> Write<Int>) -> Int {
  claim if succeeds {
    after Tx.execute_one<Int> returned some(id) { settle_pair(_, id) returned _ }
  }

  id = error.found(tx.execute_one<Int>(write(Pairs.rows())))
  settle_pair(edit tx, id)
  id
}

// ## Settling

fn settle_member(edit tx: Tx, member_id: Int) { settle(edit tx, pairs_of(member_id)) }

fn settle_from(edit tx: Tx, day: Date) {
  settle(edit tx, pair_rows().where("last_day is null or last_day >= {day}"))
}

fn settle_pair(edit tx: Tx, id: Int) { settle(edit tx, pair_rows().where("id = {id}")) }

// Works each lapse out afresh, so that correcting a mistake also restores the pair that it ended.
fn settle(edit tx: Tx, rows: sql.Rows<Pairs>) {
  found = tx.all<Pair>("select * from {rows} order by id")
  from = found.map(pair => pair.first_day).min() else return
  ids = found.map(pair => pair.member_id) + found.map(pair => pair.partner_id)
  paired = history.load_members(edit tx, ids, from, Date.from_day_number(days.last_day))
  sides = history.load_sides(edit tx)

  for pair in found {
    lapse = pairing.lapse(
      history.member_in(paired, pair.member_id),
      history.member_in(paired, pair.partner_id),
      sides,
      Span.of(pair.first_day, pair.last_day),
    )
    lapsed_on = lapse.map(each => Date.from_day_number(each.day))
    tx.save(Pairs.rows(), pair, Pair { ..pair, lapsed_on, lapse_cause: lapse?.cause })
  }
}
