// Agreements for two opposing members both to stay away.
//
// The day on which a pair lapses follows from terms, memberships and sides. It's stored so that the
// database can keep each member to one pair at a time, so every write to those has to end with
// `settle_member` or `settle_from`.
import error
import json { Json }
import sql { Row }
import time { Date }
import server/db { Page, Tx }
import server/http { Created }
import server/row
import server/tables
import server/verbs { Verbs }
import ./access { Clerk }
import ./history
import ./inputs { Ending, OfMember, Paging }
import ./rules/days { Span }
import ./rules/pairing { Cause }

pub fn add_routes(edit router: http.Router<Text>) {
  router.read("GET /pairs", list)
  router.change("POST /pairs", add)
  router.change("PATCH /pairs/:id", set_ending)
  router.change("DELETE /pairs/:id", remove)
}

pub type Pairs {}

Pairs is tables.Shared {
  name = "pair"
  fixed = ["member_id", "partner_id", "first_day"]
}

data Pair is Row {
  id: Int,
  member_id: Int,
  partner_id: Int,
  first_day: Date,
  last_day: Date?,   // As it was agreed.
  lapsed_on: Date?,  // If it ends sooner, the first day on which it doesn't bind.
  lapse_cause: Cause?,
}

Pair is Json { writes_null = true }

// One member's half of a pair, with the days on which it's in force.
pub data Bond is Row {
  pair_id: Int,
  member_id: Int,
  partner_id: Int,
  first_day: Date,
  last_day: Date?,
}

pub fn bonds() -> sql.Rows<Bond> {
  """
    select pair.id as pair_id, half.member_id, half.partner_id, first_day,
      least(last_day, lapsed_on - 1) as last_day
    from {Pairs.rows()},
      lateral (values (pair.member_id, pair.partner_id), (pair.partner_id, pair.member_id))
        half (member_id, partner_id)
    where lapsed_on is distinct from first_day
    """
}

fn of_member(id: Int) -> sql.Rows<Pairs> {
  Pairs.rows().read_only().where_any(["member_id = {id}", "partner_id = {id}"])
}

fn find(edit tx: Tx, id: Int) -> Pair { error.found(tx.find<Pair>(Pairs.rows(), id)) }

fn list(_: Clerk, filter: OfMember, paging: Paging) -> Page<Pair> {
  found = if filter.member_id is some(id) { of_member(id) } else { Pairs.rows().read_only() }
  db.page<Pair>(found, "id", paging.page())
}

data NewPair is Json { member_id: Int, partner_id: Int, first_day: Date, last_day: Date? }

fn add(_: Clerk, edit tx: Tx, new: NewPair) -> Created<Pair> {
  id = row.required(tx.execute_one<Int>("""
    insert into {Pairs.rows()} (member_id, partner_id, first_day, last_day)
    values ({new.member_id}, {new.partner_id}, {new.first_day}, {new.last_day}) returning id
    """))
  check_can_pair(edit tx, new)
  Created(settled(edit tx, id))
}

fn check_can_pair(edit tx: Tx, new: NewPair) {
  both =
    history.load_members(edit tx, [new.member_id, new.partner_id], new.first_day, new.first_day)
  one = history.member_in(both, new.member_id)
  other = history.member_in(both, new.partner_id)
  day = new.first_day.day_number()
  if not one.has_seat_on(day) or not other.has_seat_on(day) {
    fail error.conflict("Both need a seat on the pair's first day.", code: "not_seated")
  }

  if not pairing.are_opposed(one, other, history.load_sides(edit tx), day) {
    fail error.conflict("They aren't on opposite sides on its first day.", code: "not_opposed")
  }
}

fn set_ending(_: Clerk, edit tx: Tx, id: Int, ending: Ending) -> Pair {
  tx.must_change("update {Pairs.rows()} set last_day = {ending.date()} where id = {id}")
  settled(edit tx, id)
}

fn remove(_: Clerk, edit tx: Tx, id: Int) {
  tx.must_change("delete from {Pairs.rows()} where id = {id}")
}

// ## Lapses

// Call this after changing the member's terms or memberships.
pub fn settle_member(edit tx: Tx, member_id: Int) { settle(edit tx, of_member(member_id)) }

// Call this after changing a party's side from that day on.
pub fn settle_from(edit tx: Tx, day: Date) {
  settle(edit tx, Pairs.rows().read_only().where("last_day is null or last_day >= {day}"))
}

fn settled(edit tx: Tx, id: Int) -> Pair {
  settle(edit tx, Pairs.rows().read_only().where("id = {id}"))
  find(edit tx, id)
}

// Works each lapse out afresh, so that correcting a mistake also restores the pair that it ended.
fn settle(edit tx: Tx, rows: sql.Rows<Pairs>) {
  found = tx.all<Pair>("select * from {rows} order by id")
  from = found.map(pair => pair.first_day).min() else return
  ids = found.map(pair => pair.member_id) + found.map(pair => pair.partner_id)
  paired = history.load_members(edit tx, ids, from, Date.from_day_number(days.last_day))
  sides = history.load_sides(edit tx)

  for pair in found {
    lapse = pairing.lapse(
      history.member_in(paired, pair.member_id),
      history.member_in(paired, pair.partner_id),
      sides,
      Span.of(pair.first_day, pair.last_day),
    )
    lapsed_on = lapse.map(each => Date.from_day_number(each.day))
    tx.save(Pairs.rows(), pair, Pair { ..pair, lapsed_on, lapse_cause: lapse?.cause })
  }
}
