// Agreements for two opposing members both to stay away. register.stet works out when each
// one lapses.
import error
import json { Json }
import sql { Row }
import time { Date }
import server/db { Page, Tx }
import server/http { Created }
import server/verbs { Verbs }
import ./access { Clerk }
import ./history
import ./inputs { Ending, OfMember, Paging }
import ./register
import ./rules/pairing { Cause }

pub fn add_routes(edit router: http.Router<Text>) {
  router.read("GET /pairs", list)
  router.change("POST /pairs", add)
  router.change("PATCH /pairs/:id", set_ending)
  router.change("DELETE /pairs/:id", remove)
}

pub data Pair is Row {
  id: Int,
  member_id: Int,
  partner_id: Int,
  first_day: Date,
  last_day: Date?,   // As it was agreed.
  lapsed_on: Date?,  // If it ends sooner, the first day on which it doesn't bind.
  lapse_cause: Cause?,
}

Pair is Json { writes_null = true }

// One member's half of a pair, with the days on which it's in force.
pub data Bond is Row {
  pair_id: Int,
  member_id: Int,
  partner_id: Int,
  first_day: Date,
  free_from: Date?,  // The day after its last, or the day on which it lapses if that's sooner.
}

// A bond's days as a range. To find bonds by day, compare this, as it's what already_paired's index
// holds.
pub const bond_days: Sql = "daterange(bond.first_day, bond.free_from)"

// A pair that lapses on its first day is void. It's never in force, so it has no bonds.
pub fn bonds() -> sql.Rows<Bond> {
  """
    select pair.id as pair_id, half.member_id, half.partner_id, first_day,
      least(last_day + 1, lapsed_on) as free_from
    from {register.pair_rows()},
      lateral (values (pair.member_id, pair.partner_id), (pair.partner_id, pair.member_id))
        half (member_id, partner_id)
    where lapsed_on is distinct from first_day
    """
}

fn find(edit tx: Tx, id: Int) -> Pair { error.found(tx.find<Pair>(register.pair_rows(), id)) }

// A member may be either half of a pair, so `OfMember.narrow` won't do.
fn list(_: Clerk, whose: OfMember, paging: Paging) -> Page<Pair> {
  found = if whose.member_id is some(id) { register.pairs_of(id) } else { register.pair_rows() }
  db.page<Pair>(found, "id", paging.page())
}

data NewPair is Json { member_id: Int, partner_id: Int, first_day: Date, last_day: Date? }

fn add(_: Clerk, edit tx: Tx, new: NewPair) -> Created<Pair> {
  id = register.write_pair(edit tx, pairs => """
    insert into {pairs} (member_id, partner_id, first_day, last_day)
    values ({new.member_id}, {new.partner_id}, {new.first_day}, {new.last_day}) returning id
    """)
  check_can_pair(edit tx, new)
  Created(find(edit tx, id))
}

fn check_can_pair(edit tx: Tx, new: NewPair) {
  both =
    history.load_members(edit tx, [new.member_id, new.partner_id], new.first_day, new.first_day)
  one = history.member_in(both, new.member_id)
  other = history.member_in(both, new.partner_id)
  day = new.first_day.day_number()
  if not one.has_seat_on(day) or not other.has_seat_on(day) {
    fail error.conflict("Both need a seat on the pair's first day.", code: "not_seated")
  }

  if not pairing.are_opposed(one, other, history.load_sides(edit tx), day) {
    fail error.conflict("They aren't on opposite sides on its first day.", code: "not_opposed")
  }
}

fn set_ending(_: Clerk, edit tx: Tx, id: Int, ending: Ending) -> Pair {
  last_day = ending.date()
  _ = register.write_pair(edit tx, pairs => {
    "update {pairs} set last_day = {last_day} where id = {id} returning id"
  })

  find(edit tx, id)
}

fn remove(_: Clerk, edit tx: Tx, id: Int) {
  _ = register.write_pair(edit tx, pairs => "delete from {pairs} where id = {id} returning id")
}
