// The report of broken pairs.
import json { Json }
import sql { Row }
import time { Date }
import server/db { Page, Tx }
import server/http
import server/verbs { Verbs }
import ./access { Clerk }
import ./inputs { OfMember, Paging, Period }
import ./pairs { Bond }
import ./results
import ./rules/chamber { Position }
import ./votes

pub fn add_routes(edit router: http.Router<Text>) { router.query("GET /broken-pairs", list) }

// If both members turned up, each has one of these.
data Breach is Json, Row {
  pair_id: Int,
  vote_id: Int,
  day: Date,
  member_id: Int,
  ballot: Position,
  partner_id: Int,
  partner_stayed_away: Bool,
}

fn list(_: Clerk, edit tx: Tx, period: Period, whose: OfMember, paging: Paging) -> Page<Breach> {
  start = first_vote(edit tx, period, paging) else return Page { items: [], next: none }
  (_, to) = period.ends()
  found = breaches_among(turnouts(held_from(start, to), whose.narrow(pairs.bonds())))
  tx.page<Breach>(found, report_order(), paging.page())
}

// ## The rule

// What a member and their partner did in one vote, on a day when their pair was in force.
data Turnout is Row {
  pair_id: Int,
  vote_id: Int,
  day: Date,
  is_first_day: Bool,  // Of the pair.
  member_id: Int,
  ballot: Position?,
  partner_id: Int,
  partner_stayed_away: Bool,
}

// Any ballot breaks a pair. But if both vote on its first day, that's taken to have been before
// they agreed it.
fn breaches_among(found: sql.Rows<Turnout>) -> sql.Rows<Breach> {
  """
    select pair_id, vote_id, day, member_id, ballot, partner_id, partner_stayed_away from {found}
    where ballot is not null and (partner_stayed_away or not is_first_day)
    """
}

// ## Reading no more than a page needs
//
// Postgres plans a subquery that ends in `offset 0` by itself. The two here make it go through the
// votes in order, look up each one's pairs, and stop when the page is full. Otherwise it may go
// through every pair or ballot that there has ever been.

data Held is Row { id: Int, day: Date }

fn held_from(start: Place, to: Date) -> sql.Rows<Held> {
  """
    select id, day from {votes.rows()}
    where is_held and (day, id) >= ({start.day}, {start.vote_id}) and day <= {to}
    order by day, id offset 0
    """
}

fn turnouts(held: sql.Rows<Held>, bonds: sql.Rows<Bond>) -> sql.Rows<Turnout> {
  """
    select held.id as vote_id, held.day, paired.*
    from {held}, lateral (
      select bond.pair_id, bond.member_id, bond.partner_id,
        held.day = bond.first_day as is_first_day,
        (select position from {results.rows()}
          where ballot.vote_id = held.id and ballot.member_id = bond.member_id) as ballot,
        (select position from {results.rows()}
          where ballot.vote_id = held.id and ballot.member_id = bond.partner_id
        ) is null as partner_stayed_away
      from {bonds} where {pairs.bond_days} @> held.day
      offset 0
    ) paired
    """
}

// A place in the report's order, which is what a page's `after` holds.
data Place is Row { day: Date, vote_id: Int, member_id: Int }

fn report_order<R: Row>() -> sql.Order<R> { "day, vote_id, member_id" }

// The earliest vote that can have a row on this page.
//
// Only `page` can read an `after`, and no index leads to one in the report itself, whose order
// spans two tables. So this pages through the votes, as if each had one row at its very end. The
// last page may have stopped partway through a vote, and that vote's end still comes after it.
fn first_vote(edit tx: Tx, period: Period, paging: Paging) -> Place? {
  after_every_member = Int.max_value()
  vote_ends: sql.Rows<Place> = """
    select day, id as vote_id, {after_every_member}::bigint as member_id
    from {votes.in_period(period)}
    """
  wanted = db.PageRequest { ..paging.page(), limit: 1 }
  tx.page<Place>(vote_ends, report_order(), wanted).items.first()
}
