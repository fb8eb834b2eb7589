// Broken pairs. A member breaks one by casting any ballot on a day when it's in force. But if
// both vote on its first day, that's taken to have been before they agreed it.
import json { Json }
import sql { Row }
import time { Date }
import server/db { Page, Tx }
import server/http
import server/verbs { Verbs }
import ./access { Clerk }
import ./inputs { OfMember, Paging, Period }
import ./pairs
import ./results
import ./rules/chamber { Position }
import ./votes

pub fn add_routes(edit router: http.Router<Text>) { router.query("GET /broken-pairs", list) }

// If both members turned up, each has one of these.
data Breach is Json, Row {
  pair_id: Int,
  vote_id: Int,
  day: Date,
  member_id: Int,
  ballot: Position,
  partner_id: Int,
  partner_stayed_away: Bool,
}

fn list(_: Clerk, edit tx: Tx, period: Period, whose: OfMember, paging: Paging) -> Page<Breach> {
  start = first_vote(edit tx, period, paging) else return Page { items: [], next: none }
  (_, to) = period.ends()
  bonds = whose.narrow(pairs.bonds())

  // `offset 0` makes Postgres go through the votes in order, and stop when the page is full.
  // Otherwise it may go through every pair or ballot that there has ever been.
  found: sql.Rows<Breach> = """
    select vote.id as vote_id, vote.day, paired.*
    from (
        select id, day from {votes.rows()}
        where is_held and (day, id) >= ({start.day}, {start.vote_id}) and day <= {to}
        order by day, id offset 0
      ) vote,
      lateral (
        select bond.pair_id, bond.first_day, bond.member_id, bond.partner_id, (
          select position from {results.rows()}
          where ballot.vote_id = vote.id and ballot.member_id = bond.member_id
        ) as ballot, (
          select position from {results.rows()}
          where ballot.vote_id = vote.id and ballot.member_id = bond.partner_id
        ) is null as partner_stayed_away
        from {bonds} where bond.days @> vote.day
        offset 0
      ) paired
    where paired.ballot is not null and (paired.partner_stayed_away or vote.day > paired.first_day)
    """
  tx.page<Breach>(found, "day, vote_id, member_id", paging.page())
}

// A place in the report's order.
data Place is Row { day: Date, vote_id: Int, member_id: Int }

// The earliest vote that can have a row on this page. No index leads to `after` in the report
// itself, whose order spans two tables. So it's looked up among the votes, each of which stands
// after the last row that it could have.
fn first_vote(edit tx: Tx, period: Period, paging: Paging) -> Place? {
  ends: sql.Rows<Place> = """
    select day, id as vote_id, {Int.max_value()}::bigint as member_id from {votes.in_period(period)}
    """
  wanted = db.PageRequest { ..paging.page(), limit: 1 }
  tx.page<Place>(ends, "day, vote_id, member_id", wanted).items.first()
}
