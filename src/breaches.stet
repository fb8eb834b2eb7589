// Broken pairs. A member breaks one by casting any ballot on a day when it's in force. But if
// both vote on its first day, that's taken to have been before they agreed it.
import json { Json }
import sql { Row }
import time { Date }
import server/db { Page }
import server/http
import server/verbs { Verbs }
import ./access { Clerk }
import ./inputs { OfMember, Paging, Period }
import ./pairs
import ./results
import ./rules/chamber { Position }
import ./votes

pub fn add_routes(edit router: http.Router<Text>) { router.read("GET /broken-pairs", list) }

// If both members turned up, each has one of these.
data Breach is Json, Row {
  pair_id: Int,
  vote_id: Int,
  day: Date,
  member_id: Int,
  ballot: Position,
  partner_id: Int,
  partner_stayed_away: Bool,
}

fn list(_: Clerk, period: Period, filter: OfMember, paging: Paging) -> Page<Breach> {
  // `offset 0` makes Postgres start from each pair's own days. Otherwise it may go through every
  // ballot that was ever cast.
  var found: sql.Rows<Breach> = """
    select bond.pair_id, bond.member_id, bond.partner_id, covered.vote_id, covered.day,
      covered.ballot, covered.partner_stayed_away
    from (select * from {pairs.bonds()}) bond,
      lateral (
        select vote.id as vote_id, vote.day, (
          select position from {results.ballots()}
          where ballot.vote_id = vote.id and ballot.member_id = bond.member_id
        ) as ballot, not exists (
          select 1 from {results.ballots()}
          where ballot.vote_id = vote.id and ballot.member_id = bond.partner_id
        ) as partner_stayed_away
        from {votes.in_period(period)}
        where vote.day between bond.first_day and coalesce(bond.last_day, 'infinity')
        offset 0
      ) covered
    where covered.ballot is not null
      and (covered.partner_stayed_away or covered.day > bond.first_day)
    """
  if filter.member_id is some(id) { found = found.where("member_id = {id}") }
  db.page<Breach>(found, "day, vote_id, member_id", paging.page())
}
