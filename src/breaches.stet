// Broken pairs. A member breaks one by casting any ballot on a day when it's in force.
import json { Json }
import sql { Row }
import time { Date }
import server/db { Page }
import server/http
import server/verbs { Verbs }
import ./access { Clerk }
import ./inputs { OfMember, Paging, Period }
import ./pairs
import ./results
import ./rules/chamber { Position }
import ./votes

pub fn add_routes(edit router: http.Router<Text>) { router.read("GET /broken-pairs", list) }

// If both members turned up, each has one of these.
data Breach is Json, Row {
  pair_id: Int,
  vote_id: Int,
  day: Date,
  member_id: Int,
  ballot: Position,
  partner_id: Int,
  partner_stayed_away: Bool,
}

fn list(_: Clerk, period: Period, filter: OfMember, paging: Paging) -> Page<Breach> {
  var found: sql.Rows<Breach> = """
    select bond.pair_id, vote.id as vote_id, vote.day, bond.member_id, ballot.position as ballot,
      bond.partner_id,
      not exists (
        select 1 from {results.ballots()}
        where ballot.vote_id = vote.id and ballot.member_id = bond.partner_id
      ) as partner_stayed_away
    from (select * from {pairs.bonds()}) bond
      join {votes.in_period(period)}
        on vote.day between bond.first_day and coalesce(bond.last_day, 'infinity')
      join {results.ballots()} on ballot.vote_id = vote.id and ballot.member_id = bond.member_id
    """
  if filter.member_id is some(id) { found = found.where("member_id = {id}") }
  db.page<Breach>(found, "day, vote_id, member_id", paging.page())
}
