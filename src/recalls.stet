// A recall brings one member back from one granted leave for one vote.
import error
import json { Json }
import sql { Row }
import time { Date }
import server/db { Page, Tx }
import server/http { Created }
import server/tables
import server/verbs { Verbs }
import ./access { Clerk, Whip }
import ./forecasts
import ./inputs { OfMember, Paging }
import ./leaves
import ./members
import ./refusals
import ./results
import ./rules/recalling { Absentee, Plan }
import ./votes { Vote }

pub fn add_routes(edit router: http.Router<Text>) {
  // A clerk may only read.
  claim before http.Router.adds(_, route, _) { route.entry is :staff or not route.writes }

  router.read("GET /recalls", list)
  router.query("GET /votes/:id/recall-plan", show_plan)
  router.change("POST /votes/:id/recalls", recall)
  router.change("DELETE /recalls/:id", remove)
}

pub type Recalls {}

Recalls is tables.Shared {
  name = "recall"
  fixed = ["vote_id", "member_id", "leave_id", "recalled_by"]
}

pub fn rows() -> sql.Rows<Recalls> { Recalls.rows().read_only() }

data Recall is Row {
  id: Int,
  vote_id: Int,
  member_id: Int,
  leave_id: Int,
  recalled_by: Int,  // The whip's account.
  has_voted: Bool?,  // It's none until the vote is held.
}

Recall is Json { writes_null = true }

fn with_turnout() -> sql.Rows<Recall> {
  """
    select recall.*, (
      select exists (
        select 1 from {results.rows()}
        where ballot.vote_id = recall.vote_id and ballot.member_id = recall.member_id)
      from {votes.rows()} where vote.id = recall.vote_id and vote.is_held
    ) as has_voted
    from {Recalls.rows()}
    """
}

data OfVote is http.Query { vote_id: Int? = none }

fn list(_: Clerk, which: OfVote, whose: OfMember, paging: Paging) -> Page<Recall> {
  var found = with_turnout()
  if which.vote_id is some(id) { found = found.where("vote_id = {id}") }
  db.page<Recall>(whose.narrow(found), "id", paging.page())
}

// ## Whom to call

data Candidate is Json { member_id: Int, name: Text, leave_id: Int, is_suggested: Bool }
data Advice is Json { shortfall: u64, is_enough: Bool, candidates: List<Candidate> }

fn show_plan(_: Clerk, edit tx: Tx, id: Int) -> Advice {
  plan = plan_for(edit tx, votes.find_not_held(edit tx, id))
  candidates = List.filled_by(plan.candidates.size, at => {
    each = plan.candidates[at]
    Candidate {
      member_id: each.member_id,
      name: each.name,
      leave_id: each.leave_id,
      is_suggested: at < plan.shortfall,
    }
  })

  Advice { shortfall: plan.shortfall, is_enough: plan.is_enough, candidates }
}

fn plan_for(edit tx: Tx, vote: Vote) -> Plan {
  expected = forecasts.for_vote(edit tx, vote)
  absentees = tx.all<Absentee>("""
    select leave.member_id, member.name, leave.id as leave_id, leave.is_protected, burden.*
    from {leaves.granted()} join {members.rows()} on member.id = leave.member_id,
      lateral (
        select count(*) filter (where vote.day = {vote.day}) > 0 as is_recalled_that_day,
          count(distinct vote.day) as days_recalled
        from {Recalls.rows()} join {votes.rows()} on vote.id = recall.vote_id
        where recall.member_id = leave.member_id
      ) burden
    where {vote.day} between leave.first_day and leave.last_day
    """)
  recalling.plan(expected, vote.plain(), Map.of(absentees, each => (each.member_id, each)))
}

// ## Recalling

data NewRecalls is Json { member_ids: List<Int> }
data Recalled is Json { recalls: List<Recall> }

// Writes take turns, so each member is still a candidate when it commits.
fn recall(whip: Whip, edit tx: Tx, id: Int, new: NewRecalls) -> Created<Recalled> {
  ids = new.member_ids
  error.check(not ids.is_empty(), "No member is listed.")
  error.check(Set.of(ids).size == ids.size, "A member is listed twice.")
  vote = votes.find_not_held(edit tx, id)
  if tx.all<Int>("select id from {members.rows()} where id = any({ids})").size < ids.size {
    fail refusals.unknown_member()
  }

  leave_of = Map.of(plan_for(edit tx, vote).candidates, each => (each.member_id, each.leave_id))
  leave_ids = ids.map(member_id => {
    leave_of.get(member_id)
      else fail error.conflict("Member {member_id} can't be recalled.", code: "cannot_recall")
  })

  added = tx.execute_all<Int>("""
    insert into {Recalls.rows()} (vote_id, member_id, leave_id, recalled_by)
    select {id}, member_id, leave_id, {access.account_id(whip)}
    from unnest({ids}::bigint[], {leave_ids}::bigint[])
      with ordinality as sent (member_id, leave_id, place)
    order by place returning id
    """)
  recalls = tx.all<Recall>("select * from {with_turnout()} where id = any({added}) order by id")
  Created(Recalled { recalls })
}

// ## Removing

fn remove(_: Whip, edit tx: Tx, id: Int) {
  tx.must_change("delete from {Recalls.rows()} where id = {id}")
}

pub fn remove_for_vote(edit tx: Tx, vote_id: Int) {
  tx.execute("delete from {Recalls.rows()} where vote_id = {vote_id}")
}

pub fn remove_for_leave(edit tx: Tx, leave_id: Int) {
  tx.execute("delete from {Recalls.rows()} where leave_id = {leave_id}")
}

pub fn remove_for_leave_after(edit tx: Tx, leave_id: Int, last_day: Date) {
  tx.execute("""
    delete from {Recalls.rows()}
    where leave_id = {leave_id}
      and exists (
        select 1 from {votes.rows()} where vote.id = recall.vote_id and vote.day > {last_day})
    """)
}
