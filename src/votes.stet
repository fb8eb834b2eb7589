// The scheduled votes, and what each party tells its members to do in them.
import error
import json { Json }
import sql { Row }
import time { Date }
import server/db { Page, Tx }
import server/http { Created }
import server/row
import server/row_ids { Id }
import server/tables
import server/verbs { Verbs }
import ./access { Clerk }
import ./inputs { Name, Paging, Period }
import ./recalls
import ./rules/chamber { Answer, Position }

pub fn add_routes(edit router: http.Router<Text>) {
  router.query("GET /votes", list)
  router.change("POST /votes", schedule)
  router.query("GET /votes/:id", show)
  router.change("PUT /votes/:id", revise)
  router.change("DELETE /votes/:id", cancel)
}

pub type Votes {}
Votes is tables.Shared { name = "vote" }

pub Votes is row_ids.Table {
  Key = Int
  fn column() -> row_ids.Column { Votes.whole().ids_in("id") }
}

pub fn rows() -> sql.Rows<Votes> { Votes.rows().read_only() }

type Instructions {}
Instructions is tables.Shared { name = "instruction" }

type Margin = Int where it >= 0

data VoteRow is Row {
  id: Id<Votes>,
  title: Text,
  day: Date,
  wanted: Answer,
  required_margin: Int,
  is_held: Bool,
}

data InstructionRow is Row { vote_id: Int, party_id: Int, position: Position }

pub data Instruction is Json { party_id: Int, position: Position }

pub data Vote is Json {
  id: Id<Votes>,
  title: Text,
  day: Date,
  wanted: Answer,
  required_margin: Int,
  is_held: Bool,
  instructions: List<Instruction>,
}

// The vote as src/rules takes it.
pub fn Vote.plain(self) -> chamber.Vote {
  // The claims in src/rules are only about the real vote if nothing is changed on the way.
  claim result.id == @id.value and result.day == @day.day_number() and result.is_held == @is_held
  claim result.wanted == @wanted and result.required_margin == @required_margin
  claim every each in @instructions { result.instructions.has(each.party_id) }
  claim every party_id, position in result.instructions {
    @instructions.has(Instruction { party_id, position })
  }

  chamber.Vote {
    id: @id.value,
    day: @day.day_number(),
    wanted: @wanted,
    required_margin: @required_margin,
    is_held: @is_held,
    instructions: Map.of(@instructions, each => (each.party_id, each.position)),
  }
}

data NewVote is Json {
  title: Name,
  day: Date,
  wanted: Answer,
  required_margin: Margin,
  instructions: List<Instruction>,
}

// ## Reading

pub fn find(edit tx: Tx, id: Int) -> Vote {
  found = error.found(tx.find<VoteRow>(Votes.rows(), id))
  with_instructions(edit tx, [found])[0]
}

pub fn in_period(period: Period) -> sql.Rows<Votes> {
  (from, to) = period.ends()
  rows().where("day between {from} and {to}")
}

pub fn page(edit tx: Tx, chosen: sql.Rows<Votes>, paging: Paging) -> Page<Vote> {
  found = tx.page<VoteRow>(chosen, "day, id", paging.page())
  Page { items: with_instructions(edit tx, found.items), next: found.next }
}

// The first and last days of the votes on a page, or none if it's empty.
pub fn days_covered(found: Page<Vote>) -> (Date, Date)? {
  ((try found.items.first()).day, (try found.items.last()).day)
}

pub fn all(edit tx: Tx, chosen: sql.Rows<Votes>) -> List<Vote> {
  with_instructions(edit tx, tx.all<VoteRow>("select * from {chosen} order by day, id"))
}

fn with_instructions(edit tx: Tx, found: [VoteRow]) -> List<Vote> {
  ids = found.map(vote => vote.id.value)
  by_vote = tx.all<InstructionRow>(
    "select * from {Instructions.rows()} where vote_id = any({ids}) order by party_id"
  ).group_by(each => each.vote_id)

  found.map(vote => Vote {
    id: vote.id,
    title: vote.title,
    day: vote.day,
    wanted: vote.wanted,
    required_margin: vote.required_margin,
    is_held: vote.is_held,
    instructions: (by_vote.get(vote.id.value) else []).map(each => {
      Instruction { party_id: each.party_id, position: each.position }
    }),
  })
}

fn list(_: Clerk, edit tx: Tx, period: Period, paging: Paging) -> Page<Vote> {
  page(edit tx, in_period(period), paging)
}

fn show(_: Clerk, edit tx: Tx, id: Int) -> Vote { find(edit tx, id) }

// ## Changing

fn schedule(_: Clerk, edit tx: Tx, new: NewVote) -> Created<Vote> {
  id = row.required(tx.execute_one<Int>("""
    insert into {Votes.rows()} (title, day, wanted, required_margin)
    values ({new.title}, {new.day}, {new.wanted}, {new.required_margin}) returning id
    """))
  instruct(edit tx, id, new.instructions)
  Created(find(edit tx, id))
}

fn revise(_: Clerk, edit tx: Tx, id: Int, new: NewVote) -> Vote {
  if find_not_held(edit tx, id).day != new.day { recalls.remove_for_vote(edit tx, id) }
  tx.must_change("""
    update {Votes.rows()}
    set title = {new.title}, day = {new.day}, wanted = {new.wanted},
      required_margin = {new.required_margin}
    where id = {id}
    """)
  instruct(edit tx, id, new.instructions)
  find(edit tx, id)
}

fn cancel(_: Clerk, edit tx: Tx, id: Int) {
  _ = find_not_held(edit tx, id)
  recalls.remove_for_vote(edit tx, id)
  instruct(edit tx, id, [])
  tx.must_change("delete from {Votes.rows()} where id = {id}")
}

// Members are scored against a held vote's day and instructions, so those can't change.
pub fn find_not_held(edit tx: Tx, id: Int) -> Vote {
  vote = find(edit tx, id)
  if vote.is_held {
    fail error.conflict("The vote has been held. Remove its result first.", code: "vote_held")
  }

  vote
}

pub fn set_held(edit tx: Tx, id: Int, is_held: Bool) {
  tx.must_change("update {Votes.rows()} set is_held = {is_held} where id = {id}")
}

// Replaces all of the vote's instructions.
fn instruct(edit tx: Tx, vote_id: Int, instructions: [Instruction]) {
  tx.execute("delete from {Instructions.rows()} where vote_id = {vote_id}")
  _ = tx.insert_all(
    Instructions.rows(),
    instructions.map(each => {
      InstructionRow { vote_id, party_id: each.party_id, position: each.position }
    }),
  )
}
