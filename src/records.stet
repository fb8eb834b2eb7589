// Each member's record of following their party, over the held votes for which they had a seat.
import format { Flat }
import json { Json }
import sql { Row }
import time { Date }
import server/db { Page, Tx }
import server/http
import server/verbs { Verbs }
import ./access { Clerk }
import ./history
import ./inputs { Paging, Period }
import ./members { Person }
import ./register
import ./results
import ./rules/chamber { Position }
import ./rules/loyalty { Mark, PartyScore, Score }
import ./votes

pub fn add_routes(edit router: http.Router<Text>) {
  router.query("GET /loyalty", list)
  router.query("GET /members/:id/loyalty", show)
  router.query("GET /members/:id/votes", list_marks)
}

data Record is Json { member_id: Int, name: Text, score: Score, by_party: List<PartyScore> }

fn list(_: Clerk, edit tx: Tx, period: Period, paging: Paging) -> Page<Record> {
  page = tx.page<Person>(members.rows(), "id", paging.page())
  Page { items: records_of(edit tx, page.items, period), next: page.next }
}

fn show(_: Clerk, edit tx: Tx, id: Int, period: Period) -> Record {
  person = members.find(edit tx, id)
  records_of(edit tx, [person], period)[0]
}

fn records_of(edit tx: Tx, people: [Person], period: Period) -> List<Record> {
  (from, to) = period.ends()
  ids = people.map(person => person.id.value)
  held = votes.all(edit tx, held_in(period)).map(vote => vote.plain())
  loaded = history.load_members(edit tx, ids, from, to)
  cast = load_ballots(edit tx, ids, held.map(vote => vote.id))

  people.map(person => {
    id = person.id.value
    member = history.member_in(loaded, id)
    marks = held.filter_map(vote => {
      if member.has_seat_on(vote.day) {
        loyalty.mark(member, vote, cast.get((id, vote.id)))
      } else {
        none
      }
    })

    Record {
      member_id: id,
      name: person.name,
      score: loyalty.score(marks),
      by_party: loyalty.score_by_party(marks),
    }
  })
}

data MarkedVote is Json { vote_id: Int, title: Text, day: Date, mark: Flat<Mark> }

// The votes behind a record, one by one.
fn list_marks(_: Clerk, edit tx: Tx, id: Int, period: Period, paging: Paging) -> Page<MarkedVote> {
  _ = members.find(edit tx, id)
  seated_for = held_in(period).where("""
    exists (
      select 1 from {register.term_rows()}
      where term.member_id = {id}
        and vote.day between term.first_day and coalesce(term.last_day, vote.day))
    """)
  page = votes.page(edit tx, seated_for, paging)
  (from, to) = votes.days_covered(page) else return Page { items: [], next: none }
  loaded = history.load_members(edit tx, [id], from, to)
  cast = load_ballots(edit tx, [id], page.items.map(vote => vote.id.value))

  items = page.items.map(vote => {
    mark = loyalty.mark(history.member_in(loaded, id), vote.plain(), cast.get((id, vote.id.value)))
    MarkedVote { vote_id: vote.id.value, title: vote.title, day: vote.day, mark: Flat(mark) }
  })

  Page { items, next: page.next }
}

fn held_in(period: Period) -> sql.Rows<votes.Votes> { votes.in_period(period).where("is_held") }

// A page of records can cover hundreds of thousands of ballots, so they're fetched in groups.
data SameBallots is Row { member_id: Int, position: Position, vote_ids: List<Int> }

// The keys are a member's id and a vote's.
fn load_ballots(edit tx: Tx, member_ids: [Int], vote_ids: [Int]) -> Map<(Int, Int), Position> {
  groups = tx.all<SameBallots>("""
    select member_id, position, array_agg(vote_id) as vote_ids from {results.rows()}
    where member_id = any({member_ids}) and vote_id = any({vote_ids})
    group by member_id, position
    """)

  var cast = Map<(Int, Int), Position>()
  for group in groups {
    for vote_id in group.vote_ids { cast[(group.member_id, vote_id)] = group.position }
  }

  cast
}
