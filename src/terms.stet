// Who holds each seat, and when.
import error
import json { Json }
import sql { Row }
import time { Date }
import server/db { Page, Tx }
import server/http { Created }
import server/row
import server/tables
import server/verbs { Verbs }
import ./access { Clerk }
import ./inputs { Ending, OfMember, Paging }
import ./pairs

pub fn add_routes(edit router: http.Router<Text>) {
  router.read("GET /terms", list)
  router.change("POST /terms", add)
  router.change("PATCH /terms/:id", set_ending)
  router.change("DELETE /terms/:id", remove)
}

pub type Terms {}
Terms is tables.Shared { name = "term" }

pub data Term is Row { id: Int, seat_id: Int, member_id: Int, first_day: Date, last_day: Date? }
Term is Json { writes_null = true }

pub fn rows() -> sql.Rows<Terms> { Terms.rows().read_only() }

data NewTerm is Json { seat_id: Int, member_id: Int, first_day: Date, last_day: Date? }

fn list(_: Clerk, filter: OfMember, paging: Paging) -> Page<Term> {
  var found = Terms.rows()
  if filter.member_id is some(id) { found = found.where("member_id = {id}") }
  db.page<Term>(found, "id", paging.page())
}

fn add(_: Clerk, edit tx: Tx, new: NewTerm) -> Created<Term> {
  term = row.required(tx.execute_one<Term>("""
    insert into {Terms.rows()} (seat_id, member_id, first_day, last_day)
    values ({new.seat_id}, {new.member_id}, {new.first_day}, {new.last_day}) returning *
    """))
  pairs.settle_member(edit tx, term.member_id)
  Created(term)
}

fn set_ending(_: Clerk, edit tx: Tx, id: Int, ending: Ending) -> Term {
  term = error.found(
    tx.execute_one<Term>(
      "update {Terms.rows()} set last_day = {ending.date()} where id = {id} returning *"
    )
  )
  pairs.settle_member(edit tx, term.member_id)
  term
}

fn remove(_: Clerk, edit tx: Tx, id: Int) {
  term = error.found(tx.execute_one<Term>("delete from {Terms.rows()} where id = {id} returning *"))
  pairs.settle_member(edit tx, term.member_id)
}
