// Who holds each seat, and when.
import json { Json }
import sql { Row }
import time { Date }
import server/db { Page, Tx }
import server/http { Created }
import server/verbs { Verbs }
import ./access { Clerk }
import ./inputs { Ending, OfMember, Paging }
import ./register

pub fn add_routes(edit router: http.Router<Text>) {
  router.read("GET /terms", list)
  router.change("POST /terms", add)
  router.change("PATCH /terms/:id", set_ending)
  router.change("DELETE /terms/:id", remove)
}

pub data Term is Row { id: Int, seat_id: Int, member_id: Int, first_day: Date, last_day: Date? }
Term is Json { writes_null = true }

data NewTerm is Json { seat_id: Int, member_id: Int, first_day: Date, last_day: Date? }

fn list(_: Clerk, filter: OfMember, paging: Paging) -> Page<Term> {
  var found = register.term_rows()
  if filter.member_id is some(id) { found = found.where("member_id = {id}") }
  db.page<Term>(found, "id", paging.page())
}

fn add(_: Clerk, edit tx: Tx, new: NewTerm) -> Created<Term> {
  Created(register.write_term(edit tx, terms => """
    insert into {terms} (seat_id, member_id, first_day, last_day)
    values ({new.seat_id}, {new.member_id}, {new.first_day}, {new.last_day}) returning *
    """))
}

fn set_ending(_: Clerk, edit tx: Tx, id: Int, ending: Ending) -> Term {
  last_day = ending.date()
  register.write_term(edit tx, terms => {
    "update {terms} set last_day = {last_day} where id = {id} returning *"
  })
}

fn remove(_: Clerk, edit tx: Tx, id: Int) {
  _ = register.write_term(edit tx, terms => "delete from {terms} where id = {id} returning *")
}
