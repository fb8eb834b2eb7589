// Who holds each seat, and when.
import error
import json { Json }
import sql { Row }
import time { Date }
import server/db { Page, Tx }
import server/http { Created }
import server/verbs { Verbs }
import ./access { Clerk }
import ./inputs { OfMember, Paging }
import ./register

pub fn add_routes(edit router: http.Router<Text>) {
  router.read("GET /terms", list)
  router.change("POST /terms", add)
  router.change("PATCH /terms/:id", correct)
  router.change("DELETE /terms/:id", remove)
}

pub data Term is Row { id: Int, seat_id: Int, member_id: Int, first_day: Date, last_day: Date? }
Term is Json { writes_null = true }

data NewTerm is Json { seat_id: Int, member_id: Int, first_day: Date, last_day: Date? }

fn list(_: Clerk, whose: OfMember, paging: Paging) -> Page<Term> {
  db.page<Term>(whose.narrow(register.term_rows()), "id", paging.page())
}

fn add(_: Clerk, edit tx: Tx, new: NewTerm) -> Created<Term> {
  Created(register.write_term(edit tx, terms => """
    insert into {terms} (seat_id, member_id, first_day, last_day)
    values ({new.seat_id}, {new.member_id}, {new.first_day}, {new.last_day}) returning *
    """))
}

// A day that's left out keeps its value. Only the last may be null, which means no end.
data Correction { first_day: Date?, last_day: Date?? }
Correction is Json { null_is_none = false }

// Both days move in one statement, so the constraints never see one without the other.
fn correct(_: Clerk, edit tx: Tx, id: Int, new: Correction) -> Term {
  error.check(
    new.first_day is not none or new.last_day is not none,
    "Send first_day, last_day or both.",
  )

  term = error.found(tx.find<Term>(register.term_rows(), id))
  first_day = new.first_day else term.first_day
  last_day = if new.last_day is some(sent) { sent } else { term.last_day }
  register.write_term(edit tx, terms => {
    "update {terms} set first_day = {first_day}, last_day = {last_day} where id = {id} returning *"
  })
}

fn remove(_: Clerk, edit tx: Tx, id: Int) {
  _ = register.write_term(edit tx, terms => "delete from {terms} where id = {id} returning *")
}
