// The days on which a member is barred from the chamber. They keep their seat, but can't vote.
// They may still have ballots on the first day, from before they were suspended.
import error
import json { Json }
import sql { Row }
import time { Date }
import server/db { Page, Tx }
import server/http { Created }
import server/row
import server/tables
import server/verbs { Verbs }
import ./access { Clerk }
import ./inputs { Ending, OfMember, Paging }

pub fn add_routes(edit router: http.Router<Text>) {
  router.read("GET /suspensions", list)
  router.change("POST /suspensions", add)
  router.change("PATCH /suspensions/:id", set_ending)
  router.change("DELETE /suspensions/:id", remove)
}

pub type Suspensions {}
Suspensions is tables.Shared { name = "suspension" }

pub fn rows() -> sql.Rows<Suspensions> { Suspensions.rows().read_only() }

data Suspension is Row { id: Int, member_id: Int, first_day: Date, last_day: Date? }
Suspension is Json { writes_null = true }

data NewSuspension is Json { member_id: Int, first_day: Date, last_day: Date? }

fn list(_: Clerk, whose: OfMember, paging: Paging) -> Page<Suspension> {
  db.page<Suspension>(whose.narrow(rows()), "id", paging.page())
}

fn add(_: Clerk, edit tx: Tx, new: NewSuspension) -> Created<Suspension> {
  Created(row.required(tx.execute_one<Suspension>("""
    insert into {Suspensions.rows()} (member_id, first_day, last_day)
    values ({new.member_id}, {new.first_day}, {new.last_day}) returning *
    """)))
}

fn set_ending(_: Clerk, edit tx: Tx, id: Int, ending: Ending) -> Suspension {
  error.found(
    tx.execute_one<Suspension>(
      "update {Suspensions.rows()} set last_day = {ending.date()} where id = {id} returning *"
    )
  )
}

fn remove(_: Clerk, edit tx: Tx, id: Int) {
  tx.must_change("delete from {Suspensions.rows()} where id = {id}")
}
