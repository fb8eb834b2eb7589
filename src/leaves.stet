// Leaves of absence. This file has the table and its routes, and each part has one thing that's
// done with a leave.
part leaves/asking, leaves/deciding, leaves/ending, leaves/protecting

import error
import format { Flat }
import json { Json }
import sql { Row }
import time { Date }
import server/db { Page, Tx }
import server/http { Created }
import server/row
import server/tables
import server/verbs { Verbs }
import ./access { Clerk, Whip }
import ./history
import ./inputs { OfMember, Paging, Period }
import ./members
import ./recalls
import ./rules/days { Span }
import ./rules/weighing { Effect, Weighing }
import ./votes

pub fn add_routes(edit router: http.Router<Text>) {
  router.read("GET /leaves", list)
  router.query("GET /leaves/weighing", preview)
  router.change("POST /leaves", ask)
  router.change("POST /leaves/:id/grant", grant)
  router.change("POST /leaves/:id/refuse", refuse)
  router.change("POST /leaves/:id/withdraw", withdraw)
  router.change("PATCH /leaves/:id", set_last_day)
  router.change("PUT /leaves/:id/protection", set_protection)
}

pub type Leaves {}

Leaves is tables.Shared {
  name = "leave"
  fixed = ["member_id", "first_day"]
}

fn rows() -> sql.Rows<Leaves> { Leaves.rows().read_only() }

pub fn granted() -> sql.Rows<Leaves> { rows().where("status = 'granted'") }

type Status = pending | granted | refused | withdrawn
Status is Json
Status is Row

data Leave is Row {
  id: Int,
  member_id: Int,
  first_day: Date,
  last_day: Date,
  status: Status,
  decided_by: Int?,    // The account of the whip who granted or refused it, if one did.
  is_protected: Bool,  // Whether its member mustn't be called back.
}

Leave is Json { writes_null = true }

data StatusFilter is http.Query { status: Status? = none }

fn list(_: Clerk, whose: OfMember, filter: StatusFilter, paging: Paging) -> Page<Leave> {
  var found = whose.narrow(rows())
  if filter.status is some(status) { found = found.where("status = {status}") }
  db.page<Leave>(found, "id", paging.page())
}

// ## What the parts share

fn find(edit tx: Tx, id: Int) -> Leave { error.found(tx.find<Leave>(Leaves.rows(), id)) }

// A leave that's pending or granted. Any other can no longer be changed.
fn find_open(edit tx: Tx, id: Int) -> Leave {
  leave = find(edit tx, id)
  if leave.status is :refused | :withdrawn { fail already_settled(leave) }
  leave
}

fn find_pending(edit tx: Tx, id: Int) -> Leave {
  leave = find(edit tx, id)
  if leave.status is not :pending { fail already_settled(leave) }
  leave
}

fn already_settled(leave: Leave) -> error.Error {
  error.conflict("The leave is already {leave.status}.", code: "leave_settled")
}

fn save(edit tx: Tx, stored: Leave, changed: Leave) -> Leave {
  tx.save(Leaves.rows(), stored, changed)
  changed
}
