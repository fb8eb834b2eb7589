// The chamber's seats.
import error
import json { Json }
import sql { Row }
import server/db { Page, Tx }
import server/http { Created }
import server/row
import server/row_ids { Id }
import server/tables
import server/verbs { Verbs }
import ./access { Clerk }
import ./inputs { Name, Paging }
import ./register

pub fn add_routes(edit router: http.Router<Text>) {
  router.read("GET /seats", list)
  router.change("POST /seats", add)
  router.change("DELETE /seats/:id", remove)
}

pub type Seats {}
Seats is tables.Shared { name = "seat" }

pub Seats is row_ids.Table {
  Key = Int
  fn column() -> row_ids.Column { Seats.whole().ids_in("id") }
}

pub fn rows() -> sql.Rows<Seats> { Seats.rows().read_only() }

data Seat is Json, Row { id: Id<Seats>, name: Text }
data NewSeat is Json { name: Name }

fn list(_: Clerk, paging: Paging) -> Page<Seat> { db.page<Seat>(Seats.rows(), "id", paging.page()) }

fn add(_: Clerk, edit tx: Tx, new: NewSeat) -> Created<Seat> {
  Created(
    row.required(
      tx.execute_one<Seat>("insert into {Seats.rows()} (name) values ({new.name}) returning *")
    )
  )
}

fn remove(_: Clerk, edit tx: Tx, id: Int) {
  if tx.one<Int>("select id from {register.term_rows()} where seat_id = {id} limit 1") is not none {
    fail error.conflict("A seat that has been held can't be removed.", code: "seat_has_terms")
  }

  tx.must_change("delete from {Seats.rows()} where id = {id}")
}
