// The parties, and which side each has been on.
import error
import json { Json }
import sql { Row }
import time { Date }
import server/db { Page, Tx }
import server/http { Created }
import server/row
import server/row_ids { Id }
import server/tables
import server/verbs { Verbs }
import ./access { Clerk }
import ./inputs { Name, Paging }
import ./register
import ./rules/chamber { Side }

pub fn add_routes(edit router: http.Router<Text>) {
  router.read("GET /parties", list)
  router.change("POST /parties", add)
  router.change("PUT /parties/:id", rename)
  router.query("GET /parties/:id/sides", list_alignments)
  router.change("PUT /parties/:id/sides/:first_day", set_alignment)
  router.change("DELETE /parties/:id/sides/:first_day", remove_alignment)
}

pub type Parties {}
Parties is tables.Shared { name = "party" }

pub Parties is row_ids.Table {
  Key = Int
  fn column() -> row_ids.Column { Parties.whole().ids_in("id") }
}

data Party is Json, Row { id: Id<Parties>, name: Text }
data Named is Json { name: Name }

fn list(_: Clerk, paging: Paging) -> Page<Party> {
  db.page<Party>(Parties.rows(), "id", paging.page())
}

fn add(_: Clerk, edit tx: Tx, new: Named) -> Created<Party> {
  Created(
    row.required(
      tx.execute_one<Party>("insert into {Parties.rows()} (name) values ({new.name}) returning *")
    )
  )
}

fn rename(_: Clerk, edit tx: Tx, id: Int, new: Named) {
  tx.must_change("update {Parties.rows()} set name = {new.name} where id = {id}")
}

fn find(edit tx: Tx, id: Int) -> Party { error.found(tx.find<Party>(Parties.rows(), id)) }

// ## Sides

// It lasts until the party's next one. A party on the crossbench has no side.
pub data Alignment is Row { party_id: Int, first_day: Date, side: Side? }
Alignment is Json { writes_null = true }

// The side has to be sent, but may be null.
data NewAlignment is Json { side: Side?? }

fn list_alignments(_: Clerk, edit tx: Tx, id: Int, paging: Paging) -> Page<Alignment> {
  _ = find(edit tx, id)
  theirs = register.alignment_rows().where("party_id = {id}")
  tx.page<Alignment>(theirs, "first_day", paging.page())
}

fn set_alignment(_: Clerk, edit tx: Tx, id: Int, first_day: Date, new: NewAlignment) {
  side = error.check_field("side", new.side, "is needed")
  _ = find(edit tx, id)
  register.write_alignment(edit tx, alignments => """
    insert into {alignments} (party_id, first_day, side) values ({id}, {first_day}, {side})
    on conflict (party_id, first_day) do update set side = excluded.side returning *
    """)
}

fn remove_alignment(_: Clerk, edit tx: Tx, id: Int, first_day: Date) {
  register.write_alignment(edit tx, alignments => {
    "delete from {alignments} where party_id = {id} and first_day = {first_day} returning *"
  })
}
