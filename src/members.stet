// The members, and which party each has belonged to.
import error
import json { Json }
import sql { Row }
import time { Date }
import server/db { Page, Tx }
import server/http { Created }
import server/row
import server/row_ids { Id }
import server/tables
import server/verbs { Verbs }
import ./access { Clerk }
import ./inputs { Name, Paging }
import ./register

pub fn add_routes(edit router: http.Router<Text>) {
  router.read("GET /members", list)
  router.change("POST /members", add)
  router.change("PUT /members/:id", rename)
  router.query("GET /members/:id/memberships", list_memberships)
  router.change("PUT /members/:id/memberships/:first_day", set_membership)
  router.change("DELETE /members/:id/memberships/:first_day", remove_membership)
}

pub type Members {}
Members is tables.Shared { name = "member" }

pub Members is row_ids.Table {
  Key = Int
  fn column() -> row_ids.Column { Members.whole().ids_in("id") }
}

pub fn rows() -> sql.Rows<Members> { Members.rows().read_only() }

pub data Person is Json, Row { id: Id<Members>, name: Text }
data Named is Json { name: Name }

fn list(_: Clerk, paging: Paging) -> Page<Person> {
  db.page<Person>(Members.rows(), "id", paging.page())
}

fn add(_: Clerk, edit tx: Tx, new: Named) -> Created<Person> {
  Created(
    row.required(
      tx.execute_one<Person>("insert into {Members.rows()} (name) values ({new.name}) returning *")
    )
  )
}

fn rename(_: Clerk, edit tx: Tx, id: Int, new: Named) {
  tx.must_change("update {Members.rows()} set name = {new.name} where id = {id}")
}

pub fn find(edit tx: Tx, id: Int) -> Person { error.found(tx.find<Person>(Members.rows(), id)) }

// ## Memberships

// It lasts until the member's next one, so two can't overlap. An independent has no party.
pub data Membership is Row { member_id: Int, first_day: Date, party_id: Int? }
Membership is Json { writes_null = true }

// The party has to be sent, but may be null.
data NewMembership is Json { party_id: Int?? }

fn list_memberships(_: Clerk, edit tx: Tx, id: Int, paging: Paging) -> Page<Membership> {
  _ = find(edit tx, id)
  theirs = register.membership_rows().where("member_id = {id}")
  tx.page<Membership>(theirs, "first_day", paging.page())
}

fn set_membership(_: Clerk, edit tx: Tx, id: Int, first_day: Date, new: NewMembership) {
  party_id = error.check_field("party_id", new.party_id, "is needed")
  _ = find(edit tx, id)
  register.write_membership(edit tx, memberships => """
    insert into {memberships} (member_id, first_day, party_id)
    values ({id}, {first_day}, {party_id})
    on conflict (member_id, first_day) do update set party_id = excluded.party_id returning *
    """)
}

fn remove_membership(_: Clerk, edit tx: Tx, id: Int, first_day: Date) {
  register.write_membership(edit tx, memberships => {
    "delete from {memberships} where member_id = {id} and first_day = {first_day} returning *"
  })
}
