// The admin adds and closes accounts, and hands out their tokens. Any other whip may list the
// accounts, and replace their own token.
import error
import json { Json }
import sql { Row }
import server/auth
import server/db { Page, Tx }
import server/http { Created }
import server/row
import server/row_ids { Id }
import server/verbs { Verbs }
import ./access { Accounts, Admin, Role, TokenIssuer, Whip }
import ./inputs { Name, Paging }

pub fn add_routes(edit router: http.Router<Text>) {
  // A clerk who could reach any of these could make themselves a whip.
  claim before http.Router.adds(_, route, _) { route.entry is :staff }

  router.read("GET /accounts", list)
  router.change("POST /accounts", add_account)
  router.change("POST /accounts/:id/close", close)

  // A token is never stored, so a retry can't be sent the same one. It gets a new one.
  router.change("POST /accounts/:id/token", replace_token, key: :ignored)
}

data Account is Json, Row { id: Id<Accounts>, name: Text, role: Role, is_closed: Bool }

fn list(whip: Whip, paging: Paging) -> Page<Account> {
  db.page<Account>(access.account_rows(whip), "id", paging.page())
}

data NewAccount is Json { name: Name, role: Role }
data Added is Json, Row { id: Int }

fn add_account(admin: Admin, edit tx: Tx, new: NewAccount) -> Created<Added> {
  Created(row.required(tx.execute_one<Added>("""
    insert into {admin.accounts()} (name, role) values ({new.name}, {new.role})
    returning *
    """)))
}

// The database refuses to close the admin's account, or to give a closed one a token.
fn close(admin: Admin, edit tx: Tx, id: Int) -> Account {
  error.found(tx.execute_one<Account>("""
    update {admin.accounts()} set is_closed = true, token_hash = null where id = {id} returning *
    """))
}

// The account's last token stops working. `must_change` fails with 404 if no row matches.
fn replace_token(issuer: TokenIssuer, edit tx: Tx) -> http.Response {
  token = auth.new_token()
  tx.must_change("update {issuer.account()} set token_hash = {token.hash}")
  http.json_with_token(201, "token", token)
}
