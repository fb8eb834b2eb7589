// Who is calling. Everyone with an account works in one whip's office, and shares all of its
// records. A handler that takes a Clerk is open to them all, and one that takes a Whip isn't.
// Only an Admin or a TokenIssuer can write to the accounts. Each of the four waits for its turn
// before a write.

import error
import json { Json }
import keys
import sql { Row }
import server/auth
import server/db { Tx }
import server/http { SignedIn, Staff }
import server/row_ids
import server/tables
import server/verbs

// In order of rank, since the library knows a role by its number.
pub type Role = clerk | whip
pub Role is Json
pub Role is Row

// The first migration adds this account, which is a whip's.
const admin_id: Str = "1"

data TokenOwner is Row { id: Int, role: Role }

// The admin's token is a setting. Every other is stored, as its hash.
pub fn sign_in(request: http.SignInRequest, admin_token: keys.Key) -> auth.SignIn<Text> {
  proof = auth.verify_key("ADMIN_TOKEN", request.bearer(), admin_token) catch e {
    return auth.key_unavailable(e)
  }

  if proof is not none {
    return auth.by_proof_lookup(proof, _ => :found(copy admin_id, Int(Role.whip)))
  }

  auth.by_hash(request.bearer(), hash => {
    owner = Accounts.whole().find_by_token<TokenOwner>("token_hash", hash) else return :unknown
    :found("{owner.id}", Int(owner.role))
  })
}

// ## Taking turns

// Writes run one at a time, across all copies of the server. Each reads what the last one saved, so
// what it has checked is still true when it commits, and no two can deadlock. Reads don't wait.
fn wait_for_turn(edit tx: Tx) {
  _ = tx.one<Int>("select 1 from pg_advisory_xact_lock(hashtextextended(current_schema(), 0))")
}

data Arrival { request: http.Request }

pub check Clerk {}

pub Clerk is verbs.Caller<Text> {
  checks = []
  never_refuses = true
  fn admit(take _by: SignedIn<Text>, given: Arrival, edit tx: Tx) -> Clerk {
    claim if succeeds and given.request.may_write() { wait_for_turn returned _ }

    if given.request.may_write() { wait_for_turn(edit tx) }
    Clerk {}
  }
}

pub check Whip { staff: Staff<Text> }

pub Whip is verbs.Caller<Text> {
  checks = []
  never_refuses = true
  fn admit(take by: Staff<Text>, given: Arrival, edit tx: Tx) -> Whip {
    claim if succeeds and given.request.may_write() { wait_for_turn returned _ }

    if given.request.may_write() { wait_for_turn(edit tx) }
    Whip { staff: by }
  }
}

// ## Accounts

pub type Accounts {}

Accounts is tables.OfMember {
  name = "account"
  member_column = "id"
}

pub Accounts is row_ids.Table {
  Key = Int
  fn column() -> row_ids.Column { Accounts.whole().ids_in("id") }
}

pub fn account_rows(whip: Whip) -> sql.Rows<Accounts> {
  Accounts.whole().for_staff(whip.staff).read_only()
}

pub fn account_id(whip: Whip) -> Int {
  whip.staff.id.to_int() else panic("sign_in gives each caller their account's id")
}

// ## Who may change an account

// The one whip who may add and close accounts.
pub check Admin { whip: Staff<Text> }

pub Admin is verbs.Caller<Text> {
  checks = ["admin"]
  fn admit(take by: Staff<Text>, _: (), edit tx: Tx) -> Admin {
    claim succeeds == ((old by).id == "1" and wait_for_turn never failed)
    claim if succeeds { wait_for_turn returned _ }

    if by.id != admin_id { fail error.forbidden("Only the admin may do that.") }
    wait_for_turn(edit tx)
    Admin { whip: by }
  }
}

pub fn Admin.accounts(self) -> sql.Writable<Accounts, sql.Everyone> {
  Accounts.whole().for_staff(@whip)
}

// A whip who may issue a token for the account in the path.
pub check TokenIssuer { whip: Staff<Text>, account_id: Int }

// The id is text, so that a whip is refused even if it's one that no account could have.
data AccountPath { id: Text }

pub TokenIssuer is verbs.Caller<Text> {
  checks = ["admin or own account"]
  fn admit(take by: Staff<Text>, given: AccountPath, edit tx: Tx) -> TokenIssuer {
    // Nobody but the admin gets a token for an account that isn't their own.
    claim if succeeds {
      (old by).id == "1" or (old by).id.to_int() == result.account_id
    }

    // It's the account that was asked for, and a whip is never refused their own.
    claim if succeeds { given.id.to_int() == result.account_id }
    claim if given.id.to_int() is some(id) and ((old by).id == "1" or (old by).id.to_int() == id) {
      succeeds == (wait_for_turn never failed)
    }

    claim if succeeds { wait_for_turn returned _ }

    asked = given.id.to_int()
    if by.id != admin_id and asked != by.id.to_int() {
      fail error.forbidden("Only the admin may issue another account's token.")
    }

    wait_for_turn(edit tx)
    TokenIssuer { whip: by, account_id: error.found(asked) }
  }
}

// Just the account in the path, if there is one.
pub fn TokenIssuer.account(self) -> sql.Writable<Accounts, sql.Everyone> {
  Accounts.whole().for_staff(@whip).where("id = {@account_id}")
}
