// Who is calling. Everyone with an account works in one whip's office, and shares all of its
// records. A handler that takes a Clerk is open to them all, and one that takes a Whip isn't.

import json { Json }
import keys
import sql { Row }
import server/auth
import server/http { SignedIn, Staff }
import server/tables

pub type Clerk = SignedIn<Text>
pub type Whip = Staff<Text>

// In order of rank, since the library knows a role by its number.
pub type Role = clerk | whip
pub Role is Json
pub Role is Row

// The first migration adds this account, which is a whip's.
const admin_id: Str = "1"

data TokenOwner is Row { id: Int, role: Role }

// The admin's token is a setting. Every other is stored, as its hash.
pub fn sign_in(request: http.SignInRequest, admin_token: keys.Key) -> auth.SignIn<Text> {
  proof = auth.verify_key("ADMIN_TOKEN", request.bearer(), admin_token) catch e {
    return auth.key_unavailable(e)
  }

  if proof is not none {
    return auth.by_proof_lookup(proof, _ => :found(copy admin_id, Int(Role.whip)))
  }

  auth.by_hash(request.bearer(), hash => {
    owner = Accounts.whole().find_by_token<TokenOwner>("token_hash", hash) else return :unknown
    :found("{owner.id}", Int(owner.role))
  })
}

pub type Accounts {}

Accounts is tables.OfMember {
  name = "account"
  member_column = "id"
}

pub fn accounts(whip: Whip) -> sql.Writable<Accounts, sql.Everyone> {
  Accounts.whole().for_staff(whip)
}

pub fn account_id(whip: Whip) -> Int {
  whip.id.to_int() else panic("sign_in gives each caller their account's id")
}
