// Who is calling. Everyone works on the same site, so a role alone says what a caller may do.

import json { Json }
import keys
import sql { Row }
import server/auth
import server/http { SignedIn, Staff }
import server/tables
import ./routes { Admitted }

// In order of rank, since the library knows a role by its number. Each may do all that those before
// it may.
pub type Role = reader | writer | editor | admin
pub Role is Json
pub Role is Row

pub type Reader = Admitted<SignedIn<Text>, 0>
pub type Writer = Admitted<SignedIn<Text>, 1>
pub type Editor = Admitted<SignedIn<Text>, 2>
pub type Admin = Admitted<Staff<Text>, 3>

expect Int(Role.writer) == 1 and Int(Role.editor) == 2 and Int(Role.admin) == 3

pub fn is_editor(caller: SignedIn<Text>) -> Bool { caller.role >= Int(Role.editor) }

pub fn account_id(caller: SignedIn<Text>) -> Int {
  caller.id.to_int() else panic("sign_in gives an account's number")
}

// The first migration adds this account, which is an admin.
pub const admin_id = 1

data TokenOwner is Row { id: Int, role: Role }

// The admin's token is a setting. Every other is stored, as its hash.
pub fn sign_in(request: http.SignInRequest, admin_token: keys.Key) -> auth.SignIn<Text> {
  proof = auth.verify_key("ADMIN_TOKEN", request.bearer(), admin_token) catch e {
    return auth.key_unavailable(e)
  }

  if proof is not none {
    return auth.by_proof_lookup(proof, _ => :found("{admin_id}", Int(Role.admin)))
  }

  auth.by_hash(request.bearer(), hash => {
    owner = Accounts.whole().find_by_token<TokenOwner>("token_hash", hash) else return :unknown
    :found("{owner.id}", Int(owner.role))
  })
}

pub type Accounts {}

Accounts is tables.OfMember {
  name = "account"
  member_column = "id"
}

pub fn accounts_for_staff(staff: Staff<Text>) -> sql.Writable<Accounts, sql.Everyone> {
  Accounts.whole().for_staff(staff)
}
