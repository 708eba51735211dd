// Who is calling. Everyone works on the same site, so a role alone says what a caller may do.

import json { Json }
import keys
import sql { Row }
import server/auth
import server/http { SignedIn, Staff }
import server/tables
import server/verbs
import ./queries

// In order of rank, since the library knows a role by its number. Each may do all that those before
// it may.
pub type Role = reader | writer | editor | admin
pub Role is Json
pub Role is Row

// A caller with at least this role, whose query has no name that the route doesn't take.
pub check Admitted<least> { pub caller: SignedIn<Text> }

pub Admitted<least> is verbs.Caller<Text> {
  checks = []
  role = least
  never_refuses = true

  fn enter(_by: SignedIn<Text>, request: http.Request) { queries.check_names(request) }

  fn admit(take by: SignedIn<Text>, _given: (), edit _tx: verbs.NoDatabase) -> Admitted<least> {
    Admitted { caller: by }
  }
}

pub type Reader = Admitted<0>
pub type Writer = Admitted<1>
pub type Editor = Admitted<2>

// A writer who may still get 403 for what the request touches. That comes ahead of a refusal of its
// query, so the handler has to call `queries.check_names` once it has decided.
pub type UncheckedWriter = verbs.HasRole<Text, 1>

expect Int(Role.writer) == 1 and Int(Role.editor) == 2

pub fn is_editor(caller: SignedIn<Text>) -> Bool { caller.role >= Int(Role.editor) }

pub fn account_id(caller: SignedIn<Text>) -> Int {
  caller.id.to_int() else panic("sign_in gives an account's number")
}

// The first migration adds this account, which is an admin.
pub const admin_id = 1

data TokenOwner is Row { id: Int, role: Role }

// The admin's token is a setting. Every other is stored, as its hash.
pub fn sign_in(request: http.SignInRequest, admin_token: keys.Key) -> auth.SignIn<Text> {
  proof = auth.verify_key("ADMIN_TOKEN", request.bearer(), admin_token) catch e {
    return auth.key_unavailable(e)
  }

  if proof is not none {
    return auth.by_proof_lookup(proof, _ => :found("{admin_id}", Int(Role.admin)))
  }

  auth.by_hash(request.bearer(), hash => {
    owner = Accounts.whole().find_by_token<TokenOwner>("token_hash", hash) else return :unknown
    :found("{owner.id}", Int(owner.role))
  })
}

pub type Accounts {}

Accounts is tables.OfMember {
  name = "account"
  member_column = "id"
}

pub fn accounts_for_staff(staff: Staff<Text>) -> sql.Writable<Accounts, sql.Everyone> {
  Accounts.whole().for_staff(staff)
}
