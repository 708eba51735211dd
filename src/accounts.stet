// Admins add accounts, and hand out their tokens.
import error
import json { Json }
import sql { Row }
import server/auth
import server/db { Tx }
import server/http { Created }
import server/row
import ./access { Admin, Role }
import ./routes { Routes }

// These need no guard, but on them a 413 comes ahead of a stray query name.
pub fn add_routes(edit router: any Routes of Text) {
  router.guarded_change("POST /accounts", add_account, guard: (_, _, .._) => {})

  // A token is never stored, so a retry can't be sent the same one. It gets a new one.
  router.guarded_change(
    "POST /accounts/:id/token",
    replace_token,
    guard: (_, _, .._) => {},
    key: :ignored,
  )
}

type Name = Text where 1 <= it.char_count() <= 100

data NewAccount is Json { name: Name, role: Role }
data Added is Json, Row { id: Int }

fn add_account(admin: Admin, edit tx: Tx, new: NewAccount) -> Created<Added> {
  Created(row.required(tx.execute_one<Added>("""
    insert into {access.accounts_for_staff(admin.caller)} (name, role) values ({new.name}, {new.role})
    returning *
    """)))
}

// The account's last token stops working. `must_change` fails with 404 if no row matches.
fn replace_token(admin: Admin, edit tx: Tx, id: Int) -> http.Response {
  if id == access.admin_id {
    fail error.conflict(
      "to replace this token, restart with another ADMIN_TOKEN",
      code: "set_at_startup",
    )
  }

  token = auth.new_token()
  tx.must_change(
    "update {access.accounts_for_staff(admin.caller)} set token_hash = {token.hash} where id = {id}"
  )
  http.json_with_token(201, "token", token)
}
