// The admin adds accounts, and hands out their tokens.
import error
import json { Json }
import sql { Row }
import server/auth
import server/db { Tx }
import server/http { Created }
import server/verbs { Verbs }
import ./access { Admin, Identity, Role }
import ./hardware { is_printable_and_trimmed }

pub fn add_routes(edit router: http.Router<Identity>) {
  router.change("POST /accounts", add_account)

  // A token is never stored, so a retry can't be sent the same one. It gets a new one.
  router.change("POST /accounts/:id/token", replace_token, key: :ignored)
}

type Name = Text
  where 1 <= it.char_count() <= 100 and is_printable_and_trimmed(it),
    "must have 1 to 100 printable characters, with no space at either end"

data NewAccount is Json { name: Name, role: Role }
data Added is Json, Row { id: Int }

fn add_account(admin: Admin, edit tx: Tx, new: NewAccount) -> Created<Added> {
  added = tx.execute_one<Added>("""
    insert into {access.accounts_for_admin(admin)} (name, role) values ({new.name}, {new.role})
    on conflict (name) where not is_old_namesake do nothing returning id
    """)
  Created(added else fail error.conflict("another account has this name", code: "name_taken"))
}

// The account's last token stops working. `must_change` fails with 404 if no row matches.
fn replace_token(admin: Admin, edit tx: Tx, id: Int) -> http.Response {
  if id == access.first_admin_id {
    fail error.conflict("to replace this token, change ADMIN_TOKEN", code: "token_is_setting")
  }

  access.wait_for_writes(admin, edit tx, id)
  token = auth.new_token()
  tx.must_change(
    "update {access.accounts_for_admin(admin)} set token_hash = {token.hash} where id = {id}"
  )
  http.json_with_token(201, "token", token)
}
