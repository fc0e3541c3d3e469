// The coordinator adds accounts for members and dealers, and hands out their tokens.
import error
import json { Json }
import sql { Row }
import server/auth
import server/db { Page, Tx }
import server/http { Created }
import server/row
import server/verbs { Verbs }
import ./access { Coordinator, Role, User }
import ./lists { Paging }

pub fn add_routes(edit router: http.Router<Text>) {
  router.change("POST /accounts", add_account)
  router.read("GET /accounts", list_accounts)

  // A token is never stored, so a retry can't be sent the same one. It gets a new one.
  router.change("POST /accounts/:id/token", replace_token, key: :ignored)
}

type Name = Text where 1 <= it.char_count() <= 100

data NewAccount is Json { name: Name, role: Role }
data Added is Json, Row { id: Int }

fn add_account(by: Coordinator, edit tx: Tx, new: NewAccount) -> Created<Added> {
  Created(row.required(tx.execute_one<Added>("""
    insert into {access.all_accounts(by)} (name, role) values ({new.name}, {new.role})
    returning *
    """)))
}

// The account's last token stops working. `must_change` fails with 404 if no row matches.
fn replace_token(by: Coordinator, edit tx: Tx, id: Int) -> http.Response {
  if id == access.admin_id {
    fail error.conflict("Change ADMIN_TOKEN, and restart the server.", code: "token_is_a_setting")
  }

  token = auth.new_token()
  tx.must_change("update {access.all_accounts(by)} set token_hash = {token.hash} where id = {id}")
  http.json_with_token(201, "token", token)
}

data Account is Json, Row { id: Int, name: Text, role: Role }

fn list_accounts(user: User, paging: Paging) -> Page<Account> {
  db.page<Account>(access.accounts(user), "id", paging.page())
}

pub fn has_role(edit tx: Tx, user: User, id: Int, role: Role) -> Bool {
  tx.find<Account>(access.accounts(user), id)?.role == some(role)
}
