// Staff add and remove accounts, and hand out and end their tokens.
import error
import json { Json }
import sql { Row }
import server/auth
import server/db { Page, Tx }
import server/http { Created, Staff }
import server/owned
import server/row
import server/verbs { Verbs }
import ./access { Caller, Role }

pub fn add_routes(edit router: http.Router<Caller>) {
  router.read("GET /accounts", list)
  router.change("POST /accounts", add_account)
  router.change("DELETE /accounts/:id", remove_account)

  // A token is never stored, so a retry can't be sent the same one. It gets a new one.
  router.change("POST /accounts/:id/token", replace_token, key: :ignored)

  // A repeat that was only sent the first reply would leave newer tokens working.
  router.change("DELETE /tokens", end_tokens, key: :ignored)
}

data Listed is Json, Row { id: Int, name: Text, role: Role, has_token: Bool }

fn list(staff: Staff<Caller>, paging: owned.Wanted<1_000>) -> Page<Listed> {
  rows: sql.Rows<Listed> = "select id, name, role, token_hash is not null as has_token from {access.accounts_for_staff(staff)}"
  db.page<Listed>(rows, "id", paging.page())
}

type Name = Text where 1 <= it.char_count() <= 100

data NewAccount is Json { name: Name, role: Role }
data Added is Json, Row { id: Int }

fn add_account(staff: Staff<Caller>, edit tx: Tx, new: NewAccount) -> Created<Added> {
  rows = access.accounts_to_change(edit tx, staff)
  Created(
    row.required(
      tx.execute_one<Added>(
        "insert into {rows} (name, role) values ({new.name}, {new.role}) returning *"
      )
    )
  )
}

// Its token goes with its row, and its id came from a sequence, so that isn't used again.
fn remove_account(staff: Staff<Caller>, edit tx: Tx, id: Int) {
  rows = access.accounts_to_change(edit tx, staff)
  if id == access.admin_id {
    fail error.conflict("the admin's account can't be removed", code: "admin_account")
  }

  tx.must_change("delete from {rows} where id = {id}")
}

// The account's last token stops working. `must_change` fails with 404 if no row matches.
fn replace_token(staff: Staff<Caller>, edit tx: Tx, id: Int) -> http.Response {
  rows = access.accounts_to_change(edit tx, staff)
  token = auth.new_token()
  tx.must_change("update {rows} set token_hash = {token.hash} where id = {id}")
  http.json_with_token(201, "token", token)
}

// ADMIN_TOKEN isn't stored, so it keeps working.
fn end_tokens(staff: Staff<Caller>, edit tx: Tx) {
  rows = access.accounts_to_change(edit tx, staff)
  tx.execute("update {rows} set token_hash = null where token_hash is not null")
}
