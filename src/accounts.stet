// Finance adds accounts, and hands out their tokens.
import error
import json { Json }
import sql { Row }
import server/auth
import server/db { Page, Tx }
import server/http { Created }
import server/row
import server/verbs { Verbs }
import ./access { Bearer, Finance, Role }
import ./directory { Paging }
import ./names { Name }

pub fn add_routes(edit router: http.Router<Bearer>) {
  router.query("GET /accounts", list_accounts)
  router.change("POST /accounts", add_account)

  // A token is never stored, so a retry can't be sent the same one. It gets a new one.
  router.change("POST /accounts/:id/token", replace_token, key: :ignored)
  router.change("DELETE /accounts/:id/token", revoke_token)
}

data Account is Json, Row { id: Int, name: Text, role: Role }

fn list_accounts(finance: Finance, edit tx: Tx, paging: Paging) -> Page<Account> {
  tx.page<Account>(access.all_accounts(finance), "id", paging.page())
}

data NewAccount is Json { name: Name, role: Role }
data Added is Json, Row { id: Int }

fn add_account(finance: Finance, edit tx: Tx, new: NewAccount) -> Created<Added> {
  Created(row.required(tx.execute_one<Added>("""
    insert into {access.all_accounts(finance)} (name, role) values ({new.name}, {new.role})
    returning *
    """)))
}

// ADMIN_TOKEN would go on working, whatever was stored.
fn check_token_is_stored(id: Int) {
  if id == access.admin_id {
    fail error.conflict("this account's token is the setting ADMIN_TOKEN", code: "admin_token")
  }
}

// The account's last token stops working. `must_change` fails with 404 if no row matches.
fn replace_token(finance: Finance, edit tx: Tx, id: Int) -> http.Response {
  check_token_is_stored(id)
  access.pause_changes_by(finance, edit tx, id)
  token = auth.new_token()
  tx.must_change(
    "update {access.all_accounts(finance)} set token_hash = {token.hash} where id = {id}"
  )
  http.json_with_token(201, "token", token)
}

fn revoke_token(finance: Finance, edit tx: Tx, id: Int) {
  check_token_is_stored(id)
  access.pause_changes_by(finance, edit tx, id)
  tx.must_change("update {access.all_accounts(finance)} set token_hash = null where id = {id}")
}
