// The admin adds an account for each person, and hands out their tokens.
import error
import json { Json }
import sql { Row }
import server/auth
import server/db { Page, Tx }
import server/http { Created }
import server/owned
import server/row
import server/verbs { Verbs }
import ./access { AccountId, Admin, Role, User }
import ./names { Name }

pub fn add_routes(edit router: access.Router) {
  router.read("GET /accounts", list_accounts)
  router.change("POST /accounts", add_account)

  // A token is never stored, so a retry can't be sent the same one. It gets a new one.
  router.change("POST /accounts/:id/token", replace_token, key: :ignored)
  router.change("DELETE /accounts/:id/token", withdraw_token)
}

data NewAccount is Json { name: Name, role: Role }
data Account is Json, Row { id: AccountId, name: Text, role: Role }

// Fails with 404 for an account that has another role.
pub fn check_is_worker(edit tx: Tx, id: AccountId) {
  _ = error.found(tx.find<Account>(access.workers(), id))
}

fn add_account(admin: Admin, edit tx: Tx, new: NewAccount) -> Created<Account> {
  Created(row.required(tx.execute_one<Account>("""
    insert into {access.edit_accounts(admin)} (name, role) values ({new.name.trimmed}, {new.role})
    returning *
    """)))
}

fn list_accounts(user: User, paging: owned.Wanted<500>) -> Page<Account> {
  db.page<Account>(access.accounts(user), "id", paging.page())
}

// The account's last token stops working.
fn replace_token(admin: Admin, edit tx: Tx, id: AccountId) -> http.Response {
  check_token_is_stored(id)
  token = auth.new_token()
  tx.must_change(
    "update {access.edit_accounts(admin)} set token_hash = {token.hash} where id = {id}"
  )
  http.json_with_token(201, "token", token)
}

fn withdraw_token(admin: Admin, edit tx: Tx, id: AccountId) {
  check_token_is_stored(id)
  tx.must_change("update {access.edit_accounts(admin)} set token_hash = null where id = {id}")
}

fn check_token_is_stored(id: AccountId) {
  if id == access.first_admin {
    fail error.conflict(
      "to end this account's token, change ADMIN_TOKEN",
      code: "token_is_a_setting",
    )
  }
}
