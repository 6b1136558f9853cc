// Managers add accounts, and hand out their tokens.
import error
import json { Json }
import sql { Row }
import server/auth
import server/db { Page, Tx }
import server/http { Created }
import server/owned
import server/row
import server/verbs { Verbs }
import ./access { Manager, Role }
import ./inputs { NoBody, NoQuery }
import ./operators

pub fn add_routes(edit router: access.Router) {
  router.change("POST /accounts", add_account)
  router.query("GET /accounts", list_accounts)

  // A token is never stored, so a retry can't be sent the same one. It gets a new one.
  router.change("POST /accounts/:id/token", replace_token, key: :ignored)
  router.change("DELETE /accounts/:id/token", revoke_token, key: :ignored)
}

type Name = Text where 1 <= it.char_count() <= 100

data NewAccount is Json { name: Name, role: Role, operator_id: Int? = none }
data Added is Json, Row { id: Int }
data Account is Json, Row { id: Int, name: Text, role: Role, operator_id: Int? }

fn add_account(manager: Manager, edit tx: Tx, new: NewAccount, _: NoQuery) -> Created<Added> {
  error.check(
    (new.role == :operator) == (new.operator_id is not none),
    "an operator's account needs an operator_id, and no other account may have one",
  )

  if new.operator_id is some(id) { _ = operators.find(manager.user, edit tx, id) }

  accounts = manager.writing(edit tx).accounts()
  Created(row.required(tx.execute_one<Added>("""
    insert into {accounts} (name, role, operator_id)
    values ({new.name}, {new.role}, {new.operator_id}) returning id
    """)))
}

fn list_accounts(manager: Manager, edit tx: Tx, paging: owned.Wanted<500>) -> Page<Account> {
  tx.page<Account>(manager.accounts(), "id", paging.page())
}

// The account's last token stops working.
fn replace_token(manager: Manager, edit tx: Tx, id: Int, _: NoQuery, _: NoBody) -> http.Response {
  check_token_is_stored(id)
  token = auth.new_token()
  manager.writing(edit tx).set_token(edit tx, id, token.hash)
  http.json_with_token(201, "token", token)
}

fn revoke_token(manager: Manager, edit tx: Tx, id: Int, _: NoQuery, _: NoBody) {
  check_token_is_stored(id)
  manager.writing(edit tx).set_token(edit tx, id, none)
}

fn check_token_is_stored(id: Int) {
  if id == access.admin_id {
    fail error.conflict("change ADMIN_TOKEN to end the admin's token", "token_is_a_setting")
  }
}
