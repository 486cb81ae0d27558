// An admin manages the accounts of the inspectorate's staff.
import error
import json { Json }
import sql { Row }
import server/auth
import server/db { Page, Tx }
import server/http { Created }
import server/row
import server/verbs { Verbs }
import ./access { Admin, Role, Router }
import ./fields { Added, Name, Paging }

pub fn add_routes(edit router: Router) {
  router.change("POST /accounts", add_account)
  router.query("GET /accounts", list_accounts)
  router.change("DELETE /accounts/:id/token", revoke_token)

  // A token is never stored, so a retry can't be sent the same one. It gets a new one.
  router.change("POST /accounts/:id/token", replace_token, key: :ignored)
}

data NewAccount is Json { name: Name, role: Role }

fn add_account(admin: Admin, edit tx: Tx, new: NewAccount) -> Created<Added> {
  accounts = access.accounts_to_change(edit tx, admin)
  Created(row.required(tx.execute_one<Added>("""
    insert into {accounts} (name, role) values ({new.name}, {new.role}) returning id
    """)))
}

data Account is Json, Row { id: Int, name: Text, role: Role }

fn list_accounts(admin: Admin, edit tx: Tx, paging: Paging) -> Page<Account> {
  tx.page<Account>(access.accounts(admin), "id", paging.page())
}

// The account's last token stops working.
fn replace_token(admin: Admin, edit tx: Tx, id: Int) -> http.Response {
  token = auth.new_token()
  store_token(edit tx, admin, id, token.hash)
  http.json_with_token(201, "token", token)
}

// The account itself stays, since it says who made its entries.
fn revoke_token(admin: Admin, edit tx: Tx, id: Int) { store_token(edit tx, admin, id, none) }

fn store_token(edit tx: Tx, admin: Admin, id: Int, hash: [u8; 32]?) {
  if id == access.first_admin_id {
    fail error.conflict("to end that token, change ADMIN_TOKEN", code: "token_is_a_setting")
  }

  accounts = access.accounts_to_change(edit tx, admin)
  tx.must_change("update {accounts} set token_hash = {hash} where id = {id}")
}
