// The admin adds accounts for staff, and hands out their tokens.
import json { Json }
import sql { Row }
import server/auth
import server/db { Page, Tx }
import server/http { Created }
import server/row
import server/row_ids { Id }
import server/tables
import server/verbs { Verbs }
import ./access { Bearer, Admin, Role }
import ./inputs { Name, Paging }

pub fn add_routes(edit router: http.Router<Bearer>) {
  router.change("POST /accounts", add_account)
  router.read("GET /accounts", list_accounts)

  // A token is never stored, so a retry can't be sent the same one. It gets a new one.
  router.change("POST /accounts/:id/token", replace_token, key: :ignored)
  router.change("DELETE /accounts/:id", remove_account)
}

type Accounts {}
Accounts is tables.Shared { name = "account" }

Accounts is row_ids.Table {
  Key = Int
  fn column() -> row_ids.Column { Accounts.whole().ids_in("id") }
}

pub data TokenOwner is Row { id: Int, role: Role }

pub fn find_by_token(hash: [u8; 32]) -> TokenOwner? {
  Accounts.whole().find_by_token<TokenOwner>("token_hash", hash)
}

pub fn has_token(edit tx: Tx, hash: [u8; 32]) -> Bool {
  tx.one<Int>("select id from {Accounts.rows()} where token_hash = {hash}") is not none
}

type StaffRole = Role where it != :printer

data NewAccount is Json { name: Name, role: StaffRole }
data Account is Json, Row { id: Id<Accounts>, name: Text, role: Role }

fn add_account(_: Admin, edit tx: Tx, new: NewAccount) -> Created<Account> {
  Created(row.required(tx.execute_one<Account>("""
    insert into {Accounts.rows()} (name, role) values ({new.name}, {new.role})
    returning id, name, role
    """)))
}

fn list_accounts(_: Admin, paging: Paging) -> Page<Account> {
  db.page<Account>(Accounts.rows(), "id", paging.page())
}

// The account's last token stops working.
fn replace_token(_: Admin, edit tx: Tx, id: Id<Accounts>) -> http.Response {
  token = auth.new_token()
  tx.must_change("update {Accounts.rows()} set token_hash = {token.hash} where id = {id}")
  http.json_with_token(201, "token", token)
}

fn remove_account(_: Admin, edit tx: Tx, id: Id<Accounts>) {
  tx.must_change("delete from {Accounts.rows()} where id = {id}")
}
