// The accounts that people sign in with, and their tokens.
import error
import json { Json }
import sql { Row }
import server/auth
import server/db { Page, Tx }
import server/http { Created, SignedIn, Staff }
import server/owned
import server/row
import server/verbs { Verbs }
import ./access { Role }
import ./person { Name }

pub fn add_routes(edit router: http.Router<Text>) {
  router.read("GET /me", show_own_account)
  router.read("GET /staff", list_staff)
  router.change("POST /staff", add_staff)
  router.change("POST /accounts/:id/token", replace_token)
  router.change("DELETE /accounts/:id/token", revoke_token)
}

pub data Account is Json, Row { id: Int, name: Text, role: Role }

pub fn add(staff: Staff<Text>, edit tx: Tx, name: Str, role: Role) -> Account {
  row.required(
    tx.execute_one<Account>(
      "insert into {access.accounts_for_staff(staff)} (name, role) values ({name}, {role}) returning *"
    )
  )
}

fn show_own_account(caller: SignedIn<Text>) -> Account {
  error.found(db.one<Account>("select * from {access.own_account(caller)}"))
}

fn list_staff(staff: Staff<Text>, paging: owned.Wanted<100>) -> Page<Account> {
  db.page<Account>(access.accounts_for_staff(staff).where("role = 'staff'"), "id", paging.page())
}

data NewStaff is Json { name: Name }

fn add_staff(staff: Staff<Text>, edit tx: Tx, new: NewStaff) -> Created<Account> {
  Created(add(staff, edit tx, new.name, :staff))
}

// The account's last token stops working.
fn replace_token(staff: Staff<Text>, edit tx: Tx, id: Int) -> http.Response {
  token = auth.new_token()
  tx.must_change(
    "update {access.accounts_with_stored_tokens(staff)} set token_hash = {token.hash} where id = {id}"
  )
  http.json_with_token(201, "token", token)
}

fn revoke_token(staff: Staff<Text>, edit tx: Tx, id: Int) {
  tx.must_change(
    "update {access.accounts_with_stored_tokens(staff)} set token_hash = null where id = {id}"
  )
}
