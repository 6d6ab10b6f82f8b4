// Staff keep the list of members and their addresses, and hand out their tokens.
import error
import json { Json }
import smtp
import sql { Row }
import server/auth
import server/db { Page, Tx }
import server/http { Created, Staff }
import server/owned
import server/row
import server/verbs { Verbs }
import ./access { Role }

pub fn add_routes(edit router: http.Router<Text>) {
  router.read("GET /accounts", list_accounts)
  router.change("POST /accounts", add_account)
  router.change("PUT /accounts/:id/email", set_email)
  router.change("DELETE /accounts/:id", remove_account)

  // A token is never stored, so a retry can't be sent the same one. It gets a new one.
  router.change("POST /accounts/:id/token", replace_token, key: :ignored)
}

type Name = Text where 1 <= it.char_count() <= 100
type Email = Text where smtp.Address.parse_international(it) is not none, "must be an email address"

data Account is Json, Row { id: Int, name: Text, email: Text?, role: Role }

fn list_accounts(staff: Staff<Text>, paging: owned.Wanted<100>) -> Page<Account> {
  db.page<Account>(access.accounts_for_staff(staff), "id", paging.page())
}

data NewAccount is Json { name: Name, email: Email, role: Role }
data Added is Json, Row { id: Int }

fn add_account(staff: Staff<Text>, edit tx: Tx, new: NewAccount) -> Created<Added> {
  Created(row.required(tx.execute_one<Added>("""
    insert into {access.accounts_for_staff(staff)} (name, email, role)
    values ({new.name}, {new.email}, {new.role})
    returning *
    """)))
}

data NewEmail is Json { email: Email }

fn set_email(staff: Staff<Text>, edit tx: Tx, id: Int, new: NewEmail) {
  tx.must_change(
    "update {access.accounts_for_staff(staff)} set email = {new.email} where id = {id}"
  )
}

fn remove_account(staff: Staff<Text>, edit tx: Tx, id: Int) {
  if id == access.admin_id {
    fail error.conflict("The admin can't be removed.", code: "is_admin")
  }

  tx.must_change("delete from {access.accounts_for_staff(staff)} where id = {id}")
}

// The account's last token stops working. `must_change` fails with 404 if no row matches.
fn replace_token(staff: Staff<Text>, edit tx: Tx, id: Int) -> http.Response {
  if id == access.admin_id {
    fail error.conflict("The admin's token is the setting ADMIN_TOKEN.", code: "is_admin")
  }

  token = auth.new_token()
  tx.must_change(
    "update {access.accounts_for_staff(staff)} set token_hash = {token.hash} where id = {id}"
  )
  http.json_with_token(201, "token", token)
}
