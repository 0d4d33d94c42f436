// Admins list and add accounts, and hand out their tokens.
import error
import json { Json }
import sql { Row }
import server/auth
import server/db { Page, Tx }
import server/http { Created }
import server/owned
import server/row
import server/verbs { Verbs }
import ./access { Admin, Caller, Role }

pub fn add_routes(edit router: http.Router<Caller>) {
  router.read("GET /accounts", list_accounts)
  router.change("POST /accounts", add_account)

  // A token is never stored, so a retry can't be sent the same one. It gets a new one.
  router.change("POST /accounts/:id/token", replace_token, key: :ignored)
}

type Paging = owned.Wanted<500>
data Listed is Json, Row { id: Int, name: Text, role: Role }

fn list_accounts(admin: Admin, paging: Paging) -> Page<Listed> {
  db.page<Listed>(access.accounts_for_admin(admin), "id", paging.page())
}

type AccountName = Text where 1 <= it.char_count() <= 100

data NewAccount is Json { name: AccountName, role: Role }
data Added is Json, Row { id: Int }

fn add_account(admin: Admin, edit tx: Tx, new: NewAccount) -> Created<Added> {
  claim if succeeds { access.hold_token returned _ }

  access.hold_token(edit tx, http.caller_of_staff(admin))
  Created(row.required(tx.execute_one<Added>("""
    insert into {access.accounts_for_admin(admin)} (name, role) values ({new.name}, {new.role})
    returning *
    """)))
}

// The account's last token stops working. `must_change` fails with 404 if no row matches.
fn replace_token(admin: Admin, edit tx: Tx, id: Int) -> http.Response {
  claim if succeeds { access.hold_token returned _ }

  access.hold_token(edit tx, http.caller_of_staff(admin))
  if "{id}" == access.admin_id {
    fail error.conflict("Only ADMIN_TOKEN signs in as that account.", code: "admin_token_only")
  }

  token = auth.new_token()
  tx.must_change(
    "update {access.accounts_for_admin(admin)} set token_hash = {token.hash} where id = {id}"
  )
  http.json_with_token(201, "token", token)
}
