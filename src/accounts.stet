// The administrator adds the team's accounts, sets their roles and hands out their tokens.
import error
import json { Json }
import sql { Row }
import server/auth
import server/db { Page, Tx }
import server/http { Created, Staff }
import server/row
import server/row_ids { Id }
import server/verbs { Verbs }
import ./access { Accounts, Role }
import ./fields { Name, Only, Paging }

pub fn add_routes(edit router: http.Router<Text>) {
  router.read("GET /accounts", list_accounts)
  router.change("POST /accounts", add_account)
  router.change("PUT /accounts/:id/roles", set_roles)

  // A token is never stored, so a retry can't be sent the same one. It gets a new one.
  router.change("POST /accounts/:id/token", replace_token, key: :ignored)
  router.change("DELETE /accounts/:id/token", revoke_token)
}

data Account is Json, Row { id: Id<Accounts>, name: Text, roles: List<Role> }

fn list_accounts(staff: Staff<Text>, _: Only<Paging>, paging: Paging) -> Page<Account> {
  db.page<Account>(access.accounts_for_staff(staff).read_only(), "id", paging.page())
}

data NewAccount is Json { name: Name, roles: Set<Role> }

fn add_account(staff: Staff<Text>, edit tx: Tx, new: NewAccount) -> Created<Account> {
  Created(row.required(tx.execute_one<Account>("""
    insert into {access.accounts_for_staff(staff)} (name, roles)
    values ({new.name}, {new.roles.keys()}::text[]) returning *
    """)))
}

data NewRoles is Json { roles: Set<Role> }

fn set_roles(staff: Staff<Text>, edit tx: Tx, id: Int, new: NewRoles) -> Account {
  error.found(tx.execute_one<Account>("""
    update {access.accounts_for_staff(staff)} set roles = {new.roles.keys()}::text[]
    where id = {id} returning *
    """))
}

// The account's last token stops working.
fn replace_token(staff: Staff<Text>, edit tx: Tx, id: Int) -> http.Response {
  token = auth.new_token()
  tx.must_change(
    "update {access.accounts_for_staff(staff)} set token_hash = {token.hash} where id = {id}"
  )
  http.json_with_token(201, "token", token)
}

// This is for someone who leaves. Their account stays, since records name it.
fn revoke_token(staff: Staff<Text>, edit tx: Tx, id: Int) {
  tx.must_change("update {access.accounts_for_staff(staff)} set token_hash = null where id = {id}")
}
