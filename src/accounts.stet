// The admin adds accounts, and hands out and revokes their tokens.
import error
import json { Json }
import sql { Row }
import server/auth
import server/db { Page, Tx }
import server/http { Created, Staff }
import server/row
import server/row_ids { Id }
import server/verbs { Verbs }
import ./access { Accounts, Identity, Role }
import ./inputs { Name, Paging }

pub fn add_routes(edit router: http.Router<Identity>) {
  router.change("POST /accounts", create_account)
  router.query("GET /accounts", list_accounts)

  // A token is never stored, so a retry can't be sent the same one. It gets a new one.
  router.change("POST /accounts/:id/token", replace_token, key: :ignored)
  router.change("DELETE /accounts/:id/token", revoke_token)
}

data NewAccount is Json { name: Name, role: Role, team_id: Int? }
data Account is Json, Row { id: Id<Accounts>, name: Text, role: Role, team_id: Int? }

fn create_account(admin: Staff<Identity>, edit tx: Tx, new: NewAccount) -> Created<Account> {
  if new.role is :admin { fail error.bad_request("There's only one admin.") }
  if (new.role is :scientist) != (new.team_id is not none) {
    fail error.bad_request("A scientist needs a team_id, and nobody else has one.")
  }

  if new.team_id is some(team_id) {
    _ = tx.one<Int>("select id from {access.teams_to_manage(admin)} where id = {team_id}")
      else fail error.bad_request("There's no such team.")
  }

  Created(row.required(tx.execute_one<Account>("""
    insert into {access.accounts_to_manage(admin)} (name, role, team_id)
    values ({new.name}, {new.role}, {new.team_id}) returning *
    """)))
}

fn list_accounts(admin: Staff<Identity>, edit tx: Tx, paging: Paging) -> Page<Account> {
  tx.page<Account>(access.accounts_to_manage(admin), "id", paging.page())
}

// The account's last token stops working.
fn replace_token(admin: Staff<Identity>, edit tx: Tx, id: Int) -> http.Response {
  token = auth.new_token()
  tx.must_change(
    "update {access.accounts_to_manage(admin)} set token_hash = {token.hash} where id = {id}"
  )
  http.json_with_token(201, "token", token)
}

fn revoke_token(admin: Staff<Identity>, edit tx: Tx, id: Int) {
  tx.must_change("update {access.accounts_to_manage(admin)} set token_hash = null where id = {id}")
}
