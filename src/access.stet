// Who is calling, and which rows they may reach. A statement can only name a table through one of
// these functions.

import keys
import sql
import server/auth
import server/http { Staff }
import server/row_ids
import server/tables

// ## Callers

pub type Role = scientist | operator | planner | admin

pub fn sign_in(request: http.SignInRequest, admin_token: keys.Key) -> auth.SignIn<Text> {
  proof = auth.verify_key("ADMIN_TOKEN", request.bearer(), admin_token) catch e {
    return auth.key_unavailable(e)
  }

  auth.by_proof_lookup(proof, _ => :found("admin", Int(Role.admin)))
}

// ## Teams

pub type Teams {}
Teams is tables.Shared { name = "team" }

pub Teams is row_ids.Table {
  Key = Int
  fn column() -> row_ids.Column { Teams.whole().ids_in("id") }
}

pub fn teams_to_manage(_: Staff<Text>) -> sql.Writable<Teams, sql.Everyone> { Teams.rows() }
