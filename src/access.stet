// Who is calling, and which rows they may reach. A statement can only name a table through one of
// these functions.

import error
import json { Json }
import keys
import sql { Row }
import server/auth
import server/db { Tx }
import server/http { SignedIn, Staff }
import server/row
import server/row_ids
import server/tables
import server/verbs

// ## Callers
// The roles aren't ranks: a planner can't report packets, and nobody can act for a team but its own
// scientists. The library knows a role by its position, and takes the last for its Staff.

pub type Role = scientist | operator | planner | admin
pub Role is Json
pub Role is Row

// A migration adds this account.
const admin_id = 1

// Who signed in, and by which stored token. The admin has none.
pub type Identity { account_id: Int, token_hash: [u8; 32]? }

// The library keeps idempotency keys and queues under this, so they outlast a token.
fn account_name(who: Identity) -> Text { "{who.account_id}" }

// Only a scientist has a team.
data Account is Row { id: Int, role: Role, team_id: Int? }

// The admin's token is a setting. Every other is stored, as its hash.
pub fn sign_in(request: http.SignInRequest, admin_token: keys.Key) -> auth.SignIn<Identity> {
  proof = auth.verify_key("ADMIN_TOKEN", request.bearer(), admin_token) catch e {
    return auth.key_unavailable(e)
  }

  if proof is not none {
    admin = Identity { account_id: admin_id, token_hash: none }
    return auth.by_proof_lookup_with_id(proof, _ => :found(admin, Int(Role.admin)), account_name)
  }

  auth.by_hash_with_id(request.bearer(), hash => {
    account = Accounts.whole().find_by_token<Account>("token_hash", hash) else return :unknown
    :found(Identity { account_id: account.id, token_hash: hash }, Int(account.role))
  }, account_name)
}

// Fails with 401 if the caller's token has been revoked or replaced since they signed in. From here
// to the commit the admin has to wait to do either, so call this last.
pub fn hold_token(edit tx: Tx, caller: Identity) {
  hash = caller.token_hash else return
  _ = tx.one<Int>("select id from {Accounts.rows()} where token_hash = {hash} for no key update")
    else fail error.new(401, "The token was revoked or replaced, and nothing was saved.")
}

fn account_of(caller: SignedIn<Identity>, edit tx: Tx) -> Account {
  row.required(tx.find<Account>(Accounts.rows(), caller.id.account_id))
}

// Anyone with an account. A scientist sees their own team's data, and the others see every team's.
pub check Viewer { only_team_id: Int? }

pub Viewer is verbs.Caller<Identity> {
  checks = ["account"]
  fn admit(take by: SignedIn<Identity>, _: (), edit tx: Tx) -> Viewer {
    Viewer { only_team_id: account_of(by, edit tx).team_id }
  }
}

// A caller whose routes may save, through src/changes.
pub access trait Writer: verbs.Caller<Identity> { identity(self) -> Identity uses nothing }

pub check Scientist { pub readonly id: Int, pub readonly team_id: Int, who: Identity }

pub Scientist is Writer {
  fn identity(self) -> Identity { @who }
}

pub Scientist is verbs.Caller<Identity> {
  checks = ["scientist"]
  fn admit(take by: SignedIn<Identity>, _: (), edit tx: Tx) -> Scientist {
    account = account_of(by, edit tx)
    Scientist { id: account.id, team_id: account.team_id else fail error.forbidden(), who: by.id }
  }
}

pub check Planner { who: Identity }

pub Planner is Writer {
  fn identity(self) -> Identity { @who }
}

pub Planner is verbs.Caller<Identity> {
  checks = ["planner"]
  fn admit(take by: SignedIn<Identity>, _: (), edit tx: Tx) -> Planner {
    if account_of(by, edit tx).role is not :planner { fail error.forbidden() }
    Planner { who: by.id }
  }
}

pub check Operator { pub readonly id: Int, who: Identity }

pub Operator is Writer {
  fn identity(self) -> Identity { @who }
}

pub Operator is verbs.Caller<Identity> {
  checks = ["operator"]
  fn admit(take by: SignedIn<Identity>, _: (), edit tx: Tx) -> Operator {
    account = account_of(by, edit tx)
    if account.role is not :operator { fail error.forbidden() }
    Operator { id: account.id, who: by.id }
  }
}

// Someone who may see every team's data, which is anyone but a scientist.
pub check Overseer {}

pub Overseer is verbs.Caller<Identity> {
  checks = ["not a scientist"]
  fn admit(take by: SignedIn<Identity>, _: (), edit tx: Tx) -> Overseer {
    if account_of(by, edit tx).role is :scientist { fail error.forbidden() }
    Overseer {}
  }
}

pub fn Operator.as_overseer(self) -> Overseer { Overseer {} }

// ## Teams and accounts

pub type Teams {}
Teams is tables.Shared { name = "team" }

pub Teams is row_ids.Table {
  Key = Int
  fn column() -> row_ids.Column { Teams.whole().ids_in("id") }
}

pub fn teams_to_manage(_: Staff<Identity>) -> sql.Writable<Teams, sql.Everyone> { Teams.rows() }

pub fn all_teams(_: Planner) -> sql.Rows<Teams> { Teams.rows().read_only() }

pub fn visible_teams(viewer: Viewer) -> sql.Rows<Teams> {
  team_id = viewer.only_team_id else return Teams.rows().read_only()
  Teams.rows().where("id = {team_id}").read_only()
}

pub type Accounts {}

Accounts is tables.Shared {
  name = "account"
  fixed = ["role", "team_id"]
}

pub Accounts is row_ids.Table {
  Key = Int
  fn column() -> row_ids.Column { Accounts.whole().ids_in("id") }
}

// This leaves out the admin, whose only token is the setting.
pub fn accounts_to_manage(_: Staff<Identity>) -> sql.Writable<Accounts, sql.Everyone> {
  Accounts.rows().restrict_to("role <> 'admin'")
}

// ## Requests and products

pub type Requests {}

Requests is tables.Shared {
  name = "request"
  fixed = ["requested_by", "requested_at"]
}

pub Requests is row_ids.Table {
  Key = Int
  fn column() -> row_ids.Column { Requests.whole().ids_in("id") }
}

pub fn own_requests(scientist: Scientist) -> sql.Writable<Requests, sql.Everyone> {
  Requests.rows().restrict_to("team_id = {scientist.team_id}")
}

// Changing a request's team changes its products', so that needs the turn.
pub fn requests_to_hand_over(_: Planner, _: Turn) -> sql.Writable<Requests, sql.Everyone> {
  Requests.rows()
}

pub fn visible_requests(viewer: Viewer) -> sql.Rows<Requests> {
  team_id = viewer.only_team_id else return Requests.rows().read_only()
  Requests.rows().where("team_id = {team_id}").read_only()
}

pub type Products {}

Products is tables.Shared {
  name = "product"
  fixed = ["team_id", "request_id"]
}

pub Products is row_ids.Table {
  Key = Int
  fn column() -> row_ids.Column { Products.whole().ids_in("id") }
}

pub fn own_products(scientist: Scientist) -> sql.Writable<Products, sql.Everyone> {
  Products.rows().restrict_to("team_id = {scientist.team_id}")
}

pub fn all_products(_: Overseer) -> sql.Rows<Products> { Products.rows().read_only() }

pub fn visible_products(viewer: Viewer) -> sql.Rows<Products> {
  team_id = viewer.only_team_id else return Products.rows().read_only()
  Products.rows().where("team_id = {team_id}").read_only()
}

// ## Passes, uplinks and reports

pub type Passes {}
Passes is tables.Shared { name = "pass" }

pub fn passes() -> sql.Rows<Passes> { Passes.rows().read_only() }

pub fn passes_to_plan(_: Planner) -> sql.Writable<Passes, sql.Everyone> { Passes.rows() }

// Any operator may uplink or close any pass.
pub fn passes_to_uplink(_: Operator, _: Turn) -> sql.Writable<Passes, sql.Everyone> {
  Passes.rows()
}

pub type UplinkItems {}
UplinkItems is tables.Shared { name = "uplink_item" }

pub fn uplink_items(_: Overseer) -> sql.Rows<UplinkItems> { UplinkItems.rows().read_only() }

pub fn uplink_items_to_add(_: Operator, _: Turn) -> sql.Writable<UplinkItems, sql.Everyone> {
  UplinkItems.rows()
}

// A scientist's calls read these too, to count what their own products await.
pub fn open_uplink_items() -> sql.Rows<UplinkItems> {
  UplinkItems.rows()
    .where("pass_id in (select pass.id from {passes()} where pass.uplink = 'open')")
    .read_only()
}

pub type Reports {}
Reports is tables.Shared { name = "report" }

pub fn reports(_: Overseer) -> sql.Rows<Reports> { Reports.rows().read_only() }

pub fn reports_to_add(operator: Operator, _: Turn) -> sql.Writable<Reports, sql.Everyone> {
  Reports.rows().restrict_to("operator_id = {operator.id}")
}

// Any operator may withdraw any report.
pub fn reports_to_withdraw(_: Operator, _: Turn) -> sql.Writable<Reports, sql.Everyone> {
  Reports.rows()
}

// No other transaction can add or withdraw a report while this one has the turn.
pub fn reports_including_withdrawn(_: Turn) -> sql.Rows<Reports> { Reports.rows().read_only() }

// Only these reports' packets count.
pub fn standing_reports(_: Turn) -> sql.Rows<Reports> {
  Reports.rows().where("withdrawn_by is null").read_only()
}

// A scientist's calls read these too, as they do `open_uplink_items`.
pub fn standing_reports_of(pass_id: Int) -> sql.Rows<Reports> {
  Reports.rows().where("pass_id = {pass_id} and withdrawn_by is null").read_only()
}

// ## Taking turns
// Changes to products take turns, across all copies of the server, by locking the one row of this
// table. A lock on each product wouldn't do, since a report could then miss a product that's being
// recorded, while that recording missed the report. Changes to an existing pass take turns too, so
// that nothing an uplink is drafted from can change before it's saved.

type Turns {}
Turns is tables.Shared { name = "turn" }

// Shows that this transaction has the turn, which it keeps until it ends.
pub check Turn {}

pub fn take_turn(edit tx: Tx) -> Turn {
  _ = row.required(tx.one<Int>("select id from {Turns.rows()} for update"))
  Turn {}
}

// The turn alone reaches no product, since a scientist can have it too.
pub fn products_to_plan(_: Planner, _: Turn) -> sql.Writable<Products, sql.Everyone> {
  Products.rows()
}

pub fn products_to_match(_: Operator, _: Turn) -> sql.Writable<Products, sql.Everyone> {
  Products.rows()
}
