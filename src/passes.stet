// The planner's schedule of radio passes.
import error
import json { Json }
import sql { Row }
import server/db { Page, Tx }
import server/http { Created }
import server/row
import server/verbs { Verbs }
import ./access { Identity, Planner, Turn, Viewer }
import ./changes
import ./inputs { Paging }

pub fn add_routes(edit router: http.Router<Identity>) {
  changes.add(edit router, "POST /passes", create_pass)
  router.query("GET /passes", list_passes)
  router.query("GET /passes/:id", show_pass)
  changes.add_in_turn(edit router, "PUT /passes/:id", replace_pass)
  changes.add_in_turn(edit router, "DELETE /passes/:id", cancel_pass)
}

// How many packets may be resent in a pass.
pub type Capacity = Int where 0 <= it <= 1_000_000

// An uplink is open until an operator says that nothing more is expected of it.
pub type UplinkState = absent | open | closed
pub UplinkState is Json { absent as "none" }
pub UplinkState is Row { absent as "none" }
pub UplinkState is http.Query { absent as "none" }

pub data Pass { id: Int, starts_at: Moment, capacity: Capacity, uplink: UplinkState }
pub Pass is Json
pub Pass is Row

data NewPass is Json { starts_at: Moment, capacity: Capacity }

fn create_pass(planner: Planner, edit tx: Tx, new: NewPass) -> Created<Pass> {
  Created(row.required(tx.execute_one<Pass>("""
    insert into {access.passes_to_plan(planner)} (starts_at, capacity)
    values ({new.starts_at}, {new.capacity}) returning *
    """)))
}

data Filter is http.Query { uplink: UplinkState? = none }

fn list_passes(_: Viewer, edit tx: Tx, filter: Filter, paging: Paging) -> Page<Pass> {
  var rows = access.passes()
  if filter.uplink is some(uplink) { rows = rows.where("uplink = {uplink}") }
  tx.page<Pass>(rows, "starts_at, id", paging.page())
}

fn show_pass(_: Viewer, edit tx: Tx, id: Int) -> Pass {
  error.found(tx.find<Pass>(access.passes(), id))
}

// In a change, `now()` would be from before it waited for its turn.
pub fn find_next(edit tx: Tx) -> Pass? {
  tx.one<Pass>("""
    select * from {access.passes()} where uplink = 'none' and starts_at > statement_timestamp()
    order by starts_at, id limit 1
    """)
}

// It takes the turn so that no uplink is being drafted to the old time and capacity.
fn replace_pass(planner: Planner, edit tx: Tx, _: Turn, id: Int, new: NewPass) -> Pass {
  rows = access.passes_to_plan(planner)
  if tx.one<Int>("select id from {rows} where id = {id} and uplinked_packets > {new.capacity}")
      is not none {
    fail error.conflict("Its uplink has more packets than that.", code: "below_uplink")
  }

  error.found(tx.execute_one<Pass>("""
    update {rows}
    set starts_at = {new.starts_at}, capacity = {new.capacity} where id = {id} returning *
    """))
}

fn cancel_pass(planner: Planner, edit tx: Tx, turn: Turn, id: Int) {
  reports = access.reports_including_withdrawn(turn)
  if tx.one<Int>("select id from {reports} where pass_id = {id} limit 1") is not none {
    fail error.conflict("That pass has reports.", code: "has_reports")
  }

  if error.found(tx.find<Pass>(access.passes(), id)).uplink is not :absent {
    fail error.conflict("That pass has an uplink.", code: "has_uplink")
  }

  tx.must_change("delete from {access.passes_to_plan(planner)} where id = {id}")
}
