// The routes for operators' reports of what came down in each pass, and for withdrawing one.
import error
import json { Json }
import sql { Row }
import server/db { Page, Tx }
import server/http { Created }
import server/row
import server/verbs { Verbs }
import ./access { Identity, Operator, Overseer, Turn }
import ./changes
import ./inputs { Paging }
import ./matching
import ./packets { Packets, Run }
import ./passes { Pass }
import ./product { Heard }
import ./schema
import ./stored_sets { multirange }

pub fn add_routes(edit router: http.Router<Identity>) {
  // A report may list 20,000 runs, and touch many thousands of products.
  router.with(http.Options { max_body: 4 << 20, time_limit: changes.long_time_limit }, group => {
    changes.add_in_turn(edit group, "POST /passes/:pass_id/reports", submit_report)
    changes.add_in_turn(edit group, "PUT /reports/:id/withdrawal", withdraw_report)
  })

  router.query("GET /passes/:pass_id/reports", list_reports)
}

type Runs = List<Run> where it.size <= 10_000, "can't have over 10,000 runs"

data NewReport is Json { good: Runs = [], damaged: Runs = [] }

// What a report did when it came in. Each of its packets is counted once, in one of the four
// counts.
data Receipt is Json, Row {
  id: Int,
  pass_id: Int,
  operator_id: Int,
  submitted_at: Moment,
  new_packets: Int,        // Good, and a product was missing them.
  duplicate_packets: Int,  // Good, and a product already had them.
  unmatched_packets: Int,  // Good, and no product has been recorded with them yet.
  damaged_packets: Int,
  withdrawn_by: Int?,  // These two are none while it stands.
  withdrawn_at: Moment?,
}

// Unmatched packets count for whatever is recorded with them later, so one mistyped number could
// otherwise complete every product to come.
const max_unmatched = 1_000_000

fn submit_report(
  operator: Operator,
  edit tx: Tx,
  turn: Turn,
  pass_id: Int,
  new: NewReport,
) -> Created<Receipt> {
  pass = error.found(tx.find<Pass>(access.passes(), pass_id))
  good = Packets.of(new.good)
  heard = Heard { damaged: Packets.of(new.damaged).without(good), good }

  rows = access.products_to_match(operator, turn)
  listed = Packets.of(new.good + new.damaged)
  touched = matching.products_touched(edit tx, rows.read_only(), listed)
  unmatched = heard.good.without(Packets.of(touched.map(place => place.span))).count()
  if unmatched > max_unmatched {
    fail error.conflict(
      "It has over 1,000,000 good packets that match no product.",
      code: "too_many_unmatched",
    )
  }

  gained = matching.give(edit tx, turn, rows, touched, heard)
  duplicates = heard.good.count() - gained - unmatched
  Created(row.required(tx.execute_one<Receipt>("""
    insert into {access.reports_to_add(operator, turn)} (pass_id, operator_id, new_packets,
      duplicate_packets, unmatched_packets, damaged_packets, good, damaged)
    values ({pass.id}, {operator.id}, {gained}, {duplicates}, {unmatched}, {heard.damaged.count()},
      {multirange(heard.good)}, {multirange(heard.damaged)})
    returning *
    """)))
}

fn withdraw_report(operator: Operator, edit tx: Tx, turn: Turn, id: Int) -> Receipt {
  reports = access.reports_to_withdraw(operator, turn)
  receipt = tx.execute_one<Receipt>("""
    update {reports} set withdrawn_by = {operator.id}, withdrawn_at = now()
    where id = {id} and withdrawn_by is null returning *
    """)
    else return error.found(tx.find<Receipt>(reports, id))

  rows = access.products_to_match(operator, turn)
  matching.take_back(edit tx, turn, rows, reports.where("id = {id}").read_only())

  // If time ran out while the commit made these checks, nobody would know whether it was saved.
  schema.run_checks_now(edit tx)
  receipt
}

fn list_reports(overseer: Overseer, edit tx: Tx, pass_id: Int, paging: Paging) -> Page<Receipt> {
  pass = error.found(tx.find<Pass>(access.passes(), pass_id))
  tx.page<Receipt>(access.reports(overseer).where("pass_id = {pass.id}"), "id", paging.page())
}
