// Operators' reports of what came down in each pass, matching those to products, and taking a wrong
// one back.
import error
import json { Json }
import sql { Row }
import server/db { Page, Tx }
import server/http { Created }
import server/row
import server/verbs { Verbs }
import ./access { Identity, Operator, Overseer, Products, Reports, Turn }
import ./changes
import ./inputs { Paging }
import ./packets { Packets, Run }
import ./passes { Pass }
import ./product { Heard, Loss, Refusal }
import ./reported
import ./store
import ./stored_sets { multirange }

pub fn add_routes(edit router: http.Router<Identity>) {
  // A report may list 20,000 runs, and touch many thousands of products.
  router.with(http.Options { max_body: 4 << 20, time_limit: changes.long_time_limit }, group => {
    changes.add_in_turn(edit group, "POST /passes/:pass_id/reports", submit_report)
    changes.add_in_turn(edit group, "PUT /reports/:id/withdrawal", withdraw_report)
  })

  router.query("GET /passes/:pass_id/reports", list_reports)
}

type Runs = List<Run> where it.size <= 10_000, "can't have over 10,000 runs"

data NewReport is Json { good: Runs = [], damaged: Runs = [] }

// What a report did when it came in. Each of its packets is counted once, in one of the four
// counts.
data Receipt is Json, Row {
  id: Int,
  pass_id: Int,
  operator_id: Int,
  submitted_at: Moment,
  new_packets: Int,        // Good, and a product was missing them.
  duplicate_packets: Int,  // Good, and a product already had them.
  unmatched_packets: Int,  // Good, and no product has been recorded with them yet.
  damaged_packets: Int,
  withdrawn_by: Int?,  // These two are none while it stands.
  withdrawn_at: Moment?,
}

// Unmatched packets count for whatever is recorded with them later, so one mistyped number could
// otherwise complete every product to come.
const max_unmatched = 1_000_000

fn submit_report(
  operator: Operator,
  edit tx: Tx,
  turn: Turn,
  pass_id: Int,
  new: NewReport,
) -> Created<Receipt> {
  pass = error.found(tx.find<Pass>(access.passes(), pass_id))
  good = Packets.of(new.good)
  heard = Heard { damaged: Packets.of(new.damaged).without(good), good }

  rows = access.products_to_match(operator, turn)
  touched = products_touched(edit tx, rows.read_only(), Packets.of(new.good + new.damaged))
  unmatched = heard.good.without(Packets.of(touched.map(place => place.span))).count()
  if unmatched > max_unmatched {
    fail error.conflict(
      "It has over 1,000,000 good packets that match no product.",
      code: "too_many_unmatched",
    )
  }

  var gained = 0
  for place in touched {
    if place.is_complete { continue }
    store.update(edit tx, turn, rows, place.id, changed => {
      missing_before = changed.missing_count()
      changed.receive(heard)
      gained += missing_before - changed.missing_count()
    })
  }

  duplicates = heard.good.count() - gained - unmatched
  Created(row.required(tx.execute_one<Receipt>("""
    insert into {access.reports_to_add(operator, turn)} (pass_id, operator_id, new_packets,
      duplicate_packets, unmatched_packets, damaged_packets, good, damaged)
    values ({pass.id}, {operator.id}, {gained}, {duplicates}, {unmatched}, {heard.damaged.count()},
      {multirange(heard.good)}, {multirange(heard.damaged)})
    returning *
    """)))
}

fn withdraw_report(operator: Operator, edit tx: Tx, turn: Turn, id: Int) -> Receipt {
  reports = access.reports_to_withdraw(operator, turn)
  receipt = tx.execute_one<Receipt>("""
    update {reports} set withdrawn_by = {operator.id}, withdrawn_at = now()
    where id = {id} and withdrawn_by is null returning *
    """)
    else return error.found(tx.find<Receipt>(reports, id))

  withdrawn = reports.where("id = {id}").read_only()
  rows = access.products_to_match(operator, turn)

  // A refusal names the lowest of the cleared products that would lose packets.
  var refusal: (Int, Refusal)? = none
  for stretch in stretches_of(edit tx, withdrawn) {
    part = reported.heard_in(edit tx, withdrawn, Packets.of([stretch]))
    listed = part.listed()
    loss = Loss.of(part, reported.standing_in(edit tx, turn, listed))
    for place in products_touched(edit tx, rows.read_only(), listed).sorted_by(each => each.id) {
      if refusal is some((lowest, _)) and lowest < place.id { break }
      store.update(edit tx, turn, rows, place.id, changed => {
        changed.forget(loss) catch why { refusal = (place.id, why) }
      })
    }
  }

  if refusal is some((lowest, why)) { fail store.error_for(why, lowest) }

  // If time ran out while the commit made these checks, nobody would know whether it was saved. The
  // first gathers the products' losses, so that they're checked together.
  tx.execute("set constraints check_missing_on_update immediate")
  tx.execute("set constraints all immediate")
  receipt
}

// Each product that the report touches is wholly in one of these, and each is small enough to load.
fn stretches_of(edit tx: Tx, report: sql.Rows<Reports>) -> List<Run> {
  tx.all<Run>("""
    select lower(stretch) as first, upper(stretch) - 1 as last
    from {report}, lateral (select stretches(report.good + report.damaged) as stretch) as divided
    """)
}

fn list_reports(overseer: Overseer, edit tx: Tx, pass_id: Int, paging: Paging) -> Page<Receipt> {
  pass = error.found(tx.find<Pass>(access.passes(), pass_id))
  tx.page<Receipt>(access.reports(overseer).where("pass_id = {pass.id}"), "id", paging.page())
}

data Place is Row { id: Int, span: Run, is_complete: Bool }

// It matches the whole set at once. Postgres can't estimate a join on `&&`, and would often compare
// every product with every run.
fn products_touched(edit tx: Tx, rows: sql.Rows<Products>, listed: Packets) -> List<Place> {
  tx.all<Place>("""
    select id, first_packet as first, last_packet as last, missing_count = 0 as is_complete
    from {rows} where span && {multirange(listed)}
      and first_packet is not null and last_packet is not null and missing_count is not null
    """)
}
