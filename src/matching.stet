// Gives a report's packets to the products that it touches, and takes them back if it's withdrawn.
import sql { Row }
import server/db { Tx }
import ./access { Products, Reports, Turn }
import ./packets { Packets, Run }
import ./product { Heard, Loss }
import ./reported
import ./store { Refused }
import ./stored_sets { parsed_once }

pub data Place { id: Int, span: Run, is_complete: Bool }
Place is Row

// It matches the whole set at once. Postgres can't estimate a join on `&&`, and would often compare
// every product with every run.
pub fn products_touched(edit tx: Tx, rows: sql.Rows<Products>, listed: Packets) -> List<Place> {
  tx.all<Place>("""
    select id, first_packet as first, last_packet as last, missing_count = 0 as is_complete
    from {rows} where span && {parsed_once(listed)}
      and first_packet is not null and last_packet is not null and missing_count is not null
    """)
}

// Returns how many of its good packets those products were missing.
pub fn give(
  edit tx: Tx,
  turn: Turn,
  rows: sql.Writable<Products, sql.Everyone>,
  touched: [Place],
  heard: Heard,
) -> Int {
  var gained = 0
  for place in touched {
    if place.is_complete { continue }
    store.update(edit tx, turn, rows, place.id, changed => {
      missing_before = changed.missing_count()
      changed.receive(heard)
      gained += missing_before - changed.missing_count()
    })
  }

  gained
}

// Takes from each product what only that report said. The report must already be marked as
// withdrawn. If cleared products would lose packets, this fails and names the lowest id. Stretches
// go by packet number, so that may be in any of them.
pub fn take_back(
  edit tx: Tx,
  turn: Turn,
  rows: sql.Writable<Products, sql.Everyone>,
  report: sql.Rows<Reports>,
) {
  var lowest: Refused? = none
  for stretch in stretches_of(edit tx, report) {
    (loss, ids) = loss_in(edit tx, turn, rows.read_only(), report, stretch)
    for id in ids.sorted() {
      if lowest is some(refused) and refused.product_id < id { break }
      lowest =
        store.try_update(edit tx, turn, rows, id, changed => changed.forget(loss)) else lowest
    }
  }

  if lowest is some(refused) { fail refused.as_error() }
}

// Each product that the report touches is wholly in one of these, and each is small enough to load.
fn stretches_of(edit tx: Tx, report: sql.Rows<Reports>) -> List<Run> {
  tx.all<Run>("""
    select lower(stretch) as first, upper(stretch) - 1 as last
    from {report}, lateral (select stretches(report.good + report.damaged) as stretch) as divided
    """)
}

// What only that report said of the stretch, and the ids of the products that it touches there.
fn loss_in(
  edit tx: Tx,
  turn: Turn,
  rows: sql.Rows<Products>,
  report: sql.Rows<Reports>,
  stretch: Run,
) -> (Loss, List<Int>) {
  withdrawn = reported.heard_in(edit tx, report, Packets.of([stretch]))
  listed = withdrawn.listed()
  loss = Loss.of(withdrawn, reported.standing_in(edit tx, turn, listed))
  (loss, products_touched(edit tx, rows, listed).map(place => place.id))
}
