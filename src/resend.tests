import ./packets { Run }
import ./product { Heard }

fn on_day(day: Int) -> Moment { Moment.epoch() + 24h * day }

// Product n has the packets 10n to 10n + 9, and has received the third and the fourth.
fn aboard(id: Int, overwrite_day: Int) -> Product {
  var product = Product.restored(id, 1, none, none, false)
  good = Packets.of([Run { first: id * 10 + 2, last: id * 10 + 3 }])
  span = Run { first: id * 10, last: id * 10 + 9 }
  product.record(span, on_day(overwrite_day), Heard { good, damaged: Packets.of([]) })
  product
}

// The runs that a pass on day 5 asks for.
fn asked(products: [Product], capacity: passes.Capacity) -> List<(Int, Int)> {
  draft(products, Pass { id: 1, starts_at: on_day(5), capacity, uplink: :absent })
    .flat_map(ask => ask.packets.runs.map(run => (Int(run.first), Int(run.last))))
}

test "the soonest to be overwritten goes first, and the last is cut to fit" {
  products = [aboard(1, 90_000), aboard(2, 6), aboard(3, 6)]
  expect asked(products, 11) == [(20, 21), (24, 29), (30, 31), (34, 34)]
  expect asked(products, 17).last() == (10, 10)
  expect asked(products, 8) == [(20, 21), (24, 29)]
  expect asked(products, 0).is_empty() and asked([], 10).is_empty()
}

test "products that tie go in the order that they were requested, however they're given" {
  expect asked([aboard(3, 6), aboard(1, 6), aboard(2, 6)], 9) == [(10, 11), (14, 19), (20, 20)]
}

test "no room goes to what's waived, or gone by the time that the pass starts" {
  var waived = aboard(3, 6)
  waived.waive(2, 1)
  expect asked([aboard(1, 4), aboard(2, 5), waived, aboard(4, 9)], 2) == [(40, 41)]
}
