import ./packets { Run }
import ./product { Heard }
import ./samples { on_day, set }

// Product n has the packets 10n to 10n + 9, and has received the third and the fourth.
fn aboard(id: Int, overwrite_day: Int) -> Product {
  var product = Product.restored(id, 1, none, none, false)
  good = set([(id * 10 + 2, id * 10 + 3)])
  span = Run { first: id * 10, last: id * 10 + 9 }
  product.record(span, on_day(overwrite_day), Heard { good, damaged: set([]) }, now: on_day(0))
  product
}

fn runs_of(asks: [Ask]) -> List<(Int, Int)> {
  asks.flat_map(ask => ask.packets.runs.map(run => (Int(run.first), Int(run.last))))
}

fn pass_on_day_5(capacity: passes.Capacity) -> Pass {
  Pass { id: 1, starts_at: on_day(5), capacity, uplink: :absent }
}

// The runs that a pass asks for, when nothing is awaited.
fn asked(products: [Product], capacity: passes.Capacity) -> List<(Int, Int)> {
  drafted = draft_from(products, [], pass_on_day_5(capacity))
  expect drafted.repeats.is_empty()
  runs_of(drafted.items)
}

test "the soonest to be overwritten goes first, and the last is cut to fit" {
  products = [aboard(1, 90_000), aboard(2, 6), aboard(3, 6)]
  expect asked(products, 11) == [(20, 21), (24, 29), (30, 31), (34, 34)]
  expect asked(products, 17).last() == (10, 10)
  expect asked(products, 8) == [(20, 21), (24, 29)]
  expect asked(products, 0).is_empty() and asked([], 10).is_empty()
}

test "products that tie go in the order that they were requested, however they're given" {
  expect asked([aboard(3, 6), aboard(1, 6), aboard(2, 6)], 9) == [(10, 11), (14, 19), (20, 20)]
}

test "no room goes to what's waived, or gone by the time that the pass starts" {
  var waived = aboard(3, 6)
  waived.waive(2, 1)
  expect asked([aboard(1, 4), aboard(2, 5), waived, aboard(4, 9)], 2) == [(40, 41)]
}

test "what's awaited gets only the room that's left, however urgent it is" {
  products = [aboard(2, 9), aboard(1, 6), aboard(3, 5)]
  listed = set([(10, 25), (30, 39)])
  uplinks = [OpenUplink { starts_at: on_day(4), listed, damaged: set([]) }]

  full = draft_from(products, uplinks, pass_on_day_5(4))
  expect runs_of(full.items) == [(26, 29)] and full.repeats.is_empty()

  roomy = draft_from(products, uplinks, pass_on_day_5(13))
  expect roomy.items == full.items and runs_of(roomy.repeats) == [(10, 11), (14, 19), (20, 20)]
  expect runs_of(draft_from(products, uplinks, pass_on_day_5(99)).repeats).last() == (24, 25)
}
