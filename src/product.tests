fn set(ends: [(Int, Int)]) -> Packets {
  Packets.of(ends.map(((first, last)) => Run { first, last }))
}

fn heard(good: [(Int, Int)], damaged: [(Int, Int)] = []) -> Heard {
  Heard { good: set(good), damaged: set(damaged) }
}

// It has packets 10 to 19.
fn recorded(so_far: Heard = heard([])) -> Product {
  var product = Product.restored(1, none)
  product.record(Run { first: 10, last: 19 }, Moment.epoch(), so_far)
  product
}

test "a product is complete once each of its packets has come intact" {
  expect not Product.restored(1, none).is_complete()

  var product = recorded(so_far: heard([(0, 12)]))
  product.receive(heard([(11, 18)], damaged: [(19, 19)]))
  expect product.missing_count() == 1 and not product.is_complete()
  product.receive(heard([(19, 30)]))
  expect product.is_complete()
}

test "a damaged copy doesn't undo an intact one, whichever comes first" {
  var product = recorded()
  product.receive(heard([(10, 11)], damaged: [(11, 13)]))
  product.receive(heard([(12, 12)], damaged: [(10, 10)]))
  expect product.recording?.missing == set([(13, 19)])
  expect product.recording?.unheard == set([(14, 19)])
}
