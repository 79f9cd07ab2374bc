fn set(ends: [(Int, Int)]) -> Packets {
  Packets.of(ends.map(((first, last)) => Run { first, last }))
}

fn heard(good: [(Int, Int)], damaged: [(Int, Int)] = []) -> Heard {
  Heard { good: set(good), damaged: set(damaged) }
}

const owner = 7

fn requested() -> Product { Product.restored(1, owner, none, none, false) }

// It has packets 10 to 19.
fn recorded(so_far: Heard = heard([])) -> Product {
  var product = requested()
  product.record(Run { first: 10, last: 19 }, Moment.epoch(), so_far)
  product
}

test "a product is complete once each of its packets has come intact" {
  expect not requested().is_complete()

  var product = recorded(so_far: heard([(0, 12)]))
  product.receive(heard([(11, 18)], damaged: [(19, 19)]))
  expect product.missing_count() == 1 and not product.is_complete()
  product.receive(heard([(19, 30)]))
  expect product.is_complete()
}

test "a damaged copy doesn't undo an intact one, whichever comes first" {
  var product = recorded()
  product.receive(heard([(10, 11)], damaged: [(11, 13)]))
  product.receive(heard([(12, 12)], damaged: [(10, 10)]))
  expect product.recording?.missing == set([(13, 19)])
  expect product.recording?.unheard == set([(14, 19)])
}

test "the last packet, or the owner's waiver, lets a product be cleared" {
  var product = recorded(so_far: heard([(10, 18)]))
  expect product.clear() fails :still_owed
  expect product.waive(2, owner + 1) fails :not_owner
  if each(true, false) { product.receive(heard([(19, 19)])) } else { product.waive(2, owner) }
  product.clear()
  expect product.is_cleared
}
