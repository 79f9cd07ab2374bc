import ./samples { set }

fn heard(good: [(Int, Int)], damaged: [(Int, Int)] = []) -> Heard {
  Heard { good: set(good), damaged: set(damaged) }
}

const owner = 7

fn requested() -> Product { Product.restored(1, owner, none, none, false) }

// It has packets 10 to 19.
fn recorded(so_far: Heard = heard([])) -> Product {
  var product = requested()
  product.record(Run { first: 10, last: 19 }, Moment.epoch(), so_far, now: Moment.epoch())
  product
}

test "a product is complete once each of its packets has come intact" {
  expect not requested().is_complete()

  var product = recorded(so_far: heard([(0, 12)]))
  product.receive(heard([(11, 18)], damaged: [(19, 19)]))
  expect product.missing_count() == 1 and not product.is_complete()
  product.receive(heard([(19, 30)]))
  expect product.is_complete()
}

test "a damaged copy doesn't undo an intact one, whichever comes first" {
  var product = recorded()
  product.receive(heard([(10, 11)], damaged: [(11, 13)]))
  product.receive(heard([(12, 12)], damaged: [(10, 10)]))
  expect product.recording?.missing == set([(13, 19)])
  expect product.recording?.unheard == set([(14, 19)])
}

test "the last packet, or the owner's waiver, lets a product be cleared" {
  var product = recorded(so_far: heard([(10, 18)]))
  expect product.clear() fails :still_owed
  expect product.waive(2, owner + 1) fails :not_owner
  if each(true, false) { product.receive(heard([(19, 19)])) } else { product.waive(2, owner) }
  product.clear()
  expect product.is_cleared
}

test "an overwrite time that's exactly now is past, both before a correction and after it" {
  now = Moment.epoch() + 1h
  (before, after) = (each(now - 1us, now, now + 1us), each(now - 1us, now, now + 1us))
  var product = requested()
  product.record(Run { first: 10, last: 19 }, before, heard([]), now)
  product.waive(2, owner)
  product.record(Run { first: 10, last: 19 }, after, heard([]), now)
  expect (product.waived_by is none) == (before != now + 1us and after == now + 1us)
}

// Scientist 2 waived it for another team, and it has since been handed over.
fn inherited(is_cleared: Bool = false) -> Product {
  Product.restored(1, owner, recorded().recording, Member { id: 2, team_id: owner + 1 }, is_cleared)
}

test "an earlier owner's waiver doesn't let a product be cleared" {
  var product = inherited()
  expect product.clear() fails :inherited_waiver
  expect product.waive(2, owner + 1) fails :not_owner
  if each(true, false) {
    product.receive(heard([(10, 19)]))
  } else {
    product.waive(5, owner)
    product.waive(6, owner)
    expect product.waived_by == Member { id: 5, team_id: owner }
  }

  product.clear()
  expect product.is_cleared
}

test "a product that was cleared before it changed hands can be cleared again" {
  var product = inherited(is_cleared: true)
  product.clear()
  expect product == inherited(is_cleared: true)
}

test "a withdrawal takes back what no other report says" {
  wrong = heard([(0, 14)], damaged: [(15, 16)])
  right = heard([(13, 15)], damaged: [(10, 10)])
  var product = recorded(so_far: wrong)
  product.receive(right)
  product.forget(Loss.of(wrong, right))
  expect product == recorded(so_far: right)
}

test "only the loss of a good packet ends a waiver, or is refused after a clearance" {
  var product = recorded(so_far: heard([(10, 14)], damaged: [(15, 15)]))
  product.waive(2, owner)
  is_cleared = each(false, true)
  if is_cleared { product.clear() }

  product.forget(Loss.of(heard([(0, 9), (20, 29)], damaged: [(15, 15)]), heard([])))
  expect product.waived_by?.id == 2 and product.recording?.unheard == set([(15, 19)])

  loss = Loss.of(heard([(14, 14)]), heard([]))
  if is_cleared {
    expect product.forget(loss) fails :would_lose_packets
    expect product.waived_by?.id == 2 and product.missing_count() == 5
  } else {
    product.forget(loss)
    expect product.waived_by is none and product.missing_count() == 6
  }
}
