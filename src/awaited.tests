import ./samples { on_day, set }

fn uplink(day: Int, listed: [(Int, Int)], damaged: [(Int, Int)] = []) -> OpenUplink {
  OpenUplink { starts_at: on_day(day), listed: set(listed), damaged: set(damaged) }
}

// The product is missing 10 to 19, and is overwritten on day 5.
fn awaited(uplinks: [OpenUplink]) -> Packets { among(set([(10, 19)]), on_day(5), uplinks) }

test "only a missing packet is awaited, and only from a pass that starts in time" {
  expect awaited([]).is_empty()
  expect awaited([uplink(4, [(0, 11), (19, 30)])]) == set([(10, 11), (19, 19)])
  expect awaited([uplink(90_000, [(10, 19)]), uplink(5, [(10, 19)])]).is_empty()
}

test "a packet that came damaged in one pass is still awaited from another" {
  first = uplink(1, [(10, 15)], damaged: [(12, 17)])
  expect awaited([first]) == set([(10, 11)])
  expect awaited([first, uplink(2, [(11, 13), (17, 17)])]) == set([(10, 13), (17, 17)])
}

test "trimming keeps each wanted packet once, in the first uplink that may bring it" {
  var trimmed = TrimmedUplinks(set([(10, 19)]))
  trimmed.add(uplink(1, [(0, 13)], damaged: [(12, 12)]))
  trimmed.add(uplink(1, [(10, 11)]))
  trimmed.add(uplink(2, [(10, 15)]))
  expect trimmed.uplinks == [uplink(1, [(10, 11), (13, 13)]), uplink(2, [(12, 12), (14, 15)])]
  expect trimmed.uncovered == set([(16, 19)])
}
