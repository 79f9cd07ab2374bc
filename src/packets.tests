// With so few numbers, generated runs often touch and overlap.
type Small = Int where 0 <= it < 24

fn runs_of(ends: [(Small, Small)]) -> List<Run> {
  ends.map(((a, b)) => Run { first: min(a, b), last: max(a, b) })
}

fn listed(runs: [Run]) -> List<Int> {
  var numbers = List<Int>()
  for run in runs {
    for number in run.first..=run.last { numbers.push(number) }
  }

  numbers
}

test "runs that touch or overlap become one" {
  expect Packets.of(runs_of([(9, 9), (1, 3), (4, 5), (2, 3), (7, 9)])).runs
    == runs_of([(1, 5), (7, 9)])
}

test "a set reaches both ends of the numbering" {
  whole = Packets.of([Run { first: 0, last: max_number }])
  inner = Packets.of([Run { first: 1, last: max_number - 1 }])
  expect whole.count() == 1 << 48
  expect listed(whole.without(inner).runs) == [0, max_number]
  expect inner.without(whole).is_empty()
}

test "sets agree with plain lists of numbers" (ours: [(Small, Small)], theirs: [(Small, Small)]) {
  var expected = listed(runs_of(ours)).sorted()
  expected.dedup()
  expected.retain(number => not listed(runs_of(theirs)).has(number))

  rest = Packets.of(runs_of(ours)).without(Packets.of(runs_of(theirs)))
  expect listed(rest.runs) == expected and rest.count() == expected.size
}

test "unions and intersections do too" (ours: [(Small, Small)], theirs: [(Small, Small)]) {
  (left, right) = (listed(runs_of(ours)), listed(runs_of(theirs)))
  (a, b) = (Packets.of(runs_of(ours)), Packets.of(runs_of(theirs)))
  numbers = List.filled_by(24, number => number)
  expect listed(a.union(b).runs) == numbers.filter(n => left.has(n) or right.has(n))
  expect listed(a.intersection(b).runs) == numbers.filter(n => left.has(n) and right.has(n))
}

test "the lowest packets are the start of the plain list" (ends: [(Small, Small)], limit: Small) {
  set = Packets.of(runs_of(ends))
  expect listed(set.lowest(limit).runs) == listed(set.runs).first_items(limit)
}
