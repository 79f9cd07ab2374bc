fn is_usable(received: Int, total: Int, needed: Percent) -> Bool {
  Progress { total, received, missing: total - received, damaged: 0, awaited: 0 }.is_usable(needed)
}

test is_usable {
  80, 100, 80             => true
  79, 100, 80             => false
  2, 3, 66                => true
  2, 3, 67                => false
  999_999, 1_000_000, 100 => false
  1, 1, 100               => true
}
