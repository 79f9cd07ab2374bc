// Sets of packet numbers. A set is kept as runs of consecutive numbers, so what it costs depends on
// how many gaps it has, and not on how many packets.
import json { Json }
import sql { Row }

// Packets are numbered in one sequence for the whole mission. Any JSON reader keeps these exact.
pub const max_number = (1 << 48) - 1
pub type Number = Int where 0 <= it <= max_number

// Both ends are included.
pub data Run { first: Number, last: Number } where first <= last, "can't end before it starts"
pub Run is Json
pub Run is Row

pub fn Run.size(self) -> Int { @last - @first + 1 }

pub spec fn covers(runs: [Run], number: Int) -> Bool {
  any run in runs { run.first <= number <= run.last }
}

// The runs rise, with a gap between any two.
pub spec fn are_apart(runs: [Run]) -> Bool {
  every later in 0..runs.size {
    every earlier in 0..later { runs[earlier].last + 1 < runs[later].first }
  }
}

pub type Packets { pub readonly runs: List<Run> }
  claim are_apart(@runs)

pub spec fn Packets.has(self, number: Int) -> Bool { covers(@runs, number) }

// The runs may be in any order, and may overlap or repeat.
pub fn Packets.of(runs: [Run]) -> Packets {
  claim every number: Int { result.has(number) == covers(runs, number) }

  rising = runs.sorted_by(run => run.first)
  var merged = List<Run>()
  for at, run in rising {
    invariant every done in merged {
      every next in rising[at..] { done.first <= next.first }
    }

    invariant every number: Int { covers(merged, number) == covers(rising[..at], number) }

    if merged.last() is some(top) and run.first <= top.last + 1 {
      merged[merged.size - 1] = Run { first: top.first, last: max(top.last, run.last) }
    } else {
      merged.push(run)
    }
  }

  Packets { runs: merged }
}

pub fn Packets.is_empty(self) -> Bool {
  claim result == every number: Int { not @has(number) }

  prove if @runs.first() is some(run) { @has(run.first) }
  @runs.is_empty()
}

// From its lowest packet to its highest.
pub fn Packets.span(self) -> Run? {
  Run { first: (try @runs.first()).first, last: (try @runs.last()).last }
}

pub spec fn total_size(runs: [Run]) -> Int { runs.sum(run => run.last - run.first + 1) }

pub fn Packets.count(self) -> Int {
  claim result == total_size(@runs) and result >= 0

  @runs.sum(run => run.size())
}

// Its packets are all in `whole`, and it skips none of those that are lower.
pub spec fn Packets.is_start_of(self, whole: Packets) -> Bool {
  every number: Int {
    if @has(number) {
      whole.has(number) and every lower: Int {
        if lower < number and whole.has(lower) { @has(lower) }
      }
    }
  }
}

// The `limit` lowest packets, or all of them if there are no more than that.
pub fn Packets.lowest(self, limit: Int) -> Packets {
  require limit >= 0
  claim total_size(result.runs) == min(limit, total_size(@runs))
  claim result.is_start_of(self)
  claim if total_size(@runs) <= limit { result == self }

  var room = limit
  for at, run in @runs {
    invariant room >= 0 and room == limit - total_size(@runs[..at])

    if run.size() > room {
      var taken = copy @runs[..at]
      if room > 0 {
        taken.push(Run { first: run.first, last: run.first + room - 1 })
      }

      return Packets { runs: taken }
    }

    room -= run.size()
  }

  self
}

pub fn Packets.without(self, other: Packets) -> Packets {
  claim every number: Int {
    result.has(number) == (@has(number) and not other.has(number))
  }

  holes = other.runs
  var kept = List<Run>()

  // A product's few runs are often taken against an uplink's million.
  start = (@runs.first() else return self).first
  var passed = holes.partition_point(hole => hole.last < start)
  for at, run in @runs {
    invariant 0 <= passed <= holes.size and are_apart(kept)

    // `kept` is the answer for the runs before this one.
    invariant every number: Int {
      covers(kept, number) == (covers(@runs[..at], number) and not covers(holes, number))
    }

    var from: Int = run.first
    while from <= run.last {
      invariant every j in 0..passed { holes[j].last < from and holes[j].last < run.last }
      invariant every done in kept { done.last <= run.last }
      invariant from > run.last or every done in kept { done.last + 1 < from }
      invariant every number: Int {
        covers(kept, number)
          == ((covers(@runs[..at], number) or (run.first <= number <= run.last and number < from))
            and not covers(holes, number))
      }

      if passed == holes.size or holes[passed].first > run.last {
        kept.push(Run { first: from, last: run.last })
        from = run.last + 1
      } else if holes[passed].last < from {
        passed += 1
      } else {
        hole = holes[passed]
        if from < hole.first { kept.push(Run { first: from, last: hole.first - 1 }) }
        from = hole.last + 1
      }
    }
  }

  Packets { runs: kept }
}

pub fn Packets.union(take self, other: Packets) -> Packets {
  claim every number: Int { result.has(number) == (@has(number) or other.has(number)) }

  Packets.of(@runs + other.runs)
}

pub fn Packets.intersection(self, other: Packets) -> Packets {
  claim every number: Int { result.has(number) == (@has(number) and other.has(number)) }

  // This takes about as long as the smaller set.
  if other.runs.size < @runs.size { return other.without(other.without(self)) }
  @without(@without(other))
}

// `count` counts each packet once, however many times it was listed.
pub proof fn counts_each_once(set: Packets) {
  claim total_size(set.runs) == range_list(0, max_number + 1).count(number => set.has(number))

  count_below(set.runs, max_number + 1)
}

proof fn count_below(runs: [Run], end: Int) {
  require end >= 0, are_apart(runs), every run in runs { run.last < end }
  claim range_list(0, end).count(number => covers(runs, number)) == total_size(runs)
  decreases runs.size

  if runs.last() is some(top) {
    rest = runs[..runs.size - 1]
    count_below(rest, top.first)
    prove range_list(top.first, top.last + 1).count(number => covers(runs, number)) == top.size()
    prove range_list(top.last + 1, end).count(number => covers(runs, number)) == 0
  }
}
