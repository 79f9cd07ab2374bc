// Helpers for tests of the rules, which need no server.
import ./packets { Packets, Run }

// Each pair is the first and the last number of a run.
pub fn set(ends: [(Int, Int)]) -> Packets {
  Packets.of(ends.map(((first, last)) => Run { first, last }))
}

pub fn on_day(day: Int) -> Moment { Moment.epoch() + 24h * day }
