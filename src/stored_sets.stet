// The two shapes that a set of packets has in the database.
import sql
import ./packets { Number, Packets, Run }

// ## Ends
// Products and uplinks keep a set as an array of the first and the last number of each run.

pub fn to_ends(runs: [Run]) -> List<Number> {
  claim are_ends_of(result, runs)

  var ends = List<Number>()
  for run in runs { ends.extend([run.first, run.last]) }

  ends
}

pub fn from_ends(ends: [Number]) -> Packets {
  claim every number: Int {
    result.has(number) == any at in 0..ends.size / 2 { ends[2 * at] <= number <= ends[2 * at + 1] }
  }

  Packets.of(List.filled_by(ends.size / 2, at => Run {
    first: ends[2 * at],
    last: ends[2 * at + 1],
  }))
}

spec fn are_ends_of(ends: [Number], runs: [Run]) -> Bool {
  ends.size == 2 * runs.size
    and every at, run in runs { ends[2 * at] == run.first and ends[2 * at + 1] == run.last }
}

// ## Multiranges
// Reports keep a set as an `int8multirange`, and statements match rows against one.

pub type Multirange {}

// For a value to save. It's sent as text, such as {[1,5],[9,9]}.
pub fn multirange(set: Packets) -> sql.Fragment<Multirange> {
  var text = "\{"
  for at, run in set.runs {
    if at > 0 { text.push(',') }
    text.add("[{run.first},{run.last}]")
  }

  text.push('}')
  "{text}::text::int8multirange"
}

pub type ParsedOnce {}

// For a value to match rows against. Without the subquery, Postgres would parse it for each row.
pub fn parsed_once(set: Packets) -> sql.Fragment<ParsedOnce> { "(select {multirange(set)})" }
