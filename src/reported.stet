// Reads what saved reports say of some packets.
import sql
import server/db { Tx }
import ./access { Reports, Turn }
import ./packets { Packets, Run }
import ./product { Heard }
import ./stored_sets { parsed_once }

// All that the standing reports say of those packets.
pub fn standing_in(edit tx: Tx, turn: Turn, wanted: Packets) -> Heard {
  heard_in(edit tx, access.standing_reports(turn), wanted)
}

// It may leave out damaged copies of good packets, which count for nothing.
pub fn heard_in(edit tx: Tx, reports: sql.Rows<Reports>, wanted: Packets) -> Heard {
  good = listed_in(edit tx, reports, wanted, "good")
  if good == wanted { return Heard { good, damaged: Packets.of([]) } }
  Heard { good, damaged: damaged_in(edit tx, reports, wanted) }
}

pub fn damaged_in(edit tx: Tx, reports: sql.Rows<Reports>, wanted: Packets) -> Packets {
  listed_in(edit tx, reports, wanted, "damaged")
}

type SetColumn {}

// The database merges the runs, since repeated reports could make them too many to load. Sorting is
// only for speed.
fn listed_in(
  edit tx: Tx,
  reports: sql.Rows<Reports>,
  wanted: Packets,
  column: sql.Fragment<SetColumn>,
) -> Packets {
  set = parsed_once(wanted)
  Packets.of(tx.all<Run>("""
    select lower(merged) as first, upper(merged) - 1 as last
    from unnest((
      select range_agg(run) from (
        select run from (
          select unnest(part_in({column}, {set})) as run from {reports} where {column} && {set}
        ) as runs order by lower(run)
      ) as rising
    )) as merged
    """))
}
