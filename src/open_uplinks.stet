// Finds what's awaited. That's worked out for each call and never saved, since an uplink, a
// closure, a report, a withdrawal, a recording and a move of a pass can each change it.
import sql { Row }
import server/db { Tx }
import ./access { Products }
import ./awaited { OpenUplink, TrimmedUplinks }
import ./packets { Number, Packets, Run }
import ./reported
import ./stored_sets { from_ends, parsed_once }

data OpenPass is Row { id: Int, starts_at: Moment, span: Run }
data Listed is Row { packets: List<Number>, span: Run }

// The open uplinks, as far as they bear on these products' missing packets. There may be any
// number, so they're read one at a time.
pub fn find(edit tx: Tx, missing: [Packets]) -> List<OpenUplink> {
  // Products and items are always matched against one merged set. Postgres can't estimate a join on
  // `&&`, and would often compare every product with every item.
  spans = parsed_once(Packets.of(missing.filter_map(set => set.span())))
  touching = access.open_uplink_items().where("span && {spans}")
  passes = tx.all<OpenPass>("""
    select pass.id, starts_at, min(lower(span)) as first, max(upper(span)) - 1 as last
    from {touching} join {access.passes()} on pass.id = pass_id
    group by pass.id, starts_at order by starts_at, pass.id
    """)

  if passes.is_empty() { return [] }
  var trimmed = TrimmedUplinks(Packets.of(missing.flat_map(set => set.runs)))
  for pass in passes {
    if trimmed.uncovered.intersection(Packets.of([pass.span])).is_empty() { continue }
    items = tx.all<Listed>("""
      select packets, lower(span) as first, upper(span) - 1 as last
      from {touching} where pass_id = {pass.id}
      """)

    spanned = Packets.of(items.map(item => item.span))

    // allow(slow-guard): comparing the passes' times costs far less than reading their items
    trimmed.add(OpenUplink {
      starts_at: pass.starts_at,
      listed: from_ends(items.flat_map(item => item.packets)),
      damaged: reported.damaged_in(edit tx, access.standing_reports_of(pass.id), spanned),
    })
  }

  trimmed.uplinks
}

data Lacking is Row { id: Int, team_id: Int, overwrite_at: Moment, missing: List<Number> }

pub data Count { product_id: Int, team_id: Int, awaited: Int }

// How many packets each of these products awaits. One that's left out awaits none. They could be
// too large to load at once, so they go in batches, by how many packets they lack.
pub fn count_awaited(edit tx: Tx, rows: sql.Rows<Products>) -> List<Count> {
  batches = tx.all<List<Int>>("""
    select array_agg(id) from (
      select id, div(sum(missing_count) over (order by span) - missing_count, runs_at_once()) as batch
      from {rows}
      where missing_count > 0 and span && (
        select range_agg(span) from {access.open_uplink_items()}
        where span && (select range_agg(span) from {rows} where missing_count > 0))
    ) as touched group by batch
    """)

  var counts = List<Count>()
  for ids in batches {
    counts += count_batch(edit tx, rows.where("id = any({ids})"))
  }

  counts
}

fn count_batch(edit tx: Tx, rows: sql.Rows<Products>) -> List<Count> {
  products = tx.all<Lacking>("""
    select id, team_id, overwrite_at, missing from {rows}
    where overwrite_at is not null and missing is not null
    """)

  missing = products.map(each => from_ends(each.missing))
  uplinks = find(edit tx, missing)
  List.filled_by(products.size, at => Count {
    product_id: products[at].id,
    team_id: products[at].team_id,
    awaited: awaited.among(missing[at], products[at].overwrite_at, uplinks).count(),
  })
}
