// Finds what's awaited. That's worked out for each call and never saved, since an uplink, a
// closure, a report, a withdrawal, a recording and a move of a pass can each change it.
import sql { Row }
import server/db { Tx }
import ./access { Products }
import ./awaited { OpenUplink }
import ./packets { Number, Packets, Run }
import ./reports
import ./store

data Listed is Row { pass_id: Int, starts_at: Moment, packets: List<Number>, span: Run }

// The open uplinks, as far as they bear on these products.
pub fn find(edit tx: Tx, rows: sql.Rows<Products>) -> List<OpenUplink> {
  gather(edit tx, items_touching(edit tx, rows))
}

// Products and items are always matched against one merged set. Postgres can't estimate a join on
// `&&`, and would often compare every product with every item.
fn items_touching(edit tx: Tx, rows: sql.Rows<Products>) -> List<Listed> {
  tx.all<Listed>("""
    select pass_id, starts_at, packets, lower(span) as first, upper(span) - 1 as last
    from {access.open_uplink_items()} join {access.passes()} on pass.id = pass_id
    where span && (select range_agg(span) from {rows} where missing_count > 0)
    """)
}

fn spans_of(items: [Listed]) -> Packets { Packets.of(items.map(item => item.span)) }

fn gather(edit tx: Tx, items: [Listed]) -> List<OpenUplink> {
  items.group_by(item => (item.pass_id, item.starts_at)).map(((pass_id, starts_at), listed) => {
    OpenUplink {
      starts_at,
      listed: store.from_ends(listed.flat_map(item => item.packets)),
      damaged: reports.damaged_in(edit tx, access.standing_reports_of(pass_id), spans_of(listed)),
    }
  })
}

data Lacking is Row { id: Int, team_id: Int, overwrite_at: Moment, missing: List<Number> }

pub data Count { product_id: Int, team_id: Int, awaited: Int }

// How many packets each of these products awaits. One that's left out awaits none.
pub fn count_awaited(edit tx: Tx, rows: sql.Rows<Products>) -> List<Count> {
  items = items_touching(edit tx, rows)
  if items.is_empty() { return [] }

  spans = reports.multirange(spans_of(items))
  uplinks = gather(edit tx, items)
  products = tx.all<Lacking>("""
    select id, team_id, overwrite_at, missing from {rows}
    where span && (select {spans}::text::int8multirange) and missing_count > 0
      and overwrite_at is not null and missing is not null
    """)

  products.map(each => Count {
    product_id: each.id,
    team_id: each.team_id,
    awaited: awaited.among(store.from_ends(each.missing), each.overwrite_at, uplinks).count(),
  })
}
