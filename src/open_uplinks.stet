// Finds what's awaited. That's worked out for each call and never saved, since an uplink, a
// closure, a report, a withdrawal, a recording and a move of a pass can each change it.
import sql { Row }
import server/db { Tx }
import ./access { Products }
import ./awaited { OpenUplink }
import ./packets { Number, Packets, Run }
import ./reports
import ./store

// The ids of the products that share a stretch of packets with an open uplink. No others have any
// that are awaited.
pub data Touched is Row { id: Int }

pub fn touched(rows: sql.Rows<Products>) -> sql.Rows<Touched> {
  """
    select product.id from {rows} join {access.open_uplink_items()} on product.span && uplink_item.span
    where missing_count > 0
    """
}

data Listed is Row { pass_id: Int, starts_at: Moment, packets: List<Number>, span: Run }

// The open uplinks, as far as they bear on these products.
pub fn find(edit tx: Tx, rows: sql.Rows<Products>) -> List<OpenUplink> {
  items = tx.all<Listed>("""
    select pass_id, starts_at, packets, lower(span) as first, upper(span) - 1 as last
    from {access.open_uplink_items()} join {access.passes()} on pass.id = pass_id
    where exists (select from {rows} where product.span && uplink_item.span and missing_count > 0)
    """)

  items.group_by(item => (item.pass_id, item.starts_at)).map(((pass_id, starts_at), listed) => {
    OpenUplink {
      starts_at,
      listed: store.from_ends(listed.flat_map(item => item.packets)),
      damaged: reports.damaged_in(
        edit tx,
        access.standing_reports_of(pass_id),
        Packets.of(listed.map(item => item.span)),
      ),
    }
  })
}

data Lacking is Row { id: Int, team_id: Int, overwrite_at: Moment, missing: List<Number> }

pub data Count { product_id: Int, team_id: Int, awaited: Int }

// How many packets each of these products awaits. One that's left out awaits none.
pub fn count_awaited(edit tx: Tx, rows: sql.Rows<Products>) -> List<Count> {
  uplinks = find(edit tx, rows)
  if uplinks.is_empty() { return [] }

  products = tx.all<Lacking>("""
    select id, team_id, overwrite_at, missing from {rows}
    where id in (select id from {touched(rows)}) and overwrite_at is not null and missing is not null
    """)

  products.map(each => Count {
    product_id: each.id,
    team_id: each.team_id,
    awaited: awaited.among(store.from_ends(each.missing), each.overwrite_at, uplinks).count(),
  })
}
