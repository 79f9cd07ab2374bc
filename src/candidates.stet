// Picks out what a pass's resend list is drafted from, since a whole mission is too much to load.
// It leaves out only what `resend.draft` would have had no room for.
import sql
import server/db { Tx }
import ./access { Products }
import ./open_uplinks
import ./passes { Pass }
import ./resend { Candidate }
import ./store

// Goes from the most urgent product until there are enough items to fill the pass. Each open uplink
// awaits up to a pass's worth, which would soon be too much to keep. So a product's repeats are
// dropped if the items so far and the more urgent repeats already fill it.
pub fn find(edit tx: Tx, rows: sql.Rows<Products>, pass: Pass) -> List<Candidate> {
  var kept = List<Candidate>(), item_count = 0, repeat_count = 0
  for ids in most_urgent(edit tx, rows, pass) {
    if item_count >= pass.capacity { break }
    var batch = load_by_urgency(edit tx, rows.where("id = any({ids})"))
    for edit candidate in batch {
      item_count += candidate.items.count()
      if item_count + repeat_count >= pass.capacity { candidate.drop_repeats() }
      repeat_count += candidate.repeats.count()
    }

    batch.retain(candidate => not (candidate.items.is_empty() and candidate.repeats.is_empty()))
    kept.append(batch)
  }

  kept
}

// Returns the ids of only the products that `resend.draft` might choose from all of them, in its
// order, and in batches that are small enough to load. One that an open uplink touches may be
// wholly awaited, so it isn't counted as taking any room ahead of the rest.
fn most_urgent(edit tx: Tx, rows: sql.Rows<Products>, pass: Pass) -> List<List<Int>> {
  tx.all<List<Int>>("""
    select array_agg(id) from (
      select id, sum(sure_count) over queue - sure_count as packets_ahead,
        div(sum(missing_count) over queue - missing_count, runs_at_once()) as batch
      from (
        select *, case when span && (select range_agg(span) from {access.open_uplink_items()})
          then 0 else missing_count end as sure_count
        from {rows}
        where waived_by is null and missing_count > 0 and overwrite_at > {pass.starts_at}
      ) as wanted
      window queue as (order by overwrite_at, id)
    ) as queued
    where packets_ahead < {pass.capacity} group by batch order by batch
    """)
}

fn load_by_urgency(edit tx: Tx, rows: sql.Rows<Products>) -> List<Candidate> {
  products = store.load_all(edit tx, rows)
  uplinks = open_uplinks.find(edit tx, products.filter_map(product => product.recording?.missing))
  var loaded = products.filter_map(product => Candidate.of(product, uplinks))
  loaded.sort_by(candidate => (candidate.overwrite_at, candidate.id))
  loaded
}
