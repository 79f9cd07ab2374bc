// An uplink is the record of the resend list that was sent to the probe for a pass.
import error
import format
import json { Json }
import sql { Row }
import server/db { Tx }
import server/http
import server/row
import server/verbs { Verbs }
import ./access { Identity, Operator, Overseer, Turn, UplinkItems }
import ./changes
import ./packets { Number, covers }
import ./passes { Pass }
import ./resend_list { Item, ResendList }
import ./stored_sets { from_ends, to_ends }

pub fn add_routes(edit router: http.Router<Identity>) {
  // A retry gets the saved uplink anyway. Under a key it would get a stale pass, or a 409 if the
  // list was too long for the first reply to be kept.
  router.with(http.Options { time_limit: changes.long_time_limit }, group => {
    changes.add_in_turn(edit group, "PUT /passes/:id/uplink", uplink_pass, key: :ignored)
  })

  router.query("GET /passes/:id/uplink", show_uplink)
  changes.add_in_turn(edit router, "PUT /passes/:id/closure", close_uplink)
}

data Uplink is Json { list: format.Flat<ResendList>, uplinked_by: Int, uplinked_at: Moment }

data UplinkedPass is Row {
  pass: Pass,
  uplinked_by: Int,
  uplinked_at: Moment,
  uplinked_packets: Int,
}

// `packets` has the first and the last number of each run.
data StoredItem is Row {
  pass_id: Int,
  is_repeat: Bool,
  product_id: Int,
  overwrite_at: Moment,
  packet_count: Int,
  packets: List<Number>,
}

fn uplink_pass(operator: Operator, edit tx: Tx, turn: Turn, id: Int) -> Uplink {
  pass = error.found(tx.find<Pass>(access.passes(), id))
  if pass.uplink is :absent { save_uplink(operator, edit tx, turn, pass) }
  row.required(find_uplink(edit tx, access.uplink_items(operator.as_overseer()), id))
}

fn save_uplink(operator: Operator, edit tx: Tx, turn: Turn, pass: Pass) {
  if passes.find_next(edit tx)?.id != pass.id {
    fail error.conflict("Only the next pass can be uplinked.", code: "not_next")
  }

  list = resend_list.draft_for(edit tx, access.all_products(operator.as_overseer()), pass)
  tx.must_change("""
    update {access.passes_to_uplink(operator, turn)}
    set uplink = 'open', uplinked_by = {operator.id}, uplinked_at = statement_timestamp(),
      uplinked_packets = {list.packet_count}
    where id = {pass.id}
    """)

  items = list.items.map(item => stored(item, pass.id, is_repeat: false))
  repeats = list.repeats.map(item => stored(item, pass.id, is_repeat: true))
  _ = tx.insert_all(access.uplink_items_to_add(operator, turn), items + repeats)
}

fn close_uplink(operator: Operator, edit tx: Tx, turn: Turn, id: Int) -> Pass {
  rows = access.passes_to_uplink(operator, turn)
  pass = error.found(tx.find<Pass>(rows, id))
  if pass.uplink is :absent {
    fail error.conflict("That pass has no uplink.", code: "no_uplink")
  }

  closed = Pass { ..pass, uplink: :closed }
  tx.save(rows, pass, closed)
  closed
}

fn show_uplink(overseer: Overseer, edit tx: Tx, id: Int) -> Uplink {
  error.found(find_uplink(edit tx, access.uplink_items(overseer), id))
}

fn find_uplink(edit tx: Tx, rows: sql.Rows<UplinkItems>, id: Int) -> Uplink? {
  found = try tx.one<UplinkedPass>("""
    select * from {access.passes()} where id = {id}
      and uplinked_by is not null and uplinked_at is not null and uplinked_packets is not null
    """)

  saved = tx.all<StoredItem>(
    "select * from {rows} where pass_id = {id} order by overwrite_at, product_id"
  )

  list = ResendList {
    pass: found.pass,
    packet_count: found.uplinked_packets,
    items: saved.filter(item => not item.is_repeat).map(item => item.load()),
    repeats: saved.filter(item => item.is_repeat).map(item => item.load()),
  }

  Uplink { list: format.Flat(list), uplinked_by: found.uplinked_by, uplinked_at: found.uplinked_at }
}

fn stored(item: Item, pass_id: Int, is_repeat: Bool) -> StoredItem {
  StoredItem {
    pass_id,
    is_repeat,
    product_id: item.product_id,
    overwrite_at: item.overwrite_at,
    packet_count: item.packet_count,
    packets: to_ends(item.packets),
  }
}

fn StoredItem.load(self) -> Item {
  Item {
    product_id: @product_id,
    overwrite_at: @overwrite_at,
    packet_count: @packet_count,
    packets: from_ends(@packets).runs,
  }
}

// Turning an item into its row and back changes nothing that it asks for.
pub proof fn reads_back(item: Item, pass_id: Int, is_repeat: Bool) {
  claim if stored(item, pass_id, is_repeat) returns saved and saved.load() returns loaded {
    loaded.product_id == item.product_id
      and loaded.overwrite_at == item.overwrite_at
      and loaded.packet_count == item.packet_count
      and every number: Int {
        covers(loaded.packets, number) == covers(item.packets, number)
      }
  }
}
