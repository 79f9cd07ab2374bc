// The resend list for the next pass. It's drafted afresh for each caller, so it can't go on asking
// for a packet that has since come home.
import error
import json { Json }
import sql
import server/db { Tx }
import server/http
import server/verbs { Verbs }
import ./access { Identity, Overseer, Products }
import ./candidates
import ./packets { Run, total_size }
import ./passes { Pass }
import ./resend { Ask }

pub fn add_routes(edit router: http.Router<Identity>) {
  router.query("GET /resend-list", show_resend_list)
}

pub data ResendList { pass: Pass, packet_count: Int, items: List<Item>, repeats: List<Item> }
pub ResendList is Json
pub data Item { product_id: Int, overwrite_at: Moment, packet_count: Int, packets: List<Run> }

spec fn shows(items: [Item], asks: [Ask]) -> Bool {
  items.size == asks.size and every at, item in items {
    item.product_id == asks[at].product_id
      and item.overwrite_at == asks[at].overwrite_at
      and item.packets == asks[at].packets.runs
      and item.packet_count == total_size(item.packets)
  }
}

spec fn packets_in(items: [Item]) -> Int { items.sum(item => total_size(item.packets)) }

fn show_resend_list(overseer: Overseer, edit tx: Tx) -> ResendList {
  claim if succeeds { draft_for returned result }

  pass = passes.find_next(edit tx)
    else fail error.new(404, "No pass is waiting for an uplink.", code: "no_next_pass")

  draft_for(edit tx, access.all_products(overseer), pass)
}

pub fn draft_for(edit tx: Tx, rows: sql.Rows<Products>, pass: Pass) -> ResendList {
  // The list is the draft for the pass that it names, item for item, with true counts.
  claim if succeeds {
    any resend.draft(_, drafted_for) returned drafted {
      result.pass == drafted_for
        and drafted_for == pass
        and shows(result.items, drafted.items)
        and shows(result.repeats, drafted.repeats)
    }
  }

  claim if succeeds {
    result.packet_count == packets_in(result.items) + packets_in(result.repeats)
      and result.packet_count <= result.pass.capacity
  }

  draft = resend.draft(candidates.find(edit tx, rows, pass), pass)
  (items, repeats) = (items_for(draft.items), items_for(draft.repeats))
  packet_count = items.sum(item => item.packet_count) + repeats.sum(item => item.packet_count)
  ResendList { pass, packet_count, items, repeats }
}

fn items_for(asks: [Ask]) -> List<Item> {
  claim shows(result, asks) and packets_in(result) == resend.total(asks)

  asks.map(ask => Item {
    product_id: ask.product_id,
    overwrite_at: ask.overwrite_at,
    packet_count: ask.packets.count(),
    packets: ask.packets.runs,
  })
}
