// The resend list for the next pass. It's drafted afresh for each caller, so it can't go on asking
// for a packet that has since come home.
import error
import json { Json }
import sql
import server/db { Tx }
import server/http
import server/verbs { Verbs }
import ./access { Identity, Overseer, Products }
import ./packets { Run, total_size }
import ./passes { Pass }
import ./resend { Ask }
import ./store

pub fn add_routes(edit router: http.Router<Identity>) {
  router.query("GET /resend-list", show_resend_list)
}

pub data ResendList { pass: Pass, packet_count: Int, items: List<Item> }
pub ResendList is Json
pub data Item { product_id: Int, overwrite_at: Moment, packet_count: Int, packets: List<Run> }

spec fn Item.shows(self, ask: Ask) -> Bool {
  @product_id == ask.product_id
    and @overwrite_at == ask.overwrite_at
    and @packets == ask.packets.runs
    and @packet_count == total_size(@packets)
}

fn show_resend_list(overseer: Overseer, edit tx: Tx) -> ResendList {
  pass = passes.find_next(edit tx)
    else fail error.new(404, "No pass is scheduled.", code: "no_next_pass")

  draft_for(edit tx, access.all_products(overseer), pass)
}

pub fn draft_for(edit tx: Tx, rows: sql.Rows<Products>, pass: Pass) -> ResendList {
  // The reply is the draft for the pass that it names, item for item, with true counts.
  claim if succeeds {
    any resend.draft(_, drafted_for) returned asks {
      result.pass == drafted_for
        and result.items.size == asks.size
        and every at, item in result.items { item.shows(asks[at]) }
    }
  }

  claim if succeeds {
    result.packet_count == result.items.sum(item => total_size(item.packets))
      and result.packet_count <= result.pass.capacity
  }

  products = store.most_urgent(edit tx, rows, pass)
  items = resend.draft(products, pass).map(ask => Item {
    product_id: ask.product_id,
    overwrite_at: ask.overwrite_at,
    packet_count: ask.packets.count(),
    packets: ask.packets.runs,
  })

  ResendList { pass, packet_count: items.sum(item => item.packet_count), items }
}
