// The resend list for the next pass. It's drafted afresh for each caller, so it can't go on asking
// for a packet that has since come home.
import error
import json { Json }
import sql
import server/db { Tx }
import server/http
import server/verbs { Verbs }
import ./access { Identity, Overseer, Products }
import ./awaited { OpenUplink }
import ./open_uplinks
import ./packets { Packets, Run, total_size }
import ./passes { Pass }
import ./product { Heard, Product }
import ./resend { Ask }
import ./store

pub fn add_routes(edit router: http.Router<Identity>) {
  router.query("GET /resend-list", show_resend_list)
}

pub data ResendList { pass: Pass, packet_count: Int, items: List<Item>, repeats: List<Item> }
pub ResendList is Json
pub data Item { product_id: Int, overwrite_at: Moment, packet_count: Int, packets: List<Run> }

spec fn shows(items: [Item], asks: [Ask]) -> Bool {
  items.size == asks.size and every at, item in items {
    item.product_id == asks[at].product_id
      and item.overwrite_at == asks[at].overwrite_at
      and item.packets == asks[at].packets.runs
      and item.packet_count == total_size(item.packets)
  }
}

spec fn packets_in(items: [Item]) -> Int { items.sum(item => total_size(item.packets)) }

fn show_resend_list(overseer: Overseer, edit tx: Tx) -> ResendList {
  claim if succeeds { draft_for returned result }

  pass = passes.find_next(edit tx)
    else fail error.new(404, "No pass is waiting for an uplink.", code: "no_next_pass")

  draft_for(edit tx, access.all_products(overseer), pass)
}

pub fn draft_for(edit tx: Tx, rows: sql.Rows<Products>, pass: Pass) -> ResendList {
  // The list is the draft for the pass that it names, item for item, with true counts.
  claim if succeeds {
    any resend.draft(_, _, drafted_for) returned drafted {
      result.pass == drafted_for
        and drafted_for == pass
        and shows(result.items, drafted.items)
        and shows(result.repeats, drafted.repeats)
    }
  }

  claim if succeeds {
    result.packet_count == packets_in(result.items) + packets_in(result.repeats)
      and result.packet_count <= result.pass.capacity
  }

  products = load_candidates(edit tx, rows, pass)
  draft = resend.draft(products, uplinks_for(edit tx, products), pass)
  (items, repeats) = (items_for(draft.items), items_for(draft.repeats))
  packet_count = items.sum(item => item.packet_count) + repeats.sum(item => item.packet_count)
  ResendList { pass, packet_count, items, repeats }
}

// Loads all that the pass could have room for. Each open uplink awaits up to a pass's worth, which
// would soon be too much to keep. So once there's enough to repeat, awaited packets are set aside
// as if they had come.
fn load_candidates(edit tx: Tx, rows: sql.Rows<Products>, pass: Pass) -> List<Product> {
  var candidates = List<Product>(), items_ahead = 0, repeats_ahead = 0
  for ids in store.most_urgent(edit tx, rows, pass) {
    if items_ahead >= pass.capacity { break }
    var products = store.load_by_urgency(edit tx, rows.where("id = any({ids})"))
    uplinks = uplinks_for(edit tx, products)
    for edit product in products {
      recording = product.recording else panic("a product that lacks packets is recorded")
      coming = awaited.among(recording.missing, recording.overwrite_at, uplinks)
      items_ahead += product.missing_count() - coming.count()
      if items_ahead + repeats_ahead >= pass.capacity {
        product.receive(Heard { good: coming, damaged: Packets.of([]) })
      } else {
        repeats_ahead += coming.count()
      }
    }

    products.retain(product => not product.is_complete())
    candidates.append(products)
  }

  candidates
}

fn uplinks_for(edit tx: Tx, products: [Product]) -> List<OpenUplink> {
  open_uplinks.find(edit tx, products.filter_map(product => product.recording?.missing))
}

fn items_for(asks: [Ask]) -> List<Item> {
  claim shows(result, asks) and packets_in(result) == resend.total(asks)

  asks.map(ask => Item {
    product_id: ask.product_id,
    overwrite_at: ask.overwrite_at,
    packet_count: ask.packets.count(),
    packets: ask.packets.runs,
  })
}
