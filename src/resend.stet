// Chooses which missing packets to ask for in a pass.
import ./packets { Packets, total_size }
import ./passes { Pass }
import ./product { Product }

// Some packets of one product.
pub data Ask { product_id: Int, overwrite_at: Moment, packets: Packets }

// Returns all that the product is missing, if its owner wants it and it's still aboard for the
// pass.
fn whole_ask(product: Product, pass: Pass) -> Ask? {
  recording = try product.recording
  if product.waived_by is not none or recording.missing.is_empty() { return none }
  if recording.overwrite_at <= pass.starts_at { return none }
  Ask { product_id: product.id, overwrite_at: recording.overwrite_at, packets: recording.missing }
}

// Fills the pass, starting with what will be overwritten soonest. Products that tie go in the
// order that they were requested, which is that of their ids.
pub fn draft(products: [Product], pass: Pass) -> List<Ask> {
  claim total(result) <= pass.capacity

  // It asks only for packets that have never come intact, and that can and should be fetched. Of
  // each product, it takes the lowest.
  claim every ask in result {
    any product in products {
      product.id == ask.product_id
        and can_fetch(product, pass)
        and product.recording?.overwrite_at == ask.overwrite_at
        and every number: Int {
          if ask.packets.has(number) { product.lacks(number) }
        }
        and product.recording is some(recording)
        and ask.packets.is_start_of(recording.missing)
    }
  }

  // The list is in order of urgency, and none of its items is empty.
  claim every later in 0..result.size {
    every earlier in 0..later {
      is_due_by(result[earlier], result[later].overwrite_at, result[later].product_id)
    }
  }

  claim every ask in result { ask.packets.runs.size > 0 }

  // A packet is left out only if the pass is full, of data that's at least as urgent.
  claim every product in products {
    if can_fetch(product, pass) and product.recording is some(recording) {
      result.any(ask => ask.product_id == product.id and ask.packets == recording.missing)
        or is_full_by(result, pass.capacity, recording.overwrite_at, product.id)
    }
  }

  // No room is spent on asking for a product twice.
  claim every id: Int {
    times_asked(result, id) <= products.count(product => product.id == id)
  }

  wanted = products.filter_map(product => whole_ask(product, pass))
  prove every id: Int {
    times_asked(wanted, id) <= products.count(product => product.id == id)
  }

  fit(wanted.sorted_by(ask => (ask.overwrite_at, ask.product_id)), pass.capacity)
}

// Returns as much of the start of `wanted` as there's room for.
fn fit(wanted: [Ask], capacity: Int) -> List<Ask> {
  require capacity >= 0
  claim total(result) <= capacity and result.size <= wanted.size
  claim every at, ask in result { is_part_of(ask, wanted[at]) }
  claim every id: Int { times_asked(result, id) <= times_asked(wanted, id) }
  claim every at, ask in wanted {
    (at < result.size and result[at] == ask)
      or (total(result) == capacity and at >= result.size - 1)
  }

  var asks = List<Ask>(), room = capacity
  for at, ask in wanted {
    invariant asks == wanted[..at] and room >= 0 and room == capacity - total(asks)

    if ask.packets.count() > room {
      if room > 0 { asks.push(Ask { ..ask, packets: ask.packets.lowest(room) }) }
      return asks
    }

    room -= ask.packets.count()
    asks.push(ask)
  }

  asks
}

spec fn total(asks: [Ask]) -> Int { asks.sum(ask => total_size(ask.packets.runs)) }

spec fn times_asked(asks: [Ask], id: Int) -> Int { asks.count(ask => ask.product_id == id) }

spec fn can_fetch(product: Product, pass: Pass) -> Bool {
  product.waived_by is none
    and not product.is_cleared
    and product.recording is some(recording)
    and recording.missing.runs.size > 0
    and pass.starts_at < recording.overwrite_at
}

// Whether `ask` is at least as urgent as a product with that overwrite time and id.
spec fn is_due_by(ask: Ask, overwrite_at: Moment, id: Int) -> Bool {
  ask.overwrite_at < overwrite_at or (ask.overwrite_at == overwrite_at and ask.product_id <= id)
}

spec fn is_full_by(asks: [Ask], capacity: Int, overwrite_at: Moment, id: Int) -> Bool {
  total(asks) == capacity and every ask in asks { is_due_by(ask, overwrite_at, id) }
}

spec fn is_part_of(part: Ask, whole: Ask) -> Bool {
  part.product_id == whole.product_id
    and part.overwrite_at == whole.overwrite_at
    and part.packets.is_start_of(whole.packets)
    and (part.packets.runs.size > 0 or whole.packets.runs.size == 0)
}
