// Chooses which missing packets to ask for in a pass.
import ./awaited { OpenUplink, is_coming }
import ./packets { Packets, total_size }
import ./passes { Pass }
import ./product { Product }

// Some packets of one product.
pub data Ask { product_id: Int, overwrite_at: Moment, packets: Packets }

// `repeats` has awaited packets, and `items` the others.
pub data Draft { items: List<Ask>, repeats: List<Ask> }

type Part = items | repeats

// Fills the pass with what isn't awaited, and then any room that's left with what is.
pub fn draft(products: [Product], uplinks: [OpenUplink], pass: Pass) -> Draft {
  claim total(result.items) + total(result.repeats) <= pass.capacity
  claim is_filled(result.items, :items, pass.capacity, products, uplinks, pass)
  claim is_filled(
    result.repeats,
    :repeats,
    pass.capacity - total(result.items),
    products,
    uplinks,
    pass,
  )

  // No room goes to a packet that's on its way while one that isn't is left out, and none is unused
  // while anything could be fetched.
  claim every product in products {
    every number: Int {
      if can_fetch(product, pass) and product.lacks(number) {
        is_item = asks_for(result.items, product.id, number)
        is_full = total(result.items) + total(result.repeats) == pass.capacity
        (is_item or result.repeats.size == 0 or belongs(number, :repeats, product, uplinks))
          and (is_item or is_full or asks_for(result.repeats, product.id, number))
      }
    }
  }

  items = fill(:items, pass.capacity, products, uplinks, pass)
  room = pass.capacity - items.sum(ask => ask.packets.count())
  Draft { items, repeats: fill(:repeats, room, products, uplinks, pass) }
}

// Starts with what will be overwritten soonest. Products that tie go in the order that they were
// requested, which is that of their ids.
fn fill(
  part: Part,
  room: Int,
  products: [Product],
  uplinks: [OpenUplink],
  pass: Pass,
) -> List<Ask> {
  require room >= 0
  claim total(result) <= room
  claim is_filled(result, part, room, products, uplinks, pass)

  wanted = products.filter_map(product => whole_ask(part, product, uplinks, pass))
  prove every id: Int {
    times_asked(wanted, id) <= products.count(product => product.id == id)
  }

  fit(wanted.sorted_by(ask => (ask.overwrite_at, ask.product_id)), room)
}

// Returns all of the product that belongs in this part, if its owner wants it and it's still aboard
// for the pass.
fn whole_ask(part: Part, product: Product, uplinks: [OpenUplink], pass: Pass) -> Ask? {
  recording = try product.recording
  if product.waived_by is not none or recording.overwrite_at <= pass.starts_at { return none }
  coming = awaited.among(recording.missing, recording.overwrite_at, uplinks)
  wanted = match part {
    :items => recording.missing.without(coming)
    :repeats => coming
  }

  if wanted.is_empty() { return none }
  Ask { product_id: product.id, overwrite_at: recording.overwrite_at, packets: wanted }
}

// Returns as much of the start of `wanted` as there's room for.
fn fit(wanted: [Ask], capacity: Int) -> List<Ask> {
  require capacity >= 0
  claim total(result) <= capacity and result.size <= wanted.size
  claim every at, ask in result { is_part_of(ask, wanted[at]) }
  claim every id: Int { times_asked(result, id) <= times_asked(wanted, id) }
  claim every at, ask in wanted {
    (at < result.size and result[at] == ask)
      or (total(result) == capacity and at >= result.size - 1)
  }

  var asks = List<Ask>(), room = capacity
  for at, ask in wanted {
    invariant asks == wanted[..at] and room >= 0 and room == capacity - total(asks)

    if ask.packets.count() > room {
      if room > 0 { asks.push(Ask { ..ask, packets: ask.packets.lowest(room) }) }
      return asks
    }

    room -= ask.packets.count()
    asks.push(ask)
  }

  asks
}

// Whether `asks` is the right way to spend `room` on that part of the list.
spec fn is_filled(
  asks: [Ask],
  part: Part,
  room: Int,
  products: [Product],
  uplinks: [OpenUplink],
  pass: Pass,
) -> Bool {
  // It asks only for packets that have never come intact, and that can and should be fetched. Of
  // each product, it takes the lowest that belong in this part.
  takes_lowest = every ask in asks {
    any product in products {
      product.id == ask.product_id
        and can_fetch(product, pass)
        and product.recording?.overwrite_at == ask.overwrite_at
        and every number: Int {
          if ask.packets.has(number) {
            belongs(number, part, product, uplinks) and every lower: Int {
              if lower < number and belongs(lower, part, product, uplinks) {
                ask.packets.has(lower)
              }
            }
          }
        }
    }
  }

  // It's in order of urgency, and none of its items is empty.
  is_ordered = every later in 0..asks.size {
    asks[later].packets.runs.size > 0 and every earlier in 0..later {
      is_due_by(asks[earlier], asks[later].overwrite_at, asks[later].product_id)
    }
  }

  // A packet is left out only if the room is full, of data that's at least as urgent.
  leaves_out_least = every product in products {
    if can_fetch(product, pass) and product.recording is some(recording) {
      is_full_by(asks, room, recording.overwrite_at, product.id) or every number: Int {
        if belongs(number, part, product, uplinks) { asks_for(asks, product.id, number) }
      }
    }
  }

  // No room is spent on asking for a product twice.
  asks_once = every id: Int {
    times_asked(asks, id) <= products.count(product => product.id == id)
  }

  takes_lowest and is_ordered and leaves_out_least and asks_once
}

// Whether the product is missing that packet, and it's awaited just if `part` is the repeats.
spec fn belongs(number: Int, part: Part, product: Product, uplinks: [OpenUplink]) -> Bool {
  product.lacks(number)
    and product.recording is some(recording)
    and is_coming(number, recording.overwrite_at, uplinks) == (part is :repeats)
}

spec fn asks_for(asks: [Ask], id: Int, number: Int) -> Bool {
  any ask in asks { ask.product_id == id and ask.packets.has(number) }
}

pub spec fn total(asks: [Ask]) -> Int { asks.sum(ask => total_size(ask.packets.runs)) }

spec fn times_asked(asks: [Ask], id: Int) -> Int { asks.count(ask => ask.product_id == id) }

spec fn can_fetch(product: Product, pass: Pass) -> Bool {
  product.waived_by is none
    and not product.is_cleared
    and product.recording is some(recording)
    and recording.missing.runs.size > 0
    and pass.starts_at < recording.overwrite_at
}

// Whether `ask` is at least as urgent as a product with that overwrite time and id.
spec fn is_due_by(ask: Ask, overwrite_at: Moment, id: Int) -> Bool {
  ask.overwrite_at < overwrite_at or (ask.overwrite_at == overwrite_at and ask.product_id <= id)
}

spec fn is_full_by(asks: [Ask], capacity: Int, overwrite_at: Moment, id: Int) -> Bool {
  total(asks) == capacity and every ask in asks { is_due_by(ask, overwrite_at, id) }
}

spec fn is_part_of(part: Ask, whole: Ask) -> Bool {
  part.product_id == whole.product_id
    and part.overwrite_at == whole.overwrite_at
    and part.packets.is_start_of(whole.packets)
    and (part.packets.runs.size > 0 or whole.packets.runs.size == 0)
}
