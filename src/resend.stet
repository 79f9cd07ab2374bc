// Chooses which missing packets to ask for in a pass.
import ./awaited { OpenUplink, is_coming }
import ./packets { Packets, total_size }
import ./passes { Pass }
import ./product { Product }

// Some packets of one product.
pub data Ask { product_id: Int, overwrite_at: Moment, packets: Packets }

// `repeats` has awaited packets, and `items` the others.
pub data Draft { items: List<Ask>, repeats: List<Ask> }

type Part = items | repeats

// What one product could add to each part of a list.
pub type Candidate {
  pub readonly id: Int,  // The product's.
  pub readonly overwrite_at: Moment,
  pub readonly items: Packets,    // Its missing packets that aren't awaited,
  pub readonly repeats: Packets,  // and those that are, unless they've been dropped.
}

// Returns none if the product isn't recorded, or its owner doesn't want the rest of it.
pub fn Candidate.of(product: Product, uplinks: [OpenUplink]) -> Candidate? {
  claim (result is not none) == is_wanted(product)
  claim if result is some(candidate) {
    candidate.id == product.id
      and candidate.overwrite_at == product.recording?.overwrite_at
      and every number: Int {
        candidate.offers(number, :items) == belongs(number, :items, product, uplinks)
          and candidate.offers(number, :repeats) == belongs(number, :repeats, product, uplinks)
      }
  }

  recording = try product.recording
  if product.waived_by is not none or product.is_complete() { return none }
  coming = awaited.among(recording.missing, recording.overwrite_at, uplinks)
  Candidate {
    id: product.id,
    overwrite_at: recording.overwrite_at,
    items: recording.missing.without(coming),
    repeats: coming,
  }
}

// For when the list is sure to have no room for them.
pub fn Candidate.drop_repeats(edit self) {
  claim @id == old @id and @overwrite_at == old @overwrite_at and @items == old @items
  claim every number: Int { not @repeats.has(number) }

  @repeats = Packets.of([])
}

// Fills the pass with what isn't awaited, and then any room that's left with what is.
pub fn draft(candidates: [Candidate], pass: Pass) -> Draft {
  claim total(result.items) + total(result.repeats) <= pass.capacity
  claim is_filled(result.items, :items, pass.capacity, candidates, pass)
  claim is_filled(result.repeats, :repeats, pass.capacity - total(result.items), candidates, pass)

  // No room goes to a packet that's on its way while one that isn't is left out, and none is unused
  // while anything could be fetched.
  claim every candidate in candidates {
    every number: Int {
      is_item = asks_for(result.items, candidate.id, number)
      is_repeat = asks_for(result.repeats, candidate.id, number)
      is_full = total(result.items) + total(result.repeats) == pass.capacity
      if is_aboard_for(candidate, pass) and not is_item {
        (not candidate.offers(number, :items) or (is_full and result.repeats.size == 0))
          and (not candidate.offers(number, :repeats) or is_full or is_repeat)
      }
    }
  }

  items = fill(:items, pass.capacity, candidates, pass)
  room = pass.capacity - items.sum(ask => ask.packets.count())
  repeats = fill(:repeats, room, candidates, pass)
  prove if repeats.size > 0 {
    total_size(repeats[0].packets.runs) > 0 and total(repeats) > 0
  }

  Draft { items, repeats }
}

// Starts with what will be overwritten soonest. Products that tie go in the order that they were
// requested, which is that of their ids.
fn fill(part: Part, room: Int, candidates: [Candidate], pass: Pass) -> List<Ask> {
  require room >= 0
  claim total(result) <= room
  claim is_filled(result, part, room, candidates, pass)

  wanted = candidates.filter_map(candidate => whole_ask(part, candidate, pass))
  prove every id: Int {
    times_asked(wanted, id) <= candidates.count(candidate => candidate.id == id)
  }

  fit(wanted.sorted_by(ask => (ask.overwrite_at, ask.product_id)), room)
}

// Returns all that the candidate has for this part, if it's still aboard for the pass.
fn whole_ask(part: Part, candidate: Candidate, pass: Pass) -> Ask? {
  wanted = match part {
    :items => candidate.items
    :repeats => candidate.repeats
  }

  if candidate.overwrite_at <= pass.starts_at or wanted.is_empty() { return none }
  Ask { product_id: candidate.id, overwrite_at: candidate.overwrite_at, packets: wanted }
}

// Returns as much of the start of `wanted` as there's room for.
fn fit(wanted: [Ask], capacity: Int) -> List<Ask> {
  require capacity >= 0
  claim total(result) <= capacity and result.size <= wanted.size
  claim every at, ask in result { is_part_of(ask, wanted[at]) }
  claim every id: Int { times_asked(result, id) <= times_asked(wanted, id) }
  claim every at, ask in wanted {
    (at < result.size and result[at] == ask)
      or (total(result) == capacity and at >= result.size - 1)
  }

  var asks = List<Ask>(), room = capacity
  for at, ask in wanted {
    invariant asks == wanted[..at] and room >= 0 and room == capacity - total(asks)

    if ask.packets.count() > room {
      if room > 0 { asks.push(Ask { ..ask, packets: ask.packets.lowest(room) }) }
      return asks
    }

    room -= ask.packets.count()
    asks.push(ask)
  }

  asks
}

// Put together, `Candidate.of` and `draft` ask only for what a product lacks and can still send,
// and leave none of that out while there's room.
pub proof fn serves_products(products: [Product], uplinks: [OpenUplink], pass: Pass) {
  claim if draft_from(products, uplinks, pass) returns drafted {
    has_only(drafted.items, :items, products, uplinks, pass)
      and has_only(drafted.repeats, :repeats, products, uplinks, pass)
  }

  claim if draft_from(products, uplinks, pass) returns drafted {
    every product in products {
      every number: Int {
        if can_fetch(product, pass) and product.lacks(number) {
          is_item = asks_for(drafted.items, product.id, number)
          is_full = total(drafted.items) + total(drafted.repeats) == pass.capacity
          (is_item or drafted.repeats.size == 0 or belongs(number, :repeats, product, uplinks))
            and (is_item or is_full or asks_for(drafted.repeats, product.id, number))
        }
      }
    }
  }
}

fn draft_from(products: [Product], uplinks: [OpenUplink], pass: Pass) -> Draft {
  draft(products.filter_map(product => Candidate.of(product, uplinks)), pass)
}

spec fn has_only(
  asks: [Ask],
  part: Part,
  products: [Product],
  uplinks: [OpenUplink],
  pass: Pass,
) -> Bool {
  every ask in asks {
    any product in products {
      product.id == ask.product_id and can_fetch(product, pass) and every number: Int {
        if ask.packets.has(number) { belongs(number, part, product, uplinks) }
      }
    }
  }
}

// Whether `asks` is the right way to spend `room` on that part of the list.
spec fn is_filled(asks: [Ask], part: Part, room: Int, candidates: [Candidate], pass: Pass) -> Bool {
  // It asks only for products that can still be fetched. Of each, it takes the lowest packets that
  // belong in this part.
  takes_lowest = every ask in asks {
    any candidate in candidates {
      candidate.id == ask.product_id
        and is_aboard_for(candidate, pass)
        and candidate.overwrite_at == ask.overwrite_at
        and every number: Int {
          if ask.packets.has(number) {
            candidate.offers(number, part) and every lower: Int {
              if lower < number and candidate.offers(lower, part) { ask.packets.has(lower) }
            }
          }
        }
    }
  }

  // It's in order of urgency, and none of its items is empty.
  is_ordered = every later in 0..asks.size {
    asks[later].packets.runs.size > 0 and every earlier in 0..later {
      is_due_by(asks[earlier], asks[later].overwrite_at, asks[later].product_id)
    }
  }

  // A packet is left out only if the room is full, of data that's at least as urgent.
  leaves_out_least = every candidate in candidates {
    if is_aboard_for(candidate, pass) {
      is_full_by(asks, room, candidate.overwrite_at, candidate.id) or every number: Int {
        if candidate.offers(number, part) { asks_for(asks, candidate.id, number) }
      }
    }
  }

  // No room is spent on asking for a product twice.
  asks_once = every id: Int {
    times_asked(asks, id) <= candidates.count(candidate => candidate.id == id)
  }

  takes_lowest and is_ordered and leaves_out_least and asks_once
}

spec fn Candidate.offers(self, number: Int, part: Part) -> Bool {
  if part is :items { @items.has(number) } else { @repeats.has(number) }
}

// Whether the product is missing that packet, and it's awaited just if `part` is the repeats.
spec fn belongs(number: Int, part: Part, product: Product, uplinks: [OpenUplink]) -> Bool {
  product.lacks(number)
    and product.recording is some(recording)
    and is_coming(number, recording.overwrite_at, uplinks) == (part is :repeats)
}

spec fn asks_for(asks: [Ask], id: Int, number: Int) -> Bool {
  any ask in asks { ask.product_id == id and ask.packets.has(number) }
}

pub spec fn total(asks: [Ask]) -> Int { asks.sum(ask => total_size(ask.packets.runs)) }

spec fn times_asked(asks: [Ask], id: Int) -> Int { asks.count(ask => ask.product_id == id) }

spec fn is_wanted(product: Product) -> Bool {
  product.waived_by is none
    and not product.is_cleared
    and product.recording is some(recording)
    and recording.missing.runs.size > 0
}

spec fn can_fetch(product: Product, pass: Pass) -> Bool {
  is_wanted(product)
    and product.recording is some(recording)
    and pass.starts_at < recording.overwrite_at
}

spec fn is_aboard_for(candidate: Candidate, pass: Pass) -> Bool {
  pass.starts_at < candidate.overwrite_at
}

// Whether `ask` is at least as urgent as a product with that overwrite time and id.
spec fn is_due_by(ask: Ask, overwrite_at: Moment, id: Int) -> Bool {
  ask.overwrite_at < overwrite_at or (ask.overwrite_at == overwrite_at and ask.product_id <= id)
}

spec fn is_full_by(asks: [Ask], capacity: Int, overwrite_at: Moment, id: Int) -> Bool {
  total(asks) == capacity and every ask in asks { is_due_by(ask, overwrite_at, id) }
}

spec fn is_part_of(part: Ask, whole: Ask) -> Bool {
  part.product_id == whole.product_id
    and part.overwrite_at == whole.overwrite_at
    and part.packets.is_start_of(whole.packets)
    and (part.packets.runs.size > 0 or whole.packets.runs.size == 0)
}
