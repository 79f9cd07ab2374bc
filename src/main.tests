// Tests of the whole service, against a plain model that looks at one packet at a time.
import keys
import server/scenarios { day, move_clock }
import ./scene { Crew, request_product, test_keys, with_crew }

with scenarios
with Keys, keys.KeyChecks = test_keys()

// The world is small, so that actions often meet.
type Slot = Int where 0 <= it < 3
type Packet = Int where 0 <= it < 16
type MarchDay = Int where 2 <= it <= 6

type Action =
  | record(Slot, Packet, Packet, MarchDay)
  | good(Packet, Packet)
  | damaged(Packet, Packet)
  | waive(Slot)
  | withdraw(Slot)
  | clear(Slot)
  | next_day

type Actions = List<Action> where it.size <= 12

data ModelProduct {
  packets: List<Int> = [],  // Empty until it's recorded.
  overwrite_day: Int = 0,
  is_waived: Bool = false,
  is_cleared: Bool = false,
}

// A pass starts at each midnight.
data Model {
  products: List<ModelProduct>,
  good: Set<Int> = Set(),
  damaged: Set<Int> = Set(),
  today: Int = 1,
}

const capacity = 5
const usable_percent = 60

fn between(a: Int, b: Int) -> List<Int> { List.filled_by((a - b).abs() + 1, i => min(a, b) + i) }

fn Model.missing(self, product: ModelProduct) -> List<Int> {
  product.packets.filter(packet => not @good.has(packet))
}

fn Model.may_erase(self, product: ModelProduct) -> Bool {
  not product.packets.is_empty() and (product.is_waived or @missing(product).is_empty())
}

// Returns whether the action is allowed.
fn Model.apply(edit self, action: Action) -> Bool {
  match action {
    :record(slot, a, b, overwrite_day) => {
      (was, packets) = (@products[slot], between(a, b))
      for other_slot, other in @products {
        if other_slot != slot and other.packets.any(packet => packets.has(packet)) { return false }
      }

      is_moved = not was.packets.is_empty() and was.packets != packets
      if was.is_cleared or (was.is_waived and is_moved) { return false }
      @products[slot] = ModelProduct { packets, overwrite_day, is_waived: was.is_waived }
    }
    :good(a, b) => @good.extend(between(a, b))
    :damaged(a, b) => @damaged.extend(between(a, b))
    :waive(slot) | :withdraw(slot) => {
      if @products[slot].is_cleared { return false }
      @products[slot].is_waived = action is :waive(_)
    }
    :clear(slot) => {
      if not @may_erase(@products[slot]) { return false }
      @products[slot].is_cleared = true
    }
    :next_day => @today += 1
  }

  true
}

fn Model.resend_list(self) -> List<Int> {
  wanted = @products.filter(product => not product.is_waived and product.overwrite_day > @today + 1)
  copy wanted
    .sorted_by(product => product.overwrite_day)
    .flat_map(product => @missing(product))
    .first_items(capacity)
}

fn march(day_of_month: Int) -> Text { "03-{day_of_month.zero_pad(2)}" }

// Returns whether the server allowed the action.
fn Crew.apply(self, action: Action, today: Int) -> Bool {
  reply = match action {
    :record(slot, a, b, overwrite_day) =>
      @record(slot + 1, min(a, b), max(a, b), march(overwrite_day))
    :good(a, b) => @report(1, [(min(a, b), max(a, b))])
    :damaged(a, b) => @report(1, [], damaged: [(min(a, b), max(a, b))])
    :waive(slot) => @waive(slot + 1)
    :withdraw(slot) => @withdraw_waiver(slot + 1)
    :clear(slot) => @clear(slot + 1)
    :next_day => {
      move_clock(day)
      _ = @add_pass(march(today + 2), capacity)
      return true
    }
  }

  expect reply.status() is 200 | 201 | 409
  reply.status() != 409
}

fn expect_agreement(crew: Crew, model: Model) {
  shown = crew.planner.get("/products")
  for slot, product in model.products {
    (item, missing) = ("items.{slot}", model.missing(product))
    erasure = if product.is_cleared {
      "cleared"
    } else if model.may_erase(product) {
      "ready"
    } else {
      "blocked"
    }

    expect shown.text_at("{item}.erasure") == erasure
    if product.packets.is_empty() { continue }

    received = product.packets.size - missing.size
    is_usable = received * 100 >= product.packets.size * usable_percent
    expect shown.int_at("{item}.progress.received") == received
    expect shown.int_at("{item}.progress.damaged") == missing.count(n => model.damaged.has(n))
    expect shown.json_at("{item}.is_usable") == "{is_usable}"
  }

  owed = crew.planner.get("/owed")
  expect owed.int_at("items.0.packets_aboard") + owed.int_at("items.0.packets_overwritten")
    == model.products.sum(product => if product.is_waived {
      0
    } else {
      model.missing(product).size
    })

  expect crew.resend_runs().flat_map(((first, last)) => between(first, last)) == model.resend_list()
}

test "the service agrees with the model after each action" (days: [MarchDay; 2], actions: Actions) {
  set_time_limit(5m)
  with_crew(crew => {
    var model = Model { products: List.filled(3, ModelProduct {}) }
    for _ in model.products { _ = request_product(crew.scientist, usable_percent) }
    _ = crew.add_pass(march(2), capacity)

    start: List<Action> = [:record(0, 0, 3, days[0]), :record(1, 5, 9, days[1])]
    for action in start + actions {
      expect crew.apply(action, model.today) == model.apply(action)
      expect_agreement(crew, model)
    }
  })
}
