// A plain model of the service, written from NOTES.md and README.md. It keeps everything that was
// reported, works each answer out afresh one packet at a time, and shares no code with the service.
import format
import json { Json }

// ## The world
// It's small, so that actions often meet. Two teams have made three requests, for five products.

pub type ProductId = Int where 1 <= it <= 5
pub type RequestId = Int where 1 <= it <= 4  // The last doesn't exist,
pub type TeamId = Int where 1 <= it <= 3     // and nor does the last of these.
pub type PassId = Int where 1 <= it <= 5
pub type ReportId = Int where 1 <= it <= 16
pub type Who = Int where 0 <= it < 3  // A position in `scientists`.
pub type MarchDay = Int where 1 <= it <= 9
pub type Capacity = Int where 0 <= it <= 16
pub type Packet = Int where 0 <= it < 24
pub type Length = Int where 1 <= it <= 6

pub data Stretch { first: Packet, length: Length }
pub type Stretches = List<Stretch> where it.size <= 3

pub fn Stretch.last(self) -> Int { @first + @length - 1 }

// How many more good packets a mistyped report has, far from any product. It's about the limit.
pub type Strays = Int where 999_996 <= it <= 1_000_001

pub type Action =
  | record(ProductId, Stretch, MarchDay)
  | report(PassId, Stretches, Stretches, Strays?)  // Good, and then damaged.
  | withdraw_report(ReportId)
  | waive(Who, ProductId)
  | withdraw_waiver(Who, ProductId)
  | clear(ProductId)
  | hand_over(RequestId, TeamId)
  | add_pass(MarchDay, Capacity)
  | move_pass(PassId, MarchDay, Capacity)
  | cancel_pass(PassId)
  | uplink(PassId)
  | close(PassId)
  | next_day

data Scientist { id: Int, team_id: Int }

const scientists = [
  Scientist { id: 2, team_id: 1 },
  Scientist { id: 5, team_id: 1 },
  Scientist { id: 6, team_id: 2 },
]

pub data Request { id: Int, team_id: Int, usable_percents: List<Int> }

// As they were made.
pub const requests: List<Request> = [
  Request { id: 1, team_id: 1, usable_percents: [60, 100] },
  Request { id: 2, team_id: 2, usable_percents: [50, 1] },
  Request { id: 3, team_id: 1, usable_percents: [67] },
]

data Product {
  id: Int,
  request_id: Int,
  team_id: Int,
  usable_percent: Int,
  packets: List<Int> = [],  // Empty until it's recorded.
  overwrite_day: Int = 0,
  waived_by: Int? = none,
  is_cleared: Bool = false,
}

fn Product.has_owners_waiver(self) -> Bool {
  scientists.any(scientist => scientist.id == @waived_by and scientist.team_id == @team_id)
}

data Pass { id: Int, day: Int, capacity: Int, uplink: ResendList? = none, is_closed: Bool = false }

const operator_id = 3

data Report { shown: ShownReport, good: List<Int>, damaged: List<Int> }

// Passes start, and products are overwritten, at midnight. It's always later in the day than that.
pub type Model {
  requests: List<Request>,
  products: List<Product> = [],
  passes: List<Pass> = [],
  passes_added: Int = 0,
  reports: List<Report> = [],
  today: Int = 1,
}

pub fn Model.new() -> Model {
  var products = List<Product>()
  for request in requests {
    for usable_percent in request.usable_percents {
      (id, team_id) = (products.size + 1, request.team_id)
      products.push(Product { id, request_id: request.id, team_id, usable_percent })
    }
  }

  Model { requests, products }
}

pub fn march(day: Int) -> Text { "2027-03-{day.zero_pad(2)}T00:00:00.000Z" }

fn packets_in(stretches: [Stretch]) -> List<Int> {
  Set.of(stretches.flat_map(each => List.filled_by(each.length, at => each.first + at))).keys()
}

fn Model.is_good(self, packet: Int) -> Bool {
  @reports.any(report => report.shown.withdrawn_by is none and report.good.has(packet))
}

fn Model.is_damaged(self, packet: Int) -> Bool {
  @reports.any(report => report.shown.withdrawn_by is none and report.damaged.has(packet))
}

fn Model.missing(self, product: Product) -> List<Int> {
  product.packets.filter(packet => not @is_good(packet))
}

fn Model.is_awaited(self, product: Product, packet: Int) -> Bool {
  @missing(product).has(packet) and @passes.any(pass => {
    came_damaged = @reports.any(report => {
      report.shown.pass_id == pass.id
        and report.shown.withdrawn_by is none
        and report.damaged.has(packet)
    })

    pass.uplink is some(list)
      and not pass.is_closed
      and list.numbers().has(packet)
      and not came_damaged
      and pass.day < product.overwrite_day
  })
}

fn Model.awaited(self, product: Product) -> Int {
  product.packets.count(packet => @is_awaited(product, packet))
}

// ## Actions

pub type Outcome =
  | done
  | counted(Counts)
  | uplinked(ResendList)
  | not_found
  | bad_request
  | refused(Text)
  | would_lose(Int)

pub data Counts is Json {
  new_packets: Int,
  duplicate_packets: Int,
  unmatched_packets: Int,
  damaged_packets: Int,
}

pub fn Model.apply(edit self, action: Action) -> Outcome {
  match action {
    :record(id, stretch, day) => return @record(id, packets_in([stretch]), day)
    :report(id, good, damaged, strays) =>
      return @hear(id, packets_in(good), packets_in(damaged), strays else 0)
    :withdraw_report(id) => return @withdraw_report(id)
    :waive(who, id) | :withdraw_waiver(who, id) => {
      edit product = @products[id - 1]
      if product.team_id != scientists[who].team_id { return :not_found }
      if product.is_cleared { return :refused("cleared") }
      if action is :withdraw_waiver(_, _) {
        product.waived_by = none
      } else if not product.has_owners_waiver() {
        product.waived_by = scientists[who].id
      }
    }
    :clear(id) => {
      if @products[id - 1].packets.is_empty() { return :refused("not_recorded") }
      if @erasure(@products[id - 1]) == "blocked" { return :refused("still_owed") }
      @products[id - 1].is_cleared = true
    }
    :hand_over(id, team_id) => {
      edit request = @requests.first_where(each => each.id == id) else return :not_found
      if team_id > 2 { return :bad_request }
      request.team_id = team_id
      for edit product in @products {
        if product.request_id == id { product.team_id = team_id }
      }
    }
    :add_pass(day, capacity) => {
      @passes_added += 1
      @passes.push(Pass { id: @passes_added, day, capacity })
    }
    :move_pass(id, day, capacity) => {
      edit pass = @passes.first_where(each => each.id == id) else return :not_found
      if pass.uplink is some(list) and capacity < list.numbers().size {
        return :refused("below_uplink")
      }

      pass = Pass { ..pass, day, capacity }
    }
    :cancel_pass(id) => {
      at = @passes.find_where(each => each.id == id) else return :not_found
      if @reports.any(report => report.shown.pass_id == id) { return :refused("has_reports") }
      if @passes[at].uplink is not none { return :refused("has_uplink") }
      @passes.remove(at)
    }
    :uplink(id) => {
      at = @passes.find_where(each => each.id == id) else return :not_found
      list = @passes[at].uplink else @resend_list() else return :refused("not_next")
      if list.pass_id != id { return :refused("not_next") }
      @passes[at].uplink = list
      return :uplinked(list)
    }
    :close(id) => {
      edit pass = @passes.first_where(each => each.id == id) else return :not_found
      if pass.uplink is none { return :refused("no_uplink") }
      pass.is_closed = true
    }
    :next_day => @today += 1
  }

  :done
}

fn Model.record(edit self, id: Int, packets: List<Int>, overwrite_day: Int) -> Outcome {
  if @products.any(other => other.id != id and other.packets.any(packet => packets.has(packet))) {
    return :refused("packets_taken")
  }

  edit product = @products[id - 1]
  if product.is_cleared { return :refused("cleared") }
  is_moved = not product.packets.is_empty() and product.packets != packets
  if is_moved and product.waived_by is not none { return :refused("waived") }
  was_past = not product.packets.is_empty() and product.overwrite_day <= @today
  if was_past and overwrite_day > @today { product.waived_by = none }
  product = Product { ..product, packets, overwrite_day }
  :done
}

fn Model.hear(edit self, pass_id: Int, good: [Int], damaged: [Int], strays: Int) -> Outcome {
  if not @passes.any(pass => pass.id == pass_id) { return :not_found }
  matched = good.filter(packet => @products.any(product => product.packets.has(packet)))
  counts = Counts {
    new_packets: matched.count(packet => not @is_good(packet)),
    duplicate_packets: matched.count(packet => @is_good(packet)),
    unmatched_packets: good.count(packet => not matched.has(packet)) + strays,
    damaged_packets: damaged.count(packet => not good.has(packet)),
  }

  if counts.unmatched_packets > 1_000_000 { return :refused("too_many_unmatched") }
  shown = ShownReport { id: @reports.size + 1, pass_id, counts: format.Flat(counts) }
  @reports.push(Report { shown, good, damaged })
  :counted(counts)
}

fn Model.withdraw_report(edit self, id: Int) -> Outcome {
  if id > @reports.size { return :not_found }
  var after = copy self
  after.reports[id - 1].shown.withdrawn_by = operator_id
  for at, product in @products {
    if after.missing(product) == @missing(product) { continue }
    if product.is_cleared { return :would_lose(product.id) }
    after.products[at].waived_by = none
  }

  self = after
  :done
}

// ## What the service should show
// A reply is read into one of these records, and compared whole.

pub data Ends is Json { first: Int, last: Int }
pub data Progress is Json { total: Int, received: Int, missing: Int, damaged: Int, awaited: Int }

pub data ShownProduct is Json {
  id: Int,
  request_id: Int,
  team_id: Int,
  status: Text,
  is_usable: Bool,
  usable_percent: Int,
  packets: Ends?,
  overwrite_at: Text?,
  progress: Progress?,
  waived_by: Int?,
  erasure: Text,
}

fn Model.status(self, product: Product) -> Text {
  is_recorded = not product.packets.is_empty()
  if is_recorded and @missing(product).is_empty() { return "complete" }
  if product.waived_by is not none { return "waived" }
  if not is_recorded { return "requested" }
  if product.overwrite_day <= @today { "overwritten" } else { "incomplete" }
}

fn Model.is_owed(self, product: Product) -> Bool {
  @status(product) != "complete" and product.waived_by is none
}

fn Model.erasure(self, product: Product) -> Text {
  if product.is_cleared { return "cleared" }
  if product.packets.is_empty() { return "blocked" }
  if @missing(product).is_empty() or product.has_owners_waiver() { "ready" } else { "blocked" }
}

fn Model.show(self, product: Product) -> ShownProduct {
  (total, missing) = (product.packets.size, @missing(product))
  received = product.packets.count(packet => @is_good(packet))
  damaged = missing.count(packet => @is_damaged(packet))
  awaited = @awaited(product)
  span = product.packets.first().map(first => Ends { first, last: first + total - 1 })
  ShownProduct {
    id: product.id,
    request_id: product.request_id,
    team_id: product.team_id,
    status: @status(product),
    is_usable: total > 0 and received * 100 / total >= product.usable_percent,
    usable_percent: product.usable_percent,
    packets: span,
    overwrite_at: span.map(_ => march(product.overwrite_day)),
    progress: span.map(_ => Progress { total, received, missing: missing.size, damaged, awaited }),
    waived_by: product.waived_by,
    erasure: @erasure(product),
  }
}

pub fn Model.shown_products(self) -> List<ShownProduct> { @products.map(each => @show(each)) }

pub fn Model.owed_products(self) -> List<ShownProduct> {
  @products.filter(each => @is_owed(each)).map(each => @show(each))
}

pub data ShownRequest is Json { id: Int, team_id: Int, status: Text, products: List<ShownProduct> }

fn Model.shown_request(self, request: Request) -> ShownRequest {
  products = @shown_products().filter(product => product.request_id == request.id)
  status = if @owed_products().any(product => product.request_id == request.id) {
    "open"
  } else if products.any(product => not product.is_usable) {
    "short"
  } else {
    "filled"
  }

  ShownRequest { id: request.id, team_id: request.team_id, status, products }
}

pub fn Model.shown_requests(self) -> List<ShownRequest> {
  @requests.map(each => @shown_request(each))
}

pub data ShownReport is Json {
  id: Int,
  pass_id: Int,
  counts: format.Flat<Counts>,
  withdrawn_by: Int? = none,
}

pub fn Model.shown_reports(self) -> List<ShownReport> { @reports.map(report => report.shown) }

pub data Owed is Json {
  team_id: Int,
  requested_products: Int,
  incomplete_products: Int,
  overwritten_products: Int,
  packets_aboard: Int,
  packets_overwritten: Int,
  packets_awaited: Int,
  next_overwrite_at: Text?,
}

pub fn Model.owed(self, team_id: Int) -> Owed {
  own = @products.filter(product => product.team_id == team_id)
  aboard = own.filter(product => @status(product) == "incomplete")
  overwritten = own.filter(product => @status(product) == "overwritten")
  Owed {
    team_id,
    requested_products: own.count(product => @status(product) == "requested"),
    incomplete_products: aboard.size,
    overwritten_products: overwritten.size,
    packets_aboard: aboard.sum(product => @missing(product).size),
    packets_overwritten: overwritten.sum(product => @missing(product).size),
    packets_awaited: own.filter(product => @is_owed(product)).sum(product => @awaited(product)),
    next_overwrite_at: aboard.map(product => product.overwrite_day).min().map(day => march(day)),
  }
}

pub data ShownPass is Json { id: Int, starts_at: Text, capacity: Int, uplink: Text }

pub fn Model.shown_passes(self) -> List<ShownPass> {
  @passes.sorted_by(pass => (pass.day, pass.id)).map(pass => ShownPass {
    id: pass.id,
    starts_at: march(pass.day),
    capacity: pass.capacity,
    uplink: if pass.uplink is none { "none" } else if pass.is_closed { "closed" } else { "open" },
  })
}

// Each of `items` and `repeats` is a product's id and a packet's number.
pub data ResendList { pass_id: Int, items: List<(Int, Int)>, repeats: List<(Int, Int)> }

fn ResendList.numbers(self) -> List<Int> { (@items + @repeats).map(each => each.1) }

pub fn Model.uplinks(self) -> List<ResendList> { @passes.filter_map(pass => pass.uplink) }

pub fn Model.resend_list(self) -> ResendList? {
  pass = try @passes
    .filter(each => each.day > @today and each.uplink is none)
    .min_by(each => (each.day, each.id))

  wanted = @products
    .filter(product => product.waived_by is none and product.overwrite_day > pass.day)
    .sorted_by(product => (product.overwrite_day, product.id))
    .flat_map(product => @missing(product).map(packet => (product.id, packet)))

  awaited = wanted.filter(((id, packet)) => @is_awaited(@products[id - 1], packet))
  items = copy wanted.filter(each => not awaited.has(each)).first_items(pass.capacity)
  repeats = copy awaited.first_items(pass.capacity - items.size)
  ResendList { pass_id: pass.id, items, repeats }
}
