// How products and requests are shown to callers.
import error
import json { Json }
import sql { Row }
import server/db { Page, Tx }
import server/row_ids { Id }
import ./access { Products, Requests }
import ./open_uplinks
import ./packets { Number, Run }
import ./progress { Percent, Progress }

// ## Products

pub type Status = requested | incomplete | overwritten | waived | complete

// A product is `ready` while the planner could clear it for erasing.
pub type Erasure = blocked | ready | cleared
pub Erasure is Row

pub data ProductView is Json {
  id: Id<Products>,
  request_id: Int,
  team_id: Int,
  name: Text,
  status: Status,
  is_usable: Bool,
  usable_percent: Int,
  packets: Run?,
  overwrite_at: Moment?,
  progress: Progress?,
  waived_by: Int?,
  erasure: Erasure,
}

// A product's row without its sets of packets, which can be large.
data Summary is Row {
  id: Id<Products>,
  request_id: Int,
  team_id: Int,
  name: Text,
  usable_percent: Percent,
  first_packet: Number?,
  last_packet: Number?,
  overwrite_at: Moment?,
  missing_count: Int?,
  unheard_count: Int?,
  is_overwritten: Bool?,
  waived_by: Int?,
  erasure: Erasure,
}

fn summaries(rows: sql.Rows<Products>) -> sql.Rows<Summary> {
  """
    select id, request_id, team_id, name, usable_percent, first_packet, last_packet, overwrite_at,
      missing_count, unheard_count, overwrite_at <= now() as is_overwritten, waived_by, erasure
    from {rows}
    """
}

fn Summary.span(self) -> Run? { Run { first: try @first_packet, last: try @last_packet } }

fn Summary.progress(self, awaited: Int) -> Progress? {
  total = (try @span()).size()
  missing = try @missing_count
  damaged = missing - (try @unheard_count)
  Progress { total, received: total - missing, missing, damaged, awaited }
}

fn Summary.status(self) -> Status {
  if @missing_count == 0 { return :complete }
  if @waived_by is not none { return :waived }
  if @missing_count is none { return :requested }
  if @is_overwritten == true { :overwritten } else { :incomplete }
}

fn Summary.view(self, awaited: Int) -> ProductView {
  // Nobody is told that they have more than has come home, however much is awaited.
  claim (result.status is :complete) == (@missing_count == 0)
  claim if @first_packet is some(first)
      and @last_packet is some(last)
      and @missing_count is some(missing)
      and @unheard_count is not none {
    result.progress is some(shown)
      and shown.total == last - first + 1
      and shown.missing == missing
      and shown.awaited == awaited
      and shown.received == shown.total - missing
      and result.is_usable == (shown.received * 100 >= shown.total * @usable_percent)
  } else {
    result.progress is none and not result.is_usable
  }

  ProductView {
    id: @id,
    request_id: @request_id,
    team_id: @team_id,
    name: @name,
    status: @status(),
    is_usable: @progress(awaited) is some(so_far) and so_far.is_usable(@usable_percent),
    usable_percent: @usable_percent,
    packets: @span(),
    overwrite_at: @overwrite_at,
    progress: @progress(awaited),
    waived_by: @waived_by,
    erasure: @erasure,
  }
}

fn view_all(edit tx: Tx, rows: sql.Rows<Products>, found: [Summary]) -> List<ProductView> {
  ids = found.map(summary => summary.id.value)
  counts = open_uplinks.count_awaited(edit tx, rows.where("id = any({ids})"))
  awaited = Map.of(counts, count => (count.product_id, count.awaited))
  found.map(summary => summary.view(awaited.get(summary.id.value) else 0))
}

pub fn find_product(edit tx: Tx, rows: sql.Rows<Products>, id: Int) -> ProductView {
  summary = error.found(tx.find<Summary>(summaries(rows), id))
  view_all(edit tx, rows, [summary])[0]
}

pub fn page_of_products(
  edit tx: Tx,
  rows: sql.Rows<Products>,
  wanted: db.PageRequest,
) -> Page<ProductView> {
  page = tx.page<Summary>(summaries(rows), "id", wanted)
  Page { items: view_all(edit tx, rows, page.items), next: page.next }
}

// ## Requests

pub data RequestRow is Row {
  id: Id<Requests>,
  team_id: Int,
  requested_by: Int,
  requested_at: Moment,
  title: Text,
}

// A request is `open` while any of its products is owed. After that it's `filled` if they're all
// usable, and `short` if its team has waived one that isn't.
pub type RequestStatus = open | filled | short

fn request_status(products: [ProductView]) -> RequestStatus {
  if products.any(product => product.status is not (:complete | :waived)) { return :open }
  if products.all(product => product.is_usable) { :filled } else { :short }
}

pub data RequestView is Json {
  id: Id<Requests>,
  team_id: Int,
  requested_by: Int,
  requested_at: Moment,
  title: Text,
  status: RequestStatus,
  products: List<ProductView>,
}

// Their products are read together, so that the open uplinks are read once.
pub fn of_requests(
  edit tx: Tx,
  rows: sql.Rows<Products>,
  requests: [RequestRow],
) -> List<RequestView> {
  ids = requests.map(request => request.id.value)
  found =
    tx.all<Summary>("select * from {summaries(rows)} where request_id = any({ids}) order by id")

  products = view_all(edit tx, rows, found)
  requests.map(
    request => request.view(products.filter(each => each.request_id == request.id.value))
  )
}

fn RequestRow.view(self, take products: List<ProductView>) -> RequestView {
  RequestView {
    id: @id,
    team_id: @team_id,
    requested_by: @requested_by,
    requested_at: @requested_at,
    title: @title,
    status: request_status(products),
    products,
  }
}
