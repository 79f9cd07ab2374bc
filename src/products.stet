// The routes for single products, and for lists of them.
import error
import json { Json }
import server/db { Page, Tx }
import server/http
import server/row
import server/verbs { Verbs }
import ./access { Identity, Planner, Turn, Viewer }
import ./changes
import ./inputs { Paging }
import ./packets { Packets, Run }
import ./reported
import ./store
import ./views { Erasure, ProductView }

pub fn add_routes(edit router: http.Router<Identity>) {
  router.query("GET /products", list_products)
  router.query("GET /products/:id", show_product)
  changes.add_in_turn(edit router, "PUT /products/:id/recording", record_product)
}

fn show_product(viewer: Viewer, edit tx: Tx, id: Int) -> ProductView {
  views.find_product(edit tx, access.visible_products(viewer), id)
}

data Filter is http.Query { team_id: Int? = none, erasure: Erasure? = none, is_owed: Bool? = none }

fn list_products(viewer: Viewer, edit tx: Tx, filter: Filter, paging: Paging) -> Page<ProductView> {
  var rows = access.visible_products(viewer)
  if filter.team_id is some(team_id) { rows = rows.where("team_id = {team_id}") }
  if filter.erasure is some(erasure) { rows = rows.where("erasure = {erasure}") }
  if filter.is_owed is some(is_owed) { rows = rows.where("is_owed = {is_owed}") }
  views.page_of_products(edit tx, rows, paging.page())
}

// This keeps a product small enough to load, even if every other packet is lost.
const max_product_size = 1_000_000

data NewRecording is Json { packets: Run, overwrite_at: Moment }
  where packets.size() <= max_product_size, "can't have over 1,000,000 packets"

fn record_product(
  planner: Planner,
  edit tx: Tx,
  turn: Turn,
  id: Int,
  new: NewRecording,
) -> ProductView {
  rows = access.products_to_plan(planner, turn)
  span = new.packets

  // With a `limit`, Postgres would scan the table in place of the index.
  others = tx.all<Int>(
    "select id from {rows} where id <> {id} and span && int8range({span.first}, {span.last}, '[]')"
  )

  if others.min() is some(other_id) {
    fail error.conflict("Product {other_id} has some of those packets.", code: "packets_taken")
  }

  so_far = reported.standing_in(edit tx, turn, Packets.of([span]))

  // `now()` would be from before it waited for its turn, and a waiver may have come in since.
  now = row.required(tx.one<Moment>("select statement_timestamp()"))
  store.update(
    edit tx,
    turn,
    rows,
    id,
    changed => changed.record(span, new.overwrite_at, so_far, now),
  )
  views.find_product(edit tx, rows.read_only(), id)
}
