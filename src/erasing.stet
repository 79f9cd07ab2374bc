// An owner may waive the rest of a product, and the planner clears products for erasing.
import server/db { Tx }
import server/http
import ./access { Identity, Planner, Scientist, Turn }
import ./changes
import ./store
import ./views { ProductView }

pub fn add_routes(edit router: http.Router<Identity>) {
  changes.add_in_turn(edit router, "PUT /products/:id/waiver", waive)
  changes.add_in_turn(edit router, "DELETE /products/:id/waiver", withdraw_waiver)
  changes.add_in_turn(edit router, "PUT /products/:id/clearance", clear)
}

fn waive(scientist: Scientist, edit tx: Tx, turn: Turn, id: Int) -> ProductView {
  rows = access.own_products(scientist)
  store.update(edit tx, turn, rows, id, product => product.waive(scientist.id, scientist.team_id))
  views.find_product(edit tx, rows.read_only(), id)
}

fn withdraw_waiver(scientist: Scientist, edit tx: Tx, turn: Turn, id: Int) -> ProductView {
  rows = access.own_products(scientist)
  store.update(edit tx, turn, rows, id, product => product.withdraw_waiver(scientist.team_id))
  views.find_product(edit tx, rows.read_only(), id)
}

fn clear(planner: Planner, edit tx: Tx, turn: Turn, id: Int) -> ProductView {
  rows = access.products_to_plan(planner, turn)
  store.update(edit tx, turn, rows, id, product => product.clear())
  views.find_product(edit tx, rows.read_only(), id)
}
