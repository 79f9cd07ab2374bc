// An owner may waive the rest of a product, and the planner clears products for erasing.
import server/db { Tx }
import server/http
import server/verbs { Verbs }
import ./access { Planner, Scientist }
import ./store
import ./views { ProductView }

pub fn add_routes(edit router: http.Router<Text>) {
  router.change("PUT /products/:id/waiver", waive)
  router.change("DELETE /products/:id/waiver", withdraw_waiver)
  router.change("PUT /products/:id/clearance", clear)
}

fn waive(scientist: Scientist, edit tx: Tx, id: Int) -> ProductView {
  turn = access.take_turn(edit tx)
  rows = access.own_products(scientist)
  store.update(edit tx, turn, rows, id, product => product.waive(scientist.id, scientist.team_id))
  views.find_product(edit tx, rows.read_only(), id)
}

fn withdraw_waiver(scientist: Scientist, edit tx: Tx, id: Int) -> ProductView {
  turn = access.take_turn(edit tx)
  rows = access.own_products(scientist)
  store.update(edit tx, turn, rows, id, product => product.withdraw_waiver(scientist.team_id))
  views.find_product(edit tx, rows.read_only(), id)
}

fn clear(planner: Planner, edit tx: Tx, id: Int) -> ProductView {
  turn = access.take_turn(edit tx)
  rows = access.products_to_plan(planner, turn)
  store.update(edit tx, turn, rows, id, product => product.clear())
  views.find_product(edit tx, rows.read_only(), id)
}
