// A scientist requests a set of observations, and each of those is to give one product. The
// planner may hand the request to another team.
import error
import json { Json }
import sql { Row }
import server/db { Page, Tx }
import server/http { Created }
import server/row
import server/row_ids { Id }
import server/verbs { Verbs }
import ./access { Identity, Planner, Requests, Scientist, Turn, Viewer }
import ./changes
import ./inputs { Name, Paging }
import ./progress { Percent }
import ./views { RequestRow, RequestView }

pub fn add_routes(edit router: http.Router<Identity>) {
  changes.add(edit router, "POST /requests", create_request)
  router.query("GET /requests", list_requests)
  router.query("GET /requests/:id", show_request)
  changes.add_in_turn(edit router, "PUT /requests/:id/team", hand_over)
}

data Observation is Json { name: Name, usable_percent: Percent = 100 }
type Observations = List<Observation> where 1 <= it.size <= 200, "must have 1 to 200 observations"
data NewRequest is Json { title: Name, observations: Observations }
data NewProduct is Row { request_id: Id<Requests>, team_id: Int, name: Text, usable_percent: Int }

fn create_request(scientist: Scientist, edit tx: Tx, new: NewRequest) -> Created<RequestView> {
  team_id = scientist.team_id
  request = row.required(tx.execute_one<RequestRow>("""
    insert into {access.own_requests(scientist)} (team_id, requested_by, title)
    values ({team_id}, {scientist.id}, {new.title}) returning *
    """))

  products = access.own_products(scientist)
  _ = tx.insert_all(products, new.observations.map(wanted => NewProduct {
    request_id: request.id,
    team_id,
    name: wanted.name,
    usable_percent: wanted.usable_percent,
  }))

  Created(views.of_requests(edit tx, products.read_only(), [request])[0])
}

fn show_request(viewer: Viewer, edit tx: Tx, id: Int) -> RequestView {
  request = error.found(tx.find<RequestRow>(access.visible_requests(viewer), id))
  views.of_requests(edit tx, access.visible_products(viewer), [request])[0]
}

data Filter is http.Query { team_id: Int? = none }

fn list_requests(viewer: Viewer, edit tx: Tx, filter: Filter, paging: Paging) -> Page<RequestView> {
  var rows = access.visible_requests(viewer)
  if filter.team_id is some(team_id) { rows = rows.where("team_id = {team_id}") }

  page = tx.page<RequestRow>(rows, "id", paging.page())
  products = access.visible_products(viewer)
  Page { items: views.of_requests(edit tx, products, page.items), next: page.next }
}

data NewOwner is Json { team_id: Int }

// The database moves the products, by their foreign key, so their packets are never loaded or
// saved.
fn hand_over(planner: Planner, edit tx: Tx, turn: Turn, id: Int, new: NewOwner) -> RequestView {
  requests = access.requests_to_hand_over(planner, turn)
  before = error.found(tx.find<RequestRow>(requests, id))
  team_id = tx.one<Int>("select id from {access.all_teams(planner)} where id = {new.team_id}")
    else fail error.bad_request("There's no such team.")

  after = RequestRow { ..before, team_id }
  tx.save(requests, before, after)
  views.of_requests(edit tx, access.products_to_plan(planner, turn).read_only(), [after])[0]
}
