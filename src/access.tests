import keys
import server/access_test { Customer }
import server/scenarios
import server/two_worlds
import ./scene {
  Crew, add_scientist, add_team, add_worker, admin, execute, request_product, test_keys,
  with_server,
}

with scenarios
with Keys, keys.KeyChecks = test_keys()

fn set_up_team(name: Str) -> Customer {
  team_id = add_team(name)

  // The test carries ids from one server to another. With plain serial numbers, one that it learned
  // as the first team's can be the second team's own on the next server.
  _ = execute("select setval('product_id_seq', {team_id * 1000})") catch e { panic("{e}") }

  crew = Crew {
    scientist: add_scientist(name, team_id),
    operator: add_worker("operator", :operator),
    planner: add_worker("planner", :planner),
  }

  body = `{"title":"NAME's flyby","observations":[{"name":"NAME's limb"},{"name":"NAME's plume"}]}`
  id = crew.scientist.post("/requests", body.replace("NAME", name)).int_at("products.0.id")
  _ = crew.scientist.post("/requests", body.replace("NAME", "{name} team"))
  _ = crew.record(id, team_id * 100, team_id * 100 + 9)
  _ = crew.report(crew.add_pass("03-03", 5), [(team_id * 100, team_id * 100 + 4)])
  _ = (crew.uplink(crew.add_pass("03-02", 5)), crew.waive(id))
  for list in ["/products", "/requests"] {
    _ = crew.scientist.get("{list}?after={crew.scientist.get("{list}?limit=1").text_at("next")}")
  }

  Customer {
    people: [crew.scientist],
    staff: [crew.planner, crew.operator, admin()],
    staff_only: [
      "/accounts/*",
      "POST /teams",
      "PUT /requests/:id/team",
      "PUT /products/:id/recording",
      "PUT /products/:id/clearance",
      "POST PUT DELETE /passes/*",
      "GET /passes/:pass_id/reports",
      "GET /passes/:id/uplink",
      "PUT /reports/:id/withdrawal",
      "GET /resend-list",
    ],
  }
}

// This finds each route by itself, and fails if one team can see or change another's data.
test "each route keeps teams apart" {
  set_time_limit(5m)
  access_test.run(with_server, set_up_team, [:shared("GET /passes"), :shared("GET /passes/:id")])
}

// The outsider's team has product 1, which is half home. The crew's scientist is on another team.
fn two_teams() -> (Crew, scenarios.TestClient) {
  outsider = add_scientist("cy", add_team("Dust"))
  crew = Crew {
    scientist: add_scientist("ann", add_team("Imaging")),
    operator: add_worker("otto", :operator),
    planner: add_worker("pat", :planner),
  }

  _ = crew.record(request_product(outsider), 0, 9)
  _ = crew.report(crew.add_pass("03-02", 5), [(0, 4)])
  (crew, outsider)
}

const filtered_lists: List<Text> = [
  "/products?team_id=2",
  "/products?erasure=cleared",
  "/products?is_owed=false",
  "/products?limit=1",
  "/requests?team_id=2",
  "/requests?limit=1",
  "/owed?limit=1",
]

// Ids come from one counter, so the id of a new request tells how many there have been.
test "a scientist can't tell that another team has a product, except by a new id" {
  set_time_limit(5m)
  two_worlds.run(with_server, except: ["POST /requests"], scene: worlds => {
    (crew, outsider) = two_teams()
    _ = worlds.secretly(owner: crew.scientist, outsiders: [outsider], () => {
      id = crew.add_product(10, 19)
      _ = crew.waive(id)
      crew.clear(id)
    })

    // Were it their own, these would be refused because it's cleared.
    expect outsider.put("/products/2/waiver", "").status() == 404
    expect outsider.delete("/products/2/waiver").status() == 404
    worlds.also_get(filtered_lists)
  })
}

test "a scientist can't tell what has become of another team's product" {
  set_time_limit(5m)
  two_worlds.run(with_server, worlds => {
    (crew, outsider) = two_teams()
    id = request_product(crew.scientist)
    _ = worlds.secretly_either(
      owner: crew.scientist,
      outsiders: [outsider],
      () => crew.record(id, 10, 29, overwrite_on: "03-05"),
      () => {
        _ = (crew.record(id, 10, 19), crew.report(1, [(10, 17)]), crew.waive(id))
        crew.clear(id)
      },
    )

    worlds.also_get(filtered_lists)
  })
}

// A scene has no stopwatch, so this spoils the row, and any call that loads it gets a 500.
test "a scientist's waiver is refused without loading another team's product" {
  with_server(() => {
    (crew, outsider) = two_teams()
    id = crew.add_product(10, 19)
    expect execute("update product set unheard = array[-1, -1] where id = {id}") == 1

    expect outsider.put("/products/{id}/waiver", "").status() == 404
    expect outsider.delete("/products/{id}/waiver").status() == 404
  })
}
