import keys
import server/access_test { Customer }
import server/db
import server/scenarios
import server/test_db
import ./scene { Crew, add_scientist, add_team, add_worker, admin, test_keys, with_server }

with scenarios
with Keys, keys.KeyChecks = test_keys()

fn set_up_team(name: Str) -> Customer {
  team_id = add_team(name)

  // The test carries ids from one server to another. With plain serial numbers, one that it learned
  // as the first team's can be the second team's own on the next server.
  with db.Pool = db.new_pool(), db.Db = test_db.of_scene() {
    _ = db.execute("select setval('product_id_seq', {team_id * 1000})") catch e { panic("{e}") }
  }

  crew = Crew {
    scientist: add_scientist(name, team_id),
    operator: add_worker("operator", :operator),
    planner: add_worker("planner", :planner),
  }

  body = `{"title":"NAME's flyby","observations":[{"name":"NAME's limb"},{"name":"NAME's plume"}]}`
  id = crew.scientist.post("/requests", body.replace("NAME", name)).int_at("products.0.id")
  _ = crew.scientist.post("/requests", body.replace("NAME", "{name} team"))
  _ = crew.record(id, team_id * 100, team_id * 100 + 9)
  _ = crew.report(crew.add_pass("03-02", 5), [(team_id * 100, team_id * 100 + 4)])
  _ = crew.waive(id)
  for list in ["/products", "/requests"] {
    _ = crew.scientist.get("{list}?after={crew.scientist.get("{list}?limit=1").text_at("next")}")
  }

  Customer {
    people: [crew.scientist],
    staff: [crew.planner, crew.operator, admin()],
    staff_only: [
      "/accounts/*",
      "POST /teams",
      "PUT /products/:id/recording",
      "PUT /products/:id/clearance",
      "POST PUT DELETE /passes/*",
      "GET /passes/:pass_id/reports",
      "GET /resend-list",
    ],
  }
}

// This finds each route by itself, and fails if one team can see or change another's data.
test "each route keeps teams apart" {
  set_time_limit(5m)
  access_test.run(with_server, set_up_team, [:shared("GET /passes"), :shared("GET /passes/:id")])
}
