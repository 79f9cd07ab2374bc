import keys
import server/scenarios
import ./scene { add_scientist, add_team, request_body, test_keys, with_crew }

with scenarios
with Keys, keys.KeyChecks = test_keys()

const flyby: Str =
  `{"title":"Flyby","observations":[{"name":"Limb"},{"name":"Plume","usable_percent":80}]}`

test "a request has a product for each observation" {
  with_crew(crew => {
    made = crew.scientist.post("/requests", flyby)
    expect made.status() == 201 and made.int_at("team_id") == 1
    expect made.text_at("products.0.name") == "Limb"
    expect made.int_at("products.0.usable_percent") == 100
    expect made.int_at("products.1.usable_percent") == 80
    expect crew.planner.get("/requests/1").body == made.body
  })
}

test "only a scientist makes a request, and it needs an observation that could be usable" {
  with_crew(crew => {
    expect crew.planner.post("/requests", flyby).status() == 403
    for body in [
      `{"title":"Flyby","observations":[]}`,
      flyby.replace("80", "0"),
      flyby.replace("80", "101"),
    ] {
      expect crew.scientist.post("/requests", body).status() == 400
    }
  })
}

test "a request has up to 200 observations, and its title up to 200 characters" {
  with_crew(crew => {
    for (count, length, status) in [(200, 200, 201), (200, 201, 400), (201, 200, 400)] {
      body = request_body(count, title: "é".repeat(length))
      expect crew.scientist.post("/requests", body).status() == status
    }
  })
}

test "a scientist sees their team's requests, and no others" {
  with_crew(crew => {
    (teammate, rival) = (add_scientist("bo", 1), add_scientist("cy", add_team("Dust")))
    _ = crew.scientist.post("/requests", flyby)
    _ = rival.post("/requests", flyby)
    expect teammate.get("/requests/1").status() == 200 and rival.get("/requests/1").status() == 404
    expect rival.get("/requests").int_at("items.size") == 1
    expect rival.get("/requests?team_id=1").int_at("items.size") == 0
    expect crew.planner.get("/requests").int_at("items.size") == 2
    expect crew.planner.get("/requests?team_id=2").int_at("items.0.id") == 2
  })
}

test "a retry under the same key doesn't request twice, even if a reply is lost" {
  with_crew(crew => {
    retrying = crew.scientist.with_header("idempotency-key", "k")
    _ = simulate(only: [:lost_reply], () => retrying.post("/requests", flyby))
    expect retrying.post("/requests", flyby).status() == 201
    expect crew.scientist.get("/requests").int_at("items.size") == 1
  })
}

test "a request is open while anything is owed, and then filled if it's all usable" {
  with_crew(crew => {
    expect crew.scientist.post("/requests", flyby).text_at("status") == "open"
    _ = (crew.record(1, 0, 9), crew.record(2, 10, 19))
    pass_id = crew.add_pass("03-01", 100)
    _ = crew.report(pass_id, [(0, 16)])
    _ = crew.waive(2)
    expect crew.scientist.get("/requests/1").text_at("status") == "short"
    _ = crew.report(pass_id, [(17, 17)])
    expect crew.scientist.get("/requests/1").text_at("status") == "filled"
    _ = crew.withdraw_waiver(2)
    expect crew.scientist.get("/requests/1").text_at("status") == "open"
  })
}
