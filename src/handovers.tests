// Handing a request to another team.
import json
import keys
import sql
import tasks
import server/scenarios { Reply, TestClient, becomes_true, kill, start, wait }
import server/test_db
import ./database
import ./main
import ./scene {
  Crew, Debt, add_crew, add_scientist, add_team, admin, ids_in, parts_of, race, request_body,
  test_keys, with_mission,
}

with scenarios
with Keys, keys.KeyChecks = test_keys()

// Both requests are team 1's. In request 1, product 1 is missing 180 to 199, product 2 is complete,
// and product 3 isn't recorded. In request 2, product 4 is missing 300 to 309. Pass 1 is past, and
// pass 2 has room for 25. The second crew is the first, but with team 2's scientist.
fn with_two_teams(scene: fn(Crew, Crew)) {
  with_mission([3, 1], capacity: 25, scene: crew => {
    heirs = Crew { ..crew, scientist: add_scientist("cy", add_team("Dust")) }
    _ = crew.record_until(1, 100, 199, "2099-02-01T00:00:00Z")
    _ = crew.record_until(2, 200, 299, "2099-03-01T00:00:00Z")
    _ = crew.record_until(4, 300, 309, "2099-04-01T00:00:00Z")
    _ = crew.report(1, [(100, 179), (200, 299)])
    scene(crew, heirs)
  })
}

fn ids_at(client: TestClient, path: Str) -> List<Int> { ids_in(client.get(path)) }

// The team of a request, and then of each of its products.
fn teams_in(request: Reply) -> List<Int> {
  products = json.parse(request.body).at("products").items().map(each => each.at("team_id").int())
  [request.int_at("team_id")] + products
}

test "a request and its products go to the new team, and the old one no longer sees them" {
  with_two_teams((crew, heirs) => {
    before = crew.planner.get("/requests/1")
    after = crew.hand_over(1, 2)
    expect after.status() == 200 and teams_in(after) == [2, 2, 2, 2]
    expect after.text_at("status") == "open" and after.int_at("products.0.progress.received") == 80
    expect after.body == before.body.replace(`"team_id":1`, `"team_id":2`)

    for is_restarted in [false, true] {
      if is_restarted {
        kill()
        start([])
      }

      expect heirs.scientist.get("/requests/1").body == after.body
      expect ids_at(heirs.scientist, "/requests") == [1]
      expect ids_at(heirs.scientist, "/products") == [1, 2, 3]
      expect ids_at(crew.scientist, "/requests") == [2]
        and ids_at(crew.scientist, "/products") == [4]
      for path in ["/requests/1", "/products/1"] { expect crew.scientist.get(path).status() == 404 }
      expect ids_at(crew.planner, "/products?team_id=2") == [1, 2, 3]
      expect ids_at(crew.planner, "/requests?team_id=2") == [1]
    }
  })
}

test "what's owed and awaited goes with the request, and an uplink stays as it was" {
  with_two_teams((crew, heirs) => {
    uplink = crew.uplink(2)
    expect parts_of(uplink) == ([(180, 199), (300, 304)], [])
    expect crew.hand_over(1, 2).int_at("products.0.progress.awaited") == 20
    expect crew.owed() == Debt { incomplete: 1, aboard: 10, awaited: 5 }
    expect heirs.owed() == Debt { requested: 1, incomplete: 1, aboard: 20, awaited: 20 }
    expect crew.planner.get("/passes/2/uplink").body == uplink.body

    refusal = crew.resend_list()
    expect refusal.status() == 404 and refusal.text_at("code") == "no_next_pass"
    expect refusal.text_at("error") == "No pass is waiting for an uplink."
  })
}

test "the resend list stays as it was, and only the new team may waive" {
  with_two_teams((crew, heirs) => {
    list = crew.resend_list()
    _ = crew.hand_over(1, 2)
    expect crew.resend_list().body == list.body and crew.resend_runs() == [(180, 199), (300, 304)]
    expect crew.waive(1).status() == 404 and heirs.waive(1).text_at("erasure") == "ready"
    expect crew.withdraw_waiver(1).status() == 404 and crew.clear(1).text_at("erasure") == "cleared"
  })
}

test "a cleared product is handed over too, again changes nothing, and back is as before" {
  with_two_teams((crew, _) => {
    _ = crew.clear(2)
    (products, owed) = (crew.planner.get("/products").body, crew.planner.get("/owed").body)
    first = crew.hand_over(1, 2)
    expect first.int_at("products.1.team_id") == 2
    expect first.text_at("products.1.erasure") == "cleared"

    rows = test_db.read_rows()
    again = crew.hand_over(1, 2)
    expect again.status() == 200 and again.body == first.body and test_db.read_rows() == rows

    expect teams_in(crew.hand_over(1, add_team("Fields"))) == [3, 3, 3, 3]
    _ = crew.hand_over(1, 1)
    expect crew.planner.get("/products").body == products
    expect crew.planner.get("/owed?limit=2").json_at("items") == json.parse(owed).at("items").json()
  })
}

test "only the planner hands over, a request that exists, to a team that exists" {
  with_two_teams((crew, heirs) => {
    rows = test_db.read_rows()
    for other in [crew.scientist, heirs.scientist, crew.operator, admin()] {
      expect other.put("/requests/1/team", `{"team_id":2}`).status() == 403
    }

    expect crew.hand_over(999, 2).status() == 404
    for team_id in [999, 0, -1, Int.max_value()] {
      refusal = crew.hand_over(1, team_id)
      expect refusal.status() == 400 and refusal.text_at("error") == "There's no such team."
    }

    for body in [`{}`, `{"team_id":null}`] {
      expect crew.planner.put("/requests/1/team", body).status() == 400
    }

    expect teams_in(crew.planner.get("/requests/1")) == [1, 1, 1, 1] and test_db.read_rows() == rows
  })
}

test "a write that's repeated under its key after a handover isn't done again" {
  with_two_teams((crew, _) => {
    keyed = Crew {
      ..crew,
      scientist: crew.scientist.with_header("idempotency-key", "k"),
      planner: crew.planner.with_header("idempotency-key", "k"),
    }

    made = keyed.scientist.post("/requests", request_body(3))
    handed = keyed.hand_over(3, 2)
    _ = (crew.record(5, 400, 409), crew.hand_over(3, add_team("Fields")))

    expect keyed.scientist.post("/requests", request_body(3)).body == made.body
    expect keyed.hand_over(3, 2).body == handed.body
    expect ids_at(crew.scientist, "/requests") == [1, 2]
    expect ids_at(crew.planner, "/requests?team_id=3") == [3]
  })
}

// ## Waivers

const ann_id = 2
const cy_id = 5

test "a waiver goes with its product, but doesn't let it be cleared until the new team waives too" {
  with_two_teams((crew, heirs) => {
    _ = (crew.waive(1), crew.waive(3))
    list = crew.resend_list()
    handed = crew.hand_over(1, 2)
    expect handed.text_at("status") == "short" and handed.text_at("products.0.status") == "waived"
    expect handed.int_at("products.0.waived_by") == ann_id
    expect crew.resend_list().body == list.body and heirs.owed() == Debt {}

    _ = crew.record(3, 400, 409)
    expect ids_at(crew.planner, "/products?erasure=ready") == [2]
    expect ids_at(crew.planner, "/products?is_owed=false&erasure=blocked") == [1, 3]
    for id in [1, 3] {
      refusal = crew.clear(id)
      expect refusal.status() == 409 and refusal.text_at("code") == "still_owed"
      expect heirs.waive(id).int_at("waived_by") == cy_id
      expect crew.clear(id).text_at("erasure") == "cleared"
    }
  })
}

test "the new team can withdraw the old team's waiver, and have the rest fetched" {
  with_two_teams((crew, heirs) => {
    _ = (crew.waive(1), crew.hand_over(1, 2))
    expect crew.withdraw_waiver(1).status() == 404
    expect heirs.withdraw_waiver(1).text_at("status") == "incomplete"
    expect crew.resend_runs() == [(180, 199), (300, 304)]
    expect heirs.owed() == Debt { requested: 1, incomplete: 1, aboard: 20 }
  })
}

test "a waiver counts again once its request is handed back, unless it was replaced" {
  with_two_teams((crew, heirs) => {
    before = crew.waive(1)
    _ = (crew.hand_over(1, 2), crew.hand_over(1, 1))
    expect crew.scientist.get("/products/1").body == before.body

    _ = (crew.hand_over(1, 2), heirs.waive(1), crew.hand_over(1, 1))
    expect crew.clear(1).text_at("code") == "still_owed"
  })
}

test "a product that was cleared under a waiver keeps both, whoever has it" {
  with_two_teams((crew, heirs) => {
    _ = crew.waive(1)
    before = crew.clear(1)
    _ = crew.hand_over(1, 2)
    expect heirs.waive(1).text_at("code") == "cleared"
    expect heirs.withdraw_waiver(1).text_at("code") == "cleared"
    expect crew.clear(1).body == before.body.replace(`"team_id":1`, `"team_id":2`)
  })
}

// Team 1's request has three products, which an older build saved as owed, waived and cleared.
const old_rows: Sql = """
  insert into team (name) values ('Dust');
  insert into account (name, role, team_id) values ('cy', 'scientist', 1);
  insert into request (team_id, requested_by, title) values (1, 2, 'Flyby');
  insert into product (request_id, team_id, name, usable_percent, first_packet, last_packet,
    overwrite_at, missing, unheard, missing_count, unheard_count, waived_by, is_cleared)
  select 1, 1, 'Limb', 100, n, n, '2099-02-01', array[n, n], array[n, n], 1, 1,
    case when n > 1 then 2 end, n > 2
  from generate_series(1, 3) as n
  """

test "an older build's request can be handed over, and its waivers are its first team's" {
  before_handovers = database.Migrations.steps[..33]
  test_db.run(main.main, before_handovers, inserts: [old_rows], scene: () => {
    crew = add_crew()
    expect ids_at(crew.planner, "/products?erasure=ready") == [2]
    expect teams_in(crew.hand_over(1, 2)) == [2, 2, 2, 2]
    expect ids_at(crew.scientist, "/products?erasure=blocked") == [1, 2]
    expect ids_at(crew.scientist, "/products?erasure=cleared") == [3]
    expect crew.clear(2).status() == 409

    _ = crew.hand_over(1, 1)
    expect crew.clear(2).status() == 200
  })
}

// ## Races and failures

test "a handover and a report that are sent at once both count" {
  with_two_teams((crew, heirs) => {
    (handover, report) = race(() => crew.hand_over(1, 2), () => crew.report(1, [(180, 199)]))
    product = heirs.scientist.get("/products/1")
    expect handover.status() == 200 and report.status() == 201
    expect product.text_at("status") == "complete" and product.int_at("team_id") == 2
  })
}

test "two handovers at once leave a request whole, and no reader sees it split" {
  with_two_teams((crew, _) => {
    _ = add_team("Fields")
    seen = simulate(only: [], () => tasks.map_index(3, i => {
      teams_in(if i < 2 { crew.hand_over(1, 2 + i) } else { crew.planner.get("/requests/1") })
    }))

    expect seen[0] == [2, 2, 2, 2] and seen[1] == [3, 3, 3, 3]
    expect seen[2] == List.filled(4, seen[2][0])
    expect seen[..2].has(teams_in(crew.planner.get("/requests/1")))
  })
}

test "when the old team's waiver races a handover, it comes first or is refused" {
  with_two_teams((crew, _) => {
    (handover, waiver) = race(() => crew.hand_over(1, 2), () => crew.waive(1))
    found = (waiver.status(), handover.text_at("products.0.status"))
    expect found == (200, "waived") or found == (404, "incomplete")
    expect crew.planner.get("/requests/1").body == handover.body
    expect crew.clear(1).text_at("code") == "still_owed"
  })
}

test "when a waived product's clearance races a handover, it comes first or is refused" {
  with_two_teams((crew, _) => {
    _ = crew.waive(1)
    (handover, clearance) = race(() => crew.hand_over(1, 2), () => crew.clear(1))
    found = (clearance.status(), handover.text_at("products.0.erasure"))
    expect found == (200, "cleared") or found == (409, "blocked")
    expect crew.planner.get("/requests/1").body == handover.body
  })
}

test "whatever fails, a request is handed over whole or not at all" {
  set_time_limit(5m)
  with_two_teams((crew, _) => {
    before = crew.planner.get("/requests/1").body
    reply = simulate(() => crew.hand_over(1, 2))
    expect becomes_true(2m, () => crew.planner.get("/passes").end is :status(200))
    wait(2m)

    (found, handed) =
      (crew.planner.get("/requests/1").body, before.replace(`"team_id":1`, `"team_id":2`))
    expect found == handed or (found == before and reply.end is not :status(200))
    expect crew.hand_over(1, 2).body == handed
  })
}
