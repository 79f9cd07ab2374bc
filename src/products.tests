import keys
import tasks
import server/scenarios { move_clock, day }
import ./scene {
  add_scientist, add_team, parts_of, request_product, test_keys, with_crew, with_mission,
}

with scenarios
with Keys, keys.KeyChecks = test_keys()

test "the planner says which packets a product has, and can correct that" {
  with_crew(crew => {
    id = request_product(crew.scientist)
    expect crew.status_of(id) == "requested"
    expect crew.record(id, 10, 19).json_at("progress")
      == `{"total":10,"received":0,"missing":10,"damaged":0,"awaited":0}`
    expect crew.record(id, 15, 34).json_at("packets") == `{"first":15,"last":34}`
    expect crew.progress_of(id) == `{"total":20,"received":0,"missing":20,"damaged":0,"awaited":0}`
    expect crew.status_of(id) == "incomplete"
  })
}

test "a recording is refused from anyone else, or with packets that can't be" {
  with_crew(crew => {
    id = request_product(crew.scientist)
    body = `{"packets":{"first":1,"last":2},"overwrite_at":"2027-04-01T00:00:00Z"}`
    for other in [crew.scientist, crew.operator] {
      expect other.put("/products/{id}/recording", body).status() == 403
    }

    for (first, last) in [(5, 4), (-1, 4), (0, 1_000_000), (1 << 48, 1 << 48)] {
      expect crew.record(id, first, last).status() == 400
    }

    expect crew.record(id + 1, 1, 2).status() == 404
    expect crew.record(id, 1, 1_000_000).status() == 200
  })
}

test "a packet belongs to one product, even if two are recorded at once" {
  with_crew(crew => {
    ids = [request_product(crew.scientist), request_product(crew.scientist)]
    replies = tasks.map_index(2, i => crew.record(ids[i], i * 10, i * 10 + 10))
    expect replies.count(reply => reply.status() == 200) == 1
    expect replies.count(reply => reply.contains("packets_taken")) == 1
  })
}

test "a cleared product keeps mistyped packets, and their real product can have the rest" {
  with_mission([1, 1], capacity: 500, scene: crew => {
    _ = (crew.report(1, [(1000, 1099)]), crew.record_for_long(1, 1000, 1099), crew.clear(1))
    correction = crew.record_for_long(1, 2000, 2099)
    expect correction.status() == 409 and correction.text_at("code") == "cleared"
    whole = crew.record_for_long(2, 1000, 1499)
    expect whole.status() == 409 and whole.text_at("code") == "packets_taken"

    rest = crew.record_for_long(2, 1100, 1499)
    expect rest.status() == 200 and rest.int_at("progress.total") == 400
    expect rest.int_at("progress.missing") == 400
    expect parts_of(crew.resend_list()) == ([(1100, 1499)], [])
  })
}

test "an incomplete product shows as overwritten once its time has come" {
  with_crew(crew => {
    id = crew.add_product(0, 9, overwrite_on: "03-02")
    move_clock(day)
    expect crew.status_of(id) == "overwritten"
  })
}

test "a scientist sees only their own team's products" {
  with_crew(crew => {
    id = crew.add_product(0, 9)
    rival = add_scientist("cy", add_team("Dust"))
    _ = request_product(rival)
    expect rival.get("/products/{id}").status() == 404
    expect rival.get("/products").int_at("items.size") == 1
    expect crew.operator.get("/products").int_at("items.size") == 2
    expect crew.planner.get("/products?team_id=2").int_at("items.0.id") == id + 1
  })
}
