import keys
import server/scenarios
import ./scene { ids_in, midnight_on, pass_body, test_keys, with_crew, with_mission }

with scenarios
with Keys, keys.KeyChecks = test_keys()

test "the planner schedules, moves and cancels passes, which are listed in order of time" {
  with_crew(crew => {
    (later, sooner) = (crew.add_pass("03-05", 100), crew.add_pass("03-02", 100))
    expect crew.scientist.get("/passes").int_at("items.0.id") == sooner

    expect crew.move_pass(sooner, "03-09", 7).status() == 200
    expect crew.operator.get("/passes/{sooner}").int_at("capacity") == 7
    expect crew.operator.get("/passes").int_at("items.0.id") == later

    expect crew.planner.delete("/passes/{later}").status() == 204
    expect crew.move_pass(later, "03-09", 7).status() == 404
    expect crew.post_pass(midnight_on("03-09"), -1).status() == 400
  })
}

test "a pass has room for up to 1,000,000 packets" {
  with_crew(crew => {
    expect crew.post_pass(midnight_on("03-09"), 1_000_000).status() == 201
    expect crew.post_pass(midnight_on("03-09"), 1_000_001).status() == 400
  })
}

test "pages of passes go by time and then by id, and the last has no `next`" {
  with_mission([1, 1], capacity: 500, scene: crew => {
    for year in [2099, 2098, 2099] { _ = crew.add_pass("01-01", 500, year) }
    first = crew.planner.get("/passes?limit=2")
    second = crew.planner.get("/passes?limit=2&after={first.text_at("next")}")
    third = crew.planner.get("/passes?limit=2&after={second.text_at("next")}")
    expect ids_in(first) == [1, 4] and ids_in(second) == [2, 3] and ids_in(third) == [5]
    expect not third.contains(`"next"`)
  })
}

test "nobody else changes the schedule" {
  with_crew(crew => {
    (id, body) = (crew.add_pass("03-05", 100), pass_body(midnight_on("03-09"), 7))
    for other in [crew.scientist, crew.operator] {
      expect other.post("/passes", body).status() == 403
      expect other.put("/passes/{id}", body).status() == 403
      expect other.delete("/passes/{id}").status() == 403
    }
  })
}
