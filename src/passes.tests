import keys
import server/scenarios
import ./scene { midnight_on, pass_body, test_keys, with_crew }

with scenarios
with Keys, keys.KeyChecks = test_keys()

test "the planner schedules, moves and cancels passes, which are listed in order of time" {
  with_crew(crew => {
    (later, sooner) = (crew.add_pass("03-05", 100), crew.add_pass("03-02", 100))
    expect crew.scientist.get("/passes").int_at("items.0.id") == sooner

    expect crew.move_pass(sooner, "03-09", 7).status() == 200
    expect crew.operator.get("/passes/{sooner}").int_at("capacity") == 7
    expect crew.operator.get("/passes").int_at("items.0.id") == later

    expect crew.planner.delete("/passes/{later}").status() == 204
    expect crew.move_pass(later, "03-09", 7).status() == 404
    expect crew.post_pass(midnight_on("03-09"), -1).status() == 400
  })
}

test "nobody else changes the schedule" {
  with_crew(crew => {
    (id, body) = (crew.add_pass("03-05", 100), pass_body(midnight_on("03-09"), 7))
    for other in [crew.scientist, crew.operator] {
      expect other.post("/passes", body).status() == 403
      expect other.put("/passes/{id}", body).status() == 403
      expect other.delete("/passes/{id}").status() == 403
    }
  })
}
