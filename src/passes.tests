import keys
import server/scenarios
import ./scene { test_keys, with_crew }

with scenarios
with Keys, keys.KeyChecks = test_keys()

const small_pass: Str = `{"starts_at":"2027-03-09T00:00:00Z","capacity":7}`

test "the planner schedules, moves and cancels passes, which are listed in order of time" {
  with_crew(crew => {
    (later, sooner) = (crew.add_pass("03-05", 100), crew.add_pass("03-02", 100))
    expect crew.scientist.get("/passes").int_at("items.0.id") == sooner

    expect crew.planner.put("/passes/{sooner}", small_pass).status() == 200
    expect crew.operator.get("/passes/{sooner}").int_at("capacity") == 7
    expect crew.operator.get("/passes").int_at("items.0.id") == later

    expect crew.planner.delete("/passes/{later}").status() == 204
    expect crew.planner.put("/passes/{later}", small_pass).status() == 404
    expect crew.planner.post("/passes", small_pass.replace(":7", ":-1")).status() == 400
  })
}

test "nobody else changes the schedule" {
  with_crew(crew => {
    id = crew.add_pass("03-05", 100)
    for other in [crew.scientist, crew.operator] {
      expect other.post("/passes", small_pass).status() == 403
      expect other.put("/passes/{id}", small_pass).status() == 403
      expect other.delete("/passes/{id}").status() == 403
    }
  })
}
