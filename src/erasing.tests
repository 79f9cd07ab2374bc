import keys
import server/scenarios { day, move_clock }
import ./scene {
  Crew, add_scientist, add_team, execute, race, request_product, test_keys, with_crew,
}

with scenarios
with Keys, keys.KeyChecks = test_keys()

fn Crew.count_in(self, erasure: Str) -> Int {
  @planner.get("/products?erasure={erasure}").int_at("items.size")
}

test "a product that's usable, or even overwritten, isn't cleared until it's complete" {
  with_crew(crew => {
    (id, pass_id) = (request_product(crew.scientist, 50), crew.add_pass("03-01", 100))
    expect crew.clear(id).text_at("code") == "not_recorded"

    _ = crew.record(id, 0, 9, overwrite_on: "03-02")
    _ = crew.report(pass_id, [(0, 8)], damaged: [(9, 9)])
    move_clock(day)
    expect crew.clear(id).text_at("code") == "still_owed" and crew.count_in("ready") == 0

    _ = crew.report(pass_id, [(9, 9)])
    expect crew.count_in("ready") == 1
    expect crew.scientist.put("/products/{id}/clearance", "").status() == 403
    expect crew.clear(id).text_at("erasure") == "cleared" and crew.clear(id).status() == 200
    expect crew.count_in("ready") == 0 and crew.count_in("cleared") == 1
    expect crew.record(id, 0, 19).text_at("code") == "cleared"
  })
}

test "only the team that owns a product waives it" {
  with_crew(crew => {
    id = crew.add_product(0, 9)
    (teammate, rival) = (add_scientist("bo", 1), add_scientist("cy", add_team("Dust")))
    expect rival.put("/products/{id}/waiver", "").status() == 404
    expect crew.planner.put("/products/{id}/waiver", "").status() == 403
    expect teammate.put("/products/{id}/waiver", "").text_at("erasure") == "ready"
    expect rival.delete("/products/{id}/waiver").status() == 404
    expect crew.status_of(id) == "waived" and crew.clear(id).status() == 200
  })
}

test "a waiver names the scientist who gave it, until it's withdrawn" {
  with_crew(crew => {
    (id, teammate) = (crew.add_product(0, 9), add_scientist("bo", 1))
    (ann_id, bo_id) = (2, 5)
    expect crew.waive(id).int_at("waived_by") == ann_id
    expect teammate.put("/products/{id}/waiver", "").int_at("waived_by") == ann_id

    _ = crew.withdraw_waiver(id)
    expect teammate.put("/products/{id}/waiver", "").int_at("waived_by") == bo_id
  })
}

test "a waiver can be withdrawn until the product is cleared, and late packets still count" {
  with_crew(crew => {
    id = crew.add_product(0, 9)
    _ = crew.waive(id)
    expect crew.withdraw_waiver(id).text_at("erasure") == "blocked"
    expect crew.clear(id).status() == 409

    _ = crew.waive(id)
    _ = crew.clear(id)
    expect crew.withdraw_waiver(id).text_at("code") == "cleared"
    _ = crew.report(crew.add_pass("03-01", 100), [(0, 9)])
    expect crew.status_of(id) == "complete"
  })
}

test "a waiver can't be moved to other packets than those that its owner saw" {
  with_crew(crew => {
    id = crew.add_product(0, 9)
    _ = crew.waive(id)
    expect crew.record(id, 0, 99).text_at("code") == "waived"
    expect crew.record(id, 0, 9, overwrite_on: "05-01").status() == 200
  })
}

test "an observation that's waived before it's made can be erased as soon as it's recorded" {
  with_crew(crew => {
    id = request_product(crew.scientist)
    expect crew.waive(id).text_at("erasure") == "blocked"
    expect crew.record(id, 0, 9).text_at("erasure") == "ready"
  })
}

test "when a clearance races the waiver's withdrawal, exactly one of them happens" {
  with_crew(crew => {
    id = crew.add_product(0, 9)
    _ = crew.waive(id)
    (clearance, withdrawal) = race(() => crew.clear(id), () => crew.withdraw_waiver(id))
    statuses = [clearance.status(), withdrawal.status()]
    erasure = crew.planner.get("/products/{id}").text_at("erasure")
    expect (statuses == [200, 409] and erasure == "cleared")
      or (statuses == [409, 200] and erasure == "blocked")
  })
}

test "the database itself refuses an early clearance, or a waiver from outside the team" {
  with_crew(crew => {
    _ = (crew.add_product(0, 9), add_scientist("cy", add_team("Dust")))
    expect execute("update product set is_cleared = true") fails _

    // Account 4 is the planner, and 5 is on team 2.
    for (id, team_id) in [(4, 1), (5, 1), (5, 2)] {
      expect execute("update product set waived_by = {id}, waiver_team_id = {team_id}") fails _
    }

    expect execute("update product set waived_by = 2") fails _
    expect execute("update product set waived_by = 2, waiver_team_id = 1, is_cleared = true") == 1
  })
}
