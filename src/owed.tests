import keys
import server/scenarios { day, move_clock }
import ./scene { add_scientist, add_team, request_product, test_keys, with_crew }

with scenarios
with Keys, keys.KeyChecks = test_keys()

test "a team is owed what's neither complete nor waived, even once it's overwritten" {
  with_crew(crew => {
    _ = request_product(crew.scientist)
    _ = crew.add_product(0, 9)
    _ = crew.add_product(10, 19, overwrite_on: "03-20")
    _ = crew.add_product(20, 29, overwrite_on: "03-02")
    _ = crew.waive(crew.add_product(30, 39, overwrite_on: "03-10"))
    _ = crew.report(crew.add_pass("03-01", 100), [(0, 12), (20, 25)])
    move_clock(day)

    owed = crew.planner.get("/owed")
    for status in ["requested", "incomplete", "overwritten"] {
      expect owed.int_at("items.0.{status}_products") == 1
    }

    expect owed.int_at("items.0.packets_aboard") == 7
    expect owed.int_at("items.0.packets_overwritten") == 4
    expect owed.text_at("items.0.next_overwrite_at") == "2027-03-20T00:00:00.000Z"
    expect crew.planner.get("/products?is_owed=true&team_id=1").int_at("items.size") == 3
  })
}

test "a team that's owed nothing is still listed, and a scientist sees only their own" {
  with_crew(crew => {
    _ = request_product(crew.scientist)
    rival = add_scientist("cy", add_team("Dust"))
    expect crew.planner.get("/owed").int_at("items.size") == 2

    theirs = rival.get("/owed")
    expect theirs.int_at("items.size") == 1 and theirs.text_at("items.0.team_name") == "Dust"
    expect theirs.int_at("items.0.requested_products") == 0
  })
}
