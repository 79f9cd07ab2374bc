import keys
import server/scenarios { anonymous }
import ./scene { add_scientist, add_team, add_worker, admin, test_keys, with_server }

with scenarios
with Keys, keys.KeyChecks = test_keys()

test "only the admin adds a team, and each has a name of its own" {
  with_server(() => {
    expect add_team("Imaging") == 1
    expect admin().post("/teams", `{"name":"Imaging"}`).text_at("code") == "name_taken"
    expect admin().post("/teams", `{"name":" "}`).status() == 400
    expect anonymous().post("/teams", `{"name":"Dust"}`).status() == 401
  })
}

test "a scientist sees their own team, and the planner sees them all" {
  with_server(() => {
    _ = add_team("Imaging")
    ann = add_scientist("ann", add_team("Dust"))
    expect ann.get("/teams").json_at("items") == `[{"id":2,"name":"Dust"}]`
    expect add_worker("pat", :planner).get("/teams").int_at("items.size") == 2
  })
}
