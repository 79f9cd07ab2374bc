import keys
import server/scenarios { anonymous }
import ./scene { add_team, admin, test_keys, with_server }

with scenarios
with Keys, keys.KeyChecks = test_keys()

test "only the admin adds a team, and each has a name of its own" {
  with_server(() => {
    expect add_team("Imaging") == 1
    expect admin().post("/teams", `{"name":"Imaging"}`).text_at("code") == "name_taken"
    expect admin().post("/teams", `{"name":" "}`).status() == 400
    expect anonymous().post("/teams", `{"name":"Dust"}`).status() == 401
  })
}
