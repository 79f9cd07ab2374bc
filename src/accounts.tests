import keys
import server/scenarios { anonymous }
import ./scene { add_scientist, add_team, add_worker, admin, test_keys, with_server, with_token }

with scenarios
with Keys, keys.KeyChecks = test_keys()

test "only the admin hands out tokens, and one that's replaced or revoked stops working" {
  with_server(() => {
    planner = add_worker("pat", :planner)
    expect planner.get("/teams").status() == 200 and anonymous().get("/teams").status() == 401
    expect planner.post("/accounts/2/token", "").status() == 403

    renewed = with_token("pat", admin().post("/accounts/2/token", "").text_at("token"))
    expect planner.get("/teams").status() == 401 and renewed.get("/teams").status() == 200
    expect admin().delete("/accounts/2/token").status() == 204
    expect renewed.get("/teams").status() == 401
    expect admin().post("/accounts/1/token", "").status() == 404
  })
}

test "a scientist has a team, and nobody else does" {
  with_server(() => {
    _ = add_scientist("ann", add_team("Imaging"))
    for body in [
      `{"name":"bo","role":"scientist"}`,
      `{"name":"bo","role":"scientist","team_id":2}`,
      `{"name":"bo","role":"planner","team_id":1}`,
      `{"name":"bo","role":"admin"}`,
    ] {
      expect admin().post("/accounts", body).status() == 400
    }

    expect admin().get("/accounts").json_at("items")
      == `[{"id":2,"name":"ann","role":"scientist","team_id":1}]`
  })
}
