// Helpers for tests that run the real server beside an empty database, on a simulated network and
// clock. That clock starts on 2027-03-01, just after 09:00 UTC.
import json
import keys { FakeKeys }
import sql
import tasks
import server/db { Schema }
import server/scenarios { Reply, TestClient, as_user }
import server/test_db
import ./access { Role }
import ./database
import ./main

const admin_token: Str = "the admin's token for tests"

// The test database accepts any client, so its password is empty.
pub fn test_keys() -> FakeKeys {
  FakeKeys.with_keys([("DATABASE_URL", "".bytes), ("ADMIN_TOKEN", admin_token.bytes)])
}

pub fn with_server(scene: fn()) { test_db.run(main.main, database.Migrations.steps, scene) }

// Sends them straight to the scene's database in one transaction, as another program might, and
// returns how many rows the last one wrote or found. A transaction can't sleep, so it passes
// `held_for` in round trips, which need a slow database.
pub fn execute_together(statements: [sql.Statement], held_for: Duration = 0s) -> Int {
  end = Clock.monotonic() + held_for
  with db.Pool = db.new_pool(), db.Db = test_db.of_scene() {
    db.transaction(tx => {
      var count = 0
      for statement in statements { count = tx.execute_and_count(statement) }
      while Clock.monotonic() < end { _ = tx.one<Int>("select 1") }
      count
    })
  }
}

pub fn execute(statement: sql.Statement) -> Int { execute_together([statement]) }

// Has the server divide its work as it would a large mission's, into a product or two at a time.
pub fn divide_work() {
  _ = execute("create or replace function runs_at_once() returns bigint language sql as 'select 2'")
}

// Makes both calls at once, in each order that the simulation tries.
pub fn race<T: Owned + Copy>(first: concurrent fn() -> T, second: concurrent fn() -> T) -> (T, T) {
  results =
    simulate(only: [], () => tasks.map_index(2, i => if i == 0 { first() } else { second() }))
  (results[0], results[1])
}

pub fn with_token(name: Str, token: Str) -> TestClient {
  as_user(name).with_header("authorization", "Bearer {token}")
}

pub fn admin() -> TestClient { with_token("admin", admin_token) }

pub fn add_team(name: Str) -> Int {
  admin().post("/teams", json.object().put("name", name).finish()).int_at("id")
}

fn add_account(name: Str, body: Str) -> TestClient {
  id = admin().post("/accounts", body).int_at("id")
  with_token(name, admin().post("/accounts/{id}/token", "").text_at("token"))
}

pub fn add_worker(name: Str, role: Role) -> TestClient {
  add_account(name, json.object().put("name", name).put("role", role).finish())
}

pub fn add_scientist(name: Str, team_id: Int) -> TestClient {
  body = json.object().put("name", name).put("role", Role.scientist).put("team_id", team_id)
  add_account(name, body.finish())
}

pub data Crew { scientist: TestClient, operator: TestClient, planner: TestClient }

pub fn add_crew() -> Crew {
  Crew {
    scientist: add_scientist("ann", add_team("Imaging")),
    operator: add_worker("otto", :operator),
    planner: add_worker("pat", :planner),
  }
}

// Starts the server with one person in each role. The scientist's team has the id 1.
pub fn with_crew(scene: fn(Crew)) { with_server(() => scene(add_crew())) }

// Makes a request for one observation, and returns its product's id.
pub fn request_product(scientist: TestClient, usable_percent: Int = 100) -> Int {
  body = `{"title":"Flyby","observations":[{"name":"Limb","usable_percent":PERCENT}]}`
  scientist.post("/requests", body.replace("PERCENT", "{usable_percent}")).int_at("products.0.id")
}

pub fn request_body(observation_count: Int, title: Str = "Flyby") -> Text {
  observations = List.filled(observation_count, Text(`{"name":"Limb"}`)).join(",")
  "\{\"title\":{json.quote(title)},\"observations\":[{observations}]}"
}

// Dates in tests are a month and a day, of 2027 unless they're given a year.
pub fn midnight_on(date: Str, year: Int = 2027) -> Text { "{year}-{date}T00:00:00Z" }

pub fn Crew.record(self, id: Int, first: Int, last: Int, overwrite_on: Str = "04-01") -> Reply {
  @record_until(id, first, last, midnight_on(overwrite_on))
}

// Its product stays aboard for longer than any test lasts.
pub fn Crew.record_for_long(self, id: Int, first: Int, last: Int) -> Reply {
  @record_until(id, first, last, "2099-02-01T00:00:00Z")
}

pub fn Crew.record_until(self, id: Int, first: Int, last: Int, overwrite_at: Str) -> Reply {
  body = json
    .object()
    .object("packets", json.object().put("first", first).put("last", last))
    .put("overwrite_at", overwrite_at)

  @planner.put("/products/{id}/recording", body.finish())
}

// The crew's team has made a request of each of those sizes, and nothing is recorded. Pass 1 is
// past, and pass 2 starts on 2099-01-01.
pub fn with_mission(request_sizes: [Int], capacity: Int, scene: fn(Crew)) {
  with_crew(crew => {
    for size in request_sizes {
      expect crew.scientist.post("/requests", request_body(size)).status() == 201
    }

    _ = (crew.add_pass("01-01", capacity), crew.add_pass("01-01", capacity, year: 2099))
    scene(crew)
  })
}

// Products 1 to 3 are requested, and the first is recorded as 100 to 199. Pass 1 is past, and pass
// 2 is the next.
pub fn with_three_products(scene: fn(Crew)) {
  with_mission([1, 1, 1], capacity: 1000, scene: crew => {
    _ = crew.record_for_long(1, 100, 199)
    scene(crew)
  })
}

// Product 1 is missing 180 to 199, and product 2, which is overwritten a month later, 270 to 299.
// Pass 1 is past. Passes 2 to 4 start on the first three days of 2099, with room for 25 each.
pub fn with_three_passes_ahead(scene: fn(Crew)) {
  with_mission([1, 1], capacity: 25, scene: crew => {
    _ = crew.record_until(1, 100, 199, "2099-02-01T00:00:00Z")
    _ = crew.record_until(2, 200, 299, "2099-03-01T00:00:00Z")
    _ = crew.report(1, [(100, 179), (200, 269)])
    for date in ["01-02", "01-03"] { _ = crew.add_pass(date, 25, year: 2099) }

    scene(crew)
  })
}

// Requests a product and records it.
pub fn Crew.add_product(self, first: Int, last: Int, overwrite_on: Str = "04-01") -> Int {
  @record(request_product(@scientist), first, last, overwrite_on).int_at("id")
}

pub fn Crew.status_of(self, id: Int) -> Text { @planner.get("/products/{id}").text_at("status") }

pub fn Crew.progress_of(self, id: Int) -> Text {
  @planner.get("/products/{id}").json_at("progress")
}

pub fn Crew.received(self, id: Int) -> Int {
  @planner.get("/products/{id}").int_at("progress.received")
}

pub fn Crew.awaited(self, id: Int) -> Int {
  @scientist.get("/products/{id}").int_at("progress.awaited")
}

// A team's requested and incomplete products, and its packets that are aboard and awaited.
pub data Debt { requested: Int = 0, incomplete: Int = 0, aboard: Int = 0, awaited: Int = 0 }

pub fn Crew.owed(self) -> Debt {
  reply = @scientist.get("/owed")
  Debt {
    requested: reply.int_at("items.0.requested_products"),
    incomplete: reply.int_at("items.0.incomplete_products"),
    aboard: reply.int_at("items.0.packets_aboard"),
    awaited: reply.int_at("items.0.packets_awaited"),
  }
}

pub fn pass_body(starts_at: Str, capacity: Int) -> Text {
  json.object().put("starts_at", starts_at).put("capacity", capacity).finish()
}

pub fn Crew.post_pass(self, starts_at: Str, capacity: Int) -> Reply {
  @planner.post("/passes", pass_body(starts_at, capacity))
}

pub fn Crew.add_pass(self, on_date: Str, capacity: Int, year: Int = 2027) -> Int {
  @post_pass(midnight_on(on_date, year), capacity).int_at("id")
}

pub fn Crew.move_pass(self, id: Int, on_date: Str, capacity: Int, year: Int = 2027) -> Reply {
  @planner.put("/passes/{id}", pass_body(midnight_on(on_date, year), capacity))
}

fn runs_json(runs: [(Int, Int)]) -> Text {
  items = runs.map(((first, last)) => json.object().put("first", first).put("last", last).finish())
  "[{items.join(",")}]"
}

pub fn Crew.report(self, pass_id: Int, good: [(Int, Int)], damaged: [(Int, Int)] = []) -> Reply {
  body = "\{\"good\":{runs_json(good)},\"damaged\":{runs_json(damaged)}}"
  @operator.post("/passes/{pass_id}/reports", body)
}

pub fn Crew.withdraw_report(self, id: Int) -> Reply {
  @operator.put("/reports/{id}/withdrawal", "")
}

pub fn Crew.waive(self, id: Int) -> Reply { @scientist.put("/products/{id}/waiver", "") }

pub fn Crew.withdraw_waiver(self, id: Int) -> Reply { @scientist.delete("/products/{id}/waiver") }

pub fn Crew.clear(self, id: Int) -> Reply { @planner.put("/products/{id}/clearance", "") }

pub fn Crew.hand_over(self, request_id: Int, team_id: Int) -> Reply {
  @planner.put("/requests/{request_id}/team", json.object().put("team_id", team_id).finish())
}

pub fn Crew.uplink(self, pass_id: Int) -> Reply { @operator.put("/passes/{pass_id}/uplink", "") }

pub fn Crew.close(self, pass_id: Int) -> Reply { @operator.put("/passes/{pass_id}/closure", "") }

pub fn ids_in(page: Reply) -> List<Int> {
  json.parse(page.body).at("items").items().map(item => item.at("id").int())
}

// The runs in one part of a resend list or an uplink, in its order.
fn runs_in(list: Reply, part: Str) -> List<(Int, Int)> {
  body = json.parse(list.body)
  var runs = List<(Int, Int)>()
  for item in body.at(part).items() {
    for run in item.at("packets").items() {
      runs.push((run.at("first").int(), run.at("last").int()))
    }
  }

  runs
}

// Its items, and then its repeats.
pub fn parts_of(list: Reply) -> (List<(Int, Int)>, List<(Int, Int)>) {
  (runs_in(list, "items"), runs_in(list, "repeats"))
}

pub fn Crew.resend_list(self) -> Reply { @planner.get("/resend-list") }

pub fn Crew.resend_runs(self) -> List<(Int, Int)> { runs_in(@resend_list(), "items") }
