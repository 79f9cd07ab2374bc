// Tests of the whole service, against the plain model in model.tests.
import json { Json }
import keys
import random
import server/scenarios { Reply, TestClient, day, move_clock }
import ./model { Action, Model, Outcome, Owed, ShownProduct, ShownRequest, Stretch, march }
import ./scene { Crew, add_scientist, add_team, divide_work, test_keys, with_crew }

with scenarios
with Keys, keys.KeyChecks = test_keys()

// The scientists are in the order of `model.scientists`.
data World { crew: Crew, scientists: List<TestClient> }

data Observation is Json { name: Text, usable_percent: Int }

fn with_world(scene: fn(World)) {
  with_crew(crew => {
    scientists = [crew.scientist, add_scientist("bo", 1), add_scientist("cy", add_team("Dust"))]
    for request in model.requests {
      observations = request.usable_percents.map(percent => Observation {
        name: "Limb",
        usable_percent: percent,
      })

      body = json.object().put("title", "Flyby").put("observations", observations).finish()
      scientist = scientists[if request.team_id == 1 { 0 } else { 2 }]
      expect scientist.post("/requests", body).int_at("id") == request.id
    }

    scene(World { crew, scientists: copy scientists })
  })
}

fn ends(stretches: [Stretch]) -> List<(Int, Int)> {
  stretches.map(stretch => (Int(stretch.first), stretch.last()))
}

// Two runs that overlap, with `count` packets between them.
fn stray_runs(count: Int?) -> List<(Int, Int)> {
  last = 1000 + (count else return []) - 1
  [(1000, 700_000), (300_000, last)]
}

fn World.apply(self, action: Action) -> Outcome {
  crew = @crew
  reply = match action {
    :record(id, packets, on) =>
      crew.record(id, packets.first, packets.last(), "03-{on.zero_pad(2)}")
    :report(pass_id, good, damaged, strays) =>
      crew.report(pass_id, ends(good) + stray_runs(strays), damaged: ends(damaged))
    :withdraw_report(id) => crew.withdraw_report(id)
    :waive(who, id) => @scientists[who].put("/products/{id}/waiver", "")
    :withdraw_waiver(who, id) => @scientists[who].delete("/products/{id}/waiver")
    :clear(id) => crew.clear(id)
    :hand_over(id, team_id) => crew.hand_over(id, team_id)
    :add_pass(on, capacity) => crew.post_pass(march(on), capacity)
    :move_pass(id, on, capacity) => crew.move_pass(id, "03-{on.zero_pad(2)}", capacity)
    :cancel_pass(id) => crew.planner.delete("/passes/{id}")
    :uplink(id) => crew.uplink(id)
    :close(id) => crew.close(id)
    :next_day => {
      move_clock(day)
      return :done
    }
  }

  if reply.status() == 404 { return :not_found }
  if reply.status() == 400 { return :bad_request }
  if reply.status() == 409 and action is :withdraw_report(_) {
    expect reply.text_at("code") == "cleared"
    [id] = reply.text_at("error").words().filter_map(word => word.to_int()) else panic("no one id")
    return :would_lose(id)
  }

  if reply.status() == 409 { return :refused(reply.text_at("code")) }
  if action is :report(_, _, _, _) {
    expect reply.status() == 201
    return :counted(json.decode<model.Counts>(reply.body))
  }

  expect reply.status() == match action {
    :add_pass(_, _) => 201
    :cancel_pass(_) => 204
    else => 200
  }

  if action is :uplink(_) {
    return :uplinked(read_resend_list(reply) else panic("no list"))
  }

  :done
}

fn items<T: Json + Owned>(reply: Reply) -> List<T> { json.decode<List<T>>(reply.json_at("items")) }

// `client` should see all that there is of these teams, and nothing of the others.
fn expect_view(client: TestClient, teams: [Int], expected: Model) {
  expect items<ShownProduct>(client.get("/products"))
    == expected.shown_products().filter(product => teams.has(product.team_id))
  expect items<ShownRequest>(client.get("/requests"))
    == expected.shown_requests().filter(request => teams.has(request.team_id))
  expect items<Owed>(client.get("/owed")) == teams.map(team_id => expected.owed(team_id))
}

fn read_part(reply: Reply, part: Str) -> List<(Int, Int)> {
  var packets = List<(Int, Int)>()
  for item in json.parse(reply.body).at(part).items() {
    before = packets.size
    for run in item.at("packets").decode<List<model.Ends>>() {
      for packet in run.first..=run.last { packets.push((item.at("product_id").int(), packet)) }
    }

    expect item.at("packet_count").int() == packets.size - before > 0
  }

  packets
}

fn read_resend_list(reply: Reply) -> model.ResendList? {
  if reply.status() == 404 { return none }
  (fresh, repeats) = (read_part(reply, "items"), read_part(reply, "repeats"))
  expect reply.int_at("packet_count") == fresh.size + repeats.size
  model.ResendList { pass_id: reply.int_at("pass.id"), items: fresh, repeats }
}

fn World.expect_agreement(self, expected: Model) {
  planner = @crew.planner
  expect_view(planner, [1, 2], expected)
  expect_view(@scientists[2], [2], expected)
  expect read_resend_list(planner.get("/resend-list")) == expected.resend_list()
  expect items<ShownProduct>(planner.get("/products?is_owed=true")) == expected.owed_products()
  expect items<ShownProduct>(planner.get("/products?erasure=ready"))
    == expected.shown_products().filter(product => product.erasure == "ready")

  expect items<model.ShownPass>(planner.get("/passes")) == expected.shown_passes()
  for uplink in expected.uplinks() {
    expect read_resend_list(planner.get("/passes/{uplink.pass_id}/uplink")) == uplink
  }

  reports = expected.shown_reports()
  for pass_id in Set.of(reports.map(report => report.pass_id)) {
    expect items<model.ShownReport>(planner.get("/passes/{pass_id}/reports"))
      == reports.filter(report => report.pass_id == pass_id)
  }
}

fn play(actions: [Action], is_divided: Bool = false) {
  with_world(world => {
    if is_divided { divide_work() }
    var expected = Model.new()
    for action in actions {
      expect world.apply(action) == expected.apply(action)
      world.expect_agreement(expected)
    }
  })
}

type Actions = List<Action> where it.size <= 12

test "the service agrees with the model after each action" (
  days: [model.MarchDay; 2],
  capacity: model.Capacity,
  actions: Actions,
) {
  set_time_limit(5m)
  start: List<Action> = [
    :add_pass(1, 0),
    :add_pass(2, capacity),
    :record(1, Stretch { first: 0, length: 4 }, days[0]),
    :record(3, Stretch { first: 5, length: 5 }, days[1]),
  ]

  play(start + actions)
}

// ## Long missions
// A generated list is too short to complete, correct and clear several products across passes.

fn draw_stretches(edit rng: random.Rng, most: Int) -> List<Stretch> {
  List.filled_by(rng.below(most + 1), _ => Stretch {
    first: rng.below(24),
    length: 1 + rng.below(3),
  })
}

fn draw_action(edit rng: random.Rng) -> Action {
  (id, pass_id, who) = (1 + rng.below(5), 1 + rng.below(5), rng.below(3))
  (starts_on, capacity) = (1 + rng.below(5), rng.below(13))

  // Each product stays near packets of its own, so that most recordings are accepted.
  packets = Stretch { first: (5 - id) * 5 + rng.below(3), length: 1 + rng.below(6) }
  strays: model.Strays? = if rng.below(4) == 0 { 999_996 + rng.below(6) } else { none }
  match rng.below(28) {
    0..=5 => :record(id, packets, 3 + rng.below(5))
    6..=11 => :report(pass_id, draw_stretches(edit rng, 2), draw_stretches(edit rng, 2), strays)
    12..=14 => :waive(who, id)
    15..=17 => :withdraw_waiver(who, id)
    18..=19 => :clear(id)
    20 => :add_pass(starts_on, capacity)
    21 => :move_pass(pass_id, starts_on, capacity)
    22 => :cancel_pass(pass_id)
    23..=26 => :withdraw_report(1 + rng.below(12))
    else => :next_day
  }
}

fn mission(seed: Int) -> List<Action> {
  var rng = random.new(u64(seed))
  passes: List<Action> = List.filled_by(4, _ => :add_pass(2 + rng.below(4), rng.below(13)))
  passes + List.filled_by(94, _ => draw_action(edit rng))
}

const mission_count = 8

// The products are recorded first, and most of the passes are ahead, so that uplinks overlap.
fn mission_with_uplinks(seed: Int) -> List<Action> {
  var rng = random.new(u64(seed))
  start: List<Action> = List.filled_by(10, at => if at < 5 {
    :add_pass(2 + rng.below(4), 4 + rng.below(13))
  } else {
    :record(at - 4, Stretch { first: (9 - at) * 5, length: 2 + rng.below(4) }, 4 + rng.below(5))
  })

  start + List.filled_by(50, at => match rng.below(14) {
    0..=2 => :uplink(1 + rng.below(5))
    3 if at > 15 => :close(1 + rng.below(5))
    4 if at > 5 => :move_pass(1 + rng.below(5), 4 + rng.below(6), 8 + rng.below(9))
    5 | 6 => :report(1 + rng.below(5), [], draw_stretches(edit rng, 3), none)
    7 | 8 => :withdraw_report(1 + rng.below(1 + at / 6))
    9 if at > 8 => :cancel_pass(1 + rng.below(5))
    else => draw_action(edit rng)
  })
}

// It dwells on request 1, so that its waivers often outlast their team's hold on it.
fn draw_owners_action(edit rng: random.Rng) -> Action {
  (who, id) = (1 + rng.below(2), 1 + rng.below(2))
  match rng.below(12) {
    0..=3 => :hand_over(1, 1 + rng.below(2))
    4 => :hand_over(1 + rng.below(4), 1 + rng.below(3))
    5..=8 => :waive(who, id)
    9 | 10 => :withdraw_waiver(who, id)
    else => :clear(id)
  }
}

// Once the passes and recordings are in, every other action is about an owner.
fn mission_with_handovers(seed: Int) -> List<Action> {
  var rng = random.new(u64(seed))
  var actions = List<Action>()
  for at, action in mission_with_uplinks(seed).first_items(35) {
    actions.push(action)
    if at >= 10 { actions.push(draw_owners_action(edit rng)) }
  }

  actions
}

// The overwrite times of request 1's products go back and forth across today.
fn mission_with_corrections(seed: Int) -> List<Action> {
  var rng = random.new(u64(seed))
  start: List<Action> = [
    :next_day,
    :add_pass(4, 8),
    :report(1, [Stretch { first: 0, length: 4 }], [], none),
  ]
  start + List.filled_by(40, at => {
    id = 1 + rng.below(2)
    packets = Stretch { first: id * 5 - 5, length: if rng.below(6) == 0 { 3 } else { 4 } }
    match rng.below(12) {
      0..=5 => :record(id, packets, 1 + rng.below(5))
      6..=8 => :waive(rng.below(3), id)
      9 => :hand_over(1, 1 + rng.below(2))
      10 if at > 20 => :clear(id)
      11 if at > 30 => :next_day
      else => :waive(0, id)
    }
  })
}

test "the service agrees with the model all through a long mission" {
  set_time_limit(5m)
  play(mission(each(0..mission_count)))
}

test "the service agrees with the model all through a mission with uplinks" {
  set_time_limit(5m)
  play(mission_with_uplinks(each(0..mission_count)))
}

test "the service agrees with the model all through a mission with handovers" {
  set_time_limit(5m)
  play(mission_with_handovers(each(0..mission_count)))
}

test "the service agrees with the model all through a mission with corrections" {
  set_time_limit(5m)
  play(mission_with_corrections(each(0..mission_count)))
}

test "the service agrees with the model when it works on a product or two at a time" {
  set_time_limit(5m)
  seed = each(0..mission_count / 2)
  play(if each(true, false) { mission(seed) } else { mission_with_uplinks(seed) }, is_divided: true)
}

// Otherwise a change to `draw_action` could leave the tests above with little to compare.
test "the long missions reach each status, each refusal and each end of a withdrawal" {
  var seen = Set<Text>()
  for seed in 0..mission_count {
    var state = Model.new()
    for action in mission(seed) {
      before = state.shown_products()
      outcome = state.apply(action)
      if outcome is :refused(code) { seen.add("refused as {code}") }
      if outcome is :would_lose(_) { seen.add("withdrawal refused") }
      if action is :withdraw_report(_) {
        for at, product in state.shown_products() {
          if before[at].waived_by is none or product.progress == before[at].progress { continue }
          seen.add(if product.waived_by is none { "waiver lost" } else { "waiver kept" })
        }
      }

      for product in state.shown_products() { seen.extend([product.status, product.erasure]) }
      for request in state.shown_requests() { seen.add(request.status) }
    }
  }

  expect seen.keys().sorted().join(", ")
    == [
      "blocked, cleared, complete, filled, incomplete, open, overwritten, ready",
      "refused as cleared, refused as has_reports, refused as not_recorded",
      "refused as packets_taken, refused as still_owed, refused as too_many_unmatched",
      "refused as waived, requested, short, waived",
      "waiver kept, waiver lost, withdrawal refused",
    ].join(", ")
}

test "the missions with uplinks reach their refusals, repeats and each change to what's awaited" {
  var seen = Set<Text>()
  for seed in 0..mission_count {
    var state = Model.new()
    for action in mission_with_uplinks(seed) {
      before = awaited_counts(state)
      outcome = state.apply(action)
      if outcome is :refused(code) { seen.add(code) }
      if outcome is :uplinked(list) and not list.items.is_empty() and not list.repeats.is_empty() {
        seen.add("both parts")
      }

      if awaited_counts(state) != before { seen.add("{action}".cut('(').0) }
    }
  }

  refusals: List<Text> = ["not_next", "no_uplink", "below_uplink", "has_uplink"]
  changes: List<Text> = ["uplink", "close", "move_pass", "record", "report", "withdraw_report"]
  expect (refusals + changes + ["both parts"]).filter(each => not seen.has(each)) == []
}

fn awaited_counts(state: Model) -> List<Int?> {
  state.shown_products().map(product => product.progress?.awaited)
}

test "the missions with handovers move each kind of product, and act on an earlier owner's waiver" {
  var seen = Set<Text>()
  for seed in 0..mission_count {
    var state = Model.new()
    for action in mission_with_handovers(seed) {
      before = state.shown_products()
      outcome = state.apply(action)
      for at, product in state.shown_products() {
        was = before[at]
        if product.team_id != was.team_id {
          seen.add("{was.erasure} to {product.erasure}")
          if product.progress is some(counts) and counts.awaited > 0 { seen.add("awaited") }
        }

        if was.status != "waived" or was.erasure != "blocked" or was.packets is none { continue }
        if action == :clear(product.id) and outcome is :refused(_) { seen.add("not cleared") }
        if product.waived_by != was.waived_by {
          seen.add(if product.waived_by is none { "ended" } else { "replaced" })
        }
      }
    }
  }

  moves: List<Text> = ["ready to blocked", "blocked to ready", "cleared to cleared", "awaited"]
  expect (moves + ["not cleared", "ended", "replaced"]).filter(each => not seen.has(each)) == []
}

test "the missions with corrections end each kind of waiver, and keep or refuse others" {
  var seen = Set<Text>()
  for seed in 0..mission_count {
    var state = Model.new()
    for action in mission_with_corrections(seed) {
      before = state.shown_products()
      outcome = state.apply(action)
      :record(id, _, _) = action else continue
      (was, product) = (before[id - 1], state.shown_products()[id - 1])
      if was.waived_by is none { continue }
      if outcome is :refused(code) {
        seen.add("refused as {code}")
      } else if product.waived_by is none {
        seen.add("ended while {was.status} and {was.erasure}")
      } else {
        seen.add(if was.packets is none { "kept when recorded" } else { "kept when corrected" })
      }
    }
  }

  expect seen.keys().sorted().join(", ")
    == [
      "ended while complete and ready, ended while waived and blocked, ended while waived and ready",
      "kept when corrected, kept when recorded, refused as cleared, refused as waived",
    ].join(", ")
}
