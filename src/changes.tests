// What happens around a change, above all one that has to wait.
import keys
import sql
import tasks
import server/scenarios { Reply, StoredRow, set_peer }
import server/test_db
import ./scene {
  Crew, add_team, admin, execute_together, midnight_on, request_product, test_keys, with_crew,
}

with scenarios
with Keys, keys.KeyChecks = test_keys()

// Keeps the statement's locks for 10 s, as a long report in another copy of the server would.
fn hold(statement: sql.Statement) {
  set_peer("sql", :slow(20ms))
  _ = execute_together([statement], held_for: 10s)
}

// The calls are made 1 s into the hold, and `meanwhile` runs 1 s later. It mustn't have to wait.
fn held_up(
  statement: sql.Statement,
  count: Int,
  call: concurrent fn() -> Reply,
  meanwhile: concurrent fn(),
) -> List<Int> {
  start = Clock.monotonic()
  (_, statuses, _) = tasks.all(
    () => hold(statement),
    () => {
      _ = tasks.sleep(1s)
      tasks.map_index(count, _ => call().status())
    },
    () => {
      _ = tasks.sleep(2s)
      meanwhile()
      expect Clock.monotonic() - start < 5s
    },
  )

  statuses
}

test "the resend list doesn't wait behind waivers that are waiting for the turn" {
  with_crew(crew => {
    (id, _) = (crew.add_product(0, 9), crew.add_pass("03-02", 100))
    statuses = held_up(
      "lock table turn",
      20,
      () => crew.waive(id),
      () => { expect crew.resend_runs() == [(0, 9)] },
    )

    expect statuses.all(status => status == 200)
  })
}

test "a correction goes by the time at which it gets its turn" {
  with_crew(crew => {
    id = request_product(crew.scientist)
    _ = (crew.record_until(id, 0, 9, "{Clock.now() + 5s}"), crew.waive(id))
    expect crew.status_of(id) == "waived"
    expect held_up("lock table turn", 1, () => crew.record_for_long(id, 0, 9), () => {}) == [200]
    expect crew.status_of(id) == "incomplete"
  })
}

// Every write but the admin's, and the account in the crew that makes it.
table Write       | account_id: Int | takes_turn: Bool {
  request         | 2               | false
  waive           | 2               | true
  withdraw_waiver | 2               | true
  report          | 3               | true
  withdraw_report | 3               | true
  uplink          | 3               | true
  close           | 3               | true
  record          | 4               | true
  clear           | 4               | true
  hand_over       | 4               | true
  add_pass        | 4               | false
  move_pass       | 4               | true
  cancel_pass     | 4               | true
}

// Product 1 is recorded and waived, and pass 1 is the next. Report 1 is of pass 2, and pass 3 has
// an open uplink. Team 2 has nothing.
fn with_product(scene: fn(Crew)) {
  with_crew(crew => {
    _ = (crew.waive(crew.add_product(0, 9)), crew.add_pass("03-03", 100))
    _ = crew.report(crew.add_pass("02-28", 100), [(9, 9)])
    _ = (crew.uplink(crew.add_pass("03-02", 100)), crew.add_pass("03-20", 100))
    _ = add_team("Fields")
    scene(crew)
  })
}

fn Crew.call(self, route: Write) -> Reply {
  match route {
    :request => @scientist.post("/requests", `{"title":"Flyby","observations":[{"name":"Limb"}]}`)
    :waive => @waive(1)
    :withdraw_waiver => @withdraw_waiver(1)
    :report => @report(1, [(0, 4)])
    :withdraw_report => @withdraw_report(1)
    :uplink => @uplink(1)
    :close => @close(3)
    :record => @record(1, 0, 9, overwrite_on: "05-01")
    :clear => @clear(1)
    :hand_over => @hand_over(1, 2)
    :add_pass => @post_pass(midnight_on("03-09"), 7)
    :move_pass => @move_pass(1, "03-09", 7)
    :cancel_pass => @planner.delete("/passes/1")
  }
}

test "whatever is waiting for the turn, calls that don't need it are answered at once" {
  set_time_limit(2m)
  route = each(Write.all.filter(write => write.takes_turn))
  with_product(crew => {
    statuses = held_up(
      "lock table turn",
      20,
      () => crew.call(route),
      () => {
        expect crew.operator.get("/resend-list").status() == 200
        expect request_product(crew.scientist) == 2
        expect admin().post("/teams", `{"name":"Dust"}`).status() == 201
      },
    )

    // None is turned away, though a pass can only be canceled once.
    expect statuses.sorted() == match route {
      :report => List.filled(20, 201)
      :cancel_pass => [204] + List.filled(19, 404)
      else => List.filled(20, 200)
    }
  })
}

test "a pass that starts while its uplink is waiting for the turn is no longer the next" {
  with_crew(crew => {
    id = crew.post_pass("{Clock.now() + 5s}", 5).int_at("id")
    statuses = held_up(
      "lock table turn",
      1,
      () => crew.uplink(id),
      () => { expect crew.resend_list().int_at("pass.id") == id },
    )

    expect statuses == [409]
  })
}

test "the wrong role is refused before its body is looked at" {
  with_product(crew => {
    too_large = " ".repeat(5 << 20)
    expect crew.scientist.post("/passes/1/reports", too_large).status() == 403
    expect crew.operator.post("/passes/1/reports", too_large).status() == 413
  })
}

test "a report that's repeated under its key is saved once, even while the first is waiting" {
  with_product(crew => {
    keyed = Crew { ..crew, operator: crew.operator.with_header("idempotency-key", "pass 1") }
    expect held_up("lock table turn", 3, () => keyed.call(:report), () => {}) == [201, 201, 201]
    expect keyed.call(:report).int_at("new_packets") == 5
    expect crew.planner.get("/passes/1/reports").int_at("items.size") == 1
  })
}

// ## Revoked tokens

test "a report that was waiting for the turn isn't saved once its token is revoked" {
  with_product(crew => {
    statuses = held_up(
      "lock table turn",
      1,
      () => crew.report(1, [(0, 9)]),
      () => { expect admin().delete("/accounts/3/token").status() == 204 },
    )

    expect statuses == [401] and crew.status_of(1) == "waived"
  })
}

fn mission_rows() -> List<StoredRow> { test_db.read_rows().filter(row => row.table != "account") }

test "no write is saved after its token was revoked or replaced, whatever it was waiting for" {
  set_time_limit(2m)
  (route, is_replaced) = (each(Write.all), each(false, true))
  with_product(crew => {
    (before, path) = (mission_rows(), "/accounts/{route.account_id}/token")

    // Some of these have the database, and some are still in the queue.
    statuses = held_up(
      "lock table turn, request, pass in exclusive mode",
      3,
      () => crew.call(route),
      () => {
        expect if is_replaced {
          admin().post(path, "").status() == 201
        } else {
          admin().delete(path).status() == 204
        }
      },
    )

    expect statuses.all(status => status == 401) and mission_rows() == before
  })
}

// The request has been added, and names its scientist, but its products have to wait.
test "a scientist's unfinished request doesn't hold up revoking their token" {
  with_product(crew => {
    statuses = held_up(
      "lock table product in exclusive mode",
      1,
      () => crew.call(:request),
      () => { expect admin().delete("/accounts/2/token").status() == 204 },
    )

    expect statuses == [401]
  })
}

// That's the lock which Postgres takes for any foreign key, in any table.
test "no row that names an account holds up a change of its token" {
  with_product(crew => {
    _ = held_up(
      "select from account for key share",
      0,
      () => crew.call(:request),
      () => {
        expect admin().post("/accounts/3/token", "").status() == 201
        for id in 2..=4 {
          expect admin().delete("/accounts/{id}/token").status() == 204
        }
      },
    )
  })
}
