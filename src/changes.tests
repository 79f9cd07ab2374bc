// What happens around a change that has to wait.
import keys
import sql
import tasks
import server/db
import server/scenarios { Reply, set_peer }
import server/test_db
import ./scene { Crew, admin, test_keys, with_crew }

with scenarios
with Keys, keys.KeyChecks = test_keys()

// Keeps the statement's locks for 10 s, as a long report in another copy of the server would.
// A transaction can't sleep, so it passes the time in round trips to a slow database.
fn hold(statement: sql.Statement) {
  set_peer("sql", :slow(20ms))
  end = Clock.monotonic() + 10s
  with db.Pool = db.new_pool(), db.Db = test_db.of_scene() {
    db.transaction(tx => {
      tx.execute(statement)
      while Clock.monotonic() < end { _ = tx.one<Int>("select 1") }
    })
  }
}

// The calls are made 1 s into the hold, and `meanwhile` runs 1 s later. It mustn't have to wait.
fn held_up(
  statement: sql.Statement,
  count: Int,
  call: concurrent fn() -> Reply,
  meanwhile: concurrent fn(),
) -> List<Int> {
  start = Clock.monotonic()
  (_, statuses, _) = tasks.all(
    () => hold(statement),
    () => {
      _ = tasks.sleep(1s)
      tasks.map_index(count, _ => call().status())
    },
    () => {
      _ = tasks.sleep(2s)
      meanwhile()
      expect Clock.monotonic() - start < 3s
    },
  )

  statuses
}

test "the resend list doesn't wait behind waivers that are waiting for the turn" {
  with_crew(crew => {
    (id, _) = (crew.add_product(0, 9), crew.add_pass("03-02", 100))
    statuses = held_up(
      "lock table turn",
      20,
      () => crew.waive(id),
      () => { expect crew.resend_runs() == [(0, 9)] },
    )

    expect statuses.all(status => status == 200)
  })
}
