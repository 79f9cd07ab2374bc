import keys
import tasks
import server/scenarios { becomes_true, kill, start, wait }
import server/test_db
import ./database
import ./main
import ./scene {
  Crew, add_crew, add_worker, admin, ids_in, parts_of, race, test_keys, with_crew, with_mission,
  with_three_passes_ahead,
}

with scenarios
with Keys, keys.KeyChecks = test_keys()

fn Crew.saved_uplink(self, id: Int) -> scenarios.Reply { @planner.get("/passes/{id}/uplink") }

test "only the next pass is uplinked, with its resend list, and then the one after is next" {
  with_three_passes_ahead(crew => {
    for id in [3, 1] {
      refusal = crew.uplink(id)
      expect refusal.status() == 409 and refusal.text_at("code") == "not_next"
    }

    list = crew.resend_list()
    expect list.text_at("pass.uplink") == "none"

    uplink = crew.uplink(2)
    expect uplink.status() == 200 and uplink.json_at("items") == list.json_at("items")
    expect parts_of(uplink) == ([(180, 199), (270, 274)], [])
    expect uplink.int_at("packet_count") == 25 and uplink.text_at("pass.uplink") == "open"
    expect uplink.json_at("pass") == crew.scientist.get("/passes/2").body
    expect crew.resend_list().int_at("pass.id") == 3
    expect parts_of(crew.resend_list()) == ([(275, 299)], [])
  })
}

test "spare room goes to repeats, which are awaited in their turn" {
  with_three_passes_ahead(crew => {
    _ = (crew.uplink(2), crew.move_pass(3, "01-02", 47, year: 2099))
    uplink = crew.uplink(3)
    expect parts_of(uplink) == ([(275, 299)], [(180, 199), (270, 271)])
    expect uplink.int_at("packet_count") == 47 and crew.saved_uplink(3).body == uplink.body
    expect crew.awaited(1) == 20 and crew.awaited(2) == 30

    _ = crew.close(2)
    expect crew.resend_list().int_at("pass.id") == 4
    expect parts_of(crew.resend_list()) == ([(272, 274)], [(180, 199), (270, 271)])
    expect crew.uplink(4).status() == 200 and crew.resend_list().status() == 404
  })
}

test "an uplink is a record, whoever asks again and whatever has happened since" {
  with_three_passes_ahead(crew => {
    (otto_id, second) = (3, Crew { ..crew, operator: add_worker("olga", :operator) })
    wait(1h)
    first = crew.uplink(2)
    expect first.int_at("uplinked_by") == otto_id
    expect first.text_at("uplinked_at").starts_with("2027-03-01T10:00:")

    _ = (crew.report(2, [(180, 199)]), crew.record(2, 272, 400))
    wait(1h)
    kill()
    start([])

    rows = test_db.read_rows()
    again = second.uplink(2)
    expect again.status() == 200 and again.body == first.body and test_db.read_rows() == rows
    expect crew.saved_uplink(2).body == first.body
  })
}

test "an uplink that's repeated under its key is the saved one, with its pass as it now stands" {
  with_three_passes_ahead(crew => {
    keyed = Crew { ..crew, operator: crew.operator.with_header("idempotency-key", "pass 2") }
    _ = (keyed.uplink(2), crew.close(2))
    again = keyed.uplink(2)
    expect again.text_at("pass.uplink") == "closed" and again.body == crew.saved_uplink(2).body
  })
}

test "an uplink may be empty, and with no next pass none is saved" {
  with_crew(crew => {
    (past, next) = (crew.add_pass("02-28", 5), crew.add_pass("03-02", 5))
    uplink = crew.uplink(next)
    expect uplink.int_at("packet_count") == 0 and parts_of(uplink) == ([], [])
    expect crew.saved_uplink(next).body == uplink.body
    expect crew.uplink(past).text_at("code") == "not_next"
  })
}

test "an uplink that's saved too early uses up its pass, and a second at that time has room" {
  with_mission([1, 1], capacity: 500, scene: crew => {
    _ = crew.add_pass("01-03", 500, year: 2099)
    early = crew.uplink(2)
    expect parts_of(early) == ([], [])

    _ = crew.record_until(1, 100, 199, "2099-01-02T00:00:00Z")
    expect crew.resend_list().int_at("pass.id") == 3 and parts_of(crew.resend_list()) == ([], [])
    expect crew.uplink(2).body == early.body

    _ = crew.add_pass("01-01", 500, year: 2099)
    expect crew.resend_list().int_at("pass.id") == 4
    expect parts_of(crew.resend_list()) == ([(100, 199)], [])
    expect crew.uplink(4).status() == 200 and crew.awaited(1) == 100
  })
}

test "only operators uplink or close, scientists can't read an uplink, and what isn't there is a 404" {
  with_three_passes_ahead(crew => {
    refused = crew.scientist.post("/passes/1/reports", "\{}")
    for other in [crew.scientist, crew.planner, admin()] {
      for reply in [other.put("/passes/2/uplink", ""), other.put("/passes/2/closure", "")] {
        expect reply.status() == 403 and reply.body == refused.body
      }
    }

    for reply in [crew.uplink(999), crew.close(999), crew.saved_uplink(999), crew.saved_uplink(2)] {
      expect reply.status() == 404
    }

    expect crew.uplink(2).status() == 200
    expect crew.scientist.get("/passes/2/uplink").body == refused.body
    expect crew.operator.get("/passes/2/uplink").status() == 200
  })
}

test "a pass with an uplink can be moved, but not canceled or made too small for it" {
  with_three_passes_ahead(crew => {
    uplink = crew.uplink(2)
    too_small = crew.move_pass(2, "02-01", 24, year: 2099)
    expect too_small.status() == 409 and too_small.text_at("code") == "below_uplink"
    canceling = crew.planner.delete("/passes/2")
    expect canceling.status() == 409 and canceling.text_at("code") == "has_uplink"
    expect crew.saved_uplink(2).body == uplink.body

    moved = crew.move_pass(2, "02-01", 25, year: 2099)
    expect moved.text_at("starts_at") == "2099-02-01T00:00:00.000Z"
    expect crew.saved_uplink(2).body == uplink.body.replace(uplink.json_at("pass"), moved.body)

    _ = crew.report(2, [])
    expect crew.planner.delete("/passes/2").text_at("code") == "has_reports"
  })
}

fn Crew.passes_with(self, state: Str) -> List<Int> {
  ids_in(@scientist.get("/passes?uplink={state}"))
}

test "any operator closes an uplink, for good, and a late report still counts" {
  with_three_passes_ahead(crew => {
    second = Crew { ..crew, operator: add_worker("olga", :operator) }
    uplink = crew.uplink(2)
    expect crew.passes_with("open") == [2] and crew.passes_with("closed").is_empty()

    closed = second.close(2)
    expect closed.status() == 200 and closed.text_at("uplink") == "closed"
    expect closed.body == crew.planner.get("/passes/2").body
    expect crew.resend_list().int_at("pass.id") == 3
    expect crew.resend_runs() == [(180, 199), (270, 274)]

    rows = test_db.read_rows()
    again = crew.close(2)
    expect again.status() == 200 and again.body == closed.body
    expect crew.uplink(2).body == uplink.body.replace(uplink.json_at("pass"), closed.body)
    refusal = crew.close(3)
    expect refusal.status() == 409 and refusal.text_at("code") == "no_uplink"
    expect crew.move_pass(2, "01-01", 24, year: 2099).text_at("code") == "below_uplink"
    expect crew.planner.delete("/passes/2").text_at("code") == "has_uplink"
    expect test_db.read_rows() == rows

    expect crew.passes_with("closed") == [2] and crew.passes_with("open").is_empty()
    expect crew.passes_with("none") == [1, 3, 4]
    expect crew.planner.get("/passes?uplink=absent").status() == 400

    _ = crew.report(2, [(180, 199)])
    expect crew.status_of(1) == "complete"
  })
}

test "when an uplink races a cut in capacity, it still fits its pass" {
  with_three_passes_ahead(crew => {
    (uplink, change) = race(() => crew.uplink(2), () => crew.move_pass(2, "01-01", 10, year: 2099))
    capacity = crew.planner.get("/passes/2").int_at("capacity")
    if change.status() == 200 {
      expect parts_of(uplink) == ([(180, 189)], []) and capacity == 10
    } else {
      expect change.text_at("code") == "below_uplink"
      expect uplink.int_at("packet_count") == 25 and capacity == 25
    }
  })
}

test "when an uplink races a cancellation, exactly one of them happens" {
  with_three_passes_ahead(crew => {
    (uplink, cancellation) = race(() => crew.uplink(2), () => crew.planner.delete("/passes/2"))
    statuses = [uplink.status(), cancellation.status()]
    expect statuses == [200, 409] or statuses == [404, 204]
    expect crew.saved_uplink(2).status() == statuses[0]
  })
}

test "when two passes' uplinks race, the later one doesn't ask for the same packets" {
  with_three_passes_ahead(crew => {
    (earlier, later) = race(() => crew.uplink(2), () => crew.uplink(3))
    expect parts_of(earlier) == ([(180, 199), (270, 274)], [])
    if later.status() == 200 {
      expect parts_of(later) == ([(275, 299)], [])
    } else {
      expect later.text_at("code") == "not_next"
    }
  })
}

test "two operators who uplink a pass at once get the same list, even while a report comes in" {
  with_three_passes_ahead(crew => {
    second = Crew { ..crew, operator: add_worker("olga", :operator) }
    replies = simulate(only: [], () => tasks.map_index(3, i => match i {
      0 => crew.uplink(2)
      1 => second.uplink(2)
      else => crew.report(1, [(180, 189)])
    }))

    expect replies[0].body == replies[1].body and replies[2].status() == 201
    found = (parts_of(replies[0]).0, crew.awaited(1), crew.awaited(2))
    expect found == ([(180, 199), (270, 274)], 10, 5) or found == ([(190, 199), (270, 284)], 10, 15)
  })
}

test "whatever fails, an uplink is saved whole or not at all, and asking again gives it" {
  set_time_limit(5m)
  with_three_passes_ahead(crew => {
    reply = simulate(() => crew.uplink(2))
    expect becomes_true(2m, () => crew.planner.get("/passes").end is :status(200))
    wait(2m)

    found = (crew.saved_uplink(2).status(), crew.awaited(1), crew.awaited(2))
    expect found == (200, 20, 5) or (found == (404, 0, 0) and reply.end is not :status(200))

    again = crew.uplink(2)
    expect parts_of(again) == ([(180, 199), (270, 274)], [])
    if reply.end is :status(200) { expect again.body == reply.body }
  })
}

const old_pass: Sql = "insert into pass (starts_at, capacity) values ('2027-03-02', 4)"

test "an older build's pass has no uplink, and can be given one" {
  before_uplinks = database.Migrations.steps[..25]
  test_db.run(main.main, before_uplinks, inserts: [old_pass], scene: () => {
    crew = add_crew()
    _ = crew.add_product(0, 9)
    expect crew.passes_with("none") == [1] and parts_of(crew.uplink(1)) == ([(0, 3)], [])
  })
}
