import keys
import tasks
import server/scenarios { Reply, becomes_true, kill, start, wait }
import server/test_db
import ./database
import ./main
import ./scene {
  Crew, add_crew, add_worker, admin, divide_work, race, request_body, request_product, test_keys,
  with_crew, with_mission, with_three_products,
}

with scenarios
with Keys, keys.KeyChecks = test_keys()

fn counts(receipt: Reply) -> List<Int> {
  ["new", "duplicate", "unmatched", "damaged"].map(kind => receipt.int_at("{kind}_packets"))
}

test "a report is matched to each product that it touches, and outlasts a kill" {
  with_crew(crew => {
    (limb, plume) = (crew.add_product(0, 9), crew.add_product(10, 19))
    pass_id = crew.add_pass("03-01", 100)
    expect counts(crew.report(pass_id, [(0, 12), (25, 26)], damaged: [(12, 14)])) == [13, 0, 2, 2]

    kill()
    start([])
    expect crew.status_of(limb) == "complete" and crew.status_of(plume) == "incomplete"
    expect crew.progress_of(plume)
      == `{"total":10,"received":3,"missing":7,"damaged":2,"awaited":0}`
    expect counts(crew.report(pass_id, [(5, 13)])) == [1, 8, 0, 0]
    expect crew.planner.get("/passes/{pass_id}/reports").int_at("items.size") == 2
  })
}

test "duplicates add nothing, in one report, in a repeat of it or in another pass" {
  with_crew(crew => {
    id = crew.add_product(0, 9)
    (first, second) = (crew.add_pass("02-27", 100), crew.add_pass("02-28", 100))
    runs = [(3, 4), (0, 4), (0, 4)]
    expect counts(crew.report(first, runs)) == [5, 0, 0, 0]
    expect counts(crew.report(first, runs)) == [0, 5, 0, 0]
    expect counts(crew.report(second, runs, damaged: [(0, 4)])) == [0, 5, 0, 0]
    expect crew.progress_of(id) == `{"total":10,"received":5,"missing":5,"damaged":0,"awaited":0}`
  })
}

test "a report's runs go to the few products that are recorded, among many that aren't" {
  set_time_limit(2m)
  with_crew(crew => {
    _ = crew.scientist.post("/requests", request_body(200))
    for id in 1..=40 { _ = crew.record_for_long(id, id * 10 - 10, id * 10 - 1) }
    good = List.filled_by(10, at => (at * 4, at * 4))
    damaged = List.filled_by(10, at => (at * 4 + 2, at * 4 + 2))
    expect counts(crew.report(crew.add_pass("01-01", 500), good, damaged)) == [10, 0, 0, 10]

    shown =
      [1, 2, 3, 4, 5].map(id => (crew.received(id), crew.product(id).int_at("progress.damaged")))
    expect shown == [(3, 2), (2, 3), (3, 2), (2, 3), (0, 0)]
  })
}

test "a product is usable from the percentage that its scientist asked for" {
  with_crew(crew => {
    (id, pass_id) = (request_product(crew.scientist, 80), crew.add_pass("03-01", 100))
    _ = crew.record(id, 1, 10)
    _ = crew.report(pass_id, [(1, 7)], damaged: [(8, 10)])
    expect crew.scientist.get("/products/{id}").json_at("is_usable") == "false"
    _ = crew.report(pass_id, [(10, 10)])
    expect crew.scientist.get("/products/{id}").json_at("is_usable") == "true"
  })
}

test "packets that came before a product was recorded, or corrected, still count" {
  with_crew(crew => {
    _ = crew.report(crew.add_pass("03-01", 100), [(0, 11), (30, 39)], damaged: [(19, 20)])
    id = crew.add_product(10, 19)
    expect crew.progress_of(id) == `{"total":10,"received":2,"missing":8,"damaged":1,"awaited":0}`
    expect crew.record(id, 30, 39).text_at("status") == "complete"
    expect crew.record(id, 20, 29).json_at("progress")
      == `{"total":10,"received":0,"missing":10,"damaged":1,"awaited":0}`
  })
}

test "a report has up to 10,000 runs of each kind, even if they're all the same" {
  with_mission([1, 1], capacity: 500, scene: crew => {
    too_many = List.filled(10_001, (5, 5))
    expect crew.report(1, too_many).status() == 400
    expect crew.report(1, [], damaged: too_many).status() == 400
    expect crew.reports().int_at("items.size") == 0

    receipt = crew.report(1, too_many[1..])
    expect receipt.status() == 201 and counts(receipt) == [0, 0, 1, 0]
  })
}

test "a report with over 1,000,000 unmatched packets is refused, and nothing of it is saved" {
  with_three_products(crew => {
    for last in [281_474_976_710_655, 1_000_200] {
      refusal = crew.report(1, [(100, last)])
      expect refusal.status() == 409 and refusal.text_at("code") == "too_many_unmatched"
    }

    expect crew.planner.get("/passes/1/reports").int_at("items.size") == 0
    expect crew.received(1) == 0
    expect counts(crew.report(1, [(100, 1_000_199)])) == [100, 0, 1_000_000, 0]
  })
}

test "that limit leaves out packets that are damaged or that a product has, but not repeats" {
  with_three_products(crew => {
    _ = (crew.record(2, 1_000_000, 1_999_999), crew.record(3, 2_000_000, 2_999_999))
    (good, damaged) = ([(1_000_000, 3_999_999)], [(5_000_000, 9_999_999)])
    expect counts(crew.report(1, good, damaged)) == [2_000_000, 0, 1_000_000, 5_000_000]
    expect counts(crew.report(1, good)) == [0, 2_000_000, 1_000_000, 0]
    expect crew.report(1, [(0, 0), (3_000_000, 3_999_999)]).text_at("code") == "too_many_unmatched"
  })
}

test "two reports and a recording that race lose no packet and count none twice" {
  with_crew(crew => {
    (id, pass_id) = (request_product(crew.scientist), crew.add_pass("03-01", 100))
    statuses = simulate(only: [], () => tasks.map_index(3, i => match i {
      0 => crew.report(pass_id, [(0, 5)]).status()
      1 => crew.record(id, 0, 9).status()
      else => crew.report(pass_id, [(3, 8)]).status()
    }))

    expect statuses == [201, 200, 201]
    expect crew.progress_of(id) == `{"total":10,"received":9,"missing":1,"damaged":0,"awaited":0}`
  })
}

test "only an operator reports, on a pass that exists and that then can't be canceled" {
  with_crew(crew => {
    pass_id = crew.add_pass("03-01", 100)
    for other in [crew.scientist, crew.planner] {
      expect other.post("/passes/{pass_id}/reports", `{"good":[]}`).status() == 403
    }

    expect crew.scientist.get("/passes/{pass_id}/reports").status() == 403
    expect crew.report(pass_id + 1, [(0, 1)]).status() == 404
    expect crew.report(pass_id, [(1, 0)]).status() == 400
    expect crew.report(pass_id, [(0, 1)]).status() == 201
    expect crew.planner.delete("/passes/{pass_id}").text_at("code") == "has_reports"
  })
}

test "whatever fails, a report counts for all of its products or for none, and a retry is safe" {
  set_time_limit(5m)
  with_crew(crew => {
    ids = [crew.add_product(0, 9), crew.add_product(10, 19)]
    pass_id = crew.add_pass("03-01", 100)
    reply = simulate(() => crew.report(pass_id, [(5, 14)]))
    expect becomes_true(2m, () => crew.planner.get("/products").end is :status(200))

    // A report whose caller was cut off may still be running, for up to its time limit.
    early = crew.planner.get("/products")
    expect early.json_at("items.0.progress") == early.json_at("items.1.progress")
    wait(2m)

    received = ids.map(id => crew.planner.get("/products/{id}").int_at("progress.received"))
    expect received == [5, 5] or (received == [0, 0] and reply.end is not :status(201))
    expect crew.report(pass_id, [(5, 14)]).int_at("new_packets") == 10 - received.sum()
  })
}

// ## Withdrawals

fn Crew.product(self, id: Int) -> Reply { @planner.get("/products/{id}") }

fn Crew.reports(self) -> Reply { @planner.get("/passes/1/reports") }

test "a mistyped report is corrected by sending the right one, and withdrawing it" {
  with_three_products(crew => {
    expect counts(crew.report(1, [(100, 1990)])) == [100, 0, 1791, 0]
    expect crew.record_for_long(2, 200, 299).text_at("status") == "complete"
    expect counts(crew.report(1, [(100, 199)])) == [0, 100, 0, 0]
    expect crew.withdraw_report(1).status() == 200

    expect crew.status_of(1) == "complete"
    expect crew.status_of(2) == "incomplete" and crew.product(2).text_at("erasure") == "blocked"
    expect crew.received(2) == 0 and crew.resend_runs() == [(200, 299)]
    expect crew.scientist.get("/owed").int_at("items.0.packets_aboard") == 100
    expect crew.record_for_long(3, 300, 399).int_at("progress.received") == 0
  })
}

test "a withdrawn report's packets count only if another lists them, and both keep their counts" {
  with_three_products(crew => {
    wrong = crew.report(1, [(100, 149)], damaged: [(150, 159)])
    right = crew.report(1, [(140, 154)], damaged: [(100, 101)])
    expect counts(wrong) == [50, 0, 0, 10] and counts(right) == [5, 10, 0, 2]
    expect crew.progress_of(1) == `{"total":100,"received":55,"missing":45,"damaged":5,"awaited":0}`

    withdrawn = crew.withdraw_report(1)
    expect crew.progress_of(1) == `{"total":100,"received":15,"missing":85,"damaged":2,"awaited":0}`
    expect crew.resend_runs() == [(100, 139), (155, 199)]
    expect counts(withdrawn) == counts(wrong)
    expect crew.reports().json_at("items") == "[{withdrawn.body},{right.body}]"
    expect not right.contains("withdrawn")
    expect counts(crew.report(1, [(100, 149)])) == [40, 10, 0, 0]
  })
}

test "a slip over many finished products takes packets only from the one that it was wrong about" {
  is_divided = each(false, true)
  with_crew(crew => {
    if is_divided { divide_work() }
    _ = (crew.add_pass("01-01", 500), crew.add_pass("03-02", 500))
    lost = List.filled_by(80, at => (at * 100 + 99, at * 100 + 99))
    for at in 0..8 { _ = crew.add_product(at * 1000, at * 1000 + 999) }
    _ = crew.report(1, lost.map(((number, _)) => (number - 99, number - 1)), damaged: lost)
    _ = crew.report(1, lost[..70])
    for id in 1..=7 { _ = crew.clear(id) }

    expect counts(crew.report(1, [(790, 7998)])) == [9, 7200, 0, 0]
    expect crew.withdraw_report(3).status() == 200
    expect crew.progress_of(8)
      == `{"total":1000,"received":990,"missing":10,"damaged":10,"awaited":0}`
    expect crew.resend_runs() == lost[70..] and crew.clear(8).text_at("code") == "still_owed"
    for id in 1..=7 {
      expect crew.status_of(id) == "complete" and crew.product(id).text_at("erasure") == "cleared"
    }
  })
}

test "a withdrawal ends the waivers of just the products that lose a good packet" {
  with_three_products(crew => {
    _ = crew.record_for_long(2, 200, 299)
    _ = (crew.report(1, [(100, 194), (200, 209)]), crew.report(1, [(200, 249)]))
    _ = (crew.waive(1), crew.waive(2))
    expect crew.withdraw_report(1).status() == 200

    expect not crew.product(1).contains("waived_by") and crew.status_of(1) == "incomplete"
    expect crew.clear(1).text_at("code") == "still_owed"
    expect crew.status_of(2) == "waived" and crew.product(2).text_at("erasure") == "ready"
    expect crew.received(2) == 50
  })
}

test "a withdrawal is refused until a cleared product's packets are reported again" {
  with_three_products(crew => {
    _ = (crew.record_for_long(2, 200, 299), crew.report(1, [(100, 249)]), crew.clear(1))
    refusal = crew.withdraw_report(1)
    expect refusal.status() == 409 and refusal.text_at("code") == "cleared"
    expect refusal.text_at("error").starts_with("Product 1 ")
    expect not crew.reports().contains("withdrawn") and crew.received(2) == 50

    _ = crew.report(1, [(100, 199)])
    expect crew.withdraw_report(1).status() == 200
    expect crew.status_of(1) == "complete" and crew.product(1).text_at("erasure") == "cleared"
    expect crew.received(2) == 0
  })
}

test "that refusal names the lowest id, waived or not, and undoes what came before it" {
  is_divided = each(false, true)
  with_three_products(crew => {
    if is_divided { divide_work() }
    _ = (crew.record(3, 0, 9), crew.record(2, 200, 299))
    _ = (crew.report(1, [(0, 149), (200, 200)]), crew.waive(1), crew.waive(2))
    _ = (crew.clear(3), crew.clear(2))
    expect crew.withdraw_report(1).text_at("error").starts_with("Product 2 ")
    expect crew.status_of(1) == "waived" and crew.received(1) == 50
  })
}

test "any operator withdraws a report, once, and its pass still can't be canceled" {
  with_three_products(crew => {
    (otto_id, second) = (3, Crew { ..crew, operator: add_worker("olga", :operator) })
    _ = second.report(1, [(100, 199)])
    for other in [crew.scientist, crew.planner, admin()] {
      expect other.put("/reports/1/withdrawal", "").status() == 403
    }

    wait(1h)
    first = crew.withdraw_report(1)
    expect first.int_at("withdrawn_by") == otto_id
    expect first.text_at("withdrawn_at").starts_with("2027-03-01T10:00:")

    wait(1h)
    rows = test_db.read_rows()
    again = second.withdraw_report(1)
    expect again.status() == 200 and again.body == first.body and test_db.read_rows() == rows
    expect crew.withdraw_report(999).status() == 404
    expect crew.planner.delete("/passes/1").text_at("code") == "has_reports"
  })
}

test "when a withdrawal races a clearance, exactly one of them happens" {
  with_three_products(crew => {
    _ = crew.report(1, [(100, 199)])
    (withdrawal, clearance) = race(() => crew.withdraw_report(1), () => crew.clear(1))
    if clearance.status() == 200 {
      expect withdrawal.text_at("code") == "cleared" and not crew.reports().contains("withdrawn")
      expect crew.received(1) == 100 and crew.product(1).text_at("erasure") == "cleared"
    } else {
      expect clearance.text_at("code") == "still_owed" and withdrawal.status() == 200
      expect crew.received(1) == 0 and crew.product(1).text_at("erasure") == "blocked"
    }
  })
}

test "a clearance that races a withdrawal can't use the waiver that it ends" {
  with_three_products(crew => {
    _ = (crew.report(1, [(100, 194)]), crew.waive(1))
    (withdrawal, clearance) = race(() => crew.withdraw_report(1), () => crew.clear(1))
    statuses = [withdrawal.status(), clearance.status()]
    outcome = (crew.product(1).text_at("erasure"), crew.received(1))
    expect (statuses == [409, 200] and outcome == ("cleared", 95))
      or (statuses == [200, 409] and outcome == ("blocked", 0))
  })
}

test "two withdrawals, a report and a recording that race leave just the standing packets" {
  with_three_products(crew => {
    _ = (crew.report(1, [(100, 249)]), crew.report(1, [(150, 299)]))
    statuses = simulate(only: [], () => tasks.map_index(4, i => match i {
      0 | 1 => crew.withdraw_report(i + 1).status()
      2 => crew.report(1, [(190, 204)]).status()
      else => crew.record(2, 200, 299).status()
    }))

    expect statuses == [200, 200, 201, 200]
    expect crew.received(1) == 10 and crew.received(2) == 5
  })
}

test "whatever fails, a withdrawal is done for all of its products or for none" {
  set_time_limit(5m)
  with_three_products(crew => {
    divide_work()
    _ = (crew.record(2, 200, 299), crew.report(1, [(195, 204)]), crew.waive(2))
    reply = simulate(() => crew.withdraw_report(1))
    expect becomes_true(2m, () => crew.planner.get("/products").end is :status(200))
    wait(2m)

    found = (crew.received(1), crew.received(2), crew.status_of(2))
    if crew.reports().contains("withdrawn_by") {
      expect found == (0, 0, "incomplete")
    } else {
      expect found == (5, 5, "waived") and reply.end is not :status(200)
    }

    expect crew.withdraw_report(1).status() == 200 and crew.received(2) == 0
  })
}

// An older build took 100 to 2^48 - 1 as good, and so recorded product 1 as complete.
const old_rows: Sql = """
  insert into account (name, role) values ('olga', 'operator');
  insert into team (name) values ('Dust');
  insert into account (name, role, team_id) values ('cy', 'scientist', 1);
  insert into pass (starts_at, capacity) values (now(), 10);
  insert into report (pass_id, operator_id, new_packets, duplicate_packets, unmatched_packets,
    damaged_packets, good, damaged)
  values (1, 2, 0, 0, 281474976710556, 0, int8multirange(int8range(100, 281474976710656)),
    int8multirange());
  insert into request (team_id, requested_by, title) values (1, 3, 'Flyby');
  insert into product (request_id, team_id, name, usable_percent, first_packet, last_packet,
    overwrite_at, missing, unheard, missing_count, unheard_count)
  values (1, 1, 'Limb', 100, 100, 199, '2099-02-01', array[]::bigint[], array[]::bigint[], 0, 0)
  """

test "an older build's report stands, whatever its size, and can be withdrawn" {
  before_withdrawals = database.Migrations.steps[..19]
  test_db.run(main.main, before_withdrawals, inserts: [old_rows], scene: () => {
    crew = add_crew()
    later = crew.add_product(200, 299)
    expect crew.received(1) == 100 and crew.received(later) == 100

    _ = crew.report(1, [(100, 149)])
    expect counts(crew.withdraw_report(1)) == [0, 0, 281_474_976_710_556, 0]
    expect crew.received(1) == 50 and crew.received(later) == 0
  })
}
