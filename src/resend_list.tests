import keys
import server/scenarios { day, move_clock }
import ./scene { parts_of, request_product, test_keys, with_crew, with_mission }

with scenarios
with Keys, keys.KeyChecks = test_keys()

test "the list fills the next pass, soonest overwritten first, and follows each report" {
  with_crew(crew => {
    _ = crew.add_product(0, 9, overwrite_on: "05-01")
    urgent = crew.add_product(10, 19, overwrite_on: "03-04")
    _ = request_product(crew.scientist)
    (past, _, next) =
      (crew.add_pass("02-28", 100), crew.add_pass("03-03", 100), crew.add_pass("03-02", 6))
    _ = crew.report(past, [(0, 1), (10, 12), (15, 17)], damaged: [(13, 13)])

    list = crew.operator.get("/resend-list")
    expect list.int_at("pass.id") == next and list.int_at("packet_count") == 6
    expect list.int_at("items.0.product_id") == urgent and list.int_at("items.0.packet_count") == 4
    expect crew.resend_runs() == [(13, 14), (18, 19), (2, 3)]

    _ = crew.report(past, [(14, 18)])
    expect crew.resend_runs() == [(13, 13), (19, 19), (2, 5)]
  })
}

test "what's waived or would be overwritten first gives its room to the rest" {
  with_crew(crew => {
    _ = crew.add_product(0, 9, overwrite_on: "03-02")
    _ = crew.waive(crew.add_product(10, 19, overwrite_on: "03-03"))
    _ = crew.add_product(20, 29, overwrite_on: "03-04")
    _ = crew.add_pass("03-02", 10)
    expect crew.resend_runs() == [(20, 29)]

    _ = crew.record(1, 0, 9, overwrite_on: "03-04")
    expect crew.resend_runs() == [(0, 9)]
  })
}

test "an overwrite time in any zone has to be after the pass's start, if only by a second" {
  with_mission([1, 1], capacity: 500, scene: crew => {
    recorded = crew.record_until(1, 100, 199, "2099-01-01T01:00:00+01:00")
    expect recorded.text_at("overwrite_at") == "2099-01-01T00:00:00.000Z"
    expect parts_of(crew.resend_list()) == ([], [])

    _ = crew.record_until(1, 100, 199, "2099-01-01T01:00:01+01:00")
    expect parts_of(crew.resend_list()) == ([(100, 199)], [])
  })
}

test "a pass that has started isn't the next, and scientists don't see the list" {
  with_crew(crew => {
    _ = crew.add_product(0, 9)
    _ = (crew.add_pass("03-02", 0), crew.add_pass("03-03", 100))
    expect crew.resend_runs().is_empty() and crew.scientist.get("/resend-list").status() == 403
    move_clock(day)
    expect crew.resend_runs() == [(0, 9)]
    move_clock(day)
    expect crew.planner.get("/resend-list").text_at("code") == "no_next_pass"
  })
}

test "with no passes, or an uplink for each, the list says that none is waiting for one" {
  with_crew(crew => {
    if each(false, true) { _ = crew.uplink(crew.add_pass("03-02", 5)) }
    refusal = crew.resend_list()
    expect refusal.status() == 404 and refusal.text_at("code") == "no_next_pass"
    expect refusal.text_at("error") == "No pass is waiting for an uplink."
  })
}

test "of two passes that start together, the one that was added first is the next" {
  with_crew(crew => {
    _ = crew.add_product(0, 9)
    (first, second) = (crew.add_pass("03-02", 3), crew.add_pass("03-02", 7))

    // An update moves its row to the end of the table, which mustn't matter.
    expect crew.move_pass(first, "03-02", 4).status() == 200
    expect crew.planner.get("/resend-list").int_at("pass.id") == first
    expect crew.resend_runs() == [(0, 3)]

    _ = crew.planner.delete("/passes/{first}")
    expect crew.planner.get("/resend-list").int_at("pass.id") == second
  })
}

test "what came intact in any pass isn't asked for after a recording or a correction" {
  with_crew(crew => {
    // The passes weren't added in order of time, and aren't reported in either order.
    passes = ["02-27", "02-25", "02-26"].map(date => crew.add_pass(date, 100))
    _ = crew.add_pass("03-02", 100)
    _ = crew.report(passes[2], [(0, 1), (10, 11)], damaged: [(2, 2)])
    _ = crew.report(passes[0], [(4, 5), (12, 12)], damaged: [(0, 0), (3, 3)])
    _ = crew.report(passes[1], [(8, 8), (14, 14)])

    id = crew.add_product(0, 9)
    expect crew.progress_of(id) == `{"total":10,"received":5,"missing":5,"damaged":2,"awaited":0}`
    expect crew.resend_runs() == [(2, 3), (6, 7), (9, 9)]

    _ = crew.record(id, 1, 15)
    expect crew.resend_runs() == [(2, 3), (6, 7), (9, 9), (13, 13), (15, 15)]
  })
}
