import keys
import server/scenarios { day, move_clock }
import ./scene {
  Debt, add_scientist, add_team, parts_of, request_product, test_keys, with_crew,
  with_three_passes_ahead,
}

with scenarios
with Keys, keys.KeyChecks = test_keys()

test "what an open uplink lists is awaited until it's closed, and is still missing" {
  with_three_passes_ahead(crew => {
    _ = crew.uplink(2)
    expect crew.progress_of(1)
      == `{"total":100,"received":80,"missing":20,"damaged":0,"awaited":20}`
    expect crew.status_of(1) == "incomplete" and crew.clear(1).text_at("code") == "still_owed"
    expect crew.owed() == Debt { incomplete: 2, aboard: 50, awaited: 25 }
    expect crew.scientist.get("/products").int_at("items.1.progress.awaited") == 5
    expect crew.scientist.get("/requests").int_at("items.1.products.0.progress.awaited") == 5
    expect crew.scientist.get("/requests/2").int_at("products.0.progress.awaited") == 5

    _ = crew.close(2)
    expect crew.awaited(1) == 0 and crew.awaited(2) == 0
    expect crew.owed() == Debt { incomplete: 2, aboard: 50 }
  })
}

test "a packet that came damaged in its own pass isn't awaited, unless that report is withdrawn" {
  with_three_passes_ahead(crew => {
    _ = crew.uplink(2)
    id = crew.report(2, [(180, 189)], damaged: [(190, 192)]).int_at("id")
    _ = crew.report(1, [], damaged: [(193, 194)])
    expect crew.progress_of(1) == `{"total":100,"received":90,"missing":10,"damaged":5,"awaited":7}`
    expect parts_of(crew.resend_list()) == ([(190, 192), (275, 296)], [])

    _ = crew.withdraw_report(id)
    expect crew.awaited(1) == 20 and parts_of(crew.resend_list()) == ([(275, 299)], [])
  })
}

test "fifteen passes in a row are uplinked with none closed, and the later ones only repeat" {
  with_crew(crew => {
    _ = crew.record_for_long(request_product(crew.scientist), 0, 99)
    _ = crew.report(crew.add_pass("01-01", 500), List.filled_by(50, at => (2 * at, 2 * at)))
    ids = List.filled_by(15, at => crew.add_pass("04-{(at + 1).zero_pad(2)}", 10))
    odd = List.filled_by(50, at => (2 * at + 1, 2 * at + 1))
    for at, id in ids {
      uplink = crew.uplink(id)
      (items, repeats) = parts_of(uplink)
      expect uplink.status() == 200
      if at < 5 {
        expect items == odd[at * 10..at * 10 + 10] and repeats.is_empty()
      } else {
        expect items.is_empty() and repeats == odd[..10]
      }
    }

    expect crew.progress_of(1)
      == `{"total":100,"received":50,"missing":50,"damaged":0,"awaited":50}`
  })
}

test "a packet is awaited from a later uplink whose pass is the only one that's still in time" {
  with_three_passes_ahead(crew => {
    _ = (crew.uplink(2), crew.move_pass(3, "01-02", 100, year: 2099), crew.uplink(3))
    _ = crew.move_pass(2, "02-01", 25, year: 2099)
    expect crew.awaited(1) == 20 and crew.awaited(2) == 30
  })
}

test "nothing is awaited from a pass that's moved to the overwrite time" {
  with_three_passes_ahead(crew => {
    _ = (crew.uplink(2), crew.move_pass(2, "02-01", 25, year: 2099))
    expect crew.awaited(1) == 0 and crew.awaited(2) == 5
    expect crew.resend_list().int_at("pass.id") == 3
    expect parts_of(crew.resend_list()) == ([(180, 199), (275, 279)], [])
  })
}

test "a waived or cleared product still counts what it awaits, but its team isn't owed that" {
  with_three_passes_ahead(crew => {
    _ = (crew.uplink(2), crew.move_pass(3, "01-02", 100, year: 2099))
    expect crew.waive(1).int_at("progress.awaited") == 20
    expect crew.owed() == Debt { incomplete: 1, aboard: 30, awaited: 5 }
    expect crew.clear(1).text_at("erasure") == "cleared" and crew.awaited(1) == 20
    expect parts_of(crew.resend_list()) == ([(275, 299)], [(270, 274)])

    _ = crew.record_until(2, 200, 272, "2099-03-01T00:00:00Z")
    expect crew.progress_of(2) == `{"total":73,"received":70,"missing":3,"damaged":0,"awaited":3}`
    expect parts_of(crew.resend_list()) == ([], [(270, 272)])
  })
}

test "an overwritten product still awaits what was sent in time" {
  with_crew(crew => {
    id = crew.add_product(0, 9, overwrite_on: "03-03")
    _ = crew.uplink(crew.add_pass("03-02", 6))
    move_clock(2 * day)
    expect crew.status_of(id) == "overwritten" and crew.awaited(id) == 6
    expect crew.owed() == Debt { awaited: 6 }
  })
}

test "what's awaited goes by number, so a correction can move it to another team's product" {
  with_three_passes_ahead(crew => {
    rival = add_scientist("cy", add_team("Dust"))
    _ = crew.uplink(2)
    expect crew.record_for_long(2, 200, 272).int_at("progress.awaited") == 3
    expect crew.record_for_long(request_product(rival), 273, 299).int_at("progress.awaited") == 2
    expect crew.owed() == Debt { incomplete: 2, aboard: 23, awaited: 23 }
    expect rival.get("/owed").int_at("items.0.packets_awaited") == 2
  })
}
