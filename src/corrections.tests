// What a correction of a product's overwrite time does to its waiver.
import keys
import server/scenarios { Reply }
import ./scene { Crew, add_scientist, add_team, parts_of, race, test_keys, with_mission }

with scenarios
with Keys, keys.KeyChecks = test_keys()

const last_year: Str = "2026-02-01T00:00:00Z"

// Product 1 was recorded as 100 to 199 with last year's date, has 100 to 139, and is waived.
// Products 2 and 3 are requested. Pass 1 is past, and pass 2 is the next.
fn with_mistaken_waiver(scene: fn(Crew)) {
  with_mission([1, 1, 1], capacity: 500, scene: crew => {
    _ = (crew.record_until(1, 100, 199, last_year), crew.report(1, [(100, 139)]))
    expect crew.status_of(1) == "overwritten" and crew.waive(1).status() == 200
    scene(crew)
  })
}

fn Crew.correct(self) -> Reply { @record_for_long(1, 100, 199) }

test "a correction from the past into the future ends a waiver, and the team may give another" {
  with_mistaken_waiver(crew => {
    corrected = crew.correct()
    expect corrected.text_at("status") == "incomplete" and corrected.text_at("erasure") == "blocked"
    expect not corrected.contains("waived_by") and corrected.int_at("progress.received") == 40
    expect crew.scientist.get("/owed").int_at("items.0.packets_aboard") == 60
    expect crew.resend_runs() == [(140, 199)]
    expect crew.clear(1).text_at("code") == "still_owed"

    _ = crew.waive(1)
    expect crew.correct().text_at("status") == "waived" and crew.clear(1).status() == 200
  })
}

test "a waiver stays ended if the new time is too soon for a pass, or is corrected back" {
  with_mission([1, 1], capacity: 500, scene: crew => {
    _ = crew.record_until(1, 100, 199, last_year)
    expect crew.waive(1).text_at("status") == "waived"
    corrected = crew.record_until(1, 100, 199, "2098-12-01T00:00:00Z")
    expect corrected.text_at("status") == "incomplete" and not corrected.contains("waived_by")
    expect parts_of(crew.resend_list()) == ([], [])

    back = crew.record_until(1, 100, 199, last_year)
    expect back.text_at("status") == "overwritten" and not back.contains("waived_by")
    owed = crew.scientist.get("/owed")
    expect owed.int_at("items.0.packets_overwritten") == 100
    expect owed.int_at("items.0.packets_aboard") == 0
    refusal = crew.clear(1)
    expect refusal.status() == 409 and refusal.text_at("code") == "still_owed"
  })
}

test "a first recording, any other correction and a refused one all leave a waiver" {
  with_mistaken_waiver(crew => {
    expect crew.record_until(1, 100, 199, "2026-03-01T00:00:00Z").status() == 200
    expect crew.record_for_long(1, 100, 209).text_at("code") == "waived"
    _ = (crew.record_for_long(2, 200, 299), crew.waive(2))
    expect crew.record_until(2, 200, 299, "2099-03-01T00:00:00Z").status() == 200
    _ = (crew.waive(3), crew.record_for_long(3, 300, 399))

    for id in 1..=3 {
      product = crew.planner.get("/products/{id}")
      expect product.text_at("status") == "waived" and product.text_at("erasure") == "ready"
    }

    expect crew.resend_runs().is_empty() and crew.clear(1).status() == 200
    expect crew.correct().text_at("code") == "cleared"
    expect crew.planner.get("/products/1").int_at("waived_by") == 2
  })
}

test "it ends an earlier owner's waiver too, so handing the request back doesn't restore it" {
  with_mistaken_waiver(crew => {
    heir = add_scientist("cy", add_team("Dust"))
    _ = crew.hand_over(1, 2)
    expect not crew.correct().contains("waived_by")
    expect heir.get("/owed").int_at("items.0.packets_aboard") == 60

    _ = crew.hand_over(1, 1)
    expect crew.clear(1).text_at("code") == "still_owed"
  })
}

test "it ends a complete product's waiver, which can still be cleared" {
  with_mistaken_waiver(crew => {
    _ = crew.report(1, [(140, 199)])
    corrected = crew.correct()
    expect corrected.text_at("status") == "complete" and not corrected.contains("waived_by")
    expect crew.clear(1).status() == 200
  })
}

test "when a correction races a clearance, exactly one of them happens" {
  with_mistaken_waiver(crew => {
    (correction, clearance) = race(() => crew.correct(), () => crew.clear(1))
    product = crew.planner.get("/products/1")
    if clearance.status() == 200 {
      expect correction.text_at("code") == "cleared" and product.text_at("erasure") == "cleared"
      expect product.text_at("overwrite_at").starts_with("2026-02-01")
    } else {
      expect clearance.text_at("code") == "still_owed" and not product.contains("waived_by")
      expect correction.status() == 200
        and product.text_at("overwrite_at").starts_with("2099-02-01")
    }
  })
}
