// What a correction of a product's overwrite time does to its waiver.
import keys
import server/scenarios { Reply }
import ./scene { Crew, request_product, test_keys, with_crew }

with scenarios
with Keys, keys.KeyChecks = test_keys()

const last_year: Str = "2026-02-01T00:00:00Z"

// Product 1 was recorded as 100 to 199 with last year's date, has 100 to 139, and is waived.
// Products 2 and 3 are requested. Pass 1 is past, and pass 2 is the next.
fn with_mistaken_waiver(scene: fn(Crew)) {
  with_crew(crew => {
    for _ in 0..3 { _ = request_product(crew.scientist) }
    _ = crew.record_until(1, 100, 199, last_year)
    _ = crew.report(crew.add_pass("01-01", 500), [(100, 139)])
    _ = crew.planner.post("/passes", `{"starts_at":"2099-01-01T00:00:00Z","capacity":500}`)
    expect crew.status_of(1) == "overwritten" and crew.waive(1).status() == 200
    scene(crew)
  })
}

fn Crew.correct(self) -> Reply { @record_for_long(1, 100, 199) }

test "a correction from the past into the future ends a waiver, and the team may give another" {
  with_mistaken_waiver(crew => {
    corrected = crew.correct()
    expect corrected.text_at("status") == "incomplete" and corrected.text_at("erasure") == "blocked"
    expect not corrected.contains("waived_by") and corrected.int_at("progress.received") == 40
    expect crew.scientist.get("/owed").int_at("items.0.packets_aboard") == 60
    expect crew.resend_runs() == [(140, 199)]
    expect crew.clear(1).text_at("code") == "still_owed"

    _ = crew.waive(1)
    expect crew.correct().text_at("status") == "waived" and crew.clear(1).status() == 200
  })
}
