import keys
import server/scenarios { kill, start, wait }
import server/test_db
import ./scene { Crew, add_worker, admin, runs_in, test_keys, with_crew, with_three_passes_ahead }

with scenarios
with Keys, keys.KeyChecks = test_keys()

fn Crew.saved_uplink(self, id: Int) -> scenarios.Reply { @planner.get("/passes/{id}/uplink") }

test "only the next pass is uplinked, with its resend list, and then the one after is next" {
  with_three_passes_ahead(crew => {
    for id in [3, 1] {
      refusal = crew.uplink(id)
      expect refusal.status() == 409 and refusal.text_at("code") == "not_next"
    }

    list = crew.resend_list()
    expect list.text_at("pass.uplink") == "none"

    uplink = crew.uplink(2)
    expect uplink.status() == 200 and uplink.json_at("items") == list.json_at("items")
    expect runs_in(uplink, "items") == [(180, 199), (270, 274)]
    expect uplink.int_at("packet_count") == 25 and uplink.text_at("pass.uplink") == "open"
    expect uplink.json_at("pass") == crew.scientist.get("/passes/2").body
    expect crew.resend_list().int_at("pass.id") == 3
  })
}

test "an uplink is a record, whoever asks again and whatever has happened since" {
  with_three_passes_ahead(crew => {
    (otto_id, second) = (3, Crew { ..crew, operator: add_worker("olga", :operator) })
    wait(1h)
    first = crew.uplink(2)
    expect first.int_at("uplinked_by") == otto_id
    expect first.text_at("uplinked_at").starts_with("2027-03-01T10:00:")

    _ = (crew.report(2, [(180, 199)]), crew.record(2, 272, 400))
    wait(1h)
    kill()
    start([])

    rows = test_db.read_rows()
    again = second.uplink(2)
    expect again.status() == 200 and again.body == first.body and test_db.read_rows() == rows
    expect crew.saved_uplink(2).body == first.body
  })
}

test "an uplink may be empty, and with no next pass none is saved" {
  with_crew(crew => {
    (past, next) = (crew.add_pass("02-28", 5), crew.add_pass("03-02", 5))
    uplink = crew.uplink(next)
    expect uplink.int_at("packet_count") == 0 and uplink.json_at("items") == "[]"
    expect crew.saved_uplink(next).body == uplink.body
    expect crew.uplink(past).text_at("code") == "not_next"
  })
}

test "only operators uplink, scientists can't read one, and what isn't there is a 404" {
  with_three_passes_ahead(crew => {
    refused = crew.scientist.post("/passes/1/reports", "\{}")
    for other in [crew.scientist, crew.planner, admin()] {
      reply = other.put("/passes/2/uplink", "")
      expect reply.status() == 403 and reply.body == refused.body
    }

    for reply in [crew.uplink(999), crew.saved_uplink(999), crew.saved_uplink(2)] {
      expect reply.status() == 404
    }

    expect crew.uplink(2).status() == 200
    expect crew.scientist.get("/passes/2/uplink").body == refused.body
    expect crew.operator.get("/passes/2/uplink").status() == 200
  })
}
