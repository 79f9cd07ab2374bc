// No route should be able to break the database's own rules, so these send it plain statements.
import keys
import sql
import server/scenarios
import server/test_db
import ./scene { add_scientist, request_product, test_keys, with_crew }

with scenarios
with Keys, keys.KeyChecks = test_keys()

// Returns the name of the rule that refused it, any other complaint, or "saved".
fn send(statement: sql.Statement) -> Text {
  with db.Pool = db.new_pool(), db.Db = test_db.of_scene() {
    _ = db.execute(statement) catch e { return "{e.detail()}".trim_prefix("it broke the rule ") }
  }

  "saved"
}

// The crew's scientist has the account 2, and her teammate has 5.
test "the database keeps a clearance as it was given" {
  with_crew(crew => {
    _ = add_scientist("bo", 1)
    (complete, waived) = (crew.add_product(0, 9), crew.add_product(10, 19))
    _ = crew.report(crew.add_pass("03-01", 100), [(0, 10)])
    _ = (crew.waive(waived), crew.clear(complete), crew.clear(waived))

    for id in [complete, waived] {
      expect send("update product set is_cleared = false where id = {id}") == "clearance_is_final"
      expect send("update product set overwrite_at = now() where id = {id}") == "clearance_is_final"
      expect send("delete from product where id = {id}") == "product_is_kept"
    }

    expect send("update product set waived_by = 5 where id = {complete}") == "clearance_is_final"
    expect send("update product set first_packet = 1 where id = {complete}") == "clearance_is_final"

    _ = crew.report(1, [(11, 19)])
    expect send("update product set waived_by = null where id = {waived}") == "clearance_is_final"
    expect send("update product set name = 'Plume'") == "saved"
  })
}

test "the database keeps a waiver's name and its packets, until it's withdrawn" {
  with_crew(crew => {
    _ = add_scientist("bo", 1)
    id = crew.add_product(0, 9)
    _ = (crew.report(crew.add_pass("03-01", 100), [(0, 0)]), crew.waive(id))

    expect send("update product set waived_by = 5") == "waiver_stays_as_given"
    expect send("update product set first_packet = 1") == "waiver_stays_as_given"
    expect send("update product set overwrite_at = now()") == "saved"
    expect send("update product set waived_by = null") == "saved"
    expect send("update product set first_packet = 1") == "saved"
    expect send("update product set waived_by = 5") == "saved"
  })
}

test "the database lets no report be changed or taken back" {
  with_crew(crew => {
    _ = crew.report(crew.add_pass("03-01", 100), [(0, 9)])
    expect send("update report set good = damaged") == "report_is_final"
    expect send("delete from report") == "report_is_kept"
  })
}
