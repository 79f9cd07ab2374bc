// No route should be able to break the database's own rules, so these send it plain statements.
import error
import keys
import sql
import server/scenarios
import server/test_db
import ./scene {
  Crew, add_scientist, add_team, add_worker, divide_work, execute, execute_together, race,
  request_product, test_keys, with_crew, with_three_passes_ahead,
}

with scenarios
with Keys, keys.KeyChecks = test_keys()

fn send(statement: sql.Statement) -> Text { send_together([statement]) }

// Returns the name or the code of the rule that refused their transaction, or "saved".
fn send_together(statements: [sql.Statement]) -> Text {
  _ = execute_together(statements) catch e {
    expect e.status == 500
    return "{e.detail()}".strip_prefix("it broke the rule ") else "{e.code}"
  }

  "saved"
}

// The crew's scientist has the account 2, and her teammate has 5.
test "the database keeps a clearance as it was given" {
  with_crew(crew => {
    _ = add_scientist("bo", 1)
    (complete, waived) = (crew.add_product(0, 9), crew.add_product(10, 19))
    _ = crew.report(crew.add_pass("03-01", 100), [(0, 10)])
    _ = (crew.waive(waived), crew.clear(complete), crew.clear(waived))

    for id in [complete, waived] {
      expect send("update product set is_cleared = false where id = {id}") == "clearance_is_final"
      expect send("update product set overwrite_at = now() where id = {id}") == "clearance_is_final"
      expect send("delete from product where id = {id}") == "product_is_kept"
    }

    expect send("update product set waived_by = 5, waiver_team_id = 1 where id = {complete}")
      == "clearance_is_final"
    expect send("update product set first_packet = 1 where id = {complete}") == "clearance_is_final"

    _ = crew.report(1, [(11, 19)])
    expect send("update product set waived_by = null, waiver_team_id = null where id = {waived}")
      == "clearance_is_final"
    expect send("update product set name = 'Plume'") == "saved"
  })
}

test "the database keeps a waiver's name and its packets, until it's withdrawn" {
  with_crew(crew => {
    _ = add_scientist("bo", 1)
    id = crew.add_product(0, 9)
    _ = (crew.report(crew.add_pass("03-01", 100), [(0, 0)]), crew.waive(id))

    expect send("update product set waived_by = 5, waiver_team_id = 1")
      == "only_owner_changes_waiver"
    expect send("update product set first_packet = 1") == "only_owner_changes_waiver"
    expect send("update product set overwrite_at = now()") == "saved"
    expect send("update product set waived_by = null, waiver_team_id = null") == "saved"
    expect send("update product set first_packet = 1") == "saved"
    expect send("update product set waived_by = 5, waiver_team_id = 1") == "saved"
  })
}

test "the database lets no waiver outlast a move of the overwrite time from past to future" {
  with_crew(crew => {
    _ = crew.waive(crew.add_product(0, 9, overwrite_on: "02-01"))
    expect send("update product set overwrite_at = '2099-01-01'") == "reprieve_ends_waiver"
    expect send("update product set overwrite_at = '2027-02-02'") == "saved"
    expect send("""
      update product set overwrite_at = '2099-01-01', waived_by = null, waiver_team_id = null
      """)
      == "saved"
  })
}

test "the database takes a new product's waiver only from its own team" {
  with_crew(crew => {
    _ = (request_product(crew.scientist), add_scientist("cy", add_team("Dust")))
    for (id, team_id, outcome) in [(5, 2, "waiver_starts_with_owner"), (2, 1, "saved")] {
      expect send("""
        insert into product (request_id, team_id, name, usable_percent, waived_by, waiver_team_id)
        values (1, 1, 'Plume', 100, {id}, {team_id})
        """)
        == outcome
    }
  })
}

// The crew's operator has the account 3. Unlike the route, this changes no product.
fn bare_withdrawal(id: Int, by: Int = 3) -> sql.Statement {
  "update report set withdrawn_by = {by}, withdrawn_at = now() where id = {id}"
}

type ReportChange {}

test "the database lets an operator withdraw a report once, and nobody change or delete one" {
  with_crew(crew => {
    _ = (add_worker("olga", :operator), crew.add_pass("02-28", 100))
    _ = crew.report(crew.add_pass("03-01", 100), [(0, 9)])
    changes: List<sql.Fragment<ReportChange>> = [
      "id = 2",
      "pass_id = 1",
      "operator_id = 5",
      "submitted_at = now() - interval '1 day'",
      "good = damaged",
      "damaged = good",
      "new_packets = 1",
      "duplicate_packets = 1",
      "unmatched_packets = 1",
      "damaged_packets = 1",
    ]

    refused: Str = "report_is_only_withdrawn"
    for change in changes {
      expect send("update report set {change}") == refused
      expect send("update report set {change}, withdrawn_by = 3, withdrawn_at = now()") == refused
    }

    for other in [1, 2, 4] { expect send(bare_withdrawal(1, by: other)) == refused }
    expect send("delete from report") == "report_is_kept"

    expect send(bare_withdrawal(1)) == "saved"
    expect send(bare_withdrawal(1, by: 5)) == refused
    expect send("update report set withdrawn_by = null, withdrawn_at = null") == refused
    expect send("update report set good = damaged") == refused
    expect send("delete from report") == "report_is_kept"
  })
}

// The codes that the triggers raise.
const wrong_count: Str = "P0101"
const wrong_packets: Str = "P0102"
const left_missing: Str = "P0103"
const waiver_kept: Str = "P0104"
const still_counted: Str = "P0105"
const not_missing: Str = "P0106"

fn new_missing(ends: [Int], count: Int) -> sql.Statement {
  "update product set missing = {ends}::bigint[], missing_count = {count}, unheard_count = 0"
}

fn set_missing(ends: [Int], count: Int) -> Text { send(new_missing(ends, count)) }

test "the database keeps what's missing equal to a product's packets less the good ones" {
  with_crew(crew => {
    _ = crew.add_product(0, 9)
    _ = crew.report(crew.add_pass("02-27", 100), [(0, 1)])
    _ = crew.report(crew.add_pass("02-28", 100), [(5, 5)], damaged: [(9, 9)])

    expect set_missing([1, 4, 6, 9], 8) == wrong_packets  // It forgets an earlier report,
    expect set_missing([2, 9], 8) == wrong_packets        // or the latest.

    // It takes a damaged packet for a good one,
    expect set_missing([2, 4, 6, 8], 6) == wrong_packets
    expect set_missing([], 0) == wrong_packets  // or all of them.

    // The count is right, but not the packets.
    expect set_missing([2, 4, 7, 10], 7) == wrong_packets
    expect send("update product set last_packet = 10") == wrong_packets
    expect send("""
      update product set first_packet = null, last_packet = null, overwrite_at = null,
        missing = null, unheard = null, missing_count = null, unheard_count = null
      """)
      == wrong_packets
    expect send("""
      insert into product (request_id, team_id, name, usable_percent, first_packet, last_packet,
        overwrite_at, missing, unheard, missing_count, unheard_count)
      values (1, 1, 'Plume', 100, 20, 29, now(), array[20, 20], array[20, 20], 1, 1)
      """)
      == wrong_packets

    for count in [0, 6, 8] { expect set_missing([2, 4, 6, 9], count) == wrong_count }

    expect set_missing([2, 4, 6, 9, 9, 9], 8) == wrong_count
    expect set_missing([2, 4, 6, 7, 8, 9], 7) == "saved"
  })
}

// Unlike the route, this changes no product, and doesn't take the turn.
fn bare_report(first: Int, last: Int) -> sql.Statement {
  """
    insert into report (pass_id, operator_id, new_packets, duplicate_packets, unmatched_packets,
      damaged_packets, good, damaged)
    values (1, 3, 0, 0, 0, 0, int8multirange(int8range({first}, {last}, '[]')), int8multirange())
    """
}

test "the database refuses a report that leaves one of its good packets missing" {
  with_crew(crew => {
    _ = (crew.add_product(10, 19), crew.waive(crew.add_product(30, 39)))
    _ = crew.report(crew.add_pass("03-01", 100), [(12, 17)])
    for (first, last) in [(0, 10), (11, 17), (12, 18), (19, 29), (39, 50)] {
      expect send(bare_report(first, last)) == left_missing
    }

    for (first, last) in [(0, 9), (12, 17), (20, 29)] {
      expect send(bare_report(first, last)) == "saved"
    }
  })
}

test "the database has a withdrawal take just the packets that no standing report lists" {
  with_crew(crew => {
    _ = (crew.add_product(0, 9), crew.add_pass("03-01", 100))
    _ = (crew.report(1, [(0, 3)]), crew.report(1, [(2, 7)]))

    expect send(bare_withdrawal(2)) == still_counted
    expect send_together([bare_withdrawal(2), new_missing([5, 9], 5)]) == still_counted
    expect send_together([bare_withdrawal(2), new_missing([3, 9], 7)]) == wrong_packets
    expect send_together([bare_withdrawal(2), new_missing([4, 10], 7)]) == wrong_packets
    expect set_missing([4, 9], 6) == wrong_packets
    expect send_together([bare_withdrawal(2), new_missing([4, 9], 6)]) == "saved"

    // It's still the latest report, but its word no longer counts.
    expect set_missing([8, 9], 2) == wrong_packets
    expect set_missing([2, 9], 8) == wrong_packets
  })
}

test "the database checks what each product lost, whether at once or at the commit" {
  timing: sql.Statement = if each(true, false) {
    "set constraints all immediate"
  } else {
    "set constraints all deferred"
  }

  with_crew(crew => {
    _ = (crew.add_product(0, 9), crew.add_product(10, 19), crew.add_product(20, 29))
    _ = (crew.report(crew.add_pass("03-01", 100), [(0, 29)]), crew.report(1, [(20, 20)]))
    forget_all: sql.Statement = """
      update product set missing = array[first_packet, last_packet], missing_count = 10
      """

    // Only the last product is wrong.
    expect send_together([bare_withdrawal(1), forget_all, timing]) == wrong_packets

    // This withdrawal takes nothing, so its own check passes.
    expect send_together([timing, bare_withdrawal(2), forget_all]) == wrong_packets

    expect send_together([bare_withdrawal(1), bare_withdrawal(2), forget_all, timing]) == "saved"
    expect test_db.rows("select id from unchecked_loss").is_empty()
  })
}

test "the database checks every stretch of a withdrawal, and each gap in a product" {
  with_crew(crew => {
    divide_work()
    _ = (crew.add_product(0, 9), crew.add_product(10, 19), crew.add_product(20, 29))
    _ = crew.report(crew.add_pass("03-01", 100), [(0, 29)])
    _ = crew.report(1, [2, 4, 7, 12, 14, 17, 22, 24, 27].map(number => (number, number)))
    right: sql.Statement = """
      update product set missing_count = 7, missing = array(
        select first_packet + each from unnest(array[0, 1, 3, 3, 5, 6, 8, 9]) as each)
      """

    // One product still counts its first, a middle or its last packet, or has lost a good one.
    slips: List<(List<Int>, Int, Str)> = [
      ([1, 1, 3, 3, 5, 6, 8, 9], 6, still_counted),
      ([0, 1, 3, 3, 6, 6, 8, 9], 6, still_counted),
      ([0, 1, 3, 3, 5, 6, 8, 8], 6, still_counted),
      ([0, 3, 5, 6, 8, 9], 8, wrong_packets),
    ]

    for first in [0, 10, 20] {
      for (offsets, count, code) in slips {
        ends = offsets.map(offset => first + offset)
        wrong: sql.Statement = """
          update product set missing = {ends}::bigint[], missing_count = {count} where first_packet = {first}
          """

        expect send_together([bare_withdrawal(1), right, wrong]) == code
      }
    }

    expect send_together([bare_withdrawal(1), right]) == "saved"
  })
}

test "the database lets no waived or cleared product lose a packet" {
  with_crew(crew => {
    id = crew.add_product(0, 9)
    _ = (crew.report(crew.add_pass("03-01", 100), [(0, 4)]), crew.report(1, [(5, 6)]))
    _ = crew.waive(id)
    unwaive: sql.Statement = "update product set waived_by = null, waiver_team_id = null"

    expect send_together([bare_withdrawal(2), new_missing([5, 9], 5)]) == waiver_kept
    expect send_together([bare_withdrawal(2), unwaive, new_missing([5, 9], 5)]) == "saved"

    _ = (crew.waive(id), crew.clear(id))
    expect send(bare_withdrawal(1)) == still_counted
    expect send_together([bare_withdrawal(1), new_missing([0, 9], 10)]) == waiver_kept
  })
}

fn bare_recording() -> sql.Statement {
  """
    update product set first_packet = 0, last_packet = 9, overwrite_at = now(),
      missing = array[0, 9], unheard = array[0, 9], missing_count = 10, unheard_count = 10
    """
}

test "a report and a recording that both skip the turn can't miss each other" {
  with_crew(crew => {
    _ = (request_product(crew.scientist), crew.add_pass("03-01", 100))
    outcomes = race(() => send(bare_report(0, 4)), () => send(bare_recording()))
    expect outcomes == ("saved", wrong_packets) or outcomes == (left_missing, "saved")
  })
}

// A simulation can't make two commits overlap, so this looks for the lock that keeps them apart.
test "the check of a report, a withdrawal or a recording holds the turn until its commit" {
  statement = match each(0..3) {
    0 => bare_report(0, 4)
    1 => bare_withdrawal(1)
    else => bare_recording()
  }

  with_crew(crew => {
    _ = (request_product(crew.scientist), crew.report(crew.add_pass("03-01", 100), [(20, 29)]))
    own_turn: sql.Statement = "select id from turn where xmax = pg_current_xact_id()::xid"
    expect execute_together(["set constraints all immediate", statement, own_turn]) == 1
  })
}

// ## Uplinks

fn bare_item(pass_id: Int, ends: [Int], count: Int) -> sql.Statement {
  """
    insert into uplink_item (pass_id, is_repeat, product_id, overwrite_at, packet_count, packets)
    values ({pass_id}, true, 1, now(), {count}, {ends}::bigint[])
    """
}

fn bare_uplink(count: Int) -> sql.Statement {
  """
    update pass set uplink = 'open', uplinked_by = 3, uplinked_at = now(), uplinked_packets = {count}
    where id = 2
    """
}

test "the database takes an uplink only of missing packets, truly counted" {
  with_three_passes_ahead(_ => {
    for ends in [[179, 181], [198, 200], [270, 272]] {
      expect send_together([bare_uplink(3), bare_item(2, ends, 3)]) == not_missing
    }

    expect send_together([bare_uplink(3), bare_item(2, [180, 199], 3)]) == wrong_count
    expect send_together([bare_uplink(3), bare_item(2, [180, 183], 4)]) == "uplink_adds_up"
    expect send(bare_item(2, [180, 182], 3)) == "uplink_adds_up"
    expect send_together([bare_uplink(3), bare_item(2, [180, 181, 199, 199], 3)]) == "saved"
  })
}

type PassChange {}

test "the database lets an uplink be closed once, and nobody change or delete one" {
  with_three_passes_ahead(crew => {
    _ = (crew.uplink(2), crew.move_pass(3, "01-02", 0, year: 2099), crew.uplink(3))
    changes: List<sql.Fragment<PassChange>> = [
      "id = 9",
      "uplinked_by = 4",
      "uplinked_at = now() - interval '1 day'",
      "uplink = 'none', uplinked_by = null, uplinked_at = null, uplinked_packets = null",
    ]

    for change in changes {
      expect send("update pass set {change} where id = 3") == "uplink_is_only_closed"
    }

    expect send("delete from pass where id = 3") == "uplink_is_kept"
    expect send("update uplink_item set is_repeat = true") == "uplink_item_is_final"
    expect send(bare_item(3, [180, 180], 1)) == "uplink_adds_up"
    expect send_together([
      "delete from uplink_item where product_id = 1",
      bare_item(2, [180, 199], 20),
    ]) == "uplink_item_is_kept"

    expect send("update pass set uplink = 'closed' where id = 2") == "saved"
    expect send("update pass set uplink = 'open' where id = 2") == "uplink_is_only_closed"
  })
}

test "the database keeps a pass's capacity from falling below its uplink" {
  with_three_passes_ahead(crew => {
    _ = crew.uplink(2)
    expect execute("update pass set capacity = 24 where id = 2") fails error.Error {
      status: 400,
      ..,
    }

    expect crew.planner.get("/passes/2").int_at("capacity") == 25
  })
}

// ## Handovers
// Team 1's scientists have the accounts 2 and 5, and team 2's have 6 and 7.

fn with_second_team(scene: fn(Crew)) {
  with_crew(crew => {
    _ = (add_scientist("bo", 1), add_scientist("cy", add_team("Dust")), add_scientist("di", 2))
    _ = crew.add_product(0, 9)
    scene(crew)
  })
}

test "the database keeps a request and its products in one team" {
  with_second_team(crew => {
    expect execute("update product set team_id = 2") fails _
    expect crew.planner.get("/products/1").int_at("team_id") == 1
    expect send("update request set team_id = 2") == "saved"
    expect crew.planner.get("/products/1").int_at("team_id") == 2
  })
}

test "the database has a request name a scientist of its first team, for good" {
  with_second_team(_ => {
    for (id, outcome) in [(4, "requested_by_owner"), (6, "requested_by_owner"), (5, "saved")] {
      expect send("insert into request (team_id, requested_by, title) values (1, {id}, 'Flyby')")
        == outcome
    }

    expect send("update request set requested_by = 6") == "requester_is_kept"
  })
}

test "the database lets only the new owner replace a waiver, and clears nothing under the old one" {
  with_second_team(crew => {
    _ = (crew.waive(1), crew.hand_over(1, 2))
    clear: sql.Statement = "update product set is_cleared = true"
    expect send(clear) == "only_owners_waiver_clears"
    expect send("update product set waived_by = 5") == "only_owner_changes_waiver"
    expect send("update product set waived_by = 6, waiver_team_id = 2") == "saved"
    expect send("update product set waived_by = 7") == "only_owner_changes_waiver"
    expect send(clear) == "saved"
  })
}
