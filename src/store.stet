// Loads products from their rows, and saves what has changed.
import error
import sql { Row }
import server/db { Tx }
import ./access { Products, Turn }
import ./packets { Number, Packets, Run }
import ./product { Member, Product, Recording, Refusal }
import ./stored_sets { from_ends, to_ends }

// Its fields are all none until the product is recorded. Its sets are stored as their ends, and the
// counts are there so that lists needn't read those.
data RecordingColumns is Row {
  first_packet: Number? = none,
  last_packet: Number? = none,
  overwrite_at: Moment? = none,
  missing: List<Number>? = none,
  unheard: List<Number>? = none,
  missing_count: Int? = none,
  unheard_count: Int? = none,
}

data StoredProduct is Row {
  id: Int,
  team_id: Int,
  recording: RecordingColumns,
  waived_by: Int?,
  waiver_team_id: Int?,
  is_cleared: Bool,
}

// The only way to change a product. Fails with 404 if `rows` has none with that id. If the product
// refuses, this saves nothing and returns why.
pub fn try_update(
  edit tx: Tx,
  _: Turn,
  rows: sql.Writable<Products, sql.Everyone>,
  id: Int,
  change: fn(edit Product) fails Refusal,
) -> Refused? {
  before = error.found(tx.find<StoredProduct>(rows, id))
  var changed = before.load()
  change(edit changed) catch reason { return Refused { product_id: id, reason } }
  tx.save(rows, before, stored(changed))
  none
}

// Like `try_update`, but a refusal fails the call.
pub fn update(
  edit tx: Tx,
  turn: Turn,
  rows: sql.Writable<Products, sql.Everyone>,
  id: Int,
  change: fn(edit Product) fails Refusal,
) {
  if try_update(edit tx, turn, rows, id, change) is some(refused) { fail refused.as_error() }
}

pub data Refused { product_id: Int, reason: Refusal }

pub fn Refused.as_error(self) -> error.Error {
  match @reason {
    :not_owner => error.not_found()  // A scientist isn't told that another team's product exists.
    :not_recorded => error.conflict("It hasn't been recorded.", code: "not_recorded")
    :still_owed => error.conflict("It's neither complete nor waived.", code: "still_owed")
    :inherited_waiver => error.conflict(
      "An earlier owner waived it, and the team that has it now hasn't.",
      code: "still_owed",
    )
    :waived => error.conflict("Its owner has to withdraw the waiver first.", code: "waived")
    :cleared => error.conflict("It's already cleared for erasing.", code: "cleared")
    :would_lose_packets => error.conflict(
      "Product {@product_id} is cleared for erasing, and would lose packets.",
      code: "cleared",
    )
  }
}

pub fn load_all(edit tx: Tx, rows: sql.Rows<Products>) -> List<Product> {
  tx.all<StoredProduct>("select * from {rows}").map(each => each.load())
}

fn StoredProduct.load(self) -> Product {
  Product.restored(@id, @team_id, @recording.load(), @waiver_giver(), @is_cleared)
}

fn StoredProduct.waiver_giver(self) -> Member? {
  Member { id: try @waived_by, team_id: try @waiver_team_id }
}

fn RecordingColumns.load(self) -> Recording? {
  Recording {
    span: Run { first: try @first_packet, last: try @last_packet },
    overwrite_at: try @overwrite_at,
    missing: from_ends(try @missing),
    unheard: from_ends(try @unheard),
  }
}

fn stored(changed: Product) -> StoredProduct {
  StoredProduct {
    id: changed.id,
    team_id: changed.team_id,
    recording: changed.recording.map(recording => columns_of(recording)) else RecordingColumns {},
    waived_by: changed.waived_by?.id,
    waiver_team_id: changed.waived_by?.team_id,
    is_cleared: changed.is_cleared,
  }
}

fn columns_of(recording: Recording) -> RecordingColumns {
  RecordingColumns {
    first_packet: recording.span.first,
    last_packet: recording.span.last,
    overwrite_at: recording.overwrite_at,
    missing: to_ends(recording.missing.runs),
    unheard: to_ends(recording.unheard.runs),
    missing_count: recording.missing.count(),
    unheard_count: recording.unheard.count(),
  }
}

// Turning a product into its row and back changes nothing that a decision reads.
pub proof fn reads_back(saved: Product) {
  claim if stored(saved) returns row and row.load() returns loaded {
    loaded.id == saved.id
      and loaded.team_id == saved.team_id
      and loaded.waived_by == saved.waived_by
      and loaded.is_cleared == saved.is_cleared
      and loaded.is_placed_like(saved)
      and every number: Int { loaded.lacks(number) == saved.lacks(number) }
  }
}
