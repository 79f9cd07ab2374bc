// The rules for one product: which of its packets are still missing, and what may be done with it.
import ./packets { Packets, Run }

// What one or more reports say. A packet that's in both sets came twice, and once it was intact.
pub data Heard { good: Packets, damaged: Packets }

pub fn Heard.listed(self) -> Packets { @good.union(@damaged) }

// What's no longer known once a report is withdrawn: that these packets came intact, and that these
// came at all.
pub data Loss { good: Packets, heard: Packets }

// `standing` is what the other reports say, at least of the packets that `withdrawn` lists. It may
// leave out damaged copies of its good packets.
pub fn Loss.of(withdrawn: Heard, standing: Heard) -> Loss {
  Loss {
    good: withdrawn.good.without(standing.good),
    heard: withdrawn.listed().without(standing.good).without(standing.damaged),
  }
}

// Where a product is aboard the probe, and how much of it has yet to come home.
pub data Recording {
  span: Run,
  overwrite_at: Moment,
  missing: Packets,  // Those that no standing report lists as good.
  unheard: Packets,  // Those that none lists at all. The rest of `missing` came damaged.
}

// A scientist, and the team that they're on.
pub data Member { id: Int, team_id: Int }

pub type Product {
  pub readonly id: Int,
  pub readonly team_id: Int,           // Its owner.
  pub readonly recording: Recording?,  // None until the observation has been made.
  pub readonly waived_by: Member?,     // Who gave up the rest of it, perhaps for an earlier owner.
  pub readonly is_cleared: Bool,       // Whether it's cleared for erasing.
}
  claim if @is_cleared {
    @recording is some(recording) and (recording.missing.runs.is_empty() or @waived_by is not none)
  }

  // A product only changes hands with its request.
  claim every method { @id == old @id and @team_id == old @team_id }

  // A clearance is final. After it, more packets may come home, and none is ever lost.
  claim every method {
    if old @is_cleared {
      @is_cleared and @waived_by == old @waived_by and @is_placed_like(old self)
    }
  }

  claim every method {
    every number: Int {
      if old @is_cleared and @lacks(number) { (old self).lacks(number) }
    }
  }

pub type Refusal =
  | not_owner
  | not_recorded
  | still_owed
  | inherited_waiver
  | waived
  | cleared
  | would_lose_packets

// Builds a product from its row, whose constraints say what this requires.
pub fn Product.restored(
  id: Int,
  team_id: Int,
  take recording: Recording?,
  waived_by: Member?,
  is_cleared: Bool,
) -> Product {
  require not is_cleared
    or (recording is some(aboard) and (aboard.missing.runs.is_empty() or waived_by is not none))

  Product { id, team_id, recording, waived_by, is_cleared }
}

pub spec fn Product.includes(self, number: Int) -> Bool {
  @recording is some(recording) and recording.span.first <= number <= recording.span.last
}

pub spec fn Product.lacks(self, number: Int) -> Bool {
  @recording is some(recording) and recording.missing.has(number)
}

spec fn Product.has(self, number: Int) -> Bool { @includes(number) and not @lacks(number) }

spec fn Product.never_heard(self, number: Int) -> Bool {
  @recording is some(recording) and recording.unheard.has(number)
}

pub spec fn Product.is_placed_like(self, other: Product) -> Bool {
  @recording?.span == other.recording?.span
    and @recording?.overwrite_at == other.recording?.overwrite_at
}

spec fn Product.is_overwritten(self, now: Moment) -> Bool {
  @recording is some(recording) and recording.overwrite_at <= now
}

pub fn Product.missing_count(self) -> Int {
  if @recording is some(recording) { recording.missing.count() } else { 0 }
}

pub fn Product.is_complete(self) -> Bool {
  claim result == (@recording is not none and every number: Int { not @lacks(number) })

  recording = @recording else return false
  recording.missing.is_empty()
}

fn Product.is_waived_by_owner(self) -> Bool {
  @waived_by is some(giver) and giver.team_id == @team_id
}

// Says which packets are this product's, or corrects that. `so_far` is all that has been reported
// of them, since a report can come in before the planner has heard of the recording.
pub fn Product.record(edit self, span: Run, overwrite_at: Moment, so_far: Heard, now: Moment) {
  claim if succeeds {
    every number: Int {
      @includes(number) == (span.first <= number <= span.last)
        and @lacks(number) == (@includes(number) and not so_far.good.has(number))
        and @never_heard(number) == (@lacks(number) and not so_far.damaged.has(number))
    }
  }

  claim if succeeds { @recording?.overwrite_at == overwrite_at } else { self == old self }
  claim @is_cleared == old @is_cleared
  claim if succeeds {
    @waived_by
      == if (old self).is_overwritten(now) and now < overwrite_at { none } else { old @waived_by }
  }

  // No team is left having given up data that it thought was gone, and that's still aboard.
  claim if (old self).is_overwritten(now) and @waived_by is not none { @is_overwritten(now) }

  // It's refused once it's cleared, or if it would move a waiver to other packets, and only then.
  spec is_moved = old @recording is some(was) and was.span != span
  claim fails == (@is_cleared or (@waived_by is not none and is_moved))

  if @is_cleared { fail Refusal.cleared }

  // The owner gave up what was missing from the old packets, and the new ones might lack far more.
  if @waived_by is not none and @recording is some(before) and before.span != span {
    fail Refusal.waived
  }

  // The owner may have given it up only because it seemed to be gone.
  if @recording is some(before) and before.overwrite_at <= now < overwrite_at { @waived_by = none }

  missing = Packets.of([span]).without(so_far.good)
  @recording = Recording { span, overwrite_at, unheard: missing.without(so_far.damaged), missing }
}

pub fn Product.receive(edit self, heard: Heard) {
  claim @waived_by == old @waived_by and @is_cleared == old @is_cleared
  claim @is_placed_like(old self)
  claim every number: Int { @includes(number) == (old self).includes(number) }
  claim every number: Int {
    @lacks(number) == ((old self).lacks(number) and not heard.good.has(number))
  }

  claim every number: Int {
    @never_heard(number)
      == ((old self).never_heard(number)
        and not (heard.good.has(number) or heard.damaged.has(number)))
  }

  // Progress moves by one for each packet that was missing and has now come intact, and by no more.
  claim (old self).missing_count() - @missing_count()
    == range_list(0, packets.max_number + 1)
      .count(number => { (old self).lacks(number) and heard.good.has(number) })

  edit recording = @recording else return
  proof packets.counts_each_once(recording.missing)
  recording.missing = recording.missing.without(heard.good)
  recording.unheard = recording.unheard.without(heard.good).without(heard.damaged)
  proof packets.counts_each_once(recording.missing)
}

// Takes back what only a withdrawn report had said.
pub fn Product.forget(edit self, loss: Loss) {
  spec loses_packets = any number: Int { (old self).has(number) and loss.good.has(number) }
  claim fails == (@is_cleared and loses_packets)
  claim @is_cleared == old @is_cleared and @is_placed_like(old self)
  claim if succeeds {
    every number: Int {
      @lacks(number) == ((old self).lacks(number) or (@includes(number) and loss.good.has(number)))
        and @never_heard(number)
          == ((old self).never_heard(number) or (@includes(number) and loss.heard.has(number)))
    }
  } else {
    self == old self
  }

  claim if succeeds {
    @waived_by == if loses_packets { none } else { old @waived_by }
  }

  // No team is left having given up a packet that it thought it had.
  claim every number: Int {
    if @waived_by is not none and @lacks(number) { (old self).lacks(number) }
  }

  edit recording = @recording else return
  whole = Packets.of([recording.span])
  lost = whole.intersection(loss.good).without(recording.missing)
  if not lost.is_empty() {
    if @is_cleared { fail Refusal.would_lose_packets }
    @waived_by = none
    recording.missing = recording.missing.union(lost)
  }

  recording.unheard = recording.unheard.union(whole.intersection(loss.heard))
}

// Gives up whatever is still missing, or the whole observation if it hasn't been made.
pub fn Product.waive(edit self, scientist_id: Int, team_id: Int) {
  claim succeeds == (team_id == @team_id and not @is_cleared)
  claim @recording == old @recording and @is_cleared == old @is_cleared

  // A waiver keeps the name of the first of the owner's scientists to give it.
  claim if succeeds {
    if old @waived_by is some(first) and first.team_id == @team_id {
      @waived_by == first
    } else {
      @waived_by == Member { id: scientist_id, team_id }
    }
  } else {
    self == old self
  }

  if team_id != @team_id { fail Refusal.not_owner }
  if @is_cleared { fail Refusal.cleared }
  if not @is_waived_by_owner() { @waived_by = Member { id: scientist_id, team_id } }
}

pub fn Product.withdraw_waiver(edit self, team_id: Int) {
  claim succeeds == (team_id == @team_id and not @is_cleared)
  claim if succeeds { @waived_by is none } else { self == old self }
  claim @recording == old @recording and @is_cleared == old @is_cleared

  if team_id != @team_id { fail Refusal.not_owner }
  if @is_cleared { fail Refusal.cleared }
  @waived_by = none
}

pub fn Product.clear(edit self) {
  claim succeeds
    == (@recording is not none
      and (old @is_cleared or @is_complete() or @waived_by?.team_id == @team_id))
  claim @is_cleared == succeeds
  claim @recording == old @recording and @waived_by == old @waived_by

  // Erasing never costs a team a packet that it still wants.
  claim if @is_cleared and @waived_by is none {
    every number: Int { not @lacks(number) }
  }

  // Nor does one team give up a packet on behalf of another.
  claim every number: Int {
    if @is_cleared and not old @is_cleared and @lacks(number) {
      @waived_by is some(giver) and giver.team_id == @team_id
    }
  }

  if @is_cleared { return }
  if @recording is none { fail Refusal.not_recorded }
  if not @is_complete() {
    if @waived_by is none { fail Refusal.still_owed }
    if not @is_waived_by_owner() { fail Refusal.inherited_waiver }
  }

  @is_cleared = true
}

// It has just the packets that `heard` lists as good, and has heard of just those that it lists.
spec fn Product.agrees_with(self, heard: Heard) -> Bool {
  every number: Int {
    @lacks(number) == (@includes(number) and not heard.good.has(number))
      and @never_heard(number) == (@lacks(number) and not heard.damaged.has(number))
  }
}

// It says the same of that packet, apart from any damaged copy of a good one.
spec fn Heard.matches(self, other: Heard, number: Int) -> Bool {
  @good.has(number) == other.good.has(number)
    and (@good.has(number) or @damaged.has(number) == other.damaged.has(number))
}

// Once a report is withdrawn, a product's packets are as if it had never come. `rest` is what all
// the other reports say. `withdrawn` need only be the part of the report that's in this product,
// and `standing` the part of the rest which that lists.
pub proof fn withdrawal_undoes_report(
  without_it: Product,
  report: Heard,
  rest: Heard,
  withdrawn: Heard,
  standing: Heard,
) {
  require without_it.agrees_with(rest)
  require every number: Int {
    if without_it.includes(number) { withdrawn.matches(report, number) }
  }

  require every number: Int {
    if withdrawn.good.has(number) or withdrawn.damaged.has(number) {
      standing.matches(rest, number)
    }
  }

  claim if reported_and_withdrawn(without_it, report, withdrawn, standing) returns after {
    after.agrees_with(rest)
  }
}

fn reported_and_withdrawn(
  take product: Product,
  report: Heard,
  withdrawn: Heard,
  standing: Heard,
) -> Product {
  product.receive(report)
  product.forget(Loss.of(withdrawn, standing))
  product
}
