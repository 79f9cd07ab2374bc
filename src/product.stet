// The rules for one product: which of its packets are still missing, and what may be done with it.
import ./packets { Packets, Run }

// What one or more reports say. A packet that's in both sets came twice, and once it was intact.
pub data Heard { good: Packets, damaged: Packets }

// Where a product is aboard the probe, and how much of it has yet to come home.
pub data Recording {
  span: Run,
  overwrite_at: Moment,
  missing: Packets,  // Those that have never arrived intact.
  unheard: Packets,  // Those that have never arrived at all. The rest of `missing` came damaged.
}

// `recording` is none until the observation has been made.
pub type Product { pub readonly id: Int, pub readonly recording: Recording? }

pub fn Product.restored(id: Int, take recording: Recording?) -> Product {
  Product { id, recording }
}

pub spec fn Product.includes(self, number: Int) -> Bool {
  @recording is some(recording) and recording.span.first <= number <= recording.span.last
}

pub spec fn Product.lacks(self, number: Int) -> Bool {
  @recording is some(recording) and recording.missing.has(number)
}

pub fn Product.missing_count(self) -> Int {
  if @recording is some(recording) { recording.missing.count() } else { 0 }
}

pub fn Product.is_complete(self) -> Bool {
  claim result == (@recording is not none and every number: Int { not @lacks(number) })

  recording = @recording else return false
  prove every number: Int { @lacks(number) == recording.missing.has(number) }
  recording.missing.is_empty()
}

// Says which packets are this product's, or corrects that. `so_far` is all that has been reported
// of them, since a report can come in before the planner has heard of the recording.
pub fn Product.record(edit self, span: Run, overwrite_at: Moment, so_far: Heard) {
  claim every number: Int { @includes(number) == (span.first <= number <= span.last) }
  claim every number: Int {
    @lacks(number) == (@includes(number) and not so_far.good.has(number))
  }

  missing = Packets.of([span]).without(so_far.good)
  @recording = Recording { span, overwrite_at, unheard: missing.without(so_far.damaged), missing }
}

pub fn Product.receive(edit self, heard: Heard) {
  claim every number: Int { @includes(number) == (old self).includes(number) }
  claim every number: Int {
    @lacks(number) == ((old self).lacks(number) and not heard.good.has(number))
  }

  // Progress moves by one for each packet that was missing and has now come intact, and by no more.
  claim (old self).missing_count() - @missing_count()
    == range_list(0, packets.max_number + 1)
      .count(number => { (old self).lacks(number) and heard.good.has(number) })

  edit recording = @recording else return
  proof packets.counts_each_once(recording.missing)
  recording.missing = recording.missing.without(heard.good)
  recording.unheard = recording.unheard.without(heard.good).without(heard.damaged)
  proof packets.counts_each_once(recording.missing)
}
