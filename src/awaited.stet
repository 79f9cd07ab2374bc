// The rule for which missing packets have been asked for, and may still come.
import ./packets { Packets, Run, covers }

// What a pass's open uplink lists, and what that pass's standing reports list as damaged. Either
// may leave out packets that aren't in the products that it's used for.
pub data OpenUplink { starts_at: Moment, listed: Packets, damaged: Packets }

spec fn OpenUplink.brings(self, number: Int) -> Bool {
  @listed.has(number) and not @damaged.has(number)
}

// Whether a missing packet is awaited, if its product has that overwrite time.
pub spec fn is_coming(number: Int, overwrite_at: Moment, uplinks: [OpenUplink]) -> Bool {
  any uplink in uplinks {
    uplink.listed.has(number) and not uplink.damaged.has(number) and uplink.starts_at < overwrite_at
  }
}

// Returns the awaited packets of a product that lacks `missing`.
pub fn among(missing: Packets, overwrite_at: Moment, uplinks: [OpenUplink]) -> Packets {
  claim every number: Int {
    result.has(number) == (missing.has(number) and is_coming(number, overwrite_at, uplinks))
  }

  var found = List<Run>()
  for at, uplink in uplinks {
    invariant every number: Int {
      covers(found, number)
        == (missing.has(number) and is_coming(number, overwrite_at, uplinks[..at]))
    }

    if uplink.starts_at < overwrite_at { found += uplink.may_bring(missing).runs }
  }

  Packets.of(found)
}

fn OpenUplink.may_bring(self, wanted: Packets) -> Packets {
  claim every number: Int {
    result.has(number) == (wanted.has(number) and @brings(number))
  }

  wanted.intersection(@listed).without(@damaged)
}

// Open uplinks, trimmed so that each wanted packet is only in the first that may bring it. So they
// take no more room than those packets do, however often they repeat each other.
pub type TrimmedUplinks {
  pub readonly uplinks: List<OpenUplink>,
  pub readonly uncovered: Packets,  // The wanted packets that none of them may bring.
}

pub fn TrimmedUplinks.new(take wanted: Packets) -> TrimmedUplinks {
  claim result.uplinks.size == 0
    and every number: Int { result.wants(number) == wanted.has(number) }

  TrimmedUplinks { uplinks: [], uncovered: wanted }
}

spec fn TrimmedUplinks.wants(self, number: Int) -> Bool {
  @uncovered.has(number) or any uplink in @uplinks { uplink.brings(number) }
}

pub fn TrimmedUplinks.add(edit self, next: OpenUplink) {
  require @uplinks.all(earlier => earlier.starts_at <= next.starts_at)
  claim every number: Int { @wants(number) == (old self).wants(number) }

  // A wanted packet is awaited just as if all of `next` had been kept.
  claim every number: Int {
    every overwrite_at: Moment {
      if (old self).wants(number) {
        is_coming(number, overwrite_at, @uplinks)
          == (is_coming(number, overwrite_at, old @uplinks)
            or (next.brings(number) and next.starts_at < overwrite_at))
      }
    }
  }

  listed = next.may_bring(@uncovered)
  if listed.is_empty() { return }
  @uncovered = @uncovered.without(listed)
  @uplinks.push(OpenUplink { starts_at: next.starts_at, listed, damaged: Packets.of([]) })
}
