// The rule for which missing packets have been asked for, and may still come.
import ./packets { Packets }

// What a pass's open uplink lists, and what that pass's standing reports list as damaged. Either
// may leave out packets that aren't in the products that it's used for.
pub data OpenUplink { starts_at: Moment, listed: Packets, damaged: Packets }

// Whether a missing packet is awaited, if its product has that overwrite time.
pub spec fn is_coming(number: Int, overwrite_at: Moment, uplinks: [OpenUplink]) -> Bool {
  any uplink in uplinks {
    uplink.listed.has(number) and not uplink.damaged.has(number) and uplink.starts_at < overwrite_at
  }
}

// Returns the awaited packets of a product that lacks `missing`.
pub fn among(missing: Packets, overwrite_at: Moment, uplinks: [OpenUplink]) -> Packets {
  claim every number: Int {
    result.has(number) == (missing.has(number) and is_coming(number, overwrite_at, uplinks))
  }

  var found = Packets.of([])
  for uplink in uplinks {
    if uplink.starts_at < overwrite_at {
      found = found.union(missing.intersection(uplink.listed).without(uplink.damaged))
    }
  }

  found
}
