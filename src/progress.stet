// Judges a recorded product by how many of its packets have come home.
import json { Json }

// `missing` includes `damaged`, which are those that have only ever arrived damaged, and `awaited`,
// which may still come. A packet can be both.
pub data Progress is Json { total: Int, received: Int, missing: Int, damaged: Int, awaited: Int }

pub type Percent = Int where 1 <= it <= 100

pub fn Progress.is_usable(self, needed: Percent) -> Bool {
  require 0 <= @received <= @total, @total > 0

  // Nothing is rounded in the product's favor.
  claim result == (@received * 100 / @total >= needed)
  claim if @received == @total { result }
  claim if @received == 0 or (needed == 100 and @received < @total) { not result }

  @received * 100 >= @total * needed
}
