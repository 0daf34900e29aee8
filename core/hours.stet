// When a branch or a warehouse is open, and how late it can start to pack an order.

import ./minutes { Minute }

// One stretch of open time on a particular date. A holiday is a date that has none.
pub data Opening { opens: Minute, closes: Minute } where opens < closes

pub type Hours { pub readonly openings: List<Opening> }
  claim are_apart(@openings)

spec fn are_apart(openings: [Opening]) -> Bool {
  every j in 0..openings.size {
    every i in 0..j { openings[i].closes < openings[j].opens }
  }
}

// The openings may be in any order. Those that touch or overlap are joined, so that no minute
// counts twice.
pub fn Hours.new(openings: [Opening]) -> Hours {
  var joined = List<Opening>()
  for opening in openings.sorted_by(each => each.opens) {
    if joined.last() is some(last) and opening.opens <= last.closes {
      joined[joined.size - 1] = Opening { ..last, closes: max(last.closes, opening.closes) }
    } else {
      joined.push(opening)
    }
  }

  Hours { openings: joined }
}

// Returns the last minute at which packing can start, for a courier who collects at `cutoff`.
// Packing pauses while the doors are shut. Returns none if they're shut when the courier comes, or
// there isn't enough open time before then.
pub fn Hours.deadline(self, cutoff: Minute, packing_minutes: u32) -> Minute? {
  claim if result is some(start) { start + packing_minutes <= cutoff }
  claim if result is not none { @openings.any(each => each.opens <= cutoff <= each.closes) }

  claim if @openings.any(each => each.opens + packing_minutes <= cutoff <= each.closes) {
    result is some(start) and start + packing_minutes == cutoff
  }

  begun = @openings.partition_point(each => each.opens <= cutoff)
  if begun == 0 or @openings[begun - 1].closes < cutoff { return none }

  var left = Int(packing_minutes)
  for at in reverse 0..begun {
    opening = @openings[at]
    end = Int(min(opening.closes, cutoff))
    if end - left >= opening.opens { return Minute(end - left) }
    left -= end - opening.opens
  }

  none
}
