// When a branch or a warehouse is open, and how late it can start to pack an order.

import ./minutes { Minute }

// One stretch of open time on a particular date. A holiday is a date that has none.
pub data Opening { opens: Minute, closes: Minute } where opens < closes

pub const opening_bytes = 8

pub type Hours { pub readonly openings: List<Opening> }
  claim are_apart(@openings)

spec fn are_apart(openings: [Opening]) -> Bool {
  every j in 0..openings.size {
    every i in 0..j { openings[i].closes < openings[j].opens }
  }
}

// Whether the doors are open for the whole of the minute that starts then.
pub spec fn is_worked(openings: [Opening], minute: Int) -> Bool {
  any each in openings { each.opens <= minute < each.closes }
}

// Whether a courier who comes at that time can collect, as one can at the very minute of closing.
pub spec fn can_collect(openings: [Opening], cutoff: Int) -> Bool {
  any each in openings { each.opens <= cutoff <= each.closes }
}

// The open time between two times, counted a minute at a time.
pub spec fn open_minutes(openings: [Opening], from: Int, until: Int) -> Int {
  decreases until - from
  claim 0 <= result <= max(until - from, 0)

  if from >= until { return 0 }
  Int(is_worked(openings, from)) + open_minutes(openings, from + 1, until)
}

// Whether packing that starts at `start` is done in time for a courier who can collect at `cutoff`.
pub spec fn Hours.can_pack(self, start: Int, cutoff: Int, packing_minutes: Int) -> Bool {
  opaque
  start <= cutoff
    and can_collect(@openings, cutoff)
    and open_minutes(@openings, start, cutoff) >= packing_minutes
}

// The openings may be in any order. Those that touch or overlap are joined, so that no minute
// counts twice.
pub fn Hours.new(openings: [Opening]) -> Hours {
  claim every minute: Int {
    is_worked(result.openings, minute) == is_worked(openings, minute)
  }

  claim every cutoff: Int {
    can_collect(result.openings, cutoff) == can_collect(openings, cutoff)
  }

  var joined = List<Opening>()
  sorted = openings.sorted_by(each => each.opens)
  for at, opening in sorted {
    // The joined openings are apart and began sooner, so only the last can reach this one.
    invariant are_apart(joined)
    invariant every each in joined {
      every i in at..sorted.size { each.opens <= sorted[i].opens }
    }

    invariant every minute: Int { is_worked(joined, minute) == is_worked(sorted[..at], minute) }
    invariant every cutoff: Int {
      can_collect(joined, cutoff) == can_collect(sorted[..at], cutoff)
    }

    if joined.last() is some(last) and opening.opens <= last.closes {
      joined[joined.size - 1] = Opening { ..last, closes: max(last.closes, opening.closes) }
    } else {
      joined.push(opening)
    }
  }

  Hours { openings: joined }
}

// Returns the last minute at which packing can start, for a courier who collects at `cutoff`.
// Packing pauses while the doors are shut. Returns none if they're shut when the courier comes, or
// there isn't enough open time before then.
pub fn Hours.deadline(self, cutoff: Minute, packing_minutes: u32) -> Minute? {
  claim never panics
  claim terminates
  claim every start: Minute {
    @can_pack(start, cutoff, packing_minutes) == (result is some(last) and start <= last)
  }

  claim if result is some(start) { start + packing_minutes <= cutoff }
  claim if result is not none { @openings.any(each => each.opens <= cutoff <= each.closes) }

  claim if @openings.any(each => each.opens + packing_minutes <= cutoff <= each.closes) {
    result is some(start) and start + packing_minutes == cutoff
  }

  begun = @openings.partition_point(each => each.opens <= cutoff)
  if begun == 0 or @openings[begun - 1].closes < cutoff { return none }

  var left = Int(packing_minutes)
  for at in reverse 0..begun {
    invariant 0 <= left and (at == begun or left > 0)
    invariant left
      == packing_minutes
        - if at == begun { 0 } else { open_minutes(@openings, @openings[at].opens, cutoff) }

    opening = @openings[at]
    end = Int(min(opening.closes, cutoff))
    spec next = if at + 1 == begun { Int(cutoff) } else { Int(@openings[at + 1].opens) }
    proof shut_minutes_add_nothing(@openings, end, next, cutoff)
    proof each_worked_minute_counts(@openings, opening.opens, end, cutoff)
    if end - left >= opening.opens { return Minute(end - left) }
    left -= end - opening.opens
  }

  none
}

proof fn shut_minutes_add_nothing(openings: [Opening], from: Int, to: Int, until: Int) {
  require from <= to, every minute in from..to { not is_worked(openings, minute) }
  decreases to - from
  claim open_minutes(openings, from, until) == open_minutes(openings, to, until)

  if from < to { shut_minutes_add_nothing(openings, from + 1, to, until) }
}

proof fn each_worked_minute_counts(openings: [Opening], from: Int, to: Int, until: Int) {
  require from <= to <= until, every minute in from..to { is_worked(openings, minute) }
  decreases to - from
  claim every start in from..=to {
    open_minutes(openings, start, until) == to - start + open_minutes(openings, to, until)
  }

  if from < to { each_worked_minute_counts(openings, from + 1, to, until) }
}

proof fn an_earlier_start_has_no_less_time(
  openings: [Opening],
  first: Int,
  second: Int,
  until: Int,
) {
  about open_minutes(openings, first, until), open_minutes(openings, second, until)

  decreases second - first

  claim if first <= second {
    open_minutes(openings, first, until) >= open_minutes(openings, second, until)
  }

  if first < second {
    an_earlier_start_has_no_less_time(openings, first + 1, second, until)
  }
}

proof fn a_later_end_has_no_less_time(openings: [Opening], from: Int, first: Int, second: Int) {
  require first <= second
  decreases first - from
  claim open_minutes(openings, from, first) <= open_minutes(openings, from, second)

  if from < first {
    a_later_end_has_no_less_time(openings, from + 1, first, second)
  }
}

pub proof fn a_later_cutoff_has_no_earlier_deadline(
  hours: Hours,
  first: Minute,
  second: Minute,
  packing_minutes: u32,
) {
  claim if first <= second
      and hours.deadline(first, packing_minutes) is some(a)
      and hours.deadline(second, packing_minutes) is some(b) {
    a <= b
  }

  if first <= second
      and hours.deadline(first, packing_minutes) is some(a)
      and hours.deadline(second, packing_minutes) is some(b) {
    a_later_end_has_no_less_time(hours.openings, a, first, second)
  }
}
