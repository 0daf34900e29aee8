// Boils a route's hours, packing time and runs down to one sorted table, which is made once for all
// of a branch's products.

import ./chain { Run, Site }
import ./minutes { Minute, no_time }

// What an order gets, as plain numbers that fit in lanes. The arrival is `no_time` if no run is
// left.
pub data Offer { arrival: i32, order_by: i32 }

const no_offer = Offer { arrival: no_time, order_by: no_time }

pub type Timetable {
  // The last minutes to start packing, in order. The last is `no_time`, so every search finds one.
  deadlines: List<i32>,

  // For each deadline, the earliest arrival by that run or a later one: by any courier, and then by
  // a cooled one.
  arrivals: List<[i32; 2]>,

  // The offers for stock that's free now.
  pub readonly ambient: Offer,
  pub readonly cold: Offer,
}

pub fn Timetable.new(site: Site, runs: [Run], now: Minute) -> Timetable {
  var catchable = List<(Minute, Run)>()
  for run in runs {
    deadline = site.hours.deadline(run.cutoff, site.packing_minutes) else continue
    if deadline >= now { catchable.push((deadline, run)) }
  }

  catchable.sort_by(each => each.0)

  var deadlines = List.filled(catchable.size + 1, no_time)
  var arrivals = List.filled(catchable.size + 1, [no_time; 2])
  var ambient = no_offer, cold = no_offer
  for at, (deadline, run) in reverse catchable {
    // The later deadline is met first, so it keeps a tie.
    offer = Offer { arrival: run.arrival, order_by: deadline }
    if offer.arrival < ambient.arrival { ambient = offer }
    if offer.arrival < cold.arrival and run.is_cooled { cold = offer }
    deadlines[at] = deadline
    arrivals[at] = [ambient.arrival, cold.arrival]
  }

  Timetable { deadlines, arrivals, ambient, cold }
}

// Returns the earliest arrival for stock that can be packed from `ready` on, or `no_time`.
pub inline fn Timetable.arrival_from(self, ready: i32, is_cold: Bool) -> i32 {
  @arrivals[@deadlines.partition_point(deadline => deadline < ready)][Int(is_cold)]
}
