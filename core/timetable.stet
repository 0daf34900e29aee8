// Boils a route's hours, packing time and runs down to one sorted table, which is made once for all
// of a branch's products.

import masks
import ./chain { Run, Site }
import ./minutes { Minute, no_time }

// What an order gets, as plain numbers that fit in lanes. The arrival is `no_time` if no run is
// left.
pub data Offer { arrival: i32, order_by: i32 }

const no_offer = Offer { arrival: no_time, order_by: no_time }

// A search compares this many deadlines at once.
const page_size = 16

type Page = [i32; page_size]

pub type Timetable {
  // The last minutes to start packing, in order. At least the last is `no_time`, so every search
  // finds one.
  deadlines: List<Page>,

  // The last deadline of each of those pages.
  page_ends: List<Page>,

  // For each deadline, the earliest arrival by that run or a later one: by any courier, and then by
  // a cooled one.
  arrivals: List<[i32; 2]>,

  // The offers for stock that's free now.
  pub readonly ambient: Offer,
  pub readonly cold: Offer,
}

pub fn Timetable.new(site: Site, runs: [Run], now: Minute) -> Timetable {
  var catchable = List<(Minute, Run)>()
  for run in runs {
    deadline = site.hours.deadline(run.cutoff, site.packing_minutes) else continue
    if deadline >= now { catchable.push((deadline, run)) }
  }

  catchable.sort_by(each => each.0)

  var deadlines = List.filled(catchable.size + 1, no_time)
  var arrivals = List.filled(catchable.size + 1, [no_time; 2])
  var ambient = no_offer, cold = no_offer
  for at, (deadline, run) in reverse catchable {
    // The later deadline is met first, so it keeps a tie.
    offer = Offer { arrival: run.arrival, order_by: deadline }
    if offer.arrival < ambient.arrival { ambient = offer }
    if offer.arrival < cold.arrival and run.is_cooled { cold = offer }
    deadlines[at] = deadline
    arrivals[at] = [ambient.arrival, cold.arrival]
  }

  pages = pages_of(deadlines)
  page_ends = pages_of(pages.map(page => page[page_size - 1]))
  Timetable { deadlines: pages, page_ends, arrivals, ambient, cold }
}

fn pages_of(minutes: [i32]) -> List<Page> {
  minutes.chunks(page_size).map(part => {
    var page = [no_time; page_size]
    page[..part.size].copy_from(part)
    page
  })
}

// Returns the earliest arrival for stock that can be packed from `ready` on, or `no_time`.
pub inline fn Timetable.arrival_from(self, ready: i32, is_cold: Bool) -> i32 {
  var page = 0
  for ends in @page_ends { page += count_before(ends, ready) }
  @arrivals[page * page_size + count_before(@deadlines[page], ready)][Int(is_cold)]
}

inline fn count_before(page: Page, minute: i32) -> Int {
  masks.bitmask_x16(k => page[k] < minute).count_ones()
}
