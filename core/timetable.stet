// Boils a route's hours, packing time and runs down to sorted tables, which serve all of a branch's
// products for as long as those stay the same.

import masks
import ./chain { Run, Site }
import ./hours { Opening }
import ./memory { prefetch_start }
import ./minutes { no_time }

// What an order gets, as plain numbers that fit in lanes. The arrival is `no_time` if no run is
// left.
pub data Offer { arrival: i32, order_by: i32 }

pub const no_offer = Offer { arrival: no_time, order_by: no_time }

// A search compares this many deadlines at once.
const page_size = 16
const few_pages = 8

// A deadline is the last minute to start packing for a run.
type Page { deadlines: [i32; page_size], arrivals: [i32; page_size] }

pub type Timetable {
  // The runs that are worth catching, by any courier and then by a cooled one. Deadlines and
  // arrivals both rise. Each list ends with `no_offer`, so every search finds something.
  pages: [List<Page>; 2],

  // What the pages were made from.
  openings: List<Opening>,
  packing_minutes: u32,
  runs: List<u64>,
}

pub fn Timetable.new(site: Site, runs: [Run]) -> Timetable {
  var catchable = List<(Offer, Bool)>()
  for run in runs {
    deadline = site.hours.deadline(run.cutoff, site.packing_minutes) else continue
    catchable.push((Offer { arrival: run.arrival, order_by: deadline }, run.is_cooled))
  }

  catchable.sort_by(each => each.0.order_by)
  Timetable {
    pages: [pages_of(catchable, false), pages_of(catchable, true)],
    openings: site.hours.openings,
    packing_minutes: site.packing_minutes,
    runs: runs.map(packed),
  }
}

// Leaves out each run that arrives no sooner than one with a later deadline.
fn pages_of(catchable: [(Offer, Bool)], is_cold: Bool) -> List<Page> {
  var latest_first: List<Offer> = [no_offer]
  var soonest = no_time
  for (offer, is_cooled) in reverse catchable {
    if offer.arrival < soonest and (is_cooled or not is_cold) {
      latest_first.push(offer)
      soonest = offer.arrival
    }
  }

  empty = Page { deadlines: [no_time; page_size], arrivals: [no_time; page_size] }
  var pages = List.filled(latest_first.size.ceil_div(page_size), empty)
  for at in 0..latest_first.size {
    offer = latest_first[latest_first.size - 1 - at]
    pages[at / page_size].deadlines[at % page_size] = offer.order_by
    pages[at / page_size].arrivals[at % page_size] = offer.arrival
  }

  pages
}

// A Minute has 31 bits, so nothing is lost.
inline fn packed(run: Run) -> u64 {
  (u64(run.cutoff) << 32) | (u64(run.arrival) << 1) | u64(run.is_cooled)
}

// Asks for all that `is_made_from` and a search will read.
pub inline fn Timetable.prefetch(self, site: Site, runs: [Run]) {
  prefetch_start(runs, 12)
  prefetch_start(@runs, 8)
  prefetch_start(site.hours.openings, 8)
  prefetch_start(@openings, 8)
  prefetch_start(@pages[0], 128)
}

pub inline fn Timetable.is_made_from(self, site: Site, runs: [Run]) -> Bool {
  if runs.size != @runs.size { return false }
  var differences: u64 = 0
  for at, run in runs { differences |= packed(run) ^ @runs[at] }
  differences == 0 and site.packing_minutes == @packing_minutes and site.hours.openings == @openings
}

// Returns the earliest arrival for stock that can be packed from `ready` on, with the latest
// deadline that gets it.
pub inline fn Timetable.offer_from(self, ready: i32, is_cold: Bool) -> Offer {
  pages = @pages[Int(is_cold)]

  // Counting a few pages reads them all at once, where halving would wait for each in turn.
  var passed: Size = 0
  if pages.size <= few_pages {
    for each in pages { passed += Int(each.deadlines[page_size - 1] < ready) }
  } else {
    passed = pages.partition_point(each => each.deadlines[page_size - 1] < ready)
  }

  page = pages[passed]
  at = masks.bitmask_x16(k => page.deadlines[k] < ready).count_ones()
  Offer { arrival: page.arrivals[at], order_by: page.deadlines[at] }
}
