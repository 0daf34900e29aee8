// Boils a route's hours, packing time and runs down to sorted tables, which serve all of a branch's
// products for as long as those stay the same.

part proofs/timetable

import masks
import ./chain { Run, Site, run_bytes }
import ./hours { Opening, opening_bytes }
import ./memory { prefetch_start }
import ./minutes { no_time }
import ./offers { Offer, no_offer }
import ./route { Route }

// A search compares this many deadlines at once.
const page_size = 16
const few_pages = 8

// A deadline is the last minute to start packing for a run.
type Page { deadlines: [i32; page_size], arrivals: [i32; page_size] }

const page_bytes = 128

pub type Timetable {
  // The runs that are worth catching, by any courier and then by a cooled one. Deadlines and
  // arrivals both rise. Each list ends with `no_offer`, so every search finds something.
  pages: [List<Page>; 2],

  // What the pages were made from.
  openings: List<Opening>,
  packing_minutes: u32,
  runs: List<u64>,
  pub readonly route: ProofOnly<Route>,
}
  claim answers_for(@pages[0], @route, false) and answers_for(@pages[1], @route, true)
  claim @openings == @route.hours.openings and @packing_minutes == @route.packing_minutes
  claim @runs.size == @route.runs.size
  claim every at in 0..@runs.size { @runs[at] == packed(@route.runs[at]) }

pub fn Timetable.new(site: Site, runs: [Run]) -> Timetable {
  claim result.route == Route.of(site, runs)

  route: ProofOnly<Route> = proof_only(Route.of(site, runs))
  var catchable = List<(Offer, Bool)>()
  for at, run in runs {
    invariant lists_runs(catchable, route, at)

    deadline = site.hours.deadline(run.cutoff, site.packing_minutes) else continue
    catchable.push((Offer { arrival: run.arrival, order_by: deadline }, run.is_cooled))
  }

  catchable.sort_by(each => each.0.order_by)
  Timetable {
    pages: [pages_of(catchable, false, route), pages_of(catchable, true, route)],
    openings: site.hours.openings,
    packing_minutes: site.packing_minutes,
    runs: runs.map(packed),
    route,
  }
}

// Leaves out each run that arrives no sooner than one with a later deadline.
fn worth_catching(catchable: [(Offer, Bool)], is_cold: Bool) -> List<Offer> {
  proved require is_in_order(catchable)
  claim is_frontier(result, catchable, 0, is_cold)

  var latest_first: List<Offer> = [no_offer]
  var soonest = no_time
  for at, (offer, is_cooled) in reverse catchable {
    // Each allowed run that's been seen is kept, or is no better than one that is.
    invariant is_frontier(latest_first, catchable, at, is_cold)
    invariant soonest == latest_first[latest_first.size - 1].arrival

    if offer.arrival < soonest and (is_cooled or not is_cold) {
      latest_first.push(offer)
      soonest = offer.arrival
    }
  }

  latest_first
}

fn pages_of(catchable: [(Offer, Bool)], is_cold: Bool, route: ProofOnly<Route>) -> List<Page> {
  proved require is_in_order(catchable)
  proved require lists_runs(catchable, route, route.runs.size)
  claim answers_for(result, route, is_cold)

  latest_first = worth_catching(catchable, is_cold)
  empty = Page { deadlines: [no_time; page_size], arrivals: [no_time; page_size] }
  var pages = List.filled(latest_first.size.ceil_div(page_size), empty)
  for at in 0..latest_first.size {
    invariant every i in 0..pages.size * page_size {
      entry(pages, i) == if i < at { latest_first[latest_first.size - 1 - i] } else { no_offer }
    }

    offer = latest_first[latest_first.size - 1 - at]
    pages[at / page_size].deadlines[at % page_size] = offer.order_by
    pages[at / page_size].arrivals[at % page_size] = offer.arrival
  }

  prove every at in 0..latest_first.size {
    every ready: i32 {
      if ready <= entry(pages, at).order_by and (at == 0 or entry(pages, at - 1).order_by < ready) {
        entry(pages, at) == route.offer(ready, is_cold)
      }
    }
  } by {
    frontier_has_the_offer(
      latest_first,
      catchable,
      route,
      is_cold,
      latest_first.size - 1 - at,
      ready,
    )
  }

  pages
}

// A Minute has 31 bits, so nothing is lost.
inline fn packed(run: Run) -> u64 {
  (u64(run.cutoff) << 32) | (u64(run.arrival) << 1) | u64(run.is_cooled)
}

const packed_run_bytes = 8

// Asks for all that `is_made_from` and a search will read.
pub inline fn Timetable.prefetch(self, site: Site, runs: [Run]) {
  prefetch_start(runs, run_bytes)
  prefetch_start(@runs, packed_run_bytes)
  prefetch_start(site.hours.openings, opening_bytes)
  prefetch_start(@openings, opening_bytes)
  prefetch_start(@pages[0], page_bytes)
}

pub inline fn Timetable.is_made_from(self, site: Site, runs: [Run]) -> Bool {
  claim result == (@route == Route.of(site, runs))

  if runs.size != @runs.size { return false }
  var differences: u64 = 0
  for at, run in runs {
    invariant (differences == 0) == every i in 0..at { runs[i] == @route.runs[i] }

    proof packing_loses_nothing(run, @route.runs[at])
    differences |= packed(run) ^ @runs[at]
  }

  differences == 0 and site.packing_minutes == @packing_minutes and site.hours.openings == @openings
}

// Returns the earliest arrival for stock that can be packed from `ready` on, with the latest
// deadline that gets it.
pub inline fn Timetable.offer_from(self, ready: i32, is_cold: Bool) -> Offer {
  claim result == @route.offer(ready, is_cold)

  pages = @pages[Int(is_cold)]
  prove answers_for(pages, @route, is_cold)
  prove every p in 0..pages.size {
    pages[p].deadlines[page_size - 1] == entry(pages, p * page_size + page_size - 1).order_by
  }

  // Counting a few pages reads them all at once, where halving would wait for each in turn.
  var passed: Size = 0
  if pages.size <= few_pages {
    for done, each in pages {
      invariant passed <= done
        and every p in 0..done { (pages[p].deadlines[page_size - 1] < ready) == (p < passed) }

      passed += Int(each.deadlines[page_size - 1] < ready)
    }
  } else {
    passed = pages.partition_point(each => each.deadlines[page_size - 1] < ready)
  }

  page = pages[passed]
  prove every k in 0..page_size {
    page.deadlines[k] == entry(pages, passed * page_size + k).order_by
  }

  missed = masks.bitmask_x16(k => page.deadlines[k] < ready)
  at = missed.count_ones()
  proof low_bits_are_counted(missed)
  prove at < page_size
    and ready <= page.deadlines[at]
    and (at == 0 or page.deadlines[at - 1] < ready)
  Offer { arrival: page.arrivals[at], order_by: page.deadlines[at] }
}
