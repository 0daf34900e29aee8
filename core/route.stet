// Says, for claims, what one site's couriers offer. The tuned code is proved to give these offers.

import ./chain { Promise, Run, Site, Source }
import ./hours { Hours }
import ./minutes { Minute, no_time }
import ./offers { Offer, no_offer }

// All that a site's offers depend on, apart from its stock.
pub data Route { hours: Hours, packing_minutes: u32, runs: List<Run> }

pub spec fn Route.of(site: Site, runs: [Run]) -> Route {
  Route { hours: site.hours, packing_minutes: site.packing_minutes, runs }
}

// The earlier arrival wins, and then the later expiry.
pub spec fn is_better(a: Offer, b: Offer) -> Bool {
  a.arrival < b.arrival or (a.arrival == b.arrival and a.order_by > b.order_by)
}

pub spec fn is_offer(offer: Offer) -> Bool {
  offer == no_offer or 0 <= offer.order_by <= offer.arrival < no_time
}

// The promise of the better offer. The shelf wins a tie.
pub spec fn choose(shelf: Offer, warehouse: Offer) -> Promise? {
  (offer, source) = if is_better(warehouse, shelf) {
    (warehouse, Source.warehouse)
  } else {
    (shelf, Source.shelf)
  }

  Promise { arrival: try Minute.of(offer.arrival), order_by: try Minute.of(offer.order_by), source }
}

// What one run offers, for a unit that can be packed from `ready` on.
pub spec fn Route.offer_by(self, run: Run, ready: Int, is_cold: Bool) -> Offer {
  deadline = @hours.deadline(run.cutoff, @packing_minutes) else return no_offer
  if deadline < ready or (is_cold and not run.is_cooled) { return no_offer }
  Offer { arrival: run.arrival, order_by: deadline }
}

spec fn Route.best_of(self, count: Int, ready: Int, is_cold: Bool) -> Offer {
  require 0 <= count <= @runs.size
  decreases count
  claim result == no_offer or any i in 0..count { result == @offer_by(@runs[i], ready, is_cold) }
  claim every i in 0..count { not is_better(@offer_by(@runs[i], ready, is_cold), result) }

  if count == 0 { return no_offer }
  (best, last) = (@best_of(count - 1, ready, is_cold), @offer_by(@runs[count - 1], ready, is_cold))
  if is_better(last, best) { last } else { best }
}

// The best that any run offers.
pub spec fn Route.offer(self, ready: Int, is_cold: Bool) -> Offer {
  opaque

  claim result == no_offer or max(ready, 0) <= result.order_by <= result.arrival < no_time

  @best_of(@runs.size, ready, is_cold)
}

// Waiting never gets a sooner arrival, and costs nothing until the deadline.
pub proof fn offer_after_waiting(route: Route, ready: Int, later: Int, is_cold: Bool) {
  require ready <= later

  spec (first, second) = (route.offer(ready, is_cold), route.offer(later, is_cold))

  claim first.arrival <= second.arrival
  claim if later <= first.order_by { second == first }
}
