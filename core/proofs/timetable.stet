// The terms and lemmas that show that a timetable gives its route's offers.

part of timetable

spec fn entry(pages: [Page], at: Int) -> Offer {
  require 0 <= at < pages.size * page_size

  page = pages[at / page_size]
  Offer { arrival: page.arrivals[at % page_size], order_by: page.deadlines[at % page_size] }
}

// Whether the deadlines are in order, and the first that an order meets has the route's offer.
spec fn answers_for(pages: [Page], route: Route, is_cold: Bool) -> Bool {
  opaque
  size = pages.size * page_size
  size > 0
    and entry(pages, size - 1) == no_offer
    and (every j in 0..size {
      every i in 0..j { entry(pages, i).order_by <= entry(pages, j).order_by }
    })
    and every at in 0..size {
      every ready: i32 {
        if ready <= entry(pages, at).order_by
            and (at == 0 or entry(pages, at - 1).order_by < ready) {
          entry(pages, at) == route.offer(ready, is_cold)
        }
      }
    }
}

// Whether the list has each run that can be caught, with its deadline, and nothing else.
spec fn lists_runs(catchable: [(Offer, Bool)], route: Route, count: Int) -> Bool {
  require 0 <= count <= route.runs.size

  (every each in catchable {
    each.0 != no_offer and any i in 0..count {
      each == (route.offer_by(route.runs[i], 0, false), route.runs[i].is_cooled)
    }
  })
    and every i in 0..count {
      offer = route.offer_by(route.runs[i], 0, false)
      offer == no_offer or catchable.has((offer, route.runs[i].is_cooled))
    }
}

spec fn is_in_order(catchable: [(Offer, Bool)]) -> Bool {
  every j in 0..catchable.size {
    every i in 0..j { catchable[i].0.order_by <= catchable[j].0.order_by }
  }
}

// Whether the offers fall from `no_offer`, are those of allowed runs from position `from` on, and
// have one that's at least as good as each of those runs.
spec fn is_frontier(offers: [Offer], catchable: [(Offer, Bool)], from: Int, is_cold: Bool) -> Bool {
  require 0 <= from

  offers.size > 0
    and offers[0] == no_offer
    and (every j in 0..offers.size {
      every i in 0..j {
        offers[j].arrival < offers[i].arrival and offers[j].order_by <= offers[i].order_by
      }
    })
    and (every j in 1..offers.size {
      any i in from..catchable.size {
        catchable[i].0 == offers[j] and (catchable[i].1 or not is_cold)
      }
    })
    and every i in from..catchable.size {
      (offer, is_cooled) = catchable[i]
      if is_cooled or not is_cold {
        any kept in offers {
          kept.arrival <= offer.arrival and kept.order_by >= offer.order_by
        }
      }
    }
}

proof fn frontier_has_the_offer(
  offers: [Offer],
  catchable: [(Offer, Bool)],
  route: Route,
  is_cold: Bool,
  at: Int,
  ready: Int,
) {
  require lists_runs(catchable, route, route.runs.size), is_frontier(offers, catchable, 0, is_cold)
  require 0 <= at < offers.size, ready <= offers[at].order_by
  require at + 1 == offers.size or offers[at + 1].order_by < ready
  claim offers[at] == route.offer(ready, is_cold)
}

proof fn packing_loses_nothing(a: Run, b: Run) { claim (packed(a) ^ packed(b) == 0) == (a == b) }

proof fn low_bits_are_counted(mask: u16) {
  require every k in 1..16 {
    if has_bit(mask, k) { has_bit(mask, k - 1) }
  }

  claim every k in 0..16 { has_bit(mask, k) == (k < mask.count_ones()) }
}
