// The plain version of the rules. It works out one promise at a time, by trying every courier. The
// vector code is checked against it, so the two mustn't be merged.

import ./chain { Chain, Promise, Run, Site, Source, Stock, has_even_lists, has_record }
import ./minutes { Minute }
import ./rules { can_take, is_right }

// Returns what one run can promise for an order that's placed at `now`.
fn offer(
  site: Site,
  stock: Stock,
  is_cold: Bool,
  run: Run,
  source: Source,
  now: Minute,
) -> Promise? {
  claim if result is some(made) {
    made.arrival == run.arrival and made.source == source and now <= made.order_by
  }

  claim every ordered: Minute {
    if now <= ordered {
      can_take(site, stock, is_cold, run, ordered)
        == (result is some(made) and ordered <= made.order_by)
    }
  }

  if is_cold and not run.is_cooled { return none }
  deadline = try site.hours.deadline(run.cutoff, site.packing_minutes)

  is_free_now = stock.on_hand > stock.reserved
  is_free_later = Int(stock.on_hand) + stock.incoming > stock.reserved
  if not is_free_now and not (is_free_later and stock.restock_at <= deadline) { return none }

  // A restock that's late no longer counts, so a promise that rests on one expires when it's due.
  order_by = if is_free_now { deadline } else { stock.restock_at }
  if now > order_by { return none }
  Promise { arrival: run.arrival, order_by, source }
}

// The earlier arrival wins, and then the later expiry. A tie goes to `best`.
fn better(best: Promise?, other: Promise?) -> Promise? {
  a = best else return other
  b = other else return best
  if b.arrival < a.arrival or (b.arrival == a.arrival and b.order_by > a.order_by) { b } else { a }
}

spec fn is_no_worse(first: Promise?, second: Promise?) -> Bool {
  b = second else return true
  a = first else return false
  a.arrival < b.arrival or (a.arrival == b.arrival and a.order_by >= b.order_by)
}

pub fn best_offer(
  site: Site,
  stock: Stock,
  is_cold: Bool,
  runs: [Run],
  source: Source,
  now: Minute,
) -> Promise? {
  claim never panics
  claim terminates
  claim result is none
    or any run in runs { result == offer(site, stock, is_cold, run, source, now) }
  claim every run in runs {
    is_no_worse(result, offer(site, stock, is_cold, run, source, now))
  }

  var best: Promise? = none
  for run in runs {
    best = better(best, offer(site, stock, is_cold, run, source, now))
  }

  best
}

// Returns the promise for one product at one branch, or none if no courier can deliver it or the
// lists are uneven.
pub fn promise_for(chain: Chain, branch: Size, product: Size, now: Minute) -> Promise? {
  require has_record(chain, branch, product)

  // `is_right` fixes the answer exactly, but only for a call that returns, so these two say that
  // every call does.
  claim never panics
  claim terminates
  claim is_right(result, chain, branch, product, now)

  if not has_even_lists(chain, branch) { return none }
  is_cold = chain.must_stay_cold[product]
  here = chain.branches[branch]
  warehouse = chain.warehouses[here.warehouse]
  better(
    best_offer(here.shelf, here.shelf.stock[product], is_cold, here.shelf_runs, :shelf, now),
    best_offer(warehouse, warehouse.stock[product], is_cold, here.warehouse_runs, :warehouse, now),
  )
}

pub proof fn ordering_later_is_never_sooner(
  chain: Chain,
  branch: Size,
  product: Size,
  now: Minute,
  later: Minute,
) {
  require has_record(chain, branch, product), now <= later
  claim if promise_for(chain, branch, product, later) is some(second) {
    promise_for(chain, branch, product, now) is some(first) and first.arrival <= second.arrival
  }
}

pub proof fn a_promise_holds_until_it_expires(
  chain: Chain,
  branch: Size,
  product: Size,
  now: Minute,
  later: Minute,
) {
  require has_record(chain, branch, product), now <= later
  claim if promise_for(chain, branch, product, now) is some(first) {
    if later <= first.order_by {
      promise_for(chain, branch, product, later) == first
    } else {
      if promise_for(chain, branch, product, later) is some(second) {
        second.arrival > first.arrival
      }
    }
  }
}
