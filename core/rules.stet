// What makes a promise right, in the terms of the order that it's for, and what a change does to a
// chain. This is only for claims. It calls none of the code that works promises out, and has no
// deadlines or timetables.

import ./chain { Chain, Promise, Run, Site, Source, Stock, StockChange, has_even_lists, has_record }
import ./minutes { Minute }

// The unreserved units that can be packed at `start`. A restock that was already late when the
// order came doesn't count.
pub spec fn free_units(stock: Stock, ordered: Int, start: Int) -> Int {
  restocked = if ordered <= stock.restock_at <= start { stock.incoming } else { 0 }
  stock.on_hand + restocked - stock.reserved
}

// Whether this run can take an order that's placed at `ordered`.
pub spec fn can_take(site: Site, stock: Stock, is_cold: Bool, run: Run, ordered: Int) -> Bool {
  opaque
  (run.is_cooled or not is_cold) and any start: Minute {
    ordered <= start
      and free_units(stock, ordered, start) > 0
      and site.hours.can_pack(start, run.cutoff, site.packing_minutes)
  }
}

// The earlier arrival wins, then the later expiry, and then the shelf.
pub spec fn is_as_good(promise: Promise, arrival: Int, order_by: Int, source: Source) -> Bool {
  if promise.arrival != arrival { return promise.arrival < arrival }
  if promise.order_by != order_by { return promise.order_by > order_by }
  promise.source == :shelf or source == :warehouse
}

// Whether one of the source's runs arrives as promised, for every order until the promise expires.
pub spec fn can_be_kept(
  promise: Promise,
  chain: Chain,
  branch: Size,
  product: Size,
  now: Minute,
) -> Bool {
  require has_record(chain, branch, product)

  (site, runs) = site_and_runs(chain, branch, promise.source)
  now <= promise.order_by and any run in runs {
    run.arrival == promise.arrival and every ordered in now..=promise.order_by {
      can_take(site, site.stock[product], chain.must_stay_cold[product], run, ordered)
    }
  }
}

// Whether no run from this source could do better, for an order that's placed now or later.
pub spec fn is_unbeaten(
  promise: Promise?,
  chain: Chain,
  branch: Size,
  product: Size,
  source: Source,
  now: Minute,
) -> Bool {
  require has_record(chain, branch, product)

  (site, runs) = site_and_runs(chain, branch, source)
  every run in runs {
    every ordered: Minute {
      if now <= ordered
          and can_take(site, site.stock[product], chain.must_stay_cold[product], run, ordered) {
        promise is some(made) and is_as_good(made, run.arrival, ordered, source)
      }
    }
  }
}

// Whether this is the best promise that can be kept, or none because no run can take the order or
// the lists are uneven.
pub spec fn is_right(
  promise: Promise?,
  chain: Chain,
  branch: Size,
  product: Size,
  now: Minute,
) -> Bool {
  opaque
  if not has_record(chain, branch, product) { return false }
  if not has_even_lists(chain, branch) { return promise is none }
  (if promise is some(made) { can_be_kept(made, chain, branch, product, now) })
    and is_unbeaten(promise, chain, branch, product, :shelf, now)
    and is_unbeaten(promise, chain, branch, product, :warehouse, now)
}

pub spec fn site_and_runs(chain: Chain, branch: Size, source: Source) -> (Site, [Run]) {
  require branch < chain.branches.size, chain.branches[branch].warehouse < chain.warehouses.size

  here = chain.branches[branch]
  match source {
    :shelf => (here.shelf, here.shelf_runs)
    :warehouse => (chain.warehouses[here.warehouse], here.warehouse_runs)
  }
}

// Whether every site has one record for each product, and every branch has its warehouse.
pub spec fn fits_together(chain: Chain) -> Bool {
  products = chain.must_stay_cold.size
  (every warehouse in chain.warehouses { warehouse.stock.size == products })
    and every branch in chain.branches {
      branch.shelf.stock.size == products and branch.warehouse < chain.warehouses.size
    }
}

pub spec fn names_a_record(change: StockChange, chain: Chain) -> Bool {
  match change.place {
    :branch(at) => at < chain.branches.size and change.product < chain.branches[at].shelf.stock.size
    :warehouse(at) =>
      at < chain.warehouses.size and change.product < chain.warehouses[at].stock.size
  }
}

// The chain after these changes have been made to it, in order.
pub spec fn changed_by(chain: Chain, changes: [StockChange]) -> Chain {
  last = changes.last() else return chain
  var next = changed_by(chain, changes[..changes.size - 1])
  if not names_a_record(last, next) { return next }
  match last.place {
    :branch(at) => next.branches[at].shelf.stock[last.product] = last.stock
    :warehouse(at) => next.warehouses[at].stock[last.product] = last.stock
  }

  next
}
