// The plain version of the rules. It works out one promise at a time, by trying every courier.

import ./chain { Chain, Promise, Run, Site, Source, Stock }
import ./minutes { Minute }

// Returns what one run can promise for an order that's placed at `now`.
fn offer(
  site: Site,
  stock: Stock,
  is_cold: Bool,
  run: Run,
  source: Source,
  now: Minute,
) -> Promise? {
  if is_cold and not run.is_cooled { return none }
  deadline = try site.hours.deadline(run.cutoff, site.packing_minutes)

  is_free_now = stock.on_hand > stock.reserved
  is_free_later = Int(stock.on_hand) + stock.incoming > stock.reserved
  if not is_free_now and not (is_free_later and stock.restock_at <= deadline) { return none }

  // A restock that's late no longer counts, so a promise that rests on one expires when it's due.
  order_by = if is_free_now { deadline } else { stock.restock_at }
  if now > order_by { return none }
  Promise { arrival: run.arrival, order_by, source }
}

// The earlier arrival wins, and then the later expiry. A tie goes to `best`.
fn better(best: Promise?, other: Promise?) -> Promise? {
  a = best else return other
  b = other else return best
  if b.arrival < a.arrival or (b.arrival == a.arrival and b.order_by > a.order_by) { b } else { a }
}

fn best_offer(
  site: Site,
  stock: Stock,
  is_cold: Bool,
  runs: [Run],
  source: Source,
  now: Minute,
) -> Promise? {
  var best: Promise? = none
  for run in runs {
    best = better(best, offer(site, stock, is_cold, run, source, now))
  }

  best
}

// Returns the promise for one product at one branch, or none if no courier can deliver it.
pub fn promise_for(chain: Chain, branch: Size, product: Size, now: Minute) -> Promise? {
  is_cold = chain.must_stay_cold[product]
  here = chain.branches[branch]
  warehouse = chain.warehouses[here.warehouse]
  better(
    best_offer(here.shelf, here.shelf.stock[product], is_cold, here.shelf_runs, :shelf, now),
    best_offer(warehouse, warehouse.stock[product], is_cold, here.warehouse_runs, :warehouse, now),
  )
}
