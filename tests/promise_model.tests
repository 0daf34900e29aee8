// A model that follows an order minute by minute. It calls none of the package's code.

import promises { Chain, Minute, Promise, Run, Site, Source, promise_for }
import ./worlds { World, span }

fn makes_it(site: Site, product: Size, run: Run, ordered: Int) -> Bool {
  stock = site.stock[product]
  var free = Int(stock.on_hand) - stock.reserved, packed = 0
  for minute in ordered..=Int(run.cutoff) {
    if minute == stock.restock_at { free += stock.incoming }
    if minute == run.cutoff { break }
    is_open = site.hours.openings.any(each => each.opens <= minute < each.closes)
    if free > 0 and is_open { packed += 1 }
  }

  can_collect = site.hours.openings.any(each => each.opens <= run.cutoff <= each.closes)
  ordered <= run.cutoff and can_collect and free > 0 and packed >= site.packing_minutes
}

// The earliest arrival and where it comes from, with the shelf first in a tie.
fn earliest(chain: Chain, branch: Size, product: Size, ordered: Int) -> (Minute, Source)? {
  here = chain.branches[branch]
  var arrivals = List<(Minute, Source)>()
  for source in [Source.shelf, :warehouse] {
    site = if source == :shelf { here.shelf } else { chain.warehouses[here.warehouse] }
    runs = if source == :shelf { here.shelf_runs } else { here.warehouse_runs }
    for run in runs {
      if chain.must_stay_cold[product] and not run.is_cooled { continue }
      if makes_it(site, product, run, ordered) { arrivals.push((run.arrival, source)) }
    }
  }

  arrivals.min_by(each => each.0)
}

pub fn is_uneven(chain: Chain, branch: Size) -> Bool {
  here = chain.branches[branch]
  sizes = [here.shelf.stock.size, chain.warehouses[here.warehouse].stock.size]
  sizes.any(size => size != chain.must_stay_cold.size)
}

// A promise expires after the last minute at which an order would get the same arrival.
pub fn modeled(chain: Chain, branch: Size, product: Size, now: Minute) -> Promise? {
  if is_uneven(chain, branch) { return none }
  (arrival, source) = try earliest(chain, branch, product, now)
  var promise = Promise { arrival, order_by: now, source }
  for later in Int(now) + 1..=Int(arrival) {
    if earliest(chain, branch, product, later) is some((then, place)) and then == arrival {
      promise = Promise { arrival, order_by: Minute(later), source: place }
    }
  }

  promise
}

// A label is the arrival together with its `order_by`, or none for "unavailable".
pub type Label = (Minute, Minute)?

pub fn label_of(promise: Promise?) -> Label { promise.map(made => (made.arrival, made.order_by)) }

test "the plain version agrees with the model" (seed: u32) {
  var world = World(seed)
  chain = world.chain(1, 6)
  for product in 0..6 {
    now = world.minute()
    expect promise_for(chain, 0, product, now) == modeled(chain, 0, product, now)
  }
}

test "the plain version agrees with the model, whichever lists have grown" (seed: u32) {
  var world = World(seed)
  var chain = world.chain(2, 1)
  chain.must_stay_cold.grow_by(world.below(2), false)
  for edit site in chain.warehouses { site.stock.grow_by(world.below(2), world.stock()) }
  for edit branch in chain.branches { branch.shelf.stock.grow_by(world.below(2), world.stock()) }

  now = Minute(world.start)
  expect promise_for(chain, 0, 0, now) == modeled(chain, 0, 0, now)
}

test "the generated worlds have every kind of answer" {
  var shelf = 0, warehouse = 0, restocked = 0, unavailable = 0
  for seed in 0..300 {
    var world = World(u32(seed))
    chain = world.chain(1, 1)
    match promise_for(chain, 0, 0, Minute(world.start + span / 4)) {
      none => unavailable += 1
      some(promise) => {
        if promise.source == :shelf { shelf += 1 } else { warehouse += 1 }
        stock = chain.branches[0].shelf.stock[0]
        if promise.source == :shelf and stock.on_hand <= stock.reserved { restocked += 1 }
      }
    }
  }

  expect shelf >= 40 and warehouse >= 40 and restocked >= 5 and unavailable >= 40
}
