// The promise that the tuned code aims for, from two routes and the readiness of their stock. This
// is only for claims, and `is_the_plain_promise` ties it to the plain version.

import ./chain { Chain, Promise, Run, Site, Source, Stock, has_even_lists, has_record }
import ./kinds { Kind, Prospects, kind_with }
import ./minutes { Minute, no_time }
import ./offers { Offer, label_of, no_offer }
import ./plain
import ./route { Route, choose, is_offer, offer_after_waiting }
import ./supply { free_now, is_restock, lapses, readiness_of }

// All that a promise needs to know of its product.
pub spec data ProductState { on_shelf: Int, at_warehouse: Int, is_cold: Bool }

pub spec fn ProductState.kind(self) -> Kind {
  is_waiting = is_restock(@on_shelf) or is_restock(@at_warehouse)
  kind_with(@is_cold, @at_warehouse == free_now, @on_shelf == free_now, is_waiting)
}

// What a restock offers, unless it's late.
pub spec fn offer_of_restock(route: Route, ready: Int, is_cold: Bool, now: Minute) -> Offer {
  claim is_offer(result)

  if ready < now or ready >= no_time or route.offer(ready, is_cold) == no_offer { return no_offer }
  Offer { arrival: route.offer(ready, is_cold).arrival, order_by: i32(ready) }
}

pub spec fn offer_of(route: Route, ready: Int, is_cold: Bool, now: Minute) -> Offer {
  if ready == free_now {
    route.offer(now, is_cold)
  } else {
    offer_of_restock(route, ready, is_cold, now)
  }
}

pub spec fn ProductState.promise(self, shelf: Route, warehouse: Route, now: Minute) -> Promise? {
  opaque
  choose(
    offer_of(shelf, @on_shelf, @is_cold, now),
    offer_of(warehouse, @at_warehouse, @is_cold, now),
  )
}

pub proof fn a_settled_kind_decides(
  state: ProductState,
  shelf: Route,
  warehouse: Route,
  now: Minute,
) {
  spec prospects = Prospects.of(shelf, warehouse, now)

  claim if prospects.settles(state.kind()) {
    state.promise(shelf, warehouse, now) == prospects.promise(state.kind())
      and label_of(state.promise(shelf, warehouse, now)) == prospects.label(state.kind())
  }

  kinds_have_their_flags(state)
  if now <= state.on_shelf {
    offer_after_waiting(shelf, now, state.on_shelf, state.is_cold)
  }

  if now <= state.at_warehouse {
    offer_after_waiting(warehouse, now, state.at_warehouse, state.is_cold)
  }
}

// While the routes stay the same and no restock lapses, a label can only move with its kind's.
pub proof fn a_label_moves_with_its_kind(
  state: ProductState,
  shelf: Route,
  warehouse: Route,
  then: Minute,
  now: Minute,
) {
  require not lapses(state.on_shelf, then, now), not lapses(state.at_warehouse, then, now)
  claim if Prospects.of(shelf, warehouse, then).label(state.kind())
      == Prospects.of(shelf, warehouse, now).label(state.kind()) {
    label_of(state.promise(shelf, warehouse, then))
      == label_of(state.promise(shelf, warehouse, now))
  }
}

pub proof fn kinds_have_their_flags(state: ProductState) {
  claim kinds.has_flag(state.kind(), kinds.cold) == state.is_cold
  claim kinds.has_flag(state.kind(), kinds.free_on_shelf) == (state.on_shelf == free_now)
  claim kinds.has_flag(state.kind(), kinds.free_at_warehouse) == (state.at_warehouse == free_now)
  claim kinds.has_flag(state.kind(), kinds.waiting)
    == (is_restock(state.on_shelf) or is_restock(state.at_warehouse))
}

pub spec fn promise_in(chain: Chain, branch: Size, product: Size, now: Minute) -> Promise? {
  require has_record(chain, branch, product)

  here = chain.branches[branch]
  warehouse = chain.warehouses[here.warehouse]
  state = ProductState {
    on_shelf: readiness_of(here.shelf.stock[product]),
    at_warehouse: readiness_of(warehouse.stock[product]),
    is_cold: chain.must_stay_cold[product],
  }

  state.promise(
    Route.of(here.shelf, here.shelf_runs),
    Route.of(warehouse, here.warehouse_runs),
    now,
  )
}

pub proof fn is_the_plain_promise(chain: Chain, branch: Size, product: Size, now: Minute) {
  require has_record(chain, branch, product), has_even_lists(chain, branch)
  claim promise_in(chain, branch, product, now) == plain.promise_for(chain, branch, product, now)

  here = chain.branches[branch]
  warehouse = chain.warehouses[here.warehouse]
  is_cold = chain.must_stay_cold[product]
  is_the_plain_offer(here.shelf, here.shelf.stock[product], is_cold, here.shelf_runs, :shelf, now)
  is_the_plain_offer(
    warehouse,
    warehouse.stock[product],
    is_cold,
    here.warehouse_runs,
    :warehouse,
    now,
  )
}

proof fn is_the_plain_offer(
  site: Site,
  stock: Stock,
  is_cold: Bool,
  runs: [Run],
  source: Source,
  now: Minute,
) {
  spec (route, ready) = (Route.of(site, runs), readiness_of(stock))
  spec offer = offer_of(route, ready, is_cold, now)

  claim match plain.best_offer(site, stock, is_cold, runs, source, now) {
    none => offer == no_offer
    some(best) =>
      best.arrival == offer.arrival and best.order_by == offer.order_by and best.source == source
  }
}
