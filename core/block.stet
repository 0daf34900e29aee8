// The vector code. It works out the promises for 64 products at a time, one in each lane.

import masks
import ./chain { Promise, Stock }
import ./minutes { Minute, no_time }
import ./timetable { Offer, Timetable }

pub const lanes = 64

// For each product, when a free unit can be packed: `free_now`, a restock's minute, or `no_time`.
pub type Readiness = [i32; lanes]

const free_now: i32 = -1

// For each product, 1 if it must stay cold and 0 if not. A loop that reads Bools isn't vectorized.
pub type ColdFlags = [u8; lanes]

// The promises for 64 products. A lane whose arrival is `no_time` has none.
pub type Block {
  arrivals: [i32; lanes] = [no_time; lanes],
  order_by: [i32; lanes] = [no_time; lanes],
  from_warehouse: u64 = 0,
}

type Offers { arrivals: [i32; lanes], order_by: [i32; lanes] }

// A timetable, with its offers for stock that's free now.
pub type Route { timetable: read Timetable, ambient: Offer, cold: Offer }

pub fn Route.new(timetable: Timetable, now: Minute) -> Route {
  Route {
    timetable,
    ambient: timetable.offer_from(now, false),
    cold: timetable.offer_from(now, true),
  }
}

pub fn Block.empty() -> Block { Block {} }

pub inline fn readiness_of(stock: [Stock], now: Minute) -> Readiness {
  require stock.size == lanes

  var ready = [no_time; lanes]
  for k in 0..lanes {
    record = stock[k]

    // This only wraps when a unit is free now, and then it isn't used.
    shortfall = record.reserved -% record.on_hand
    is_coming = (record.incoming > shortfall) & (record.restock_at >= now)
    later = if is_coming { i32(record.restock_at) } else { no_time }
    ready[k] = if record.on_hand > record.reserved { free_now } else { later }
  }

  ready
}

inline fn offers_of(route: Route, ready: Readiness, is_cold: ColdFlags) -> Offers {
  (ambient, cold) = (route.ambient, route.cold)
  var offers = Offers { arrivals: [no_time; lanes], order_by: [no_time; lanes] }
  for k in 0..lanes {
    arrival = if is_cold[k] != 0 { cold.arrival } else { ambient.arrival }
    order_by = if is_cold[k] != 0 { cold.order_by } else { ambient.order_by }
    offers.arrivals[k] = if ready[k] == free_now { arrival } else { no_time }
    offers.order_by[k] = if ready[k] == free_now { order_by } else { ready[k] }
  }

  // Only the products that wait for a restock need a search.
  var waiting = masks.bitmask_x64(k => (ready[k] != free_now) & (ready[k] != no_time))
  while waiting != 0 {
    k = masks.first_set_bit(waiting)
    offers.arrivals[k] = route.timetable.offer_from(ready[k], is_cold[k] != 0).arrival
    waiting = masks.clear_first_set_bit(waiting)
  }

  offers
}

// Replaces the promises, and returns a bit for each lane whose arrival changed.
pub inline fn Block.refresh(
  edit self,
  is_cold: ColdFlags,
  shelf_route: Route,
  shelf_ready: Readiness,
  warehouse_route: Route,
  warehouse_ready: Readiness,
) -> u64 {
  shelf = offers_of(shelf_route, shelf_ready, is_cold)
  warehouse = offers_of(warehouse_route, warehouse_ready, is_cold)
  var chosen = copy shelf
  for k in 0..lanes {
    chosen.arrivals[k] = min(shelf.arrivals[k], warehouse.arrivals[k])
    chosen.order_by[k] = if beats(warehouse, shelf, k) {
      warehouse.order_by[k]
    } else {
      shelf.order_by[k]
    }
  }

  from_warehouse = masks.bitmask_x64(k => beats(warehouse, shelf, k))
  changed = masks.bitmask_x64(k => chosen.arrivals[k] != @arrivals[k])
  moved = masks.bitmask_x64(k => chosen.order_by[k] != @order_by[k])

  // A refresh is limited by memory, and most blocks stay as they were, so those aren't written.
  if changed | moved | (from_warehouse ^ @from_warehouse) != 0 {
    self = Block { arrivals: chosen.arrivals, order_by: chosen.order_by, from_warehouse }
  }

  changed
}

inline fn beats(a: Offers, b: Offers, k: masks.Lane64) -> Bool {
  is_tie = a.arrivals[k] == b.arrivals[k]
  (a.arrivals[k] < b.arrivals[k]) | (is_tie & (a.order_by[k] > b.order_by[k]))
}

pub fn Block.promise(self, lane: masks.Lane64) -> Promise? {
  if @arrivals[lane] == no_time { return none }
  Promise {
    arrival: Minute(@arrivals[lane]),
    order_by: Minute(@order_by[lane]),
    source: if (@from_warehouse >> lane) & 1 == 1 { :warehouse } else { :shelf },
  }
}
