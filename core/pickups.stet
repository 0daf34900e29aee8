// Says how much of a basket the couriers can carry, and until when it can be ordered.

import ./basket { Need }
import ./chain { Run, Site, Stock }
import ./minutes { Minute, last_minute }

// A run, with the last minute at which its parcel's packing can start.
pub data Pickup { run: Run, deadline: Minute }

// Returns the runs that there's still time to pack for.
pub fn pickups_at(site: Site, runs: [Run], now: Minute) -> List<Pickup> {
  var pickups = List<Pickup>()
  for run in runs {
    deadline = site.hours.deadline(run.cutoff, site.packing_minutes) else continue
    if now <= deadline { pickups.push(Pickup { run, deadline }) }
  }

  pickups
}

// The most units of a product that this pickup can carry, for an order that's placed at `ordered`.
pub fn capacity(pickup: Pickup?, stock: Stock, is_cold: Bool, ordered: Minute) -> Int {
  Pickup { run, deadline } = pickup else return 0
  if is_cold and not run.is_cooled { return 0 }
  restocked = if ordered <= stock.restock_at <= deadline { stock.incoming } else { 0 }
  max(Int(stock.on_hand) + restocked - stock.reserved, 0)
}

// The pickup at each site, or none where it sends no parcel.
pub data Pairing { shelf: Pickup?, warehouse: Pickup? }

pub fn Pairing.covers(self, need: Need, ordered: Minute) -> Bool {
  from_shelf = capacity(@shelf, need.shelf, need.is_cold, ordered)
  from_warehouse = capacity(@warehouse, need.warehouse, need.is_cold, ordered)
  need.quantity <= from_shelf + from_warehouse
}

// Returns the last minute at which these pickups can take an order for the basket, however it's
// divided between them. Returns none if they can't take one now.
pub fn Pairing.expiry(self, needs: [Need], now: Minute) -> Minute? {
  var last: Minute = min(@shelf?.deadline else last_minute, @warehouse?.deadline else last_minute)
  for need in needs {
    // Capacity is only lost when a restock becomes late, so go back to when one was due.
    if not @covers(need, last) { last = max(need.shelf.restock_at, need.warehouse.restock_at) }
    if not @covers(need, last) { last = min(need.shelf.restock_at, need.warehouse.restock_at) }
    if not @covers(need, last) { return none }
  }

  if now <= last { last } else { none }
}
