// Says how much of a basket the couriers can carry, and until when it can be ordered.

import ./basket { Need }
import ./chain { Run, Site, Stock }
import ./hours { a_later_cutoff_has_no_earlier_deadline }
import ./minutes { Minute, last_minute }

// A run, with the last minute at which its parcel's packing can start.
pub data Pickup { run: Run, deadline: Minute }

// Returns none if the site is shut at the run's cutoff, or it's too late to pack for it.
pub inline fn pickup_for(site: Site, run: Run, now: Minute) -> Pickup? {
  deadline = try site.hours.deadline(run.cutoff, site.packing_minutes)
  if now <= deadline { Pickup { run, deadline } } else { none }
}

pub spec fn are_pickups_at(pickups: [Pickup], site: Site, runs: [Run], now: Minute) -> Bool {
  (every each in pickups {
    runs.has(each.run)
      and now <= each.deadline
      and site.hours.deadline(each.run.cutoff, site.packing_minutes) == each.deadline
  })
    and every run in runs {
      if site.hours.deadline(run.cutoff, site.packing_minutes) is some(deadline)
          and now <= deadline {
        pickups.has(Pickup { run, deadline })
      }
    }
}

pub spec fn deadlines_follow_cutoffs(pickups: [Pickup]) -> Bool {
  every a in pickups {
    every b in pickups {
      if a.run.cutoff <= b.run.cutoff { a.deadline <= b.deadline }
    }
  }
}

// Returns the runs that there's still time to pack for.
pub fn pickups_at(site: Site, runs: [Run], now: Minute) -> List<Pickup> {
  claim are_pickups_at(result, site, runs, now) and deadlines_follow_cutoffs(result)

  var pickups = List<Pickup>()
  for run in runs {
    pickup = pickup_for(site, run, now) else continue
    pickups.push(pickup)
  }

  prove every a in pickups {
    every b in pickups {
      if a.run.cutoff <= b.run.cutoff { a.deadline <= b.deadline }
    }
  } by {
    a_later_cutoff_has_no_earlier_deadline(
      site.hours, a.run.cutoff, b.run.cutoff, site.packing_minutes,
    )
  }

  pickups
}

// The most units of a product that this pickup can carry, for an order that's placed at `ordered`.
pub fn capacity(pickup: Pickup?, stock: Stock, is_cold: Bool, ordered: Minute) -> Int {
  Pickup { run, deadline } = pickup else return 0
  if would_spoil(run, is_cold) { return 0 }
  restocked = if ordered <= stock.restock_at <= deadline { stock.incoming } else { 0 }
  max(Int(stock.on_hand) + restocked - stock.reserved, 0)
}

pub inline fn would_spoil(run: Run, is_cold: Bool) -> Bool { is_cold and not run.is_cooled }

// The pickup at each site, or none where it sends no parcel.
pub data Pairing { shelf: Pickup?, warehouse: Pickup? }

pub fn Pairing.covers(self, need: Need, ordered: Minute) -> Bool {
  from_shelf = capacity(@shelf, need.shelf, need.is_cold, ordered)
  from_warehouse = capacity(@warehouse, need.warehouse, need.is_cold, ordered)
  need.quantity <= from_shelf + from_warehouse
}

pub spec fn Pairing.can_take(self, needs: [Need], ordered: Minute) -> Bool {
  (if @shelf is some(pickup) { ordered <= pickup.deadline })
    and (if @warehouse is some(pickup) { ordered <= pickup.deadline })
    and every need in needs { @covers(need, ordered) }
}

// Returns the last minute at which these pickups can take an order for the basket, however it's
// divided between them. Returns none if they can't take one now.
pub fn Pairing.expiry(self, needs: [Need], now: Minute) -> Minute? {
  claim if result is some(last) { now <= last and @can_take(needs, last) }
  claim every ordered: Minute {
    if now <= ordered and @can_take(needs, ordered) { result is some(last) and ordered <= last }
  }

  var last: Minute = min(@shelf?.deadline else last_minute, @warehouse?.deadline else last_minute)
  for at, need in needs {
    // `last` is the expiry of the products so far.
    invariant every ordered: Minute { @can_take(needs[..at], ordered) == (ordered <= last) }

    // Capacity is only lost when a restock becomes late, so go back to when one was due.
    if not @covers(need, last) { last = max(need.shelf.restock_at, need.warehouse.restock_at) }
    if not @covers(need, last) { last = min(need.shelf.restock_at, need.warehouse.restock_at) }
    if not @covers(need, last) { return none }
  }

  if now <= last { last } else { none }
}
