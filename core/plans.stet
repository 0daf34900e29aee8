// Chooses the couriers that take a basket.

part proofs/plans

import ./basket { Need }
import ./minutes { Minute, last_minute }
import ./pickups { Pairing, Pickup, capacity, deadlines_follow_cutoffs }

// A delivery, without its lists of products.
pub data Plan { pickups: Pairing, order_by: Minute }

pub fn Plan.arrival(self) -> Minute {
  max(@pickups.shelf?.run.arrival else 0, @pickups.warehouse?.run.arrival else 0)
}

// The shelf sends all that it still can at the expiry, and the warehouse sends the rest.
pub fn Plan.shelf_units(self, need: Need) -> i128 {
  min(need.quantity, capacity(@pickups.shelf, need.shelf, need.is_cold, @order_by))
}

// What's compared before the units from the shelf. Less is better.
pub fn Plan.timing(self) -> (Int, Int, Int, Int) {
  Pairing { shelf, warehouse } = @pickups
  parcels = Int(shelf is not none) + Int(warehouse is not none)
  first = min(shelf?.run.arrival else last_minute, warehouse?.run.arrival else last_minute)
  (@arrival(), parcels, first, -@order_by)
}

// What's compared after them.
pub fn Plan.run_ranks(self) -> ((Int, Bool), (Int, Bool)) {
  (run_rank(@pickups.shelf), run_rank(@pickups.warehouse))
}

fn run_rank(pickup: Pickup?) -> (Int, Bool) {
  Pickup { run, .. } = pickup else return (0, false)
  (-run.cutoff, run.is_cooled)
}

pub spec fn Plan.ties_up_to(self, other: Plan, needs: [Need], count: Int) -> Bool {
  every at, need in needs {
    if at < count { @shelf_units(need) == other.shelf_units(need) }
  }
}

pub spec fn Plan.has_more_from_shelf(self, other: Plan, needs: [Need]) -> Bool {
  any at, need in needs {
    @shelf_units(need) > other.shelf_units(need) and @ties_up_to(other, needs, at)
  }
}

pub spec fn Plan.is_better(self, other: Plan, needs: [Need]) -> Bool {
  opaque
  if @timing() != other.timing() { return @timing() < other.timing() }
  @has_more_from_shelf(other, needs)
    or (@ties_up_to(other, needs, needs.size) and @run_ranks() < other.run_ranks())
}

fn Plan.beats(self, other: Plan, needs: [Need]) -> Bool {
  claim result == @is_better(other, needs)

  if @timing() != other.timing() { return @timing() < other.timing() }
  if needs.first_where(each => @shelf_units(each) != other.shelf_units(each)) is some(need) {
    return @shelf_units(need) > other.shelf_units(need)
  }

  @run_ranks() < other.run_ranks()
}

// Whether this pickup at the shelf leaves more to send than the warehouse has free on hand.
fn waits_for_warehouse(need: Need, shelf: Pickup, now: Minute) -> Bool {
  free = max(Int(need.warehouse.on_hand) - need.warehouse.reserved, 0)
  need.quantity > capacity(shelf, need.shelf, need.is_cold, now) + free
}

// When the warehouse can start to pack what this pickup at the shelf can't carry.
fn ready_for_the_rest(needs: [Need], shelf: Pickup, now: Minute) -> Minute {
  claim now <= result
  claim result == now or any need in needs {
    waits_for_warehouse(need, shelf, now) and result == need.warehouse.restock_at
  }

  claim every need in needs {
    if waits_for_warehouse(need, shelf, now) { need.warehouse.restock_at <= result }
  }

  var ready = now
  for need in needs {
    if waits_for_warehouse(need, shelf, now) { ready = max(ready, need.warehouse.restock_at) }
  }

  ready
}

// Returns the soonest to arrive of the cooled or the uncooled pickups that can wait until `ready`,
// and of those, the last to leave.
fn best_pickup(pickups: [Pickup], ready: Minute, is_cooled: Bool) -> Pickup? {
  claim if result is some(best) {
    pickups.has(best) and ready <= best.deadline and best.run.is_cooled == is_cooled
  }

  claim every each in pickups {
    if ready <= each.deadline and each.run.is_cooled == is_cooled {
      result is some(best)
        and (best.run.arrival, -best.run.cutoff) <= (each.run.arrival, -each.run.cutoff)
    }
  }

  pickups
    .filter(each => ready <= each.deadline and each.run.is_cooled == is_cooled)
    .min_by(each => (each.run.arrival, -each.run.cutoff))
}

// Returns the pairings that could be the best. Each pickup at the shelf has only two partners that
// are worth trying, so the basket isn't read again for every pair of runs.
fn pairings(
  needs: [Need],
  shelf: [Pickup],
  warehouse: [Pickup],
  now: Minute,
  accepts_two_parcels: Bool,
) -> List<Pairing> {
  claim every each in result { is_allowed(each, shelf, warehouse, accepts_two_parcels) }
  claim every pickup in warehouse { result.has(Pairing { shelf: none, warehouse: pickup }) }
  claim every pickup in shelf {
    has_pairings_of(result, pickup, needs, warehouse, now, accepts_two_parcels)
  }

  var found = warehouse.map(pickup => Pairing { shelf: none, warehouse: pickup })
  for pickup in shelf {
    found.push(Pairing { shelf: pickup, warehouse: none })
    if not accepts_two_parcels { continue }
    ready = ready_for_the_rest(needs, pickup, now)
    found.push(Pairing { shelf: pickup, warehouse: best_pickup(warehouse, ready, true) })
    found.push(Pairing { shelf: pickup, warehouse: best_pickup(warehouse, ready, false) })
  }

  found
}

pub spec fn is_allowed(
  pickups: Pairing,
  shelf: [Pickup],
  warehouse: [Pickup],
  accepts_two_parcels: Bool,
) -> Bool {
  match (pickups.shelf, pickups.warehouse) {
    (some(a), some(b)) => accepts_two_parcels and shelf.has(a) and warehouse.has(b)
    (some(a), none) => shelf.has(a)
    (none, some(b)) => warehouse.has(b)
    (none, none) => false
  }
}

pub spec fn Plan.works(self, needs: [Need], now: Minute) -> Bool {
  now <= @order_by and @pickups.can_take(needs, @order_by)
}

pub spec fn Plan.has_no_empty_parcel(self, needs: [Need]) -> Bool {
  (@pickups.shelf is none or any need in needs { @shelf_units(need) > 0 })
    and (@pickups.warehouse is none or any need in needs { @shelf_units(need) < need.quantity })
}

// Returns none if the basket can't be delivered. The best plan has no empty parcel, since it would
// lose to its other parcel alone.
pub fn best_plan(
  needs: [Need],
  shelf: [Pickup],
  warehouse: [Pickup],
  now: Minute,
  accepts_two_parcels: Bool,
) -> Plan? {
  proved require deadlines_follow_cutoffs(warehouse)
  claim if result is some(plan) {
    is_allowed(plan.pickups, shelf, warehouse, accepts_two_parcels) and plan.works(needs, now)
  }

  claim if result is some(plan) and any need in needs { need.quantity > 0 } {
    plan.has_no_empty_parcel(needs)
  } by {
    if result is some(plan) { an_empty_parcel_loses(plan, needs, now) }
  }

  claim every other: Plan {
    if is_allowed(other.pickups, shelf, warehouse, accepts_two_parcels)
        and other.works(needs, now) {
      result is some(plan) and not other.is_better(plan, needs)
    }
  } by {
    a_partner_is_as_good(other, needs, warehouse, now)
  }

  var best: Plan? = none
  candidates = pairings(needs, shelf, warehouse, now, accepts_two_parcels)
  for at, pickups in candidates {
    invariant every other: Plan {
      if candidates[..at].has(other.pickups) and other.works(needs, now) {
        best is some(plan) and not other.is_better(plan, needs)
      }
    }

    order_by = pickups.expiry(needs, now) else continue
    plan = Plan { pickups, order_by }
    if best is some(other) and not plan.beats(other, needs) { continue }
    best = plan
  }

  best
}
