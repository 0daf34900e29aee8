// Chooses the couriers that take a basket.

import ./basket { Need }
import ./minutes { Minute, last_minute }
import ./pickups { Pairing, Pickup, capacity }

// A delivery, without its lists of products.
pub data Plan { pickups: Pairing, order_by: Minute }

pub fn Plan.arrival(self) -> Minute {
  max(@pickups.shelf?.run.arrival else 0, @pickups.warehouse?.run.arrival else 0)
}

// The shelf sends all that it still can at the expiry, and the warehouse sends the rest.
pub fn Plan.shelf_units(self, need: Need) -> i128 {
  min(need.quantity, capacity(@pickups.shelf, need.shelf, need.is_cold, @order_by))
}

// What's compared before the units from the shelf. Less is better.
fn Plan.timing(self) -> (Int, Int, Int, Int) {
  Pairing { shelf, warehouse } = @pickups
  parcels = Int(shelf is not none) + Int(warehouse is not none)
  first = min(shelf?.run.arrival else last_minute, warehouse?.run.arrival else last_minute)
  (@arrival(), parcels, first, -@order_by)
}

// What's compared after them.
fn run_rank(pickup: Pickup?) -> (Int, Bool) {
  Pickup { run, .. } = pickup else return (0, false)
  (-run.cutoff, run.is_cooled)
}

fn Plan.beats(self, other: Plan, needs: [Need]) -> Bool {
  if @timing() != other.timing() { return @timing() < other.timing() }
  if needs.first_where(each => @shelf_units(each) != other.shelf_units(each)) is some(need) {
    return @shelf_units(need) > other.shelf_units(need)
  }

  (run_rank(@pickups.shelf), run_rank(@pickups.warehouse))
    < (run_rank(other.pickups.shelf), run_rank(other.pickups.warehouse))
}

// When the warehouse can start to pack what this pickup at the shelf can't carry.
fn ready_for_the_rest(needs: [Need], shelf: Pickup, now: Minute) -> Minute {
  var ready = now
  for need in needs {
    rest = need.quantity - capacity(shelf, need.shelf, need.is_cold, now)
    free = max(Int(need.warehouse.on_hand) - need.warehouse.reserved, 0)
    if rest > free { ready = max(ready, need.warehouse.restock_at) }
  }

  ready
}

// Returns the soonest to arrive of the cooled or the uncooled pickups that can wait until `ready`,
// and of those, the last to leave.
fn best_pickup(pickups: [Pickup], ready: Minute, is_cooled: Bool) -> Pickup? {
  pickups
    .filter(each => ready <= each.deadline and each.run.is_cooled == is_cooled)
    .min_by(each => (each.run.arrival, -each.run.cutoff))
}

// Returns the pairings that could be the best. Each pickup at the shelf has only two partners that
// are worth trying, so the basket isn't read again for every pair of runs.
fn pairings(
  needs: [Need],
  shelf: [Pickup],
  warehouse: [Pickup],
  now: Minute,
  accepts_two_parcels: Bool,
) -> List<Pairing> {
  var found = warehouse.map(pickup => Pairing { shelf: none, warehouse: pickup })
  for pickup in shelf {
    found.push(Pairing { shelf: pickup, warehouse: none })
    if not accepts_two_parcels { continue }
    ready = ready_for_the_rest(needs, pickup, now)
    found.push(Pairing { shelf: pickup, warehouse: best_pickup(warehouse, ready, true) })
    found.push(Pairing { shelf: pickup, warehouse: best_pickup(warehouse, ready, false) })
  }

  found
}

// Returns none if the basket can't be delivered. The best plan has no empty parcel, since it would
// lose to its other parcel alone.
pub fn best_plan(
  needs: [Need],
  shelf: [Pickup],
  warehouse: [Pickup],
  now: Minute,
  accepts_two_parcels: Bool,
) -> Plan? {
  var best: Plan? = none
  for pickups in pairings(needs, shelf, warehouse, now, accepts_two_parcels) {
    order_by = pickups.expiry(needs, now) else continue
    plan = Plan { pickups, order_by }
    if best is some(other) and not plan.beats(other, needs) { continue }
    best = plan
  }

  best
}
