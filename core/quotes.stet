// Quotes a whole basket. It reads only the branch, its warehouse and the basket's own records.

part proofs/quotes

import ./basket {
  Answer, BadOrder, Item, Line, Need, Parcel, Quote, Shortfall, are_in_order, are_totals_of,
  needs_of,
}
import ./basket_rules {
  Order, are_listed, are_the_shortfalls, beats, can_be_sent, can_send, delivers,
  has_more_from_shelf, has_sites, has_the_same_from_shelf, holds_at_least, holds_just, is_as_good,
  is_best, is_first_fault, is_good_input, is_the_most, parcel_from, run_rank, timing, units_from,
  units_held, units_in, wanted,
}
import ./chain { Chain, Source, Stock, has_record }
import ./minutes { Minute }
import ./pickups { Pairing, Pickup, are_pickups_at, capacity, pickups_at }
import ./plans { Plan, best_plan, is_allowed }
import ./rules { site_and_runs }

pub fn quote_for(
  chain: Chain,
  branch: Int,
  now: Minute,
  lines: [Line],
  accepts_two_parcels: Bool,
) -> Answer fails BadOrder {
  spec order = Order { chain, branch, now, lines, accepts_two_parcels }

  claim never panics
  claim terminates
  claim succeeds == is_good_input(chain, branch, lines)
  claim if fails fault { is_first_fault(fault, chain, branch, lines) }
  claim if succeeds { is_best(result, order) }
  claim if succeeds and result is :no_delivery(found) { are_the_shortfalls(found, order) }

  needs = needs_of(chain, branch, lines)
  here = chain.branches[branch]
  shelf = pickups_at(here.shelf, here.shelf_runs, now)
  warehouse = pickups_at(chain.warehouses[here.warehouse], here.warehouse_runs, now)
  best = best_plan(needs, shelf, warehouse, now, accepts_two_parcels)
  answer: Answer = match best {
    some(plan) => :quote(quote_of(plan, needs))
    none => :no_delivery(shortfalls(needs, shelf, warehouse, now, accepts_two_parcels))
  }

  proof the_best_plan_is_the_best_answer(answer, best, order, needs, shelf, warehouse)
  prove every need in needs {
    is_the_most(
      most_delivered(need, shelf, warehouse, now, accepts_two_parcels),
      need.product,
      order,
    )
  } by {
    the_most_is_right(need, order, needs, shelf, warehouse)
  }

  answer
}

fn quote_of(plan: Plan, needs: [Need]) -> Quote {
  proved require are_in_order(needs)
  claim is_quote_of(result, plan, needs)

  var parcels = List<Parcel>()
  if plan.pickups.shelf is some(pickup) {
    parcels.push(Parcel { source: :shelf, run: pickup.run, items: items_from(:shelf, plan, needs) })
  }

  if plan.pickups.warehouse is some(pickup) {
    items = items_from(:warehouse, plan, needs)
    parcels.push(Parcel { source: :warehouse, run: pickup.run, items })
  }

  Quote { arrival: plan.arrival(), order_by: plan.order_by, parcels }
}

fn share_of(source: Source, plan: Plan, need: Need) -> i128 {
  from_shelf = plan.shelf_units(need)
  if source == :shelf { from_shelf } else { need.quantity - from_shelf }
}

fn items_from(source: Source, plan: Plan, needs: [Need]) -> List<Item> {
  proved require are_in_order(needs)
  claim are_items_from(result, source, plan, needs)

  var items = List<Item>()
  for need in needs {
    units = share_of(source, plan, need)
    if units > 0 {
      items.push(Item { product: need.product, quantity: Int(units) })
    }
  }

  items
}

fn shortfalls(
  needs: [Need],
  shelf: [Pickup],
  warehouse: [Pickup],
  now: Minute,
  accepts_two_parcels: Bool,
) -> List<Shortfall> {
  proved require are_in_order(needs)
  claim are_short(result, needs, shelf, warehouse, now, accepts_two_parcels)

  var found = List<Shortfall>()
  for need in needs {
    most = most_delivered(need, shelf, warehouse, now, accepts_two_parcels)
    if most < need.quantity { found.push(Shortfall { product: need.product, most }) }
  }

  found
}

fn most_delivered(
  need: Need,
  shelf: [Pickup],
  warehouse: [Pickup],
  now: Minute,
  accepts_two_parcels: Bool,
) -> Int {
  from_shelf = most_carried(shelf, need.shelf, need.is_cold, now)
  from_warehouse = most_carried(warehouse, need.warehouse, need.is_cold, now)
  if accepts_two_parcels { from_shelf + from_warehouse } else { max(from_shelf, from_warehouse) }
}

fn most_carried(pickups: [Pickup], stock: Stock, is_cold: Bool, now: Minute) -> Int {
  claim 0 <= result <= stock.on_hand + stock.incoming
  claim result == 0 or any pickup in pickups { result == capacity(pickup, stock, is_cold, now) }
  claim every pickup in pickups { capacity(pickup, stock, is_cold, now) <= result }

  var most = 0
  for pickup in pickups { most = max(most, capacity(pickup, stock, is_cold, now)) }
  most
}
