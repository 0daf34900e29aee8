// Quotes a whole basket. It reads only the branch, its warehouse and the basket's own records.

import ./basket { Answer, BadOrder, Item, Line, Need, Parcel, Quote, Shortfall, needs_of }
import ./basket_rules { is_first_fault, is_good_input }
import ./chain { Chain, Source, Stock }
import ./minutes { Minute }
import ./pickups { Pickup, capacity, pickups_at }
import ./plans { Plan, best_plan }

pub fn quote_for(
  chain: Chain,
  branch: Int,
  now: Minute,
  lines: [Line],
  accepts_two_parcels: Bool,
) -> Answer fails BadOrder {
  claim succeeds == is_good_input(chain, branch, lines)
  claim if fails fault { is_first_fault(fault, chain, branch, lines) }

  needs = needs_of(chain, branch, lines)
  here = chain.branches[branch]
  shelf = pickups_at(here.shelf, here.shelf_runs, now)
  warehouse = pickups_at(chain.warehouses[here.warehouse], here.warehouse_runs, now)
  match best_plan(needs, shelf, warehouse, now, accepts_two_parcels) {
    some(plan) => :quote(quote_of(plan, needs))
    none => :no_delivery(shortfalls(needs, shelf, warehouse, now, accepts_two_parcels))
  }
}

fn quote_of(plan: Plan, needs: [Need]) -> Quote {
  var parcels = List<Parcel>()
  if plan.pickups.shelf is some(pickup) {
    parcels.push(Parcel { source: :shelf, run: pickup.run, items: items_from(:shelf, plan, needs) })
  }

  if plan.pickups.warehouse is some(pickup) {
    items = items_from(:warehouse, plan, needs)
    parcels.push(Parcel { source: :warehouse, run: pickup.run, items })
  }

  Quote { arrival: plan.arrival(), order_by: plan.order_by, parcels }
}

fn items_from(source: Source, plan: Plan, needs: [Need]) -> List<Item> {
  var items = List<Item>()
  for need in needs {
    from_shelf = plan.shelf_units(need)
    units = if source == :shelf { from_shelf } else { need.quantity - from_shelf }
    if units > 0 {
      items.push(Item { product: need.product, quantity: Int(units) })
    }
  }

  items
}

fn shortfalls(
  needs: [Need],
  shelf: [Pickup],
  warehouse: [Pickup],
  now: Minute,
  accepts_two_parcels: Bool,
) -> List<Shortfall> {
  var found = List<Shortfall>()
  for need in needs {
    from_shelf = most_carried(shelf, need.shelf, need.is_cold, now)
    from_warehouse = most_carried(warehouse, need.warehouse, need.is_cold, now)
    most = if accepts_two_parcels {
      from_shelf + from_warehouse
    } else {
      max(from_shelf, from_warehouse)
    }

    if most < need.quantity { found.push(Shortfall { product: need.product, most }) }
  }

  found
}

fn most_carried(pickups: [Pickup], stock: Stock, is_cold: Bool, now: Minute) -> Int {
  var most = 0
  for pickup in pickups { most = max(most, capacity(pickup, stock, is_cold, now)) }
  most
}
