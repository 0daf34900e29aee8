part of quotes

spec fn are_items_from(items: [Item], source: Source, plan: Plan, needs: [Need]) -> Bool {
  are_listed(items)
    and (every item in items {
      any need in needs {
        item.product == need.product and item.quantity == share_of(source, plan, need)
      }
    })
    and every need in needs {
      share_of(source, plan, need) <= 0 or any item in items {
        item.product == need.product and item.quantity == share_of(source, plan, need)
      }
    }
}

spec fn pickup_at(source: Source, plan: Plan) -> Pickup? {
  if source == :shelf { plan.pickups.shelf } else { plan.pickups.warehouse }
}

spec fn is_parcel_of(parcel: Parcel, plan: Plan, needs: [Need]) -> Bool {
  pickup_at(parcel.source, plan)?.run == parcel.run
    and are_items_from(parcel.items, parcel.source, plan, needs)
}

spec fn is_quote_of(quote: Quote, plan: Plan, needs: [Need]) -> Bool {
  quote.arrival == plan.arrival()
    and quote.order_by == plan.order_by
    and quote.parcels.size
      == Int(plan.pickups.shelf is not none) + Int(plan.pickups.warehouse is not none)
    and (if quote.parcels is [a, b] { a.source == :shelf and b.source == :warehouse })
    and every parcel in quote.parcels { is_parcel_of(parcel, plan, needs) }
}

// Whether these are the order's needs and pickups.
spec fn describe(order: Order, needs: [Need], shelf: [Pickup], warehouse: [Pickup]) -> Bool {
  if not has_sites(order.chain, order.branch) { return false }
  here = order.chain.branches[order.branch]
  are_in_order(needs)
    and are_totals_of(needs, order.lines)
    and (every need in needs { need.is_from(order.chain, order.branch) })
    and are_pickups_at(shelf, here.shelf, here.shelf_runs, order.now)
    and are_pickups_at(
      warehouse,
      order.chain.warehouses[here.warehouse],
      here.warehouse_runs,
      order.now,
    )
}

// `can_send`, in terms of a deadline and capacities.
spec fn fits(parcel: Parcel, chain: Chain, branch: Int, ordered: Minute) -> Bool {
  if not has_sites(chain, branch) or parcel.items.size == 0 { return false }
  (site, runs) = route_of(chain, branch, parcel.source)
  deadline = site.hours.deadline(parcel.run.cutoff, site.packing_minutes) else return false
  runs.has(parcel.run)
    and ordered <= deadline
    and are_listed(parcel.items)
    and every item in parcel.items {
      has_record(chain, branch, item.product)
        and item.quantity <= capacity(
          Pickup { run: parcel.run, deadline },
          site.stock[item.product],
          chain.must_stay_cold[item.product],
          ordered,
        )
    }
}

proof fn a_parcel_can_go_if_it_fits(parcel: Parcel, chain: Chain, branch: Int, ordered: Minute) {
  claim can_send(parcel, chain, branch, ordered) == fits(parcel, chain, branch, ordered)
}

pub proof fn a_parcel_can_be_ordered_sooner(
  parcel: Parcel,
  chain: Chain,
  branch: Int,
  last: Minute,
) {
  require can_send(parcel, chain, branch, last)
  claim every ordered in 0..=last { can_send(parcel, chain, branch, ordered) }
}

proof fn a_planned_parcel_fits(
  parcel: Parcel,
  plan: Plan,
  order: Order,
  needs: [Need],
  shelf: [Pickup],
  warehouse: [Pickup],
) {
  require describe(order, needs, shelf, warehouse), is_parcel_of(parcel, plan, needs)
  require is_allowed(plan.pickups, shelf, warehouse, order.accepts_two_parcels)
  require plan.works(needs, order.now), plan.has_no_empty_parcel(needs)
  claim fits(parcel, order.chain, order.branch, plan.order_by) by { cases parcel.source }
}

proof fn a_quote_has_its_shares(quote: Quote, source: Source, plan: Plan, needs: [Need]) {
  require is_quote_of(quote, plan, needs), plan.pickups.can_take(needs, plan.order_by)
  require are_in_order(needs), every need in needs { need.quantity > 0 }
  claim every need in needs {
    units_from(quote, source, need.product) == share_of(source, plan, need)
  }

  claim every product: Size {
    units_from(quote, source, product) == 0 or any need in needs { need.product == product }
  }
}

proof fn a_plan_can_be_kept(
  quote: Quote,
  plan: Plan,
  order: Order,
  needs: [Need],
  shelf: [Pickup],
  warehouse: [Pickup],
) {
  require describe(order, needs, shelf, warehouse), is_quote_of(quote, plan, needs)
  require is_allowed(plan.pickups, shelf, warehouse, order.accepts_two_parcels)
  require plan.works(needs, order.now), plan.has_no_empty_parcel(needs)
  claim delivers(quote, order)

  prove every parcel in quote.parcels {
    every ordered in 0..=quote.order_by { can_send(parcel, order.chain, order.branch, ordered) }
  } by {
    a_planned_parcel_fits(parcel, plan, order, needs, shelf, warehouse)
    a_parcel_can_go_if_it_fits(parcel, order.chain, order.branch, plan.order_by)
    a_parcel_can_be_ordered_sooner(parcel, order.chain, order.branch, plan.order_by)
  }

  prove can_be_sent(quote, order)

  a_quote_has_its_shares(quote, :shelf, plan, needs)
  a_quote_has_its_shares(quote, :warehouse, plan, needs)
  prove every product: Size { units_held(quote, product) == wanted(order.lines, product) }
}
