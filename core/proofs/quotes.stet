part of quotes

spec fn are_items_from(items: [Item], source: Source, plan: Plan, needs: [Need]) -> Bool {
  are_listed(items)
    and (every item in items {
      any need in needs {
        item.product == need.product and item.quantity == share_of(source, plan, need)
      }
    })
    and every need in needs {
      share_of(source, plan, need) <= 0 or any item in items {
        item.product == need.product and item.quantity == share_of(source, plan, need)
      }
    }
}

spec fn pickup_at(source: Source, plan: Plan) -> Pickup? {
  if source == :shelf { plan.pickups.shelf } else { plan.pickups.warehouse }
}

spec fn is_parcel_of(parcel: Parcel, plan: Plan, needs: [Need]) -> Bool {
  pickup_at(parcel.source, plan)?.run == parcel.run
    and are_items_from(parcel.items, parcel.source, plan, needs)
}

spec fn is_quote_of(quote: Quote, plan: Plan, needs: [Need]) -> Bool {
  quote.arrival == plan.arrival()
    and quote.order_by == plan.order_by
    and quote.parcels.size
      == Int(plan.pickups.shelf is not none) + Int(plan.pickups.warehouse is not none)
    and (if quote.parcels is [a, b] { a.source == :shelf and b.source == :warehouse })
    and every parcel in quote.parcels { is_parcel_of(parcel, plan, needs) }
}

// Whether these are the order's needs and pickups.
spec fn describe(order: Order, needs: [Need], shelf: [Pickup], warehouse: [Pickup]) -> Bool {
  if not has_sites(order.chain, order.branch) { return false }
  here = order.chain.branches[order.branch]
  are_in_order(needs)
    and are_totals_of(needs, order.lines)
    and (every need in needs { need.is_from(order.chain, order.branch) })
    and are_pickups_at(shelf, here.shelf, here.shelf_runs, order.now)
    and are_pickups_at(
      warehouse,
      order.chain.warehouses[here.warehouse],
      here.warehouse_runs,
      order.now,
    )
}

// `can_send`, in terms of a deadline and capacities.
spec fn fits(parcel: Parcel, chain: Chain, branch: Int, ordered: Minute) -> Bool {
  if not has_sites(chain, branch) or parcel.items.size == 0 { return false }
  (site, runs) = site_and_runs(chain, branch, parcel.source)
  deadline = site.hours.deadline(parcel.run.cutoff, site.packing_minutes) else return false
  runs.has(parcel.run)
    and ordered <= deadline
    and are_listed(parcel.items)
    and every item in parcel.items {
      has_record(chain, branch, item.product)
        and item.quantity <= capacity(
          Pickup { run: parcel.run, deadline },
          site.stock[item.product],
          chain.must_stay_cold[item.product],
          ordered,
        )
    }
}

proof fn a_parcel_can_go_if_it_fits(parcel: Parcel, chain: Chain, branch: Int, ordered: Minute) {
  claim can_send(parcel, chain, branch, ordered) == fits(parcel, chain, branch, ordered)
}

pub proof fn a_parcel_can_be_ordered_sooner(
  parcel: Parcel,
  chain: Chain,
  branch: Int,
  last: Minute,
) {
  require can_send(parcel, chain, branch, last)
  claim every ordered in 0..=last { can_send(parcel, chain, branch, ordered) }
}

proof fn a_planned_parcel_fits(
  parcel: Parcel,
  plan: Plan,
  order: Order,
  needs: [Need],
  shelf: [Pickup],
  warehouse: [Pickup],
) {
  require describe(order, needs, shelf, warehouse), is_parcel_of(parcel, plan, needs)
  require is_allowed(plan.pickups, shelf, warehouse, order.accepts_two_parcels)
  require plan.works(needs, order.now), plan.has_no_empty_parcel(needs)
  claim fits(parcel, order.chain, order.branch, plan.order_by)
}

spec fn has_only(quote: Quote, source: Source, needs: [Need]) -> Bool {
  every product: Size {
    units_from(quote, source, product) == 0 or any need in needs { need.product == product }
  }
}

proof fn a_quote_has_its_shares(quote: Quote, source: Source, plan: Plan, needs: [Need]) {
  require is_quote_of(quote, plan, needs), plan.pickups.can_take(needs, plan.order_by)
  require are_in_order(needs), every need in needs { need.quantity > 0 }
  claim every need in needs {
    units_from(quote, source, need.product) == share_of(source, plan, need)
  }

  claim has_only(quote, source, needs)
}

proof fn a_plan_can_be_kept(
  quote: Quote,
  plan: Plan,
  order: Order,
  needs: [Need],
  shelf: [Pickup],
  warehouse: [Pickup],
) {
  require describe(order, needs, shelf, warehouse), is_quote_of(quote, plan, needs)
  require is_allowed(plan.pickups, shelf, warehouse, order.accepts_two_parcels)
  require plan.works(needs, order.now), plan.has_no_empty_parcel(needs)
  claim delivers(quote, order)

  prove every parcel in quote.parcels {
    every ordered in 0..=quote.order_by { can_send(parcel, order.chain, order.branch, ordered) }
  } by {
    a_planned_parcel_fits(parcel, plan, order, needs, shelf, warehouse)
    a_parcel_can_go_if_it_fits(parcel, order.chain, order.branch, plan.order_by)
    a_parcel_can_be_ordered_sooner(parcel, order.chain, order.branch, plan.order_by)
  }

  a_quote_has_its_shares(quote, :shelf, plan, needs)
  a_quote_has_its_shares(quote, :warehouse, plan, needs)
}

spec fn pickup_of(quote: Quote, source: Source, order: Order) -> Pickup? {
  if not has_sites(order.chain, order.branch) { return none }
  (site, _) = site_and_runs(order.chain, order.branch, source)
  run = (try parcel_from(quote, source)).run
  Pickup { run, deadline: try site.hours.deadline(run.cutoff, site.packing_minutes) }
}

// The plan that has this quote's runs and expiry. It may divide the basket differently.
spec fn plan_of(quote: Quote, order: Order) -> Plan {
  Plan {
    pickups: Pairing {
      shelf: pickup_of(quote, :shelf, order),
      warehouse: pickup_of(quote, :warehouse, order),
    },
    order_by: quote.order_by,
  }
}

spec fn are_ranked_alike(quote: Quote, plan: Plan) -> Bool {
  timing(quote) == plan.timing()
    and (run_rank(quote, :shelf), run_rank(quote, :warehouse)) == plan.run_ranks()
}

proof fn a_parcel_has_a_pickup(
  quote: Quote,
  source: Source,
  order: Order,
  needs: [Need],
  shelf: [Pickup],
  warehouse: [Pickup],
) {
  require describe(order, needs, shelf, warehouse), can_be_sent(quote, order)

  spec pickup = pickup_of(quote, source, order)

  claim pickup?.run == parcel_from(quote, source)?.run
  claim if pickup is some(found) {
    if source == :shelf { shelf.has(found) } else { warehouse.has(found) }
  }

  claim if pickup is some(found) { quote.order_by <= found.deadline }
  claim every product: Size { units_from(quote, source, product) >= 0 }
  claim every need in needs {
    stock = if source == :shelf { need.shelf } else { need.warehouse }
    units_from(quote, source, need.product) <= capacity(pickup, stock, need.is_cold, quote.order_by)
  }

  if parcel_from(quote, source) is some(parcel) {
    a_parcel_can_go_if_it_fits(parcel, order.chain, order.branch, quote.order_by)
  }
}

proof fn a_delivery_has_a_plan(
  quote: Quote,
  order: Order,
  needs: [Need],
  shelf: [Pickup],
  warehouse: [Pickup],
) {
  require describe(order, needs, shelf, warehouse), can_be_sent(quote, order)
  require holds_at_least(quote, order.lines)

  spec plan = plan_of(quote, order)

  claim is_allowed(plan.pickups, shelf, warehouse, order.accepts_two_parcels)
  claim plan.works(needs, order.now)
  claim are_ranked_alike(quote, plan)
  claim if delivers(quote, order) {
    every need in needs {
      units_from(quote, :shelf, need.product) <= plan.shelf_units(need)
    }
  }

  claim if delivers(quote, order) { has_only(quote, :shelf, needs) }

  a_parcel_has_a_pickup(quote, :shelf, order, needs, shelf, warehouse)
  a_parcel_has_a_pickup(quote, :warehouse, order, needs, shelf, warehouse)
}

proof fn a_better_quote_has_a_better_plan(
  a: Quote,
  b: Quote,
  first: Plan,
  second: Plan,
  needs: [Need],
) {
  require are_in_order(needs), are_ranked_alike(a, first), are_ranked_alike(b, second)
  require has_only(a, :shelf, needs), has_only(b, :shelf, needs)
  require every need in needs {
    units_from(a, :shelf, need.product) <= first.shelf_units(need)
  }

  require every need in needs {
    units_from(b, :shelf, need.product) == second.shelf_units(need)
  }

  claim if beats(a, b) { first.is_better(second, needs) }

  if needs.find_where(need => first.shelf_units(need) != second.shelf_units(need)) is some(at) {
    prove if has_the_same_from_shelf(a, b) or has_more_from_shelf(a, b) {
      first.shelf_units(needs[at]) > second.shelf_units(needs[at])
    }
  }
}

proof fn the_best_plan_is_the_best_answer(
  answer: Answer,
  best: Plan?,
  order: Order,
  needs: [Need],
  shelf: [Pickup],
  warehouse: [Pickup],
) {
  require describe(order, needs, shelf, warehouse)
  require match best {
    some(plan) => answer is :quote(quote)
      and is_quote_of(quote, plan, needs)
      and is_allowed(plan.pickups, shelf, warehouse, order.accepts_two_parcels)
      and plan.works(needs, order.now)
      and plan.has_no_empty_parcel(needs)
    none => answer is :no_delivery(_)
  }

  require every other: Plan {
    if is_allowed(other.pickups, shelf, warehouse, order.accepts_two_parcels)
        and other.works(needs, order.now) {
      best is some(plan) and not other.is_better(plan, needs)
    }
  }

  claim is_best(answer, order)

  if best is some(plan) and answer is :quote(quote) {
    a_plan_can_be_kept(quote, plan, order, needs, shelf, warehouse)
  }

  prove every other: Quote {
    if can_be_sent(other, order) and holds_at_least(other, order.lines) {
      is_as_good(answer, other, order)
    }
  } by {
    a_delivery_has_a_plan(other, order, needs, shelf, warehouse)
    if best is some(plan) and answer is :quote(quote) {
      a_quote_has_its_shares(quote, :shelf, plan, needs)
      if delivers(other, order) {
        a_better_quote_has_a_better_plan(other, quote, plan_of(other, order), plan, needs)
      }
    }
  }
}

spec fn are_short(
  found: [Shortfall],
  needs: [Need],
  shelf: [Pickup],
  warehouse: [Pickup],
  now: Minute,
  accepts_two_parcels: Bool,
) -> Bool {
  (every j, short in found {
    (every i in 0..j { found[i].product < short.product }) and any need in needs {
      need.product == short.product
        and short.most < need.quantity
        and short.most == most_delivered(need, shelf, warehouse, now, accepts_two_parcels)
    }
  })
    and every need in needs {
      need.quantity <= most_delivered(need, shelf, warehouse, now, accepts_two_parcels)
        or any short in found { short.product == need.product }
    }
}

// The parcel that has all of this product that the site can send.
spec fn fullest_parcel(need: Need, source: Source, pickups: [Pickup], now: Minute) -> Parcel? {
  stock = if source == :shelf { need.shelf } else { need.warehouse }
  most = most_carried(pickups, stock, need.is_cold, now)
  if most == 0 { return none }
  pickup = try pickups.first_where(each => capacity(each, stock, need.is_cold, now) == most)
  Parcel { source, run: pickup.run, items: [Item { product: need.product, quantity: most }] }
}

proof fn the_fullest_parcel_can_go(
  need: Need,
  source: Source,
  order: Order,
  needs: [Need],
  shelf: [Pickup],
  warehouse: [Pickup],
) {
  require describe(order, needs, shelf, warehouse), needs.has(need)

  spec pickups = if source == :shelf { shelf } else { warehouse }
  spec stock = if source == :shelf { need.shelf } else { need.warehouse }
  spec most = most_carried(pickups, stock, need.is_cold, order.now)

  claim match fullest_parcel(need, source, pickups, order.now) {
    none => most == 0
    some(parcel) => parcel.source == source
      and can_send(parcel, order.chain, order.branch, order.now)
      and every product: Size {
        units_in(parcel.items, product) == if product == need.product { most } else { 0 }
      }
  }

  if fullest_parcel(need, source, pickups, order.now) is some(parcel) {
    a_parcel_can_go_if_it_fits(parcel, order.chain, order.branch, order.now)
  }
}

proof fn the_most_is_right(
  need: Need,
  order: Order,
  needs: [Need],
  shelf: [Pickup],
  warehouse: [Pickup],
) {
  require describe(order, needs, shelf, warehouse), needs.has(need)

  spec most = most_delivered(need, shelf, warehouse, order.now, order.accepts_two_parcels)

  claim is_the_most(most, need.product, order)

  prove every quote: Quote {
    if can_be_sent(quote, order) { units_held(quote, need.product) <= most }
  } by {
    a_parcel_has_a_pickup(quote, :shelf, order, needs, shelf, warehouse)
    a_parcel_has_a_pickup(quote, :warehouse, order, needs, shelf, warehouse)
    prove units_from(quote, :shelf, need.product)
      <= most_carried(shelf, need.shelf, need.is_cold, order.now)
    prove units_from(quote, :warehouse, need.product)
      <= most_carried(warehouse, need.warehouse, need.is_cold, order.now)
  }

  the_fullest_parcel_can_go(need, :shelf, order, needs, shelf, warehouse)
  the_fullest_parcel_can_go(need, :warehouse, order, needs, shelf, warehouse)
  first = fullest_parcel(need, :shelf, shelf, order.now)
  second = fullest_parcel(need, :warehouse, warehouse, order.now)
  if first is some(a) {
    quote = Quote { arrival: a.run.arrival, order_by: order.now, parcels: [a] }
    prove can_be_sent(quote, order)
      and holds_just(quote, need.product, units_in(a.items, need.product))
  }

  if second is some(b) {
    quote = Quote { arrival: b.run.arrival, order_by: order.now, parcels: [b] }
    prove can_be_sent(quote, order)
      and holds_just(quote, need.product, units_in(b.items, need.product))
  }

  if order.accepts_two_parcels and first is some(a) and second is some(b) {
    quote = Quote {
      arrival: max(a.run.arrival, b.run.arrival),
      order_by: order.now,
      parcels: [a, b],
    }

    prove can_be_sent(quote, order) and holds_just(quote, need.product, most)
  }
}
