part of plans

proof fn no_plan_beats_itself(plan: Plan, needs: [Need]) {
  about plan.is_better(plan, needs)
  claim not plan.is_better(plan, needs)
}

proof fn better_is_transitive(a: Plan, b: Plan, c: Plan, needs: [Need]) {
  about a.is_better(b, needs), b.is_better(c, needs)
  claim if a.is_better(b, needs) and b.is_better(c, needs) { a.is_better(c, needs) }
}

spec fn with_partner(
  pickup: Pickup,
  is_cooled: Bool,
  needs: [Need],
  warehouse: [Pickup],
  now: Minute,
) -> Pairing {
  Pairing {
    shelf: pickup,
    warehouse: best_pickup(warehouse, ready_for_the_rest(needs, pickup, now), is_cooled),
  }
}

spec fn has_pairings_of(
  found: [Pairing],
  pickup: Pickup,
  needs: [Need],
  warehouse: [Pickup],
  now: Minute,
  accepts_two_parcels: Bool,
) -> Bool {
  found.has(Pairing { shelf: pickup, warehouse: none })
    and if accepts_two_parcels {
      found.has(with_partner(pickup, true, needs, warehouse, now))
        and found.has(with_partner(pickup, false, needs, warehouse, now))
    }
}

// The plan that's tried in place of this one. If its partner arrives sooner, any expiry will do.
spec fn stand_in(plan: Plan, needs: [Need], warehouse: [Pickup], now: Minute) -> Plan {
  (some(first), some(second)) = (plan.pickups.shelf, plan.pickups.warehouse) else return plan
  pickups = with_partner(first, second.run.is_cooled, needs, warehouse, now)
  Plan {
    pickups,
    order_by: if pickups.warehouse?.run.arrival == second.run.arrival {
      plan.order_by
    } else {
      now
    },
  }
}

proof fn a_partner_is_as_good(plan: Plan, needs: [Need], warehouse: [Pickup], now: Minute) {
  require deadlines_follow_cutoffs(warehouse), plan.works(needs, now)
  require if plan.pickups.warehouse is some(pickup) { warehouse.has(pickup) }

  spec tried = stand_in(plan, needs, warehouse, now)

  claim tried.works(needs, now)
  claim tried == plan or tried.is_better(plan, needs)
}

proof fn an_empty_parcel_loses(plan: Plan, needs: [Need], now: Minute) {
  require plan.works(needs, now), any need in needs { need.quantity > 0 }

  spec first = Plan { ..plan, pickups: Pairing { ..plan.pickups, warehouse: none } }
  spec second = Plan { ..plan, pickups: Pairing { ..plan.pickups, shelf: none } }

  claim if plan.pickups.shelf is none or plan.pickups.warehouse is none {
    plan.has_no_empty_parcel(needs)
  }

  claim plan.has_no_empty_parcel(needs)
    or (first.works(needs, now) and first.is_better(plan, needs))
    or (second.works(needs, now) and second.is_better(plan, needs))
}
