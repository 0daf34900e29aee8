// Several customers are quoted from the same chain, and then pay in turn. A model counts each
// record's free units, raises its reserved count, and follows each parcel to its courier.

import promises {
  Chain, Item, Line, Minute, Parcel, Quote, Refusal, Run, Site, Stock, quote_for, reservation_for,
}
import ./promise_model { is_uneven }
import ./pharmacy { changed }
import ./worlds { World }

const branches = 3
const products = 3

data Customer { branch: Size, quote: Quote }

fn customers_of(edit world: World, chain: Chain) -> List<Customer> {
  var customers = List<Customer>()
  for _ in 0..12 {
    branch = world.below(branches)
    lines = List.filled_by(1 + world.below(2), _ => Line {
      product: world.below(products),
      quantity: if world.below(10) == 0 { 0xffff_ffff } else { u32(1 + world.below(2)) },
    })

    if quote_for(chain, branch, Minute(world.start), lines, true) is :quote(quote) {
      customers.push(Customer { branch, quote })
    }
  }

  customers
}

fn is_packed_in_time(site: Site, start: Minute, run: Run) -> Bool {
  var packed = 0
  for minute in start..run.cutoff {
    if site.hours.openings.any(each => each.opens <= minute < each.closes) { packed += 1 }
  }

  can_collect = site.hours.openings.any(each => each.opens <= run.cutoff <= each.closes)
  start <= run.cutoff and can_collect and packed >= site.packing_minutes
}

fn is_free(site: Site, parcel: Parcel, item: Item, paid_at: Minute) -> Bool {
  stock = site.stock[item.product]
  var free = Int(stock.on_hand) - stock.reserved
  if paid_at <= stock.restock_at and is_packed_in_time(site, stock.restock_at, parcel.run) {
    free += stock.incoming
  }

  item.quantity <= free
}

// Packing starts at the payment, or with the last restock that the parcel needs.
fn can_go(chain: Chain, branch: Size, parcel: Parcel, paid_at: Minute) -> Bool {
  here = chain.branches[branch]
  site = if parcel.source == :shelf { here.shelf } else { chain.warehouses[here.warehouse] }
  runs = if parcel.source == :shelf { here.shelf_runs } else { here.warehouse_runs }
  var start = paid_at
  for item in parcel.items {
    if chain.must_stay_cold[item.product] and not parcel.run.is_cooled { return false }
    stock = site.stock[item.product]
    if item.quantity + stock.reserved > stock.on_hand { start = max(start, stock.restock_at) }
  }

  runs.has(parcel.run) and is_packed_in_time(site, start, parcel.run)
}

type Outcome = reserved(Chain) | refused(Refusal)

fn modeled(given: Chain, customer: Customer, paid_at: Minute) -> Outcome {
  if is_uneven(given, customer.branch) { return :refused(:uneven_lists) }
  if paid_at > customer.quote.order_by { return :refused(:expired) }
  var chain = copy given
  warehouse = chain.branches[customer.branch].warehouse
  for parcel in customer.quote.parcels {
    edit site = if parcel.source == :shelf {
      chain.branches[customer.branch].shelf
    } else {
      chain.warehouses[warehouse]
    }

    for item in parcel.items {
      if not is_free(site, parcel, item, paid_at) { return :refused(:not_free(item.product)) }
      total = item.quantity + site.stock[item.product].reserved
      if total > 0xffff_ffff { return :refused(:too_many_reserved(item.product)) }
      site.stock[item.product].reserved = u32(total)
    }
  }

  for parcel in customer.quote.parcels {
    if not can_go(given, customer.branch, parcel, paid_at) {
      return :refused(:cannot_send(parcel.source))
    }
  }

  :reserved(chain)
}

fn pay(chain: Chain, customer: Customer, paid_at: Minute) -> Outcome {
  changes = reservation_for(chain, customer.branch, customer.quote, paid_at) catch refusal {
    return :refused(refusal)
  }

  :reserved(changed(chain, changes))
}

test "customers who were quoted together pay in turn, as the model says" {
  var seen = Map<Text, Int>()
  for seed in 0..2000 {
    var world = World(u32(seed))
    var chain = world.chain(branches, products)
    for turn, customer in customers_of(edit world, chain) {
      paid_at = Minute(world.start + turn)
      outcome = pay(chain, customer, paid_at)
      expect outcome == modeled(chain, customer, paid_at)
      seen.increment(match outcome {
        :reserved(_) => "{customer.quote.parcels.size} parcels"
        :refused(:not_free(_)) => "not free"
        :refused(:too_many_reserved(_)) => "too many"
        :refused(refusal) => "{refusal}"
      })

      if outcome is :reserved(next) { chain = next }
    }
  }

  // One parcel, two parcels, and each of the three refusals that a good chain can give.
  expect seen.size == 5 and seen.all((_, count) => count >= 5)
}

// Changes one thing that a parcel from this branch or its warehouse may depend on.
fn disturb(edit chain: Chain, edit world: World, branch: Size) {
  is_shelf = world.below(2) == 0
  match world.below(6) {
    0 => chain.must_stay_cold[world.below(products)] = world.below(2) == 0
    1 => chain.branches[branch].warehouse = world.below(chain.warehouses.size)
    2 | 3 => {
      edit here = chain.branches[branch]
      edit runs = if is_shelf { here.shelf_runs } else { here.warehouse_runs }
      for edit run in runs { disturb_run(edit run, edit world) }
      runs.retain(_ => world.below(4) > 0)
    }
    else => {
      at = chain.branches[branch].warehouse
      edit site = if is_shelf { chain.branches[branch].shelf } else { chain.warehouses[at] }
      match world.below(4) {
        0 => site.hours = world.site(0).hours
        1 => site.packing_minutes = u32(world.below(20))
        2 => site.stock.push(world.stock())
        else => site.stock[world.below(products)] = world.stock()
      }
    }
  }
}

fn disturb_run(edit run: Run, edit world: World) {
  match world.below(6) {
    0 => run.is_cooled = not run.is_cooled
    1 => run.cutoff = min(world.minute(), run.arrival)
    2 => run.arrival = max(world.minute(), run.cutoff)
    else => {}
  }
}

test "whatever changes between a quote and its payment, it ends as the model says" {
  var seen = Map<Text, Int>()
  for seed in 0..1000 {
    var world = World(u32(seed))
    quoted = world.chain(branches, products)
    for customer in customers_of(edit world, quoted) {
      var chain = copy quoted
      for _ in 0..1 + world.below(3) { disturb(edit chain, edit world, customer.branch) }
      paid_at = min(world.minute(), customer.quote.order_by)
      outcome = pay(chain, customer, paid_at)
      expect outcome == modeled(chain, customer, paid_at)
      match outcome {
        :reserved(_) => seen.increment("reserved")
        :refused(:uneven_lists) => seen.increment("uneven")
        :refused(:cannot_send(source)) =>
          seen.increment("{source} of {customer.quote.parcels.size}")
        else => {}
      }
    }
  }

  // Some are reserved, some are uneven, and each site's parcel is refused, alone and as one of two.
  expect seen.size == 6 and seen.all((_, count) => count >= 5)
}

test "nobody is told that units aren't free in the chain that quoted them" (seed: u32) {
  var world = World(seed)
  chain = world.chain(branches, products)
  for customer in customers_of(edit world, chain) {
    for paid_at in world.start..=Int(customer.quote.order_by) {
      expect pay(chain, customer, Minute(paid_at)) is :reserved(_) | :refused(:too_many_reserved(_))
    }
  }
}
