// Several customers are quoted from the same chain, and then pay in turn. A model counts each
// record's free units, and raises its reserved count, as the checkout used to by hand.

import promises {
  Chain, Item, Line, Minute, Parcel, Quote, Refusal, Site, Stock, quote_for, reservation_for,
}
import ./pharmacy { changed }
import ./worlds { World }

const branches = 3
const products = 3

data Customer { branch: Size, quote: Quote }

fn customers_of(edit world: World, chain: Chain) -> List<Customer> {
  var customers = List<Customer>()
  for _ in 0..12 {
    branch = world.below(branches)
    lines = List.filled_by(1 + world.below(2), _ => Line {
      product: world.below(products),
      quantity: if world.below(10) == 0 { 0xffff_ffff } else { u32(1 + world.below(2)) },
    })

    if quote_for(chain, branch, Minute(world.start), lines, true) is :quote(quote) {
      customers.push(Customer { branch, quote })
    }
  }

  customers
}

fn is_free(site: Site, parcel: Parcel, item: Item, paid_at: Minute) -> Bool {
  stock = site.stock[item.product]
  var free = Int(stock.on_hand) - stock.reserved, packed = 0
  for minute in stock.restock_at..parcel.run.cutoff {
    if site.hours.openings.any(each => each.opens <= minute < each.closes) { packed += 1 }
  }

  if paid_at <= stock.restock_at <= parcel.run.cutoff and packed >= site.packing_minutes {
    free += stock.incoming
  }

  item.quantity <= free
}

type Outcome = reserved(Chain) | refused(Refusal)

fn modeled(take chain: Chain, customer: Customer, paid_at: Minute) -> Outcome {
  if paid_at > customer.quote.order_by { return :refused(:expired) }
  warehouse = chain.branches[customer.branch].warehouse
  for parcel in customer.quote.parcels {
    edit site = if parcel.source == :shelf {
      chain.branches[customer.branch].shelf
    } else {
      chain.warehouses[warehouse]
    }

    for item in parcel.items {
      if not is_free(site, parcel, item, paid_at) { return :refused(:not_free(item.product)) }
      total = item.quantity + site.stock[item.product].reserved
      if total > 0xffff_ffff { return :refused(:too_many_reserved(item.product)) }
      site.stock[item.product].reserved = u32(total)
    }
  }

  :reserved(chain)
}

fn pay(chain: Chain, customer: Customer, paid_at: Minute) -> Outcome {
  changes = reservation_for(chain, customer.branch, customer.quote, paid_at) catch refusal {
    return :refused(refusal)
  }

  :reserved(changed(chain, changes))
}

test "customers who were quoted together pay in turn, as the model says" {
  var seen = Map<Text, Int>()
  for seed in 0..2000 {
    var world = World(u32(seed))
    var chain = world.chain(branches, products)
    for turn, customer in customers_of(edit world, chain) {
      paid_at = Minute(world.start + turn)
      outcome = pay(chain, customer, paid_at)
      expect outcome == modeled(chain, customer, paid_at)
      seen.increment(match outcome {
        :reserved(_) => "{customer.quote.parcels.size} parcels"
        :refused(:not_free(_)) => "not free"
        :refused(:too_many_reserved(_)) => "too many"
        :refused(refusal) => "{refusal}"
      })

      if outcome is :reserved(next) { chain = next }
    }
  }

  // One parcel, two parcels, and each of the three refusals that a good chain can give.
  expect seen.size == 5 and seen.all((_, count) => count >= 5)
}

test "nobody is told that units aren't free in the chain that quoted them" (seed: u32) {
  var world = World(seed)
  chain = world.chain(branches, products)
  for customer in customers_of(edit world, chain) {
    for paid_at in world.start..=Int(customer.quote.order_by) {
      expect pay(chain, customer, Minute(paid_at)) is :reserved(_) | :refused(:too_many_reserved(_))
    }
  }
}
