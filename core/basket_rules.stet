// What makes the answer to a basket right, in the terms of the order that it's for. This is only
// for claims. It calls none of the code that works quotes out, and has no deadlines or plans.

import ./basket { Answer, BadOrder, Item, Line, Parcel, Quote, Shortfall }
import ./chain { Chain, Source, has_even_lists, has_record }
import ./minutes { Minute }
import ./rules { free_units, site_and_runs }

pub spec fn wanted(lines: [Line], product: Int) -> Int {
  lines.sum(line => if line.product == product { Int(line.quantity) } else { 0 })
}

pub spec fn has_sites(chain: Chain, branch: Int) -> Bool {
  0 <= branch < chain.branches.size and chain.branches[branch].warehouse < chain.warehouses.size
}

pub spec fn is_known(chain: Chain, branch: Int, product: Int) -> Bool {
  has_sites(chain, branch)
    and 0 <= product < chain.must_stay_cold.size
    and has_record(chain, branch, product)
}

spec fn are_good(lines: [Line], chain: Chain, branch: Int) -> Bool {
  every line in lines { line.quantity > 0 and is_known(chain, branch, line.product) }
}

pub spec fn is_good_input(chain: Chain, branch: Int, lines: [Line]) -> Bool {
  has_sites(chain, branch)
    and has_even_lists(chain, branch)
    and lines.size > 0
    and are_good(lines, chain, branch)
}

pub spec fn is_first_fault(fault: BadOrder, chain: Chain, branch: Int, lines: [Line]) -> Bool {
  if not (0 <= branch < chain.branches.size) { return fault is :unknown_branch }
  if not has_sites(chain, branch) { return fault is :unknown_warehouse }
  if not has_even_lists(chain, branch) { return fault is :uneven_lists }
  match fault {
    :empty_basket => lines.size == 0
    :zero_quantity(at) =>
      at < lines.size and are_good(lines[..at], chain, branch) and lines[at].quantity == 0
    :unknown_product(at) => at < lines.size
      and are_good(lines[..at], chain, branch)
      and not is_known(chain, branch, lines[at].product)
    :unknown_branch | :unknown_warehouse | :uneven_lists => false
  }
}

pub data Order {
  chain: Chain,
  branch: Int,
  now: Minute,
  lines: List<Line>,
  accepts_two_parcels: Bool,
}

pub spec fn Order.is_good(self) -> Bool { is_good_input(@chain, @branch, @lines) }

// Whether each product comes once, in order, and has some units.
pub spec fn are_listed(items: [Item]) -> Bool {
  every j in 0..items.size {
    items[j].quantity > 0 and every i in 0..j { items[i].product < items[j].product }
  }
}

pub spec fn units_in(items: [Item], product: Int) -> Int {
  opaque

  claim result == 0 or any item in items { item.product == product and item.quantity == result }
  claim if are_listed(items) {
    every item in items {
      if item.product == product { item.quantity == result }
    }
  }

  items.first_where(item => item.product == product)?.quantity else 0
}

// Whether this parcel can go on its run, for an order that's placed at `ordered`.
pub spec fn can_send(parcel: Parcel, chain: Chain, branch: Int, ordered: Int) -> Bool {
  opaque
  if not has_sites(chain, branch) or parcel.items.size == 0 { return false }
  (site, runs) = site_and_runs(chain, branch, parcel.source)
  runs.has(parcel.run)
    and are_listed(parcel.items)
    and (every item in parcel.items {
      has_record(chain, branch, item.product)
        and (parcel.run.is_cooled or not chain.must_stay_cold[item.product])
    })
    and any start: Minute {
      ordered <= start
        and site.hours.can_pack(start, parcel.run.cutoff, site.packing_minutes)
        and every item in parcel.items {
          item.quantity <= free_units(site.stock[item.product], ordered, start)
        }
    }
}

pub spec fn parcel_from(quote: Quote, source: Source) -> Parcel? {
  quote.parcels.first_where(parcel => parcel.source == source)
}

pub spec fn units_from(quote: Quote, source: Source, product: Int) -> Int {
  parcel = parcel_from(quote, source) else return 0
  units_in(parcel.items, product)
}

pub spec fn units_held(quote: Quote, product: Int) -> Int {
  units_from(quote, :shelf, product) + units_from(quote, :warehouse, product)
}

// Whether these parcels are allowed, and arrive as quoted for every order until the quote expires.
pub spec fn can_be_sent(quote: Quote, order: Order) -> Bool {
  has_its_parcels = match quote.parcels {
    [only] => quote.arrival == only.run.arrival
    [a, b] => order.accepts_two_parcels
      and a.source == :shelf
      and b.source == :warehouse
      and quote.arrival == max(a.run.arrival, b.run.arrival)
    else => false
  }

  has_its_parcels and order.now <= quote.order_by and every parcel in quote.parcels {
    every ordered in order.now..=quote.order_by {
      can_send(parcel, order.chain, order.branch, ordered)
    }
  }
}

pub spec fn delivers(quote: Quote, order: Order) -> Bool {
  can_be_sent(quote, order)
    and every product: Size { units_held(quote, product) == wanted(order.lines, product) }
}

// The first four rules of choice. Less is better.
pub spec fn timing(quote: Quote) -> (Int, Int, Int, Int) {
  first = if quote.parcels is [a, b] { min(a.run.arrival, b.run.arrival) } else { quote.arrival }
  (quote.arrival, quote.parcels.size, first, -quote.order_by)
}

pub spec fn run_rank(quote: Quote, source: Source) -> (Int, Bool) {
  parcel = parcel_from(quote, source) else return (0, false)
  (-parcel.run.cutoff, parcel.run.is_cooled)
}

pub spec fn has_more_from_shelf(a: Quote, b: Quote) -> Bool {
  any product: Size {
    units_from(a, :shelf, product) > units_from(b, :shelf, product)
      and every lower in 0..product { units_from(a, :shelf, lower) == units_from(b, :shelf, lower) }
  }
}

pub spec fn has_the_same_from_shelf(a: Quote, b: Quote) -> Bool {
  every product: Size {
    units_from(a, :shelf, product) == units_from(b, :shelf, product)
  }
}

// All six rules of choice, in turn.
pub spec fn beats(a: Quote, b: Quote) -> Bool {
  opaque
  if timing(a) != timing(b) { return timing(a) < timing(b) }
  if not has_the_same_from_shelf(a, b) { return has_more_from_shelf(a, b) }
  (run_rank(a, :shelf), run_rank(a, :warehouse)) < (run_rank(b, :shelf), run_rank(b, :warehouse))
}

pub spec fn holds_at_least(quote: Quote, lines: [Line]) -> Bool {
  every product: Size { units_held(quote, product) >= wanted(lines, product) }
}

// Whether the answer is no later than `other`, even if that holds more than the basket, and isn't
// beaten by it if it holds just the basket.
pub spec fn is_as_good(answer: Answer, other: Quote, order: Order) -> Bool {
  :quote(quote) = answer else return false
  quote.arrival <= other.arrival and not (delivers(other, order) and beats(other, quote))
}

// Whether this is the best delivery that can be kept, or says that there's none and is right to.
pub spec fn is_best(answer: Answer, order: Order) -> Bool {
  (if answer is :quote(quote) { delivers(quote, order) }) and every other: Quote {
    if can_be_sent(other, order) and holds_at_least(other, order.lines) {
      is_as_good(answer, other, order)
    }
  }
}

pub spec fn holds_just(quote: Quote, product: Int, quantity: Int) -> Bool {
  every each: Size {
    units_held(quote, each) == if each == product { quantity } else { 0 }
  }
}

// Whether this many units of the product could be delivered by themselves, and no more could.
pub spec fn is_the_most(most: Int, product: Size, order: Order) -> Bool {
  opaque
  (most == 0 or any quote: Quote {
    can_be_sent(quote, order) and holds_just(quote, product, most)
  })
    and every quote: Quote {
      if can_be_sent(quote, order) { units_held(quote, product) <= most }
    }
}

pub spec fn are_the_shortfalls(found: [Shortfall], order: Order) -> Bool {
  (every j, short in found {
    is_the_most(short.most, short.product, order)
      and short.most < wanted(order.lines, short.product)
      and every i in 0..j { found[i].product < short.product }
  })
    and every product: Size {
      wanted(order.lines, product) == 0
        or (any short in found { short.product == product })
        or any most: Int {
          is_the_most(most, product, order) and wanted(order.lines, product) <= most
        }
    }
}
