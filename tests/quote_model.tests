// A model that tries every way to divide a basket on every pair of runs, and follows each parcel
// minute by minute. It calls none of the package's code.

import promises {
  Answer, Branch, Chain, Item, Line, Minute, Parcel, Promise, Quote, Run, Shortfall, Site, Source,
  Stock, promise_for, quote_for,
}
import ./worlds { World, span }

const products = 3

// An order at branch 0.
data Order { chain: Chain, now: Minute, lines: List<Line>, accepts_two: Bool }

fn Order.answer(self) -> Answer { quote_for(@chain, 0, @now, @lines, @accepts_two) }

fn makes_it(chain: Chain, parcel: Parcel, ordered: Int) -> Bool {
  Parcel { source, run, items } = parcel
  site = if source == :shelf { chain.branches[0].shelf } else { chain.warehouses[1] }
  if not run.is_cooled and items.any(item => chain.must_stay_cold[item.product]) { return false }
  if not site.hours.openings.any(each => each.opens <= run.cutoff <= each.closes) { return false }

  var free = site.stock.map(stock => Int(stock.on_hand) - stock.reserved), packed = 0
  for minute in ordered..=Int(run.cutoff) {
    for product, stock in site.stock {
      if minute == stock.restock_at { free[product] += stock.incoming }
    }

    if items.any(item => free[item.product] < item.quantity) { continue }
    if packed >= site.packing_minutes { return true }
    if site.hours.openings.any(each => each.opens <= minute < each.closes) { packed += 1 }
  }

  false
}

// Each way to send these units of each product as one parcel.
fn one_parcel(order: Order, source: Source, units: [Int]) -> List<Quote> {
  items = List
    .filled_by(products, product => Item { product, quantity: units[product] })
    .filter(item => item.quantity > 0)
  if items.is_empty() { return [] }

  here = order.chain.branches[0]
  var found = List<Quote>()
  for run in if source == :shelf { here.shelf_runs } else { here.warehouse_runs } {
    parcel = Parcel { source, run, items }
    var too_late = Int(order.now)
    while makes_it(order.chain, parcel, too_late) { too_late += 1 }
    if too_late > order.now {
      found.push(Quote { arrival: run.arrival, order_by: Minute(too_late - 1), parcels: [parcel] })
    }
  }

  found
}

// Every list of units that's within the wanted ones.
fn shares(wanted: [Int]) -> List<List<Int>> {
  var found: List<List<Int>> = [[]]
  for most in wanted {
    found = found.flat_map(share => List.filled_by(most + 1, n => share + [n]))
  }

  found
}

fn deliveries(order: Order, wanted: [Int]) -> List<Quote> {
  var found = one_parcel(order, :shelf, wanted) + one_parcel(order, :warehouse, wanted)
  if not order.accepts_two { return found }
  for share in shares(wanted) {
    firsts = one_parcel(order, :shelf, share)
    if firsts.is_empty() { continue }
    rest = List.filled_by(products, product => wanted[product] - share[product])
    for b in one_parcel(order, :warehouse, rest) {
      for a in firsts {
        found.push(Quote {
          arrival: max(a.arrival, b.arrival),
          order_by: min(a.order_by, b.order_by),
          parcels: a.parcels + b.parcels,
        })
      }
    }
  }

  found
}

// The six rules of choice, each as some numbers. Less is better.
fn rank(quote: Quote) -> List<List<Int>> {
  var shelf_units = List.filled(products, 0), runs = List<Int>(), first = quote.arrival
  for parcel in quote.parcels {
    first = min(first, parcel.run.arrival)
    runs.extend([-Int(parcel.run.cutoff), Int(parcel.run.is_cooled)])
    for item in parcel.items {
      if parcel.source == :shelf { shelf_units[item.product] = -item.quantity }
    }
  }

  [[quote.arrival], [quote.parcels.size], [first], [-quote.order_by], shelf_units, runs]
}

fn wanted_by(order: Order) -> List<Int> {
  var wanted = List.filled(products, 0)
  for line in order.lines { wanted[line.product] += line.quantity }
  wanted
}

fn modeled(order: Order) -> Answer {
  wanted = wanted_by(order)
  if deliveries(order, wanted).min_by(rank) is some(best) { return :quote(best) }

  var shortfalls = List<Shortfall>()
  for product, quantity in wanted {
    var alone = List.filled(products, 0)
    alone[product] = quantity
    while alone[product] > 0 and deliveries(order, alone).is_empty() { alone[product] -= 1 }
    if alone[product] < quantity { shortfalls.push(Shortfall { product, most: alone[product] }) }
  }

  :no_delivery(shortfalls)
}

// Stock is scarce, so that baskets get divided and rest on restocks.
fn scarce_site(edit world: World) -> Site {
  stock = List.filled_by(products, _ => Stock {
    on_hand: u32(world.below(4)),
    reserved: u32(world.below(2)),
    incoming: u32(world.below(5)),
    restock_at: world.minute(),
  })

  Site { ..world.site(0), stock }
}

// Arrivals are rounded up, so that runs with different cutoffs tie.
fn tied_runs(edit world: World, step: Int) -> List<Run> {
  (world.runs(8) + world.runs(8)).map(run => Run {
    ..run,
    arrival: Minute(world.start + (run.arrival - world.start).round_up(step)),
  })
}

fn made_up_order(edit world: World) -> Order {
  step = [1, span / 4, span][world.below(3)]
  branch = Branch {
    shelf: scarce_site(edit world),
    shelf_runs: tied_runs(edit world, step),
    warehouse: 1,
    warehouse_runs: tied_runs(edit world, step),
  }

  Order {
    chain: Chain {
      must_stay_cold: List.filled_by(products, _ => world.below(3) == 0),
      warehouses: List.filled_by(2, _ => scarce_site(edit world)),
      branches: [branch],
    },
    now: Minute(world.start + world.below(span / 3)),
    lines: List.filled_by(1 + world.below(4), _ => Line {
      product: world.below(products),
      quantity: u32(1 + world.below(3)),
    }),
    accepts_two: world.below(4) > 0,
  }
}

test "a quote agrees with the model" (seed: u32) {
  var world = World(seed)
  for _ in 0..10 {
    order = made_up_order(edit world)
    expect order.answer() == modeled(order)
  }
}

test "a quote agrees with the model where each rule of choice rejects a delivery in two parcels" {
  var decided_by = [0; 6]
  for seed in 0..2000 {
    var world = World(u32(seed))
    order = made_up_order(edit world)
    expect order.answer() == modeled(order)

    ranks = deliveries(order, wanted_by(order)).map(rank).sorted()
    [best, next, ..] = ranks else continue
    rule = [0, 1, 2, 3, 4, 5].find_where(at => best[at] != next[at]) else continue
    if next[1] == [2] { decided_by[rule] += 1 }
  }

  expect decided_by.all(count => count >= 5)
}

test "a basket of one unit gets that product's promise" (seed: u32, accepts_two: Bool) {
  var world = World(seed)
  chain = world.chain(2, 6)
  for product in 0..6 {
    now = world.minute()
    promise = promise_for(chain, 1, product, now)
    match quote_for(chain, 1, now, [Line { product, quantity: 1 }], accepts_two) {
      :quote(Quote { arrival, order_by, parcels }) => expect promise
        == Promise { arrival, order_by, source: parcels[0].source }
      :no_delivery(shortfalls) =>
        expect promise is none and shortfalls == [Shortfall { product, most: 0 }]
    }
  }
}

test "a quote holds through its expiry, and ordering later or more is never sooner" (seed: u32) {
  var world = World(seed)
  order = made_up_order(edit world)
  first = order.answer()
  for minute in Int(order.now)..=world.start + span {
    later = Order { ..order, now: Minute(minute) }.answer()
    if first is :quote(quote) { expect (later == first) == (minute <= quote.order_by) }
    expect is_no_sooner(later, first)
  }

  for product in 0..products {
    more = Order { ..order, lines: order.lines + [Line { product, quantity: 1 }] }
    expect is_no_sooner(more.answer(), first)
  }
}

fn is_no_sooner(second: Answer, first: Answer) -> Bool {
  :quote(b) = second else return true
  first is :quote(a) and a.arrival <= b.arrival
}
