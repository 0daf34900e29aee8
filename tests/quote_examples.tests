import promises { Answer, Chain, Item, Minute, Parcel, Quote, Run, Shortfall, Stock, quote_for }
import ./pharmacy {
  inhaler, insulin, lines_of, mixed_basket, paracetamol, pharmacy, run_a, run_b, run_c, run_w,
}

const run_d = Run { cutoff: 1200, arrival: 1260, is_cooled: true }

// Here and below, each pair is a quantity and then its product.
fn ask(chain: Chain, pairs: [(u32, Int)], now: Minute = 540, accepts_two: Bool = true) -> Answer {
  quote_for(chain, 0, now, lines_of(pairs), accepts_two)
}

fn items_of(pairs: [(Int, Size)]) -> List<Item> {
  pairs.map(((quantity, product)) => Item { product, quantity })
}

fn from_shelf(run: Run, pairs: [(Int, Size)]) -> Parcel {
  Parcel { source: :shelf, run, items: items_of(pairs) }
}

fn from_warehouse(run: Run, pairs: [(Int, Size)]) -> Parcel {
  Parcel { source: :warehouse, run, items: items_of(pairs) }
}

fn quoted(arrival: Minute, order_by: Minute, parcels: [Parcel]) -> Answer {
  :quote(Quote { arrival, order_by, parcels })
}

fn at_most(pairs: [(Int, Size)]) -> Answer {
  :no_delivery(pairs.map(((most, product)) => Shortfall { product, most }))
}

test "lines for one product add up, and one parcel beats two that arrive as late" {
  expect ask(pharmacy(), [(5, paracetamol)])
    == quoted(660, 585, [from_shelf(run_a, [(5, paracetamol)])])
  expect ask(pharmacy(), [(3, paracetamol), (3, paracetamol)])
    == quoted(1020, 660, [from_warehouse(run_w, [(6, paracetamol)])])
}

test "a parcel can hold more than a stock count's range" {
  var chain = pharmacy()
  most: u32 = 4_294_967_295
  chain.branches[0].shelf.stock[paracetamol] = Stock {
    on_hand: most,
    incoming: most,
    restock_at: 560,
  }

  expect ask(chain, [(most, paracetamol), (most, paracetamol)])
    == quoted(660, 560, [from_shelf(run_a, [(8_589_934_590, paracetamol)])])
}

test "one cold product puts the whole parcel on a cooled run" {
  expect ask(pharmacy(), [(1, insulin), (2, paracetamol)])
    == quoted(700, 615, [from_shelf(run_b, [(2, paracetamol), (1, insulin)])])
}

test "a parcel rests on a restock until it's late" {
  expect ask(pharmacy(), [(3, inhaler)], each(540, 700))
    == quoted(840, 700, [from_shelf(run_c, [(3, inhaler)])])
  expect ask(pharmacy(), [(3, inhaler)], 701) == at_most([(1, inhaler)])
}

test "a restock has to leave time for packing" {
  var chain = pharmacy()
  chain.branches[0].shelf.stock[inhaler].restock_at = 765
  expect ask(chain, [(3, inhaler)]) == quoted(840, 765, [from_shelf(run_c, [(3, inhaler)])])

  chain.branches[0].shelf.stock[inhaler].restock_at = 766
  expect ask(chain, [(3, inhaler)]) == at_most([(1, inhaler)])
}

test "a restock that's booked in counts once, but twice if it's left as incoming" {
  var chain = pharmacy()
  chain.branches[0].shelf.stock[inhaler] = Stock { on_hand: 5 }
  expect ask(chain, [(5, inhaler)]) == quoted(660, 585, [from_shelf(run_a, [(5, inhaler)])])
  expect ask(chain, [(9, inhaler)]) == at_most([(5, inhaler)])

  chain.branches[0].shelf.stock[inhaler] = Stock { on_hand: 5, incoming: 4, restock_at: 700 }
  expect ask(chain, [(9, inhaler)]) == quoted(840, 700, [from_shelf(run_c, [(9, inhaler)])])
}

test "a basket that neither site has all of needs two parcels" {
  expect ask(pharmacy(), mixed_basket, each(540, 660)) == quoted(1020, 660, [
    from_shelf(run_c, [(5, paracetamol), (3, inhaler)]),
    from_warehouse(run_w, [(2, paracetamol), (1, insulin)]),
  ])

  expect ask(pharmacy(), mixed_basket, accepts_two: false) == at_most([])
  expect ask(pharmacy(), mixed_basket, 661, each(true, false))
    == at_most([(5, paracetamol), (0, insulin)])
}

test "the first parcel comes as early as it can, though a later one would expire later" {
  rest = from_warehouse(run_w, [(20, paracetamol)])
  expect ask(pharmacy(), [(25, paracetamol)])
    == quoted(1020, 585, [from_shelf(run_a, [(5, paracetamol)]), rest])
  expect ask(pharmacy(), [(25, paracetamol)], 586)
    == quoted(1020, 615, [from_shelf(run_b, [(5, paracetamol)]), rest])
}

test "the most that could be delivered goes by the choice about parcels" {
  basket: List<(u32, Int)> = [(26, paracetamol), (1, insulin)]
  expect ask(pharmacy(), basket) == at_most([(25, paracetamol)])
  expect ask(pharmacy(), basket, accepts_two: false) == at_most([(20, paracetamol)])
}

test "a basket is divided once the warehouse's restock is late" {
  var chain = pharmacy()
  chain.warehouses[1].stock[inhaler] = Stock { reserved: 2, incoming: 5, restock_at: 600 }
  expect ask(chain, [(3, insulin), (1, inhaler)])
    == quoted(1020, 600, [from_warehouse(run_w, [(3, insulin), (1, inhaler)])])
  expect ask(chain, [(3, insulin), (1, inhaler)], 601) == quoted(1020, 615, [
    from_shelf(run_b, [(2, insulin), (1, inhaler)]),
    from_warehouse(run_w, [(1, insulin)]),
  ])
}

test "two parcels beat one that arrives later, if the customer accepts them" {
  var chain = pharmacy()
  chain.branches[0].shelf_runs.push(run_d)
  expect ask(chain, [(1, insulin), (3, inhaler)])
    == quoted(1020, 660, [from_shelf(run_c, [(3, inhaler)]), from_warehouse(run_w, [(1, insulin)])])

  expect ask(chain, [(1, insulin), (3, inhaler)], accepts_two: false)
    == quoted(1260, 700, [from_shelf(run_d, [(1, insulin), (3, inhaler)])])
}

test "bad input fails, and names its first fault" {
  expect quote_for(pharmacy(), 2, 540, [], true) fails :unknown_branch
  expect ask(pharmacy(), []) fails :empty_basket
  expect ask(pharmacy(), [(1, paracetamol), (0, insulin), (1, 3)]) fails :zero_quantity(1)
  expect ask(pharmacy(), [(1, paracetamol), (1, insulin), (1, 3)]) fails :unknown_product(2)
}
