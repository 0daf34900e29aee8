import promises { Chain, Item, Minute, Quote, Run, Shortfall, Stock, quote_for, reservation_for }
import ./pharmacy {
  at_branch, at_warehouse, changed, inhaler, insulin, lines_of, paracetamol, pharmacy, quote_of,
  run_a, run_c, run_w,
}
import ./shop { Shop }

const mixed_basket: List<(u32, Int)> = [(7, paracetamol), (1, insulin), (3, inhaler)]

fn terms_of(quote: Quote) -> (List<Run>, Minute) {
  (quote.parcels.map(parcel => parcel.run), quote.order_by)
}

test "a quote is reserved through the minute of its expiry" {
  quote = quote_of([(3, paracetamol)])
  expect terms_of(quote) == ([run_a], 585)

  changes = reservation_for(pharmacy(), 0, quote, each(540, 585))
  expect changes == [at_branch(0, paracetamol, Stock { on_hand: 9, reserved: 7 })]
  var shop = Shop(pharmacy())
  expect shop.report(:update, 540, changes) == []
  expect reservation_for(pharmacy(), 0, quote, 586) fails :expired
}

test "a shelf parcel's changes name its own branch" {
  changes = reservation_for(pharmacy(), 1, quote_of([(5, paracetamol)], 1), 540)
  expect changes == [at_branch(1, paracetamol, Stock { on_hand: 9, reserved: 9 })]
  var shop = Shop(pharmacy())
  expect shop.report(:update, 540, changes) == [(1, paracetamol, (1020, 660))]
}

test "two parcels are reserved in the quote's order, and a restock stays as it is" {
  quote = quote_of(mixed_basket)
  expect terms_of(quote) == ([run_c, run_w], 660)

  changes = reservation_for(pharmacy(), 0, quote, 540)
  expect changes == [
    at_branch(0, paracetamol, Stock { on_hand: 9, reserved: 9 }),
    at_branch(0, inhaler, Stock { on_hand: 1, reserved: 3, incoming: 4, restock_at: 700 }),
    at_warehouse(paracetamol, Stock { on_hand: 20, reserved: 2 }),
    at_warehouse(insulin, Stock { on_hand: 50, reserved: 1 }),
  ]

  var shop = Shop(pharmacy())
  expect shop.report(:update, 540, changes)
    == [(0, paracetamol, (1020, 660)), (0, inhaler, (840, 700))]
  expect quote_for(changed(pharmacy(), changes), 0, 540, lines_of(mixed_basket), true)
    == :no_delivery([Shortfall { product: inhaler, most: 2 }])
}

test "the last units at both sites can be reserved" {
  changes = reservation_for(pharmacy(), 0, quote_of([(52, insulin)]), 540)
  expect changes == [
    at_branch(0, insulin, Stock { on_hand: 2, reserved: 2 }),
    at_warehouse(insulin, Stock { on_hand: 50, reserved: 50 }),
  ]

  var shop = Shop(pharmacy())
  expect shop.report(:update, 540, changes) == [(0, insulin, none)]
}

test "the changes follow the given chain's records and the quote's own parcels" {
  quote = quote_of([(6, paracetamol)])
  expect terms_of(quote) == ([run_w], 660)

  chain = changed(pharmacy(), [
    at_branch(0, paracetamol, Stock { on_hand: 30, reserved: 4 }),
    at_warehouse(paracetamol, Stock { on_hand: 18, reserved: 3, incoming: 10, restock_at: 900 }),
  ])

  expect reservation_for(chain, 0, quote, 600) == [
    at_warehouse(paracetamol, Stock { on_hand: 18, reserved: 9, incoming: 10, restock_at: 900 }),
  ]
}

test "a missing branch or warehouse is named before the expiry" {
  quote = quote_of(mixed_basket)
  var chain = pharmacy()
  expect reservation_for(chain, each(2, -1, Int.max_value()), quote, 661) fails :unknown_branch

  chain.warehouses.truncate(1)
  expect reservation_for(chain, 0, quote, 661) fails :unknown_warehouse
}

fn with_products(count: Size) -> Chain {
  var chain = pharmacy()
  chain.must_stay_cold.truncate(count)
  for edit warehouse in chain.warehouses { warehouse.stock.truncate(count) }
  for edit branch in chain.branches { branch.shelf.stock.truncate(count) }
  chain
}

test "the expiry is named before the first product in the quote's order that lacks a record" {
  // The shelf's inhalers come before the warehouse's insulin, though their number is higher.
  (chain, quote) = (with_products(each(2, 1)), quote_of(mixed_basket))
  expect reservation_for(chain, 0, quote, 661) fails :expired
  expect reservation_for(chain, 0, quote, 660) fails :unknown_product(2)
}

test "a real quote is refused if a reserved count couldn't hold its units" {
  most: u32 = 4_294_967_295
  stock = Stock { on_hand: most, reserved: 1, incoming: most, restock_at: 560 }
  chain = changed(pharmacy(), [at_branch(0, inhaler, stock)])
  expect reservation_for(chain, 0, quote_of([(most - 1, inhaler)], 0, chain), 540)
    == [at_branch(0, inhaler, Stock { ..stock, reserved: most })]

  quote = quote_of([(1, paracetamol), (most, inhaler)], 0, chain)
  expect reservation_for(chain, 0, quote, 540) fails :too_many_reserved(2)
}

test "a quote that was rebuilt wrongly is refused" {
  var quote = quote_of(mixed_basket)
  match each(0..7) {
    0 => quote.parcels.clear()
    1 => quote.parcels.reverse()
    2 => quote.parcels[1].source = :shelf
    3 => quote.parcels[1].items.clear()
    4 => quote.parcels[1].items.reverse()
    5 => quote.parcels[1].items.push(Item { product: insulin, quantity: 1 })
    else => quote.parcels[0].items[0].quantity = each(0, -1, Int.min_value())
  }

  expect reservation_for(pharmacy(), 0, quote, 540) fails :malformed_quote
}

test "of two customers who were quoted the same units, only the first to pay gets them" {
  (first, second) = (quote_of([(3, inhaler)]), quote_of(mixed_basket))
  chain = changed(pharmacy(), reservation_for(pharmacy(), 0, first, 540))
  expect reservation_for(chain, 0, second, 540) fails :not_free(2)
  expect reservation_for(chain, 0, quote_of([(2, inhaler)]), 540)
    == [at_branch(0, inhaler, Stock { on_hand: 1, reserved: 5, incoming: 4, restock_at: 700 })]
}

test "two branches can't both have their warehouse's last units" {
  (first, second) = (quote_of([(26, insulin)], 0), quote_of([(26, insulin)], 1))
  chain = changed(pharmacy(), reservation_for(pharmacy(), 0, first, 540))
  expect reservation_for(chain, 1, second, 540) fails :not_free(1)
}

test "a restock stands in for taken units only if it isn't late, and leaves time to pack" {
  quote = quote_of([(3, paracetamol)])
  var chain = pharmacy()
  stock = Stock { on_hand: 9, reserved: 7, incoming: 1, restock_at: each(550, 585) }
  chain.branches[0].shelf.stock[paracetamol] = stock
  expect reservation_for(chain, 0, quote, 550)
    == [at_branch(0, paracetamol, Stock { ..stock, reserved: 10 })]

  chain.branches[0].shelf.stock[paracetamol].restock_at = each(549, 586)
  expect reservation_for(chain, 0, quote, 550) fails :not_free(0)
}

test "a missing record is named before an earlier product that isn't free" {
  chain = changed(with_products(2), [at_branch(0, paracetamol, Stock {})])
  expect reservation_for(chain, 0, quote_of(mixed_basket), 540) fails :unknown_product(2)
}

test "the largest quantity is refused without a panic" {
  var quote = quote_of([(3, paracetamol)])
  quote.parcels[0].items[0].quantity = Int.max_value()
  expect reservation_for(pharmacy(), 0, quote, 540) fails :not_free(0)
}
