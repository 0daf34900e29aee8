// The stock changes that an accepted payment gives, and the labels that they move.

import promises { Minute, Quote, Run, Shortfall, Stock, StockChange, quote_for, reservation_for }
import ./pharmacy {
  at_branch, at_warehouse, changed, inhaler, insulin, lines_of, mixed_basket, paracetamol, pharmacy,
  quote_of, run_a, run_c, run_w,
}
import ./shop { Shop }

fn terms_of(quote: Quote) -> (List<Run>, Minute) {
  (quote.parcels.map(parcel => parcel.run), quote.order_by)
}

test "a quote is reserved through the minute of its expiry" {
  quote = quote_of([(3, paracetamol)])
  expect terms_of(quote) == ([run_a], 585)

  changes = reservation_for(pharmacy(), 0, quote, each(540, 585))
  expect changes == [at_branch(0, paracetamol, Stock { on_hand: 9, reserved: 7 })]
  var shop = Shop(pharmacy())
  expect shop.report(:update, 540, changes) == []
  expect reservation_for(pharmacy(), 0, quote, 586) fails :expired
}

test "a shelf parcel's changes name its own branch" {
  changes = reservation_for(pharmacy(), 1, quote_of([(5, paracetamol)], 1), 540)
  expect changes == [at_branch(1, paracetamol, Stock { on_hand: 9, reserved: 9 })]
  var shop = Shop(pharmacy())
  expect shop.report(:update, 540, changes) == [(1, paracetamol, (1020, 660))]
}

test "two parcels are reserved in the quote's order, and a restock stays as it is" {
  quote = quote_of(mixed_basket)
  expect terms_of(quote) == ([run_c, run_w], 660)

  changes = reservation_for(pharmacy(), 0, quote, 540)
  expect changes == [
    at_branch(0, paracetamol, Stock { on_hand: 9, reserved: 9 }),
    at_branch(0, inhaler, Stock { on_hand: 1, reserved: 3, incoming: 4, restock_at: 700 }),
    at_warehouse(paracetamol, Stock { on_hand: 20, reserved: 2 }),
    at_warehouse(insulin, Stock { on_hand: 50, reserved: 1 }),
  ]

  var shop = Shop(pharmacy())
  expect shop.report(:update, 540, changes)
    == [(0, paracetamol, (1020, 660)), (0, inhaler, (840, 700))]
  expect quote_for(changed(pharmacy(), changes), 0, 540, lines_of(mixed_basket), true)
    == :no_delivery([Shortfall { product: inhaler, most: 2 }])
}

test "the last units at both sites can be reserved" {
  changes = reservation_for(pharmacy(), 0, quote_of([(52, insulin)]), 540)
  expect changes == [
    at_branch(0, insulin, Stock { on_hand: 2, reserved: 2 }),
    at_warehouse(insulin, Stock { on_hand: 50, reserved: 50 }),
  ]

  var shop = Shop(pharmacy())
  expect shop.report(:update, 540, changes) == [(0, insulin, none)]
}

test "the changes follow the given chain's records and the quote's own parcels" {
  quote = quote_of([(6, paracetamol)])
  expect terms_of(quote) == ([run_w], 660)

  chain = changed(pharmacy(), [
    at_branch(0, paracetamol, Stock { on_hand: 30, reserved: 4 }),
    at_warehouse(paracetamol, Stock { on_hand: 18, reserved: 3, incoming: 10, restock_at: 900 }),
  ])

  expect reservation_for(chain, 0, quote, 600) == [
    at_warehouse(paracetamol, Stock { on_hand: 18, reserved: 9, incoming: 10, restock_at: 900 }),
  ]
}

test "a warehouse parcel is reserved at the warehouse that the branch has at the payment" {
  quote = quote_of([(6, paracetamol)])
  expect terms_of(quote) == ([run_w], 660)

  var chain = pharmacy()
  chain.branches[0].warehouse = 0
  expect reservation_for(chain, 0, quote, 550) fails :not_free(0)

  chain.warehouses[0].stock[paracetamol].on_hand = 6
  stock = Stock { on_hand: 6, reserved: 6 }
  expect reservation_for(chain, 0, quote, 550)
    == [StockChange { place: :warehouse(0), product: paracetamol, stock }]
}
