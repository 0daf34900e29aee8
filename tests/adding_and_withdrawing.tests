// README.md's ways to add a product, and to withdraw a product or a branch. They leave every
// position as it was.

import promises { Stock, reservation_for }
import ./pharmacy { at_branch, inhaler, insulin, paracetamol, pharmacy, quote_of }
import ./shop { Shop }

test "a product that's added at the end has just its own labels reported, and open quotes stand" {
  var shop = Shop(pharmacy())
  quote = quote_of([(3, paracetamol)])
  shop.chain.must_stay_cold.push(false)
  for edit warehouse in shop.chain.warehouses { warehouse.stock.push(Stock {}) }
  shop.chain.branches[0].shelf.stock.push(Stock {})
  shop.chain.branches[1].shelf.stock.push(Stock { on_hand: 3 })

  expect shop.report(:refresh, 550, []) == [(0, 3, none), (1, 3, (660, 585))]
  expect reservation_for(shop.chain, 0, quote, 550)
    == [at_branch(0, paracetamol, Stock { on_hand: 9, reserved: 7 })]
}

test "clearing a product's records takes its labels down, and refuses its open quotes" {
  var shop = Shop(pharmacy())
  for edit branch in shop.chain.branches { branch.shelf.stock[paracetamol] = Stock {} }
  for edit warehouse in shop.chain.warehouses { warehouse.stock[paracetamol] = Stock {} }
  expect shop.report(:refresh, 550, []) == [(0, paracetamol, none), (1, paracetamol, none)]
  expect reservation_for(shop.chain, 0, quote_of([(2, paracetamol)]), 550) fails :not_free(0)
}

test "removing a branch's runs takes its labels down, and refuses its open quotes" {
  var shop = Shop(pharmacy())
  shop.chain.branches[1].shelf_runs = []
  shop.chain.branches[1].warehouse_runs = []
  expect shop.report(:refresh, 550, [])
    == [(1, paracetamol, none), (1, insulin, none), (1, inhaler, none)]

  quote = quote_of([(2, paracetamol)], 1)
  expect reservation_for(shop.chain, 1, quote, 550) fails :cannot_send(:shelf)
}
