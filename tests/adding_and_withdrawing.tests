// README.md's ways to withdraw a product and a branch, which leave every position as it was.

import promises { Stock, reservation_for }
import ./pharmacy { inhaler, insulin, paracetamol, pharmacy, quote_of }
import ./shop { Shop }

test "clearing a product's records takes its labels down, and refuses its open quotes" {
  var shop = Shop(pharmacy())
  for edit branch in shop.chain.branches { branch.shelf.stock[paracetamol] = Stock {} }
  for edit warehouse in shop.chain.warehouses { warehouse.stock[paracetamol] = Stock {} }
  expect shop.report(:refresh, 550, []) == [(0, paracetamol, none), (1, paracetamol, none)]
  expect reservation_for(shop.chain, 0, quote_of([(2, paracetamol)]), 550) fails :not_free(0)
}

test "removing a branch's runs takes its labels down, and refuses its open quotes" {
  var shop = Shop(pharmacy())
  shop.chain.branches[1].shelf_runs = []
  shop.chain.branches[1].warehouse_runs = []
  expect shop.report(:refresh, 550, [])
    == [(1, paracetamol, none), (1, insulin, none), (1, inhaler, none)]

  quote = quote_of([(2, paracetamol)], 1)
  expect reservation_for(shop.chain, 1, quote, 550) fails :cannot_send(:shelf)
}
