// A feed that drops or adds an entry in one list leaves the products after it out of step.

import promises { Chain, Promise, Stock, promise_for, quote_for, reservation_for }
import ./pharmacy { at_branch, inhaler, insulin, lines_of, paracetamol, pharmacy, quote_of }

type Slip =
  | no_cold_entry
  | short_cold_list
  | short_shelf
  | short_warehouse
  | extra_on_shelf
  | extra_at_warehouse

fn uneven(slip: Slip) -> Chain {
  var chain = pharmacy()
  match slip {
    :no_cold_entry => _ = chain.must_stay_cold.remove(insulin)
    :short_cold_list => chain.must_stay_cold.truncate(inhaler)
    :short_shelf => chain.branches[0].shelf.stock.truncate(inhaler)
    :short_warehouse => chain.warehouses[1].stock.truncate(inhaler)
    :extra_on_shelf => chain.branches[0].shelf.stock.push(Stock {})
    :extra_at_warehouse => chain.warehouses[1].stock.push(Stock {})
  }

  chain
}

test "nothing is promised from uneven lists" {
  expect promise_for(uneven(each(Slip.all)), 0, insulin, 540) is none
}

test "nothing is quoted from uneven lists, whether or not they have the basket's products" {
  chain = uneven(each(Slip.all))
  expect quote_for(chain, 0, 540, lines_of([(1, insulin)]), true) fails :uneven_lists
  expect quote_for(chain, 0, 540, lines_of([(1, insulin), (1, inhaler)]), true) fails :uneven_lists
}

test "nothing is reserved from uneven lists, which are named before the expiry" {
  (chain, quote) = (uneven(each(Slip.all)), quote_of([(3, paracetamol)]))
  expect reservation_for(chain, 0, quote, each(550, 586)) fails :uneven_lists
}

test "nothing is reserved from uneven lists, whether or not they have the quote's products" {
  (chain, quote) = (uneven(each(Slip.all)), quote_of([(1, each(insulin, inhaler))]))
  expect reservation_for(chain, 0, quote, 540) fails :uneven_lists
}

test "uneven lists are named after a missing warehouse, and before a bad basket" {
  var chain = uneven(:no_cold_entry)
  expect quote_for(chain, 0, 540, [], true) fails :uneven_lists
  expect quote_for(chain, 0, 540, lines_of([(0, 7)]), true) fails :uneven_lists

  chain.warehouses.truncate(1)
  expect quote_for(chain, 0, 540, [], true) fails :unknown_warehouse
  expect reservation_for(chain, 0, quote_of([(3, paracetamol)]), 550) fails :unknown_warehouse
}

test "other sites' lists don't matter" {
  var chain = pharmacy()
  edit other = if each(false, true) { chain.branches[1].shelf } else { chain.warehouses[0] }
  other.stock.truncate(2)

  expect promise_for(chain, 0, insulin, 540)
    == Promise { arrival: 700, order_by: 615, source: :shelf }
  quote = quote_of([(1, insulin)], 0, chain)
  expect (quote.arrival, quote.order_by) == (700, 615)
  expect reservation_for(chain, 0, quote_of([(3, paracetamol)]), 550)
    == [at_branch(0, paracetamol, Stock { on_hand: 9, reserved: 7 })]
}
