// Why a payment is refused, in the order that the reasons are named. Uneven lists have their own
// file.

import promises { Chain, Hours, Item, Minute, Opening, Run, Stock, reservation_for }
import ./pharmacy {
  at_branch, at_warehouse, changed, inhaler, insulin, mixed_basket, paracetamol, pharmacy, quote_of,
  run_a, run_b, run_c,
}

fn open_until(closes: Minute) -> Hours { Hours([Opening { opens: 480, closes }]) }

const three_reserved = [at_branch(0, paracetamol, Stock { on_hand: 9, reserved: 7 })]

fn with_products(count: Size) -> Chain {
  var chain = pharmacy()
  chain.must_stay_cold.truncate(count)
  for edit warehouse in chain.warehouses { warehouse.stock.truncate(count) }
  for edit branch in chain.branches { branch.shelf.stock.truncate(count) }
  chain
}

test "a missing branch or warehouse is named before the expiry" {
  quote = quote_of(mixed_basket)
  var chain = pharmacy()
  expect reservation_for(chain, each(2, -1, Int.max_value()), quote, 661) fails :unknown_branch

  chain.warehouses.truncate(1)
  expect reservation_for(chain, 0, quote, 661) fails :unknown_warehouse
}

test "the expiry is named before the first product in the quote's order that lacks a record" {
  // The shelf's inhalers come before the warehouse's insulin, though their number is higher.
  (chain, quote) = (with_products(each(2, 1)), quote_of(mixed_basket))
  expect reservation_for(chain, 0, quote, 661) fails :expired
  expect reservation_for(chain, 0, quote, 660) fails :unknown_product(2)
}

test "a missing record is named before an earlier product that isn't free" {
  chain = changed(with_products(2), [at_branch(0, paracetamol, Stock {})])
  expect reservation_for(chain, 0, quote_of(mixed_basket), 540) fails :unknown_product(2)
}

test "a quote that was rebuilt wrongly is refused" {
  var quote = quote_of(mixed_basket)
  match each(0..7) {
    0 => quote.parcels.clear()
    1 => quote.parcels.reverse()
    2 => quote.parcels[1].source = :shelf
    3 => quote.parcels[1].items.clear()
    4 => quote.parcels[1].items.reverse()
    5 => quote.parcels[1].items.push(Item { product: insulin, quantity: 1 })
    else => quote.parcels[0].items[0].quantity = each(0, -1, Int.min_value())
  }

  expect reservation_for(pharmacy(), 0, quote, 540) fails :malformed_quote
}

test "of two customers who were quoted the same units, only the first to pay gets them" {
  (first, second) = (quote_of([(3, inhaler)]), quote_of(mixed_basket))
  chain = changed(pharmacy(), reservation_for(pharmacy(), 0, first, 540))
  expect reservation_for(chain, 0, second, 540) fails :not_free(2)
  expect reservation_for(chain, 0, quote_of([(2, inhaler)]), 540)
    == [at_branch(0, inhaler, Stock { on_hand: 1, reserved: 5, incoming: 4, restock_at: 700 })]
}

test "two branches can't both have their warehouse's last units" {
  (first, second) = (quote_of([(26, insulin)], 0), quote_of([(26, insulin)], 1))
  chain = changed(pharmacy(), reservation_for(pharmacy(), 0, first, 540))
  expect reservation_for(chain, 1, second, 540) fails :not_free(1)
}

test "a restock stands in for taken units only if it isn't late, and leaves time to pack" {
  quote = quote_of([(3, paracetamol)])
  var chain = pharmacy()
  stock = Stock { on_hand: 9, reserved: 7, incoming: 1, restock_at: each(550, 585) }
  chain.branches[0].shelf.stock[paracetamol] = stock
  expect reservation_for(chain, 0, quote, 550)
    == [at_branch(0, paracetamol, Stock { ..stock, reserved: 10 })]

  chain.branches[0].shelf.stock[paracetamol].restock_at = each(549, 586)
  expect reservation_for(chain, 0, quote, 550) fails :not_free(0)
}

test "a restock that can't be packed for its run is named as not free" {
  var chain = pharmacy()
  chain.branches[0].shelf.hours = open_until(779)
  expect reservation_for(chain, 0, quote_of([(3, inhaler)]), 550) fails :not_free(2)
}

test "the largest quantity is refused without a panic" {
  var quote = quote_of([(3, paracetamol)])
  quote.parcels[0].items[0].quantity = Int.max_value()
  expect reservation_for(pharmacy(), 0, quote, 540) fails :not_free(0)
}

test "a real quote is refused if a reserved count couldn't hold its units" {
  most: u32 = 4_294_967_295
  stock = Stock { on_hand: most, reserved: 1, incoming: most, restock_at: 560 }
  chain = changed(pharmacy(), [at_branch(0, inhaler, stock)])
  expect reservation_for(chain, 0, quote_of([(most - 1, inhaler)], 0, chain), 540)
    == [at_branch(0, inhaler, Stock { ..stock, reserved: most })]

  quote = quote_of([(1, paracetamol), (most, inhaler)], 0, chain)
  expect reservation_for(chain, 0, quote, 540) fails :too_many_reserved(2)
}

test "insulin is refused once its run has lost its cooling" {
  var chain = pharmacy()
  chain.branches[0].shelf_runs = [run_a, Run { ..run_b, is_cooled: false }, run_c]
  expect reservation_for(chain, 0, quote_of([(1, insulin)]), 550) fails :cannot_send(:shelf)
}

test "a product that's newly marked cold is refused on its uncooled run" {
  var chain = pharmacy()
  chain.must_stay_cold[paracetamol] = true
  expect reservation_for(chain, 0, quote_of([(3, paracetamol)]), 550) fails :cannot_send(:shelf)
}

test "a parcel needs its very run, on its own route" {
  var chain = pharmacy()
  chain.branches[0].warehouse_runs.push(run_a)
  match each(0..4) {
    0 => chain.branches[0].shelf_runs = [run_b, run_c]
    1 => chain.branches[0].shelf_runs[0].arrival = each(659, 661)
    2 => chain.branches[0].shelf_runs[0].cutoff = each(599, 601)
    else => chain.branches[0].shelf_runs[0].is_cooled = true
  }

  expect reservation_for(chain, 0, quote_of([(3, paracetamol)]), 550) fails :cannot_send(:shelf)
}

test "the site has to be open at the cutoff" {
  var chain = pharmacy()
  quote = quote_of([(3, paracetamol)])
  chain.branches[0].shelf.hours = open_until(600)
  expect reservation_for(chain, 0, quote, 550) == three_reserved

  chain.branches[0].shelf.hours = open_until(599)
  expect reservation_for(chain, 0, quote, 550) fails :cannot_send(:shelf)
}

test "there has to be time to pack after the payment" {
  var chain = pharmacy()
  quote = quote_of([(3, paracetamol)])
  chain.branches[0].shelf.packing_minutes = 50
  expect reservation_for(chain, 0, quote, 550) == three_reserved
  expect reservation_for(chain, 0, quote, 551) fails :cannot_send(:shelf)
}

test "the first parcel that can't be sent is named" {
  var chain = pharmacy()
  quote = quote_of([(52, insulin)])
  chain.branches[0].warehouse_runs = []
  expect reservation_for(chain, 0, quote, 550) fails :cannot_send(:warehouse)

  chain.branches[0].shelf_runs = [run_a, run_c]
  expect reservation_for(chain, 0, quote, 550) fails :cannot_send(:shelf)
}

test "other runs don't matter, whether they're cancelled or better" {
  var chain = pharmacy()
  better = Run { cutoff: 610, arrival: 620, is_cooled: true }
  chain.branches[0].shelf_runs = if each(false, true) { [better, run_b] } else { [run_b] }
  expect reservation_for(chain, 0, quote_of([(52, insulin)]), 550) == [
    at_branch(0, insulin, Stock { on_hand: 2, reserved: 2 }),
    at_warehouse(insulin, Stock { on_hand: 50, reserved: 50 }),
  ]
}

test "units that aren't free are named before a parcel that can't be sent, even an earlier one" {
  var chain = pharmacy()
  chain.branches[0].shelf_runs = [run_c]
  chain.branches[0].shelf.stock[paracetamol].reserved = 7
  expect reservation_for(chain, 0, quote_of([(3, paracetamol)]), 550) fails :not_free(0)

  chain.warehouses[1].stock[insulin].reserved = 1
  expect reservation_for(chain, 0, quote_of([(52, insulin)]), 550) fails :not_free(1)
}
