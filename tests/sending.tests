// The chain changes between a quote and its payment, so that a parcel may no longer be able to go.

import promises { Hours, Minute, Opening, Run, Stock, reservation_for }
import ./pharmacy {
  at_branch, at_warehouse, inhaler, insulin, paracetamol, pharmacy, quote_of, run_a, run_b, run_c,
}

fn open_until(closes: Minute) -> Hours { Hours([Opening { opens: 480, closes }]) }

const three_reserved = [at_branch(0, paracetamol, Stock { on_hand: 9, reserved: 7 })]

test "insulin is refused once its run has lost its cooling" {
  var chain = pharmacy()
  chain.branches[0].shelf_runs = [run_a, Run { ..run_b, is_cooled: false }, run_c]
  expect reservation_for(chain, 0, quote_of([(1, insulin)]), 550) fails :cannot_send(:shelf)
}

test "a product that's newly marked cold is refused on its uncooled run" {
  var chain = pharmacy()
  chain.must_stay_cold[paracetamol] = true
  expect reservation_for(chain, 0, quote_of([(3, paracetamol)]), 550) fails :cannot_send(:shelf)
}

test "a parcel needs its very run, on its own route" {
  var chain = pharmacy()
  chain.branches[0].warehouse_runs.push(run_a)
  match each(0..4) {
    0 => chain.branches[0].shelf_runs = [run_b, run_c]
    1 => chain.branches[0].shelf_runs[0].arrival = each(659, 661)
    2 => chain.branches[0].shelf_runs[0].cutoff = each(599, 601)
    else => chain.branches[0].shelf_runs[0].is_cooled = true
  }

  expect reservation_for(chain, 0, quote_of([(3, paracetamol)]), 550) fails :cannot_send(:shelf)
}

test "the site has to be open at the cutoff" {
  var chain = pharmacy()
  quote = quote_of([(3, paracetamol)])
  chain.branches[0].shelf.hours = open_until(600)
  expect reservation_for(chain, 0, quote, 550) == three_reserved

  chain.branches[0].shelf.hours = open_until(599)
  expect reservation_for(chain, 0, quote, 550) fails :cannot_send(:shelf)
}

test "there has to be time to pack after the payment" {
  var chain = pharmacy()
  quote = quote_of([(3, paracetamol)])
  chain.branches[0].shelf.packing_minutes = 50
  expect reservation_for(chain, 0, quote, 550) == three_reserved
  expect reservation_for(chain, 0, quote, 551) fails :cannot_send(:shelf)
}

test "the first parcel that can't be sent is named" {
  var chain = pharmacy()
  quote = quote_of([(52, insulin)])
  chain.branches[0].warehouse_runs = []
  expect reservation_for(chain, 0, quote, 550) fails :cannot_send(:warehouse)

  chain.branches[0].shelf_runs = [run_a, run_c]
  expect reservation_for(chain, 0, quote, 550) fails :cannot_send(:shelf)
}

test "other runs don't matter, whether they're cancelled or better" {
  var chain = pharmacy()
  better = Run { cutoff: 610, arrival: 620, is_cooled: true }
  chain.branches[0].shelf_runs = if each(false, true) { [better, run_b] } else { [run_b] }
  expect reservation_for(chain, 0, quote_of([(52, insulin)]), 550) == [
    at_branch(0, insulin, Stock { on_hand: 2, reserved: 2 }),
    at_warehouse(insulin, Stock { on_hand: 50, reserved: 50 }),
  ]
}

test "units that aren't free are named before a parcel that can't be sent, even an earlier one" {
  var chain = pharmacy()
  chain.branches[0].shelf_runs = [run_c]
  chain.branches[0].shelf.stock[paracetamol].reserved = 7
  expect reservation_for(chain, 0, quote_of([(3, paracetamol)]), 550) fails :not_free(0)

  chain.warehouses[1].stock[insulin].reserved = 1
  expect reservation_for(chain, 0, quote_of([(52, insulin)]), 550) fails :not_free(1)
}

test "a restock that can't be packed for its run is named as not free" {
  var chain = pharmacy()
  chain.branches[0].shelf.hours = open_until(779)
  expect reservation_for(chain, 0, quote_of([(3, inhaler)]), 550) fails :not_free(2)
}
