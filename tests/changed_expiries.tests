// When a new expiry is reported, with the chain of README.md's example.

import promises { Board, Branch, Chain, Hours, Minute, Opening, Run, Site, Stock, StockChange }
import ./promise_model { label_of }
import ./pharmacy { at_branch, insulin, paracetamol }
import ./shop { Call, Shop }

fn example_chain() -> Chain {
  hours = Hours([Opening { opens: 480, closes: 1260 }])
  warehouse = Site { hours, packing_minutes: 60, stock: [Stock {}, Stock { on_hand: 50 }] }
  branch = Branch {
    shelf: Site { hours, packing_minutes: 15, stock: [Stock { on_hand: 9 }, Stock { on_hand: 2 }] },
    shelf_runs: [Run { cutoff: 600, arrival: 660, is_cooled: false }],
    warehouse: 0,
    warehouse_runs: [Run { cutoff: 720, arrival: 1020, is_cooled: true }],
  }

  Chain { must_stay_cold: [false, true], warehouses: [warehouse], branches: [branch] }
}

fn shelf_paracetamol(stock: Stock) -> StockChange { at_branch(0, paracetamol, stock) }

const all_reserved = Stock { on_hand: 9, reserved: 9, incoming: 5, restock_at: 560 }

test "the example's first labels have their expiries" {
  var shop = Shop { chain: example_chain(), board: Board() }
  expect shop.report(:refresh, 540, []) == [(0, paracetamol, (660, 585)), (0, insulin, (1020, 660))]
}

test "an expiry is reported when it comes to rest on a restock, and when that's booked in" {
  call = each(Call.all)
  var shop = Shop(example_chain())
  expect shop.report(call, 545, [shelf_paracetamol(all_reserved)]) == [(0, paracetamol, (660, 560))]
  expect shop.report(call, 555, [shelf_paracetamol(Stock { on_hand: 14, reserved: 9 })])
    == [(0, paracetamol, (660, 585))]
}

test "an expiry that the warehouse's packing time moves is reported" {
  var shop = Shop(example_chain())
  shop.chain.warehouses[0].packing_minutes = 90
  expect shop.report(:refresh, 545, []) == [(0, insulin, (1020, 630))]
}

test "an expiry that the branch's hours move is reported" {
  var shop = Shop(example_chain())
  shop.chain.branches[0].shelf.hours =
    Hours([Opening { opens: 480, closes: 570 }, Opening { opens: 595, closes: 1260 }])
  expect shop.report(:refresh, 545, []) == [(0, paracetamol, (660, 560))]
}

test "a new run that changes only the source isn't reported" {
  var shop = Shop(example_chain())
  shop.chain.branches[0].shelf_runs.push(Run { cutoff: 675, arrival: 1020, is_cooled: true })
  expect shop.report(:refresh, 545, []) == []
  expect shop.board.promise(0, insulin)
    == promises.Promise { arrival: 1020, order_by: 660, source: :shelf }
}

test "changes that cancel out aren't reported, and an unavailable label is reported once" {
  call = each(Call.all)
  var shop = Shop(example_chain())
  news = [shelf_paracetamol(all_reserved), shelf_paracetamol(Stock { on_hand: 3 })]
  expect shop.report(call, 545, news) == []
  expect shop.report(call, 585, []) == []
  expect shop.report(call, 586, []) == [(0, paracetamol, none)]
  expect shop.report(call, 590, []) == []
}

test "a warehouse's restock is reported at just the branches whose expiry it moves" {
  call = each(Call.all)
  var chain = example_chain()
  chain.branches = List.filled(3, chain.branches[0])
  chain.branches[1].shelf_runs.push(Run { cutoff: 600, arrival: 700, is_cooled: true })
  var shop = Shop(chain)

  // The restock is due at 600, and is then put off to 620.
  times: List<(Minute, Minute)> = [(545, 600), (550, 620)]
  for (now, due) in times {
    stock = Stock { on_hand: 50, reserved: 50, incoming: 10, restock_at: due }
    news = [StockChange { place: :warehouse(0), product: insulin, stock }]
    expect shop.report(call, now, news) == [(0, insulin, (1020, due)), (2, insulin, (1020, due))]
    expect label_of(shop.board.promise(1, insulin)) == (700, 585)
  }
}

test "an expiry that a new run moves is reported" {
  var shop = Shop(example_chain())
  shop.chain.branches[0].shelf_runs.push(Run { cutoff: 610, arrival: 660, is_cooled: false })
  expect shop.report(:refresh, 545, []) == [(0, paracetamol, (660, 595))]
}

test "an expiry that refrigeration moves is reported" {
  var chain = example_chain()
  chain.branches[0].shelf_runs.push(Run { cutoff: 590, arrival: 660, is_cooled: true })
  var shop = Shop(chain)
  shop.chain.must_stay_cold[paracetamol] = true
  expect shop.report(:refresh, 545, []) == [(0, paracetamol, (660, 575))]
}

test "an expiry that another warehouse moves is reported" {
  var chain = example_chain()
  chain.warehouses.push(Site { ..chain.warehouses[0], packing_minutes: 30 })
  var shop = Shop(chain)
  shop.chain.branches[0].warehouse = 1
  expect shop.report(:refresh, 545, []) == [(0, insulin, (1020, 690))]
}

test "a refused call doesn't hide a new expiry from the next one" {
  var shop = Shop(example_chain())
  change = shelf_paracetamol(all_reserved)
  expect shop.board.update(
    [change, StockChange { ..change, product: 2 }],
    545,
  ) fails promises.UnknownRecord { position: 1 }
  expect shop.report(each(Call.all), 545, [change]) == [(0, paracetamol, (660, 560))]
}
