import promises { Hours, Opening, Promise, Run, Stock, promise_for }
import ./pharmacy { paracetamol, pharmacy }
import ./town { aspirin, at, insulin, town }

const plenty = Stock { on_hand: 9 }
const nothing = Stock {}

test "the shelf's next courier is promised until packing has to start" {
  chain = town(plenty, plenty)
  morning = Promise { arrival: at(11), order_by: at(9, 45), source: :shelf }
  expect promise_for(chain, 0, aspirin, each(at(3), at(9, 45))) == morning
  expect promise_for(chain, 0, aspirin, at(9, 46))?.arrival == at(16)
}

test "a cold product waits for a cooled courier" {
  chain = town(plenty, plenty)
  expect promise_for(chain, 0, insulin, at(9))?.arrival == at(16)
  expect promise_for(chain, 0, insulin, at(15))?.arrival == at(36)
  expect promise_for(chain, 0, insulin, at(29, 1)) is none
}

test "the warehouse is chosen when it's sooner" {
  expect promise_for(town(plenty, plenty), 0, aspirin, at(15))
    == Promise { arrival: at(23), order_by: at(17), source: :warehouse }
}

test "a closed branch hands nothing over, and packs for the morning before it closes" {
  chain = town(plenty, nothing)
  expect promise_for(chain, 0, aspirin, at(15))
    == Promise { arrival: at(34), order_by: at(19, 45), source: :shelf }
  expect promise_for(chain, 0, aspirin, at(19, 46)) is none
}

test "overnight hours run on past midnight, as one opening or as two" {
  var chain = pharmacy()
  chain.branches[0].shelf_runs = [Run { cutoff: 1450, arrival: 1500, is_cooled: false }]
  chain.branches[0].shelf.hours = each(
    Hours([Opening { opens: 1320, closes: 1800 }]),
    Hours([Opening { opens: 1320, closes: 1440 }, Opening { opens: 1440, closes: 1800 }]),
  )

  expect promise_for(chain, 0, paracetamol, each(1300, 1435))
    == Promise { arrival: 1500, order_by: 1435, source: :shelf }
  expect promise_for(chain, 0, paracetamol, 1436) is none
}

test "reserved stock isn't promised" {
  stock = each(
    Stock { on_hand: 3, reserved: 3 },
    Stock { on_hand: 3, reserved: 4 },
    Stock { on_hand: 3, reserved: 5, incoming: 2, restock_at: at(9) },
  )

  expect promise_for(town(stock, stock), 0, aspirin, at(8)) is none
}

test "a restock is promised until it's due, and not once it's late" {
  chain = town(Stock { reserved: 1, incoming: 2, restock_at: at(12) }, nothing)
  expect promise_for(chain, 0, aspirin, each(at(8), at(12)))
    == Promise { arrival: at(16), order_by: at(12), source: :shelf }
  expect promise_for(chain, 0, aspirin, at(12, 1)) is none
}

test "a courier who leaves later but arrives sooner is chosen" {
  var chain = town(plenty, nothing)
  chain.branches[0].shelf_runs.push(Run { cutoff: at(15), arrival: at(15, 30), is_cooled: true })
  expect promise_for(chain, 0, insulin, at(9))?.arrival == at(15, 30)
}

test "of two equal arrivals, the one that lasts longer is chosen, and then the shelf's" {
  var chain = town(plenty, plenty)
  chain.branches[0].warehouse_runs = [Run { cutoff: at(10, 45), arrival: at(11), is_cooled: true }]
  expect promise_for(chain, 0, aspirin, at(9))?.source == :shelf

  chain.branches[0].warehouse_runs = [Run { cutoff: at(10, 46), arrival: at(11), is_cooled: true }]
  expect promise_for(chain, 0, aspirin, at(9))
    == Promise { arrival: at(11), order_by: at(9, 46), source: :warehouse }
}
