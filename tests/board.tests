import promises {
  Board, Minute, Problem, Stock, StockChange, UnknownRecord, promise_for, reservation_for,
}
import ./promise_model { Label, label_of, modeled }
import ./pharmacy { inhaler, paracetamol, pharmacy, quote_of }
import ./shop { Shop }
import ./town { aspirin, at, town }
import ./worlds { World }

test "a board agrees with the plain version, on either side of a block's edge" (seed: u32) {
  var world = World(seed), board = Board()
  for _ in 0..3 {
    branches = world.below(3)
    products = [0, 1, 63, 64, 65, 128, 150][world.below(7)]
    chain = world.chain(branches, products)
    now = world.minute()
    _ = board.refresh(chain, now)
    for branch in 0..branches {
      for product in 0..products {
        expect board.promise(branch, product) == promise_for(chain, branch, product, now)
      }
    }
  }
}

test "a board agrees with the model" (seed: u32) {
  var world = World(seed), board = Board()
  chain = world.chain(2, 4)
  now = world.minute()
  _ = board.refresh(chain, now)
  for branch in 0..2 {
    for product in 0..4 {
      expect board.promise(branch, product) == modeled(chain, branch, product, now)
    }
  }
}

test "a chain whose lists don't fit is refused, and the promises stay" {
  var board = Board(), chain = town(Stock { on_hand: 1 }, Stock {})
  _ = board.refresh(chain, at(9))

  problem: Problem = each(:warehouse_stock_size(0), :branch_stock_size(0), :unknown_warehouse(0))
  match problem {
    :warehouse_stock_size(_) => chain.warehouses[0].stock.push(Stock {})
    :branch_stock_size(_) => chain.branches[0].shelf.stock.truncate(1)
    :unknown_warehouse(_) => chain.branches[0].warehouse = 1
  }

  var refused: Problem? = none
  _ = board.refresh(chain, at(15)) catch e { refused = e }
  expect refused == problem
  expect board.promise(0, aspirin)?.arrival == at(11)
}

test "a board covers just the branches and products of its last refresh" {
  var board = Board()
  expect not board.covers(0, 0)
  _ = board.refresh(town(Stock {}, Stock {}), at(9))
  (branch, product) = (each(-1..2), each(-1..3))
  expect board.covers(branch, product) == (branch == 0 and product is 0 | 1)
}

test "an update that names an unknown record is refused whole" {
  var board = Board()
  _ = board.refresh(town(Stock { on_hand: 1 }, Stock {}), at(9))
  sold_out = StockChange { place: :branch(0), product: aspirin, stock: Stock {} }
  unknown = each(
    StockChange { ..sold_out, place: :branch(1) },
    StockChange { ..sold_out, place: :warehouse(1) },
    StockChange { ..sold_out, product: 2 },
    StockChange { ..sold_out, place: :warehouse(0), product: 2 },
  )

  expect board.update([sold_out, unknown], at(15)) fails UnknownRecord { position: 1 }
  expect board.promise(0, aspirin)?.arrival == at(11)
  expect board.update([sold_out], at(9)).list() == [(0, aspirin)]
}

test "a board that was never refreshed has nothing to update" {
  var board = Board()
  expect board.update([], at(9)).list() == []
}

// An update may be given a minute that the board has already passed, such as a payment's.
test "an update with a payment's minute brings back no expired label, though a refresh can" {
  changes = reservation_for(pharmacy(), 0, quote_of([(3, paracetamol)]), 585)
  var shop = Shop(pharmacy())
  _ = shop.report(:refresh, 590, [])

  expect shop.report(:update, 585, changes) == []
  expect label_of(shop.board.promise(0, paracetamol)) == (700, 615)
  expect shop.report(:refresh, 585, []) == [
    (0, paracetamol, (660, 585)),
    (0, inhaler, (660, 585)),
    (1, paracetamol, (660, 585)),
    (1, inhaler, (660, 585)),
  ]
}

test "an update with no stock changes moves a board forward, and only a refresh moves it back" {
  var shop = Shop(pharmacy())
  expect shop.report(:update, 620, []) == at_both_branches([(840, 765), (1020, 660), (840, 765)])
  expect shop.report(:update, 550, []) == []
  expect shop.report(:refresh, 550, []) == at_both_branches([(660, 585), (700, 615), (660, 585)])
}

// Takes each product's label in turn.
fn at_both_branches(labels: [Label]) -> List<(Size, Size, Label)> {
  var all = List<(Size, Size, Label)>()
  for branch in 0..2 {
    for product, label in labels { all.push((branch, product, label)) }
  }

  all
}

test "a chain with more branches than parts is reported in order" {
  var world = World(7), board = Board()
  chain = world.chain(515, 2)
  (then, now) = (Minute(world.start), Minute(world.start + 20))
  _ = board.refresh(chain, then)
  var expected = List<(Size, Size)>()
  for branch in 0..515 {
    for product in 0..2 {
      before = promise_for(chain, branch, product, then)
      if label_of(promise_for(chain, branch, product, now)) != label_of(before) {
        expected.push((branch, product))
      }
    }
  }

  expect expected.size > 100
  reported = if each(false, true) { board.update([], now) } else { board.refresh(chain, now) }
  expect reported.list() == expected
}
