import promises { Board, Chain, Minute, Run, Stock, promise_for }
import ./town { aspirin, at, insulin, town }
import ./worlds { World }

test "the first refresh reports every label, and a repeat reports none" {
  var board = Board()
  chain = town(Stock {}, Stock {})
  expect board.refresh(chain, at(9)).list() == [(0, aspirin), (0, insulin)]
  expect board.refresh(chain, at(9)).count() == 0
}

test "a cutoff that passes changes only the labels that rested on it" {
  var board = Board()
  chain = town(Stock { on_hand: 1 }, Stock {})
  _ = board.refresh(chain, at(9))
  expect board.refresh(chain, at(9, 45)).count() == 0
  expect board.refresh(chain, at(9, 46)).list() == [(0, aspirin)]
}

test "reserving the last unit withdraws its promise" {
  var board = Board(), chain = town(Stock { on_hand: 1 }, Stock {})
  _ = board.refresh(chain, at(9))
  chain.branches[0].shelf.stock[insulin].reserved = 1
  expect board.refresh(chain, at(9)).list() == [(0, insulin)]
  expect board.promise(0, insulin) is none
}

test "a new expiry for the same arrival is kept, but isn't a changed label" {
  var board = Board(), chain = town(Stock { on_hand: 1 }, Stock {})
  _ = board.refresh(chain, at(9))
  chain.branches[0].shelf.packing_minutes = 30
  expect board.refresh(chain, at(9)).count() == 0
  expect board.promise(0, aspirin)?.order_by == at(9, 30)
}

test "a new source for the same arrival and expiry is kept, but isn't a changed label" {
  var board = Board(), chain = town(Stock { on_hand: 1 }, Stock { on_hand: 1 })
  chain.branches[0].warehouse_runs = [Run { cutoff: at(10, 45), arrival: at(11), is_cooled: false }]
  _ = board.refresh(chain, at(9))
  chain.branches[0].shelf.stock[aspirin].reserved = 1
  expect board.refresh(chain, at(9)).count() == 0
  expect board.promise(0, aspirin)?.source == :warehouse
}

fn labels(chain: Chain, now: Minute) -> Map<(Size, Size), Minute?> {
  var all = Map<(Size, Size), Minute?>()
  for branch in 0..chain.branches.size {
    for product in 0..chain.must_stay_cold.size {
      all[(branch, product)] = promise_for(chain, branch, product, now)?.arrival
    }
  }

  all
}

fn resize(edit chain: Chain, edit world: World, products: Size) {
  chain.must_stay_cold.truncate(products)
  chain.must_stay_cold.grow_to(products, false)
  for edit site in chain.warehouses {
    site.stock.truncate(products)
    site.stock.grow_to(products, Stock {})
  }

  for edit branch in chain.branches {
    branch.shelf.stock.truncate(products)
    branch.shelf.stock.grow_to(products, world.stock())
  }
}

type Step = wait | restock | resize | open_branch | close_branch
type Steps = List<Step> where it.size <= 10

test "exactly the labels that differ are reported, as the chain changes" (seed: u32, steps: Steps) {
  var world = World(seed), board = Board(), shown = Map<(Size, Size), Minute?>()
  var chain = world.chain(2, 70), now = world.minute()
  for step in [Step.wait] + steps {
    products = chain.must_stay_cold.size
    match step {
      :wait => now = world.minute()
      :restock => for edit branch in chain.branches {
        if products > 0 { branch.shelf.stock[world.below(products)] = world.stock() }
      }
      :resize => {
        size = [0, 5, 63, 64, 65, 70, 130][world.below(7)]
        resize(edit chain, edit world, size)
      }
      :open_branch => chain.branches.append(world.chain(1, products).branches)
      :close_branch => _ = chain.branches.pop()
    }

    current = labels(chain, now)
    expected = current.keys().filter(key => not shown.has(key) or shown[key] != current[key])
    changes = board.refresh(chain, now)
    expect changes.count() == expected.size
    expect changes.list() == expected
    shown = current
  }
}
