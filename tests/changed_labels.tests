import promises { Board, Chain, Changes, Minute, Run, Site, Stock, StockChange, promise_for }
import ./promise_model { Label, label_of }
import ./town { aspirin, at, insulin, town }
import ./worlds { World, span }

test "the first refresh reports every label, and a repeat reports none" {
  var board = Board()
  chain = town(Stock {}, Stock {})
  expect board.refresh(chain, at(9)).list() == [(0, aspirin), (0, insulin)]
  expect board.refresh(chain, at(9)).count() == 0
}

test "a cutoff that passes changes only the labels that rested on it" {
  var board = Board()
  chain = town(Stock { on_hand: 1 }, Stock {})
  _ = board.refresh(chain, at(9))
  expect board.refresh(chain, at(9, 45)).count() == 0
  expect board.refresh(chain, at(9, 46)).list() == [(0, aspirin)]
}

test "reserving the last unit withdraws its promise" {
  var board = Board(), chain = town(Stock { on_hand: 1 }, Stock {})
  _ = board.refresh(chain, at(9))
  chain.branches[0].shelf.stock[insulin].reserved = 1
  expect board.refresh(chain, at(9)).list() == [(0, insulin)]
  expect board.promise(0, insulin) is none
}

test "a new expiry for the same arrival is a changed label" {
  var board = Board(), chain = town(Stock { on_hand: 1 }, Stock {})
  _ = board.refresh(chain, at(9))
  chain.branches[0].shelf.packing_minutes = 30
  expect board.refresh(chain, at(9)).list() == [(0, aspirin), (0, insulin)]
  expect board.promise(0, aspirin)?.order_by == at(9, 30)
}

test "a new source for the same arrival and expiry is kept, but isn't a changed label" {
  var board = Board(), chain = town(Stock { on_hand: 1 }, Stock { on_hand: 1 })
  chain.branches[0].warehouse_runs = [Run { cutoff: at(10, 45), arrival: at(11), is_cooled: false }]
  _ = board.refresh(chain, at(9))
  chain.branches[0].shelf.stock[aspirin].reserved = 1
  expect board.refresh(chain, at(9)).count() == 0
  expect board.promise(0, aspirin)?.source == :warehouse
}

fn labels(chain: Chain, now: Minute) -> Map<(Size, Size), Label> {
  var all = Map<(Size, Size), Label>()
  for branch in 0..chain.branches.size {
    for product in 0..chain.must_stay_cold.size {
      all[(branch, product)] = label_of(promise_for(chain, branch, product, now))
    }
  }

  all
}

fn resize(edit chain: Chain, edit world: World, products: Size) {
  chain.must_stay_cold.truncate(products)
  chain.must_stay_cold.grow_to(products, false)
  for edit site in chain.warehouses {
    site.stock.truncate(products)
    site.stock.grow_to(products, Stock {})
  }

  for edit branch in chain.branches {
    branch.shelf.stock.truncate(products)
    branch.shelf.stock.grow_to(products, world.stock())
  }
}

type Step =
  | wait
  | jump
  | restock
  | restock_warehouse
  | reclass
  | new_runs
  | new_hours
  | new_warehouse
  | resize
  | open_branch
  | close_branch

fn take_step(edit chain: Chain, edit now: Minute, edit world: World, step: Step) {
  products = chain.must_stay_cold.size
  match step {
    :wait => now = Minute(min(Int(now) + 1, world.start + span))
    :jump => now = world.minute()
    :restock => for edit branch in chain.branches { restock(edit branch.shelf, edit world) }
    :restock_warehouse => for edit site in chain.warehouses { restock(edit site, edit world) }
    :reclass => for edit is_cold in chain.must_stay_cold {
      if world.below(20) == 0 { is_cold = not is_cold }
    }
    :new_runs => for edit branch in chain.branches {
      runs = world.runs(12)
      if world.below(2) == 0 { branch.shelf_runs = runs } else { branch.warehouse_runs = runs }
    }
    :new_hours => {
      site = world.site(0)
      if world.below(2) == 0 or chain.branches.is_empty() {
        chain.warehouses[0] = Site { ..site, stock: chain.warehouses[0].stock }
      } else {
        chain.branches[0].shelf = Site { ..site, stock: chain.branches[0].shelf.stock }
      }
    }
    :new_warehouse => {
      chain.warehouses.truncate(2)
      if world.below(2) == 0 { chain.warehouses.push(world.site(products)) }
      for edit branch in chain.branches { branch.warehouse = world.below(chain.warehouses.size) }
    }
    :resize => {
      size = [0, 5, 63, 64, 65, 70, 130][world.below(7)]
      resize(edit chain, edit world, size)
    }
    :open_branch => chain.branches.append(world.chain(1, products).branches)
    :close_branch => _ = chain.branches.pop()
  }
}

fn restock(edit site: Site, edit world: World) {
  if site.stock.is_empty() { return }
  for _ in 0..[1, 3, 40][world.below(3)] {
    site.stock[world.below(site.stock.size)] = world.stock()
  }
}

type Steps = List<Step> where it.size <= 10

test "exactly the labels that differ are reported, as the chain changes" (seed: u32, steps: Steps) {
  var world = World(seed), board = Board(), shown = Map<(Size, Size), Label>()
  var chain = world.chain(2, 70)
  var now: Minute = world.minute()
  for step in [Step.jump] + steps {
    take_step(edit chain, edit now, edit world, step)

    // Changes often come together, and one may undo another's effect on a label.
    while world.below(2) == 0 {
      other = Step.all[world.below(Step.all.size)]
      take_step(edit chain, edit now, edit world, other)
    }

    reported = board.refresh(chain, now)
    expect_exact(board, reported, chain, now, edit shown)
  }
}

fn expect_exact(
  board: Board,
  take reported: Changes,
  chain: Chain,
  now: Minute,
  edit shown: Map<(Size, Size), Label>,
) {
  current = labels(chain, now)
  expected = current.keys().filter(key => not shown.has(key) or shown[key] != current[key])
  expect reported.count() == expected.size
  expect (take reported).list() == expected
  for (branch, product), _ in current {
    expect board.promise(branch, product) == promise_for(chain, branch, product, now)
  }

  shown = current
}

// A record often changes several times in one update.
fn change_stock(edit chain: Chain, edit world: World) -> List<StockChange> {
  var changes = List<StockChange>()
  products = min(chain.must_stay_cold.size, [2, 200][world.below(2)])
  if products == 0 { return changes }
  for _ in 0..[0, 1, 5, 100][world.below(4)] {
    (product, stock) = (world.below(products), world.stock())
    at = world.below(chain.warehouses.size + chain.branches.size)
    if at < chain.warehouses.size {
      chain.warehouses[at].stock[product] = stock
      changes.push(StockChange { place: :warehouse(at), product, stock })
    } else {
      branch = at - chain.warehouses.size
      chain.branches[branch].shelf.stock[product] = stock
      changes.push(StockChange { place: :branch(branch), product, stock })
    }
  }

  changes
}

test "an update is the same as editing the chain and refreshing" (seed: u32, steps: Steps) {
  var world = World(seed), board = Board(), shown = Map<(Size, Size), Label>()
  var chain = world.chain(2, 70)
  var now: Minute = world.minute()
  for step in [Step.jump] + steps {
    take_step(edit chain, edit now, edit world, step)
    refreshed = board.refresh(chain, now)
    expect_exact(board, refreshed, chain, now, edit shown)

    for _ in 0..world.below(3) {
      // A jump may go back, and then the board stays at its own minute.
      var given: Minute = now
      tick = [Step.wait, :jump][world.below(2)]
      take_step(edit chain, edit given, edit world, tick)
      updated = board.update(change_stock(edit chain, edit world), given)
      now = max(now, given)
      expect_exact(board, updated, chain, now, edit shown)
    }
  }
}

test "the count is of the labels that haven't been given out yet" {
  var world = World(1), board = Board()
  var reported = board.refresh(world.chain(2, 70), world.minute())
  for left in reverse 0..140 {
    expect reported.next() is not none
    expect reported.count() == left
  }

  expect reported.next() is none and reported.next() is none and reported.count() == 0
}

test "the count falls with each label, through old branches and then new ones" (seed: u32) {
  var world = World(seed), board = Board()
  _ = board.refresh(world.chain(3, 70), world.minute())
  var reported = board.refresh(world.chain(5, 130), world.minute())
  var left = reported.count()
  while reported.next() is not none {
    left -= 1
    expect reported.count() == left
  }

  expect left == 0
}

// The groups of changed labels are found 64 blocks at a time, which is 4,096 products.
test "a label is reported under its own number, however many products there are" {
  (products, is_update) = (each(4096, 4097, 8300), each(false, true))
  var board = Board(), chain = town(Stock {}, Stock {})
  chain.must_stay_cold = List.filled(products, false)
  chain.warehouses[0].stock = List.filled(products, Stock {})
  chain.branches[0].shelf.stock = List.filled(products, Stock {})
  _ = board.refresh(chain, at(9))

  stocked = [0, 63, 64, 4095, 4096, 4160, 8191, 8192, 8299].filter(product => product < products)
  stock = Stock { on_hand: 1 }
  for product in stocked { chain.branches[0].shelf.stock[product] = stock }
  news = stocked.map(product => StockChange { place: :branch(0), product, stock })
  expected = stocked.map(product => (Size(0), Size(product)))

  // The labels change once by their own records, and again as a cutoff passes.
  by_stock = if is_update { board.update(news, at(9)) } else { board.refresh(chain, at(9)) }
  expect by_stock.list() == expected
  by_time = if is_update { board.update([], at(10)) } else { board.refresh(chain, at(10)) }
  expect by_time.list() == expected
}
