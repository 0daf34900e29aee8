// Times refreshes of a made-up chain, and then compares every promise and changed label with the
// plain version. It takes the numbers of branches and products, and the percent of records that
// wait for a restock.

import parallel
import promises { Board, Branch, Chain, Hours, Minute, Opening, Run, Site, Stock, promise_for }
import random

const hour = 60
const day = 24 * hour
const days = 14
const first_midnight = 20_825 * day + 6 * hour  // 2027-01-07 in Mexico City
const warehouses = 8
const repeats = 15

data Shape { branches: Size, products: Size, waiting_percent: Size }

fn made_up_stock(edit rng: random.Rng, shape: Shape) -> Stock {
  reserved = u32(rng.below(3))
  if rng.below(100) < shape.waiting_percent {
    restock_at = Minute(first_midnight + rng.below(days * day))
    return Stock { on_hand: reserved, reserved, incoming: 24, restock_at }
  }

  Stock { on_hand: if rng.below(100) < 20 { 0 } else { u32(rng.below(40)) }, reserved }
}

// About one day in twenty is a holiday.
fn made_up_site(edit rng: random.Rng, shape: Shape) -> Site {
  opens = rng.between(6, 9) * hour
  closes = rng.between(20, 24) * hour
  var openings = List<Opening>()
  for midnight in first_midnight..first_midnight + days * day by day {
    if rng.below(20) == 0 { continue }
    openings.push(Opening { opens: Minute(midnight + opens), closes: Minute(midnight + closes) })
  }

  Site {
    hours: Hours(openings),
    packing_minutes: u32(rng.between(10, 45)),
    stock: List.filled_by(shape.products, _ => made_up_stock(edit rng, shape)),
  }
}

fn made_up_runs(edit rng: random.Rng, hours_apart: Int, transit: Int) -> List<Run> {
  first = 9 * hour + rng.below(hour)
  var runs = List<Run>()
  for midnight in first_midnight..first_midnight + days * day by day {
    for cutoff in midnight + first..midnight + 21 * hour by hours_apart * hour {
      arrival = Minute(cutoff + transit + rng.below(transit))
      runs.push(Run { cutoff: Minute(cutoff), arrival, is_cooled: rng.below(3) == 0 })
    }
  }

  runs
}

fn made_up_chain(shape: Shape) -> Chain {
  var rng = random.new(1)
  Chain {
    must_stay_cold: List.filled_by(shape.products, _ => rng.below(100) < 8),
    warehouses: List.filled_by(warehouses, _ => made_up_site(edit rng, shape)),
    branches: List.filled_by(shape.branches, at => Branch {
      shelf: made_up_site(edit rng, shape),
      shelf_runs: made_up_runs(edit rng, 2, 45),
      warehouse: at % warehouses,
      warehouse_runs: made_up_runs(edit rng, 6, 4 * hour),
    }),
  }
}

// Refreshes at `now`, and counts the promises and the changed labels that the plain version
// disagrees with.
fn count_mistakes(edit board: Board, chain: Chain, now: Minute) -> Int {
  before = copy board
  products = chain.must_stay_cold.size
  var is_reported = List.filled(chain.branches.size * products, false)
  for (branch, product) in board.refresh(chain, now) {
    is_reported[branch * products + product] = true
  }

  parallel
    .filled_by(chain.branches.size, branch => {
      var mistakes = 0
      for product in 0..products {
        expected = promise_for(chain, branch, product, now)
        has_changed = expected?.arrival != before.promise(branch, product)?.arrival
        mistakes += Int(board.promise(branch, product) != expected)
        mistakes += Int(is_reported[branch * products + product] != has_changed)
      }

      mistakes
    })
    .sum()
}

fn read_shape() -> Shape? {
  [branches, products, waiting_percent] = Env.args().map(arg => arg.to_int()) else return none
  Shape {
    branches: try Size.of(try branches),
    products: try Size.of(try products),
    waiting_percent: try Size.of(try waiting_percent),
  }
}

fn main() -> u8 {
  shape = read_shape() else {
    Log.line("usage: bench BRANCHES PRODUCTS WAITING_PERCENT")
    return 2
  }

  chain = made_up_chain(shape)
  var board = Board(), times = List<Duration>(), changed = 0
  for pass in 0..=repeats {
    start = Clock.monotonic()
    changes = board.refresh(chain, Minute(first_midnight + 9 * hour + 5 * pass))
    times.push(Clock.monotonic() - start)
    changed = changes.count()
  }

  Console.print("{(shape.branches * shape.products).with_commas()} records")
  Console.print("first refresh: {times[0]}")
  Console.print("median of the next {repeats}: {times[1..].sorted()[repeats / 2]}")
  Console.print("labels changed by the last: {changed.with_commas()}")

  start = Clock.monotonic()
  mistakes = count_mistakes(edit board, chain, Minute(first_midnight + 12 * hour))
  Console.print("{mistakes} differences from the plain version, in {Clock.monotonic() - start}")
  u8(mistakes > 0)
}
