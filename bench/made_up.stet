// Makes up a chain with two weeks of hours and couriers, and the changes to its stock.

import promises { Branch, Chain, Hours, Minute, Opening, Run, Site, Stock, StockChange }
import random

pub const hour = 60
pub const day = 24 * hour
const days = 14
pub const first_midnight = 20_825 * day + 6 * hour  // 2027-01-07 in Mexico City
const warehouses = 8

// After its first refresh, a board is either refreshed from the whole chain or given the changes.
pub type Call = refresh | update

// `changes` is how many branch records change between refreshes. The warehouses get a hundredth of
// that.
pub data Shape { branches: Size, products: Size, waiting_percent: Size, changes: Size, call: Call }

pub const usage = "BRANCHES PRODUCTS WAITING_PERCENT CHANGES refresh|update"

pub fn read_shape() -> Shape? {
  [branches, products, waiting_percent, changes, call] = Env.args() else return none
  shape = Shape {
    branches: try Size.of(try branches.to_int()),
    products: try Size.of(try products.to_int()),
    waiting_percent: try Size.of(try waiting_percent.to_int()),
    changes: try Size.of(try changes.to_int()),
    call: try Call.from_name(try call.utf8()),
  }

  if shape.branches > 0 and shape.products > 0 { shape } else { none }
}

fn made_up_stock(edit rng: random.Rng, shape: Shape) -> Stock {
  reserved = u32(rng.below(3))
  if rng.below(100) < shape.waiting_percent {
    restock_at = Minute(first_midnight + rng.below(days * day))
    return Stock { on_hand: reserved, reserved, incoming: 24, restock_at }
  }

  if rng.below(100) < 20 { return Stock { on_hand: reserved, reserved } }
  Stock { on_hand: reserved + u32(rng.between(1, 40)), reserved }
}

// About one day in twenty is a holiday.
fn made_up_site(edit rng: random.Rng, shape: Shape) -> Site {
  opens = rng.between(6, 9) * hour
  closes = rng.between(20, 24) * hour
  var openings = List<Opening>()
  for midnight in first_midnight..first_midnight + days * day by day {
    if rng.below(20) == 0 { continue }
    openings.push(Opening { opens: Minute(midnight + opens), closes: Minute(midnight + closes) })
  }

  Site {
    hours: Hours(openings),
    packing_minutes: u32(rng.between(10, 45)),
    stock: List.filled_by(shape.products, _ => made_up_stock(edit rng, shape)),
  }
}

fn made_up_runs(edit rng: random.Rng, hours_apart: Int, transit: Int) -> List<Run> {
  first = 9 * hour + rng.below(hour)
  var runs = List<Run>()
  for midnight in first_midnight..first_midnight + days * day by day {
    for cutoff in midnight + first..midnight + 21 * hour by hours_apart * hour {
      arrival = Minute(cutoff + transit + rng.below(transit))
      runs.push(Run { cutoff: Minute(cutoff), arrival, is_cooled: rng.below(3) == 0 })
    }
  }

  runs
}

pub fn made_up_chain(shape: Shape) -> Chain {
  var rng = random.new(1)
  Chain {
    must_stay_cold: List.filled_by(shape.products, _ => rng.below(100) < 8),
    warehouses: List.filled_by(warehouses, _ => made_up_site(edit rng, shape)),
    branches: List.filled_by(shape.branches, at => Branch {
      shelf: made_up_site(edit rng, shape),
      shelf_runs: made_up_runs(edit rng, 2, 45),
      warehouse: at % warehouses,
      warehouse_runs: made_up_runs(edit rng, 6, 4 * hour),
    }),
  }
}

// What changes between two refreshes.
pub fn made_up_changes(edit rng: random.Rng, shape: Shape) -> List<StockChange> {
  List.filled_by(shape.changes + shape.changes / 100, at => StockChange {
    place: if at < shape.changes {
      :branch(rng.below(shape.branches))
    } else {
      :warehouse(rng.below(warehouses))
    },
    product: rng.below(shape.products),
    stock: made_up_stock(edit rng, shape),
  })
}

pub fn apply(changes: [StockChange], edit chain: Chain) {
  for change in changes {
    match change.place {
      :branch(at) => chain.branches[at].shelf.stock[change.product] = change.stock
      :warehouse(at) => chain.warehouses[at].stock[change.product] = change.stock
    }
  }
}
