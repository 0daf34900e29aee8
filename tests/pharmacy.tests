// The chain that most examples start from, with helpers to quote from it and change it.

import promises {
  Branch, Chain, Hours, Line, Opening, Quote, Run, Site, Stock, StockChange, quote_for,
}

pub const paracetamol = 0
pub const insulin = 1
pub const inhaler = 2

pub const run_a = Run { cutoff: 600, arrival: 660, is_cooled: false }
pub const run_b = Run { cutoff: 630, arrival: 700, is_cooled: true }
pub const run_c = Run { cutoff: 780, arrival: 840, is_cooled: false }
pub const run_w = Run { cutoff: 720, arrival: 1020, is_cooled: true }

// The two branches are alike, and both use warehouse 1.
pub fn pharmacy() -> Chain {
  hours = Hours([Opening { opens: 480, closes: 1260 }])
  shelf = Site {
    hours,
    packing_minutes: 15,
    stock: [
      Stock { on_hand: 9, reserved: 4 },
      Stock { on_hand: 2 },
      Stock { on_hand: 1, incoming: 4, restock_at: 700 },
    ],
  }

  branch = Branch {
    shelf,
    shelf_runs: [run_a, run_b, run_c],
    warehouse: 1,
    warehouse_runs: [run_w],
  }

  empty = Site { hours, packing_minutes: 60, stock: List.filled(3, Stock {}) }
  stocked = Site { ..empty, stock: [Stock { on_hand: 20 }, Stock { on_hand: 50 }, Stock {}] }
  Chain {
    must_stay_cold: [false, true, false],
    warehouses: [empty, stocked],
    branches: [branch, branch],
  }
}

// Here and below, each pair is a quantity and then its product.
pub fn lines_of(pairs: [(u32, Int)]) -> List<Line> {
  pairs.map(((quantity, product)) => Line { product, quantity })
}

pub fn quote_of(pairs: [(u32, Int)], branch: Int = 0, chain: Chain = pharmacy()) -> Quote {
  :quote(quote) = quote_for(chain, branch, 540, lines_of(pairs), true) else panic("no delivery")
  quote
}

// Neither site has all of this, and the inhalers rest on the shelf's restock.
pub const mixed_basket: List<(u32, Int)> = [(7, paracetamol), (1, insulin), (3, inhaler)]

pub fn at_branch(branch: Size, product: Size, stock: Stock) -> StockChange {
  StockChange { place: :branch(branch), product, stock }
}

pub fn at_warehouse(product: Size, stock: Stock) -> StockChange {
  StockChange { place: :warehouse(1), product, stock }
}

pub fn changed(take chain: Chain, changes: [StockChange]) -> Chain {
  for change in changes {
    match change.place {
      :branch(at) => chain.branches[at].shelf.stock[change.product] = change.stock
      :warehouse(at) => chain.warehouses[at].stock[change.product] = change.stock
    }
  }

  chain
}
