// Keeps every branch's promises, and refreshes the branches on all the cores.

import parallel
import ./chain { Chain, Promise }
import ./changes { Changes, Group, changes_of }
import ./minutes { Minute }
import ./network { Network }
import ./plain
import ./row { Row, Step }

// A way in which a chain's lists don't fit together. Each holds the position of the one at fault.
pub type Problem = warehouse_stock_size(Size) | branch_stock_size(Size) | unknown_warehouse(Size)

Problem is Shown {
  fn text(self) -> Text {
    match self {
      :warehouse_stock_size(at) => "warehouse {at} doesn't have one stock record for each product"
      :branch_stock_size(at) => "branch {at} doesn't have one stock record for each product"
      :unknown_warehouse(at) => "branch {at} names a warehouse that the chain doesn't have"
    }
  }
}

// The promises of the last refresh.
pub type Board { network: Network, rows: List<Row> }

pub fn Board.new() -> Board { Board { network: Network.empty(), rows: [] } }

// Whether the last refresh had this branch and product.
pub fn Board.covers(self, branch: Int, product: Int) -> Bool {
  0 <= branch < @rows.size and 0 <= product < @network.products
}

// Returns none if no courier can deliver the product.
pub inline fn Board.promise(self, branch: Size, product: Size) -> Promise? {
  require @covers(branch, product)

  @rows[branch].promise(@network, product)
}

// Works out every promise for an order that's placed at `now`, and returns the labels whose arrival
// differs from the last refresh's, or that it didn't cover. A failure changes nothing.
pub fn Board.refresh(edit self, chain: Chain, now: Minute) -> Changes fails Problem {
  claim if fails { identical(self, old self) }
  tested claim if succeeds {
    every branch in 0..chain.branches.size {
      every product in 0..chain.must_stay_cold.size {
        @promise(branch, product) == plain.promise_for(chain, branch, product, now)
      }
    }
  }

  check_sizes(chain)
  after = @network.refreshed(chain, now)
  @rows.truncate(chain.branches.size)
  parts = step_rows(edit @rows, @network, after, (at, edit row, edit step) => {
    branch = chain.branches[at]
    row.refresh(at, branch, chain.warehouses[branch.warehouse], edit step)
  })

  known = @rows.size
  @rows.append(parallel.map(chain.branches[known..], branch => {
    Row(branch, chain.warehouses[branch.warehouse], now)
  }))

  @network = after
  for groups in parts {
    for group in groups { @rows[group.branch].prefetch(group.first) }
  }

  changes_of(parts, known, @rows.size, @network.products)
}

// There are enough parts to keep the cores evenly busy, and few enough to be cheap to set up.
const most_parts = 256

// Calls `visit` for each row, on all the cores, and returns the groups of changed labels.
inline fn step_rows(
  edit rows: [Row],
  before: Network,
  after: Network,
  visit: pure fn(Size, edit Row, edit Step),
) -> List<List<Group>> {
  part_size = max(rows.size.ceil_div(most_parts), 1)
  var parts = List.filled(rows.size.ceil_div(part_size), List<Group>())
  parallel.each_index(parts.size, part => {
    var step = Step(before, after)
    for at, edit row in rows.chunk_up_to(part, part_size) {
      visit(part * part_size + at, edit row, edit step)
    }

    parts[part] = step.into_groups()
  })

  parts
}

fn check_sizes(chain: Chain) fails Problem {
  products = chain.must_stay_cold.size
  for at, warehouse in chain.warehouses {
    if warehouse.stock.size != products { fail :warehouse_stock_size(at) }
  }

  for at, branch in chain.branches {
    if branch.shelf.stock.size != products { fail :branch_stock_size(at) }
    if branch.warehouse >= chain.warehouses.size { fail :unknown_warehouse(at) }
  }
}
