// Keeps every branch's promises, and refreshes the branches on all the cores.

import parallel
import ./chain { Chain, Promise, StockChange }
import ./changes { Changes, Group, changes_of }
import ./edits { Edits }
import ./minutes { Minute }
import ./network { Network }
import ./plain
import ./row { Row, Step }

// A way in which a chain's lists don't fit together. Each holds the position of the one at fault.
pub type Problem = warehouse_stock_size(Size) | branch_stock_size(Size) | unknown_warehouse(Size)

Problem is Shown {
  fn text(self) -> Text {
    match self {
      :warehouse_stock_size(at) => "warehouse {at} doesn't have one stock record for each product"
      :branch_stock_size(at) => "branch {at} doesn't have one stock record for each product"
      :unknown_warehouse(at) => "branch {at} names a warehouse that the chain doesn't have"
    }
  }
}

// The change at this position names a branch, a warehouse or a product that the board doesn't have.
pub data UnknownRecord { position: Size }

UnknownRecord is Shown {
  fn text(self) -> Text {
    "stock change {@position} names a record that the last refresh didn't have"
  }
}

// The promises of the last refresh or update.
pub type Board { network: Network, rows: List<Row> }

pub fn Board.new() -> Board { Board { network: Network.empty(), rows: [] } }

// Whether the last refresh had this branch and product.
pub fn Board.covers(self, branch: Int, product: Int) -> Bool {
  0 <= branch < @rows.size and 0 <= product < @network.products
}

// Returns none if no courier can deliver the product.
pub inline fn Board.promise(self, branch: Size, product: Size) -> Promise? {
  require @covers(branch, product)

  @rows[branch].promise(@network, product)
}

// Works out every promise for an order that's placed at `now`, and returns the labels whose arrival
// differs from the last refresh's, or that it didn't cover. A failure changes nothing.
pub fn Board.refresh(edit self, chain: Chain, now: Minute) -> Changes fails Problem {
  claim if fails { identical(self, old self) }
  tested claim if succeeds {
    every branch in 0..chain.branches.size {
      every product in 0..chain.must_stay_cold.size {
        @promise(branch, product) == plain.promise_for(chain, branch, product, now)
      }
    }
  }

  check_sizes(chain)
  after = @network.refreshed(chain, now)
  @rows.truncate(chain.branches.size)
  parts = step_rows(edit @rows, @network, after, (at, edit row, edit step) => {
    branch = chain.branches[at]
    row.refresh(at, branch, chain.warehouses[branch.warehouse], edit step)
  })

  known = @rows.size
  @rows.append(parallel.map(chain.branches[known..], branch => {
    Row(branch, chain.warehouses[branch.warehouse], now)
  }))

  @finish(after, parts, known)
}

// Gives the same promises and labels as making these changes, in order, to the chain that the board
// last saw, and refreshing with that. It's much quicker for a few changes, since it doesn't read
// the other records. A failure changes nothing.
pub fn Board.update(edit self, changes: [StockChange], now: Minute) -> Changes fails UnknownRecord {
  claim if fails { identical(self, old self) }

  if changes.find_where(change => not @has_record(change)) is some(position) {
    fail UnknownRecord { position }
  }

  edits = Edits(changes, @rows.size, @network.depots.size)
  after = @network.updated(edits, now)
  parts = step_rows(edit @rows, @network, after, (at, edit row, edit step) => {
    row.update(at, edits.at(:branch(at)), edit step)
  })

  @finish(after, parts, @rows.size)
}

inline fn Board.has_record(self, change: StockChange) -> Bool {
  match change.place {
    :branch(at) => @covers(at, change.product)
    :warehouse(at) => at < @network.depots.size and change.product < @network.products
  }
}

fn Board.finish(
  edit self,
  take after: Network,
  take parts: List<List<Group>>,
  known_branches: Size,
) -> Changes {
  @network = after

  // The caller will read these on this core, and would wait for each in turn.
  for groups in parts {
    for group in groups { @rows[group.branch].prefetch(group.first) }
  }

  changes_of(parts, known_branches, @rows.size, @network.products)
}

// There are enough parts to keep the cores evenly busy, and few enough to be cheap to set up.
const most_parts = 256

// Calls `visit` for each row, on all the cores, and returns the groups of changed labels.
inline fn step_rows(
  edit rows: [Row],
  before: Network,
  after: Network,
  visit: pure fn(Size, edit Row, edit Step),
) -> List<List<Group>> {
  part_size = max(rows.size.ceil_div(most_parts), 1)
  var parts = List.filled(rows.size.ceil_div(part_size), List<Group>())
  parallel.each_index(parts.size, part => {
    var step = Step(before, after)
    for at, edit row in rows.chunk_up_to(part, part_size) {
      visit(part * part_size + at, edit row, edit step)
    }

    parts[part] = step.into_groups()
  })

  parts
}

fn check_sizes(chain: Chain) fails Problem {
  products = chain.must_stay_cold.size
  for at, warehouse in chain.warehouses {
    if warehouse.stock.size != products { fail :warehouse_stock_size(at) }
  }

  for at, branch in chain.branches {
    if branch.shelf.stock.size != products { fail :branch_stock_size(at) }
    if branch.warehouse >= chain.warehouses.size { fail :unknown_warehouse(at) }
  }
}
