// Keeps every branch's promises, and refreshes them a block at a time.

import parallel
import ./block { Block, ColdFlags, Readiness, Route, lanes, readiness_of }
import ./chain { Branch, Chain, Promise, Site, Stock }
import ./changes { Changes, changes_of }
import ./minutes { Minute }
import ./plain
import ./timetable { Timetable }

// A way in which a chain's lists don't fit together. Each holds the position of the one at fault.
pub type Problem = warehouse_stock_size(Size) | branch_stock_size(Size) | unknown_warehouse(Size)

Problem is Shown {
  fn text(self) -> Text {
    match self {
      :warehouse_stock_size(at) => "warehouse {at} doesn't have one stock record for each product"
      :branch_stock_size(at) => "branch {at} doesn't have one stock record for each product"
      :unknown_warehouse(at) => "branch {at} names a warehouse that the chain doesn't have"
    }
  }
}

// The promises of the last refresh.
pub type Board { rows: List<Row> }

// One branch's promises. The last block's spare lanes are never shown.
type Row {
  products: Size = 0,
  blocks: List<Block> = [],
  shelf_timetable: Timetable = Timetable.empty(),
  warehouse_timetable: Timetable = Timetable.empty(),
}

// What all the branches share, worked out once for each refresh.
type Shared { is_cold: List<ColdFlags>, warehouse_ready: List<List<Readiness>> }

pub fn Board.new() -> Board { Board { rows: [] } }

// Whether the last refresh had this branch and product.
pub fn Board.covers(self, branch: Int, product: Int) -> Bool {
  0 <= branch < @rows.size and 0 <= product < @rows[branch].products
}

// Returns none if no courier can deliver the product.
pub fn Board.promise(self, branch: Size, product: Size) -> Promise? {
  require @covers(branch, product)

  @rows[branch].blocks[product / lanes].promise(product % lanes)
}

// Works out every promise for an order that's placed at `now`, and returns the labels whose arrival
// differs from the last refresh's, or that it didn't cover. A failure changes nothing.
pub fn Board.refresh(edit self, chain: Chain, now: Minute) -> Changes fails Problem {
  claim if fails { identical(self, old self) }
  tested claim if succeeds {
    every branch in 0..chain.branches.size {
      every product in 0..chain.must_stay_cold.size {
        @promise(branch, product) == plain.promise_for(chain, branch, product, now)
      }
    }
  }

  check_sizes(chain)
  common = Shared {
    is_cold: chain.must_stay_cold.chunks(lanes).map(part => padded(part.map(each => u8(each)), 0)),
    warehouse_ready: chain.warehouses.map(site => all_readiness(site.stock, now)),
  }

  @rows.truncate(chain.branches.size)
  @rows.grow_to(chain.branches.size, Row {})
  edit rows = @rows[..]
  var changed = List.filled(rows.size, List<u64>())
  parallel.each_index(rows.size, at => {
    branch = chain.branches[at]
    changed[at] = rows[at].refresh(branch, chain.warehouses[branch.warehouse], common, now)
  })

  changes_of(changed)
}

fn check_sizes(chain: Chain) fails Problem {
  products = chain.must_stay_cold.size
  for at, warehouse in chain.warehouses {
    if warehouse.stock.size != products { fail :warehouse_stock_size(at) }
  }

  for at, branch in chain.branches {
    if branch.shelf.stock.size != products { fail :branch_stock_size(at) }
    if branch.warehouse >= chain.warehouses.size { fail :unknown_warehouse(at) }
  }
}

// Returns a mask of the changed labels for each block.
simd fn Row.refresh(
  edit self,
  branch: Branch,
  warehouse: Site,
  common: Shared,
  now: Minute,
) -> List<u64> {
  if not @shelf_timetable.is_made_from(branch.shelf, branch.shelf_runs) {
    @shelf_timetable = Timetable(branch.shelf, branch.shelf_runs)
  }

  if not @warehouse_timetable.is_made_from(warehouse, branch.warehouse_runs) {
    @warehouse_timetable = Timetable(warehouse, branch.warehouse_runs)
  }

  shelf_route = Route(@shelf_timetable, now)
  warehouse_route = Route(@warehouse_timetable, now)
  warehouse_ready = common.warehouse_ready[branch.warehouse]

  known = @products
  @products = branch.shelf.stock.size
  @blocks.truncate(common.is_cold.size)
  @blocks.grow_to(common.is_cold.size, Block.empty())

  var changed = List.filled(@blocks.size, u64(0))
  for at in 0..@blocks.size {
    shelf_ready = readiness_at(branch.shelf.stock, at, now)
    changed[at] = @blocks[at].refresh(
      common.is_cold[at],
      shelf_route,
      shelf_ready,
      warehouse_route,
      warehouse_ready[at],
    )
  }

  // A new product's label is always reported, and a spare lane never is.
  for product in known..@products { changed[product / lanes] |= u64(1) << (product % lanes) }
  if @products % lanes != 0 {
    changed[@products / lanes] &= (u64(1) << (@products % lanes)) - 1
  }

  changed
}

simd fn all_readiness(stock: [Stock], now: Minute) -> List<Readiness> {
  List.filled_by(stock.size.ceil_div(lanes), at => readiness_at(stock, at, now))
}

inline fn readiness_at(stock: [Stock], block_at: Size, now: Minute) -> Readiness {
  start = block_at * lanes
  if start + lanes <= stock.size { return readiness_of(stock[start..start + lanes], now) }
  readiness_of(padded(stock[start..], Stock {}), now)
}

fn padded<T: Plain>(items: [T], filler: T) -> [T; lanes] {
  var all = [filler; lanes]
  all[..items.size].copy_from(items)
  all
}
