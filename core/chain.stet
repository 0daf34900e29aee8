// The data that promises are worked out from. Products, branches and warehouses are known by their
// positions in these lists, so each has to keep its position, and new ones go at the end.

import ./hours { Hours }
import ./minutes { Minute }

// One product at one branch or warehouse. Reservations that exceed what's on hand come out of the
// restock. `restock_at` is when the incoming units will be ready to pack.
pub data Stock { on_hand: u32 = 0, reserved: u32 = 0, incoming: u32 = 0, restock_at: Minute = 0 }

pub const stock_bytes = 16

// One trip by a courier, who collects at `cutoff` and reaches the customer by `arrival`.
pub data Run { cutoff: Minute, arrival: Minute, is_cooled: Bool } where cutoff <= arrival

pub const run_bytes = 12

// A place that holds stock and packs orders. `stock` has a record for every product.
pub data Site { hours: Hours, packing_minutes: u32, stock: List<Stock> }

// A branch's customers are served from its shelf, or straight from its warehouse. The runs may be
// in any order.
pub data Branch { shelf: Site, shelf_runs: List<Run>, warehouse: Size, warehouse_runs: List<Run> }

// `must_stay_cold` has an item for every product.
pub data Chain { must_stay_cold: List<Bool>, warehouses: List<Site>, branches: List<Branch> }

// Whether the chain has the branch, its warehouse and their records of the product.
pub fn has_record(chain: Chain, branch: Size, product: Size) -> Bool {
  here = chain.branches.get(branch) else return false
  warehouse = chain.warehouses.get(here.warehouse) else return false
  product < min(chain.must_stay_cold.size, min(here.shelf.stock.size, warehouse.stock.size))
}

// Whether the cold list, the branch's shelf and its warehouse have the same number of products. If
// they don't, a position may mean one product in one list and another in the next.
pub fn has_even_lists(chain: Chain, branch: Size) -> Bool {
  here = chain.branches.get(branch) else return false
  warehouse = chain.warehouses.get(here.warehouse) else return false
  products = chain.must_stay_cold.size
  here.shelf.stock.size == products and warehouse.stock.size == products
}

pub type Place = branch(Size) | warehouse(Size)

// A new record for one product, in place of the one that a branch's shelf or a warehouse had.
pub data StockChange { place: Place, product: Size, stock: Stock }

pub type Source = shelf | warehouse

// An order that's placed at `order_by` or sooner arrives by `arrival`. After that the promise has
// expired.
pub data Promise { arrival: Minute, order_by: Minute, source: Source }
