// A customer's basket, and the answers that it can get. This checks its lines, and gathers what the
// chain knows of each product in it.

import ./chain { Chain, Run, Source, Stock, has_record }
import ./minutes { Minute }

// The product may be any number, so that one from outside fails a quote and doesn't panic.
pub data Line { product: Int, quantity: u32 }

pub data Item { product: Size, quantity: Int }

// The items are in product order.
pub data Parcel { source: Source, run: Run, items: List<Item> }

// The last parcel comes by `arrival`, for an order that's placed at `order_by` or sooner. The
// shelf's parcel is listed first.
pub data Quote { arrival: Minute, order_by: Minute, parcels: List<Parcel> }

// A product whose quantity couldn't be delivered even by itself, and the most that could.
pub data Shortfall { product: Size, most: Int }

// The shortfalls are in product order. There are none if only the combination is impossible.
pub type Answer = quote(Quote) | no_delivery(List<Shortfall>)

// The last two hold the position of the line at fault.
pub type BadOrder =
  | unknown_branch
  | unknown_warehouse
  | empty_basket
  | zero_quantity(Size)
  | unknown_product(Size)

BadOrder is Shown {
  fn text(self) -> Text {
    match self {
      :unknown_branch => "the chain doesn't have this branch"
      :unknown_warehouse => "the branch names a warehouse that the chain doesn't have"
      :empty_basket => "the basket is empty"
      :zero_quantity(at) => "line {at} has a quantity of zero"
      :unknown_product(at) => "line {at} names a product that lacks a record"
    }
  }
}

// All of a basket's lines for one product. No list of lines is long enough to overflow an i128.
pub data Need { product: Size, quantity: i128, is_cold: Bool, shelf: Stock, warehouse: Stock }

// Returns one need for each product in the basket, in product order.
pub fn needs_of(chain: Chain, branch: Int, lines: [Line]) -> List<Need> fails BadOrder {
  check(chain, branch, lines)

  here = chain.branches[branch]
  var needs = List<Need>()
  for line in lines.sorted_by(each => each.product) {
    if needs.last() is some(last) and last.product == line.product {
      needs[needs.size - 1].quantity += line.quantity
    } else {
      needs.push(Need {
        product: line.product,
        quantity: line.quantity,
        is_cold: chain.must_stay_cold[line.product],
        shelf: here.shelf.stock[line.product],
        warehouse: chain.warehouses[here.warehouse].stock[line.product],
      })
    }
  }

  needs
}

fn check(chain: Chain, branch: Int, lines: [Line]) fails BadOrder {
  here = chain.branches.get(branch) else fail :unknown_branch
  if here.warehouse >= chain.warehouses.size { fail :unknown_warehouse }
  if lines.is_empty() { fail :empty_basket }
  for at, line in lines {
    if line.quantity == 0 { fail :zero_quantity(at) }
    product = Size.of(line.product) else fail :unknown_product(at)
    if not has_record(chain, branch, product) { fail :unknown_product(at) }
  }
}
