// A customer's basket, and the answers that it can get. This checks its lines, and gathers what the
// chain knows of each product in it.

import ./basket_rules { has_sites, is_first_fault, is_good_input, wanted }
import ./branch_faults { BranchFault, fault_in }
import ./chain { Chain, Run, Source, Stock, has_record }
import ./minutes { Minute }

// The product may be any number, so that one from outside fails a quote and doesn't panic.
pub data Line { product: Int, quantity: u32 }

pub data Item { product: Size, quantity: Int }

// The items are in product order.
pub data Parcel { source: Source, run: Run, items: List<Item> }

// The last parcel comes by `arrival`, for an order that's placed at `order_by` or sooner. The
// shelf's parcel is listed first.
pub data Quote { arrival: Minute, order_by: Minute, parcels: List<Parcel> }

// A product whose quantity couldn't be delivered even by itself, and the most that could.
pub data Shortfall { product: Size, most: Int }

// The shortfalls are in product order. There are none if only the combination is impossible.
pub type Answer = quote(Quote) | no_delivery(List<Shortfall>)

// The last two hold the position of the line at fault.
pub type BadOrder =
  | unknown_branch
  | unknown_warehouse
  | uneven_lists
  | empty_basket
  | zero_quantity(Size)
  | unknown_product(Size)

BadOrder is Shown {
  fn text(self) -> Text {
    match self {
      :unknown_branch => BranchFault.unknown_branch.text()
      :unknown_warehouse => BranchFault.unknown_warehouse.text()
      :uneven_lists => BranchFault.uneven_lists.text()
      :empty_basket => "the basket is empty"
      :zero_quantity(at) => "line {at} has a quantity of zero"
      :unknown_product(at) => "line {at} names a product that lacks a record"
    }
  }
}

// All of a basket's lines for one product. No list of lines is long enough to overflow an i128.
pub data Need { product: Size, quantity: i128, is_cold: Bool, shelf: Stock, warehouse: Stock }

pub spec fn Need.is_from(self, chain: Chain, branch: Int) -> Bool {
  if not has_sites(chain, branch) or not has_record(chain, branch, @product) { return false }
  here = chain.branches[branch]
  @is_cold == chain.must_stay_cold[@product]
    and @shelf == here.shelf.stock[@product]
    and @warehouse == chain.warehouses[here.warehouse].stock[@product]
}

pub spec fn are_in_order(needs: [Need]) -> Bool {
  every j in 0..needs.size {
    every i in 0..j { needs[i].product < needs[j].product }
  }
}

pub spec fn are_totals_of(needs: [Need], lines: [Line]) -> Bool {
  (every need in needs {
    0 < need.quantity and need.quantity == wanted(lines, need.product)
  })
    and every product: Size {
      wanted(lines, product) == 0 or any need in needs { need.product == product }
    }
}

// Returns one need for each product in the basket, in product order.
pub fn needs_of(chain: Chain, branch: Int, lines: [Line]) -> List<Need> fails BadOrder {
  claim never panics
  claim terminates
  claim succeeds == is_good_input(chain, branch, lines)
  claim if fails fault { is_first_fault(fault, chain, branch, lines) }
  claim if succeeds {
    result.size > 0 and are_in_order(result) and are_totals_of(result, lines)
  }

  claim if succeeds {
    every need in result { need.is_from(chain, branch) }
  }

  check(chain, branch, lines)

  here = chain.branches[branch]
  var needs = List<Need>()
  sorted = lines.sorted_by(each => each.product)
  for at, line in sorted {
    invariant are_in_order(needs) and are_totals_of(needs, sorted[..at])

    // This is why a total can't overflow.
    invariant every need in needs { need.quantity <= at * 0xffff_ffff }
    invariant if at == 0 {
      needs.size == 0
    } else {
      needs.size > 0 and needs[needs.size - 1].product == sorted[at - 1].product
    }

    if needs.last() is some(last) and last.product == line.product {
      needs[needs.size - 1].quantity += line.quantity
    } else {
      needs.push(Need {
        product: line.product,
        quantity: line.quantity,
        is_cold: chain.must_stay_cold[line.product],
        shelf: here.shelf.stock[line.product],
        warehouse: chain.warehouses[here.warehouse].stock[line.product],
      })
    }
  }

  prove every product: Size { wanted(sorted, product) == wanted(lines, product) }
  needs
}

fn check(chain: Chain, branch: Int, lines: [Line]) fails BadOrder {
  claim succeeds == is_good_input(chain, branch, lines)
  claim if fails fault { is_first_fault(fault, chain, branch, lines) }

  if fault_in(chain, branch) is some(fault) { fail fault.bad_order }
  if lines.is_empty() { fail :empty_basket }
  for at, line in lines {
    if line.quantity == 0 { fail :zero_quantity(at) }
    product = Size.of(line.product) else fail :unknown_product(at)
    if not has_record(chain, branch, product) { fail :unknown_product(at) }
  }
}
