// What makes the answer to a basket right, in the terms of the order that it's for. This is only
// for claims. It calls none of the code that works quotes out, and has no deadlines or plans.

import ./basket { BadOrder, Line }
import ./chain { Chain, has_record }

pub spec fn wanted(lines: [Line], product: Int) -> Int {
  lines.sum(line => if line.product == product { Int(line.quantity) } else { 0 })
}

pub spec fn has_sites(chain: Chain, branch: Int) -> Bool {
  0 <= branch < chain.branches.size and chain.branches[branch].warehouse < chain.warehouses.size
}

spec fn is_known(chain: Chain, branch: Int, product: Int) -> Bool {
  has_sites(chain, branch)
    and 0 <= product < chain.must_stay_cold.size
    and has_record(chain, branch, product)
}

spec fn are_good(lines: [Line], chain: Chain, branch: Int) -> Bool {
  every line in lines { line.quantity > 0 and is_known(chain, branch, line.product) }
}

pub spec fn is_good_input(chain: Chain, branch: Int, lines: [Line]) -> Bool {
  has_sites(chain, branch) and lines.size > 0 and are_good(lines, chain, branch)
}

pub spec fn is_first_fault(fault: BadOrder, chain: Chain, branch: Int, lines: [Line]) -> Bool {
  if not (0 <= branch < chain.branches.size) { return fault is :unknown_branch }
  if not has_sites(chain, branch) { return fault is :unknown_warehouse }
  match fault {
    :empty_basket => lines.size == 0
    :zero_quantity(at) =>
      at < lines.size and are_good(lines[..at], chain, branch) and lines[at].quantity == 0
    :unknown_product(at) => at < lines.size
      and are_good(lines[..at], chain, branch)
      and not is_known(chain, branch, lines[at].product)
    :unknown_branch | :unknown_warehouse => false
  }
}
