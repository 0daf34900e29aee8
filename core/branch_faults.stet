// The faults that a quote and a payment both look for first, in the branch that they're given.

import ./basket { BadOrder }
import ./chain { Chain, has_even_lists }
import ./reservations { Refusal }

// Each call fails with a case of its own type.
pub table BranchFault | bad_order: BadOrder | refusal: Refusal {
  unknown_branch      | :unknown_branch     | :unknown_branch
  unknown_warehouse   | :unknown_warehouse  | :unknown_warehouse
  uneven_lists        | :uneven_lists       | :uneven_lists
}

pub BranchFault is Shown {
  fn text(self) -> Text {
    match self {
      :unknown_branch => "the chain doesn't have this branch"
      :unknown_warehouse => "the branch names a warehouse that the chain doesn't have"
      :uneven_lists => "the cold list, the shelf and the warehouse differ in number of products"
    }
  }
}

pub inline fn fault_in(chain: Chain, branch: Int) -> BranchFault? {
  here = chain.branches.get(branch) else return :unknown_branch
  if here.warehouse >= chain.warehouses.size { return :unknown_warehouse }
  if has_even_lists(chain, branch) { none } else { :uneven_lists }
}
