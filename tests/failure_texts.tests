// Callers log and show these texts, so their wording is part of the interface.

import promises { BadOrder, Problem, Refusal, UnknownRecord }

test "a quote and a payment word a fault in their branch alike" {
  faults: List<(BadOrder, Refusal, Text)> = [
    (:unknown_branch, :unknown_branch, "the chain doesn't have this branch"),
    (
      :unknown_warehouse,
      :unknown_warehouse,
      "the branch names a warehouse that the chain doesn't have",
    ),
    (
      :uneven_lists,
      :uneven_lists,
      "the cold list, the shelf and the warehouse differ in number of products",
    ),
  ]

  for (bad_order, refusal, text) in faults {
    expect "{bad_order}" == text
    expect "{refusal}" == text
  }
}

test "a failure's text names what's at fault" {
  expect "{BadOrder.unknown_product(1)}" == "line 1 names a product that lacks a record"
  expect "{Refusal.unknown_product(2)}" == "product 2 lacks a record"
  expect "{Refusal.cannot_send(:shelf)}"
    == "the shelf's parcel can no longer be sent as it was quoted"
  expect "{Problem.unknown_warehouse(1)}"
    == "branch 1 names a warehouse that the chain doesn't have"
  expect "{UnknownRecord { position: 1 }}"
    == "stock change 1 names a record that the last refresh didn't have"
}
