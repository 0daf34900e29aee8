import ./chain { Branch, Site }
import ./hours { Hours }

fn two_products() -> Chain {
  site = Site { hours: Hours([]), packing_minutes: 0, stock: [Stock {}, Stock {}] }
  Chain {
    must_stay_cold: [false, true],
    warehouses: [site],
    branches: [Branch { shelf: site, shelf_runs: [], warehouse: 0, warehouse_runs: [] }],
  }
}

fn line(product: Int, quantity: u32) -> Line { Line { product, quantity } }

test "lines add up beyond a stock count's range, in product order" {
  needs = needs_of(two_products(), 0, [line(1, 0xffff_ffff), line(0, 2), line(1, 0xffff_ffff)])
  expect needs.map(need => "{need.product}: {need.quantity}") == ["0: 2", "1: 8589934590"]
}

test "a missing branch or warehouse is named before an empty basket" {
  var chain = two_products()
  expect needs_of(chain, each(1, -1, Int.max_value()), []) fails :unknown_branch
  expect needs_of(chain, 0, []) fails :empty_basket

  chain.branches[0].warehouse = 1
  expect needs_of(chain, 0, []) fails :unknown_warehouse
}

test "the first bad line is named, whatever is wrong with it" {
  (chain, unknown) = (two_products(), each(2, -1, Int.max_value()))
  expect needs_of(chain, 0, [line(1, 1), line(unknown, 1), line(0, 0)]) fails :unknown_product(1)
  expect needs_of(chain, 0, [line(1, 1), line(0, 0), line(unknown, 1)]) fails :zero_quantity(1)
  expect needs_of(chain, 0, [line(unknown, 0)]) fails :zero_quantity(0)
}
