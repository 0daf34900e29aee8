import ../tests/worlds { World }

fn all_readiness(supply: Supply) -> List<Readiness> {
  List.filled_by(supply.products, product => supply.readiness(product))
}

// There are enough rounds for the gaps to be closed several times.
test "a supply follows its stock through many edits, and doesn't keep growing" (seed: u32) {
  var world = World(seed)
  products = [1, 63, 64, 65, 200][world.below(5)]
  var stock = List.filled_by(products, _ => world.stock())
  var supply = Supply.of(stock)
  for _ in 0..20 {
    before = stock.map(readiness_of)
    for _ in 0..world.below(20) { stock[world.below(products)] = world.stock() }
    after = stock.map(readiness_of)

    edits = supply.edits_to(stock)
    expect edits.size == List.filled_by(products, at => Int(before[at] != after[at])).sum()
    for change in edits { supply.apply(change) }
    expect all_readiness(supply) == after
    expect supply.restocks.size <= products + lanes
  }
}

test "a restock lapses in the minute after it's due, whichever way the clock goes" {
  var supply = Supply.of([9, 10, 11, 12].map(due => Stock { incoming: 1, restock_at: Minute(due) }))
  (one, other) = each((10, 12), (12, 10))
  var lapsed = List<Size>()
  supply.add_lapsed(Minute(one), Minute(other), edit lapsed)
  expect lapsed == [1, 2]
}
