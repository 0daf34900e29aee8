import ../tests/town { aspirin, at, insulin, town }
import ./chain { StockChange }

test "a warehouse record that changes many times in an update is given to the branches once" {
  network = Network.empty().refreshed(town(Stock {}, Stock {}), at(9))

  // The last unit of each product is released and reserved, over and over.
  changes = List.filled_by(1000, i => StockChange {
    place: :warehouse(0),
    product: [insulin, aspirin][i % 2],
    stock: Stock { on_hand: 1, reserved: u32(i / 2 % 2) },
  })

  expect network.updated(Edits(changes, 1, 1), at(9)).depots[0].touched.size == 2
}
