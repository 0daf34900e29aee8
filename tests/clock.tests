// An update may be given a minute that the board has already passed, such as a payment's.

import promises { reservation_for }
import ./model { label_of }
import ./pharmacy { inhaler, paracetamol, pharmacy, quote_of }
import ./shop { Shop }

test "an update with a payment's minute brings back no expired label, though a refresh can" {
  changes = reservation_for(pharmacy(), 0, quote_of([(3, paracetamol)]), 585)
  var shop = Shop(pharmacy())
  _ = shop.report(:refresh, 590, [])

  expect shop.report(:update, 585, changes) == []
  expect label_of(shop.board.promise(0, paracetamol)) == (700, 615)
  expect shop.report(:refresh, 585, []) == [
    (0, paracetamol, (660, 585)),
    (0, inhaler, (660, 585)),
    (1, paracetamol, (660, 585)),
    (1, inhaler, (660, 585)),
  ]
}
