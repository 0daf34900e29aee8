// An update may be given a minute that the board has already passed, such as a payment's.

import promises { Board, reservation_for }
import ./pharmacy { changed, labels_of, paracetamol, pharmacy, quote_of }

test "an update with a payment's minute brings back no expired label, though a refresh can" {
  changes = reservation_for(pharmacy(), 0, quote_of([(3, paracetamol)]), 585)
  var board = Board()
  _ = board.refresh(pharmacy(), 590)

  updated = board.update(changes, 585)
  expect labels_of(updated, board) == []
  expect board.promise(0, paracetamol).map(made => (made.arrival, made.order_by)) == (700, 615)

  refreshed = board.refresh(changed(pharmacy(), changes), 585)
  expect labels_of(refreshed, board) == [
    "0 at 0: 660, order by 585",
    "2 at 0: 660, order by 585",
    "0 at 1: 660, order by 585",
    "2 at 1: 660, order by 585",
  ]
}
