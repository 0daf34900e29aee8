// README.md's ways to withdraw a product and a branch, which leave every position as it was.

import promises { Board, Chain, Stock, reservation_for }
import ./pharmacy { labels_of, paracetamol, pharmacy, quote_of }

fn new_labels(chain: Chain) -> List<Text> {
  var board = Board()
  _ = board.refresh(pharmacy(), 540)
  reported = board.refresh(chain, 550)
  labels_of(reported, board)
}

test "clearing a product's records takes its labels down, and refuses its open quotes" {
  var chain = pharmacy()
  for edit branch in chain.branches { branch.shelf.stock[paracetamol] = Stock {} }
  for edit warehouse in chain.warehouses { warehouse.stock[paracetamol] = Stock {} }
  expect new_labels(chain) == ["0 at 0: unavailable", "0 at 1: unavailable"]
  expect reservation_for(chain, 0, quote_of([(2, paracetamol)]), 550) fails :not_free(0)
}

test "removing a branch's runs takes its labels down, and refuses its open quotes" {
  var chain = pharmacy()
  chain.branches[1].shelf_runs = []
  chain.branches[1].warehouse_runs = []
  expect new_labels(chain) == ["0 at 1: unavailable", "1 at 1: unavailable", "2 at 1: unavailable"]
  expect reservation_for(chain, 1, quote_of([(2, paracetamol)], 1), 550) fails :cannot_send(:shelf)
}
