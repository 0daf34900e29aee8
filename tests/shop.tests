// A chain together with its board, for the examples that look at which labels are reported.

import promises { Board, Chain, Minute, StockChange }
import ./promise_model { Label, label_of }
import ./pharmacy { changed }

pub data Shop { chain: Chain, board: Board }

pub type Call = refresh | update

// The board starts out refreshed at 540.
pub fn Shop.new(chain: Chain) -> Shop {
  var board = Board()
  _ = board.refresh(chain, 540)
  Shop { chain, board }
}

// Makes the changes, and returns the branch, the product and the label of each that's reported.
pub fn Shop.report(
  edit self,
  call: Call,
  now: Minute,
  changes: [StockChange],
) -> List<(Size, Size, Label)> {
  @chain = changed(@chain, changes)
  reported = if call is :update { @board.update(changes, now) } else { @board.refresh(@chain, now) }
  count = reported.count()
  labels = reported.map(((at, product)) => (at, product, label_of(@board.promise(at, product))))
  expect count == labels.size
  labels
}
