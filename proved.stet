// The rules of NOTES.md, as they hold of a board that any refreshes and updates have led to. This
// file is only here for its proofs, and the package's users can't import it.

import ./core/board { Board }
import ./core/chain { Chain, Promise, StockChange }
import ./core/changes { Changes }
import ./core/minutes { Minute }
import ./core/plain
import ./core/rules { changed_by, is_right, names_a_record, route_of }

// Rule 1.
pub proof fn a_cold_product_has_a_cooled_courier(board: Board, branch: Size, product: Size) {
  require board.covers(branch, product), board.chain.must_stay_cold[product]
  claim if board.promise(branch, product) is some(promise) {
    (_, runs) = route_of(board.chain, branch, promise.source)
    any run in runs {
      run.is_cooled and run.arrival == promise.arrival and promise.order_by <= run.cutoff
    }
  }
}

// Rule 2. A promise that needs the restock also expires by the time that it's due.
pub proof fn reserved_stock_is_never_promised(board: Board, branch: Size, product: Size) {
  require board.covers(branch, product)
  claim if board.promise(branch, product) is some(promise) {
    stock = route_of(board.chain, branch, promise.source).0.stock[product]
    stock.reserved < stock.on_hand
      or (stock.reserved < stock.on_hand + stock.incoming
        and board.now() <= promise.order_by <= stock.restock_at)
  }
}

// Rule 3.
pub proof fn ordering_later_is_never_sooner(
  first: Board,
  later: Board,
  branch: Size,
  product: Size,
) {
  require first.chain == later.chain, first.now() <= later.now(), first.covers(branch, product)
  claim if later.promise(branch, product) is some(second) {
    first.promise(branch, product) is some(promise) and promise.arrival <= second.arrival
  }

  plain.ordering_later_is_never_sooner(first.chain, branch, product, first.now(), later.now())
}

// Rule 4. No promise but the board's is right, so `is_right` leaves nothing open.
pub proof fn the_promise_is_the_best_that_can_be_kept(
  board: Board,
  branch: Size,
  product: Size,
  other: Promise?,
) {
  require board.covers(branch, product)
  claim is_right(other, board.chain, branch, product, board.now())
    == (other == board.promise(branch, product))
}

// Rule 5.
pub proof fn a_promise_holds_until_it_expires(
  first: Board,
  later: Board,
  branch: Size,
  product: Size,
) {
  require first.chain == later.chain, first.now() <= later.now(), first.covers(branch, product)
  claim if first.promise(branch, product) is some(promise) {
    if later.now() <= promise.order_by {
      later.promise(branch, product) == promise
    } else {
      if later.promise(branch, product) is some(second) { second.arrival > promise.arrival }
    }
  }

  plain.a_promise_holds_until_it_expires(first.chain, branch, product, first.now(), later.now())
}

// Rule 6, as a caller's loop sees it. Each label that's new or has another arrival or expiry comes
// once, in order, and no other does.
pub fn labels_of_refresh(edit board: Board, chain: Chain, now: Minute) -> List<(Size, Size)> {
  claim if succeeds { is_in_order(result) }
  claim if succeeds {
    every branch: Size {
      every product: Size {
        result.has((branch, product)) == board.has_new_label(old board, branch, product)
      }
    }
  }

  labels_in(board.refresh(chain, now))
}

// Rule 6, in the promises' own terms. `refresh` and `update` both claim `differs_by`.
pub proof fn an_unchanged_label_is_never_reported(
  before: Board,
  board: Board,
  changes: Changes,
  branch: Size,
  product: Size,
) {
  require board.differs_by(before, changes)
  require before.covers(branch, product), board.covers(branch, product)

  spec (was, promise) = (before.promise(branch, product), board.promise(branch, product))

  claim if promise?.arrival == was?.arrival and promise?.order_by == was?.order_by {
    not changes.has(branch, product)
  }
}

// Rule 7. The two boards end with the same promises, and report the same labels.
pub fn update_one_and_refresh_another(
  board: Board,
  changes: [StockChange],
  changed: Chain,
  now: Minute,
) -> (Board, Changes, Board, Changes) {
  proved require changed == changed_by(board.chain, changes)
  claim succeeds == every change in changes { names_a_record(change, board.chain) }
  claim if succeeds {
    (updated, by_update, refreshed, by_refresh) = result
    every branch: Size {
      every product: Size {
        updated.covers(branch, product) == refreshed.covers(branch, product)
          and by_update.has(branch, product) == by_refresh.has(branch, product)
          and if updated.covers(branch, product) {
            updated.promise(branch, product) == refreshed.promise(branch, product)
          }
      }
    }
  }

  var updated = copy board, refreshed = copy board
  by_update = updated.update(changes, now)
  by_refresh = refreshed.refresh(changed, now)
  (updated, by_update, refreshed, by_refresh)
}

// A website's own copy of each label's arrival and expiry.
pub type Website = Map<(Size, Size), (Minute?, Minute?)>

spec fn is_up_to_date(website: Website, board: Board) -> Bool {
  every branch: Size {
    every product: Size {
      if board.covers(branch, product) { has_the_promise(website, board, branch, product) }
    }
  }
}

spec fn has_the_promise(website: Website, board: Board, branch: Size, product: Size) -> Bool {
  require board.covers(branch, product)

  promise = board.promise(branch, product)
  website.get((branch, product)) == (promise?.arrival, promise?.order_by)
}

// Rule 8. An empty website is up to date with a new board, and the next two laws keep it so, even
// when a call fails.
pub fn start_a_website() -> (Website, Board) {
  claim is_up_to_date(result.0, result.1)

  (Website(), Board())
}

pub fn refresh_a_website(edit website: Website, edit board: Board, chain: Chain, now: Minute) {
  proved require is_up_to_date(website, board)
  claim is_up_to_date(website, board)

  labels = labels_in(board.refresh(chain, now))
  store(edit website, board, labels)
}

pub fn update_a_website(
  edit website: Website,
  edit board: Board,
  changes: [StockChange],
  now: Minute,
) {
  proved require is_up_to_date(website, board)
  claim is_up_to_date(website, board)

  labels = labels_in(board.update(changes, now))
  store(edit website, board, labels)
}

fn store(edit website: Website, board: Board, labels: [(Size, Size)]) {
  proved require every label in labels { board.covers(label.0, label.1) }
  claim every label in labels { has_the_promise(website, board, label.0, label.1) }
  claim every label: (Size, Size) {
    labels.has(label) or website.get(label) == (old website).get(label)
  }

  for (branch, product) in labels {
    promise = board.promise(branch, product)
    website[(branch, product)] = (promise?.arrival, promise?.order_by)
  }
}

spec fn is_in_order(labels: [(Size, Size)]) -> Bool {
  every j in 0..labels.size {
    every i in 0..j { labels[i] < labels[j] }
  }
}

fn labels_in(take changes: Changes) -> List<(Size, Size)> {
  claim terminates
  claim is_in_order(result) and result.size == changes.left()
  claim every branch: Size {
    every product: Size {
      result.has((branch, product)) == changes.has(branch, product)
    }
  }

  var labels = List<(Size, Size)>()
  for label in take changes {
    invariant labels.size + _rest.left() == (old changes).left()
    invariant every branch: Size {
      every product: Size {
        (old changes).has(branch, product)
            == (labels.has((branch, product)) or _rest.has(branch, product))
          and if _rest.has(branch, product) {
            every given in labels { given < (branch, product) }
          }
      }
    }

    decreases _rest.left()

    labels.push(label)
  }

  labels
}
