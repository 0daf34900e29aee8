// Takes a made-up chain through a morning, and then compares every promise and changed label with
// the plain version. It exits with 1 if they differ.

import parallel
import promises { Board, Chain, Changes, Minute, promise_for }
import random
import ./made_up {
  Shape, apply, first_midnight, hour, made_up_chain, made_up_changes, read_shape, usage,
}

// Counts the promises and the changed labels that the plain version disagrees with.
fn count_mistakes(
  before: Board,
  board: Board,
  take reported: Changes,
  chain: Chain,
  now: Minute,
) -> Int {
  products = chain.must_stay_cold.size
  var is_reported = List.filled(chain.branches.size * products, false)
  for (branch, product) in take reported { is_reported[branch * products + product] = true }

  parallel
    .filled_by(chain.branches.size, branch => {
      var mistakes = 0
      for product in 0..products {
        expected = promise_for(chain, branch, product, now)
        was = before.promise(branch, product)
        has_changed = expected?.arrival != was?.arrival or expected?.order_by != was?.order_by
        mistakes += Int(board.promise(branch, product) != expected)
        mistakes += Int(is_reported[branch * products + product] != has_changed)
      }

      mistakes
    })
    .sum()
}

fn move_on(
  edit board: Board,
  edit chain: Chain,
  edit rng: random.Rng,
  shape: Shape,
  now: Minute,
) -> Changes {
  news = made_up_changes(edit rng, shape)
  apply(news, edit chain)
  match shape.call {
    :refresh => board.refresh(chain, now)
    :update => board.update(news, now)
  }
}

fn main() -> u8 {
  shape = read_shape() else {
    Log.line("usage: check {usage}")
    return 2
  }

  var chain = made_up_chain(shape), board = Board(), rng = random.new(2)
  _ = board.refresh(chain, Minute(first_midnight + 6 * hour))
  for now in first_midnight + 6 * hour..first_midnight + 10 * hour + 30 by 5 {
    _ = move_on(edit board, edit chain, edit rng, shape, Minute(now))
  }

  (before, now) = (copy board, Minute(first_midnight + 11 * hour))
  reported = move_on(edit board, edit chain, edit rng, shape, now)
  mistakes = count_mistakes(before, board, reported, chain, now)
  Console.print("{mistakes} differences from the plain version")
  u8(mistakes > 0)
}
