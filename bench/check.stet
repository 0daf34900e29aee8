// Takes a made-up chain through a morning, and then compares every promise and changed label with
// the plain version. It exits with 1 if they differ.

import parallel
import promises { Board, Chain, Minute, promise_for }
import random
import ./made_up { first_midnight, hour, made_up_chain, made_up_news, read_shape, usage }

// Refreshes at `now`, and counts the promises and the changed labels that the plain version
// disagrees with.
fn count_mistakes(edit board: Board, chain: Chain, now: Minute) -> Int {
  before = copy board
  products = chain.must_stay_cold.size
  var is_reported = List.filled(chain.branches.size * products, false)
  for (branch, product) in board.refresh(chain, now) {
    is_reported[branch * products + product] = true
  }

  parallel
    .filled_by(chain.branches.size, branch => {
      var mistakes = 0
      for product in 0..products {
        expected = promise_for(chain, branch, product, now)
        has_changed = expected?.arrival != before.promise(branch, product)?.arrival
        mistakes += Int(board.promise(branch, product) != expected)
        mistakes += Int(is_reported[branch * products + product] != has_changed)
      }

      mistakes
    })
    .sum()
}

fn main() -> u8 {
  shape = read_shape(Env.args().map(arg => arg.to_int())) else {
    Log.line("usage: check {usage}")
    return 2
  }

  var chain = made_up_chain(shape), board = Board(), rng = random.new(2)
  for now in first_midnight + 6 * hour..first_midnight + 10 * hour + 30 by 5 {
    _ = board.refresh(chain, Minute(now))
    made_up_news(edit rng, shape).apply_to(edit chain)
  }

  mistakes = count_mistakes(edit board, chain, Minute(first_midnight + 11 * hour))
  Console.print("{mistakes} differences from the plain version")
  u8(mistakes > 0)
}
