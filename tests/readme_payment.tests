// Callers copy README.md's payment example, so it's tested here. test/readme.sh checks that the
// body of `pay` is its very text.

import promises { Board, Chain, Line, Minute, promise_for }
import random
import system { FakeStdout }
import ./pharmacy { insulin, lines_of, pharmacy }

fn pay(edit board: Board, edit chain: Chain, lines: [Line]) {
  :quote(quote) = promises.quote_for(chain, 0, 540, lines, accepts_two_parcels: true) else return
  changes = promises.reservation_for(chain, 0, quote, paid_at: 550) catch refusal {
    Console.print("nothing is reserved: {refusal}")  // Quote again, or refund.
    return
  }

  for change in changes {
    match change.place {
      :branch(at) => chain.branches[at].shelf.stock[change.product] = change.stock
      :warehouse(at) => chain.warehouses[at].stock[change.product] = change.stock
    }

    Console.print("{change.place}: {change.stock.reserved} of {change.product} reserved")
  }

  // Each change is reported only once, so pass every label on to the website.
  for (at, product) in board.update(changes, 550) {
    label = board.promise(at, product).map(made => "{made.arrival}, order by {made.order_by}")
    Console.print("{product} at {at}: {label else "unavailable"}")
  }
}

// Pays for a basket, and returns the labels that the example prints, which stands for storing them.
fn passed_on(edit board: Board, edit chain: Chain, lines: [Line]) -> List<Text> {
  var stdout = FakeStdout.new()
  with Console = edit stdout { pay(edit board, edit chain, lines) }
  printed = stdout.out.utf8_lossy()
  printed.lines().filter(line => line.contains(" at ")).map(line => "{line}")
}

test "paying for the last insulin passes on its label" {
  var board = Board(), chain = pharmacy()
  _ = board.refresh(chain, 540)
  expect passed_on(edit board, edit chain, lines_of([(52, insulin)])) == ["1 at 0: unavailable"]
}

// Every label, worked out with no board.
fn labels_at(chain: Chain, now: Minute) -> List<Text> {
  var labels = List<Text>()
  for branch in 0..chain.branches.size {
    for product in 0..chain.must_stay_cold.size {
      promise = promise_for(chain, branch, product, now)
      label = promise.map(made => "{made.arrival}, order by {made.order_by}")
      labels.push("{product} at {branch}: {label else "unavailable"}")
    }
  }

  labels
}

test "whatever is paid for, just the labels that have changed are passed on" (seed: u32) {
  var rng = random.new(seed), board = Board(), chain = pharmacy()
  _ = board.refresh(chain, 540)
  var shown = labels_at(chain, 540)
  for _ in 0..20 {
    lines = List.filled_by(1 + rng.below(2), _ => Line {
      product: rng.below(3),
      quantity: u32([1, 2, 5, 20, 50][rng.below(5)]),
    })

    passed = passed_on(edit board, edit chain, lines)
    current = labels_at(chain, 550)
    expect passed == current.filter(label => not shown.has(label))
    shown = current
  }
}
