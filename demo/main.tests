import random
import system { FakeLog, FakeStdout }

test "the demo prints only the labels that change" {
  var stdout = FakeStdout.new()
  code = with Console = edit stdout, Log = FakeLog.new() { main() }
  expect code == 0
  expect stdout.out.utf8_lossy().lines() == [
    "Thu 09:00: the first refresh",
    "  Paracetamol  Thu 11:00, if ordered by Thu 09:45",
    "  Insulin      Thu 15:00, if ordered by Thu 13:45",
    "  Salbutamol   Thu 19:00, if ordered by Thu 16:00",
    "Thu 09:50: it's too late to pack for the 10:00 courier",
    "  Paracetamol  Thu 15:00, if ordered by Thu 13:45",
    "Thu 11:00: the branch's last insulin is reserved",
    "  Insulin      Fri 12:00, if ordered by Fri 04:30",
    "At the checkout: Insulin, Fri 12:00 from the warehouse, if ordered by Fri 04:30",
    "At the checkout: Salbutamol, Thu 19:00 from the shelf, if ordered by Thu 16:00",
    "At the checkout: 2 Paracetamol, 1 Insulin, 3 Salbutamol, in one parcel",
    "  No delivery: these can't all come together",
    "At the checkout: 2 Paracetamol, 1 Insulin, 3 Salbutamol, in one or two parcels",
    "  All by Fri 12:00, if ordered by Thu 16:00",
    "  Thu 19:00 from the shelf: 2 Paracetamol, 3 Salbutamol",
    "  Fri 12:00 from the warehouse: 1 Insulin",
    "Thu 16:05: the salbutamol is late",
    "  Paracetamol  Thu 19:00, if ordered by Thu 17:45",
    "  Salbutamol   unavailable",
    "At the checkout: 2 Paracetamol, 1 Insulin, 3 Salbutamol, in one or two parcels",
    "  No delivery: at most 0 Salbutamol",
    "Thu 16:30: the salbutamol is booked in",
    "  Salbutamol   Thu 19:00, if ordered by Thu 17:45",
    "At the checkout: Salbutamol, Thu 19:00 from the shelf, if ordered by Thu 17:45",
    "At the checkout: 1 Insulin, 12 Salbutamol, in one or two parcels",
    "  All by Fri 12:00, if ordered by Thu 17:45",
    "  Thu 19:00 from the shelf: 12 Salbutamol",
    "  Fri 12:00 from the warehouse: 1 Insulin",
    "Thu 16:35: a customer pays",
    "  The branch now has 12 Salbutamol reserved",
    "  The warehouse now has 1 Insulin reserved",
    "  Salbutamol   unavailable",
    "Thu 16:40: a customer pays",
    "  Nothing is reserved: the quote's units of product 2 are no longer free",
  ]
}

// Returns the line that the website has for each product, once these have been published in turn.
fn website_after(states: [(Chain, Minute)]) -> List<Text> {
  var stdout = FakeStdout.new(), board = Board()
  with Console = edit stdout {
    for (chain, now) in states { publish(edit board, chain, now, "news") }
  }

  printed = stdout.out.utf8_lossy()
  lines = printed.lines()
  names.map(
    name => "{lines.last_where(line => line.contains(name)) else panic("it was published")}"
  )
}

test "the website isn't left with an old expiry when the arrival stays the same" {
  var chain = sample_chain()
  chain.branches[0].shelf.stock[1] = Stock {
    on_hand: 1,
    reserved: 1,
    incoming: 6,
    restock_at: local(0, 10),
  }

  first = (sample_chain(), local(0, 9))
  last = (chain, local(0, 9, 5))
  expect website_after([first, last]) == website_after([last])
  expect website_after([first, last])[1] == "  Insulin      Thu 15:00, if ordered by Thu 10:00"
}

test "the website has what a fresh start would give it, whatever has changed" (seed: u32) {
  var rng = random.new(seed), chain = sample_chain(), states = List<(Chain, Minute)>()
  for hour in 8..14 {
    edit site = if rng.below(2) == 0 { chain.branches[0].shelf } else { chain.warehouses[0] }
    site.packing_minutes = u32(rng.below(90))
    site.stock[rng.below(names.size)] = Stock {
      on_hand: u32(rng.below(3)),
      reserved: u32(rng.below(3)),
      incoming: u32(rng.below(3)),
      restock_at: local(0, rng.below(24)),
    }

    states.push((chain, local(0, hour)))
  }

  expect website_after(states) == website_after(states.last_items(1))
}
