// Times a clinic's 500 lines, with two weeks of hourly runs on both routes, in a small chain and a
// whole one. It exits with 1 if an answer is wrong, a quote takes a quarter of a second, or a
// reservation takes 5 ms.

import promises {
  Answer, Chain, Hours, Line, Minute, Opening, Run, Site, Stock, quote_for, reservation_for,
}
import ./made_up { Shape, day, first_midnight, hour, made_up_chain }

const line_count = 500
const run_count = 14 * 24
const billion: u32 = 1_000_000_000
const last_midnight = first_midnight + 15 * day

// Each product has a billion units, and a billion more at half an hour after the one before's.
fn stock_up(edit site: Site) {
  site.hours = Hours([Opening { opens: first_midnight, closes: last_midnight }])
  site.packing_minutes = 30
  for product in 0..line_count {
    restock_at = Minute(first_midnight + 30 * product)
    site.stock[product] = Stock { on_hand: billion, incoming: billion, restock_at }
  }
}

// Every other run is cooled. If they all arrive together, no pair loses by its arrival.
fn set_runs(edit chain: Chain, arrive_together: Bool) {
  runs = List.filled_by(run_count, at => {
    cutoff = first_midnight + (at + 1) * hour
    arrival = if arrive_together { last_midnight } else { cutoff + hour }
    Run { cutoff: Minute(cutoff), arrival: Minute(arrival), is_cooled: at % 2 == 1 }
  })

  chain.branches[0].shelf_runs = runs
  chain.branches[0].warehouse_runs = runs
}

fn summary(answer: Answer) -> Text {
  match answer {
    :quote(quote) => "{quote.parcels.size} by hour {(quote.arrival - first_midnight) / hour}"
    :no_delivery(shortfalls) => "{shortfalls.size} short"
  }
}

// All but the last line need both sites' units on hand, so a pair of runs only fails on that one.
fn time_quote(chain: Chain, last_quantity: u32, expected: Str) -> Bool {
  var lines = List.filled_by(line_count, product => Line { product, quantity: 2 * billion })
  lines[line_count - 1].quantity = last_quantity

  var times = List<Duration>(), found = ""
  for _ in 0..5 {
    start = Clock.monotonic()
    found = summary(quote_for(chain, 0, first_midnight, lines, true))
    times.push(Clock.monotonic() - start)
  }

  median = times.sorted()[2]
  Console.print("  {found}: {median}")
  found == expected and median < 250ms
}

// Every line needs both sites' units on hand and their restocks.
fn time_reservation(chain: Chain) -> Bool {
  lines = List.filled_by(line_count, product => Line { product, quantity: 4 * billion })
  :quote(quote) = quote_for(chain, 0, first_midnight, lines, true) else return false

  var times = List<Duration>(), found = 0
  for _ in 0..5 {
    start = Clock.monotonic()
    changes = reservation_for(chain, 0, quote, first_midnight)
    times.push(Clock.monotonic() - start)
    found = changes.count(change => change.stock.reserved == 2 * billion)
  }

  median = times.sorted()[2]
  Console.print("  {found} records reserved: {median}")
  found == 2 * line_count and median < 5ms
}

fn main() -> u8 {
  var passed = List<Bool>()
  for (branches, products) in [(1, line_count), (2000, 10_000)] {
    Console.print("{branches} x {products}")
    var chain =
      made_up_chain(Shape { branches, products, waiting_percent: 5, changes: 0, call: :refresh })
    stock_up(edit chain.branches[0].shelf)
    stock_up(edit chain.warehouses[0])

    set_runs(edit chain, arrive_together: false)
    passed.push(time_quote(chain, 2 * billion, "2 by hour 3"))
    passed.push(time_quote(chain, 4 * billion, "2 by hour 251"))
    passed.push(time_quote(chain, 4 * billion + 1, "1 short"))
    passed.push(time_reservation(chain))

    set_runs(edit chain, arrive_together: true)
    passed.push(time_quote(chain, 3 * billion, "2 by hour 360"))

    for edit is_cold in chain.must_stay_cold { is_cold = false }
    passed.push(time_quote(chain, 3 * billion, "2 by hour 360"))
  }

  u8(passed.has(false))
}
