// Follows three products at one branch in Mexico City through a day, and prints the labels that the
// website would have to update, and what a customer is told at the checkout.

import promises {
  Board, Branch, Chain, Hours, Line, Minute, Opening, Promise, Quote, Run, Site, Stock,
}
import time

const names: List<Text> = ["Paracetamol", "Insulin", "Salbutamol"]
const weekdays: List<Text> = ["Thu", "Fri", "Sat"]
const first_day = time.Date { year: 2027, month: 1, day: 7 }
const behind_utc = 6h

// A time on the branch's clock, with days counted from the first.
fn local(day: Int, hour: Int, minute: Int = 0) -> Minute {
  moment = first_day.start_of_day() + behind_utc + 24h * day + 1h * hour + 1m * minute
  promises.minute_of(moment) else panic("the demo's dates are in range")
}

fn clock_text(minute: Minute) -> Text {
  since = Int(minute) - local(0, 0)
  "{weekdays[since / 1440]} {(since / 60 % 24).zero_pad(2)}:{(since % 60).zero_pad(2)}"
}

// The website keeps this until the label is reported again, so it mustn't depend on the source.
fn label(promise: Promise?) -> Text {
  made = promise else return "unavailable"
  "{clock_text(made.arrival)}, if ordered by {clock_text(made.order_by)}"
}

fn terms(promise: Promise?) -> Text {
  made = promise else return "unavailable"
  "{clock_text(made.arrival)} from the {made.source}, if ordered by {clock_text(made.order_by)}"
}

fn sample_chain() -> Chain {
  var openings = List<Opening>(), shelf_runs = List<Run>(), warehouse_runs = List<Run>()
  for day in 0..weekdays.size {
    openings.push(Opening { opens: local(day, 8), closes: local(day, 21) })
    for hour in [10, 14, 18] {
      // Only the two o'clock courier has a cool box.
      shelf_runs.push(Run {
        cutoff: local(day, hour),
        arrival: local(day, hour + 1),
        is_cooled: hour == 14,
      })
    }

    warehouse_runs.push(Run { cutoff: local(day, 6), arrival: local(day, 12), is_cooled: true })
  }

  shelf = Site {
    hours: Hours(openings),
    packing_minutes: 15,
    stock: [
      Stock { on_hand: 40, reserved: 2 },
      Stock { on_hand: 1 },
      Stock { incoming: 12, restock_at: local(0, 16) },
    ],
  }

  warehouse = Site {
    hours: Hours([Opening { opens: local(0, 0), closes: local(weekdays.size, 0) }]),
    packing_minutes: 90,
    stock: [Stock { on_hand: 9000 }, Stock { on_hand: 300 }, Stock {}],
  }

  Chain {
    must_stay_cold: [false, true, false],
    warehouses: [warehouse],
    branches: [Branch { shelf, shelf_runs, warehouse: 0, warehouse_runs }],
  }
}

fn publish(edit board: Board, chain: Chain, now: Minute, news: Str) {
  Console.print("{clock_text(now)}: {news}")
  for (branch, product) in board.refresh(chain, now) { show_label(board, branch, product) }
}

fn show_label(board: Board, branch: Size, product: Size) {
  Console.print("  {names[product].pad_end(12)} {label(board.promise(branch, product))}")
}

// The source can change without the label, so it's read when it's needed.
fn check_out(board: Board, product: Size) {
  Console.print("At the checkout: {names[product]}, {terms(board.promise(0, product))}")
}

fn check_out_basket(chain: Chain, now: Minute, lines: [Line], accepts_two_parcels: Bool) -> Quote? {
  wanted = lines.map(line => "{line.quantity} {names[line.product]}").join(", ")
  choice = if accepts_two_parcels { "one or two parcels" } else { "one parcel" }
  Console.print("At the checkout: {wanted}, in {choice}")
  match promises.quote_for(chain, 0, now, lines, accepts_two_parcels) {
    :quote(quote) => {
      Console.print(
        "  All by {clock_text(quote.arrival)}, if ordered by {clock_text(quote.order_by)}"
      )
      for parcel in quote.parcels {
        items = parcel.items.map(item => "{item.quantity} {names[item.product]}").join(", ")
        Console.print("  {clock_text(parcel.run.arrival)} from the {parcel.source}: {items}")
      }

      quote
    }
    :no_delivery(shortfalls) => {
      if shortfalls.is_empty() {
        Console.print("  No delivery: these can't all come together")
      }

      for short in shortfalls {
        Console.print("  No delivery: at most {short.most} {names[short.product]}")
      }

      none
    }
  }
}

// The chain gets the changes as well as the board, since the next payment is checked against it.
fn pay(edit board: Board, edit chain: Chain, quote: Quote, now: Minute) {
  Console.print("{clock_text(now)}: a customer pays")
  changes = promises.reservation_for(chain, 0, quote, now) catch refusal {
    Console.print("  Nothing is reserved: {refusal}")
    return
  }

  for change in changes {
    edit site = match change.place {
      :branch(at) => chain.branches[at].shelf
      :warehouse(at) => chain.warehouses[at]
    }

    site.stock[change.product] = change.stock
    place = if change.place is :branch(_) { "branch" } else { "warehouse" }
    Console.print("  The {place} now has {change.stock.reserved} {names[change.product]} reserved")
  }

  for (branch, product) in board.update(changes, now) { show_label(board, branch, product) }
}

fn main() {
  var chain = sample_chain(), board = Board()
  publish(edit board, chain, local(0, 9), "the first refresh")
  publish(edit board, chain, local(0, 9, 50), "it's too late to pack for the 10:00 courier")

  chain.branches[0].shelf.stock[1].reserved = 1
  publish(edit board, chain, local(0, 11), "the branch's last insulin is reserved")
  check_out(board, 1)
  check_out(board, 2)

  basket = [
    Line { product: 0, quantity: 2 },
    Line { product: 1, quantity: 1 },
    Line { product: 2, quantity: 3 },
  ]

  _ = check_out_basket(chain, local(0, 11), basket, accepts_two_parcels: false)
  _ = check_out_basket(chain, local(0, 11), basket, accepts_two_parcels: true)
  publish(edit board, chain, local(0, 16, 5), "the salbutamol is late")
  _ = check_out_basket(chain, local(0, 16, 5), basket, accepts_two_parcels: true)

  chain.branches[0].shelf.stock[2] = Stock { on_hand: 12 }
  publish(edit board, chain, local(0, 16, 30), "the salbutamol is booked in")
  check_out(board, 2)

  order = [Line { product: 1, quantity: 1 }, Line { product: 2, quantity: 12 }]
  if check_out_basket(chain, local(0, 16, 30), order, accepts_two_parcels: true) is some(quote) {
    // Two customers were given this quote, and there's only enough salbutamol for one.
    pay(edit board, edit chain, quote, local(0, 16, 35))
    pay(edit board, edit chain, quote, local(0, 16, 40))
  }
}
