# promises

This Stet package works out the delivery time that a pharmacy chain's website shows beside each
product. You give it the stock, opening hours and couriers of every branch and warehouse. It gives
you the earliest arrival that can honestly be promised for every product at every branch, says when
each promise expires, and tells you which ones changed since you last asked. At the checkout, it
quotes a whole basket, and works out what to reserve when the customer pays.

## Using it
Add the package to your program with `stet add PATH_TO_THIS_FOLDER pharmacy/promises`. Then describe
your data in a `Chain`, keep a `Board`, and refresh the board whenever the stock or the time has
moved on. Put this in your src/main.stet, and run it with `stet run`:

```stet
import pharmacy/promises { Board, Branch, Chain, Hours, Opening, Run, Site, Stock }

fn main() {
  // Times are minutes since 1970 in UTC. These are small to be easy to read: 600 is 10:00.
  hours = Hours([Opening { opens: 480, closes: 1260 }])

  // Product 0 is paracetamol, and product 1 is insulin.
  warehouse = Site { hours, packing_minutes: 60, stock: [Stock {}, Stock { on_hand: 50 }] }
  branch = Branch {
    shelf: Site { hours, packing_minutes: 15, stock: [Stock { on_hand: 9 }, Stock { on_hand: 2 }] },
    shelf_runs: [Run { cutoff: 600, arrival: 660, is_cooled: false }],
    warehouse: 0,
    warehouse_runs: [Run { cutoff: 720, arrival: 1020, is_cooled: true }],
  }

  var chain = Chain { must_stay_cold: [false, true], warehouses: [warehouse], branches: [branch] }

  var board = Board()  // Keep it for the next refresh.
  for (at, product) in board.refresh(chain, 540) {
    match board.promise(at, product) {
      some(promise) => Console.print("{product}: {promise.arrival}, order by {promise.order_by}")
      none => Console.print("{product}: unavailable")
    }
  }
}
```
```text
0: 660, order by 585
1: 1020, order by 660
```

The paracetamol can go from the branch's shelf, with the courier who collects at 600, so it has to
be ordered 15 minutes before that. That courier isn't cooled, so the insulin comes from the
warehouse.

For a longer example, the demo follows a branch in Mexico City through a day, with real dates:

    stet build demo/main.stet -o tmp/demo && tmp/demo

## Describing a chain
A branch's customers are served from its own shelf, or straight from its one warehouse. The shelf
and the warehouse are each a `Site`, with its own hours, packing time and stock. A warehouse order
goes by the warehouse's hours, and the branch's don't matter to it.

### Stock
A site has one `Stock` record for each product. A field that you leave out is 0.

| Field | What it means |
|-|-|
| `on_hand` | The units that are at the site now, including any that are reserved. |
| `reserved` | The units that are held for other orders, and so are never offered. If they're more than `on_hand`, the rest come out of the restock. |
| `incoming` | The units that the next restock will bring. |
| `restock_at` | The minute at which the incoming units will be ready to pack. |

When a restock comes, book it in by raising `on_hand` and clearing `incoming` together, or its units
will count twice. A restock that's late stops counting until it's booked in or given a new time, so
a promise that rests on one expires when it's due.

### Hours and couriers
Times are whole minutes since 1970 in UTC. `minute_of(moment)` and `moment_of(minute)` convert them.
Use `minute_of` for the present minute, since it rounds up.

Openings and runs are dated, and don't repeat each week, so time zones, summer time and holidays are
just in the dates that you give. Overnight hours close on the next day's date: 22:00 to 6:00 is 1320
to 1800, and not 1320 to 360. Building an opening that doesn't close after it opens, or a run that
arrives before its cutoff, panics, so check times that come from outside.

A `Run` is one trip by a courier, who collects at its `cutoff` and reaches the customer by its
`arrival`. The site must be open at the cutoff, and must have had `packing_minutes` of open time
since the order came and a unit was free. A product that `must_stay_cold` only goes on a cooled run.

Nothing is promised beyond the dates that you give. Timetables should cover weeks, since a quote can
take seconds with a year of frequent runs.

### Adding and withdrawing
Products, branches and warehouses have to keep their positions, and new ones go at the end. A
position is all that names them, so the package can't tell if you remove one or reorder a list. An
open quote would then reserve whichever product had taken its product's place.

To withdraw a product, clear its record to `Stock {}` at every branch and warehouse, and leave its
entry in `must_stay_cold`. To withdraw a branch, remove all its `shelf_runs` and `warehouse_runs`,
and leave its stock list in place. The next refresh reports each of their promises that has gone, so
that the website can take it down. A payment for one of their open quotes is refused.

A branch's lists are uneven if `must_stay_cold`, its shelf and its warehouse don't all have the same
number of products. Nothing is promised, quoted or reserved from uneven lists. A refresh checks
every site's list, while `promise_for`, `quote_for` and `reservation_for` check just those three.

## Keeping the website up to date
`board.promise(branch, product)` returns a promise's `arrival`, its `source`, and its `order_by`,
after which it has expired. It returns none if nothing can deliver the product. Ask `board.covers`
first about numbers that come from outside. A promise is for one unit, and doesn't reserve it.
`promise_for(chain, branch, product, now)` works out the same promise by the plain version, with no
board.

A label is what the website shows: the arrival with its `order_by`, or "unavailable".
`board.refresh(chain, now)` works out every promise, and returns the `(branch, product)` of each
label whose arrival or `order_by` has moved, earlier or later, since that board's last successful
refresh or update. The website can therefore keep its own copy of both minutes. Don't store `source`
with them, since it can change with no report. Read it from the board when you need it.

A changed label is reported only once, so store every label from every call. A board's first refresh
reports them all, and a board isn't saved, so that happens again after a restart. If the website
fails partway through storing labels, replace the board with a new `Board()`, refresh it with your
chain at the present minute, and store all that it reports.

A board doesn't watch the clock. Don't show a promise after its `order_by`, but refresh instead.

A refresh fails with a `Problem`, and changes nothing, if the chain's lists don't fit together. So
one site's bad list fails the whole refresh, and every branch keeps its old promises until that's
put right.

### Updating a board
A refresh has to read every stock record to find out which ones changed. If you already know, give
them to `board.update(changes, now)`, which is quicker. To try this example, or the one under "A
basket", add it to the end of the `main` above.

```stet
sold_out = promises.StockChange { place: :branch(0), product: 0, stock: Stock {} }
chain.branches[0].shelf.stock[0] = sold_out.stock
for (at, product) in board.update([sold_out], 545) {
  label = board.promise(at, product).map(made => "{made.arrival}, order by {made.order_by}")
  Console.print("{product}: {label else "unavailable"}")
}
```
```text
0: unavailable
```

An update does the same as making its `StockChange`s to the chain that the board last saw, and
refreshing. Like a refresh, it returns the changed labels, as a value of type `Changes`. It fails
with an `UnknownRecord`, and changes nothing, if a change names a record that the board doesn't
have.

Anything other than stock, such as new hours, runs or products, needs a refresh. That goes by the
chain alone, so make each stock change to your chain as well.

An update never moves a board back in time. It works as of the later of `now` and the board's own
minute, which is the one that its last successful refresh or update worked as of. A refresh takes
any minute, so use one to put a wrong clock right.

## At the checkout
### A basket
The latest of a basket's labels can be too early, so ask `quote_for` for the best delivery of the
whole basket. It needs no board, and reserves nothing.

```stet
lines = [promises.Line { product: 0, quantity: 9 }, promises.Line { product: 1, quantity: 1 }]
match promises.quote_for(chain, 0, 540, lines, accepts_two_parcels: true) {
  :quote(quote) => {
    Console.print("{quote.arrival}, order by {quote.order_by}")
    for parcel in quote.parcels {
      for item in parcel.items {
        Console.print("{parcel.source} by {parcel.run.arrival}: {item.quantity} of {item.product}")
      }
    }
  }
  :no_delivery(shortfalls) => {
    Console.print("no delivery")
    for short in shortfalls { Console.print("at most {short.most} of {short.product}") }
  }
}
```
```text
1020, order by 585
shelf by 660: 9 of 0
warehouse by 1020: 1 of 1
```

A delivery is one parcel, or one from each site if the customer accepts two. A parcel is packed once
and goes whole on one run. A product's units may be divided between the parcels, and lines for the
same product add up. The shelf's parcel is listed first, and each parcel's items are in product
order.

The delivery whose last parcel arrives earliest wins. Ties go to fewer parcels, the earlier first
parcel, the later expiry, more units from the shelf (lowest product first), and then each parcel's
later cutoff and uncooled run. The quote's `order_by` is the last minute for this same delivery.
Another may arrive as soon after that, so quote again.

If there's no delivery, each shortfall is a product whose quantity couldn't be delivered even by
itself, with the most that could. There are no shortfalls if only the combination is impossible.

Bad input fails with a `BadOrder`, which names the first fault: `:unknown_branch`,
`:unknown_warehouse`, `:uneven_lists`, `:empty_basket`, or else the first bad line's position, in
`:zero_quantity` or `:unknown_product`.

### Paying for it
When the customer pays, `reservation_for` checks the quote against your chain, and returns the
`StockChange`s that reserve its units. It changes nothing itself. This example goes after the
basket's:

```stet
:quote(quote) = promises.quote_for(chain, 0, 540, lines, accepts_two_parcels: true) else return
changes = promises.reservation_for(chain, 0, quote, paid_at: 550) catch refusal {
  Console.print("nothing is reserved: {refusal}")  // Quote again, or refund.
  return
}

for change in changes {
  match change.place {
    :branch(at) => chain.branches[at].shelf.stock[change.product] = change.stock
    :warehouse(at) => chain.warehouses[at].stock[change.product] = change.stock
  }

  Console.print("{change.place}: {change.stock.reserved} of {change.product} reserved")
}

// Each change is reported only once, so pass every label on to the website.
for (at, product) in board.update(changes, 550) {
  label = board.promise(at, product).map(made => "{made.arrival}, order by {made.order_by}")
  Console.print("{product} at {at}: {label else "unavailable"}")
}
```
```text
branch(0): 9 of 0 reserved
warehouse(0): 1 of 1 reserved
0 at 0: unavailable
```

There's one change for each product of each parcel, in the quote's order. It's the given chain's
record at the site that sends the parcel, with only `reserved` raised. Each change replaces a whole
record, so of two that came from the same chain, one would undo the other. Take payments one at a
time, and make each one's changes to your chain before the next.

A quote is taken on trust, so keep it on your server. It shouldn't come back from the customer's
browser, where it could be altered. Nor does a quote know its branch, or that it's been paid for, so
pass the branch that it was made for, and reserve it once. If the website then fails to store the
labels, the chain already has the payment's changes, so start a new board and don't reserve again.

A payment is judged as of `paid_at`, so one that's handled late should be given the present minute.

Each parcel has to be able to go as it was quoted. Its route has to have that very run, with the
same cutoff, arrival and cooling. The run has to be cooled if anything in the parcel must stay cold,
and the site has to be open at the cutoff, with time to pack. It doesn't matter if a better delivery
has appeared.

If it can't reserve all of the units, the call fails with a `Refusal`, which names the first fault
in this order. It holds the first product at fault, in the quote's order, or the source of the first
such parcel.

| Refusal | Why |
|-|-|
| `:unknown_branch`, `:unknown_warehouse` | The chain lacks the branch, or its warehouse. |
| `:uneven_lists` | `must_stay_cold`, the branch's shelf and its warehouse don't all have the same number of products. |
| `:expired` | The payment came after `order_by`. That minute itself is in time. |
| `:unknown_product(product)` | The product lacks a record. |
| `:malformed_quote` | The parcels or items are empty, repeated or out of order, or a quantity isn't positive. `quote_for` never makes such a quote. |
| `:not_free(product)`, `:too_many_reserved(product)` | The site no longer has the units free for that parcel, as when someone else paid first. Or its `reserved` would pass 4,294,967,295. |
| `:cannot_send(source)` | The parcel couldn't go as quoted if it were ordered at the minute of payment. |

## Speed
A branch's products come in 16 kinds: cold or not, free on the shelf or not, free at the warehouse
or not, and waiting for a restock or not. One vector works out every kind's arrival from the shelf
and from the warehouse, and chooses the earlier. Vector code sorts the records into kinds, 64 at a
time, and the branches are spread over the cores. The board keeps two bits for each record and a
minute for each restock. A product that a restock may decide is finished by itself, with a vector
search of its timetable, when it's compared or read.

    stet build bench/main.stet -o tmp/bench && tmp/bench 2000 10000 5 20000 refresh

That's a day at 2,000 branches of 10,000 products, with two weeks of couriers and 5% of records
waiting for a restock. The board is refreshed 288 times, 20,000 branch records and 200 warehouse
records change each time, and the caller reads all 114 million changed labels. End the command with
`update` to time that call. These are medians on a shared AMD EPYC with AVX-512, where runs differ
by a fifth or more:

| 20 million records, four cores | By `refresh` | By `update` |
|-|-:|-:|
| The whole day | 2.5 s | 0.8 s |
| The 288 calls | 1.8 s | 0.25 s |
| Reading the labels | 0.5 s | 0.5 s |
| A typical call | 5.7 ms | 0.8 ms |
| The whole day on one core | 4.9 s | 0.9 s |
| Peak memory, of which the caller's chain is 328 MB | 360 MB | 358 MB |

A refresh takes little longer than reading the chain from memory does. Each changed record is
handled by itself, so with one change for every two records, a refresh is about ten times slower,
and an update is slower still. Every update also rewrites a byte for each warehouse record, which
takes about 3 ms if there are 20 million of them. The board takes about 1.5 bytes a record here,
including 4 KB of timetables a branch.

A quote reads only its branch, that branch's warehouse and the basket's records, so the chain's size
doesn't matter, and nor do the quantities. Its work grows with the basket's products times the runs,
and with the shelf's runs times the warehouse's. A clinic's 500 lines of billions of units, with two
weeks of hourly runs on both routes, take 4 to 7 ms (`sh test/clinic.sh`).

A reservation reads only those same records, hours and runs. The clinic's 1,000 changes take about
0.005 ms, in a small chain or a whole one. Finding a parcel's run adds about 0.01 ms if its route
has a year of runs, one every 15 minutes.

## What's proved, and what's tested
`stet prove --thorough` checks the proofs, and `stet test --thorough --scripts` runs the tests.

These are proved of `board.promise` and `promise_for`, for every chain, and after any series of
refreshes and updates:
- A promise can be kept. It's the arrival of a real run, which is cooled if the product must stay
  cold, and which collects while the site is open. An order at any minute up to `order_by` has an
  unreserved unit, and enough open minutes to pack it. A restock that's late isn't counted.
- It's the best that can be kept. The earliest arrival wins, then the latest expiry, and then the
  shelf. There's none only if no run can take the order, or the lists are uneven.
- Nothing is promised from uneven lists.
- Ordering later never gives an earlier arrival from the same data.
- A promise stays the same through `order_by`, from the same data. After that the arrival is later,
  or there's none.
- The board gives exactly the promises of the plain version, `promise_for`.

These are proved of `quote_for`, for every chain and basket:
- A quote can be kept. Its parcels hold exactly the basket, none is empty, and there are two only if
  the customer accepts. Each goes on a real run of its site, which is cooled if anything in it must
  stay cold. An order at any minute up to `order_by` has the unreserved units, and the open minutes
  to pack them.
- No allowed delivery arrives sooner, or wins a tie by the rules under "A basket", however it
  divides the basket. "No delivery" means that there's none.
- The shortfalls are exact. Each product that the basket has too much of is listed once, in order.
  Its `most` could be delivered by itself, unless it's 0, and no more could.
- A basket of one unit gets that product's promise: its arrival, expiry and source, or none.
- From the same data, a quote stays the same through `order_by`, and ordering later or ordering more
  never gives an earlier arrival.
- It always finishes, and never panics. It fails just when the input is bad, as uneven lists are,
  and names the first fault.

These are proved of `reservation_for`, for every chain, quote and minute:
- It reserves exactly the quote's units. There's one change for each product of each parcel, in
  order. Once they're made to the given chain, the reserved counts at the given branch and its
  warehouse are higher by their parcels' quantities, and everything else is as it was.
- A basket is reserved whole or not at all. It returns all of those changes, or fails.
- It never reserves more than the given chain has free. A changed record's reserved units are all on
  hand, or in a restock that's due between the payment and the run's cutoff.
- It's accepted only if the given chain can still send every parcel as quoted. Each one's run is on
  its route, is cooled if anything in it must stay cold, and collects while the site is open. An
  order at the minute of payment has the unreserved units, and the open minutes to pack them.
- A quote is accepted through `order_by` if the chain hasn't changed, unless a reserved count would
  overflow.
- It always finishes, and never panics. It fails just for the faults in the table of refusals, and
  names the first.

These are proved of the other calls:
- A refresh or an update reports exactly the labels that are new, or have another arrival or expiry.
  A loop over them gets each one once, in order of branch and then product, and then ends. `count()`
  is how many it would still get.
- A website that stores each reported label has the board's own arrival and expiry for every product
  at every branch that the board covers, after every refresh and update. It has to start with the
  board's first refresh, and store all of a call's labels before the next call.
- An update gives the same promises and labels as making its changes to the chain and refreshing, at
  the later of its given minute and the board's own.
- An update never moves a board back in time, and leaves no promise that had expired by either of
  those minutes.
- A refresh succeeds just when the chain's lists fit together, and an update just when the board has
  all its records. A failure names a real fault, and leaves the board as it was.
- Old restock times don't pile up in a board. For each site, it keeps at most twice as many as there
  are products, with the products rounded up to a multiple of 64.
- `Hours` has the same open minutes and collection times as the openings that it's given.
- `minute_of` rounds up, and `moment_of` is exact.

The proofs stop here:
- They're about the data and the time that you pass. They can't tell that your stock counts are
  right, that products, branches and warehouses keep their positions, or that you take down a
  promise when it expires.
- They take each order by itself. Several customers can be promised or quoted the same last unit,
  and can all reserve it unless each payment's changes are in your chain before the next payment.
- A reservation doesn't prove that the quote is unaltered, is for this branch, or is paid for once.
  It goes by the minute of payment, however much later you call it.
- They go by the definitions in core/rules.stet, core/basket_rules.stet and
  core/reservation_rules.stet, and by those of open time in core/hours.stet, a record and even lists
  in core/chain.stet, and a label in core/board.stet. Read those to see that they're the rules that
  you mean. proved.stet states each numbered rule of NOTES.md as a law.
- They trust the compiler and its standard library, and assume that memory doesn't run out, that
  nothing stops a call partway, and that work on several cores has a plain loop's result.
- Refreshing, updating, and reading a promise or the next label are proved to finish and not to
  panic. The proof against panics leaves out `count()`, and `Network.new`, which is one step of each
  refresh and update. Those panic if a count of labels or warehouse records overflows, which takes
  more of them than any memory holds.

These are checked at run time, and panic:
- `board.promise` needs a branch and a product that the board `covers`, and `promise_for` needs a
  chain that has their records.
- An opening has to close after it opens, and a run can't arrive before its cutoff.

These are only tested:
- The machine code, as it's optimized with and without AVX-512, gives the plain version's promises
  and labels on all 20 million records of the benchmark, at the end of a morning's changes.
- A clinic's 500 lines are quoted within a quarter of a second, and reserved within 5 ms, in a small
  chain and a whole one.
- The examples above print what's shown (`sh test/readme.sh`), and the payment's passes on just the
  labels that have changed.
- Withdrawing a product or a branch in the way above takes down its labels, and refuses its open
  quotes.

The tests also compare the promises with a model that follows an order minute by minute, which is a
second opinion on the definitions. Quotes have such a model too, which tries every division of a
small basket, and so do payments, both when customers pay in turn and when the chain has changed
since the quote. Speed and memory are otherwise only measured, and the wording of a failure is only
tested, for some of the failures.

NOTES.md has the rules that must always hold, and a few smaller ones that aren't given here.
