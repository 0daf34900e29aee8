// The rules of NOTES.md as laws, in their order there, and then the helpers that the laws use. This
// file is only here for its proofs, and the package's users can't import it.
//
// A law about a board holds whatever refreshes and updates have led to it. A law about a quote
// requires `is_best`, which `quote_for` claims of each answer. One about a payment requires what
// `reservation_for` claims when it succeeds.

part core/proofs/laws

import ./core/basket { Answer, Item, Line, Parcel, Quote }
import ./core/basket_rules {
  Order, are_listed, beats, can_be_sent, can_send, delivers, has_more_from_shelf, has_sites,
  has_the_same_from_shelf, holds_at_least, is_best, parcel_from, timing, units_from, units_held,
  units_in, wanted,
}
import ./core/board { Board, differs_only_in_stock }
import ./core/chain { Chain, Place, Promise, Run, Source, Stock, StockChange, has_record }
import ./core/changed_labels { Changes }
import ./core/minutes { Minute }
import ./core/plain
import ./core/quotes { a_parcel_can_be_ordered_sooner }
import ./core/reservation_rules { Payment, is_raised }
import ./core/rules {
  can_be_kept, can_take, changed_by, is_as_good, is_right, names_a_record, site_and_runs,
}

// ---- Rule 1: nothing cold goes uncooled.

pub proof fn a_cold_product_has_a_cooled_courier(board: Board, branch: Size, product: Size) {
  require board.covers(branch, product), board.chain.must_stay_cold[product]
  claim if board.promise(branch, product) is some(promise) {
    (_, runs) = site_and_runs(board.chain, branch, promise.source)
    any run in runs {
      run.is_cooled and run.arrival == promise.arrival and promise.order_by <= run.cutoff
    }
  }
}

pub proof fn a_quote_spoils_nothing(quote: Quote, order: Order, parcel: Parcel, item: Item) {
  require is_best(:quote(quote), order), quote.parcels.has(parcel), parcel.items.has(item)
  claim parcel.run.is_cooled or not order.chain.must_stay_cold[item.product]
}

pub proof fn a_paid_parcel_spoils_nothing(payment: Payment, parcel: Parcel) {
  require payment.can_be_accepted(), payment.quote.parcels.has(parcel)
  claim every item in parcel.items {
    parcel.run.is_cooled or not payment.chain.must_stay_cold[item.product]
  }
}

// ---- Rule 2: reserved stock never counts as available.

// A promise that needs the restock also expires by the time that it's due.
pub proof fn reserved_stock_is_never_promised(board: Board, branch: Size, product: Size) {
  require board.covers(branch, product)
  claim if board.promise(branch, product) is some(promise) {
    stock = site_and_runs(board.chain, branch, promise.source).0.stock[product]
    stock.reserved < stock.on_hand
      or (stock.reserved < stock.on_hand + stock.incoming
        and board.now() <= promise.order_by <= stock.restock_at)
  }
}

pub proof fn a_quote_takes_nothing_reserved(
  quote: Quote,
  order: Order,
  parcel: Parcel,
  item: Item,
) {
  require is_best(:quote(quote), order), quote.parcels.has(parcel), parcel.items.has(item)
  claim site_and_runs(order.chain, order.branch, parcel.source).0.stock.get(item.product)
      is some(stock)
    and (item.quantity + stock.reserved <= stock.on_hand
      or (item.quantity + stock.reserved <= stock.on_hand + stock.incoming
        and order.now <= quote.order_by <= stock.restock_at <= parcel.run.cutoff))
}

// This is from the side of whoever paid first. No unit is promised to two customers, and a restock
// that has to make up the count is still to come, before the parcel leaves.
pub proof fn no_unit_is_reserved_twice(payment: Payment, changes: [StockChange]) {
  require payment.can_be_accepted(), payment.reserves(changes, payment.quote.parcels)
  claim every change in changes {
    stock = change.stock
    stock.reserved <= stock.on_hand
      or (stock.reserved <= stock.on_hand + stock.incoming and any parcel in payment.quote.parcels {
        payment.sends_from(change.place, parcel.source)
          and payment.paid_at <= stock.restock_at <= parcel.run.cutoff
      })
  }
}

// ---- Rule 3: an answer holds through its expiry, and ordering later or more is never sooner.

pub proof fn a_promise_holds_until_it_expires(
  first: Board,
  later: Board,
  branch: Size,
  product: Size,
) {
  require first.chain == later.chain, first.now() <= later.now(), first.covers(branch, product)
  claim if first.promise(branch, product) is some(promise) {
    if later.now() <= promise.order_by {
      later.promise(branch, product) == promise
    } else {
      if later.promise(branch, product) is some(second) { second.arrival > promise.arrival }
    }
  }

  plain.a_promise_holds_until_it_expires(first.chain, branch, product, first.now(), later.now())
}

pub proof fn ordering_later_is_never_sooner(
  first: Board,
  later: Board,
  branch: Size,
  product: Size,
) {
  require first.chain == later.chain, first.now() <= later.now(), first.covers(branch, product)
  claim if later.promise(branch, product) is some(second) {
    first.promise(branch, product) is some(promise) and promise.arrival <= second.arrival
  }

  plain.ordering_later_is_never_sooner(first.chain, branch, product, first.now(), later.now())
}

// With `later` the same as now, this also says that `is_best` leaves no quote open.
pub proof fn a_quote_holds_until_it_expires(
  quote: Quote,
  second: Answer,
  order: Order,
  later: Minute,
) {
  require is_best(:quote(quote), order), is_best(second, Order { ..order, now: later })
  require order.now <= later <= quote.order_by
  claim second == :quote(quote)

  if second is :quote(other) {
    a_quote_can_be_ordered_sooner(other, Order { ..order, now: later }, order)
    only_one_quote_is_best(quote, other, order)
  }
}

pub proof fn ordering_later_or_more_is_never_sooner(
  first: Answer,
  second: Answer,
  order: Order,
  later: Minute,
  more: List<Line>,
) {
  require is_best(first, order), is_best(second, Order { ..order, now: later, lines: more })
  require order.now <= later,
    every product: Size { wanted(order.lines, product) <= wanted(more, product) }
  claim if second is :quote(b) { first is :quote(a) and a.arrival <= b.arrival }

  if second is :quote(b) {
    a_quote_can_be_ordered_sooner(b, Order { ..order, now: later, lines: more }, order)
  }
}

// ---- Rule 4: the promise is the earliest that can be kept.

// No promise but the board's is right, so `is_right` leaves nothing open. `Board.promise` itself
// claims to match the plain version.
pub proof fn the_promise_is_the_best_that_can_be_kept(
  board: Board,
  branch: Size,
  product: Size,
  other: Promise?,
) {
  require board.covers(branch, product)
  claim is_right(other, board.chain, branch, product, board.now())
    == (other == board.promise(branch, product))
}

// ---- Rule 5: the quote is the best delivery that can be kept.

// `is_best` itself says that the parcels hold exactly the basket and can be sent, that no allowed
// delivery beats them, and that "no delivery" means that there's none.
pub proof fn each_parcel_comes_as_quoted(quote: Quote, order: Order, parcel: Parcel) {
  require is_best(:quote(quote), order), quote.parcels.has(parcel)
  claim parcel.run.arrival <= quote.arrival
}

// The chain that gave a quote refuses it in time only if a count would overflow.
pub proof fn a_quote_can_be_paid_for(quote: Quote, order: Order, paid_at: Minute) {
  require order.is_good(), is_best(:quote(quote), order), paid_at <= quote.order_by

  spec payment = Payment { chain: order.chain, branch: order.branch, quote, paid_at }

  claim payment.can_be_accepted() == every parcel in quote.parcels {
    every item in parcel.items { payment.can_count(parcel, item) }
  }

  prove every parcel in quote.parcels {
    can_send(parcel, order.chain, order.branch, quote.order_by)
  }
}

pub proof fn one_unit_gets_its_promise(answer: Answer, order: Order, product: Size) {
  require order.is_good(), order.lines == [Line { product, quantity: 1 }], is_best(answer, order)

  spec promise = plain.promise_for(order.chain, order.branch, product, order.now)

  claim match answer {
    :quote(Quote { arrival, order_by, parcels }) => parcels is [only]
      and promise == Promise { arrival, order_by, source: only.source }
    :no_delivery(_) => promise is none
  }

  if answer is :quote(quote) {
    a_delivery_of_one_unit_can_be_promised(quote, order, product)
  }

  if promise is some(made) { no_promise_beats_the_answer(made, answer, order, product) }
  if answer is :quote(quote) and promise is some(made) {
    prove is_as_good(made, quote.arrival, quote.order_by, quote.parcels[0].source)
  }
}

// ---- Rule 6: just the new and changed labels are reported, which keeps a website up to date.

// In a caller's loop, each label that's new or has another arrival or expiry comes once, in order,
// and no other does.
pub fn labels_of_refresh(edit board: Board, chain: Chain, now: Minute) -> List<(Size, Size)> {
  claim if succeeds { is_in_order(result) }
  claim if succeeds {
    every branch: Size {
      every product: Size {
        result.has((branch, product)) == board.has_new_label(old board, branch, product)
      }
    }
  }

  labels_in(board.refresh(chain, now))
}

// This is in the promises' own terms. `refresh` and `update` both claim `differs_by`.
pub proof fn an_unchanged_label_is_never_reported(
  before: Board,
  board: Board,
  reported: Changes,
  branch: Size,
  product: Size,
) {
  require board.differs_by(before, reported)
  require before.covers(branch, product), board.covers(branch, product)

  spec (was, promise) = (before.promise(branch, product), board.promise(branch, product))

  claim if promise?.arrival == was?.arrival and promise?.order_by == was?.order_by {
    not reported.has(branch, product)
  }
}

// An empty website is up to date with a new board, and the next two laws keep it so, even when a
// call fails.
pub fn start_a_website() -> (Website, Board) {
  claim is_up_to_date(result.0, result.1)

  (Website(), Board())
}

pub fn refresh_a_website(edit website: Website, edit board: Board, chain: Chain, now: Minute) {
  proved require is_up_to_date(website, board)
  claim is_up_to_date(website, board)

  labels = labels_in(board.refresh(chain, now))
  store(edit website, board, labels)
}

pub fn update_a_website(
  edit website: Website,
  edit board: Board,
  changes: [StockChange],
  now: Minute,
) {
  proved require is_up_to_date(website, board)
  claim is_up_to_date(website, board)

  labels = labels_in(board.update(changes, now))
  store(edit website, board, labels)
}

// ---- Rule 7: an update is as good as a refresh, and never goes back in time.

// The two boards end with the same promises, and report the same labels. The refresh is given its
// minute as `later`, since only a claim can read a board's own.
pub fn update_one_and_refresh_another(
  board: Board,
  changes: [StockChange],
  changed: Chain,
  now: Minute,
  later: Minute,
) -> (Board, Changes, Board, Changes) {
  proved require changed == changed_by(board.chain, changes), later == max(now, board.now())
  claim succeeds == every change in changes { names_a_record(change, board.chain) }
  claim if succeeds {
    (updated, by_update, refreshed, by_refresh) = result
    every branch: Size {
      every product: Size {
        updated.covers(branch, product) == refreshed.covers(branch, product)
          and by_update.has(branch, product) == by_refresh.has(branch, product)
          and if updated.covers(branch, product) {
            updated.promise(branch, product) == refreshed.promise(branch, product)
          }
      }
    }
  }

  var updated = copy board, refreshed = copy board
  by_update = updated.update(changes, now)
  by_refresh = refreshed.refresh(changed, later)
  (updated, by_update, refreshed, by_refresh)
}

// Whatever minute an update is given, it leaves no promise that had expired by then, or by the
// board's own minute.
pub fn update_at_any_minute(edit board: Board, changes: [StockChange], now: Minute) {
  claim board.now() >= (old board).now()
  claim every branch: Size {
    every product: Size {
      if succeeds
          and board.covers(branch, product)
          and board.promise(branch, product) is some(promise) {
        promise.order_by >= now and promise.order_by >= (old board).now()
      }
    }
  }

  _ = board.update(changes, now)
}

// ---- Rule 8: a reservation takes all of the quote's units, and nothing else.

// This is about any record of the chain, once the changes are made. A refusal has no changes.
pub proof fn just_the_quotes_units_are_reserved(
  payment: Payment,
  changes: [StockChange],
  place: Place,
  product: Size,
) {
  require payment.can_be_accepted(), payment.reserves(changes, payment.quote.parcels)

  spec after = changed_by(payment.chain, changes)

  claim every change in changes { names_a_record(change, payment.chain) }
  claim differs_only_in_stock(after, payment.chain)
  claim if record_at(payment.chain, place, product) is some(was) {
    record_at(after, place, product) is some(stock)
      and is_raised(stock, was, units_sent(payment, place, product))
  }

  each_change_is_an_items(payment, changes, payment.quote.parcels)
  a_record_has_one_of_its_changes(payment.chain, changes, place, product)
}

// ---- Rule 9: a payment is accepted only if every parcel can still be sent.

// A courier will come for each parcel while its site is open, no sooner than it can be packed.
pub proof fn a_paid_parcel_has_a_courier(payment: Payment, parcel: Parcel) {
  require payment.can_be_accepted(), payment.quote.parcels.has(parcel)

  spec site = site_and_runs(payment.chain, payment.branch, parcel.source).0

  claim site_and_runs(payment.chain, payment.branch, parcel.source).1.has(parcel.run)
  claim site.hours.openings.any(each => each.opens <= parcel.run.cutoff <= each.closes)
  claim payment.paid_at + site.packing_minutes <= parcel.run.cutoff
}

// ---- Rule 10: nothing comes from uneven lists.

// This is in the lists' own sizes. `promise_for` claims `is_right`, and the other two calls succeed
// only if their input is good. A board only ever holds a chain whose lists fit together.
pub proof fn nothing_comes_from_uneven_lists(
  order: Order,
  product: Size,
  promise: Promise,
  quote: Quote,
) {
  require has_sites(order.chain, order.branch)
  require any source: Source {
    site_and_runs(order.chain, order.branch, source).0.stock.size != order.chain.must_stay_cold.size
  }

  claim not is_right(promise, order.chain, order.branch, product, order.now)
  claim not order.is_good()
  claim not Payment {
    chain: order.chain,
    branch: order.branch,
    quote,
    paid_at: order.now,
  }.can_be_accepted()
}

// ---- The website and the loop that rule 6 is stated with.

// A website's own copy of each label's arrival and expiry.
pub type Website = Map<(Size, Size), (Minute?, Minute?)>

spec fn is_up_to_date(website: Website, board: Board) -> Bool {
  every branch: Size {
    every product: Size {
      if board.covers(branch, product) { has_the_promise(website, board, branch, product) }
    }
  }
}

spec fn has_the_promise(website: Website, board: Board, branch: Size, product: Size) -> Bool {
  require board.covers(branch, product)

  promise = board.promise(branch, product)
  website.get((branch, product)) == (promise?.arrival, promise?.order_by)
}

fn store(edit website: Website, board: Board, labels: [(Size, Size)]) {
  proved require every label in labels { board.covers(label.0, label.1) }
  claim every label in labels { has_the_promise(website, board, label.0, label.1) }
  claim every label: (Size, Size) {
    labels.has(label) or website.get(label) == (old website).get(label)
  }

  for (branch, product) in labels {
    promise = board.promise(branch, product)
    website[(branch, product)] = (promise?.arrival, promise?.order_by)
  }
}

spec fn is_in_order(labels: [(Size, Size)]) -> Bool {
  every j in 0..labels.size {
    every i in 0..j { labels[i] < labels[j] }
  }
}

fn labels_in(take reported: Changes) -> List<(Size, Size)> {
  claim terminates
  claim is_in_order(result) and result.size == reported.left()
  claim every branch: Size {
    every product: Size {
      result.has((branch, product)) == reported.has(branch, product)
    }
  }

  var labels = List<(Size, Size)>()
  for label in take reported {
    invariant labels.size + _rest.left() == (old reported).left()
    invariant every branch: Size {
      every product: Size {
        (old reported).has(branch, product)
            == (labels.has((branch, product)) or _rest.has(branch, product))
          and if _rest.has(branch, product) {
            every given in labels { given < (branch, product) }
          }
      }
    }

    decreases _rest.left()

    labels.push(label)
  }

  labels
}

// ---- The terms that rule 8 is stated in.

spec fn record_at(chain: Chain, place: Place, product: Size) -> Stock? {
  match place {
    :branch(at) => (try chain.branches.get(at)).shelf.stock.get(product)
    :warehouse(at) => (try chain.warehouses.get(at)).stock.get(product)
  }
}

spec fn units_sent(payment: Payment, place: Place, product: Size) -> Int {
  if payment.sends_from(place, :shelf) { return units_from(payment.quote, :shelf, product) }
  if payment.sends_from(place, :warehouse) { return units_from(payment.quote, :warehouse, product) }
  0
}
