part of proved

proof fn a_quote_can_be_ordered_sooner(quote: Quote, order: Order, sooner: Order) {
  require can_be_sent(quote, order), sooner.now <= order.now
  require sooner == Order { ..order, now: sooner.now, lines: sooner.lines }
  claim can_be_sent(quote, sooner)
}

proof fn a_delivery_of_one_unit_can_be_promised(quote: Quote, order: Order, product: Size) {
  require order.is_good(), order.lines == [Line { product, quantity: 1 }], delivers(quote, order)
  claim quote.parcels is [only]
    and can_be_kept(
      Promise { arrival: quote.arrival, order_by: quote.order_by, source: only.source },
      order.chain,
      order.branch,
      product,
      order.now,
    )

  prove every each: Size { units_held(quote, each) == Int(each == product) }
  prove every parcel in quote.parcels { can_send(parcel, order.chain, order.branch, order.now) }
  prove every parcel in quote.parcels { parcel.items.size > 0 and are_listed(parcel.items) }
  prove every parcel in quote.parcels {
    units_held(quote, parcel.items[0].product) >= parcel.items[0].quantity
  }

  prove every parcel in quote.parcels { parcel.items[0] == Item { product, quantity: 1 } }
  prove quote.parcels.size == 1
}

proof fn no_promise_beats_the_answer(
  promise: Promise,
  answer: Answer,
  order: Order,
  product: Size,
) {
  require order.is_good(), order.lines == [Line { product, quantity: 1 }], is_best(answer, order)
  require can_be_kept(promise, order.chain, order.branch, product, order.now)
  claim answer is :quote(Quote { arrival, order_by, parcels })
    and parcels is [only]
    and is_as_good(
      Promise { arrival, order_by, source: only.source },
      promise.arrival,
      promise.order_by,
      promise.source,
    )

  (site, runs) = site_and_runs(order.chain, order.branch, promise.source)
  is_cold = order.chain.must_stay_cold[product]
  if runs.first_where(
    each => each.arrival == promise.arrival
      and can_take(site, site.stock[product], is_cold, each, promise.order_by)
  ) is some(run) {
    parcel = Parcel { source: promise.source, run, items: [Item { product, quantity: 1 }] }
    a_parcel_can_be_ordered_sooner(parcel, order.chain, order.branch, promise.order_by)
    other = Quote { arrival: promise.arrival, order_by: promise.order_by, parcels: [parcel] }
    prove answer is :quote(quote) and not beats(other, quote)
    if answer is :quote(quote) {
      a_delivery_of_one_unit_can_be_promised(quote, order, product)
    }
  }
}

proof fn the_same_units_are_listed_alike(a: [Item], b: [Item]) {
  require are_listed(a), are_listed(b)
  require every product: Size { units_in(a, product) == units_in(b, product) }
  claim a == b

  same_members_sorted(a, b, (x, y) => x.product < y.product)
}

proof fn shelf_units_first_differ_somewhere(a: Quote, b: Quote, product: Size) {
  require not has_more_from_shelf(a, b), not has_more_from_shelf(b, a)
  decreases product
  claim every each in 0..=product { units_from(a, :shelf, each) == units_from(b, :shelf, each) }

  if product > 0 { shelf_units_first_differ_somewhere(a, b, product - 1) }
}

proof fn only_one_quote_is_best(a: Quote, b: Quote, order: Order) {
  require is_best(:quote(a), order), delivers(b, order), not beats(a, b)
  claim a == b

  prove not beats(b, a)
  prove timing(a) == timing(b)
  prove every product: Size {
    units_from(a, :shelf, product) == units_from(b, :shelf, product)
  } by {
    shelf_units_first_differ_somewhere(a, b, product)
  }

  parcels_hold_the_same(a, b, :shelf, order)
  parcels_hold_the_same(a, b, :warehouse, order)

  // If the two had different sites' parcels come first, those parcels together would beat both.
  if a.parcels is [a0, a1] and b.parcels is [b0, b1] {
    first = Quote { ..a, arrival: max(a0.run.arrival, b1.run.arrival), parcels: [a0, b1] }
    second = Quote { ..a, arrival: max(b0.run.arrival, a1.run.arrival), parcels: [b0, a1] }
    prove delivers(first, order) and delivers(second, order)
    prove a.arrival <= first.arrival and a.arrival <= second.arrival
    prove a0.run == b0.run and a1.run == b1.run
  }
}

proof fn parcels_hold_the_same(a: Quote, b: Quote, source: Source, order: Order) {
  require delivers(a, order), delivers(b, order), has_the_same_from_shelf(a, b)
  claim parcel_from(a, source)?.items == parcel_from(b, source)?.items

  if parcel_from(a, source) is some(x) {
    prove can_send(x, order.chain, order.branch, order.now)
    prove units_from(a, source, x.items[0].product) > 0
  }

  if parcel_from(b, source) is some(y) {
    prove can_send(y, order.chain, order.branch, order.now)
    prove units_from(b, source, y.items[0].product) > 0
    if parcel_from(a, source) is some(x) { the_same_units_are_listed_alike(x.items, y.items) }
  }
}

proof fn each_change_is_an_items(payment: Payment, changes: [StockChange], parcels: [Parcel]) {
  require payment.reserves(changes, parcels)
  decreases parcels.size
  claim every change in changes {
    any parcel in parcels {
      any item in parcel.items { payment.reserves_item(change, parcel.source, item) }
    }
  }

  claim every parcel in parcels {
    every item in parcel.items {
      any change in changes { payment.reserves_item(change, parcel.source, item) }
    }
  }

  if parcels.last() is some(last) {
    first = changes.size - last.items.size
    each_change_is_an_items(payment, changes[..first], parcels[..parcels.size - 1])
  }
}

proof fn a_record_has_one_of_its_changes(
  chain: Chain,
  changes: [StockChange],
  place: Place,
  product: Size,
) {
  require every change in changes { names_a_record(change, chain) }
  decreases changes.size

  spec stock = record_at(changed_by(chain, changes), place, product)

  claim differs_only_in_stock(changed_by(chain, changes), chain)
  claim if any change in changes { change.place == place and change.product == product } {
    any change in changes {
      change.place == place and change.product == product and stock == change.stock
    }
  } else {
    stock == record_at(chain, place, product)
  }

  if changes.size > 0 {
    a_record_has_one_of_its_changes(chain, changes[..changes.size - 1], place, product)
  }
}
