// One branch's promises. They aren't stored one by one: a product's kind picks its promise from the
// outlook, and only a product that may rest on a restock needs a search.

part proofs/row

import ./bit_sets { add_lanes, has_product, lanes, lanes_below, set_product }
import ./chain { Branch, Promise, Site, Source, stock_bytes }
import ./changed_labels { Group, add_groups, are_in_order, has_label }
import ./expected {
  ProductState, a_label_moves_with_its_kind, a_settled_kind_decides, kinds_have_their_flags,
  offer_of_restock,
}
import ./kinds { Flags, Kind, Outlook, Prospects, an_outlook_lasts, beats }
import ./memory
import ./minutes { Minute, no_time }
import ./network { Network, kinds_repeat_the_fields }
import ./offers { Offer, label_of, no_offer }
import ./route { Route }
import ./supply { Edit, Readiness, Supply, bits_show_readiness, lapses, ready_after }
import ./timetable { Timetable }

// A row is read together with the network that it was last refreshed with.
pub type Row {
  outlook: Outlook,

  // Where its warehouse's part of the network's kinds begins.
  first_kind: Size,
  shelf: Supply,

  // Some promises that the last step searched for, each at its product's remainder. The caller is
  // about to read them, on one core, when the timetables have left the cache.
  found: [Found; found_slots] = [nothing_found; found_slots],
  routes: Routes,
}

// Whether this is the network that it was last refreshed with, as far as its promises can tell.
pub spec fn Row.fits(self, network: Network) -> Bool {
  @shelf.products == network.products and @goes_with(network) and @remembers_rightly(network)
}

// Whether it has this branch's routes and stock.
pub spec fn Row.matches(self, branch: Branch, warehouse: Site) -> Bool {
  @routes.matches(branch, warehouse) and @shelf.matches(branch.shelf.stock)
}

// The promise that its routes and stock should give.
pub spec fn Row.expected(self, network: Network, product: Int) -> Promise? {
  @routes.promise(@state_of(network, product), network.now)
}

type Found { product: Int, promise: Promise? }

const found_slots = 4
const nothing_found = Found { product: -1, promise: none }

type Routes { warehouse: Size, from_shelf: Timetable, from_warehouse: Timetable }

fn Routes.new(branch: Branch, warehouse: Site) -> Routes {
  claim result.matches(branch, warehouse)

  Routes {
    warehouse: branch.warehouse,
    from_shelf: Timetable(branch.shelf, branch.shelf_runs),
    from_warehouse: Timetable(warehouse, branch.warehouse_runs),
  }
}

inline fn Routes.are_made_from(self, branch: Branch, warehouse: Site) -> Bool {
  claim result == @matches(branch, warehouse)

  @warehouse == branch.warehouse
    and @from_shelf.is_made_from(branch.shelf, branch.shelf_runs)
    and @from_warehouse.is_made_from(warehouse, branch.warehouse_runs)
}

pub fn Row.new(branch: Branch, warehouse: Site, now: Minute) -> Row {
  claim result.matches(branch, warehouse)
  claim every network: Network {
    if network.now == now
        and network.products == branch.shelf.stock.size
        and branch.warehouse < network.depots.size {
      result.fits(network)
    }
  }

  routes = Routes(branch, warehouse)
  outlook = Outlook(routes.from_shelf, routes.from_warehouse, now)
  shelf = Supply.of(branch.shelf.stock)
  Row { outlook, first_kind: branch.warehouse * shelf.products, shelf, routes }
}

inline fn Row.kind_of(self, network: Network, product: Size) -> Kind {
  proved require @can_read(network, product)
  claim result == @state_of(network, product).kind()

  proof bits_show_readiness(@shelf, product)
  proof kinds_repeat_the_fields(network, @routes.warehouse, product)
  (block, lane) = (@shelf.blocks[product / lanes], product % lanes)
  on_shelf = Int((block.free >> lane) & 1) * kinds.free_on_shelf
    + Int((block.waiting >> lane) & 1) * kinds.waiting
  Int(network.kinds[@first_kind + product]) | on_shelf
}

pub inline fn Row.promise(self, network: Network, product: Size) -> Promise? {
  proved require @fits(network) and product < network.products
  claim result == @expected(network, product)

  kind = @kind_of(network, product)
  proof a_settled_kind_decides(
    @state_of(network, product),
    @routes.from_shelf.route,
    @routes.from_warehouse.route,
    network.now,
  )
  @outlook.promise(kind, () => {
    found = @found[product % found_slots]
    if found.product == product {
      found.promise
    } else {
      @promise_with_restocks(network, product, kind)
    }
  })
}

// Returns the promise's arrival and expiry, or `no_offer`. If that took a search, it also returns
// what was found.
inline fn Row.label(self, network: Network, product: Size) -> (Offer, Found?) {
  proved require @can_read(network, product)
  claim result.0 == label_of(@expected(network, product))
  claim result.1 is none or result.1 == Found { product, promise: @expected(network, product) }

  proof a_settled_kind_decides(
    @state_of(network, product),
    @routes.from_shelf.route,
    @routes.from_warehouse.route,
    network.now,
  )
  kind = @kind_of(network, product)
  if @outlook.is_settled(kind) { return (@outlook.label(kind), none) }
  promise = @promise_with_restocks(network, product, kind)
  (label_of(promise), Found { product, promise })
}

simd fn Row.promise_with_restocks(self, network: Network, product: Size, kind: Kind) -> Promise? {
  spec state = @state_of(network, product)

  proved require @can_read(network, product) and kind == state.kind()
  claim result == @expected(network, product)

  proof kinds_have_their_flags(state)
  proof kinds_repeat_the_fields(network, @routes.warehouse, product)
  proof unfold state.promise(@routes.from_shelf.route, @routes.from_warehouse.route, network.now)
  is_cold = kind & kinds.cold != 0
  var best = @outlook.promise_without_restocks(kind)
  var offer = label_of(best)

  shelf = restock_offer(@routes.from_shelf, @shelf.readiness(product), is_cold, network.now, offer)
  if shelf.arrival != no_time and not beats(offer, shelf) {
    (best, offer) = (promise_of(shelf, :shelf), shelf)
  }

  if network.kinds[@first_kind + product] & kinds.waiting == 0 { return best }
  ready = network.depots[@routes.warehouse].supply.readiness(product)
  warehouse = restock_offer(@routes.from_warehouse, ready, is_cold, network.now, offer)
  if warehouse.arrival != no_time and beats(warehouse, offer) {
    promise_of(warehouse, :warehouse)
  } else {
    best
  }
}

// Most restocks aren't even due until after the `rival` has arrived, and those need no search.
inline fn restock_offer(
  timetable: Timetable,
  ready: Readiness,
  is_cold: Bool,
  now: Minute,
  rival: Offer,
) -> Offer {
  spec exact = offer_of_restock(timetable.route, ready, is_cold, now)

  claim if result.arrival == no_time {
    exact == no_offer or exact.arrival > rival.arrival
  } else {
    result == exact
  }

  if (ready < now) | (ready > rival.arrival) | (ready == no_time) { return no_offer }

  // A restock that's late no longer counts, so a promise that rests on one expires when it's due.
  Offer { arrival: timetable.offer_from(ready, is_cold).arrival, order_by: ready }
}

inline fn promise_of(offer: Offer, source: Source) -> Promise {
  Promise { arrival: Minute(offer.arrival), order_by: Minute(offer.order_by), source }
}

// Takes a run of rows from one network to the next, and collects the labels that change. Its other
// lists are scratch space, which each row reuses.
pub type Step {
  pub readonly before: read Network,
  pub readonly after: read Network,
  pub readonly groups: List<Group> = [],

  // The products that are worked out one by one, some of them twice, and their old labels.
  suspects: List<Size> = [],
  labels: List<Offer> = [],

  // A mask of the changed labels for each block.
  changed: List<u64> = [],
}

pub fn Step.new(before: Network, after: Network) -> Step { Step { before, after } }

pub fn Step.into_groups(take self) -> List<Group> { take @groups }

// The number of products that both networks have.
inline fn Step.shared_products(self) -> Size { min(@before.products, @after.products) }

// Whether the label is new, or differs from the one that `was` gave it with `before`.
pub spec fn Row.has_changed(
  self,
  after: Network,
  was: Row,
  before: Network,
  product: Size,
) -> Bool {
  product < after.products
    and (product >= before.products
      or label_of(@expected(after, product)) != label_of(was.expected(before, product)))
}

// Whether the groups add to `earlier` just the labels that changed from `was` to `row`.
pub spec fn Step.reports(self, earlier: [Group], at: Size, row: Row, was: Row) -> Bool {
  (every from: Size {
    if from <= at and are_in_order(earlier, from, at) { are_in_order(@groups, from, at + 1) }
  })
    and every branch: Size {
      every product: Size {
        has_label(@groups, branch, product)
          == (has_label(earlier, branch, product)
            or (branch == at and row.has_changed(@after, was, @before, product)))
      }
    }
}

// Whether it's what these edits make of `before`.
pub spec fn Row.is_after(self, before: Row, edits: [Edit]) -> Bool {
  identical(@routes, before.routes) and @shelf.is_after(before.shelf, edits)
}

pub simd fn Row.refresh(edit self, at: Size, branch: Branch, warehouse: Site, edit step: Step) {
  proved require @fits(step.before) and step.after.follows(step.before)
  proved require branch.warehouse < step.after.depots.size
    and branch.shelf.stock.size == step.after.products
  claim never panics
  claim @fits(step.after) and @matches(branch, warehouse)
  claim step.reports(old step.groups, at, self, old self)

  stock = branch.shelf.stock
  @shelf.prefetch()
  @routes.from_shelf.prefetch(branch.shelf, branch.shelf_runs)
  @routes.from_warehouse.prefetch(warehouse, branch.warehouse_runs)
  memory.prefetch_start(stock, stock_bytes)
  edits = @shelf.edits_to(stock)
  var routes: Routes? = none
  if not @routes.are_made_from(branch, warehouse) { routes = Routes(branch, warehouse) }
  @advance(at, edits, routes, edit step)
  if stock.size != @shelf.products { @shelf = Supply.of(stock) }
}

pub simd fn Row.update(edit self, at: Size, edits: [Edit], edit step: Step) {
  proved require @fits(step.before) and step.after.follows(step.before)
  proved require step.after.products == step.before.products
    and step.after.depots.size == step.before.depots.size
  proved require every change in edits { change.product < step.after.products }
  claim never panics
  claim @fits(step.after) and @is_after(old self, edits)
  claim step.reports(old step.groups, at, self, old self)

  for change in edits { @prefetch(change.product) }
  for product in step.after.depots[@routes.warehouse].touched { @prefetch(product) }
  @advance(at, edits, none, edit step)
}

// Most labels follow their kind. The others are suspects, which are worked out before and after.
inline fn Row.advance(
  edit self,
  branch: Size,
  edits: [Edit],
  take new_routes: Routes?,
  edit step: Step,
) {
  spec routes_after = (old new_routes) else old @routes

  proved require @fits(step.before) and step.after.follows(step.before)
  proved require routes_after.warehouse < step.after.depots.size
  proved require every change in edits { change.product < step.shared_products() }
  claim never panics
  claim identical(@routes, routes_after) and @shelf.is_after(old @shelf, edits)
  claim @goes_with(step.after) and @remembers_rightly(step.after)
  claim step.reports(old step.groups, branch, self, old self)

  (before, after) = (step.before, step.after)
  outlook = @next_outlook(new_routes, before.now, after.now)
  @mark_or_suspect(edits, new_routes, outlook, edit step)
  @note_labels(edit step)
  prove every i, product in step.suspects {
    step.labels[i] == label_of((old self).expected(before, product))
  }

  @apply(edits, new_routes, outlook, after)
  @compare_labels(edit step)

  // Now the suspects' marks are right too.
  prove every product in 0..step.shared_products() {
    has_product(step.changed, product) == @has_changed(after, old self, before, product)
  }

  step.mark_new_products()
  prove every product: Size {
    has_product(step.changed, product) == @has_changed(after, old self, before, product)
  }

  add_groups(edit step.groups, branch, step.changed)
}

// Returns the outlook for `now`, or none if the one that it had `then` still holds.
inline fn Row.next_outlook(self, new_routes: Routes?, then: Minute, now: Minute) -> Outlook? {
  proved require @outlook.prospects == @routes.prospects(then)
  claim @leads_to(result, new_routes, now)

  if new_routes is some(routes) {
    return Outlook(routes.from_shelf, routes.from_warehouse, now)
  }

  if not (then <= now <= @outlook.lasts_until) {
    return Outlook(@routes.from_shelf, @routes.from_warehouse, now)
  }

  proof an_outlook_lasts(
    @outlook, @routes.from_shelf.route, @routes.from_warehouse.route, then, now,
  )
  none
}

// Lists the suspects, and gives every other product its final mark.
inline fn Row.mark_or_suspect(
  edit self,
  edits: [Edit],
  new_routes: Routes?,
  outlook: Outlook?,
  edit step: Step,
) {
  spec routes_after = new_routes else old @routes

  proved require @fits(step.before) and step.after.follows(step.before)
  proved require routes_after.warehouse < step.after.depots.size
  proved require every change in edits { change.product < step.shared_products() }
  proved require @leads_to(outlook, new_routes, step.after.now)
  claim @fits(step.before) and @shelf.is_after(old @shelf, [])
  claim step.are_suspects_shared() and step.marks_only_below(step.shared_products())
  claim every product in 0..step.shared_products() {
    step.suspects.has(product)
      or has_product(step.changed, product)
        == (old self).will_change(edits, routes_after, step.before, step.after, product)
  } by {
    kind_decides_change(
      (old self).state_of(step.before, product),
      old @routes,
      routes_after,
      new_routes is not none,
      step.before.now,
      step.after.now,
    )
  }

  step.changed.clear()
  step.changed.grow_to(step.after.products.ceil_div(lanes).round_up(lanes), 0)
  @list_touched(edits, new_routes?.warehouse else @routes.warehouse, edit step)
  prove step.marks_only_below(0)
  if outlook is some(next) { @follow_kinds(next, new_routes is not none, edit step) }
}

// Makes a step's changes to the row itself, after which it's read with the network `after`.
inline fn Row.apply(
  edit self,
  edits: [Edit],
  take new_routes: Routes?,
  outlook: Outlook?,
  after: Network,
) {
  proved require every change in edits { change.product < @shelf.products }

  @shelf.apply_all(edits)
  if take new_routes is some(routes) { @routes = routes }
  if outlook is some(next) { @outlook = next }
  @found = [nothing_found; found_slots]
  @first_kind = @routes.warehouse * after.products
}

// Notes each suspect's label, before the row changes.
inline fn Row.note_labels(self, edit step: Step) {
  proved require @fits(step.before) and step.are_suspects_shared()
  claim step.labels.size == step.suspects.size
  claim every i, product in step.suspects {
    step.labels[i] == label_of(@expected(step.before, product))
  }

  step.labels.clear()
  for product in step.suspects { step.labels.push(@label(step.before, product).0) }
}

// Marks each suspect if its label differs from the one that was noted, and otherwise unmarks it.
inline fn Row.compare_labels(edit self, edit step: Step) {
  proved require @goes_with(step.after)
    and @remembers_rightly(step.after)
    and @shelf.products == step.before.products
  proved require step.are_suspects_shared() and step.labels.size == step.suspects.size
  proved require step.marks_only_below(step.shared_products())
  claim @remembers_rightly(step.after) and step.marks_only_below(step.shared_products())
  claim @has_compared(step, old step.changed, step.suspects.size)

  for i, product in step.suspects {
    // A suspect that's listed twice has the same old label both times, so it gets the same mark.
    invariant @has_compared(step, old step.changed, i)

    (label, searched) = @label(step.after, product)
    if searched is some(found) { @found[product % found_slots] = found }
    set_product(edit step.changed, product, label != step.labels[i])
  }
}

// A new product's label is always reported.
inline fn Step.mark_new_products(edit self) {
  proved require @changed.size * lanes >= @after.products
  claim @changed.size == old @changed.size
  claim every product: Size {
    has_product(@changed, product)
      == (has_product(old @changed, product) or @before.products <= product < @after.products)
  }

  for new in @before.products..@after.products { set_product(edit @changed, new, true) }
}

// Starts the suspects with the products whose own records may differ.
inline fn Row.list_touched(edit self, edits: [Edit], warehouse: Size, edit step: Step) {
  proved require @fits(step.before)
    and step.after.follows(step.before)
    and warehouse < step.after.depots.size
  proved require every change in edits { change.product < step.shared_products() }
  claim @fits(step.before) and @shelf.is_after(old @shelf, []) and step.are_suspects_shared()
  claim every product in 0..step.shared_products() {
    step.suspects.has(product)
      or (old self).is_untouched(edits, warehouse, step.before, step.after, product)
  }

  products = step.shared_products()
  step.suspects.clear()
  if warehouse != @routes.warehouse {
    for product in 0..products { step.suspects.push(product) }
    return
  }

  step.suspects.extend(step.after.depots[warehouse].touched)
  for at, change in edits {
    invariant every i in 0..at { step.suspects.has(edits[i].product) }

    step.suspects.push(change.product)
  }

  @shelf.add_lapsed(step.before.now, step.after.now, edit step.suspects)
  if products < @shelf.products { step.suspects.retain(product => product < products) }
}

// Marks the products whose kind has another label in `next`, and suspects those that a restock
// may decide. A restock's own offer only changes with the routes, or when it's touched.
inline fn Row.follow_kinds(self, next: Outlook, has_new_routes: Bool, edit step: Step) {
  proved require @fits(step.before) and step.are_suspects_shared() and step.marks_only_below(0)
  claim step.are_suspects_shared() and step.marks_only_below(step.shared_products())
  claim every product in old step.suspects { step.suspects.has(product) }
  claim every product in 0..step.shared_products() {
    kind = @state_of(step.before, product).kind()
    has_product(step.changed, product)
        == (next.prospects.label(kind) != @outlook.prospects.label(kind))
      and if is_doubtful(kind, @outlook.prospects, next.prospects, has_new_routes) {
        step.suspects.has(product)
      }
  }

  moved = next.moved_since(@outlook)
  unsettled = next.unsettled() | @outlook.unsettled()
  doubtful = if has_new_routes { unsettled } else { unsettled & moved }
  prove every kind in 0..16 {
    has_bit(doubtful, kind) == is_doubtful(kind, @outlook.prospects, next.prospects, has_new_routes)
  }

  if moved | doubtful == 0 { return }

  products = step.shared_products()
  for at in 0..products.ceil_div(lanes) {
    invariant step.are_suspects_shared() and step.marks_only_below(min(products, at * lanes))
    invariant every product in old step.suspects { step.suspects.has(product) }
    invariant every product in 0..min(products, at * lanes) {
      kind = @state_of(step.before, product).kind()
      has_product(step.changed, product) == has_bit(moved, kind)
        and if has_bit(doubtful, kind) { step.suspects.has(product) }
    }

    (flags, known) = (@flags_at(step.before, at), lanes_below(products, at * lanes))
    step.changed[at] = flags.of_kinds(moved) & known
    add_lanes(edit step.suspects, at * lanes, flags.of_kinds(doubtful) & known)
  }
}

// Asks for the block that reading this product's promise will need.
pub inline fn Row.prefetch(self, product: Size) { @shelf.blocks.prefetch(product / lanes) }

inline fn Row.flags_at(self, network: Network, at: Size) -> Flags {
  proved require @fits(network) and at * lanes < network.products
  claim every product in at * lanes..min((at + 1) * lanes, network.products) {
    result.kind_at(product - at * lanes) == @state_of(network, product).kind()
  } by {
    bits_show_readiness(@shelf, product)
    bits_show_readiness(network.depots[@routes.warehouse].supply, product)
  }

  (shelf, depot) = (@shelf.blocks[at], network.depots[@routes.warehouse].supply.blocks[at])
  Flags {
    cold: network.cold[at],
    free_at_warehouse: depot.free,
    free_on_shelf: shelf.free,
    waiting: shelf.waiting | depot.waiting,
  }
}
