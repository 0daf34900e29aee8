// One branch's promises. They aren't stored one by one: a product's kind picks its promise from the
// outlook, and only a product that may rest on a restock needs a search.

import ./chain { Branch, Promise, Site, Source }
import ./changes { Group, add_groups }
import ./kinds { Flags, Kind, Outlook, beats }
import ./memory
import ./minutes { Minute, no_time }
import ./network { Network }
import ./supply { Edit, Readiness, Supply, each_lane, free_now, lanes, lanes_below }
import ./route { Offer, no_offer }
import ./timetable { Timetable }

// A row is read together with the network that it was last refreshed with.
pub type Row {
  outlook: Outlook,

  // Where its warehouse's part of the network's kinds begins.
  first_kind: Size,
  shelf: Supply,

  // Some promises that the last step searched for, each at its product's remainder. The caller is
  // about to read them, on one core, when the timetables have left the cache.
  found: [Found; found_slots] = [nothing_found; found_slots],
  routes: Routes,
}

type Found { product: Int, promise: Promise? }

const found_slots = 4
const nothing_found = Found { product: -1, promise: none }

type Routes { warehouse: Size, from_shelf: Timetable, from_warehouse: Timetable }

fn Routes.new(branch: Branch, warehouse: Site) -> Routes {
  Routes {
    warehouse: branch.warehouse,
    from_shelf: Timetable(branch.shelf, branch.shelf_runs),
    from_warehouse: Timetable(warehouse, branch.warehouse_runs),
  }
}

inline fn Routes.are_made_from(self, branch: Branch, warehouse: Site) -> Bool {
  @warehouse == branch.warehouse
    and @from_shelf.is_made_from(branch.shelf, branch.shelf_runs)
    and @from_warehouse.is_made_from(warehouse, branch.warehouse_runs)
}

pub fn Row.new(branch: Branch, warehouse: Site, now: Minute) -> Row {
  routes = Routes(branch, warehouse)
  outlook = Outlook(routes.from_shelf, routes.from_warehouse, now)
  shelf = Supply.of(branch.shelf.stock)
  Row { outlook, first_kind: branch.warehouse * shelf.products, shelf, routes }
}

inline fn Row.kind_of(self, network: Network, product: Size) -> Kind {
  (block, lane) = (@shelf.blocks[product / lanes], product % lanes)
  on_shelf = Int((block.free >> lane) & 1) * kinds.free_on_shelf
    + Int((block.waiting >> lane) & 1) * kinds.waiting
  Int(network.kinds[@first_kind + product]) | on_shelf
}

pub inline fn Row.promise(self, network: Network, product: Size) -> Promise? {
  kind = @kind_of(network, product)
  @outlook.promise(kind, () => {
    found = @found[product % found_slots]
    if found.product == product {
      found.promise
    } else {
      @promise_with_restocks(network, product, kind)
    }
  })
}

// Returns the promise's arrival, or `no_time`.
inline fn Row.label(self, network: Network, product: Size) -> i32 {
  kind = @kind_of(network, product)
  if @outlook.is_settled(kind) { return @outlook.arrival(kind) }
  promise = @promise_with_restocks(network, product, kind) else return no_time
  promise.arrival
}

// Like `label`, and remembers a promise that took a search.
inline fn Row.new_label(edit self, network: Network, product: Size) -> i32 {
  kind = @kind_of(network, product)
  if @outlook.is_settled(kind) { return @outlook.arrival(kind) }
  promise = @promise_with_restocks(network, product, kind)
  @found[product % found_slots] = Found { product, promise }
  if promise is some(made) { made.arrival } else { no_time }
}

simd fn Row.promise_with_restocks(self, network: Network, product: Size, kind: Kind) -> Promise? {
  is_cold = kind & kinds.cold != 0
  var best = @outlook.promise_without_restocks(kind)
  var offer = if best is some(promise) {
    Offer { arrival: promise.arrival, order_by: promise.order_by }
  } else {
    no_offer
  }

  shelf = restock_offer(@routes.from_shelf, @shelf.readiness(product), is_cold, network.now, offer)
  if shelf.arrival != no_time and not beats(offer, shelf) {
    (best, offer) = (promise_of(shelf, :shelf), shelf)
  }

  if network.kinds[@first_kind + product] & kinds.waiting == 0 { return best }
  ready = network.depots[@routes.warehouse].supply.readiness(product)
  warehouse = restock_offer(@routes.from_warehouse, ready, is_cold, network.now, offer)
  if warehouse.arrival != no_time and beats(warehouse, offer) {
    promise_of(warehouse, :warehouse)
  } else {
    best
  }
}

// Most restocks aren't even due until after the `rival` has arrived, and those need no search.
inline fn restock_offer(
  timetable: Timetable,
  ready: Readiness,
  is_cold: Bool,
  now: Minute,
  rival: Offer,
) -> Offer {
  if (ready < now) | (ready > rival.arrival) | (ready == no_time) { return no_offer }

  // A restock that's late no longer counts, so a promise that rests on one expires when it's due.
  Offer { arrival: timetable.offer_from(ready, is_cold).arrival, order_by: ready }
}

inline fn promise_of(offer: Offer, source: Source) -> Promise {
  Promise { arrival: Minute(offer.arrival), order_by: Minute(offer.order_by), source }
}

// Takes a run of rows from one network to the next, and collects the labels that change. Its other
// lists are scratch space, which each row reuses.
pub type Step {
  before: read Network,
  after: read Network,
  groups: List<Group> = [],

  // The products that are worked out one by one, some of them twice, and their old labels.
  suspects: List<Size> = [],
  labels: List<i32> = [],

  // A mask of the changed labels for each block.
  changed: List<u64> = [],
}

pub fn Step.new(before: Network, after: Network) -> Step { Step { before, after } }

pub fn Step.into_groups(take self) -> List<Group> { take @groups }

// The number of products that both networks have.
inline fn Step.shared_products(self) -> Size { min(@before.products, @after.products) }

pub simd fn Row.refresh(edit self, at: Size, branch: Branch, warehouse: Site, edit step: Step) {
  stock = branch.shelf.stock
  @shelf.prefetch()
  @routes.from_shelf.prefetch(branch.shelf, branch.shelf_runs)
  @routes.from_warehouse.prefetch(warehouse, branch.warehouse_runs)
  memory.prefetch_start(stock, 16)
  edits = @shelf.edits_to(stock)
  var routes: Routes? = none
  if not @routes.are_made_from(branch, warehouse) { routes = Routes(branch, warehouse) }
  @advance(at, edits, routes, edit step)
  if stock.size != @shelf.products { @shelf = Supply.of(stock) }
}

pub simd fn Row.update(edit self, at: Size, edits: [Edit], edit step: Step) {
  for change in edits { @prefetch(change.product) }
  for product in step.after.depots[@routes.warehouse].touched { @prefetch(product) }
  @advance(at, edits, none, edit step)
}

// Most labels follow their kind. The others are suspects, which are worked out before and after.
inline fn Row.advance(
  edit self,
  branch: Size,
  edits: [Edit],
  take new_routes: Routes?,
  edit step: Step,
) {
  (before, after) = (step.before, step.after)
  step.changed.clear()
  step.changed.grow_to(after.products.ceil_div(lanes).round_up(lanes), 0)
  @list_touched(edits, new_routes?.warehouse else @routes.warehouse, edit step)

  var outlook: Outlook? = none
  if new_routes is some(routes) {
    outlook = Outlook(routes.from_shelf, routes.from_warehouse, after.now)
  } else if not (before.now <= after.now <= @outlook.lasts_until) {
    outlook = Outlook(@routes.from_shelf, @routes.from_warehouse, after.now)
  }

  if outlook is some(next) { @follow_kinds(next, new_routes is not none, edit step) }
  step.labels.clear()
  for product in step.suspects { step.labels.push(@label(before, product)) }

  for change in edits { @shelf.apply(change) }
  if take new_routes is some(routes) { @routes = routes }
  if outlook is some(next) { @outlook = next }
  @found = [nothing_found; found_slots]
  @first_kind = @routes.warehouse * after.products

  for i, product in step.suspects {
    (at, lane) = (product / lanes, product % lanes)
    differs = @new_label(after, product) != step.labels[i]
    step.changed[at] = (step.changed[at] & ~(u64(1) << lane)) | (u64(differs) << lane)
  }

  // A new product's label is always reported.
  for product in before.products..after.products {
    step.changed[product / lanes] |= u64(1) << (product % lanes)
  }

  add_groups(edit step.groups, branch, step.changed)
}

// Starts the suspects with the products whose own records may differ.
inline fn Row.list_touched(edit self, edits: [Edit], warehouse: Size, edit step: Step) {
  products = step.shared_products()
  step.suspects.clear()
  if warehouse != @routes.warehouse {
    for product in 0..products { step.suspects.push(product) }
    return
  }

  step.suspects.extend(step.after.depots[warehouse].touched)
  for change in edits { step.suspects.push(change.product) }
  @shelf.add_lapsed(step.before.now, step.after.now, edit step.suspects)
  if products < @shelf.products { step.suspects.retain(product => product < products) }
}

// Marks the products whose kind has another arrival in `next`, and suspects those that a restock
// may decide. A restock's own offer only changes with the routes, or when it's touched.
inline fn Row.follow_kinds(self, next: Outlook, has_new_routes: Bool, edit step: Step) {
  moved = next.moved_since(@outlook)
  unsettled = next.unsettled() | @outlook.unsettled()
  doubtful = if has_new_routes { unsettled } else { unsettled & moved }
  if moved | doubtful == 0 { return }

  products = step.shared_products()
  for at in 0..products.ceil_div(lanes) {
    (flags, known) = (@flags_at(step.before, at), lanes_below(products, at * lanes))
    step.changed[at] = flags.of_kinds(moved) & known
    each_lane(flags.of_kinds(doubtful) & known, k => step.suspects.push(at * lanes + k))
  }
}

// Asks for the block that reading this product's promise will need.
pub inline fn Row.prefetch(self, product: Size) { @shelf.blocks.prefetch(product / lanes) }

inline fn Row.flags_at(self, network: Network, at: Size) -> Flags {
  (shelf, depot) = (@shelf.blocks[at], network.depots[@routes.warehouse].supply.blocks[at])
  Flags {
    cold: network.cold[at],
    free_at_warehouse: depot.free,
    free_on_shelf: shelf.free,
    waiting: shelf.waiting | depot.waiting,
  }
}
