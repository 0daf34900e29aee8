// One branch's promises. They aren't stored one by one: a product's kind picks its promise from the
// outlook, and only a product that may rest on a restock needs a search.

import ./chain { Branch, Promise, Site, Source }
import ./changes { Group }
import ./kinds { Flags, Kind, Outlook, beats }
import ./minutes { Minute, no_time }
import ./network { Network }
import ./supply { Edit, Readiness, Supply, each_lane, free_now, lanes, lanes_below }
import ./timetable { Offer, Timetable, no_offer }

// A row is read together with the network that it was last refreshed with.
pub type Row {
  outlook: Outlook,

  // Where its warehouse's part of the network's kinds begins.
  first_kind: Size,
  shelf: Supply,
  routes: Routes,
}

type Routes { warehouse: Size, from_shelf: Timetable, from_warehouse: Timetable }

fn Routes.new(branch: Branch, warehouse: Site) -> Routes {
  Routes {
    warehouse: branch.warehouse,
    from_shelf: Timetable(branch.shelf, branch.shelf_runs),
    from_warehouse: Timetable(warehouse, branch.warehouse_runs),
  }
}

inline fn Routes.are_made_from(self, branch: Branch, warehouse: Site) -> Bool {
  @warehouse == branch.warehouse
    and @from_shelf.is_made_from(branch.shelf, branch.shelf_runs)
    and @from_warehouse.is_made_from(warehouse, branch.warehouse_runs)
}

pub fn Row.new(branch: Branch, warehouse: Site, now: Minute) -> Row {
  routes = Routes(branch, warehouse)
  outlook = Outlook(routes.from_shelf, routes.from_warehouse, now)
  shelf = Supply.of(branch.shelf.stock)
  Row { outlook, first_kind: branch.warehouse * shelf.products, shelf, routes }
}

inline fn Row.kind_of(self, network: Network, product: Size) -> Kind {
  (block, lane) = (@shelf.blocks[product / lanes], product % lanes)
  on_shelf = Int((block.free >> lane) & 1) * kinds.free_on_shelf
    + Int((block.waiting >> lane) & 1) * kinds.waiting
  Int(network.kinds[@first_kind + product]) | on_shelf
}

pub inline fn Row.promise(self, network: Network, product: Size) -> Promise? {
  kind = @kind_of(network, product)
  @outlook.promise(kind, () => @promise_with_restocks(network, product, kind))
}

inline fn Row.label(self, network: Network, product: Size) -> i32 {
  kind = @kind_of(network, product)
  if @outlook.is_settled(kind) { return @outlook.arrival(kind) }
  promise = @promise_with_restocks(network, product, kind) else return no_time
  promise.arrival
}

simd fn Row.promise_with_restocks(self, network: Network, product: Size, kind: Kind) -> Promise? {
  is_cold = kind & kinds.cold != 0
  var best = @outlook.promise_without_restocks(kind)
  var offer = if best is some(promise) {
    Offer { arrival: promise.arrival, order_by: promise.order_by }
  } else {
    no_offer
  }

  shelf = restock_offer(@routes.from_shelf, @shelf.readiness(product), is_cold, network.now, offer)
  if shelf.arrival != no_time and not beats(offer, shelf) {
    (best, offer) = (promise_of(shelf, :shelf), shelf)
  }

  if network.kinds[@first_kind + product] & kinds.waiting == 0 { return best }
  ready = network.depots[@routes.warehouse].supply.readiness(product)
  warehouse = restock_offer(@routes.from_warehouse, ready, is_cold, network.now, offer)
  if warehouse.arrival != no_time and beats(warehouse, offer) {
    promise_of(warehouse, :warehouse)
  } else {
    best
  }
}

// Most restocks aren't even due until after the `rival` has arrived, and those need no search.
inline fn restock_offer(
  timetable: Timetable,
  ready: Readiness,
  is_cold: Bool,
  now: Minute,
  rival: Offer,
) -> Offer {
  if (ready < now) | (ready > rival.arrival) | (ready == no_time) { return no_offer }

  // A restock that's late no longer counts, so a promise that rests on one expires when it's due.
  Offer { arrival: timetable.offer_from(ready, is_cold).arrival, order_by: ready }
}

inline fn promise_of(offer: Offer, source: Source) -> Promise {
  Promise { arrival: Minute(offer.arrival), order_by: Minute(offer.order_by), source }
}

// Moves from the network `before` to `after`, and returns the labels that changed.
pub simd fn Row.refresh(
  edit self,
  branch: Branch,
  warehouse: Site,
  before: Network,
  after: Network,
) -> List<Group> {
  edits = @shelf.edits_to(branch.shelf.stock)
  routes: Routes? = if @routes.are_made_from(branch, warehouse) {
    none
  } else {
    Routes(branch, warehouse)
  }

  changed = @advance(edits, routes, before, after)
  if after.products != before.products { @shelf = Supply.of(branch.shelf.stock) }
  changes.groups_of(changed, before.products, after.products)
}

// Returns a mask of the changed labels for each block of the products that both networks have.
//
// Most labels follow their kind. The others are suspects, which are worked out before and after.
inline fn Row.advance(
  edit self,
  edits: [Edit],
  take new_routes: Routes?,
  before: Network,
  after: Network,
) -> List<u64> {
  products = min(before.products, after.products)
  var changed = List.filled(products.ceil_div(lanes), u64(0))
  var suspects = @touched(edits, new_routes?.warehouse else @routes.warehouse, before, after)
  var outlook = copy @outlook
  if new_routes is some(routes) {
    outlook = Outlook(routes.from_shelf, routes.from_warehouse, after.now)
  } else if not (before.now <= after.now <= outlook.lasts_until) {
    outlook = Outlook(@routes.from_shelf, @routes.from_warehouse, after.now)
  }

  // A restock's own offer only changes with the routes, or when it's touched.
  moved = outlook.moved_since(@outlook)
  unsettled = outlook.unsettled() | @outlook.unsettled()
  doubtful = if new_routes is none { unsettled & moved } else { unsettled }
  if moved | doubtful != 0 {
    for at in 0..changed.size {
      flags = @flags_at(before, at)
      changed[at] = flags.of_kinds(moved)
      known = lanes_below(products, at * lanes)
      each_lane(flags.of_kinds(doubtful) & known, k => suspects.push(at * lanes + k))
    }
  }

  labels = suspects.map(product => @label(before, product))
  for change in edits { @shelf.apply(change) }
  if take new_routes is some(routes) { @routes = routes }
  @outlook = outlook
  @first_kind = @routes.warehouse * after.products
  for i, product in suspects {
    (at, lane) = (product / lanes, product % lanes)
    differs = @label(after, product) != labels[i]
    changed[at] = (changed[at] & ~(u64(1) << lane)) | (u64(differs) << lane)
  }

  changed
}

// Lists the products that both networks have and whose own records may differ, some of them twice.
inline fn Row.touched(
  self,
  edits: [Edit],
  warehouse: Size,
  before: Network,
  after: Network,
) -> List<Size> {
  products = min(before.products, after.products)
  if warehouse != @routes.warehouse { return List.filled_by(products, product => product) }

  shared = after.depots[warehouse].touched
  var touched = List<Size>()
  touched.reserve(shared.size + edits.size)
  touched.extend(shared)
  for change in edits { touched.push(change.product) }
  @shelf.add_lapsed(before.now, after.now, edit touched)
  if products < before.products { touched.retain(product => product < products) }
  touched
}

inline fn Row.flags_at(self, network: Network, at: Size) -> Flags {
  (shelf, depot) = (@shelf.blocks[at], network.depots[@routes.warehouse].supply.blocks[at])
  Flags {
    cold: network.cold[at],
    free_at_warehouse: depot.free,
    free_on_shelf: shelf.free,
    waiting: shelf.waiting | depot.waiting,
  }
}
