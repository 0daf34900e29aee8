// The terms that a row's own steps are proved in.

part of row

spec fn Routes.prospects(self, now: Minute) -> Prospects {
  Prospects.of(@from_shelf.route, @from_warehouse.route, now)
}

spec fn Routes.promise(self, state: ProductState, now: Minute) -> Promise? {
  state.promise(@from_shelf.route, @from_warehouse.route, now)
}

spec fn Routes.matches(self, branch: Branch, warehouse: Site) -> Bool {
  @warehouse == branch.warehouse
    and @from_shelf.route == Route.of(branch.shelf, branch.shelf_runs)
    and @from_warehouse.route == Route.of(warehouse, branch.warehouse_runs)
}

spec fn state_in(network: Network, warehouse: Size, on_shelf: Int, product: Int) -> ProductState {
  at_warehouse = if network.depots.get(warehouse) is some(depot) {
    depot.supply.ready(product)
  } else {
    no_time
  }

  ProductState { on_shelf, at_warehouse, is_cold: network.is_cold(product) }
}

spec fn Row.state_of(self, network: Network, product: Int) -> ProductState {
  state_in(network, @routes.warehouse, @shelf.ready(product), product)
}

// Whether it can be read with this network, for the products that both have.
spec fn Row.goes_with(self, network: Network) -> Bool {
  @routes.warehouse < network.depots.size
    and @first_kind == @routes.warehouse * network.products
    and @outlook.prospects == @routes.prospects(network.now)
}

spec fn Row.can_read(self, network: Network, product: Int) -> Bool {
  @goes_with(network) and 0 <= product < min(@shelf.products, network.products)
}

// Whether the row will have the right outlook for `now`, once it has whichever of these are given.
spec fn Row.leads_to(self, outlook: Outlook?, routes: Routes?, now: Minute) -> Bool {
  next = outlook else return routes is none and @outlook.prospects == @routes.prospects(now)
  next.prospects == (routes else @routes).prospects(now)
}

// Whether each promise that it remembers is still right.
spec fn Row.remembers_rightly(self, network: Network) -> Bool {
  every found in @found {
    found == nothing_found
      or (0 <= found.product < min(@shelf.products, network.products)
        and found.promise == @expected(network, found.product))
  }
}

spec fn Step.are_suspects_shared(self) -> Bool {
  every product in @suspects { product < @shared_products() }
}

// Whether a step leaves all that a product's promise is made from as it was, apart from the routes
// and the time, and none of its restocks lapses.
spec fn Row.is_untouched(
  self,
  edits: [Edit],
  warehouse: Size,
  before: Network,
  after: Network,
  product: Size,
) -> Bool {
  state = @state_of(before, product)
  state == state_in(after, warehouse, ready_after(edits, product, state.on_shelf), product)
    and not lapses(state.on_shelf, before.now, after.now)
    and not lapses(state.at_warehouse, before.now, after.now)
}

// Whether a product's label will be another, once the row has these edits and routes.
spec fn Row.will_change(
  self,
  edits: [Edit],
  routes: Routes,
  before: Network,
  after: Network,
  product: Size,
) -> Bool {
  state =
    state_in(after, routes.warehouse, ready_after(edits, product, @shelf.ready(product)), product)
  label_of(routes.promise(state, after.now)) != label_of(@expected(before, product))
}

// Whether there's a mask for each block, as `add_groups` wants them, and only products below `end`
// are marked.
spec fn Step.marks_only_below(self, end: Int) -> Bool {
  @changed.size == @after.products.ceil_div(lanes).round_up(lanes) and every product: Size {
    if has_product(@changed, product) { product < end }
  }
}

// Whether a restock may decide if the labels of this kind change.
spec fn is_doubtful(kind: Kind, before: Prospects, after: Prospects, has_new_routes: Bool) -> Bool {
  not (before.settles(kind) and after.settles(kind))
    and (has_new_routes or before.label(kind) != after.label(kind))
}

// An untouched product that isn't doubtful changes its label just when its kind does.
proof fn kind_decides_change(
  state: ProductState,
  routes: Routes,
  next: Routes,
  has_new_routes: Bool,
  then: Minute,
  now: Minute,
) {
  spec (before, after) = (routes.prospects(then), next.prospects(now))

  require has_new_routes or identical(routes, next)

  claim lapses(state.on_shelf, then, now)
    or lapses(state.at_warehouse, then, now)
    or is_doubtful(state.kind(), before, after, has_new_routes)
    or (label_of(routes.promise(state, then)) == label_of(next.promise(state, now)))
      == (before.label(state.kind()) == after.label(state.kind()))

  a_settled_kind_decides(state, routes.from_shelf.route, routes.from_warehouse.route, then)
  a_settled_kind_decides(state, next.from_shelf.route, next.from_warehouse.route, now)
  if not lapses(state.on_shelf, then, now) and not lapses(state.at_warehouse, then, now) {
    a_label_moves_with_its_kind(
      state, routes.from_shelf.route, routes.from_warehouse.route, then, now,
    )
  }
}

// Whether the first `count` suspects are marked by their labels, and the others' marks are as they
// were.
spec fn Row.has_compared(self, step: Step, marks: [u64], count: Int) -> Bool {
  require 0 <= count <= step.suspects.size, step.labels.size == step.suspects.size

  every product: Size {
    if step.suspects[..count].has(product) {
      any i in 0..count {
        step.suspects[i] == product
          and has_product(step.changed, product)
            == (step.labels[i] != label_of(@expected(step.after, product)))
      }
    } else {
      has_product(step.changed, product) == has_product(marks, product)
    }
  }
}
