// The terms and lemmas that take a board's rows from one chain to the next.

part of board

// Whether the network and the rows were made from this chain.
spec fn are_made_from(network: Network, rows: [Row], chain: Chain) -> Bool {
  fits_together(chain)
    and network.matches(chain)
    and rows.size == chain.branches.size
    and every at, row in rows {
      branch = chain.branches[at]
      row.fits(network) and row.matches(branch, chain.warehouses[branch.warehouse])
    }
}

proof fn a_row_has_the_plain_promise(
  network: Network,
  rows: [Row],
  chain: Chain,
  branch: Size,
  product: Size,
) {
  require are_made_from(network, rows, chain), branch < rows.size, product < network.products
  claim has_record(chain, branch, product)
  claim rows[branch].expected(network, product)
    == plain.promise_for(chain, branch, product, network.now)

  is_the_plain_promise(chain, branch, product, network.now)
}

// Whether the news is enough to take the row at this position from `before` to `after`.
spec fn can_step(row: Row, at: Size, news: News, before: Network, after: Network) -> Bool {
  opaque
  row.fits(before) and after.follows(before) and match news {
    :chain(chain) => fits_together(chain) and after.matches(chain) and at < chain.branches.size
    :edits(edits) => after.products == before.products
      and after.depots.size == before.depots.size
      and edits.covers(:branch(at))
      and every change in edits_at(edits.changes, :branch(at)) { change.product < after.products }
  }
}

// Whether the row is what the news makes of `was`.
spec fn has_stepped(row: Row, was: Row, at: Size, news: News, after: Network) -> Bool {
  opaque
  row.fits(after) and match news {
    :chain(chain) => chain.branches.get(at) is some(branch)
      and chain.warehouses.get(branch.warehouse) is some(warehouse)
      and row.matches(branch, warehouse)
    :edits(edits) => row.is_after(was, edits_at(edits.changes, :branch(at)))
  }
}

// Whether the groups have just the changed labels of the first `count` rows, which are those of the
// branches from `first` on.
spec fn has_changed_labels(
  groups: [Group],
  rows: [Row],
  were: [Row],
  first: Size,
  count: Int,
  before: Network,
  after: Network,
) -> Bool {
  require count <= min(rows.size, were.size)

  every branch: Size {
    every product: Size {
      at = branch - first
      has_label(groups, branch, product)
        == (0 <= at < count and rows[at].has_changed(after, were[at], before, product))
    }
  }
}

// The same of several lists of groups, from the first branch on.
spec fn have_changed_labels(
  parts: [List<Group>],
  rows: [Row],
  were: [Row],
  count: Int,
  before: Network,
  after: Network,
) -> Bool {
  require count <= min(rows.size, were.size)

  every branch: Size {
    every product: Size {
      (any groups in parts { has_label(groups, branch, product) })
        == (branch < count and rows[branch].has_changed(after, were[branch], before, product))
    }
  }
}

// Whether the edits are for this chain's records, and `after` is what they make of the network.
spec fn is_update(edits: Edits, chain: Chain, network: Network, after: Network) -> Bool {
  (every change in edits.changes { names_a_record(change, chain) })
    and (every at in 0..chain.branches.size { edits.covers(:branch(at)) })
    and after.products == network.products
    and after.cold == network.cold
    and after.depots.size == network.depots.size
    and after.follows(network)
    and every at, depot in after.depots {
      depot.supply.is_after(network.depots[at].supply, edits_at(edits.changes, :warehouse(at)))
    }
}

proof fn an_update_follows_the_chain(
  network: Network,
  were: [Row],
  chain: Chain,
  edits: Edits,
  after: Network,
  rows: [Row],
) {
  require are_made_from(network, were, chain),
    is_update(edits, chain, network, after),
    rows.size == were.size
  require every at, row in rows { has_stepped(row, were[at], at, :edits(edits), after) }

  spec next = changed_by(chain, edits.changes)

  claim are_made_from(after, rows, next)

  edits_follow_the_chain(chain, edits.changes)
  prove fits_together(next)
}

proof fn edits_follow_the_chain(chain: Chain, changes: [StockChange]) {
  require fits_together(chain), every change in changes { names_a_record(change, chain) }
  decreases changes.size

  spec next = changed_by(chain, changes)

  claim differs_only_in_stock(next, chain)
  claim every at, branch in chain.branches {
    are_after(next.branches[at].shelf.stock, branch.shelf.stock, edits_at(changes, :branch(at)))
  }

  claim every at, warehouse in chain.warehouses {
    are_after(next.warehouses[at].stock, warehouse.stock, edits_at(changes, :warehouse(at)))
  }

  if changes.size > 0 { edits_follow_the_chain(chain, changes[..changes.size - 1]) }
}

pub spec fn differs_only_in_stock(next: Chain, chain: Chain) -> Bool {
  next.must_stay_cold == chain.must_stay_cold
    and next.warehouses.size == chain.warehouses.size
    and next.branches.size == chain.branches.size
    and (every at, site in chain.warehouses {
      site_differs_only_in_stock(next.warehouses[at], site)
    })
    and every at, branch in chain.branches {
      other = next.branches[at]
      site_differs_only_in_stock(other.shelf, branch.shelf)
        and other.shelf_runs == branch.shelf_runs
        and other.warehouse == branch.warehouse
        and other.warehouse_runs == branch.warehouse_runs
    }
}

spec fn site_differs_only_in_stock(next: Site, site: Site) -> Bool {
  next.hours == site.hours
    and next.packing_minutes == site.packing_minutes
    and next.stock.size == site.stock.size
}

// Whether the records are as ready as these edits make those of `before`.
spec fn are_after(stock: [Stock], before: [Stock], edits: [Edit]) -> Bool {
  stock.size == before.size
    and (every change in edits { change.product < stock.size })
    and every product in 0..stock.size {
      readiness_of(stock[product]) == ready_after(edits, product, readiness_of(before[product]))
    }
}
