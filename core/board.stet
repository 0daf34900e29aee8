// Keeps every branch's promises, and refreshes the branches on all the cores.

part proofs/board

import parallel
import ./chain { Chain, Promise, Site, Stock, StockChange, has_record }
import ./changed_labels { Changes, Group, are_in_order, are_parts_in_order, has_label, report_of }
import ./edits { Edits, edits_at }
import ./expected { is_the_plain_promise }
import ./minutes { Minute }
import ./network { Network }
import ./plain
import ./row { Row, Step }
import ./rules { changed_by, fits_together, is_right, names_a_record }
import ./supply { Edit, readiness_of, ready_after }

// A way in which a chain's lists don't fit together. Each holds the position of the one at fault.
pub type Problem = warehouse_stock_size(Size) | branch_stock_size(Size) | unknown_warehouse(Size)

spec fn has_problem(chain: Chain, problem: Problem) -> Bool {
  products = chain.must_stay_cold.size
  match problem {
    :warehouse_stock_size(at) =>
      chain.warehouses.get(at) is some(site) and site.stock.size != products
    :branch_stock_size(at) =>
      chain.branches.get(at) is some(branch) and branch.shelf.stock.size != products
    :unknown_warehouse(at) =>
      chain.branches.get(at) is some(branch) and branch.warehouse >= chain.warehouses.size
  }
}

Problem is Shown {
  fn text(self) -> Text {
    match self {
      :warehouse_stock_size(at) => "warehouse {at} doesn't have one stock record for each product"
      :branch_stock_size(at) => "branch {at} doesn't have one stock record for each product"
      :unknown_warehouse(at) => "branch {at} names a warehouse that the chain doesn't have"
    }
  }
}

// The change at this position names a branch, a warehouse or a product that the board doesn't have.
pub data UnknownRecord { position: Size }

UnknownRecord is Shown {
  fn text(self) -> Text {
    "stock change {@position} names a record that the last refresh didn't have"
  }
}

// The promises of the last refresh or update.
pub type Board {
  network: Network,
  rows: List<Row>,

  // For claims: the chain of the last refresh, with the changes of each update since then.
  pub readonly chain: ProofOnly<Chain>,
}
  claim are_made_from(@network, @rows, @chain)

  // Going back in time revives expired promises. Only a refresh may, to put a wrong clock right.
  claim every pub method except [refresh] { @now() >= (old self).now() }

// The minute that the last refresh or update worked as of.
pub spec fn Board.now(self) -> Minute { @network.now }

pub fn Board.new() -> Board {
  claim result.chain == Chain { must_stay_cold: [], warehouses: [], branches: [] }

  Board {
    network: Network.empty(),
    rows: [],
    chain: proof_only(Chain { must_stay_cold: [], warehouses: [], branches: [] }),
  }
}

// Whether the last refresh had this branch and product.
pub fn Board.covers(self, branch: Int, product: Int) -> Bool {
  claim result == (0 <= branch < @chain.branches.size and 0 <= product < @chain.must_stay_cold.size)

  0 <= branch < @rows.size and 0 <= product < @network.products
}

// Returns none if no courier can deliver the product.
pub inline fn Board.promise(self, branch: Size, product: Size) -> Promise? {
  require @covers(branch, product)
  claim never panics
  claim terminates
  claim result == plain.promise_for(@chain, branch, product, @now())
  claim is_right(result, @chain, branch, product, @now())

  proof a_row_has_the_plain_promise(@network, @rows, @chain, branch, product)
  @rows[branch].promise(@network, product)
}

// A label is the arrival and the expiry, or none if the product is unavailable. This is worded
// apart from the code's `label_of`.
pub spec fn Board.label(self, branch: Size, product: Size) -> (Minute, Minute)? {
  require @covers(branch, product)

  promise = try @promise(branch, product)
  (promise.arrival, promise.order_by)
}

// Whether this label is new since `before`, or has another arrival or expiry.
pub spec fn Board.has_new_label(self, before: Board, branch: Size, product: Size) -> Bool {
  if not @covers(branch, product) { return false }
  if not before.covers(branch, product) { return true }
  @label(branch, product) != before.label(branch, product)
}

// Whether the reported labels are just those that are new since `before`, or have changed.
pub spec fn Board.differs_by(self, before: Board, reported: Changes) -> Bool {
  every branch: Size {
    every product: Size {
      reported.has(branch, product) == @has_new_label(before, branch, product)
    }
  }
}

// Works out every promise for an order that's placed at `now`, and returns the labels whose arrival
// or expiry differs from the last refresh's or update's, or that it didn't cover. A failure changes
// nothing.
pub fn Board.refresh(edit self, chain: Chain, now: Minute) -> Changes fails Problem {
  claim never panics except [Network.new]
  claim terminates
  claim succeeds == fits_together(chain)
  claim if fails problem { has_problem(chain, problem) and identical(self, old self) }
  claim if succeeds { @chain == chain and @now() == now }
  claim if succeeds { @differs_by(old self, result) }
  claim if succeeds {
    every branch in 0..chain.branches.size {
      every product in 0..chain.must_stay_cold.size {
        @promise(branch, product) == plain.promise_for(chain, branch, product, now)
      }
    }
  }

  check_sizes(chain)
  after = @network.refreshed(chain, now)
  @rows.truncate(chain.branches.size)
  parts = step_rows(edit @rows, @network, after, :chain(chain))
  known = @rows.size
  @rows.append(new_rows(chain, known, after))
  (@network, @chain) = (after, proof_only(chain))
  @report(parts, known, proof_only(old self))
}

// Makes the rows of the branches from `first` on.
fn new_rows(chain: Chain, first: Size, network: Network) -> List<Row> {
  proved require fits_together(chain) and network.matches(chain) and first <= chain.branches.size
  claim never panics
  claim result.size == chain.branches.size - first
  claim every i, row in result {
    branch = chain.branches[first + i]
    row.fits(network) and row.matches(branch, chain.warehouses[branch.warehouse])
  }

  parallel.filled_by(chain.branches.size - first, i => {
    branch = chain.branches[first + i]
    Row(branch, chain.warehouses[branch.warehouse], network.now)
  })
}

// Takes changes to stock, and returns the labels that changed. It gives the same promises and
// labels as making those changes, in order, to the chain that the board last saw, and refreshing
// with that at the later of `now` and the board's own minute. It's much quicker for a few changes,
// since it doesn't read the other records. A failure changes nothing.
pub fn Board.update(edit self, changes: [StockChange], now: Minute) -> Changes fails UnknownRecord {
  claim never panics except [Network.new]
  claim terminates
  claim succeeds == every change in changes { names_a_record(change, old @chain) }
  claim if fails unknown {
    changes.get(unknown.position) is some(change)
      and not names_a_record(change, @chain)
      and identical(self, old self)
  }

  claim if succeeds { @chain == changed_by(old @chain, changes) }
  claim if succeeds { @now() == max(now, (old self).now()) }
  claim if succeeds { @differs_by(old self, result) }

  if changes.find_where(change => not @has_record(change)) is some(position) {
    fail UnknownRecord { position }
  }

  edits = Edits(changes, @rows.size, @network.depots.size)
  proof edits_follow_the_chain(@chain, changes)
  after = @network.updated(edits, max(now, @network.now))
  parts = step_rows(edit @rows, @network, after, :edits(edits))
  proof an_update_follows_the_chain(@network, old @rows, @chain, edits, after, @rows)
  (@network, @chain) = (after, proof_only(changed_by(@chain, changes)))
  @report(parts, @rows.size, proof_only(old self))
}

inline fn Board.has_record(self, change: StockChange) -> Bool {
  claim result == names_a_record(change, @chain)

  match change.place {
    :branch(at) => @covers(at, change.product)
    :warehouse(at) => at < @network.depots.size and change.product < @network.products
  }
}

fn Board.report(
  self,
  take parts: List<List<Group>>,
  known_branches: Size,
  before: ProofOnly<Board>,
) -> Changes {
  proved require known_branches == min(@rows.size, before.rows.size)
    and are_parts_in_order(parts, known_branches)
  proved require have_changed_labels(
    parts, @rows, before.rows, known_branches, before.network, @network,
  )
  claim @differs_by(before, result)

  // The caller will read these on this core, and would wait for each in turn.
  for groups in parts {
    for group in groups { @rows[group.branch].prefetch(group.first) }
  }

  report_of(parts, known_branches, @rows.size, @network.products)
}

// There are enough parts to keep the cores evenly busy, and few enough to be cheap to set up.
const most_parts = 256

// What the rows are brought up to date from.
type News = chain(read Chain) | edits(read Edits)

// Steps each row, on all the cores, and returns the groups of changed labels.
fn step_rows(edit rows: [Row], before: Network, after: Network, news: News) -> List<List<Group>> {
  proved require every at, row in rows { can_step(row, at, news, before, after) }
  claim never panics
  claim every at, row in rows { has_stepped(row, (old rows)[at], at, news, after) }
  claim are_parts_in_order(result, rows.size)
  claim have_changed_labels(result, rows, old rows, rows.size, before, after)

  part_size = max(rows.size.ceil_div(most_parts), 1)
  var parts = List.filled(rows.size.ceil_div(part_size), List<Group>())
  parallel.each_index(parts.size, part => {
    invariant every at, row in rows {
      if at < part * part_size {
        has_stepped(row, (old rows)[at], at, news, after)
      } else {
        identical(row, (old rows)[at])
      }
    }

    invariant are_parts_in_order(parts[..part], min(part * part_size, rows.size))
    invariant have_changed_labels(
      parts[..part],
      rows,
      old rows,
      min(part * part_size, rows.size),
      before,
      after,
    )

    parts[part] =
      step_part(edit rows.chunk_up_to(part, part_size), part * part_size, before, after, news)
  })

  parts
}

// Steps the rows of the branches from `first` on.
inline fn step_part(
  edit rows: [Row],
  first: Size,
  before: Network,
  after: Network,
  news: News,
) -> List<Group> {
  proved require every i, row in rows { can_step(row, first + i, news, before, after) }
  claim never panics
  claim every i, row in rows { has_stepped(row, (old rows)[i], first + i, news, after) }
  claim are_in_order(result, first, first + rows.size)
  claim has_changed_labels(result, rows, old rows, first, rows.size, before, after)

  var step = Step(before, after)
  for done, edit row in rows {
    invariant are_in_order(step.groups, first, first + done)
    invariant has_changed_labels(step.groups, rows, old rows, first, done, before, after)

    step_row(edit row, first + done, news, edit step)
  }

  step.into_groups()
}

inline fn step_row(edit row: Row, at: Size, news: News, edit step: Step) {
  proved require can_step(row, at, news, step.before, step.after)
  claim never panics
  claim has_stepped(row, old row, at, news, step.after)
    and step.reports(old step.groups, at, row, old row)

  match news {
    :chain(chain) => {
      branch = chain.branches[at]
      row.refresh(at, branch, chain.warehouses[branch.warehouse], edit step)
    }
    :edits(edits) => row.update(at, edits.at(:branch(at)), edit step)
  }
}

fn check_sizes(chain: Chain) fails Problem {
  claim succeeds == fits_together(chain)
  claim if fails problem { has_problem(chain, problem) }

  products = chain.must_stay_cold.size
  for at, warehouse in chain.warehouses {
    if warehouse.stock.size != products { fail :warehouse_stock_size(at) }
  }

  for at, branch in chain.branches {
    if branch.shelf.stock.size != products { fail :branch_stock_size(at) }
    if branch.warehouse >= chain.warehouses.size { fail :unknown_warehouse(at) }
  }
}
