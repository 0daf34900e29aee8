// The terms and lemmas that show that the counting sort keeps each site's edits, in order.

part of edits

spec fn place_of(site: Size, branches: Size) -> Place {
  if site < branches { :branch(site) } else { :warehouse(site - branches) }
}

// How many of the changes are at the sites below this one.
spec fn count_below(changes: [StockChange], site: Size, branches: Size) -> Int {
  claim result >= 0

  if site == 0 { return 0 }
  count_below(changes, site - 1, branches) + edits_at(changes, place_of(site - 1, branches)).size
}

// Whether a site's part has, from `start` on, its edits among the changes from position `at` on.
spec fn is_filled_from(
  all: [Edit],
  start: Int,
  changes: [StockChange],
  at: Int,
  site: Size,
  branches: Size,
) -> Bool {
  require 0 <= at <= changes.size

  (first, place) = (count_below(changes, site, branches), place_of(site, branches))
  edits = edits_at(changes, place)
  start == first + edits_at(changes[..at], place).size
    and first + edits.size <= all.size
    and every i in start..first + edits.size { all[i] == edits[i - first] }
}

proof fn one_more_is_filled(
  all: [Edit],
  start: Int,
  end: Int,
  changes: [StockChange],
  at: Int,
  site: Size,
  branches: Size,
) {
  require 0 <= at < changes.size

  spec change = changes[at]

  require change.place is :branch(branch) and branch < branches or change.place is :warehouse(_)
  require is_filled_from(all, start, changes, at + 1, site, branches)
  require is_filled_from(all, end, changes, at + 1, site_of(change.place, branches), branches)

  claim 0 < end <= all.size
  claim is_filled_from(
    all.with_item_at(end - 1, Edit { product: change.product, ready: readiness_of(change.stock) }),
    start - Int(site == site_of(change.place, branches)),
    changes,
    at,
    site,
    branches,
  )

  earlier_edits_come_first(changes, at + 1, change.place)
}

proof fn earlier_edits_come_first(changes: [StockChange], at: Int, place: Place) {
  require 0 <= at <= changes.size
  decreases changes.size
  claim edits_at(changes[..at], place).is_prefix_of(edits_at(changes, place))

  if at < changes.size {
    earlier_edits_come_first(changes[..changes.size - 1], at, place)
  }
}

proof fn counts_rise(changes: [StockChange], low: Size, high: Size, branches: Size) {
  about count_below(changes, low, branches), count_below(changes, high, branches)

  decreases high

  claim if low < high {
    count_below(changes, low, branches) + edits_at(changes, place_of(low, branches)).size
      <= count_below(changes, high, branches)
  }

  if low + 1 < high { counts_rise(changes, low, high - 1, branches) }
}

proof fn every_change_is_counted(changes: [StockChange], sites: Size, branches: Size) {
  decreases changes.size
  claim count_below(changes, sites, branches) <= changes.size

  if changes.size > 0 {
    every_change_is_counted(changes[..changes.size - 1], sites, branches)
  }

  last_change_is_counted(changes, sites, branches)
}

proof fn last_change_is_counted(changes: [StockChange], sites: Size, branches: Size) {
  decreases sites
  claim count_below(changes, sites, branches)
    == if changes.last() is some(last) {
      count_below(changes[..changes.size - 1], sites, branches)
        + Int(any s in 0..sites { place_of(s, branches) == last.place })
    } else {
      0
    }

  if sites > 0 { last_change_is_counted(changes, sites - 1, branches) }
}
