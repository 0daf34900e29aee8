// Sorts a list of stock changes by site, so that each site can take its own.

part proofs/edits

import ./chain { Place, StockChange }
import ./supply { Edit, readiness_of }

pub type Edits {
  branches: Size,

  // Each branch's edits and then each warehouse's, in the order that they were given.
  all: List<Edit>,

  // Where each site's edits start, and where the last one's end.
  starts: List<Size>,
  pub readonly changes: ProofOnly<List<StockChange>>,
}
  claim @branches < @starts.size
  claim every site in 0..@starts.size - 1 {
    @starts[site] <= @starts[site + 1] <= @all.size
      and @all[@starts[site]..@starts[site + 1]] == edits_at(@changes, place_of(site, @branches))
  }

// The edits that these changes make at one place, in order.
pub spec fn edits_at(changes: [StockChange], place: Place) -> [Edit] {
  last = changes.last() else return []
  earlier = edits_at(changes[..changes.size - 1], place)
  if last.place != place { return earlier }
  earlier + [Edit { product: last.product, ready: readiness_of(last.stock) }]
}

pub spec fn is_among(place: Place, branches: Int, warehouses: Int) -> Bool {
  match place {
    :branch(at) => at < branches
    :warehouse(at) => at < warehouses
  }
}

pub spec fn Edits.covers(self, place: Place) -> Bool {
  is_among(place, @branches, @starts.size - 1 - @branches)
}

inline fn site_of(place: Place, branches: Size) -> Size {
  match place {
    :branch(at) => at
    :warehouse(at) => branches + at
  }
}

pub fn Edits.new(changes: [StockChange], branches: Size, warehouses: Size) -> Edits {
  proved require every change in changes { is_among(change.place, branches, warehouses) }
  proved require branches + warehouses < 1 << 56
  claim never panics
  claim result.changes == changes
  claim every place: Place {
    result.covers(place) == is_among(place, branches, warehouses)
  }

  var starts = List.filled(branches + warehouses + 1, Size(0))
  for at, change in changes {
    invariant every s in 0..starts.size {
      starts[s] == edits_at(changes[..at], place_of(s, branches)).size
    }

    starts[site_of(change.place, branches)] += 1
  }

  for site in 1..starts.size {
    invariant every s in 0..starts.size {
      starts[s]
        == edits_at(changes, place_of(s, branches)).size
          + if s < site { count_below(changes, s, branches) } else { 0 }
    }

    starts[site] += starts[site - 1]
  }

  proof every_change_is_counted(changes, branches + warehouses + 1, branches)

  // Each site's part is filled from its end, which leaves its start behind.
  var all = List.filled(changes.size, Edit { product: 0, ready: 0 })
  for at, change in reverse changes {
    invariant every s in 0..starts.size { is_filled_from(all, starts[s], changes, at, s, branches) }

    site = site_of(change.place, branches)
    spec (all_before, starts_before) = (all, starts)
    starts[site] -= 1
    all[starts[site]] = Edit { product: change.product, ready: readiness_of(change.stock) }
    prove every s in 0..starts.size {
      is_filled_from(all, starts[s], changes, at, s, branches)
    } by {
      one_more_is_filled(
        all_before,
        starts_before[s],
        starts_before[site],
        changes,
        at,
        s,
        branches,
      )
    }
  }

  prove every s in 0..starts.size { starts[s] == count_below(changes, s, branches) }
  Edits { branches, all, starts, changes: proof_only(changes) }
}

pub inline fn Edits.at(self, place: Place) -> [Edit] {
  proved require @covers(place)
  claim never panics
  claim result == edits_at(@changes, place)

  site = site_of(place, @branches)
  @all[@starts[site]..@starts[site + 1]]
}
