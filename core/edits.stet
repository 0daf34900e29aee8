// Sorts a list of stock changes by site, so that each site can take its own.

import ./chain { Place, StockChange }
import ./supply { Edit, readiness_of }

pub type Edits {
  branches: Size,

  // Each branch's edits and then each warehouse's, in the order that they were given.
  all: List<Edit>,

  // Where each site's edits start, and where the last one's end.
  starts: List<Size>,
}

inline fn site_of(place: Place, branches: Size) -> Size {
  match place {
    :branch(at) => at
    :warehouse(at) => branches + at
  }
}

pub fn Edits.new(changes: [StockChange], branches: Size, warehouses: Size) -> Edits {
  var starts = List.filled(branches + warehouses + 1, Size(0))
  for change in changes { starts[site_of(change.place, branches)] += 1 }
  for site in 1..starts.size { starts[site] += starts[site - 1] }

  // Each site's part is filled from its end, which leaves its start behind.
  var all = List.filled(changes.size, Edit { product: 0, ready: 0 })
  for change in reverse changes {
    site = site_of(change.place, branches)
    starts[site] -= 1
    all[starts[site]] = Edit { product: change.product, ready: readiness_of(change.stock) }
  }

  Edits { branches, all, starts }
}

pub inline fn Edits.at(self, place: Place) -> [Edit] {
  site = site_of(place, @branches)
  @all[@starts[site]..@starts[site + 1]]
}
