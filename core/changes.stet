// The labels that a refresh changed. They're kept as bits, since a cutoff that passes can change
// millions at once.

import masks
import ./supply { lanes, lanes_below }

// A bit for each of 64 products, from `first` on. At least one is set.
pub data Group { first: Size, mask: u64 }

// Takes a mask for each block of the products that were `known`. A new product's label is always
// reported, and a dropped one's never is.
pub inline fn groups_of(changed: [u64], known: Size, products: Size) -> List<Group> {
  var groups = List<Group>()
  for at in 0..products.ceil_div(lanes) {
    first = at * lanes
    old_labels = if at < changed.size { changed[at] } else { 0 }
    mask = (old_labels | ~lanes_below(known, first)) & lanes_below(products, first)
    if mask != 0 { groups.push(Group { first, mask }) }
  }

  groups
}

// A `for` loop gives each one's branch and product, in that order.
pub type Changes {
  rows: List<List<Group>>,

  // What's left of the group that's being given out, and where the next one is.
  current: Group = Group { first: 0, mask: 0 },
  branch: Size = 0,
  next_group: Size = 0,
}

pub fn changes_of(take rows: List<List<Group>>) -> Changes { Changes { rows } }

// Counts the labels without visiting each one.
pub fn Changes.count(self) -> Int {
  var count = Int(@current.mask.count_ones())
  for branch in @branch..@rows.size {
    groups = @rows[branch][if branch == @branch { @next_group } else { 0 }..]
    count += groups.sum(group => Int(group.mask.count_ones()))
  }

  count
}

pub Changes is Iterator {
  inline fn next(edit self) -> (Size, Size)? {
    if @current.mask == 0 {
      while @branch < @rows.size and @next_group >= @rows[@branch].size {
        decreases @rows.size - @branch

        @branch += 1
        @next_group = 0
      }

      if @branch >= @rows.size { return none }
      @current = @rows[@branch][@next_group]
      @next_group += 1
    }

    lane = masks.first_set_bit(@current.mask)
    @current.mask = masks.clear_first_set_bit(@current.mask)
    (@branch, @current.first + lane)
  }
}
