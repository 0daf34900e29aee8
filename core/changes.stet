// The labels that a refresh changed. They're kept as one bit each, since a cutoff that passes can
// change millions at once.

import masks
import ./block { lanes }

// A `for` loop gives each one's branch and product, in that order.
pub type Changes {
  // For each branch, a mask for each block of products. A bit is cleared as it's given out.
  rows: List<List<u64>>,
  branch: Size = 0,
  block: Size = 0,
}

pub fn changes_of(take rows: List<List<u64>>) -> Changes { Changes { rows } }

// Counts the labels without visiting each one.
pub fn Changes.count(self) -> Int { @rows.sum(row => row.sum(mask => Int(mask.count_ones()))) }

pub Changes is Iterator {
  fn next(edit self) -> (Size, Size)? {
    while @branch < @rows.size {
      decreases @rows.size - @branch

      edit row = @rows[@branch]
      for at in @block..row.size {
        mask = row[at]
        if mask == 0 { continue }
        row[at] = masks.clear_first_set_bit(mask)
        @block = at
        return (@branch, at * lanes + masks.first_set_bit(mask))
      }

      @branch += 1
      @block = 0
    }

    none
  }
}
