// The labels that a refresh changed. They're kept as bits, since a cutoff that passes can change
// millions at once.

import masks
import ./supply { each_lane, lanes, lanes_below }

// A product at the start of a block. The whole block's products are Sizes.
type BlockStart = Int where 0 <= it <= (1 << 56) - lanes

// A bit for each of a branch's 64 products from `first` on.
pub data Group { branch: Size, first: BlockStart, mask: u64 } where mask != 0

// Takes a mask for each block of a branch's products, padded with zeros to a multiple of 64 masks.
pub inline fn add_groups(edit groups: List<Group>, branch: Size, changed: [u64]) {
  for start in 0..changed.size by lanes {
    part = changed[start..start + lanes]
    each_lane(masks.bitmask_x64(k => part[k] != 0), k => {
      groups.push(Group { branch, first: (start + k) * lanes, mask: part[k] })
    })
  }
}

// A `for` loop gives each one's branch and product, in that order.
pub type Changes {
  // The groups of the branches that the board already had, in order.
  parts: List<List<Group>>,

  // Every label of the branches from `next_new` up to `branches` follows them.
  next_new: Size,
  branches: Size,
  products: Size,

  // Where the next group is, among the parts and then in the next new branch.
  part: Size = 0,
  next_group: Size = 0,

  // What's left of the group that's being given out.
  branch: Size = 0,
  first: BlockStart = 0,
  mask: u64 = 0,
}

pub fn changes_of(
  take parts: List<List<Group>>,
  known_branches: Size,
  branches: Size,
  products: Size,
) -> Changes {
  Changes { parts, next_new: known_branches, branches, products }
}

// Counts the labels without visiting each one.
pub fn Changes.count(self) -> Int {
  var count = Int(@mask.count_ones()) + (@branches - @next_new) * @products
  if @part == @parts.size { return count - @next_group * lanes }
  for at in @part..@parts.size {
    groups = @parts[at][if at == @part { @next_group } else { 0 }..]
    count += groups.sum(group => Int(group.mask.count_ones()))
  }

  count
}

inline fn Changes.take_group(edit self) -> Group? {
  while @part < @parts.size {
    decreases @parts.size - @part

    if @parts[@part].get(@next_group) is some(group) {
      @next_group += 1
      return group
    }

    @part += 1
    @next_group = 0
  }

  if @next_new == @branches or @products == 0 { return none }
  first = @next_group * lanes
  group = Group { branch: @next_new, first, mask: lanes_below(@products, first) }
  @next_group += 1
  if first + lanes >= @products { (@next_new, @next_group) = (@next_new + 1, 0) }
  group
}

pub Changes is Iterator {
  inline fn next(edit self) -> (Size, Size)? {
    if @mask == 0 {
      group = try @take_group()
      (@branch, @first, @mask) = (group.branch, group.first, group.mask)
    }

    lane = masks.first_set_bit(@mask)
    @mask = masks.clear_first_set_bit(@mask)
    (@branch, @first + lane)
  }
}
