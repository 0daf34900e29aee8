// The labels that a refresh changed. They're kept as bits, since a cutoff that passes can change
// millions at once.

import masks
import ./bit_sets { each_lane, has_product, lanes, lanes_below }

// A product at the start of a block. The whole block's products are Sizes.
type BlockStart = Int where 0 <= it <= (1 << 56) - lanes

// A bit for each of a branch's 64 products from `first` on.
pub data Group { branch: Size, first: BlockStart, mask: u64 } where mask != 0

spec fn Group.has(self, branch: Size, product: Size) -> Bool {
  @branch == branch and has_bit(@mask, product - @first)
}

// Whether all of the group's 64 labels come before this one.
spec fn Group.is_before(self, branch: Size, product: Size) -> Bool {
  @branch < branch or (@branch == branch and @first + lanes <= product)
}

pub spec fn has_label(groups: [Group], branch: Size, product: Size) -> Bool {
  any group in groups { group.has(branch, product) }
}

// Whether the groups are in order, don't overlap, and are of the branches from `from` up to
// `until`.
pub spec fn are_in_order(groups: [Group], from: Int, until: Int) -> Bool {
  (every group in groups { from <= group.branch < until }) and every j in 0..groups.size {
    every i in 0..j { groups[i].is_before(groups[j].branch, groups[j].first) }
  }
}

// The same of several lists, which each have their own run of branches below `until`.
pub spec fn are_parts_in_order(parts: [List<Group>], until: Int) -> Bool {
  (every groups in parts { are_in_order(groups, 0, until) }) and every j in 0..parts.size {
    every i in 0..j {
      every earlier in parts[i] {
        every later in parts[j] { earlier.branch < later.branch }
      }
    }
  }
}

// Whether the groups add to `before` just the branch's marked products below `end`.
pub spec fn adds_labels(
  groups: [Group],
  before: [Group],
  branch: Size,
  changed: [u64],
  end: Int,
) -> Bool {
  before.is_prefix_of(groups)
    and are_in_order(groups[before.size..], branch, branch + 1)
    and (every i in before.size..groups.size { groups[i].first + lanes <= end })
    and every product: Size {
      has_label(groups[before.size..], branch, product)
        == (product < end and has_product(changed, product))
    }
}

// Takes a mask for each block of a branch's products, padded with zeros to a multiple of 64 masks.
pub inline fn add_groups(edit groups: List<Group>, branch: Size, changed: [u64]) {
  spec before = old groups

  proved require changed.size % lanes == 0
  claim never panics
  claim every from: Size {
    if from <= branch and are_in_order(before, from, branch) {
      are_in_order(groups, from, branch + 1)
    }
  }

  claim every other: Size {
    every product: Size {
      has_label(groups, other, product)
        == (has_label(before, other, product)
          or (other == branch and has_product(changed, product)))
    }
  }

  for page in 0..changed.size.ceil_div(lanes) {
    invariant adds_labels(groups, before, branch, changed, page * lanes * lanes)

    start = page * lanes
    part = changed[start..start + lanes]
    each_lane(masks.bitmask_x64(k => part[k] != 0), k => {
      invariant adds_labels(groups, before, branch, changed, (start + k) * lanes)

      groups.push(Group { branch, first: (start + k) * lanes, mask: part[k] })
    })
  }
}

// The labels that a refresh or an update reports, and not the changes to stock that caused them. A
// `for` loop gives each one's branch and product, in that order.
pub type Changes {
  // The groups of the branches that the board already had, in order.
  parts: List<List<Group>>,

  // Every label of the branches from `next_new` up to `branches` follows them.
  next_new: Size,
  branches: Size,
  products: Size,

  // Where the next group is, among the parts and then in the next new branch.
  part: Size = 0,
  next_group: Size = 0,

  // What's left of the group that's being given out.
  branch: Size = 0,
  first: BlockStart = 0,
  mask: u64 = 0,
}
  claim @part <= @parts.size and @next_new <= @branches
  claim are_parts_in_order(@parts, @next_new)
  claim @part >= @parts.size or @next_group <= @parts[@part].size
  claim @part < @parts.size
    or @next_group == 0
    or (@next_new < @branches and @next_group * lanes < @products)
  claim every branch: Size {
    every product: Size {
      if @mask != 0 and @has_later(branch, product) {
        @branch < branch or (@branch == branch and @first + lanes <= product)
      }
    }
  }

// Whether this label has still to be given out.
pub spec fn Changes.has(self, branch: Size, product: Size) -> Bool {
  (@branch == branch and has_bit(@mask, product - @first)) or @has_later(branch, product)
}

// Whether it's in a group that hasn't been taken yet.
spec fn Changes.has_later(self, branch: Size, product: Size) -> Bool {
  is_new = @next_new <= branch < @branches and product < @products
  if @part >= @parts.size {
    return is_new and (branch > @next_new or product >= @next_group * lanes)
  }

  is_new
    or (any i in @next_group..@parts[@part].size { @parts[@part][i].has(branch, product) })
    or any at in @part + 1..@parts.size { has_label(@parts[at], branch, product) }
}

pub fn report_of(
  take parts: List<List<Group>>,
  known_branches: Size,
  branches: Size,
  products: Size,
) -> Changes {
  require known_branches <= branches
  proved require are_parts_in_order(parts, known_branches)
  claim every branch: Size {
    every product: Size {
      result.has(branch, product)
        == ((known_branches <= branch < branches and product < products)
          or any groups in parts { has_label(groups, branch, product) })
    }
  }

  Changes { parts, next_new: known_branches, branches, products }
}

spec fn labels_of(groups: [Group]) -> Int { groups.sum(group => Int(group.mask.count_ones())) }

// The number of labels that have still to be given out.
pub spec fn Changes.left(self) -> Int {
  claim result >= 0

  in_parts = if @part < @parts.size {
    labels_of(@parts[@part][@next_group..]) + @parts[@part + 1..].sum(groups => labels_of(groups))
  } else {
    -@next_group * lanes
  }

  @mask.count_ones() + in_parts + (@branches - @next_new) * @products
}

// Counts the labels without visiting each one.
pub fn Changes.count(self) -> Int {
  claim result == @left()

  var count = Int(@mask.count_ones()) + (@branches - @next_new) * @products
  if @part == @parts.size { return count - @next_group * lanes }
  for at in @part..@parts.size {
    invariant if at > @part {
      count + @parts[at..].sum(groups => labels_of(groups)) == @left()
    } else {
      count == @mask.count_ones() + (@branches - @next_new) * @products
    }

    groups = @parts[at][if at == @part { @next_group } else { 0 }..]
    count += groups.sum(group => Int(group.mask.count_ones()))
  }

  count
}

inline fn Changes.take_group(edit self) -> Group? {
  proved require @mask == 0
  claim @mask == 0
  claim (old self).left()
    == if result is some(group) { @left() + group.mask.count_ones() } else { 0 }
  claim every branch: Size {
    every product: Size {
      (old self).has_later(branch, product)
          == (result is some(group) and (group.has(branch, product) or @has_later(branch, product)))
        and if @has_later(branch, product) {
          result is some(group) and group.is_before(branch, product)
        }
    }
  }

  while @part < @parts.size {
    invariant @left() == (old self).left()
    invariant every branch: Size {
      every product: Size {
        @has_later(branch, product) == (old self).has_later(branch, product)
      }
    }

    decreases @parts.size - @part

    if @parts[@part].get(@next_group) is some(group) {
      @next_group += 1
      return group
    }

    @part += 1
    @next_group = 0
  }

  if @next_new == @branches or @products == 0 { return none }
  first = @next_group * lanes
  group = Group { branch: @next_new, first, mask: lanes_below(@products, first) }
  @next_group += 1
  if first + lanes >= @products { (@next_new, @next_group) = (@next_new + 1, 0) }
  group
}

pub Changes is Iterator {
  inline fn next(edit self) -> (Size, Size)? {
    claim never panics
    claim terminates

    // It takes out one label, if any is left, and that's the first in order.
    claim every branch: Size {
      every product: Size {
        (old self).has(branch, product) == (result == (branch, product) or @has(branch, product))
          and if @has(branch, product) {
            result is some((at, taken)) and (at < branch or (at == branch and taken < product))
          }
      }
    }

    // So the count is the number of labels that a loop would still get.
    claim (old self).left() == if result is none { 0 } else { @left() + 1 }

    if @mask == 0 {
      group = try @take_group()
      (@branch, @first, @mask) = (group.branch, group.first, group.mask)
    }

    lane = masks.first_set_bit(@mask)
    @mask = masks.clear_first_set_bit(@mask)
    (@branch, @first + lane)
  }
}
