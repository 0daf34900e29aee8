// The terms and lemmas that show where a supply keeps each restock.

part of supply

// The number of bits that are set below this lane.
spec fn rank(mask: u64, lane: Int) -> Int {
  claim 0 <= result <= max(lane, 0)

  if lane <= 0 { 0 } else { rank(mask, lane - 1) + Int(has_bit(mask, lane - 1)) }
}

proof fn rank_counts_ones(mask: u64, lane: Int) {
  require 0 <= lane < lanes
  claim (mask & ((u64(1) << lane) - 1)).count_ones() == rank(mask, lane)

  if lane > 0 {
    rank_counts_ones(mask, lane - 1)
    one_more_lane(mask, lane - 1)
  }
}

proof fn one_more_lane(mask: u64, lane: Int) {
  require 0 <= lane < lanes - 1
  claim (mask & ((u64(1) << (lane + 1)) - 1)).count_ones()
    == (mask & ((u64(1) << lane) - 1)).count_ones() + Int(has_bit(mask, lane))
}

proof fn whole_rank_counts_ones(mask: u64) { claim mask.count_ones() == rank(mask, lanes) }

proof fn rank_rises(mask: u64, low: Int, high: Int) {
  about rank(mask, low), rank(mask, high)

  decreases high - low

  claim if low < high {
    rank(mask, low) + Int(has_bit(mask, low)) <= rank(mask, high)
  }

  if low + 1 < high { rank_rises(mask, low, high - 1) }
}

proof fn rank_skips_clear_bits(mask: u64, low: Int, high: Int) {
  about rank(mask, low), rank(mask, high)

  decreases high - low

  claim if rank(mask, low) < rank(mask, high) {
    any k in low..high { has_bit(mask, k) }
  }

  if low < high { rank_skips_clear_bits(mask, low, high - 1) }
}

proof fn rank_with_one_more(fewer: u64, more: u64, lane: Int) {
  require 0 <= lane < lanes, not has_bit(fewer, lane)
  require every k in 0..lanes { has_bit(more, k) == (has_bit(fewer, k) or k == lane) }
  claim every k in 0..=lanes { rank(more, k) == rank(fewer, k) + Int(lane < k) }
}

// Where the restock of a block's lane is, or for `lanes`, where the block's restocks end.
spec fn position(block: Block, lane: Int) -> Int { block.start + rank(block.waiting, lane) }

// Whether the blocks cover the products, and each has its own part of a list of this size.
spec fn is_laid_out(blocks: [Block], products: Int, restocks: Int) -> Bool {
  blocks.size == products.ceil_div(lanes)
    and (every block in blocks { position(block, lanes) <= restocks })
    and (every at in 0..blocks.size {
      every k in 0..lanes {
        if has_bit(blocks[at].waiting, k) {
          at * lanes + k < products and not has_bit(blocks[at].free, k)
        }
      }
    })
    and every i in 0..blocks.size {
      every j in 0..blocks.size {
        i == j
          or position(blocks[i], lanes) <= blocks[j].start
          or position(blocks[j], lanes) <= blocks[i].start
      }
    }
}

// A lane's readiness, as the block and the list of restocks give it.
spec fn ready_in(block: Block, restocks: [i32], lane: Int) -> Int {
  if has_bit(block.waiting, lane) { return restocks.get(position(block, lane)) else no_time }
  if has_bit(block.free, lane) { free_now } else { no_time }
}

// Whether the masks are those of the 64 records from `first` on.
spec fn are_masks_of(free: u64, waiting: u64, stock: [Stock], first: Size) -> Bool {
  every k in 0..lanes {
    ready = if first + k < stock.size { readiness_of(stock[first + k]) } else { no_time }
    has_bit(free, k) == (ready == free_now) and has_bit(waiting, k) == is_restock(ready)
  }
}

// Whether the blocks are those of the stock's first records, and their restocks fill a list of this
// size in order.
spec fn are_packed(blocks: [Block], restocks: Int, stock: [Stock]) -> Bool {
  (every at in 0..blocks.size {
    at * lanes < stock.size
      and are_masks_of(blocks[at].free, blocks[at].waiting, stock, at * lanes)
      and position(blocks[at], lanes)
        == (if at + 1 < blocks.size { blocks[at + 1].start } else { restocks })
      and position(blocks[at], lanes) <= restocks
      and every i in 0..at { position(blocks[i], lanes) <= blocks[at].start }
  }) and (if blocks.is_empty() { restocks == 0 } else { blocks[0].start == 0 })
}

// Whether the list has the restocks of the block's lanes below `end`.
spec fn has_restocks(block: Block, restocks: [i32], stock: [Stock], first: Int, end: Int) -> Bool {
  every k in 0..end {
    if has_bit(block.waiting, k) {
      stock.get(first + k) is some(record) and restocks.get(position(block, k)) == record.restock_at
    }
  }
}

// Whether a restock at this minute would keep the span quiet.
spec fn Supply.can_hold(self, minute: Int) -> Bool {
  is_restock(minute) and not (@quiet_from <= minute < @quiet_until)
}

// Whether one lane has this readiness, and nothing else has changed.
spec fn is_edited(supply: Supply, before: Supply, at: Int, lane: Int, ready: Int) -> Bool {
  supply.products == before.products
    and supply.quiet_from == before.quiet_from
    and supply.quiet_until == before.quiet_until
    and supply.blocks.size == before.blocks.size
    and every i in 0..supply.blocks.size {
      every k in 0..lanes {
        ready_in(supply.blocks[i], supply.restocks, k)
          == if i == at and k == lane {
            ready
          } else {
            ready_in(before.blocks[i], before.restocks, k)
          }
      }
    }
}

// Whether every edit is true to the stock, and each product below `end` that needs one has one.
spec fn are_edits_to(edits: [Edit], supply: Supply, stock: [Stock], end: Int) -> Bool {
  shared = min(supply.products, stock.size)
  (every change in edits {
    change.product < shared and change.ready == readiness_of(stock[change.product])
  })
    and every product in 0..min(end, shared) {
      supply.ready(product) == readiness_of(stock[product])
        or any change in edits { change.product == product }
    }
}

// Whether the list adds only waiting products of the block to `before`, and has each below lane
// `end` whose restock is due in this span.
spec fn has_due(
  list: [Size],
  before: [Size],
  block: Block,
  restocks: [i32],
  first: Int,
  early: Int,
  late: Int,
  end: Int,
) -> Bool {
  before.is_prefix_of(list)
    and (every i in before.size..list.size { has_bit(block.waiting, list[i] - first) })
    and every k in 0..end {
      if has_bit(block.waiting, k) and early <= ready_in(block, restocks, k) < late {
        any product in list { product == first + k }
      }
    }
}

// Whether the list adds only products of the supply to `before`, and has each below `end` whose
// restock lapses.
spec fn has_lapsed(
  list: [Size],
  before: [Size],
  supply: Supply,
  then: Int,
  now: Int,
  end: Int,
) -> Bool {
  before.is_prefix_of(list)
    and (every i in before.size..list.size { list[i] < supply.products })
    and every product in 0..min(end, supply.products) {
      if lapses(supply.ready(product), then, now) { list.has(product) }
    }
}
