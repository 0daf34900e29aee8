// All that a promise needs to know of a site's stock: two bits for each product, and a minute for
// each one that waits for a restock. A refresh has to read every record of the caller's, and this
// is small enough to add little to that.

import masks
import ./chain { Stock }
import ./memory { prefetch_start }
import ./minutes { Minute, no_time }

pub const lanes = 64

// When a free unit can be packed: `free_now`, a restock's minute (even a late one), or `no_time`.
pub type Readiness = i32

pub const free_now: Readiness = -1

// A product's new readiness.
pub data Edit { product: Size, ready: Readiness }

// A bit for each of 64 products. The waiting ones' restocks are together, in order, from `start`.
pub data Block { free: u64, waiting: u64, start: Size }

pub type Supply {
  pub readonly products: Size,
  pub readonly blocks: List<Block>,

  // A block that gains a restock moves to the end, and leaves a gap. The gaps are closed when the
  // list would outgrow `capacity`.
  restocks: List<i32>,
  capacity: Size,

  // No restock is due in this span, which leaves out its end. Most steps of the clock fall in it.
  quiet_from: i32 = 0,
  quiet_until: i32 = 0,
}

// The scan asks for the records that are this far ahead.
const lookahead = 4 * lanes
const records_per_cache_line = 4

pub inline fn readiness_of(record: Stock) -> Readiness {
  // This only wraps when a unit is free now, and then it isn't used.
  shortfall = record.reserved -% record.on_hand
  later = if record.incoming > shortfall { i32(record.restock_at) } else { no_time }
  if record.on_hand > record.reserved { free_now } else { later }
}

// Returns the masks of the free and the waiting products. Lanes past the end are neither.
inline fn masks_at(stock: [Stock], first: Size) -> (u64, u64) {
  if first + lanes <= stock.size { return masks_of(stock[first..first + lanes]) }
  var padded = [Stock {}; lanes]
  padded[..stock.size - first].copy_from(stock[first..])
  masks_of(padded)
}

inline fn masks_of(stock: [Stock]) -> (u64, u64) {
  require stock.size == lanes

  var ready = [no_time; lanes]
  for k in 0..lanes { ready[k] = readiness_of(stock[k]) }
  free = masks.bitmask_x64(k => ready[k] == free_now)
  (free, masks.bitmask_x64(k => ready[k] != no_time) & ~free)
}

pub inline fn each_lane(mask: u64, visit: fn(masks.Lane64)) {
  var rest = mask
  while rest != 0 {
    visit(masks.first_set_bit(rest))
    rest = masks.clear_first_set_bit(rest)
  }
}

// The lanes of the block that starts at product `first` whose products are below `end`.
pub inline fn lanes_below(end: Int, first: Int) -> u64 {
  if end - first >= lanes { ~u64(0) } else { (u64(1) << max(end - first, 0)) - 1 }
}

pub fn Supply.empty() -> Supply {
  Supply { products: 0, blocks: [], restocks: [], capacity: 0 }
}

pub simd fn Supply.of(stock: [Stock]) -> Supply {
  var blocks = List<Block>(), count: Size = 0
  blocks.reserve_exact(stock.size.ceil_div(lanes))
  for first in 0..stock.size by lanes {
    (free, waiting) = masks_at(stock, first)
    blocks.push(Block { free, waiting, start: count })
    count += waiting.count_ones()
  }

  var restocks = List<i32>()
  capacity = capacity_for(count, stock.size)
  restocks.reserve_exact(capacity)
  for at, block in blocks {
    each_lane(block.waiting, k => restocks.push(stock[at * lanes + k].restock_at))
  }

  Supply { products: stock.size, blocks, restocks, capacity }
}

pub inline fn Supply.prefetch(self) {
  prefetch_start(@blocks, 24)
  prefetch_start(@restocks, 4)
}

// Returns the edits that would make it match `stock`, for the products that both have.
pub simd fn Supply.edits_to(self, stock: [Stock]) -> List<Edit> {
  var edits = List<Edit>()
  shared = min(@products, stock.size)
  for at, block in @blocks[..shared.ceil_div(lanes)] {
    first = at * lanes
    for line in 0..lanes / records_per_cache_line {
      stock.prefetch(first + lookahead + line * records_per_cache_line)
    }

    (free, waiting) = masks_at(stock, first)
    known = lanes_below(shared, first)
    var differs = (free ^ block.free) | (waiting ^ block.waiting), slot = block.start
    each_lane(block.waiting & known, k => {
      differs |= u64(stock[first + k].restock_at != @restocks[slot]) << k
      slot += 1
    })

    each_lane(differs & known, k => {
      edits.push(Edit { product: first + k, ready: readiness_of(stock[first + k]) })
    })
  }

  edits
}

inline fn Block.slot_of(self, lane: masks.Lane64) -> Size {
  @start + (@waiting & ((u64(1) << lane) - 1)).count_ones()
}

inline fn Block.end(self) -> Size { @start + @waiting.count_ones() }

pub inline fn Supply.readiness(self, product: Size) -> Readiness {
  (block, lane) = (@blocks[product / lanes], product % lanes)
  if (block.waiting >> lane) & 1 == 1 { return @restocks[block.slot_of(lane)] }
  if (block.free >> lane) & 1 == 1 { free_now } else { no_time }
}

pub inline fn Supply.apply(edit self, change: Edit) {
  (at, lane) = (change.product / lanes, change.product % lanes)
  bit = u64(1) << lane
  @blocks[at].free = (@blocks[at].free & ~bit) | (u64(change.ready == free_now) << lane)

  block = @blocks[at]
  will_wait = (change.ready != free_now) & (change.ready != no_time)
  @quiet_until = min(@quiet_until, if change.ready >= @quiet_from { change.ready } else { no_time })
  if block.waiting & bit != 0 {
    slot = block.slot_of(lane)
    if will_wait {
      @restocks[slot] = change.ready
    } else {
      for later in slot + 1..block.end() { @restocks[later - 1] = @restocks[later] }
      @blocks[at].waiting &= ~bit
    }
  } else if will_wait {
    @add_restock(at, lane, change.ready)
  }
}

fn Supply.add_restock(edit self, at: Size, lane: masks.Lane64, restock_at: i32) {
  if @restocks.size + @blocks[at].waiting.count_ones() >= @capacity { @close_gaps() }
  block = @blocks[at]
  @blocks[at] = Block { ..block, waiting: block.waiting | (u64(1) << lane), start: @restocks.size }
  for slot in block.start..block.slot_of(lane) { @restocks.push(@restocks[slot]) }
  @restocks.push(restock_at)
  for slot in block.slot_of(lane)..block.end() { @restocks.push(@restocks[slot]) }
}

// Leaves room for any one block, and for enough others that closing the gaps is seldom needed.
fn capacity_for(restocks: Size, products: Size) -> Size {
  restocks + max(min(products, lanes), (restocks + products / lanes) / 8)
}

// The list stays where it is if it can, since the space that it would leave is seldom reused.
fn Supply.close_gaps(edit self) {
  var live = List<i32>()
  live.reserve_exact(@restocks.size)
  for edit block in @blocks {
    start = live.size
    live.extend(@restocks[block.start..block.end()])
    block.start = start
  }

  @restocks.clear()
  wanted = capacity_for(live.size, @products)
  if wanted > @capacity {
    @capacity = wanted
    @restocks.reserve_exact(wanted)
  }

  @restocks.extend(live)
}

// Adds each product whose restock is late at one of these times and not at the other.
pub inline fn Supply.add_lapsed(edit self, then: Minute, now: Minute, edit products: List<Size>) {
  (early, late) = (min(then, now), max(then, now))
  if @quiet_from <= early and late <= @quiet_until { return }

  var next_due = no_time
  for minute in @restocks {
    next_due = min(next_due, if minute >= now { minute } else { no_time })
  }

  (@quiet_from, @quiet_until) = (now, next_due)

  // There's usually just one, so most blocks can be passed over.
  first = @restocks.find_where(minute => (minute >= early) & (minute < late)) else return
  last = @restocks.find_last_where(minute => (minute >= early) & (minute < late)) else return
  for at, block in @blocks {
    if (block.start > last) | (block.end() <= first) { continue }
    var slot = block.start
    each_lane(block.waiting, k => {
      if (@restocks[slot] >= early) & (@restocks[slot] < late) { products.push(at * lanes + k) }
      slot += 1
    })
  }
}
