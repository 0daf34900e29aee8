// All that a promise needs to know of a site's stock: two bits for each product, and a minute for
// each one that waits for a restock. A refresh has to read every record of the caller's, and this
// is small enough to add little to that.

part proofs/supply

import masks
import ./bit_sets { each_lane, lanes, lanes_below }
import ./chain { Stock, stock_bytes }
import ./memory { cache_line, prefetch_start }
import ./minutes { Minute, no_time }

// When a free unit can be packed: `free_now`, a restock's minute (even a late one), or `no_time`.
pub type Readiness = i32 where it >= -1

pub const free_now: Readiness = -1

pub spec fn is_restock(ready: Int) -> Bool { free_now < ready < no_time }

// A product's new readiness.
pub data Edit { product: Size, ready: Readiness }

// What a product's readiness becomes, if the edits are made in order.
pub spec fn ready_after(edits: [Edit], product: Int, ready: Int) -> Int {
  claim if edits.any(change => change.product == product) {
    any change in edits { change.product == product and change.ready == result }
  } else {
    result == ready
  }

  last = edits.last() else return ready
  if last.product == product {
    last.ready
  } else {
    ready_after(edits[..edits.size - 1], product, ready)
  }
}

// A bit for each of 64 products. The waiting ones' restocks are together, in order, from `start`.
pub data Block { free: u64, waiting: u64, start: Size }

const block_bytes = 24
const restock_bytes = 4

pub type Supply {
  pub readonly products: Size,
  pub readonly blocks: List<Block>,

  // A block that gains a restock moves to the end, and leaves a gap. The gaps are closed when the
  // list would outgrow `capacity`.
  restocks: List<i32>,
  capacity: Size,

  // No restock is due in this span, which leaves out its end. Most steps of the clock fall in it.
  quiet_from: i32 = 0,
  quiet_until: i32 = 0,
}
  claim is_laid_out(@blocks, @products, @restocks.size)
  claim every minute in @restocks {
    is_restock(minute) and not (@quiet_from <= minute < @quiet_until)
  }

  // However many edits there are, the list has two slots at most for each of the blocks' lanes.
  claim max(@restocks.size, @capacity) <= 2 * lanes * @blocks.size

// All that a supply says of a product.
pub spec fn Supply.ready(self, product: Int) -> Int {
  opaque

  claim free_now <= result <= no_time

  block = @blocks.get(product.floor_div(lanes)) else return no_time
  ready_in(block, @restocks, product.floor_mod(lanes))
}

pub spec fn Supply.matches(self, stock: [Stock]) -> Bool {
  @products == stock.size
    and every product in 0..stock.size { @ready(product) == readiness_of(stock[product]) }
}

// Whether it's what these edits make of `before`.
pub spec fn Supply.is_after(self, before: Supply, edits: [Edit]) -> Bool {
  @products == before.products and every product in 0..@products {
    @ready(product) == ready_after(edits, product, before.ready(product))
  }
}

// Other modules read the blocks' bits directly.
pub proof fn bits_show_readiness(supply: Supply, product: Int) {
  require 0 <= product < supply.products

  spec (at, lane) = (product / lanes, product % lanes)

  claim at < supply.blocks.size
  claim has_bit(supply.blocks[at].free, lane) == (supply.ready(product) == free_now)
  claim has_bit(supply.blocks[at].waiting, lane) == is_restock(supply.ready(product))
}

// The scan asks for the records that are this far ahead.
const lookahead = 4 * lanes
const records_per_cache_line = cache_line / stock_bytes

pub inline fn readiness_of(record: Stock) -> Readiness {
  // This only wraps when a unit is free now, and then it isn't used.
  shortfall = record.reserved -% record.on_hand
  later = if record.incoming > shortfall { i32(record.restock_at) } else { no_time }
  if record.on_hand > record.reserved { free_now } else { later }
}

// Returns the masks of the free and the waiting products. Lanes past the end are neither.
inline fn masks_at(stock: [Stock], first: Size) -> (u64, u64) {
  proved require first <= stock.size
  claim are_masks_of(result.0, result.1, stock, first)

  if first + lanes <= stock.size { return masks_of(stock[first..first + lanes]) }
  var padded = [Stock {}; lanes]
  padded[..stock.size - first].copy_from(stock[first..])
  masks_of(padded)
}

inline fn masks_of(stock: [Stock]) -> (u64, u64) {
  require stock.size == lanes
  claim are_masks_of(result.0, result.1, stock, 0)

  var ready = [no_time; lanes]
  for k in 0..lanes { ready[k] = readiness_of(stock[k]) }
  free = masks.bitmask_x64(k => ready[k] == free_now)
  (free, masks.bitmask_x64(k => ready[k] != no_time) & ~free)
}

pub simd fn Supply.of(stock: [Stock]) -> Supply {
  claim never panics
  claim result.matches(stock)

  var blocks = List<Block>(), count: Size = 0
  blocks.reserve_exact(stock.size.ceil_div(lanes))
  for at in 0..stock.size.ceil_div(lanes) {
    invariant blocks.size == at and count <= at * lanes
    invariant are_packed(blocks, count, stock)

    (free, waiting) = masks_at(stock, at * lanes)
    proof whole_rank_counts_ones(waiting)
    blocks.push(Block { free, waiting, start: count })
    count += waiting.count_ones()
  }

  var restocks = List<i32>()
  capacity = capacity_for(count, stock.size)
  restocks.reserve_exact(capacity)
  for at, block in blocks {
    invariant restocks.size == if at < blocks.size { blocks[at].start } else { count }
    invariant every minute in restocks { is_restock(minute) }
    invariant every i in 0..at { has_restocks(blocks[i], restocks, stock, i * lanes, lanes) }

    each_lane(block.waiting, k => {
      invariant restocks.size == position(block, k)
      invariant every minute in restocks { is_restock(minute) }
      invariant every i in 0..at { has_restocks(blocks[i], restocks, stock, i * lanes, lanes) }
      invariant has_restocks(block, restocks, stock, at * lanes, k)

      restocks.push(stock[at * lanes + k].restock_at)
    })
  }

  Supply { products: stock.size, blocks, restocks, capacity }
}

pub inline fn Supply.prefetch(self) {
  prefetch_start(@blocks, block_bytes)
  prefetch_start(@restocks, restock_bytes)
}

// Returns the edits that would make it match `stock`, for the products that both have.
pub simd fn Supply.edits_to(self, stock: [Stock]) -> List<Edit> {
  spec shared_products = min(@products, stock.size)

  claim never panics
  claim every change in result { change.product < shared_products }
  claim every product in 0..shared_products {
    ready_after(result, product, @ready(product)) == readiness_of(stock[product])
  }

  var edits = List<Edit>()
  shared = min(@products, stock.size)
  for at, block in @blocks[..shared.ceil_div(lanes)] {
    invariant are_edits_to(edits, self, stock, at * lanes)

    first = at * lanes
    for line in 0..lanes / records_per_cache_line {
      stock.prefetch(first + lookahead + line * records_per_cache_line)
    }

    (free, waiting) = masks_at(stock, first)
    known = lanes_below(shared, first)
    differs =
      (free ^ block.free) | (waiting ^ block.waiting) | @moved_restocks(block, stock, first, known)
    prove every k in 0..lanes {
      if first + k < shared and @ready(first + k) != readiness_of(stock[first + k]) {
        has_bit(differs & known, k)
      }
    }

    each_lane(differs & known, k => {
      invariant are_edits_to(edits, self, stock, first + k)

      edits.push(Edit { product: first + k, ready: readiness_of(stock[first + k]) })
    })
  }

  edits
}

// Returns a bit for each of the block's `known` restocks whose record has another time.
inline fn Supply.moved_restocks(
  self,
  block: Block,
  stock: [Stock],
  first: Size,
  known: u64,
) -> u64 {
  proved require every k in 0..lanes {
    has_bit(known, k) == (first + k < min(@products, stock.size))
  }

  proved require position(block, lanes) <= @restocks.size
  claim every k in 0..lanes {
    if has_bit(block.waiting & known, k)
        and ready_in(block, @restocks, k) != stock[first + k].restock_at {
      has_bit(result, k)
    }
  }

  var moved: u64 = 0, slot = block.start
  each_lane(block.waiting & known, k => {
    invariant if has_bit(known, k) { slot == position(block, k) }
    invariant every j in 0..k {
      if has_bit(block.waiting & known, j)
          and ready_in(block, @restocks, j) != stock[first + j].restock_at {
        has_bit(moved, j)
      }
    }

    moved |= u64(stock[first + k].restock_at != @restocks[slot]) << k
    slot += 1
  })

  moved
}

inline fn Block.slot_of(self, lane: masks.Lane64) -> Size {
  claim result == position(self, lane)

  proof rank_counts_ones(@waiting, lane)
  @start + (@waiting & ((u64(1) << lane) - 1)).count_ones()
}

inline fn Block.end(self) -> Size {
  claim result == position(self, lanes)

  proof whole_rank_counts_ones(@waiting)
  @start + @waiting.count_ones()
}

pub inline fn Supply.readiness(self, product: Size) -> Readiness {
  proved require product < @products
  claim never panics
  claim result == @ready(product)

  (block, lane) = (@blocks[product / lanes], product % lanes)
  if (block.waiting >> lane) & 1 == 1 { return @restocks[block.slot_of(lane)] }
  if (block.free >> lane) & 1 == 1 { free_now } else { no_time }
}

pub inline fn Supply.apply_all(edit self, edits: [Edit]) {
  proved require every change in edits { change.product < @products }
  claim never panics
  claim @is_after(old self, edits)

  for change in edits { @apply(change) }
}

pub inline fn Supply.apply(edit self, change: Edit) {
  proved require change.product < @products
  claim never panics
  claim @products == old @products
  claim every product in 0..@products {
    @ready(product)
      == if product == change.product { change.ready } else { (old self).ready(product) }
  }

  (at, lane) = (change.product / lanes, change.product % lanes)
  will_wait = (change.ready != free_now) & (change.ready != no_time)
  @quiet_until = min(@quiet_until, if change.ready >= @quiet_from { change.ready } else { no_time })
  if (@blocks[at].waiting >> lane) & 1 == 1 {
    if will_wait { return @move_restock(at, lane, change.ready) }
    @remove_restock(at, lane)
  }

  @set_free(at, lane, change.ready == free_now)
  if will_wait { @add_restock(at, lane, change.ready) }
}

inline fn Supply.set_free(edit self, at: Size, lane: masks.Lane64, is_free: Bool) {
  proved require at < @blocks.size and not has_bit(@blocks[at].waiting, lane)
  claim is_edited(self, old self, at, lane, if is_free { free_now } else { no_time })

  @blocks[at].free = (@blocks[at].free & ~(u64(1) << lane)) | (u64(is_free) << lane)
}

inline fn Supply.move_restock(edit self, at: Size, lane: masks.Lane64, restock_at: i32) {
  proved require at < @blocks.size and has_bit(@blocks[at].waiting, lane) and @can_hold(restock_at)
  claim is_edited(self, old self, at, lane, restock_at)

  @restocks[@blocks[at].slot_of(lane)] = restock_at
}

inline fn Supply.remove_restock(edit self, at: Size, lane: masks.Lane64) {
  proved require at < @blocks.size and has_bit(@blocks[at].waiting, lane)
  claim is_edited(self, old self, at, lane, no_time)

  block = @blocks[at]
  slot = block.slot_of(lane)
  for later in slot + 1..block.end() {
    invariant @restocks.size == old @restocks.size
    invariant every i in 0..@restocks.size {
      @restocks[i] == (old @restocks)[if slot <= i < later - 1 { i + 1 } else { i }]
    }

    @restocks[later - 1] = @restocks[later]
  }

  @blocks[at].waiting &= ~(u64(1) << lane)
  proof rank_with_one_more(@blocks[at].waiting, block.waiting, lane)
  prove every k in 0..lanes {
    k == lane or ready_in(@blocks[at], @restocks, k) == ready_in(block, old @restocks, k)
  }
}

fn Supply.add_restock(edit self, at: Size, lane: masks.Lane64, restock_at: i32) {
  proved require at * lanes + lane < @products and @can_hold(restock_at)
  proved require ready_in(@blocks[at], @restocks, lane) == no_time
  claim is_edited(self, old self, at, lane, restock_at)

  if @restocks.size + @blocks[at].waiting.count_ones() >= @capacity { @close_gaps() }
  spec before = self
  block = @blocks[at]
  prove ready_in(block, @restocks, lane) == no_time
  @blocks[at] = Block { ..block, waiting: block.waiting | (u64(1) << lane), start: @restocks.size }
  proof rank_with_one_more(block.waiting, @blocks[at].waiting, lane)
  for slot in block.start..block.slot_of(lane) {
    invariant @restocks == before.restocks + before.restocks[block.start..slot]

    @restocks.push(@restocks[slot])
  }

  @restocks.push(restock_at)
  spec so_far = @restocks
  for slot in block.slot_of(lane)..block.end() {
    invariant @restocks == so_far + before.restocks[position(block, lane)..slot]

    @restocks.push(@restocks[slot])
  }

  prove every k in 0..lanes {
    ready_in(@blocks[at], @restocks, k)
      == if k == lane { restock_at } else { ready_in(block, before.restocks, k) }
  }

  prove every i in 0..@blocks.size {
    every k in 0..lanes {
      i == at
        or ready_in(@blocks[i], @restocks, k) == ready_in(before.blocks[i], before.restocks, k)
    }
  }
}

// Leaves room for any one block, and for enough others that closing the gaps is seldom needed.
fn capacity_for(restocks: Size, products: Size) -> Size {
  restocks + max(min(products, lanes), (restocks + products / lanes) / 8)
}

// The list stays where it is if it can, since the space that it would leave is seldom reused.
fn Supply.close_gaps(edit self) {
  claim @restocks.size <= lanes * @blocks.size
  claim @products == old @products
    and @quiet_from == old @quiet_from
    and @quiet_until == old @quiet_until
  claim every at in 0..@blocks.size {
    every k in 0..lanes {
      ready_in(@blocks[at], @restocks, k) == ready_in((old @blocks)[at], old @restocks, k)
    }
  }

  var live = List<i32>()
  live.reserve_exact(@restocks.size)
  for at, edit block in @blocks {
    invariant every minute in live {
      is_restock(minute) and not (@quiet_from <= minute < @quiet_until)
    }

    invariant every i in 0..@blocks.size {
      was = (old @blocks)[i]
      if i >= at {
        @blocks[i] == was
      } else {
        @blocks[i].free == was.free
          and @blocks[i].waiting == was.waiting
          and position(@blocks[i], lanes) <= live.size
      }
    }

    invariant every j in 0..at {
      every i in 0..j { position(@blocks[i], lanes) <= @blocks[j].start }
    }

    invariant every i in 0..at {
      every k in 0..lanes {
        ready_in(@blocks[i], live, k) == ready_in((old @blocks)[i], @restocks, k)
      }
    }

    start = live.size
    live.extend(@restocks[block.start..block.end()])
    block.start = start
  }

  @restocks.clear()
  wanted = capacity_for(live.size, @products)
  if wanted > @capacity {
    @capacity = wanted
    @restocks.reserve_exact(wanted)
  }

  @restocks.extend(live)
}

// Whether a restock is late at one of these times and not at the other.
pub spec fn lapses(ready: Int, then: Int, now: Int) -> Bool {
  min(then, now) <= ready < max(then, now)
}

// Adds each product whose restock lapses between these times.
pub inline fn Supply.add_lapsed(edit self, then: Minute, now: Minute, edit products: List<Size>) {
  claim never panics
  claim @products == old @products
  claim every product in 0..@products { @ready(product) == (old self).ready(product) }
  claim has_lapsed(products, old products, old self, then, now, @products)

  (early, late) = (min(then, now), max(then, now))
  if @quiet_from <= early and late <= @quiet_until { return }

  var next_due = no_time
  for minute in @restocks {
    next_due = min(next_due, if minute >= now { minute } else { no_time })
  }

  (@quiet_from, @quiet_until) = (now, next_due)

  // There's usually just one, so most blocks can be passed over.
  first = @restocks.find_where(minute => (minute >= early) & (minute < late)) else return
  last = @restocks.find_last_where(minute => (minute >= early) & (minute < late)) else return
  for at, block in @blocks {
    invariant has_lapsed(products, old products, old self, then, now, at * lanes)

    prove every product in at * lanes..(at + 1) * lanes {
      (old self).ready(product) == ready_in(block, @restocks, product - at * lanes)
    }

    if (block.start > last) | (block.end() <= first) { continue }
    block.add_due(@restocks, at * lanes, early, late, edit products)
  }
}

// Adds each of the block's products whose restock is due from `early` up to `late`.
inline fn Block.add_due(
  self,
  restocks: [i32],
  first: Size,
  early: Minute,
  late: Minute,
  edit products: List<Size>,
) {
  proved require position(self, lanes) <= restocks.size
  proved require first <= (1 << 56) - lanes
  claim never panics
  claim has_due(products, old products, self, restocks, first, early, late, lanes)

  var slot = @start
  each_lane(@waiting, k => {
    invariant slot == position(self, k)
    invariant has_due(products, old products, self, restocks, first, early, late, k)

    if (restocks[slot] >= early) & (restocks[slot] < late) { products.push(first + k) }
    slot += 1
  })
}
