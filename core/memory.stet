// A refresh reads far more than the caches hold, so whatever it needs next is in main memory.
// Asking for all of it at once is several times quicker than waiting for each piece in turn.

pub const cache_line = 64

// Asks for the start of a list, up to a page of it. From there the processor reads ahead by itself.
// `item_bytes` is an item's size in memory, which is kept as a constant beside its type. A wrong
// one only costs time.
pub inline fn prefetch_start<T: Any>(items: [T], item_bytes: Size) {
  for at in 0..min(items.size, 4096 / item_bytes) by max(cache_line / item_bytes, 1) {
    items.prefetch(at)
  }
}
