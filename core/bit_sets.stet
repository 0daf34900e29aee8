// Sets of products, kept as bits. A set has a mask for each block of 64 products, and a lane is a
// position in a block.

import masks

pub const lanes = 64

// Visits the lane of each bit that's set, lowest first.
pub inline fn each_lane(mask: u64, visit: fn(Int)) {
  var rest = mask
  spec var from = 0
  while rest != 0 {
    invariant every k in 0..lanes { has_bit(rest, k) == (has_bit(mask, k) and k >= from) }

    visit(masks.first_set_bit(rest))
    spec from = masks.first_set_bit(rest) + 1
    rest = masks.clear_first_set_bit(rest)
  }
}

// Whether a product's bit is set, in a list with a mask for each block.
pub spec fn has_product(set: [u64], product: Int) -> Bool {
  has_bit(set.get(product.floor_div(lanes)) else 0, product.floor_mod(lanes))
}

pub inline fn set_product(edit set: [u64], product: Size, is_set: Bool) {
  claim every other: Size {
    has_product(set, other) == if other == product { is_set } else { has_product(old set, other) }
  }

  (at, lane) = (product / lanes, product % lanes)
  set[at] = (set[at] & ~(u64(1) << lane)) | (u64(is_set) << lane)
}

// Adds the product of each bit, for the block that starts at product `first`.
pub inline fn add_lanes(edit products: List<Size>, first: Size, mask: u64) {
  claim every product: Size {
    products.has(product) == ((old products).has(product) or has_bit(mask, product - first))
  }

  each_lane(mask, k => {
    invariant every product: Size {
      products.has(product)
        == ((old products).has(product) or (has_bit(mask, product - first) and product - first < k))
    }

    products.push(first + k)
  })
}

// The lanes of the block that starts at product `first` whose products are below `end`.
pub inline fn lanes_below(end: Int, first: Int) -> u64 {
  claim every k in 0..lanes { has_bit(result, k) == (first + k < end) }
  claim result.count_ones() == min(max(end - first, 0), lanes)

  if end - first >= lanes { ~u64(0) } else { (u64(1) << max(end - first, 0)) - 1 }
}

// Returns the products below `shared` that only one of the sets has.
pub fn differences(one: [u64], other: [u64], shared: Size) -> List<Size> {
  proved require shared <= min(one.size, other.size) * lanes
  claim every product: Size {
    result.has(product)
      == (product < shared and has_product(one, product) != has_product(other, product))
  }

  var products = List<Size>()
  for at in 0..min(one.size, other.size) {
    invariant every product: Size {
      products.has(product)
        == (product < min(shared, at * lanes)
          and has_product(one, product) != has_product(other, product))
    }

    add_lanes(edit products, at * lanes, (one[at] ^ other[at]) & lanes_below(shared, at * lanes))
  }

  products
}

// Returns the set of the products whose flags are true.
pub fn set_of(flags: [Bool]) -> List<u64> {
  claim result.size == flags.size.ceil_div(lanes)
  claim every product in 0..flags.size { has_product(result, product) == flags[product] }

  List.filled_by(
    flags.size.ceil_div(lanes),
    at => mask_of(flags[at * lanes..min((at + 1) * lanes, flags.size)]),
  )
}

inline fn mask_of(flags: [Bool]) -> u64 {
  proved require flags.size <= lanes
  claim every k in 0..flags.size { has_bit(result, k) == flags[k] }

  var mask: u64 = 0
  for k, flag in flags { mask |= u64(flag) << k }

  mask
}
