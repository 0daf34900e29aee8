// What all the branches share: the time, which products must stay cold, and the warehouses' stock.

import masks
import parallel
import ./chain { Chain }
import ./kinds
import ./minutes { Minute }
import ./supply { Supply, each_lane, free_now, lanes, lanes_below }

pub type Depot {
  pub readonly supply: Supply,

  // Each product's kind, but for the shelf's flags. One byte is quicker to read than three bits.
  pub readonly kinds: List<u8>,

  // The products whose promises the last step may have changed here, at any branch.
  pub readonly touched: List<Size>,
}

pub type Network {
  pub readonly now: Minute,
  pub readonly products: Size,
  pub readonly cold: List<u64>,
  pub readonly depots: List<Depot>,
}

pub fn Network.empty() -> Network { Network { now: 0, products: 0, cold: [], depots: [] } }

// Returns the network of `chain`, with what's been touched since this one.
pub fn Network.refreshed(self, chain: Chain, now: Minute) -> Network {
  products = chain.must_stay_cold.size
  cold = masks_of(chain.must_stay_cold)
  var reclassed = List<Size>()
  for at in 0..min(cold.size, @cold.size) {
    known = lanes_below(min(products, @products), at * lanes)
    each_lane((cold[at] ^ @cold[at]) & known, k => reclassed.push(at * lanes + k))
  }

  depots = parallel.filled_by(chain.warehouses.size, at => {
    stock = chain.warehouses[at].stock
    var touched = copy reclassed
    if @depots.get(at) is some(before) {
      for change in before.supply.edits_to(stock) { touched.push(change.product) }
      before.supply.add_lapsed(@now, now, edit touched)
      touched.retain(product => product < products)
    }

    Depot(Supply.of(stock), cold, touched)
  })

  Network { now, products, cold, depots }
}

fn masks_of(flags: [Bool]) -> List<u64> {
  flags.chunks(lanes).map(part => {
    var mask: u64 = 0
    for k, flag in part { mask |= u64(flag) << k }
    mask
  })
}

simd fn Depot.new(take supply: Supply, cold: [u64], take touched: List<Size>) -> Depot {
  var all = List.filled(supply.blocks.size * lanes, u8(0))
  for at, block in supply.blocks {
    edit part = all[at * lanes..at * lanes + lanes]
    is_cold = cold[at]
    for k in 0..lanes {
      part[k] = flag(is_cold, k, kinds.cold)
        | flag(block.free, k, kinds.free_at_warehouse)
        | flag(block.waiting, k, kinds.waiting)
    }
  }

  Depot { supply, kinds: all, touched }
}

inline fn flag(mask: u64, lane: masks.Lane64, value: u8) -> u8 {
  if (mask >> lane) & 1 == 1 { value } else { 0 }
}
