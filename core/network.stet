// What all the branches share: the time, which products must stay cold, and the warehouses' stock.

import masks
import parallel
import ./chain { Chain, Stock }
import ./edits { Edits }
import ./kinds
import ./minutes { Minute }
import ./supply { Edit, Supply, each_lane, lanes, lanes_below }

pub type Depot {
  pub readonly supply: Supply,

  // The products whose promises the last step may have changed, at any branch that this serves.
  pub readonly touched: List<Size>,
}

type KindByte = u8 where it < 16

pub type Network {
  pub readonly now: Minute,
  pub readonly products: Size,
  pub readonly cold: List<u64>,
  pub readonly depots: List<Depot>,

  // For each warehouse in turn, each product's kind without the shelf's flags. This repeats the
  // fields above, since one byte is quicker to read than three bits.
  pub readonly kinds: List<KindByte>,
}

pub fn Network.empty() -> Network {
  Network { now: 0, products: 0, cold: [], depots: [], kinds: [] }
}

// Returns the network of `chain`, with what's been touched since this one.
pub fn Network.refreshed(self, chain: Chain, now: Minute) -> Network {
  products = chain.must_stay_cold.size
  cold = masks_of(chain.must_stay_cold)
  var reclassed = List<Size>()
  for at in 0..min(cold.size, @cold.size) {
    known = lanes_below(min(products, @products), at * lanes)
    each_lane((cold[at] ^ @cold[at]) & known, k => reclassed.push(at * lanes + k))
  }

  depots = parallel.filled_by(chain.warehouses.size, at => {
    stock = chain.warehouses[at].stock
    before = @depots.get(at) else return Depot { supply: Supply.of(stock), touched: [] }
    var depot = before.edited(before.supply.edits_to(stock), @now, now)
    depot.touched.extend(reclassed)
    if products != @products {
      depot.supply = Supply.of(stock)
      depot.touched.retain(product => product < products)
    }

    depot
  })

  Network(now, products, cold, depots)
}

// Returns the network after the warehouses' edits, with what's been touched since this one.
pub fn Network.updated(self, edits: Edits, now: Minute) -> Network {
  depots =
    List.filled_by(@depots.size, at => @depots[at].edited(edits.at(:warehouse(at)), @now, now))
  Network(now, @products, @cold, depots)
}

simd fn Depot.edited(self, edits: [Edit], then: Minute, now: Minute) -> Depot {
  var depot = Depot { supply: @supply, touched: [] }
  depot.supply.add_lapsed(then, now, edit depot.touched)
  for change in edits {
    if depot.supply.readiness(change.product) == change.ready { continue }
    depot.supply.apply(change)
    depot.touched.push(change.product)
  }

  depot
}

fn masks_of(flags: [Bool]) -> List<u64> {
  flags.chunks(lanes).map(part => {
    var mask: u64 = 0
    for k, flag in part { mask |= u64(flag) << k }
    mask
  })
}

simd fn Network.new(
  now: Minute,
  products: Size,
  take cold: List<u64>,
  take depots: List<Depot>,
) -> Network {
  var all = List<KindByte>()
  all.reserve_exact(depots.size * products)
  for depot in depots {
    for at, block in depot.supply.blocks {
      is_cold = cold[at]
      var part = [KindByte(0); lanes]
      for k in 0..lanes {
        part[k] = flag(is_cold, k, kinds.cold)
          | flag(block.free, k, kinds.free_at_warehouse)
          | flag(block.waiting, k, kinds.waiting)
      }

      all.extend(part[..min(lanes, products - at * lanes)])
    }
  }

  Network { now, products, cold, depots, kinds: all }
}

inline fn flag(mask: u64, lane: masks.Lane64, value: u8) -> u8 {
  if (mask >> lane) & 1 == 1 { value } else { 0 }
}
