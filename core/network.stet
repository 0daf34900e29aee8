// What all the branches share: the time, which products must stay cold, and the warehouses' stock.

import masks
import parallel
import ./bit_sets { differences, has_product, lanes, set_of }
import ./chain { Chain, Stock }
import ./edits { Edits, edits_at }
import ./kinds
import ./minutes { Minute }
import ./rules { fits_together }
import ./supply { Edit, Supply, bits_show_readiness, free_now, is_restock, lapses }

pub type Depot {
  pub readonly supply: Supply,

  // The products whose promises the last step may have changed, at any branch that this serves.
  pub readonly touched: List<Size>,
}
  // Every branch works through the list, so no product may be in it twice.
  claim every j in 0..@touched.size {
    every i in 0..j { @touched[i] != @touched[j] }
  }

fn Depot.new(take supply: Supply, take touched: List<Size>) -> Depot {
  claim identical(result.supply, supply)
  claim every product: Size { result.touched.has(product) == touched.has(product) }

  touched.sort()
  touched.dedup()
  Depot { supply, touched }
}

type KindByte = u8 where it < 16

pub type Network {
  pub readonly now: Minute,
  pub readonly products: Size,
  pub readonly cold: List<u64>,
  pub readonly depots: List<Depot>,

  // For each warehouse in turn, each product's kind without the shelf's flags. This repeats the
  // fields above, since one byte is quicker to read than three bits.
  pub readonly kinds: List<KindByte>,
}
  claim @cold.size == @products.ceil_div(lanes)
  claim every depot in @depots { depot.supply.products == @products }
  claim are_kinds_of(@kinds, @products, @cold, @depots)

pub spec fn Network.is_cold(self, product: Int) -> Bool { has_product(@cold, product) }

spec fn kind_at(depot: Depot, cold: [u64], product: Int) -> Int {
  ready = depot.supply.ready(product)
  kinds.kind_with(has_product(cold, product), ready == free_now, false, is_restock(ready))
}

spec fn are_kinds_of(all: [KindByte], products: Size, cold: [u64], depots: [Depot]) -> Bool {
  opaque
  all.size == depots.size * products
    and every at in 0..depots.size { has_kinds(all, at * products, depots[at], cold, products) }
}

// Whether the list has, from `start` on, the kinds of the depot's products below `end`.
spec fn has_kinds(all: [KindByte], start: Int, depot: Depot, cold: [u64], end: Int) -> Bool {
  0 <= start
    and start + end <= all.size
    and every i in start..start + end { all[i] == kind_at(depot, cold, i - start) }
}

pub proof fn kinds_repeat_the_fields(network: Network, warehouse: Size, product: Size) {
  require warehouse < network.depots.size, product < network.products

  spec at = warehouse * network.products + product

  claim at < network.kinds.size
  claim network.kinds[at] == kind_at(network.depots[warehouse], network.cold, product)
}

// Whether it has the chain's cold products and warehouse stock.
pub spec fn Network.matches(self, chain: Chain) -> Bool {
  @products == chain.must_stay_cold.size
    and (every product in 0..@products { @is_cold(product) == chain.must_stay_cold[product] })
    and @depots.size == chain.warehouses.size
    and every at in 0..@depots.size { @depots[at].supply.matches(chain.warehouses[at].stock) }
}

// Whether the depots of both networks list what's been touched since `before`.
pub spec fn Network.follows(self, before: Network) -> Bool {
  shared = min(@products, before.products)
  every at in 0..min(@depots.size, before.depots.size) {
    @depots[at].follows(before.depots[at], before.now, @now, shared)
      and every product in 0..shared {
        @is_cold(product) == before.is_cold(product) or @depots[at].touched.has(product)
      }
  }
}

// Whether just products below `shared` are touched, and the others' stock counts as it did before.
spec fn Depot.follows(self, before: Depot, then: Minute, now: Minute, shared: Size) -> Bool {
  (every product in @touched { product < shared }) and every product in 0..shared {
    ready = before.supply.ready(product)
    @touched.has(product) or (@supply.ready(product) == ready and not lapses(ready, then, now))
  }
}

pub fn Network.empty() -> Network {
  claim result.products == 0 and result.depots.is_empty() and result.now == 0

  Network { now: 0, products: 0, cold: [], depots: [], kinds: [] }
}

// Returns the network of `chain`, with what's been touched since this one.
pub fn Network.refreshed(self, chain: Chain, now: Minute) -> Network {
  proved require fits_together(chain)
  claim never panics except [Network.new]
  claim result.now == now and result.matches(chain) and result.follows(self)

  products = chain.must_stay_cold.size
  cold = set_of(chain.must_stay_cold)
  reclassed = differences(cold, @cold, min(products, @products))
  Network(now, products, cold, @refreshed_depots(chain, reclassed, now))
}

fn Network.refreshed_depots(self, chain: Chain, reclassed: [Size], now: Minute) -> List<Depot> {
  spec shared = min(@products, chain.must_stay_cold.size)

  proved require fits_together(chain) and every product in reclassed { product < shared }
  claim never panics
  claim result.size == chain.warehouses.size
  claim every at, depot in result { depot.supply.matches(chain.warehouses[at].stock) }
  claim every at in 0..min(result.size, @depots.size) {
    result[at].follows(@depots[at], @now, now, shared)
      and every product in reclassed { result[at].touched.has(product) }
  }

  parallel.filled_by(chain.warehouses.size, at => {
    stock = chain.warehouses[at].stock
    before = @depots.get(at) else return Depot { supply: Supply.of(stock), touched: [] }
    before.refreshed(stock, reclassed, @now, now)
  })
}

fn Depot.refreshed(self, stock: [Stock], reclassed: [Size], then: Minute, now: Minute) -> Depot {
  spec shared = min(@supply.products, stock.size)

  proved require every product in reclassed { product < shared }
  claim never panics
  claim result.supply.matches(stock) and result.follows(self, then, now, shared)
  claim every product in reclassed { result.touched.has(product) }

  edited = @edited(@supply.edits_to(stock), then, now)
  var supply = take edited.supply, touched = edited.touched + reclassed
  if stock.size != @supply.products {
    supply = Supply.of(stock)
    touched.retain(product => product < stock.size)
  }

  Depot(supply, touched)
}

// Returns the network after the warehouses' edits, with what's been touched since this one.
pub fn Network.updated(self, edits: Edits, now: Minute) -> Network {
  proved require every at in 0..@depots.size {
    edits.covers(:warehouse(at))
      and every change in edits_at(edits.changes, :warehouse(at)) { change.product < @products }
  }

  claim never panics except [Network.new]
  claim result.now == now and result.products == @products and result.cold == @cold
  claim result.depots.size == @depots.size and result.follows(self)
  claim every at in 0..@depots.size {
    result.depots[at].supply.is_after(@depots[at].supply, edits_at(edits.changes, :warehouse(at)))
  }

  depots =
    List.filled_by(@depots.size, at => @depots[at].edited(edits.at(:warehouse(at)), @now, now))
  Network(now, @products, @cold, depots)
}

simd fn Depot.edited(self, edits: [Edit], then: Minute, now: Minute) -> Depot {
  proved require every change in edits { change.product < @supply.products }
  claim never panics
  claim result.supply.is_after(@supply, edits) and result.follows(self, then, now, @supply.products)

  var supply = @supply, touched = List<Size>()
  supply.add_lapsed(then, now, edit touched)
  for change in edits {
    if supply.readiness(change.product) == change.ready { continue }
    supply.apply(change)
    touched.push(change.product)
  }

  Depot(supply, touched)
}

simd fn Network.new(
  now: Minute,
  products: Size,
  take cold: List<u64>,
  take depots: List<Depot>,
) -> Network {
  proved require cold.size == products.ceil_div(lanes)
  proved require every depot in depots { depot.supply.products == products }
  claim result.now == now and result.products == products and result.cold == cold
  claim identical(result.depots, depots)

  var all = List<KindByte>()

  // This is the one guard that isn't proved. It needs more records than any memory could hold.
  all.reserve_exact(depots.size * products)
  for depot in depots { add_kinds(edit all, depot, cold) }

  Network { now, products, cold, depots, kinds: all }
}

inline fn add_kinds(edit all: List<KindByte>, depot: Depot, cold: [u64]) {
  proved require cold.size == depot.supply.blocks.size
  claim (old all).is_prefix_of(all) and all.size == old all.size + depot.supply.products
  claim has_kinds(all, old all.size, depot, cold, depot.supply.products)

  products = depot.supply.products
  for at, block in depot.supply.blocks {
    invariant (old all).is_prefix_of(all) and all.size == old all.size + min(at * lanes, products)
    invariant has_kinds(all, old all.size, depot, cold, min(at * lanes, products))

    is_cold = cold[at]
    var part = [KindByte(0); lanes]
    for k in 0..lanes {
      invariant every j in 0..k {
        part[j] == kinds.kind_with(
          has_bit(is_cold, j),
          has_bit(block.free, j),
          false,
          has_bit(block.waiting, j),
        )
      }

      part[k] = flag(is_cold, k, kinds.cold)
        | flag(block.free, k, kinds.free_at_warehouse)
        | flag(block.waiting, k, kinds.waiting)
    }

    prove every k in 0..min(lanes, products - at * lanes) {
      part[k] == kind_at(depot, cold, at * lanes + k)
    } by {
      bits_show_readiness(depot.supply, at * lanes + k)
    }

    all.extend(part[..min(lanes, products - at * lanes)])
  }
}

inline fn flag(mask: u64, lane: masks.Lane64, value: u8) -> u8 {
  if (mask >> lane) & 1 == 1 { value } else { 0 }
}
