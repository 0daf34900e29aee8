// Makes small, crowded chains from a seed, so that ties, closed doors and late restocks are common.

import promises { Branch, Chain, Hours, Minute, Opening, Run, Site, Stock }
import random

// Everything in a world happens within this many minutes of its start.
pub const span = 48

pub type World { rng: random.Rng, pub readonly start: Int }

// A world lies at the very start of time, in 2027, or at the very end.
pub fn World.new(seed: u32) -> World {
  var rng = random.new(seed)
  start = [0, 30_000_000, 0x7fff_fffe - span][rng.below(3)]
  World { rng, start }
}

pub fn World.below(edit self, n: Int) -> Int { @rng.below(n) }

pub fn World.minute(edit self) -> Minute { Minute(@start + @below(span + 1)) }

fn World.units(edit self) -> u32 {
  u32(if @below(10) == 0 { 0xffff_ffff - @below(2) } else { @below(3) })
}

pub fn World.stock(edit self) -> Stock {
  Stock { on_hand: @units(), reserved: @units(), incoming: @units(), restock_at: @minute() }
}

pub fn World.runs(edit self, most: Int) -> List<Run> {
  List.filled_by(@below(most + 1), _ => {
    cutoff = @minute()
    arrival = Minute(min(Int(cutoff) + @below(12), @start + span))
    Run { cutoff, arrival, is_cooled: @below(2) == 0 }
  })
}

pub fn World.site(edit self, products: Size) -> Site {
  openings = List.filled_by(@below(8), _ => {
    opens = @start + @below(span)
    Opening { opens: Minute(opens), closes: Minute(min(opens + 1 + @below(24), @start + span)) }
  })

  Site {
    hours: Hours(openings),
    packing_minutes: if @below(30) == 0 { 0xffff_ffff } else { u32(@below(5)) },
    stock: List.filled_by(products, _ => @stock()),
  }
}

pub fn World.chain(edit self, branches: Size, products: Size) -> Chain {
  most_runs = [4, 12, 60][@below(3)]
  Chain {
    must_stay_cold: List.filled_by(products, _ => @below(2) == 0),
    warehouses: List.filled_by(2, _ => @site(products)),
    branches: List.filled_by(branches, _ => Branch {
      shelf: @site(products),
      shelf_runs: @runs(most_runs),
      warehouse: @below(2),
      warehouse_runs: @runs(most_runs),
    }),
  }
}
