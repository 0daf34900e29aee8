// A small chain that's easy to follow by hand. Its times count from midnight on the first day.

import promises { Branch, Chain, Hours, Minute, Opening, Run, Site, Stock }

pub const aspirin = 0
pub const insulin = 1

pub fn at(hour: Int, minute: Int = 0) -> Minute { Minute(hour * 60 + minute) }

// The branch is open from 8:00 to 20:00 on two days, and packs in 15 minutes. The warehouse never
// closes, and packs in an hour. Both products have the same stock.
pub fn town(shelf: Stock, warehouse: Stock) -> Chain {
  branch = Branch {
    shelf: Site {
      hours: Hours([
        Opening { opens: at(8), closes: at(20) },
        Opening { opens: at(32), closes: at(44) },
      ]),
      packing_minutes: 15,
      stock: [shelf, shelf],
    },
    shelf_runs: [
      Run { cutoff: at(10), arrival: at(11), is_cooled: false },
      Run { cutoff: at(14), arrival: at(16), is_cooled: true },
      Run { cutoff: at(21), arrival: at(22), is_cooled: true },  // The branch has closed by then.
      Run { cutoff: at(32), arrival: at(34), is_cooled: false },
    ],
    warehouse: 0,
    warehouse_runs: [
      Run { cutoff: at(18), arrival: at(23), is_cooled: false },
      Run { cutoff: at(30), arrival: at(36), is_cooled: true },
    ],
  }

  always_open = Hours([Opening { opens: 0, closes: at(48) }])
  Chain {
    must_stay_cold: [false, true],
    warehouses: [Site { hours: always_open, packing_minutes: 60, stock: [warehouse, warehouse] }],
    branches: [branch],
  }
}
