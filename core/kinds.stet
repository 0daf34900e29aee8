// A branch's products come in only 16 kinds, so one vector holds the promises of them all. This
// works out each kind's arrival from the shelf and from the warehouse, and chooses the earlier.

import masks
import ./chain { Promise }
import ./minutes { Minute, no_time }
import ./timetable { Offer, Timetable }

const kinds = 16

// A sum of the flags below.
pub type Kind = masks.Lane16

pub const cold = 1
pub const free_at_warehouse = 2
pub const free_on_shelf = 4

// The shelf or the warehouse waits for a restock.
pub const waiting = 8

// The flags of 64 products, as a mask for each flag.
pub data Flags { cold: u64, free_at_warehouse: u64, free_on_shelf: u64, waiting: u64 }

// Returns a bit for each product that's of one of these kinds.
pub inline fn Flags.of_kinds(self, wanted: u16) -> u64 {
  var found: u64 = 0, rest = u64(wanted)
  while rest != 0 {
    kind = masks.first_set_bit(rest)
    found |= matching(@cold, kind & cold)
      & matching(@free_at_warehouse, kind & free_at_warehouse)
      & matching(@free_on_shelf, kind & free_on_shelf)
      & matching(@waiting, kind & waiting)
    rest = masks.clear_first_set_bit(rest)
  }

  found
}

inline fn matching(mask: u64, flag: Int) -> u64 {
  if flag != 0 { mask } else { ~mask }
}

// What the units that are free now give each kind. A lane whose arrival is `no_time` has nothing.
pub type Outlook {
  arrivals: [i32; kinds] = [no_time; kinds],
  order_by: [i32; kinds] = [no_time; kinds],
  from_warehouse: u16 = 0,

  // The kinds for which a restock might do as well, so that each product has to be worked out.
  pub readonly unsettled: u16 = 0,

  // The outlook is the same from the time that it was made for through this one.
  pub readonly lasts_until: i32 = -1,
}

type Offers { arrivals: [i32; kinds], order_by: [i32; kinds] }

const all_kinds: [i32; kinds] = [0, 1, 2, 3, 4, 5, 6, 7, 8, 9, 10, 11, 12, 13, 14, 15]

inline fn has(kind: Kind, flag: i32) -> Bool { all_kinds[kind] & flag != 0 }

// What each kind would get from one site, if a unit were free there.
inline fn offers_of(timetable: Timetable, now: Minute) -> Offers {
  (ambient, cooled) = (timetable.offer_from(now, false), timetable.offer_from(now, true))
  var offers = Offers { arrivals: [no_time; kinds], order_by: [no_time; kinds] }
  for k in 0..kinds {
    offers.arrivals[k] = if has(k, cold) { cooled.arrival } else { ambient.arrival }
    offers.order_by[k] = if has(k, cold) { cooled.order_by } else { ambient.order_by }
  }

  offers
}

pub simd fn Outlook.new(
  shelf_timetable: Timetable,
  warehouse_timetable: Timetable,
  now: Minute,
) -> Outlook {
  (shelf, warehouse) = (offers_of(shelf_timetable, now), offers_of(warehouse_timetable, now))
  var outlook = Outlook {}, is_warehouse = [i32(0); kinds], rival = [no_time; kinds]
  for k in 0..kinds {
    by_shelf = if has(k, free_on_shelf) { shelf.arrivals[k] } else { no_time }
    by_warehouse = if has(k, free_at_warehouse) { warehouse.arrivals[k] } else { no_time }
    wins = beats(
      Offer { arrival: by_warehouse, order_by: warehouse.order_by[k] },
      Offer { arrival: by_shelf, order_by: shelf.order_by[k] },
    )

    outlook.arrivals[k] = min(by_shelf, by_warehouse)
    outlook.order_by[k] = if wins { warehouse.order_by[k] } else { shelf.order_by[k] }
    is_warehouse[k] = i32(wins)

    // A restock can't arrive sooner than a unit that's free now at the same site would.
    rival[k] = min(
      if has(k, free_on_shelf) { no_time } else { shelf.arrivals[k] },
      if has(k, free_at_warehouse) { no_time } else { warehouse.arrivals[k] },
    )
  }

  outlook.from_warehouse = masks.bitmask_x16(k => is_warehouse[k] != 0)
  outlook.unsettled = masks.bitmask_x16(k => has(k, waiting) & (rival[k] <= outlook.arrivals[k]))
  outlook.lasts_until = min(
    min(shelf.order_by[0], shelf.order_by[cold]),
    min(warehouse.order_by[0], warehouse.order_by[cold]),
  )

  outlook
}

// The earlier arrival wins, and then the later expiry.
pub inline fn beats(a: Offer, b: Offer) -> Bool {
  (a.arrival < b.arrival) | ((a.arrival == b.arrival) & (a.order_by > b.order_by))
}

pub inline fn Outlook.is_settled(self, kind: Kind) -> Bool { (@unsettled >> kind) & 1 == 0 }

pub inline fn Outlook.arrival(self, kind: Kind) -> i32 { @arrivals[kind] }

pub inline fn Outlook.promise(self, kind: Kind) -> Promise? {
  offer = Offer { arrival: @arrivals[kind], order_by: @order_by[kind] }
  promise_of(offer, (@from_warehouse >> kind) & 1 == 1)
}

pub inline fn promise_of(offer: Offer, is_from_warehouse: Bool) -> Promise? {
  if offer.arrival == no_time { return none }
  Promise {
    arrival: Minute(offer.arrival),
    order_by: Minute(offer.order_by),
    source: if is_from_warehouse { :warehouse } else { :shelf },
  }
}

// Returns a bit for each kind whose arrival differs.
pub inline fn Outlook.moved_since(self, before: Outlook) -> u16 {
  masks.bitmask_x16(k => @arrivals[k] != before.arrivals[k])
}
