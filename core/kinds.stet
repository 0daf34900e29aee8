// A branch's products come in only 16 kinds, so one vector holds the promises of them all. This
// works out each kind's arrival from the shelf and from the warehouse, and chooses the earlier.

import masks
import ./chain { Promise, Source }
import ./minutes { Minute, no_time }
import ./route { Offer }
import ./timetable { Timetable }

const kinds = 16

// A sum of the flags below.
pub type Kind = masks.Lane16

pub const cold = 1
pub const free_at_warehouse = 2
pub const free_on_shelf = 4

// The shelf or the warehouse waits for a restock.
pub const waiting = 8

// The flags of 64 products, as a mask for each flag.
pub data Flags { cold: u64, free_at_warehouse: u64, free_on_shelf: u64, waiting: u64 }

// Returns a bit for each product that's of one of these kinds.
pub inline fn Flags.of_kinds(self, wanted: u16) -> u64 {
  var found: u64 = 0, rest = u64(wanted)
  while rest != 0 {
    kind = masks.first_set_bit(rest)
    found |= matching(@cold, kind & cold)
      & matching(@free_at_warehouse, kind & free_at_warehouse)
      & matching(@free_on_shelf, kind & free_on_shelf)
      & matching(@waiting, kind & waiting)
    rest = masks.clear_first_set_bit(rest)
  }

  found
}

inline fn matching(mask: u64, flag: Int) -> u64 {
  if flag != 0 { mask } else { ~mask }
}

// What the units that are free now give each kind.
pub type Outlook {
  // For each kind, a position in `promises` or `no_choice`, to which `needs_search` may be added.
  choices: [u8; kinds],

  // The shelf's promises for ambient and cold products, and then the warehouse's. One that no run
  // backs is never chosen.
  promises: [Promise; 4],

  // For each kind, its promise's arrival or `no_time`.
  arrivals: [i32; kinds],

  // The outlook is the same from the time that it was made for through this one.
  pub readonly lasts_until: i32,
}

const from_warehouse = 2
const no_choice = 4

// A restock might do as well as the choice, so each product of this kind has to be worked out.
const needs_search = 8

type Offers { arrivals: [i32; kinds], order_by: [i32; kinds] }

const all_kinds: [i32; kinds] = [0, 1, 2, 3, 4, 5, 6, 7, 8, 9, 10, 11, 12, 13, 14, 15]

inline fn has(kind: Kind, flag: i32) -> Bool { all_kinds[kind] & flag != 0 }

// What each kind would get from one site, if a unit were free there.
inline fn offers_of(timetable: Timetable, now: Minute) -> Offers {
  (ambient, cooled) = (timetable.offer_from(now, false), timetable.offer_from(now, true))
  var offers = Offers { arrivals: [no_time; kinds], order_by: [no_time; kinds] }
  for k in 0..kinds {
    offers.arrivals[k] = if has(k, cold) { cooled.arrival } else { ambient.arrival }
    offers.order_by[k] = if has(k, cold) { cooled.order_by } else { ambient.order_by }
  }

  offers
}

inline fn Offers.promise(self, kind: Kind, source: Source) -> Promise {
  if @arrivals[kind] == no_time { return Promise { arrival: 0, order_by: 0, source } }
  Promise { arrival: Minute(@arrivals[kind]), order_by: Minute(@order_by[kind]), source }
}

pub simd fn Outlook.new(
  shelf_timetable: Timetable,
  warehouse_timetable: Timetable,
  now: Minute,
) -> Outlook {
  (shelf, warehouse) = (offers_of(shelf_timetable, now), offers_of(warehouse_timetable, now))
  var choices = [u8(0); kinds], arrivals = [no_time; kinds]
  for k in 0..kinds {
    by_shelf = if has(k, free_on_shelf) { shelf.arrivals[k] } else { no_time }
    by_warehouse = if has(k, free_at_warehouse) { warehouse.arrivals[k] } else { no_time }
    warehouse_wins = beats(
      Offer { arrival: by_warehouse, order_by: warehouse.order_by[k] },
      Offer { arrival: by_shelf, order_by: shelf.order_by[k] },
    )

    arrivals[k] = min(by_shelf, by_warehouse)
    winner = (all_kinds[k] & cold) | (if warehouse_wins { i32(from_warehouse) } else { 0 })
    choice = if arrivals[k] == no_time { i32(no_choice) } else { winner }

    // A restock can't arrive sooner than a unit that's free now at the same site would.
    rival = min(
      if has(k, free_on_shelf) { no_time } else { shelf.arrivals[k] },
      if has(k, free_at_warehouse) { no_time } else { warehouse.arrivals[k] },
    )

    is_unsettled = has(k, waiting) & (rival <= arrivals[k])
    choices[k] = u8(if is_unsettled { choice | needs_search } else { choice })
  }

  Outlook {
    choices,
    promises: [
      shelf.promise(0, :shelf),
      shelf.promise(cold, :shelf),
      warehouse.promise(0, :warehouse),
      warehouse.promise(cold, :warehouse),
    ],
    arrivals,
    lasts_until: min(
      min(shelf.order_by[0], shelf.order_by[cold]),
      min(warehouse.order_by[0], warehouse.order_by[cold]),
    ),
  }
}

// The earlier arrival wins, and then the later expiry.
pub inline fn beats(a: Offer, b: Offer) -> Bool {
  (a.arrival < b.arrival) | ((a.arrival == b.arrival) & (a.order_by > b.order_by))
}

// Returns the kind's promise. If a restock might do as well, it asks `search`.
pub inline fn Outlook.promise(self, kind: Kind, search: fn() -> Promise?) -> Promise? {
  choice = @choices[kind]
  if choice < no_choice { return @promises[choice] }
  if choice == no_choice { none } else { search() }
}

pub inline fn Outlook.promise_without_restocks(self, kind: Kind) -> Promise? {
  @promises.get(@choices[kind] % needs_search)
}

pub inline fn Outlook.is_settled(self, kind: Kind) -> Bool { @choices[kind] < needs_search }

pub inline fn Outlook.arrival(self, kind: Kind) -> i32 { @arrivals[kind] }

// Returns a bit for each kind that needs a search.
pub inline fn Outlook.unsettled(self) -> u16 { masks.bitmask_x16(k => not @is_settled(k)) }

// Returns a bit for each kind whose arrival differs.
pub inline fn Outlook.moved_since(self, before: Outlook) -> u16 {
  masks.bitmask_x16(k => @arrivals[k] != before.arrivals[k])
}
