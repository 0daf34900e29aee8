// A branch's products come in only 16 kinds, so one vector holds the promises of them all. This
// works out each kind's arrival from the shelf and from the warehouse, and chooses the earlier.

import masks
import ./chain { Promise, Source }
import ./minutes { Minute, no_time }
import ./offers { Offer, no_offer }
import ./route { Route, choose, is_better, offer_after_waiting }
import ./timetable { Timetable }

const kinds = 16

// A sum of the flags below.
pub type Kind = masks.Lane16

pub const cold = 1
pub const free_at_warehouse = 2
pub const free_on_shelf = 4

// The shelf or the warehouse waits for a restock.
pub const waiting = 8

pub spec fn kind_with(
  is_cold: Bool,
  is_at_warehouse: Bool,
  is_on_shelf: Bool,
  is_waiting: Bool,
) -> Kind {
  Int(is_cold) * cold
    + Int(is_at_warehouse) * free_at_warehouse
    + Int(is_on_shelf) * free_on_shelf
    + Int(is_waiting) * waiting
}

pub spec fn has_flag(kind: Kind, flag: Int) -> Bool { kind & flag != 0 }

// The flags of 64 products, as a mask for each flag.
pub data Flags { cold: u64, free_at_warehouse: u64, free_on_shelf: u64, waiting: u64 }

pub spec fn Flags.kind_at(self, lane: Int) -> Kind {
  kind_with(
    has_bit(@cold, lane),
    has_bit(@free_at_warehouse, lane),
    has_bit(@free_on_shelf, lane),
    has_bit(@waiting, lane),
  )
}

// Returns a bit for each product that's of one of these kinds.
pub inline fn Flags.of_kinds(self, wanted: u16) -> u64 {
  claim every k in 0..64 { has_bit(result, k) == has_bit(wanted, @kind_at(k)) }

  var found: u64 = 0, rest = u64(wanted)
  while rest != 0 {
    invariant every kind in 0..64 {
      if has_bit(rest, kind) { kind < kinds and has_bit(wanted, kind) }
    }

    invariant every k in 0..64 {
      has_bit(found, k) == (has_bit(wanted, @kind_at(k)) and not has_bit(rest, @kind_at(k)))
    }

    found |= @of_kind(masks.first_set_bit(rest))
    rest = masks.clear_first_set_bit(rest)
  }

  found
}

inline fn Flags.of_kind(self, kind: Int) -> u64 {
  proved require 0 <= kind < kinds
  claim every k in 0..64 { has_bit(result, k) == (@kind_at(k) == kind) }

  matching(@cold, kind & cold)
    & matching(@free_at_warehouse, kind & free_at_warehouse)
    & matching(@free_on_shelf, kind & free_on_shelf)
    & matching(@waiting, kind & waiting)
}

inline fn matching(mask: u64, flag: Int) -> u64 {
  if flag != 0 { mask } else { ~mask }
}

// For claims: what each site would offer an ambient and a cold product, if a unit were free there.
pub data Prospects { shelf: [Offer; 2], warehouse: [Offer; 2] }

pub spec fn Prospects.of(shelf: Route, warehouse: Route, now: Minute) -> Prospects {
  Prospects {
    shelf: [shelf.offer(now, false), shelf.offer(now, true)],
    warehouse: [warehouse.offer(now, false), warehouse.offer(now, true)],
  }
}

// The shelf's and the warehouse's offers for this kind, from the sites that have a free unit, or
// else from those that don't.
pub spec fn Prospects.offers(self, kind: Kind, is_free: Bool) -> (Offer, Offer) {
  at = Int(has_flag(kind, cold))
  (
    if has_flag(kind, free_on_shelf) == is_free { @shelf[at] } else { no_offer },
    if has_flag(kind, free_at_warehouse) == is_free { @warehouse[at] } else { no_offer },
  )
}

pub spec fn Prospects.promise(self, kind: Kind) -> Promise? {
  (shelf, warehouse) = @offers(kind, true)
  choose(shelf, warehouse)
}

// The arrival and the expiry of the kind's promise, or `no_offer`.
pub spec fn Prospects.label(self, kind: Kind) -> Offer {
  (shelf, warehouse) = @offers(kind, true)
  if is_better(warehouse, shelf) { warehouse } else { shelf }
}

// Whether no restock could arrive as soon as the units that are free.
pub spec fn Prospects.settles(self, kind: Kind) -> Bool {
  (shelf, warehouse) = @offers(kind, false)
  not has_flag(kind, waiting) or @label(kind).arrival < min(shelf.arrival, warehouse.arrival)
}

// What the units that are free now give each kind.
pub type Outlook {
  // For each kind, a position in `promises` or `no_choice`, to which `needs_search` may be added.
  choices: [u8; kinds],

  // The shelf's promises for ambient and cold products, and then the warehouse's. One that no run
  // backs is never chosen.
  promises: [Promise; 4],

  // For each kind, its promise's arrival and expiry, or `no_offer`.
  labels: Offers,

  // The outlook is the same from the time that it was made for through this one.
  pub readonly lasts_until: i32,
  pub readonly prospects: ProofOnly<Prospects>,
}
  claim every kind in 0..kinds {
    @choices[kind] < 2 * needs_search
      and @choices[kind] % needs_search <= no_choice
      and @promises.get(@choices[kind] % needs_search) == @prospects.promise(kind)
      and @labels.at(kind) == @prospects.label(kind)
      and (@choices[kind] < needs_search) == @prospects.settles(kind)
  }
  claim every at in 0..2 {
    @lasts_until <= min(@prospects.shelf[at].order_by, @prospects.warehouse[at].order_by)
  }

pub proof fn an_outlook_lasts(
  outlook: Outlook,
  shelf: Route,
  warehouse: Route,
  then: Minute,
  now: Minute,
) {
  require outlook.prospects == Prospects.of(shelf, warehouse, then),
    then <= now <= outlook.lasts_until
  claim outlook.prospects == Prospects.of(shelf, warehouse, now)

  offer_after_waiting(shelf, then, now, false)
  offer_after_waiting(shelf, then, now, true)
  offer_after_waiting(warehouse, then, now, false)
  offer_after_waiting(warehouse, then, now, true)
}

const from_warehouse = 2
const no_choice = 4

// A restock might do as well as the choice, so each product of this kind has to be worked out.
const needs_search = 8

type Offers { arrivals: [i32; kinds], order_by: [i32; kinds] }

const no_offers = Offers { arrivals: [no_time; kinds], order_by: [no_time; kinds] }

inline fn Offers.at(self, kind: Kind) -> Offer {
  Offer { arrival: @arrivals[kind], order_by: @order_by[kind] }
}

const all_kinds: [i32; kinds] = [0, 1, 2, 3, 4, 5, 6, 7, 8, 9, 10, 11, 12, 13, 14, 15]

inline fn has(kind: Kind, flag: i32) -> Bool {
  claim result == has_flag(kind, flag)

  all_kinds[kind] & flag != 0
}

// What each kind would get from one site, if a unit were free there.
inline fn offers_of(timetable: Timetable, now: Minute) -> Offers {
  claim every k in 0..kinds {
    result.at(k) == timetable.route.offer(now, has_flag(k, cold))
  }

  (ambient, cooled) = (timetable.offer_from(now, false), timetable.offer_from(now, true))
  var offers = no_offers
  for k in 0..kinds {
    offers.arrivals[k] = if has(k, cold) { cooled.arrival } else { ambient.arrival }
    offers.order_by[k] = if has(k, cold) { cooled.order_by } else { ambient.order_by }
  }

  offers
}

inline fn Offers.promise(self, kind: Kind, source: Source) -> Promise {
  if @arrivals[kind] == no_time { return Promise { arrival: 0, order_by: 0, source } }
  Promise { arrival: Minute(@arrivals[kind]), order_by: Minute(@order_by[kind]), source }
}

// Whether this is the kind's choice and its label.
spec fn is_chosen(choice: u8, label: Offer, prospects: Prospects, kind: Kind) -> Bool {
  position = match prospects.promise(kind) {
    none => no_choice
    some(promise) => Int(has_flag(kind, cold))
      + if promise.source == :warehouse { from_warehouse } else { 0 }
  }

  label == prospects.label(kind)
    and choice == position + if prospects.settles(kind) { 0 } else { needs_search }
}

pub simd fn Outlook.new(
  shelf_timetable: Timetable,
  warehouse_timetable: Timetable,
  now: Minute,
) -> Outlook {
  spec prospects = Prospects.of(shelf_timetable.route, warehouse_timetable.route, now)

  claim result.prospects == prospects

  (shelf, warehouse) = (offers_of(shelf_timetable, now), offers_of(warehouse_timetable, now))
  var choices = [u8(0); kinds], labels = no_offers
  for k in 0..kinds {
    // Each lane decides its own kind, and leaves the earlier ones alone.
    invariant every kind in 0..k { is_chosen(choices[kind], labels.at(kind), prospects, kind) }

    by_shelf = if has(k, free_on_shelf) { shelf.arrivals[k] } else { no_time }
    by_warehouse = if has(k, free_at_warehouse) { warehouse.arrivals[k] } else { no_time }
    warehouse_wins = beats(
      Offer { arrival: by_warehouse, order_by: warehouse.order_by[k] },
      Offer { arrival: by_shelf, order_by: shelf.order_by[k] },
    )

    arrival = min(by_shelf, by_warehouse)
    order_by = if warehouse_wins { warehouse.order_by[k] } else { shelf.order_by[k] }
    labels.arrivals[k] = arrival
    labels.order_by[k] = if arrival == no_time { no_time } else { order_by }
    winner = (all_kinds[k] & cold) | (if warehouse_wins { i32(from_warehouse) } else { 0 })
    choice = if arrival == no_time { i32(no_choice) } else { winner }

    // A restock can't arrive sooner than a unit that's free now at the same site would.
    rival = min(
      if has(k, free_on_shelf) { no_time } else { shelf.arrivals[k] },
      if has(k, free_at_warehouse) { no_time } else { warehouse.arrivals[k] },
    )

    is_unsettled = has(k, waiting) & (rival <= arrival)
    choices[k] = u8(if is_unsettled { choice | needs_search } else { choice })
    prove is_chosen(choices[k], labels.at(k), prospects, k)
  }

  Outlook {
    choices,
    promises: [
      shelf.promise(0, :shelf),
      shelf.promise(cold, :shelf),
      warehouse.promise(0, :warehouse),
      warehouse.promise(cold, :warehouse),
    ],
    labels,
    lasts_until: min(
      min(shelf.order_by[0], shelf.order_by[cold]),
      min(warehouse.order_by[0], warehouse.order_by[cold]),
    ),
    prospects: proof_only(prospects),
  }
}

// The earlier arrival wins, and then the later expiry.
pub inline fn beats(a: Offer, b: Offer) -> Bool {
  (a.arrival < b.arrival) | ((a.arrival == b.arrival) & (a.order_by > b.order_by))
}

// Returns the kind's promise. If a restock might do as well, it asks `search`.
pub inline fn Outlook.promise(self, kind: Kind, search: fn() -> Promise?) -> Promise? {
  choice = @choices[kind]
  if choice < no_choice { return @promises[choice] }
  if choice == no_choice { none } else { search() }
}

pub inline fn Outlook.promise_without_restocks(self, kind: Kind) -> Promise? {
  claim result == @prospects.promise(kind)

  @promises.get(@choices[kind] % needs_search)
}

pub inline fn Outlook.is_settled(self, kind: Kind) -> Bool {
  claim result == @prospects.settles(kind)

  @choices[kind] < needs_search
}

pub inline fn Outlook.label(self, kind: Kind) -> Offer {
  claim result == @prospects.label(kind)

  @labels.at(kind)
}

// Returns a bit for each kind that needs a search.
pub inline fn Outlook.unsettled(self) -> u16 {
  claim every kind in 0..kinds { has_bit(result, kind) == not @prospects.settles(kind) }

  masks.bitmask_x16(k => not @is_settled(k))
}

// Returns a bit for each kind whose label differs.
pub inline fn Outlook.moved_since(self, before: Outlook) -> u16 {
  claim every kind in 0..kinds {
    has_bit(result, kind) == (@prospects.label(kind) != before.prospects.label(kind))
  }

  masks.bitmask_x16(k => @labels.at(k) != before.labels.at(k))
}
