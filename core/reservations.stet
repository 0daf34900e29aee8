// Works out the stock changes that reserve a paid quote's units. It reads only the branch, its
// warehouse and the quote's own records.

import ./basket { Item, Parcel, Quote }
import ./basket_rules { are_listed }
import ./branch_faults { BranchFault, fault_in }
import ./chain { Chain, Place, Run, Site, Source, Stock, StockChange, has_record }
import ./minutes { Minute }
import ./pickups { Pickup, capacity, pickup_for, would_spoil }
import ./reservation_rules { Payment, is_a_quote }

// Why nothing was reserved. Each number is a product, and not a position in the quote.
pub type Refusal =
  | unknown_branch
  | unknown_warehouse
  | uneven_lists
  | expired
  | unknown_product(Size)
  | malformed_quote
  | not_free(Size)
  | too_many_reserved(Size)
  | cannot_send(Source)

Refusal is Shown {
  fn text(self) -> Text {
    match self {
      :unknown_branch => BranchFault.unknown_branch.text()
      :unknown_warehouse => BranchFault.unknown_warehouse.text()
      :uneven_lists => BranchFault.uneven_lists.text()
      :expired => "the quote had expired when it was paid for"
      :unknown_product(product) => "product {product} lacks a record"
      :malformed_quote => "the quote's parcels or items are empty, repeated or out of order"
      :not_free(product) => "the quote's units of product {product} are no longer free"
      :too_many_reserved(product) =>
        "product {product} would have more reserved than its record can count"
      :cannot_send(source) => "the {source}'s parcel can no longer be sent as it was quoted"
    }
  }
}

pub fn reservation_for(
  chain: Chain,
  branch: Int,
  quote: Quote,
  paid_at: Minute,
) -> List<StockChange> fails Refusal {
  spec payment = Payment { chain, branch, quote, paid_at }

  claim never panics
  claim terminates
  claim succeeds == payment.can_be_accepted()
  claim if fails refusal { payment.has_first_fault(refusal) }
  claim if succeeds { payment.reserves(result, quote.parcels) }

  check(chain, branch, quote, paid_at)

  var changes = List<StockChange>()
  var pickups: [Pickup?; 2] = [none; 2]  // A quote that's well formed has two parcels at most.
  for at, parcel in quote.parcels {
    invariant payment.reserves(changes, quote.parcels[..at])
    invariant every earlier in quote.parcels[..at] { payment.can_reserve(earlier, earlier.items) }
    invariant every i in 0..at {
      earlier = quote.parcels[i]
      pickups[i] == pickup_for(sender_of(chain, branch, earlier.source).site, earlier.run, paid_at)
    }

    spec before = changes
    Sender { place, site, .. } = sender_of(chain, branch, parcel.source)
    pickup = pickup_for(site, parcel.run, paid_at)
    pickups[at] = pickup
    for i, item in parcel.items {
      invariant changes.size == before.size + i and changes[..before.size] == before
      invariant payment.can_reserve(parcel, parcel.items[..i])
      invariant every j in 0..i {
        payment.reserves_item(changes[before.size + j], parcel.source, parcel.items[j])
      }

      stock = with_reserved(site.stock[item.product], item, pickup, paid_at)
      changes.push(StockChange { place, product: item.product, stock })
    }
  }

  // This refusal comes after those for any parcel's stock.
  for at, parcel in quote.parcels {
    invariant payment.can_still_send(quote.parcels[..at])

    if not can_go(parcel, pickups[at], chain, branch) { fail :cannot_send(parcel.source) }
  }

  changes
}

fn check(chain: Chain, branch: Int, quote: Quote, paid_at: Minute) fails Refusal {
  spec payment = Payment { chain, branch, quote, paid_at }

  claim succeeds == payment.is_timely_and_well_formed()
  claim if fails refusal { payment.has_first_fault(refusal) }

  if fault_in(chain, branch) is some(fault) { fail fault.refusal }
  if paid_at > quote.order_by { fail :expired }
  for parcel in quote.parcels {
    for item in parcel.items {
      if not has_record(chain, branch, item.product) { fail :unknown_product(item.product) }
    }
  }

  if not is_well_formed(quote) { fail :malformed_quote }
}

// A checkout may have stored its quote and built it again. If that named a record twice, an update
// would keep only the last change, and a negative quantity would free someone else's units.
fn is_well_formed(quote: Quote) -> Bool {
  claim result == is_a_quote(quote)

  match quote.parcels {
    [only] => is_listing(only.items)
    [a, b] =>
      a.source == :shelf and b.source == :warehouse and is_listing(a.items) and is_listing(b.items)
    else => false
  }
}

fn is_listing(items: [Item]) -> Bool {
  claim result == (items.size > 0 and are_listed(items))

  for at, item in items {
    if item.quantity <= 0 or (at > 0 and items[at - 1].product >= item.product) { return false }
  }

  items.size > 0
}

// The site that a parcel goes from, and the runs that take it to the branch's customers.
data Sender { place: Place, site: read Site, runs: [Run] }

inline fn sender_of(chain: Chain, branch: Size, source: Source) -> Sender {
  here = chain.branches[branch]
  match source {
    :shelf => Sender { place: :branch(branch), site: here.shelf, runs: here.shelf_runs }
    :warehouse => Sender {
      place: :warehouse(here.warehouse),
      site: chain.warehouses[here.warehouse],
      runs: here.warehouse_runs,
    }
  }
}

// Returns the record with the item's units reserved too.
fn with_reserved(stock: Stock, item: Item, pickup: Pickup?, paid_at: Minute) -> Stock
    fails Refusal {
  if not is_free(item.quantity, stock, pickup, paid_at) { fail :not_free(item.product) }
  reserved = u32.of(item.quantity + stock.reserved) else fail :too_many_reserved(item.product)
  Stock { ..stock, reserved }
}

// A quote holds nothing, so another customer may have paid for its units since. A missed pickup and
// a lack of cooling are left to `can_go`, so units on hand are free whatever the run.
fn is_free(quantity: Int, stock: Stock, pickup: Pickup?, paid_at: Minute) -> Bool {
  quantity <= Int(stock.on_hand) - stock.reserved
    or quantity <= capacity(pickup, stock, is_cold: false, ordered: paid_at)
}

// Whether a parcel whose units are free can still go on its run. The runs, the hours, the packing
// time and what must stay cold may all have changed since it was quoted.
fn can_go(parcel: Parcel, pickup: Pickup?, chain: Chain, branch: Size) -> Bool {
  is_cold = parcel.items.any(item => chain.must_stay_cold[item.product])
  if pickup is none or would_spoil(parcel.run, is_cold) { return false }
  sender_of(chain, branch, parcel.source).runs.has(parcel.run)
}
