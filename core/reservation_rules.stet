// What makes a reservation or its refusal right. This is only for claims, and calls none of the
// code that works reservations out.

import ./basket { Item, Parcel, Quote }
import ./basket_rules { are_listed, can_send, has_sites, is_known }
import ./chain { Chain, Place, Source, Stock, StockChange, has_even_lists }
import ./minutes { Minute }
import ./reservations { Refusal }
import ./rules { free_units, site_and_runs }

pub data Payment { chain: Chain, branch: Int, quote: Quote, paid_at: Minute }

pub spec fn is_a_quote(quote: Quote) -> Bool {
  (quote.parcels.size == 1
      or (quote.parcels is [a, b] and a.source == :shelf and b.source == :warehouse))
    and every parcel in quote.parcels { parcel.items.size > 0 and are_listed(parcel.items) }
}

// Whether the units are on hand and unreserved, or will be in time to be packed for the run.
pub spec fn Payment.has_free(self, parcel: Parcel, item: Item) -> Bool {
  if not is_known(@chain, @branch, item.product) { return false }
  site = site_and_runs(@chain, @branch, parcel.source).0
  stock = site.stock[item.product]
  item.quantity + stock.reserved <= stock.on_hand or any start: Minute {
    site.hours.can_pack(start, parcel.run.cutoff, site.packing_minutes)
      and item.quantity <= free_units(stock, @paid_at, start)
  }
}

pub spec fn Payment.can_count(self, parcel: Parcel, item: Item) -> Bool {
  is_known(@chain, @branch, item.product)
    and site_and_runs(@chain, @branch, parcel.source).0.stock[item.product].reserved + item.quantity
      <= 0xffff_ffff
}

pub spec fn Payment.has_records(self, items: [Item]) -> Bool {
  every item in items { is_known(@chain, @branch, item.product) }
}

pub spec fn Payment.can_reserve(self, parcel: Parcel, items: [Item]) -> Bool {
  every item in items { @has_free(parcel, item) and @can_count(parcel, item) }
}

// Whether each parcel could go as it's quoted, if it were ordered at the minute of payment.
pub spec fn Payment.can_still_send(self, parcels: [Parcel]) -> Bool {
  every parcel in parcels { can_send(parcel, @chain, @branch, @paid_at) }
}

// Whether it's in time, for a well-formed quote whose records the chain has in even lists. It may
// still be refused for the counts of stock, or for a parcel that can't be sent.
pub spec fn Payment.is_timely_and_well_formed(self) -> Bool {
  has_sites(@chain, @branch)
    and has_even_lists(@chain, @branch)
    and @paid_at <= @quote.order_by
    and (every parcel in @quote.parcels { @has_records(parcel.items) })
    and is_a_quote(@quote)
}

pub spec fn Payment.can_be_accepted(self) -> Bool {
  @is_timely_and_well_formed()
    and (every parcel in @quote.parcels { @can_reserve(parcel, parcel.items) })
    and @can_still_send(@quote.parcels)
}

pub spec fn Payment.has_first_fault(self, refusal: Refusal) -> Bool {
  parcels = @quote.parcels
  if not (0 <= @branch < @chain.branches.size) { return refusal is :unknown_branch }
  if not has_sites(@chain, @branch) { return refusal is :unknown_warehouse }
  if not has_even_lists(@chain, @branch) { return refusal is :uneven_lists }
  if @paid_at > @quote.order_by { return refusal is :expired }
  if not (every parcel in parcels { @has_records(parcel.items) }) {
    return any at, parcel in parcels {
      (every earlier in parcels[..at] { @has_records(earlier.items) })
        and any i, item in parcel.items {
          @has_records(parcel.items[..i])
            and not is_known(@chain, @branch, item.product)
            and refusal == :unknown_product(item.product)
        }
    }
  }

  if not is_a_quote(@quote) { return refusal is :malformed_quote }
  if not (every parcel in parcels { @can_reserve(parcel, parcel.items) }) {
    return any at, parcel in parcels {
      (every earlier in parcels[..at] { @can_reserve(earlier, earlier.items) })
        and any i, item in parcel.items {
          @can_reserve(parcel, parcel.items[..i]) and @refuses(parcel, item, refusal)
        }
    }
  }

  any at, parcel in parcels {
    @can_still_send(parcels[..at])
      and not can_send(parcel, @chain, @branch, @paid_at)
      and refusal == :cannot_send(parcel.source)
  }
}

pub spec fn Payment.refuses(self, parcel: Parcel, item: Item, refusal: Refusal) -> Bool {
  if not @has_free(parcel, item) { return refusal == :not_free(item.product) }
  not @can_count(parcel, item) and refusal == :too_many_reserved(item.product)
}

pub spec fn is_raised(after: Stock, before: Stock, units: Int) -> Bool {
  after.reserved == before.reserved + units
    and after == Stock { ..before, reserved: after.reserved }
}

pub spec fn Payment.sends_from(self, place: Place, source: Source) -> Bool {
  has_sites(@chain, @branch) and match place {
    :branch(at) => source == :shelf and at == @branch
    :warehouse(at) => source == :warehouse and at == @chain.branches[@branch].warehouse
  }
}

pub spec fn Payment.reserves_item(self, change: StockChange, source: Source, item: Item) -> Bool {
  is_known(@chain, @branch, item.product)
    and @sends_from(change.place, source)
    and change.product == item.product
    and is_raised(
      change.stock,
      site_and_runs(@chain, @branch, source).0.stock[item.product],
      item.quantity,
    )
}

// Whether there's one change for each item of each of these parcels, in order.
pub spec fn Payment.reserves(self, changes: [StockChange], parcels: [Parcel]) -> Bool {
  decreases parcels.size

  last = parcels.last() else return changes.size == 0
  first = changes.size - last.items.size
  first >= 0
    and @reserves(changes[..first], parcels[..parcels.size - 1])
    and every i, item in last.items { @reserves_item(changes[first + i], last.source, item) }
}
