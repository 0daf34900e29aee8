// Works out the earliest honest delivery time for every product at every branch of a pharmacy
// chain. Describe the chain in a Chain, keep a Board, and call its `refresh` whenever stock or the
// time has moved on, or its `update` if you know which stock records changed. At the checkout,
// call `quote_for` with the whole basket, and `reservation_for` when it's paid for. README.md has
// examples.

pub module

import ./core/basket
import ./core/basket_rules
import ./core/board
import ./core/chain as records
import ./core/changed_labels
import ./core/hours
import ./core/minutes
import ./core/plain
import ./core/quotes
import ./core/reservation_rules
import ./core/reservations
import ./core/rules

pub type Minute = minutes.Minute
pub type Opening = hours.Opening
pub type Hours = hours.Hours
pub type Stock = records.Stock
pub type Run = records.Run
pub type Site = records.Site
pub type Branch = records.Branch
pub type Chain = records.Chain
pub type Place = records.Place
pub type StockChange = records.StockChange
pub type Source = records.Source
pub type Promise = records.Promise
pub type Board = board.Board
pub type Changes = changed_labels.Changes
pub type Problem = board.Problem
pub type UnknownRecord = board.UnknownRecord
pub type Line = basket.Line
pub type Item = basket.Item
pub type Parcel = basket.Parcel
pub type Quote = basket.Quote
pub type Shortfall = basket.Shortfall
pub type Answer = basket.Answer
pub type BadOrder = basket.BadOrder
pub type Refusal = reservations.Refusal

// Rounds up to a whole minute. Returns none if that's before 1970 or past early 6053.
pub fn minute_of(moment: Moment) -> Minute? {
  claim never panics
  claim every minute: Minute {
    (result == minute) == (moment_of(minute) - 1m < moment <= moment_of(minute))
  }

  minutes.minute_of(moment)
}

pub fn moment_of(minute: Minute) -> Moment {
  claim never panics
  claim result == Moment.epoch() + 1m * minute

  minutes.moment_of(minute)
}

// Works out one promise by the plain version, with no board. Returns none if no courier can deliver
// the product, or if the cold list, the branch's shelf and its warehouse don't all have the same
// number of products. It panics if the chain lacks the branch, its warehouse or their records of
// the product. The last check of an order that's being paid for is `reservation_for`.
pub fn promise_for(chain: Chain, branch: Size, product: Size, now: Minute) -> Promise? {
  require records.has_record(chain, branch, product)
  claim never panics
  claim terminates
  claim rules.is_right(result, chain, branch, product, now)

  plain.promise_for(chain, branch, product, now)
}

// Returns the best delivery of a whole basket that's ordered at `now`, or says that there's none.
// Lines for the same product add up. It reserves nothing.
pub fn quote_for(
  chain: Chain,
  branch: Int,
  now: Minute,
  lines: [Line],
  accepts_two_parcels: Bool,
) -> Answer fails BadOrder {
  spec order = basket_rules.Order { chain, branch, now, lines, accepts_two_parcels }

  claim never panics
  claim terminates
  claim succeeds == basket_rules.is_good_input(chain, branch, lines)
  claim if fails fault { basket_rules.is_first_fault(fault, chain, branch, lines) }
  claim if succeeds { basket_rules.is_best(result, order) }
  claim if succeeds and result is :no_delivery(found) {
    basket_rules.are_the_shortfalls(found, order)
  }

  quotes.quote_for(chain, branch, now, lines, accepts_two_parcels)
}

// Returns the stock changes that reserve all of a quote's units, one for each product of each
// parcel, in the quote's order. It changes nothing itself. Each change replaces a whole record, so
// make them to the chain before it's used for another payment.
pub fn reservation_for(
  chain: Chain,
  branch: Int,
  quote: Quote,
  paid_at: Minute,
) -> List<StockChange> fails Refusal {
  spec payment = reservation_rules.Payment { chain, branch, quote, paid_at }

  claim never panics
  claim terminates
  claim succeeds == payment.can_be_accepted()
  claim if fails refusal { payment.has_first_fault(refusal) }
  claim if succeeds { payment.reserves(result, quote.parcels) }

  reservations.reservation_for(chain, branch, quote, paid_at)
}
