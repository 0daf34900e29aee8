// An arrival and its expiry, in the form that the tuned code compares them.

import ./chain { Promise }
import ./minutes { no_time }

// What an order gets, as plain numbers that fit in lanes. The arrival is `no_time` if no run is
// left.
pub data Offer { arrival: i32, order_by: i32 }

pub const no_offer = Offer { arrival: no_time, order_by: no_time }

// What the website shows of a promise, which is all but its source.
pub inline fn label_of(promise: Promise?) -> Offer {
  made = promise else return no_offer
  Offer { arrival: made.arrival, order_by: made.order_by }
}
