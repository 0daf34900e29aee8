# Notes

## Open questions about the spec
None.

## Rules that must always hold
1. A refrigerated item is never promised by an uncooled courier.
2. Reserved stock never counts as available, whether it's on hand or still to come.
3. Ordering later never gives an earlier arrival from the same data.
4. The promise is the earliest arrival that stock, opening hours and cutoffs really allow, and
   matches the plain version to the minute. From uneven lists there's none, by rule 15.
5. A promise holds until it expires, and no longer.
6. Every label that's new or changed is reported, and no other. So a label whose arrival and expiry
   are both as before is never reported.
7. An update gives the same answers as making its changes to the chain and refreshing, at the later
   of its given minute and the board's own.
8. A website that stores the arrival and expiry of just the reported labels has the board's own
   arrival and expiry for every product at every branch, after every refresh and update.
9. A basket's quote can be kept. Its parcels hold exactly the basket, no reserved unit is counted,
   and nothing cold goes uncooled.
10. No allowed delivery beats the quote, and "no delivery" means that there's none. A basket of one
    unit gets exactly that product's promise.
11. From the same data, a quote stays the same through its expiry, and ordering later or ordering
    more never gives an earlier arrival.
12. A reservation's changes reserve exactly the quote's units, at the sites that send them, and
    alter nothing else.
13. A basket is reserved whole or not at all.
14. A payment is accepted only if the given chain can still send every parcel as quoted, with
    nothing cold going uncooled.
15. Nothing is promised, quoted or reserved from uneven lists.
16. An update never moves a board back in time.

## Other rules
The owner has decided these:
- A label is the arrival together with its `order_by`, or "unavailable". It has changed if either
  minute is earlier or later than at the last successful refresh or update, whatever the cause. The
  source isn't part of it, and changes that cancel out within one update don't count.
- A late restock stops counting until it's booked in or given a new time. So a promise that rests on
  a restock expires when the restock is due.
- A warehouse order goes straight to the customer, so the warehouse's hours count and the branch's
  don't. Each branch has one warehouse.
- The last run is the same board's last refresh or update. Nothing is saved, so after a restart
  every label is reported once.
- Products, branches and warehouses keep their positions, and new ones go at the end. That's the
  caller's job, since the data can't show a move. README.md says how to withdraw a product or a
  branch.
- A basket goes in one parcel from the shelf or the warehouse, or in one from each if the customer
  accepts. A product's units may be divided between them. No parcel is empty.
- A parcel goes whole on one run. It's packed once, starting when the order is placed and all its
  units are free. If it needs more than the unreserved units on hand, it rests on that restock.
- The quote is the delivery with the earliest arrival. Ties go to fewer parcels, the earlier first
  parcel, the later expiry, more units from the shelf (lowest product first), and then each parcel's
  later cutoff and uncooled run.
- A reservation has one change for each product of each parcel, in the quote's order. Each is the
  given chain's record with more reserved, even where the parcel rests on a restock.
- The lists are uneven if `must_stay_cold`, the branch's shelf and its warehouse don't all have the
  same number of products. Other sites' lists don't matter to `promise_for`, a quote or a payment.
- A refused reservation names the first of these: a missing branch or warehouse, uneven lists, a
  payment after the quote's expiry, and the first product that lacks a record. The minute of expiry
  is in time.
- A payment is also refused if its quote is malformed, if its units are no longer free, or if a
  reserved count would pass 4,294,967,295.
- The last reason for a refusal is the first parcel that couldn't go on its very run if it were
  ordered at the minute of payment. It doesn't matter that a better delivery has appeared.

These are the package's own:
- Of two equal arrivals, the one that expires later is promised. If that ties too, it's the shelf's.
- If an update changes a record more than once, the last change counts.
- A courier who comes at the very minute of opening or closing can collect.
- A product or a branch that's new to the end of its list has all its labels reported. One that's
  dropped from the end isn't reported.
- A basket's line that has a zero quantity and also an unknown product fails for its quantity.
- After a missing record, a refusal names a malformed quote, and then the first product whose units
  aren't free or can't be counted. If both are so, it's named as not free.
- At payment, units are free as they are for a quote. A restock counts only if it isn't late, and
  leaves time to pack for the parcel's run. So if the site is now shut at the cutoff, units that
  rest on a restock are refused as not free.
