# Notes

## Open questions about the spec
None.

## Rules that must always hold
1. Nothing that must stay cold is promised, quoted or accepted for payment on an uncooled courier.
2. Reserved stock never counts as available to a promise, a quote or a payment, whether it's on hand
   or still to come.
3. From the same data, a promise or a quote stays the same through its expiry, and no longer.
   Ordering later or ordering more never gives an earlier arrival.
4. The promise is the earliest arrival that stock, opening hours and cutoffs really allow, and
   matches the plain version to the minute. From uneven lists there's none, by rule 10.
5. A quote holds exactly the basket, and can be kept. No allowed delivery beats it, and "no
   delivery" means that there's none. A basket of one unit gets exactly that product's promise.
6. Every label that's new or changed is reported, and no other. So a website that stores just the
   reported labels has the board's own arrival and expiry for every product at every branch, after
   every refresh and update.
7. An update gives the same answers as making its changes to the chain and refreshing, at the later
   of its given minute and the board's own. So it never moves a board back in time.
8. A basket is reserved whole or not at all. The changes reserve exactly the quote's units, at the
   sites that send them, and alter nothing else.
9. A payment is accepted only if the given chain can still send every parcel as quoted.
10. Nothing is promised, quoted or reserved from uneven lists.

## Other rules
The owner has decided these:
- Changes that cancel out within one update don't change a label.
- A parcel's packing starts when the order is placed and all its units are free. If it needs more
  than the unreserved units on hand, it rests on that restock.

These are the package's own:
- If an update changes a record more than once, the last change counts.
- A courier who comes at the very minute of opening or closing can collect.
- A product or a branch that's new to the end of its list has all its labels reported. One that's
  dropped from the end isn't reported.
- A basket's line that has a zero quantity and also an unknown product fails for its quantity.
- If a product's units aren't free and also can't be counted, a refusal names it as not free.
- At payment, units are free as they are for a quote. A restock counts only if it isn't late, and
  leaves time to pack for the parcel's run. So if the site is now shut at the cutoff, units that
  rest on a restock are refused as not free.
