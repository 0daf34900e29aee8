# Notes

## Open questions about the spec
- **Does a late restock still count?** Here it doesn't. Once its time has passed and the units
  aren't on hand, nobody knows when they'll come. So a promise that rests on a restock expires when
  the restock is due, and comes back when the units are booked in or given a new time.
- **Does a warehouse order pass through the branch?** Here it goes straight to the customer, so the
  warehouse's hours count and the branch's don't. Each branch has one warehouse.
- **What is a label?** Here it's the arrival minute, or "unavailable". A promise whose expiry or
  source changes, with the same arrival, isn't a changed label, even if it now expires sooner. So a
  website has to read each expiry from the board. If it's meant to store them, as for a countdown on
  a cached page, a new expiry should count as a changed label. The wording is the website's job.
- **Is "the last run" in the same process?** Here it's the last refresh or update of the same
  board. Nothing is saved, so after a restart every label is reported once.

## Rules that must always hold
1. A refrigerated item is never promised by an uncooled courier.
2. Reserved stock never counts as available, whether it's on hand or still to come.
3. Ordering later never gives an earlier arrival from the same data.
4. The promise is the earliest arrival that stock, opening hours and cutoffs really allow, and
   matches the plain version to the minute.
5. A promise holds until it expires, and no longer.
6. Every label that changed is reported, and no other.
7. An update gives the same answers as making its changes to the chain and refreshing.

## Other rules
- Of two equal arrivals, the one that expires later is promised. If that ties too, it's the shelf's.
- If an update changes a record more than once, the last change counts.
- A courier who comes at the very minute of opening or closing can collect.
- A product or a branch that's new to the end of its list has all its labels reported. One that's
  dropped from the end isn't reported.
