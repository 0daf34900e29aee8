# Reviews

## 2027-01-08, at 5ada67b: no bug found
All of this was tried from a separate program that added the package with `stet add`:
- 3,000 random chains, each through 40 refreshes and updates, against a new model, with and without
  AVX-512. All 50 million promises and every list of changed labels agreed. They had ties, the first
  and last minutes, counts near 2^32, a clock that went back, and lists that grew, shrank or were
  empty. On the way, 14,000 baskets were paid for at their expiry, and the reserved units added up.
- The ticket's changes and refusals, README.md's three examples, the demo, extreme branch numbers
  and quantities, a restock moved to each side of the payment and of the packing deadline, and a
  refresh in a canceled task and in a stopped one.
- Large chains: 100,000 branches, 5 million products, and 2,000 x 10,000. A one-line quote with its
  reservation took under a microsecond in each. Making every restock late at once, or moving every
  branch to another warehouse, took a third of a second at most.

### Gaps for the owner to decide
None of these breaks the spec, but each could hurt a user. They're worst first, and each was seen
with the chain of the ticket "Reserve the units of an accepted quote", quoted at branch 0 at 540.

1. **A payment is accepted for a delivery that can no longer be made.** 3 paracetamol are quoted on
   uncooled run A. They're still reserved if, before payment, paracetamol is marked cold, A is
   canceled, the branch shuts, or its packing takes too long for A. If the branch gets another
   warehouse, a warehouse parcel is reserved there, for a run that it doesn't have. Should these be
   refused? The first would send a cold item uncooled.
2. **A reservation can be lost with no warning.** Two customers each pay for 3 of the 5 free
   paracetamol before either's changes are made. Both succeed, `reserved` ends at 7 and not 10, and
   2 more are still offered. Likewise, if all 52 insulin are reserved on the board but not in the
   chain, the next refresh promises insulin again. The checkout alone has to prevent both.
3. **A quote is taken on trust.** Paying twice for one quote of 2 paracetamol, as a retry might,
   reserves 4. Given branch 1, branch 0's quote reserves branch 1's stock. An insulin quote that's
   edited to go on run A and expire at 5000 is accepted at 2000, so a quote mustn't come back from
   the customer's browser.
4. **A customer who pays in time can be refused** for reasons that the ticket doesn't list, which
   are NOTES.md's open questions. Of two who pay in turn for 3 paracetamol, the second gets
   `:not_free`. So does a quote of 3 inhalers that's paid at 550, if their restock has moved to 766.
   Also, `minute_of` rounds up, so a payment one second into the minute of expiry is `:expired`.
5. **A board's clock can go back.** After a refresh at 590, an update that's given the payment's
   minute, 585, publishes four expired labels again (660, order by 585). README.md's example passes
   the same minute for both, but an update needs the present one.
6. **A dropped branch or product isn't reported.** Refreshing without branch 1, or without the
   inhalers, reports no label, so a website keeps those promises until they expire.
7. **A quote slows with the square of the timetable.** One unit takes 1 ms with two weeks of hourly
   runs on both routes, 0.4 s with a year of them, and 3.3 s with a year of one every 15 minutes.
