# Reviews

## 2027-01-08, at 5ada67b: no bug found
All of this was tried from a separate program that added the package with `stet add`:
- 3,000 random chains, each through 40 refreshes and updates, against a new model, with and without
  AVX-512. All 50 million promises and every list of changed labels agreed. They had ties, the first
  and last minutes, counts near 2^32, a clock that went back, and lists that grew, shrank or were
  empty. On the way, 14,000 baskets were paid for at their expiry, and the reserved units added up.
- The ticket's changes and refusals, README.md's three examples, the demo, extreme branch numbers
  and quantities, a restock moved to each side of the payment and of the packing deadline, and a
  refresh in a canceled task and in a stopped one.
- Large chains: 100,000 branches, 5 million products, and 2,000 x 10,000. A one-line quote with its
  reservation took under a microsecond in each. Making every restock late at once, or moving every
  branch to another warehouse, took a third of a second at most.

### Gaps for the owner to decide
None of these breaks the spec, but each could hurt a user. They're worst first, and each was seen
with the chain of the ticket "Reserve the units of an accepted quote", quoted at branch 0 at 540.

1. **A payment is accepted for a delivery that can no longer be made.** 3 paracetamol are quoted on
   uncooled run A. They're still reserved if, before payment, paracetamol is marked cold, A is
   canceled, the branch shuts, or its packing takes too long for A. If the branch gets another
   warehouse, a warehouse parcel is reserved there, for a run that it doesn't have. Should these be
   refused? The first would send a cold item uncooled.
2. **A reservation can be lost with no warning.** Two customers each pay for 3 of the 5 free
   paracetamol before either's changes are made. Both succeed, `reserved` ends at 7 and not 10, and
   2 more are still offered. Likewise, if all 52 insulin are reserved on the board but not in the
   chain, the next refresh promises insulin again. The checkout alone has to prevent both.
3. **A quote is taken on trust.** Paying twice for one quote of 2 paracetamol, as a retry might,
   reserves 4. Given branch 1, branch 0's quote reserves branch 1's stock. An insulin quote that's
   edited to go on run A and expire at 5000 is accepted at 2000, so a quote mustn't come back from
   the customer's browser.
4. **A customer who pays in time can be refused** for reasons that the ticket doesn't list, which
   are NOTES.md's open questions. Of two who pay in turn for 3 paracetamol, the second gets
   `:not_free`. So does a quote of 3 inhalers that's paid at 550, if their restock has moved to 766.
   Also, `minute_of` rounds up, so a payment one second into the minute of expiry is `:expired`.
5. **A board's clock can go back.** After a refresh at 590, an update that's given the payment's
   minute, 585, publishes four expired labels again (660, order by 585). README.md's example passes
   the same minute for both, but an update needs the present one.
6. **A dropped branch or product isn't reported.** Refreshing without branch 1, or without the
   inhalers, reports no label, so a website keeps those promises until they expire.
7. **A quote slows with the square of the timetable.** One unit takes 1 ms with two weeks of hourly
   runs on both routes, 0.4 s with a year of them, and 3.3 s with a year of one every 15 minutes.

## 2027-01-08, at 5146ecc: no bug found
This looked where the review above didn't, again from a separate program that added the package:
- 91,500 baskets against a new model that tries every pair of runs. Each quote's arrival, number of
  parcels, first arrival and expiry agreed, as did each "no delivery". The model left out how the
  units are divided and the later ties.
- 36 million promises and their changed labels against a new model, over 150 steps a board, with up
  to 1,500 runs a route, 600 branches or 9,000 products, and boards that were copied on the way.
  That ran with AVX-512, on one core without it, and in part as a development build.
- Eight customers at a time on four cores, who paid under one lock. They bought exactly the 5,010
  free units, and the board matched the chain. Eight boards that ran at once agreed with one alone.
- `stet release` of a program made of README.md's four examples, `stet prove deps`, a quote saved
  and read as JSON, and the benchmark, whose labels and memory were as README.md says. Its day took
  3.8 s by `refresh` and 1.0 s by `update` here, against README.md's 2.5 s and 0.8 s.
- Worst cases for time: every record starting to wait, every product changing its refrigeration, the
  first product removed, 2 million changes to one record, and a year of runs at 2,000 branches. At
  2,000 branches no call took a second. A basket of a million lines took 3.6 s. The slowest was
  9.4 s, when 10 million products all began to wait at eight warehouses.

### More gaps for the owner to decide
None of these breaks the spec, and the seven above still stand. They're worst first, and each was
seen with the same chain, quoted at branch 0 at 540.

8. **Lists that are out of step can send insulin uncooled.** If `must_stay_cold` lacks insulin's
   entry, so that it's `[false, false]`, a refresh refuses the chain. But `promise_for` promises
   insulin on uncooled run A, `quote_for` quotes it there, and `reservation_for` reserves it.
   NOTES.md allows this. Should those calls refuse a site whose list has another length?
9. **Removing a product renumbers the rest, and open quotes then reserve the wrong one.** 2
   paracetamol are quoted on A. If paracetamol is then removed from every list, paying at 550
   succeeds, and reserves the branch's 2 insulin for that uncooled run. README.md never says that a
   product has to keep its position.
10. **README.md's payment example throws its changed labels away, and they aren't reported again.**
    It only counts them. Pay for all 52 insulin in that way, and the label becomes unavailable, but
    no refresh from 551 to 1300 reports it. So a website offers insulin until its old label expires.
    A website that fails partway through storing labels loses them too, and needs a new board.
11. **One branch's bad list stops every branch's labels.** If branch 1 lacks its last record, the
    refresh fails as documented, and the board goes on promising insulin that branch 0 has since
    lost. A caller that just logs the failure keeps showing it.
12. **A payment that's handled late is judged as of when it was made.** 3 inhalers rest on the
    restock that's due at 700. A payment made at 690 is accepted whenever it's handled, as the call
    isn't told the present. At 710, with the restock late, a new quote offers at most 1.
13. **A restock can count twice.** If the 4 inhalers come early and `on_hand` becomes 5, but
    `incoming` isn't cleared, 9 are quoted. README.md doesn't say how to book a restock in.
14. **Two likely inputs panic,** as documented. One is overnight hours given as 1320 to 360. The
    other is `promise_for` with product 3. It's offered as a last check before payment, but the test
    that it requires, `has_record`, isn't public.
