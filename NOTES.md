# Notes

## Open questions about the spec

None.

## Rules that must always hold

1. The owners' payments and the aggregator's share add up to the net settlement, to the yen.
2. Those who caused a half hour's miss pay the grid's penalty and no more, in proportion to their
   errors. A site whose error reduced the miss pays none of it. Direction decides: a site that
   overshoots, and turns a shortage into a surplus, pays for that surplus.
3. Output that a site loses by obeying a shutdown order never counts against it. A site that sends
   all it can within an order never has a larger error than without the order, nor one in the other
   direction. A partial order excuses only the part of the promise above its limit. An order excuses
   only its own site, so it can remove a surplus that would have offset another site's shortage,
   even the same owner's.
4. No owner pays more in penalties in a month than their cap. The aggregator absorbs the rest, and
   it never falls on another owner.
5. Batteries are rewarded only if they helped together. They share one net saving, so the aggregator
   never pays for more than they saved together.
6. A row that's left out never changes an answer, whatever its other cells hold. A row that's
   needed, or whose time can't be read, is never skipped in silence.
7. A real reading is never replaced, and is paid in full, whatever its owner's estimate percentage.
8. An estimate never goes unlisted, and never adds to a miss or offsets one. Everyone's penalties
   and battery rewards are what they'd be if that site had taken no part in that half hour.
9. However often a month is corrected, its first payment and corrections add up to the latest
   statement, to the yen, for each owner and the aggregator.
10. A correction never hides a lost half hour, a changed owner or a changed term.

## Other rules

These are the rules that neither SPEC.md nor README.md gives.

Settling:
- Energy prices may be negative. Penalty rates may not.
- The grid waives just what an order excuses, so the pool's promise is lowered along with the
  site's. Output that an order took away isn't paid for.
- Under a full stop, energy that a site draws is excused too, so the excuse can exceed its promise.
- A battery that overshoots can both earn a reward and pay for the miss that it made.
- The size limit counts a half hour's promises, readings and estimates, each at its own size. They
  are valued at its highest price, and at no less than ¥0.01 a kWh.
- Each owner's sales and penalty are rounded once, at the end of the month. The largest fractions
  round up, and a tie goes to the name that sorts first.
- A cap limits an owner's penalties over all their sites, before any reward.
- A payment, or the aggregator's share, can be negative. Nothing is carried to the next month.

Estimates:
- A half hour that's all estimates needs prices like any other, and counts in the statement's title.
- With estimates, a month that lacks both real readings and prices is refused as having no readings.
- An estimate of 0 kWh is listed like any other.

Corrections, and the lines to check:
- A folder is refused against itself before its records are read. Two folders whose files are hard
  links to each other's count as separate.
- In the lines to check, a promise of 0 counts as a promise, and so does one whose reading was
  estimated.
- A changed owner or term is told of even if it moves no money, as when the site took no part in the
  month.

Files:
- A blank row is a line whose cells are all empty. Above the header it may have any width. Below it,
  it's skipped too, but needs the header's number of cells.
- Beside a column named exactly `estimate_percent`, any other about estimates is ignored. Without
  it, the refusal names the first of them, ahead of any fault in the rows.
- A line that isn't UTF-8, or a row of over 1 MiB, isn't valid CSV, so it's refused in any month.
