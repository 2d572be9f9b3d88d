# Notes

## Open questions about the spec

None.

## Rules that must always hold

1. The owners' payments and the aggregator's share add up to the net settlement, to the yen.
2. A site whose error reduced the pool's miss pays no penalty for that half hour. Direction
   decides: a site that overshoots, and turns a shortage into a surplus, pays for that surplus.
3. Output that a site loses by obeying a shutdown order never counts against it. A site that sends
   all it can within an order never has a larger error than without the order, nor one in the other
   direction. An order excuses only its own site, so it can remove a surplus that would have offset
   another site's shortage, even the same owner's.
4. Those who caused a miss pay the grid's penalty and no more, in proportion to their errors.
5. No owner pays more in penalties in a month than their cap. The aggregator absorbs the rest, and
   it never falls on another owner.
6. Batteries are rewarded only if they helped together. They share one net saving, so the aggregator
   never pays for more than they saved together.
7. A partial order excuses only the part of the promise above its limit.
8. A row that's left out never changes an answer, whatever its other cells hold.
9. A row that's needed, or whose time can't be read, is never skipped in silence.
10. An estimate never adds to a miss or offsets one. Everyone's penalties and battery rewards are
    what they'd be if that site had taken no part in that half hour.
11. A real reading is never replaced, and no estimate goes unlisted.
12. However often a month is corrected, its first payment and corrections add up to the latest
    statement, to the yen, for each owner and the aggregator.
13. A real reading is paid in full, whatever its owner's estimate percentage.
14. A correction never hides a lost half hour, a changed owner or a changed term.

## Other rules

- The grid buys all metered energy at the half hour's price, and charges one price per kWh for a
  shortage and another for a surplus. It rounds the month's sales and penalty each down to the yen.
- The aggregator funds battery rewards out of its share. Each contract gives the owner a percentage
  of their batteries' share of the saving, even on a miss by another of that owner's sites.
- The grid waives just what's excused, so the pool's promise is lowered along with the site's.
- What a site sends beyond an order's limit, or beyond its promise, is a surplus.
- Under a full stop, energy that a site draws is excused too, so the excuse can exceed its promise.
- All metered energy is paid for, even if it broke an order. Output that an order took away isn't.
- A battery counts only as far as it moved its site away from the site's promise, less what was
  excused, and not at all if the site broke an order. The batteries' saving is the penalty without
  those moves, less the real one. Those that worked against the miss without those moves share it by
  their kWh.
- A battery that overshoots can both earn a reward and pay for the miss that it made.
- A half hour is refused if its energy, at its highest price, is worth over ten billion yen, since
  a month of those could overflow. Promises and readings both count, at no less than ¥0.01 a kWh.
- Energy prices may be negative. Penalty rates may not.
- Each owner's sales and penalty are rounded once, at the end of the month, so that they add up to
  the pool's. The largest fractions round up, and a tie goes to the name that sorts first.
- Fees and rewards round down. There's no fee on negative sales.
- A cap limits an owner's penalties for the calendar month, over all their sites, before any reward.
- A payment, or the aggregator's share, can be negative. Nothing is carried to the next month.
- A site with neither a promise nor a reading takes no part in that half hour. If it has just one of
  them, or the half hour has no prices, nothing is settled, except that a missing reading is
  estimated on request. A repeated record is refused too.
- A site's half hours, in the lines that end a statement or a correction, are those with a promise.
  A promise of 0 counts, and so does one whose reading was estimated.
- An estimate is its owner's percentage of the site's promise, rounded down to 0.001 kWh, or the
  lowest limit in force if that's less, with nothing from its battery. A promise of zero or less is
  taken in full. A contract that gives no percentage has 100.
- The part of a promise that the percentage leaves out is neither a shortage nor excused. An order
  excuses an estimated site the part of its whole promise above the limit, whatever the percentage.
- An estimate is settled like any reading, so it needs prices, counts toward the size limit at its
  own size, and can be negative. The percentage applies at a negative price too, where it lowers
  what the owner is charged. A half hour that's all estimates counts in the statement's title.
- With estimates, a reading whose two figures are both empty is missing. Its row is refused if its
  site is unknown, or has no promise or another row for that half hour.
- With estimates, a month without one real reading is refused as having no readings, even if it
  lacks prices too. The library refuses it as the command does.
- A run of estimates ends at a real reading, a half hour with no promise, or the end of the month.
  An estimate of 0 kWh is listed like any other.
- A correction is today's statement less the paid one, each settled as a whole month under its own
  contracts. The paid one is always settled with estimates. Owners are matched by their exact names.
- A folder is refused against itself before its records are read. Two folders whose files are hard
  links to each other's count as separate.
- A changed owner or term is told of even if it moves no money, as when the site took no part in the
  month. An owner who's in just one folder has no line for terms.
- Shutdown orders may overlap, or be repeated, and then the lowest limit applies.
- Beside a column named exactly `estimate_percent`, any other about estimates is ignored. Without
  it, the refusal names the first of them, ahead of any fault in the rows.
- A line whose cells are all empty is a spreadsheet's blank row. It holds no record, and is skipped.
  Above the header it may have any width. Below it, it needs the header's number of cells.
- A line that isn't UTF-8, or a row of over 1 MiB, isn't valid CSV, so it's refused in any month.
