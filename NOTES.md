# Notes

## Open questions about the spec

1. **Has a site that overshoots "reduced the pool's miss"?** With one site 10 kWh short and another
   12 kWh over, the pool is 2 kWh over, and would have missed by more without either of them. The
   spec also charges those "who erred in the costly direction", so direction decides: the site that
   is over pays. Otherwise nobody would pay here, and in a large pool the smallest errors would pay
   for the largest.
2. **Does the grid waive the output that a shutdown order takes away?** We assume so, and lower the
   pool's promise along with the site's. If the grid still charges for it, or the aggregator gives
   orders of its own, the real bill will be higher than the statement's.
3. **Who pays the battery rewards, and how much?** The aggregator, out of its share. Each contract
   gives the owner a percentage of the penalty that their batteries saved. So an owner who promises
   too much at one site, and covers it with a battery at another, is rewarded for it.
4. **How does the grid work out and round its bill?** We assume that it buys all metered energy at
   the half hour's price, charges a price per kWh for a shortage and another for a surplus, and
   rounds the month's sales and the month's penalty each down to the yen.

## Rules that must always hold

1. The owners' payments and the aggregator's share add up to the net settlement, to the yen.
2. A site whose error reduced the pool's miss pays no penalty for that half hour.
3. Output lost by obeying a shutdown order never counts against its owner.
4. Those who caused a miss pay the grid's penalty and no more, in proportion to their errors.
5. No owner pays more in penalties in a month than their cap. The aggregator absorbs the rest, and
   it never falls on another owner.
6. Only a battery that helped is rewarded, and never with more than the penalty that it saved.

## Other rules

- A meter can't tell what an order took from what a cloud took, so a site under a shutdown order is
  never short. What it sends beyond the order's limit, or beyond its promise, is a surplus.
- All metered energy is paid for, even if it broke an order. Output that an order took away isn't.
- A battery counts only as far as it moved its site away from the site's promise, and not at all if
  the site broke an order. The batteries' saving is the penalty without those moves, less the real
  one, and those that worked against the miss share it by their kWh.
- A battery that overshoots can both earn a reward and pay for the miss that it made.
- A half hour is refused if its energy, at its highest price, is worth over ten billion yen, since
  a month of those could overflow. Promises and readings both count, at no less than ¥0.01 a kWh.
- Energy prices may be negative. Penalty rates may not.
- Each owner's sales and penalty are rounded once, at the end of the month, so that they add up to
  the pool's. The largest fractions round up, and a tie goes to the name that sorts first.
- Fees and rewards round down. There's no fee on negative sales.
- A cap limits an owner's penalties for the calendar month, over all their sites, before any reward.
- A payment, or the aggregator's share, can be negative. Nothing is carried to the next month.
- A site with neither a promise nor a reading takes no part in that half hour. If it has just one of
  them, or the half hour has no prices, nothing is settled. A repeated record is refused too.
- Where shutdown orders overlap, the lowest limit applies.
