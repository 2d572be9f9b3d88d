# Solar Pool Shortfall Charges

This program works out what each rooftop owner in a solar pool is paid for a month.

An aggregator promises the grid a combined output from many rooftops, which are called sites, and
pays a penalty whenever the total misses. The program divides the pool's earnings among the owners,
charges each penalty to the sites that caused the miss, and rewards the batteries that helped. It
closes each month in whole yen, under the owners' contracts. It's a library, written in Stet, with a
small command that reads the records from a folder of CSV files.

## Getting a month's statement

Run `stet build` in this folder, which writes the command to tmp/main. Then give it a folder of
records and a month. The folder example/ has a small pool's records for April 2027:

    $ tmp/main statement example 2027-04
    Statement for 2027-04, in yen: 3 half hours

    Owner  Sales  Fee  Battery reward  Penalty  Absorbed  Payment
    Aoki     531  -26               0     -280        80      305
    Baba     803  -40               0     -137         0      626
    Chiba    356  -26              79        0         0      409

    Owner  Misses caused  Misses softened  Excused kWh
    Aoki               2                2        0.000
    Baba               2                0       40.000
    Chiba              0                3        0.000

    Sales to the grid    1,690
    Grid's penalty        -417
    Net settlement       1,273

    Fees                    92
    Battery rewards        -79
    Absorbed under caps    -80
    Aggregator's share     -67
    Owners' payments     1,340

Each owner's row adds up to their payment. "Absorbed" is the part of their penalty that's above
their cap, which the aggregator pays for them. "Misses caused" and "Misses softened" count each of
an owner's sites once for each half hour, and "Excused kWh" is the promised energy that shutdown
orders waived. The owners' payments and the aggregator's share add up to the net settlement.

To settle your own pool, copy example/ and replace its rows with yours, as "The records" describes.
Before you pay anyone, follow the steps in "Paying a month, and correcting it".

To see who caused the miss in one half hour, give `explain` the time at which it starts:

    $ tmp/main explain example 2027-04-10T11:30
    Half hour from 2027-04-10T11:30, in kWh and yen

    Site         Role      Promised  Excused  Metered    Error  By battery  Penalty  Saved
    aoki-barn    caused      20.000    0.000    8.000  -12.000       0.000      240      0
    aoki-house   softened     3.000    0.000    4.000    1.000       0.000        0      0
    baba-school  caused      40.000    0.000   34.000   -6.000       0.000      120      0
    chiba-shop   softened    10.000    0.000   15.000    5.000       5.000        0    150

    The pool was 12.000 kWh short, for a penalty of 360 yen.
    Without the kWh under "By battery", it would have been 17.000 kWh short.

The command exits with 1 if the records are wrong or incomplete, with 2 for a wrong command line or
a file that can't be read, and with 3 if its output was lost.

## The records

The folder holds six CSV files, each with a header. Blank rows above it are skipped, but count in a
message's line number.

| File | Columns | What it holds |
|-|-|-|
| contracts.csv | owner, fee_percent, battery_percent, penalty_cap, and optionally estimate_percent | The fee is the aggregator's part of the sales, and the battery percentage is the owner's part of what their batteries saved. The cap is in yen for a calendar month, or blank for none. The last column says how much of a promise is estimated, and is 100 if blank. |
| sites.csv | site, owner | Each site has one owner, who needs a contract. |
| prices.csv | start, energy, shortage, surplus | These are a half hour's price of energy and its two penalty rates, in yen per kWh. |
| promises.csv | site, start, kwh | This is what the site promised to send in that half hour. |
| readings.csv | site, start, kwh, battery_kwh | This is what the site sent to the grid, and how much of it came from a battery, or blank for none. Drawing and charging are negative. |
| shutdowns.csv | site, from, until, limit_kwh | The limit is the most that the site may send in each half hour, and is 0 for a full stop. `until` isn't included. |

Times are in Japan, on the hour or half hour, and are written as 2027-04-10T11:30. Energy has up to
three decimal places, and prices and percentages up to two.

A site with neither a promise nor a reading takes no part in that half hour. If it has just one of
them, or the half hour has no prices, nothing is settled, except that a missing reading is estimated
on request. A repeated record is refused too, unless it's an order.

A month can be closed while the next one's rows are still coming in. A row of prices, promises or
readings is left out, whatever its other cells hold, if its start is a valid half hour that wasn't
asked for. For `explain`, that's any half hour but the one. An order is left out if both its times
are valid, it ends after it starts, and it covers no half hour that was asked for. Every other fault
is refused: a bad cell in a row that's needed, a time that isn't valid, an order that doesn't end
after it starts, a line that isn't valid CSV or has the wrong number of cells, a missing column, and
anything wrong in the contracts or sites.

## How a month is settled

The grid buys all metered energy at the half hour's price. A site's error is what it sent, less what
it promised. Surpluses offset shortages, and what's left is the pool's miss, for which the grid
charges one rate per kWh if it's a shortage and another if it's a surplus. The sites that erred in
that direction share the penalty, in proportion to their errors.

At the end of the month, the grid's sales and penalty are each rounded down to the yen, and the
owners' add up to them. Fees and battery rewards round down, and there's no fee on negative sales.
The aggregator keeps the fees, and pays the rewards and whatever is above the caps. NOTES.md has the
rules that must always hold, and the finer ones that this page leaves out.

### Shutdown orders

An order lowers a site's promise to its limit, and no further. That difference is what's excused, so
a limit at or above the promise excuses nothing. The site's error is what it sent, less the lowered
promise, so anything beyond that is a surplus. It's charged, counted and credited for its battery
like any other site. Under a full stop, which has a limit of 0, a site is never short, even if it
draws energy. Orders may overlap, or be repeated, and then the lowest limit applies.

### Batteries

A battery counts only for the part of its site's error that it made, which `explain` shows as "By
battery". That column doesn't show what a battery did to make up for its own panels, or anything
that it did while its site broke an order. The batteries' saving is the penalty that the pool would
have paid without those kWh, less the real one. Those that worked against the miss, as it would have
been, share the saving by their kWh, and each owner's reward is their percentage of that.

## Paying a month, and correcting it

A month that lacks readings can be paid on estimates, and corrected when they arrive.

### Estimates

A missing reading stops `statement` and `explain`, unless you give them `--estimate`. Then a site
that has a promise and no reading is taken to have sent its owner's percentage of its promise, or
the lowest limit in force if that's less, with nothing from its battery. `explain` gives it the role
`estimated`, and a statement lists its estimates, with a line for each unbroken run of a site's half
hours in that month. A row whose `kwh` and `battery_kwh` are both empty is a missing reading too,
but it needs a listed site and a promise, and can't be a second row for its site and half hour.
Nothing else is estimated, and a month without one real reading is refused.

The percentage is the contract's `estimate_percent`, from 0 to 100. At a positive price, a lower one
makes it less likely that the owner will have to give money back. A blank cell, or no such column,
means 100, and a bad one is refused even without `--estimate`. Each half hour's estimate is rounded
down to 0.001 kWh, and a promise of zero or less is taken in full. What the percentage leaves out is
neither a shortage nor excused, so an order excuses the same whatever the percentage. A real reading
is always paid in full. These are some estimates at 90%:

| Promised | Limit | Metered | Excused | Error |
|-:|-:|-:|-:|-:|
| 10 | none | 9 | 0 | 0 |
| 10 | 9.5 | 9 | 0.5 | 0 |
| 10 | 6 | 6 | 4 | 0 |
| -2 | none | -2 | 0 | 0 |

If no column is named exactly `estimate_percent`, but one has "estimate" in its name, in any letter
case, every command refuses the contracts, and names both. Rename it in today's records. **In a copy
that's already been paid on, delete that column instead.** It was ignored when you paid, so renaming
it would change what the copy says was paid.

**Estimates are provisional for every owner,** and not just those on the list. An estimate makes no
error, but the real reading usually does. That changes the pool's miss, and so everyone's penalties
and battery rewards.

### The steps

**Always copy the folder first, and pay from the copy,** with or without estimates. Records can
change during a run, and a correction needs exactly those that were paid on. `rm -rf` clears any
earlier copy, which `cp` would put the new one inside, and `-L` copies the files even if the folder
is a link. Write the copies' names with no slash at the end, or `rm` could follow an old link.

    $ rm -rf tmp/april-new && cp -RL example tmp/april-new

For this example only, take out the barn's readings, as if its meter was out when April was paid:

    $ grep -v aoki-barn example/readings.csv > tmp/april-new/readings.csv
    $ tmp/main statement tmp/april-new 2027-04 --estimate
    Statement for 2027-04, in yen: 3 half hours

    Owner  Sales  Fee  Battery reward  Penalty  Absorbed  Payment
    Aoki     714  -35               0        0         0      679
    Baba     803  -40               0      -21         0      742
    Chiba    356  -26              79       -2         0      407

    Owner  Misses caused  Misses softened  Excused kWh
    Aoki               0                0        0.000
    Baba               1                0       40.000
    Chiba              1                1        0.000

    Sales to the grid    1,873
    Grid's penalty         -23
    Net settlement       1,850

    Fees                   101
    Battery rewards        -79
    Absorbed under caps      0
    Aggregator's share      22
    Owners' payments     1,828

    Estimated site  Owner  First             Last              Half hours     kWh
    aoki-barn       Aoki   2027-04-10T11:30  2027-04-10T12:30           3  60.000

Once you've paid, and only then, keep that copy as the month's PAID. Each month needs its own.

    $ test -d tmp/april-new && rm -rf tmp/april-paid && mv tmp/april-new tmp/april-paid

When the readings arrive, `correct PAID FOLDER MONTH` compares it with a new copy of today's
records, any of which may differ. Baba's own readings haven't changed, but Baba now shares the
penalty for a shortage that the estimate hid:

    $ rm -rf tmp/april-new && cp -RL example tmp/april-new
    $ tmp/main correct tmp/april-paid tmp/april-new 2027-04
    Correction for 2027-04, in yen

    Owner  Sales  Fee  Battery reward  Penalty  Absorbed  Correction  Paid  Now
    Aoki    -183    9               0     -280        80        -374   679  305
    Baba       0    0               0     -116         0        -116   742  626
    Chiba      0    0               0        2         0           2   407  409

    Total               Correction   Paid    Now
    Net settlement            -577  1,850  1,273
    Aggregator's share         -89     22    -67
    Owners' payments          -488  1,828  1,340

Correction is what an owner is still owed, or must give back if it's negative. Each folder is
settled as a whole month, under its own contracts and their percentages, and an owner who's absent
from one has zeros there. PAID is always settled with estimates. FOLDER gets them only with
`--estimate`, and then they're listed, so a final correction can't hide a gap. If a folder is
refused, the message names it, and if both are, it's about PAID. If PAID and FOLDER are one folder,
by any names or links, it prints no correction, says "same folder" and exits with 2.

The command writes to neither folder, and keeps no record of what was paid. So once you've paid a
correction, its FOLDER has to become the next PAID. The older one would give the same correction
again.

    $ test -d tmp/april-new && rm -rf tmp/april-paid && mv tmp/april-new tmp/april-paid

## What to check before you pay

The records can't say whether a site really took no part in a half hour, or whether a new owner or
term applies to the month. So a statement or a correction ends with a block of these lines, after
any list of estimates, if there's anything to tell. They change no amount, and the exit code is
still 0. The kinds come in this order, and each is in order of name.

| In a | Line | Meaning |
|-|-|-|
| statement | `Half hours without baba-school: 3` | A listed site has no promise in that many of the half hours that the title counts |
| correction | `Half hours lost for baba-school: 1` | The site has a promise in PAID, and none in FOLDER, for that many of the month's half hours. FOLDER may no longer list it. Half hours gained don't offset those lost |
| correction | `Owner changed for aoki-barn: Aoki to Doi` | The site is in both folders, under different owners |
| correction | `Terms changed for Baba: fee_percent, penalty_cap` | The owner is in both folders, and those values differ. 5 equals 5.00, a blank or absent estimate percentage equals 100, and no cap differs from every cap |

## Limits

### What the rules can't do

- **Direction decides who pays.** A site that's 12 kWh over, when the rest are 10 short, pays for
  the pool's 2 kWh surplus, although it made the miss smaller.
- **An order excuses only its own site.** It can remove a surplus that would have offset another
  site's shortage, even the same owner's. If one site is 5 kWh over and another 5 short, nobody
  pays. If an order holds the first to its promise, the second pays for its 5 kWh.
- **A meter can't say why output was lost.** So a site that cuts deeper than a partial order asks is
  short by the difference. If a site can only obey an order by switching off, record a full stop.
- **Breaking an order can cost nothing.** If a site under a full stop sends 10 kWh while another is
  10 short, it's paid for all 10, and nobody pays a penalty.
- **Batteries share one net saving,** so that the aggregator never pays for more than they saved
  together. So one that makes the miss worse lowers the others' credit, and one that softens a
  shortage gets nothing if another owner's battery made all of that shortage by charging. One that
  wasn't needed, since another had covered the whole shortage, can still get a share.
- **A battery's figure is taken on trust.** If a feed gives charging as positive, or gives an
  impossible figure, it's accepted and can change the rewards.
- **Readings can't show whether a promise was honest.** An owner who promises at one site, and
  delivers from a battery at another, earns a reward at the aggregator's cost, as they would for
  softening anyone's miss. The contract's battery percentage is the only guard.

### Estimates and corrections

- **One real reading is enough for `--estimate`.** If readings.csv is cut off after its first row,
  the rest of the month is estimated and paid. So read the list of estimates.
- **At a negative price, a lower estimate percentage makes giving money back more likely,** not
  less. The owner is charged for less energy at first, and owes the rest when the reading arrives.
- **`correct` trusts PAID to be what was paid.** If PAID has been edited since, or is an older copy,
  the correction is wrong. The library's `correct` also doesn't check that both statements are for
  one month.
- **Contracts and sites have no dates.** A correction applies FOLDER's to the whole month. If a line
  shows a change that only began later, put the month's own owner or terms back in your copy, and
  run it again before you pay.

### The files

- **A lost order can't be seen.** It excuses nothing, so its site is charged as if there had been
  none.
- **A figure that's cut short can't be seen.** If a file ends partway through its last figure, a
  promise of 10 is read as 1, and a battery's kWh may be read as blank.
- **A statement can't show every lost row.** It shows a half hour that every site has lost only by
  the count in its title, and can't show a site that's gone from sites.csv with all its rows. A
  correction shows both, if PAID had them.
- **An unfinished last line can stop a run,** even if it's about next month. That happens when a
  feed is partway through writing a row, so copy the folder again once it has finished.
- **A CSV file that's a link to outside its folder is refused.** A copy made with `cp -RL` is
  accepted.
- **Names are matched exactly,** spaces and capitals included, both within a folder and between a
  correction's two.
- **Midnight is the next day's 00:00,** never 24:00.

### Time and memory

A full month of 10,000 sites is 1 GB of CSV, and its statement needs about 2 GB of memory. The time
varies with the machine and how busy it is. It took 9 to 10 seconds when last measured, on four
cores, and has taken 15 to 19 elsewhere. Other jobs on that month cost more:
- A correction settles two months in turn, so it takes twice as long, and a tenth more memory.
- Each half hour looks through all of a site's orders. So with a separate order for every site and
  half hour, a statement takes five or six times as long, and 2.7 GB.
- The longest list of estimates, with every other reading missing, needs 4 GB. It took 10 seconds
  when last measured, and has taken 30.

## The library

To use it in your own program, run `stet add PATH/src solar/pool` there, where PATH is this folder.
Start from src/pool.stet, which reads no files. To settle a single half hour from plain values, use
`settle` in src/half_hour.stet. A pool's `statement` and `breakdown` take `estimate: true`, and
`correct` compares two statements of a month. To estimate less than the whole promise, give a
`Contract` an `estimate_percent`, or `Output.estimate` a `percent`. Both are 100 if left out.
What to check before you pay is in a statement's `sites` and `half_hours_without`, and in a
correction's `losses`, `owner_changes` and `terms_changes`.

```stet
import solar/pool { Pool, Reading }
import solar/pool/contract { Contract }
import solar/pool/correction { correct }
import solar/pool/half_hour { Prices }
import solar/pool/period { Period }

test "an owner is paid for 4 kWh, less the fee and a capped penalty" {
  noon = Period.parse("2027-04-10T12:00") else panic("that's a half hour")
  var roofs = Pool.new()
  roofs.add_contract(Contract { owner: "Aoki", fee_percent: 5, battery_percent: 0, penalty_cap: 9 })
  roofs.add_site("barn", "Aoki")
  roofs.add_prices(noon, Prices { energy: 10, shortage: 30, surplus: 5 })
  roofs.add_promise("barn", noon, 5)
  roofs.add_reading("barn", noon, Reading { metered: 4 })

  statement = roofs.statement(noon.date().year_month())
  expect statement.owners[0].earnings.payment == 40 - 2 - 9
  expect statement.aggregator.absorbed == 30 - 9

  // The next half hour is paid on an estimate of 5 kWh, and turns out to be 6.
  later = Period.parse("2027-04-10T12:30") else panic("that's a half hour")
  roofs.add_prices(later, Prices { energy: 10, shortage: 30, surplus: 5 })
  roofs.add_promise("barn", later, 5)
  paid = roofs.statement(noon.date().year_month(), estimate: true)
  expect paid.estimates.map(run => (run.first, run.half_hours(), run.kwh)) == [(later, 1, 5)]

  roofs.add_reading("barn", later, Reading { metered: 6 })
  corrected = correct(paid, roofs.statement(noon.date().year_month()))
  expect corrected.owners[0].change.payment == 10 - 1
}
```

## What's proved, and what's tested

The proofs run from the records that go into a `Pool` to the statements and breakdowns it gives,
with or without estimates. A breakdown is the half hour that `explain` shows. src/pool_spec.stet
defines the terms that the pool's claims use.

Proved of a pool's records:
- A record is kept as given, under its own owner, site or half hour, and changes no other.
- A record is refused just when it names an unknown owner or site, is an order that doesn't end
  after it starts, or is a repeat of anything but an order. A refusal changes nothing.
- A half hour is settled at its own prices. Each site that has a reading for it is there once, with
  its own promise and reading, under the lowest of its own orders that are in force.
- A real reading is never replaced, and its sales are for all of it, whatever the percentage.
- With estimates, each site that has a promise and no reading is there once too, with nothing from
  its battery. It's at its own owner's percentage of its promise, rounded down, or at its lowest
  limit in force if that's less. A promise of zero or less is taken in full. Its role is
  "estimated", and no other site's is.
- A half hour is refused just when it has a reading with no promise, a promise with no reading or
  estimate, promises but no prices, or energy worth over ten billion yen, which is the size limit.
- A statement is refused just when one of its half hours is, or when it's asked to estimate a month
  that has no real reading.

Proved of each half hour that's settled, in a breakdown or a statement:
- A site's sales are what it sent, at the price of energy.
- The sites' penalties add up to what the grid charges for the pool's net miss. They're in
  proportion to the errors in its direction, to within ¥0.00001, and none is more than the grid
  would have charged that site alone.
- A site whose error went against the pool's miss, or that made none, pays no penalty. A site's role
  agrees with its error and the miss, and only one that's shown as "caused" pays.
- A partial order excuses just the part of the promise above its limit, and without an order nothing
  is excused. A real reading's error is what the site sent, less the rest of its promise.
- A site that kept within a full stop and its promise pays no penalty, and adds nothing to the miss.
- A site that sends all it can within an order never has a larger error than without the order, nor
  one in the other direction.
- A battery that moved its site the way that it erred counts in full, up to that error, unless the
  site broke an order. No other counts at all.
- The batteries' saving is how far the kWh that count lowered the pool's penalty, if at all. Their
  credits add up to it.
- Only batteries that worked against the miss, as it would have been without those kWh, get credit.
  They share it by their kWh, to within ¥0.00001. None gets more than the grid charges for a miss of
  the energy that it made up.
- An estimate makes no error, pays no penalty and earns no battery credit. The pool's miss, its
  penalty and its batteries' saving are what they'd be without the estimated sites. Its size doesn't
  change what's excused.

Proved of each month's statement:
- It counts each half hour of the calendar month that has a promise, and counts it once. The grid's
  sales and penalty are their totals, each rounded down, and the owners' add up to the grid's.
- The owners' payments and the aggregator's share add up to the net settlement, in whole yen. That
  share is the fees, less the rewards and what was absorbed.
- It has a line for each contract, in order of name. An owner's sales and penalty are each less than
  a yen from the exact total for their own sites. Their excused energy and counts of misses are
  exactly those of their own sites.
- An owner pays their penalty up to their own cap, and the aggregator absorbs the rest. One whose
  sites caused no miss pays none.
- An owner's fee and reward are their own contract's percentages, rounded down, of their sales, if
  those are positive, and of their own batteries' credits.
- Its list of estimates covers just the month's half hours in which a site has a promise and no
  reading. Its lines are in order of site and time, and no two overlap or could be joined.
- It has every listed site, in order of name, with a count of just those of its half hours in which
  that site has no promise.

Proved of a correction between two of those statements:
- It has one line for each owner in either, in order of name.
- For an owner who's in both, each paid figure plus its change is today's figure. The same goes for
  the aggregator's share and the net settlement. So if each correction starts where the last one
  ended, the first payment and the corrections add up to the latest statement.
- The changes in the owners' total payments and the aggregator's share add up to the change in the
  net settlement.
- It lists the same estimates as today's statement.
- It tells of a site's lost half hours just when there are some, and counts just those of the month
  that had a promise from it and now have none, even if the site is no longer listed.
- For a site that's in both pools, it tells of a new owner, by both names, just when there is one.
  For an owner who's in both, it tells of new terms just when their two contracts differ.

Where the proofs stop:
- They can't show that the records are complete. See "What to check before you pay" and "Limits".
- The command is only tested: reading the files and their headers, blank readings, which rows are
  left out, which folder gets estimates, refusing the same folder twice, exit codes, and printing,
  including the lines to check. Its rule for whether a row's times were asked for is proved, but not
  that it applies that rule to every row, with the right dates. The tests use examples, generated
  files and rows, reads that fail, real links, the commands above and a full month of 1,000 sites.
- In the library, these are only tested, mostly against a plain model on generated pools:
  - Who gets a spare yen, or a spare ¥0.00001.
  - The reason that a refusal gives, and reading a time from text.
  - The owner, the count of half hours and the kWh on each line of the list of estimates.
  - That every owner's penalty and reward are, to the yen, what they'd be without the estimated
    sites.
  - That a month with no gap has the same statement with estimates as without. `correct` relies on
    this to settle PAID.
  - That a contract with no percentage is settled as at 100.
  - In a correction: that an owner who's absent from one statement has zeros there, that the owners'
    lines add up to "Owners' payments", and the Paid and Now columns of the totals.
  - Which terms a correction names as changed, and that it tells of each loss or change once, in
    order of name.
- The proofs are about calls that return. Overflow is checked at run time, where it would stop the
  program. That the size limit keeps a month from overflowing is only tested.
- They rely on the claims of Stet's own libraries, such as those for dates and for splitting money.

## Finding your way in the code

| Files in src/ | What they do |
|-|-|
| pool.stet | This is the library's front door. It has the pool's types, and lists the pool_ files that hold its calls and their proofs. |
| half_hour.stet, shares.stet | They settle one half hour, and divide money so that none is made or lost. |
| ledger.stet, contract.stet | They add up each owner's month, and apply their contract to it. |
| statements.stet, estimates.stet | They put a month's statement together, with its list of estimates. |
| correction.stet and its parts | They compare two statements of a month. |
| period.stet, units.stet | They define half hours, energy and money. |
| main.stet, folder.stet, folder_sheet.stet, report.stet | They are the command, which reads the files and prints. |

A module's tests are in the .tests file beside it, and src/model.tests has the plain model. The
command's tests are in src/command/, with a file for each subject, and the scripts in test/ run the
built program. To check a change, run `stet prove --thorough`, and then
`stet test --thorough --scripts`.
