# Reviews

## 2027-01-09, at commit 3c0fba9

No wrong amount and no panic turned up. There's one small bug, which is a needless refusal.

### What was tried

- A separate model of the rules, on 3,000 generated pairs of folders. It agreed with the built
  program's `statement`, `explain` and `correct`, all with `--estimate`. The pools had ties,
  negative prices and promises, overlapping orders, mixed percentages, month ends and leap days.
- Some 150 odd cells, files and arguments: spellings of numbers and times, a spreadsheet's marks and
  line endings, Japanese names, reordered and repeated columns, files that were doubled, empty or
  cut short, links, and a pipe in place of a file.
- Five months with every half hour at the size limit. None overflowed.
- A month of 10,000 sites, which took 9 s and 1.9 GB, as README.md says.
- The library, from another program.

### Bugs

**1. A spreadsheet's blank row is refused if it's above the header** (minor).

- Input: a copy of example/, with the line `,,,` put first in readings.csv, as a sheet whose top row
  is empty can be saved. Run `statement FOLDER 2027-04`. contracts.csv and shutdowns.csv do the same.
- Right answer: the example's statement. NOTES.md says that a line whose cells are all empty "holds
  no record, and is skipped". The same line is skipped below the header, and an empty line is
  skipped above it.
- What it did: exited with 1, and said `readings.csv: line 2: site: there's no column with this
  name`. Line 2 is the header, and has that column.

### For the owner to decide

These aren't bugs under today's rules, but each can cost someone money, with no warning. The
figures are for example/ in April, unless they say otherwise.

1. **A slip in the `estimate_percent` header means 100.** With `Estimate_percent`, or a space before
   or after the name, a column of 90s is ignored. Without the barn's readings, Aoki is paid ¥679 and
   not ¥621. Should a name that's so close be refused?
2. **Lost rows can go unseen.** A statement doesn't show that a month is complete.
   - Without Baba's promises and readings, Baba is paid ¥0 and not ¥626, and Chiba ¥365 and not ¥409.
   - If shutdowns.csv is cut off after its header, or its order's year is mistyped, Baba owes ¥165.
     So too if a column of notes has a lone `"` as a ditto mark on that row and the one before,
     since CSV reads the two as one row.
   - If promises.csv loses its last two bytes, a promise of 10 is read as 1, and Chiba is paid ¥379.
3. **One real reading is enough for `--estimate`.** With readings.csv cut off after its first row,
   the other 11 are estimated and listed, and the month is paid. Should there be a higher bar?
4. **`correct` trusts PAID to be what was paid.** If Aoki was paid ¥679, and PAID's contracts are
   then changed to 90%, it takes back ¥316 and not ¥374. An old PAID gives the same correction again.
5. **The library's `correct` accepts a statement of another month, or of an empty one.** April
   against a May with no records takes back the whole of April's payment. The command can't do this.
6. **At a negative price, a lower percentage makes giving money back more likely.** A site promises
   and sends 10 kWh at -¥10. Its owner gives back nothing after an estimate at 100%, and ¥10 at 90%.
7. **Breaking an order can be free.** A site under a full stop sends 10 kWh while another is 10
   short. It's paid for all 10, and nobody pays a penalty.

Two more could hold a payment up:

8. **An order for every site and half hour is slow.** For 10,000 sites, `statement` takes 50 s in
   place of 9 s, and `correct` takes 102 s. That matters if orders arrive as half-hourly schedules.
9. **A CSV file that's a link to outside its folder is refused,** with advice about package.stet
   that a user of the command can't follow. README.md doesn't mention it.

The limits that you've already settled behave as README.md says. With shortages at ¥30 a kWh and
surpluses at ¥5, a site that's 12 kWh over, when the rest are 10 short, pays ¥10. One that promised
20 kWh, and switches off under a limit of 15, pays ¥450. An owner who promises 10 kWh at one site,
and delivers it from a battery at another, is rewarded ¥150 at 50%. SPEC.md's words still rule out
the first two, so you may want to amend it.

## 2027-01-09, second review, at commit c6f0799

No new bug turned up. The code hasn't changed, so bug 1 and gaps 1 to 9 above still stand. This
review looked at files that change during a run, at the routine of paying and correcting, and at
the shape of large inputs.

### What was tried

- readings.csv renamed over, deleted, copied over, rewritten in place and appended to while it was
  being read, and the whole folder swapped during a run. After a rename or a deletion, the statement
  was the old file's. A `cp` over it was refused all 10 times, as "it's busy".
- PAID inside FOLDER, the same folder as both, the two in the wrong order, folders reached by links,
  and folder names in Japanese, in Shift JIS and with a line break.
- Each of the example's files cut at every byte, with and without `--estimate`. Only four cuts gave
  another answer in silence, all of the kinds in gap 2. One is new: readings.csv, cut after its last
  comma, loses a battery's figure, and Chiba is paid ¥405 and not ¥409.
- 8,000 randomly damaged folders, through all three commands. None panicked, and each refusal was
  one line, with no statement.
- Cells with line breaks, empty columns, the years 0000 and 9999, the largest limits, caps and
  battery figures, and an output that was closed or couldn't grow.
- 1,500 generated pools, each compared with a changed copy. Shuffling rows and columns changed
  nothing, and one owner's terms never changed another's penalty or reward. Obeying an order never
  raised an owner's penalty by more than ¥1, which the month's rounding can do: the same exact
  ¥0.60 was ¥0 without an order, and ¥1 with one.
- Speed: four orders of rows, millions of bad rows for the next month, 16,000 empty columns, 100,000
  idle sites, and 300,000 owners with tied errors. The slowest took 17 s, to correct 300,000 owners.
- The library, fed 3,000 tied sites a half hour at a time, and corrected each day. The 30
  corrections added up to the month's statement, whose totals matched a sum done by hand.

### For the owner to decide

These aren't bugs under today's rules. The first five can cost someone money, with no warning. The
figures are for example/ in April, unless they say otherwise.

10. **Contracts and sites have no dates, so a later change rewrites a month that was paid.** Say the
    barn is sold to Doi in May, and sites.csv is updated. Correcting April against that folder takes
    ¥206 from Aoki, and pays it to Doi. If Baba's fee goes up to 10% from May, it takes ¥40 of
    April's from Baba. README.md invites one running folder for several months, and doesn't warn of
    this. Should `correct` say which contracts and sites differ between its folders?
11. **The `cp -r` that README.md shows doesn't always make the next PAID.** This is an easy way into
    gap 4. Both cases start from README.md's month, paid without the barn's readings.
    - If PAID exists already, `cp -r FOLDER PAID` puts the copy inside it. The next `correct` takes
      Aoki's ¥374 and Baba's ¥116 a second time.
    - If FOLDER is a link, such as `current`, `cp -r current paid` copies only the link. When the
      readings arrive, `correct paid current` shows all zeros, and ¥488 is never taken back. Should
      it refuse two names for one folder?
12. **Records that change during a run can give a statement that's true of neither version.** In a
    month of 1,000 sites, an owner was due ¥6,994 on the old records, and ¥24,980 on ones with new
    prices and readings. With the folder swapped during the run, by a rename or by moving a link,
    the statement paid ¥12,668, from the old prices and the new readings, and exited with 0.
    Rewriting readings.csv in place, without shortening it, mixed old and new rows too. No copy of
    either version gives that statement again, so no PAID can correct it. Should README.md say to
    copy the folder first, and pay from the copy?
13. **A correction doesn't say that half hours have gone.** If FOLDER has lost all the promises and
    readings for 11:30, a final correction takes ¥283 from Baba and ¥248 from Chiba. This is gap 2,
    but here PAID shows that the rows existed, and a correction lacks even the count of half hours
    that a statement's title has.
14. **A battery's figure is taken on trust.** If a feed gives charging as positive, Chiba's reward is
    ¥0 and not ¥79. A `battery_kwh` of 5000, in place of the 0 beside Chiba's 10.5 kWh, is accepted,
    and makes it ¥84.

One more could hold a payment up:

15. **A feed that writes in blocks stops last month from being closed.** README.md says that a month
    can be closed while the next one's rows are coming in. With May's rows appended a line at a time,
    all 40 runs for April were right. With the same rows appended 4,096 bytes at a time, as buffered
    output is, 38 of 40 were refused, since the last line was unfinished. That follows README.md's
    rule for a line with the wrong number of cells.
