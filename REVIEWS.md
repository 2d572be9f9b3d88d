# Reviews

## 2027-01-09, at commit 3c0fba9

No wrong amount and no panic turned up. There's one small bug, which is a needless refusal.

### What was tried

- A separate model of the rules, on 3,000 generated pairs of folders. It agreed with the built
  program's `statement`, `explain` and `correct`, all with `--estimate`. The pools had ties,
  negative prices and promises, overlapping orders, mixed percentages, month ends and leap days.
- Some 150 odd cells, files and arguments: spellings of numbers and times, a spreadsheet's marks and
  line endings, Japanese names, reordered and repeated columns, files that were doubled, empty or
  cut short, links, and a pipe in place of a file.
- Five months with every half hour at the size limit. None overflowed.
- A month of 10,000 sites, which took 9 s and 1.9 GB, as README.md says.
- The library, from another program.

### Bugs

**1. A spreadsheet's blank row is refused if it's above the header** (minor).

- Input: a copy of example/, with the line `,,,` put first in readings.csv, as a sheet whose top row
  is empty can be saved. Run `statement FOLDER 2027-04`. contracts.csv and shutdowns.csv do the same.
- Right answer: the example's statement. NOTES.md says that a line whose cells are all empty "holds
  no record, and is skipped". The same line is skipped below the header, and an empty line is
  skipped above it.
- What it did: exited with 1, and said `readings.csv: line 2: site: there's no column with this
  name`. Line 2 is the header, and has that column.

### For the owner to decide

These aren't bugs under today's rules, but each can cost someone money, with no warning. The
figures are for example/ in April, unless they say otherwise.

1. **A slip in the `estimate_percent` header means 100.** With `Estimate_percent`, or a space before
   or after the name, a column of 90s is ignored. Without the barn's readings, Aoki is paid ¥679 and
   not ¥621. Should a name that's so close be refused?
2. **Lost rows can go unseen.** A statement doesn't show that a month is complete.
   - Without Baba's promises and readings, Baba is paid ¥0 and not ¥626, and Chiba ¥365 and not ¥409.
   - If shutdowns.csv is cut off after its header, or its order's year is mistyped, Baba owes ¥165.
     So too if a column of notes has a lone `"` as a ditto mark on that row and the one before,
     since CSV reads the two as one row.
   - If promises.csv loses its last two bytes, a promise of 10 is read as 1, and Chiba is paid ¥379.
3. **One real reading is enough for `--estimate`.** With readings.csv cut off after its first row,
   the other 11 are estimated and listed, and the month is paid. Should there be a higher bar?
4. **`correct` trusts PAID to be what was paid.** If Aoki was paid ¥679, and PAID's contracts are
   then changed to 90%, it takes back ¥316 and not ¥374. An old PAID gives the same correction again.
5. **The library's `correct` accepts a statement of another month, or of an empty one.** April
   against a May with no records takes back the whole of April's payment. The command can't do this.
6. **At a negative price, a lower percentage makes giving money back more likely.** A site promises
   and sends 10 kWh at -¥10. Its owner gives back nothing after an estimate at 100%, and ¥10 at 90%.
7. **Breaking an order can be free.** A site under a full stop sends 10 kWh while another is 10
   short. It's paid for all 10, and nobody pays a penalty.

Two more could hold a payment up:

8. **An order for every site and half hour is slow.** For 10,000 sites, `statement` takes 50 s in
   place of 9 s, and `correct` takes 102 s. That matters if orders arrive as half-hourly schedules.
9. **A CSV file that's a link to outside its folder is refused,** with advice about package.stet
   that a user of the command can't follow. README.md doesn't mention it.

The limits that you've already settled behave as README.md says. With shortages at ¥30 a kWh and
surpluses at ¥5, a site that's 12 kWh over, when the rest are 10 short, pays ¥10. One that promised
20 kWh, and switches off under a limit of 15, pays ¥450. An owner who promises 10 kWh at one site,
and delivers it from a battery at another, is rewarded ¥150 at 50%. SPEC.md's words still rule out
the first two, so you may want to amend it.
