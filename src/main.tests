// Runs the real main on the example. The command's other tests are in command/, by subject.
import server/scenarios { CommandResult, run_command, write_file }
import ./command/helpers {
  add_output, add_owner, append, april, at, copy_pool_to, empty_files, expected_breakdown,
  expected_statement, explain_noon, lose_rows, printed, refusal, replace_in, with_empty_pool,
  with_example,
}

const expected_estimated: Str = embed "../test/estimated.out"
const expected_correction: Str = embed "../test/correction.out"

// Runs `scene` on a simulated machine that has the command, which is private to this module.
pub fn with_main(scene: fn()) { scenarios.run(main, autostart: false, scene) }

test "the example's statement" with scenarios {
  with_example(() => {
    expect run_command(april) == CommandResult { stdout: expected_statement }
  })
}

test "the example's half hours, explained" with scenarios {
  with_example(() => {
    expect run_command("explain pool 2027-04-10T11:30")
      == CommandResult { stdout: expected_breakdown }
    expect run_command("explain pool 2027-04-10T12:00").stdout
      .contains("baba-school  on target    40.000   40.000    0.000")
    expect run_command("explain pool 2027-04-10T12:30").stdout
      .contains("The pool was 4.250 kWh over, for a penalty of 17 yen.")
    expect run_command("explain pool 2027-04-10T13:00")
      == refusal("there are no readings for 2027-04-10T13:00")
  })
}

test "a missing file or a wrong command line exits with 2" with scenarios {
  with_example(() => {
    expect run_command("statement nowhere 2027-04") == CommandResult {
      exit_code: 2,
      stderr: "solar-pool: \"nowhere/contracts.csv\": no such file or folder\n",
    }

    expect run_command("statement pool April").exit_code == 2
  })
}

test "the example, paid without the barn's readings and then corrected" with scenarios {
  with_example(() => {
    copy_pool_to("now")
    lose_rows("aoki-barn", ["readings.csv"])
    expect run_command("{april} --estimate") == CommandResult { stdout: expected_estimated }
    expect run_command("correct pool now 2027-04") == CommandResult { stdout: expected_correction }
  })
}

test "a statement tells of a site whose rows are all lost" with scenarios {
  with_example(() => {
    lose_rows("baba-school")
    expect run_command(april) == printed("""
      Statement for 2027-04, in yen: 3 half hours

      Owner  Sales  Fee  Battery reward  Penalty  Absorbed  Payment
      Aoki     531  -26               0     -240        40      305
      Baba       0    0               0        0         0        0
      Chiba    356  -26              75      -40         0      365

      Owner  Misses caused  Misses softened  Excused kWh
      Aoki               3                1        0.000
      Baba               0                0        0.000
      Chiba              1                2        0.000

      Sales to the grid     887
      Grid's penalty       -280
      Net settlement        607

      Fees                   52
      Battery rewards       -75
      Absorbed under caps   -40
      Aggregator's share    -63
      Owners' payments      670

      Half hours without baba-school: 3
      """)
    expect not run_command(explain_noon).stdout.contains("baba-school")
  })
}

test "the half hours without a site come after the list of estimates" with scenarios {
  with_example(() => {
    lose_rows("aoki-barn", ["readings.csv"])
    for (site, clock) in [
      ("aoki-house", "11:30"),
      ("aoki-house", "12:30"),
      ("chiba-shop", "12:00"),
    ] {
      lose_rows("{site},{at(clock)}")
    }

    expect run_command("{april} --estimate") == printed("""
      Statement for 2027-04, in yen: 3 half hours

      Owner  Sales  Fee  Battery reward  Penalty  Absorbed  Payment
      Aoki     640  -32               0        0         0      608
      Baba     803  -40               0      -51         0      712
      Chiba    251  -18              79        0         0      312

      Owner  Misses caused  Misses softened  Excused kWh
      Aoki               0                0        0.000
      Baba               2                0       40.000
      Chiba              0                2        0.000

      Sales to the grid    1,694
      Grid's penalty         -51
      Net settlement       1,643

      Fees                    90
      Battery rewards        -79
      Absorbed under caps      0
      Aggregator's share      11
      Owners' payments     1,632

      Estimated site  Owner  First             Last              Half hours     kWh
      aoki-barn       Aoki   2027-04-10T11:30  2027-04-10T12:30           3  60.000

      Half hours without aoki-house: 2
      Half hours without chiba-shop: 1
      """)
  })
}

test "a correction tells of a half hour that today's folder has lost" with scenarios {
  with_example(() => {
    copy_pool_to("paid")
    lose_rows(at("11:30"))
    expect run_command("correct paid pool 2027-04") == printed("""
      Correction for 2027-04, in yen

      Owner  Sales  Fee  Battery reward  Penalty  Absorbed  Correction  Paid  Now
      Aoki    -150    7               0      240       -80          17   305  322
      Baba    -425   22               0      120         0        -283   626  343
      Chiba   -187   14             -75        0         0        -248   409  161

      Total               Correction   Paid  Now
      Net settlement            -402  1,273  871
      Aggregator's share         112    -67   45
      Owners' payments          -514  1,340  826

      Half hours lost for aoki-barn: 1
      Half hours lost for aoki-house: 1
      Half hours lost for baba-school: 1
      Half hours lost for chiba-shop: 1
      """)
  })
}

test "a correction tells of a new owner and of new terms, but not of new spellings" with scenarios {
  with_example(() => {
    copy_pool_to("paid")
    replace_in("sites.csv", "aoki-barn,Aoki", "aoki-barn,Doi")
    write_file(
      "pool/contracts.csv",
      """
        owner,fee_percent,battery_percent,penalty_cap,estimate_percent
        Aoki,5.00,0,200,100
        Baba,10,0,0,
        Chiba,7.50,50,1000,
        Doi,5,0,,
        """,
    )
    expect run_command("correct paid pool 2027-04") == printed("""
      Correction for 2027-04, in yen

      Owner  Sales  Fee  Battery reward  Penalty  Absorbed  Correction  Paid  Now
      Aoki    -427   21               0      280       -80        -206   305   99
      Baba       0  -40               0        0       137          97   626  723
      Chiba      0    0               0        0         0           0   409  409
      Doi      427  -21               0     -280         0         126     0  126

      Total               Correction   Paid    Now
      Net settlement               0  1,273  1,273
      Aggregator's share         -17    -67    -84
      Owners' payments            17  1,340  1,357

      Owner changed for aoki-barn: Aoki to Doi
      Terms changed for Baba: fee_percent, penalty_cap
      """)
  })
}

test "a gain hides no loss, nor does unlisting a site, and new terms come last" with scenarios {
  with_example(() => {
    lose_rows("chiba-shop,{at("12:30")}")
    copy_pool_to("paid")
    add_output("chiba-shop", 10, 8, battery: "-2", clock: "12:30")
    lose_rows("chiba-shop,{at("12:00")}")
    lose_rows("aoki-house", ["sites.csv", "promises.csv", "readings.csv"])
    lose_rows("aoki-barn,{at("12:30")}", ["readings.csv"])
    replace_in("contracts.csv", "7.5,50", "7.5,40")
    expect run_command("correct paid pool 2027-04 --estimate") == printed("""
      Correction for 2027-04, in yen

      Owner  Sales  Fee  Battery reward  Penalty  Absorbed  Correction  Paid  Now
      Aoki     -96    5               0      -30        30         -91   305  214
      Baba       0    0               0       -6         0          -6   618  612
      Chiba    -41    3             -12        0         0         -50   346  296

      Total               Correction   Paid    Now
      Net settlement            -173  1,201  1,028
      Aggregator's share         -26    -68    -94
      Owners' payments          -147  1,269  1,122

      Estimated site  Owner  First             Last              Half hours     kWh
      aoki-barn       Aoki   2027-04-10T12:30  2027-04-10T12:30           1  20.000

      Half hours lost for aoki-house: 3
      Half hours lost for chiba-shop: 1
      Terms changed for Chiba: battery_percent
      """)
  })
}

test "a count of half hours has commas, as the title's does" with scenarios {
  with_empty_pool(() => {
    add_owner("Aoki", ["barn", "shop"])
    month = periods_in(time.YearMonth { year: 2027, month: 5 })
    append("prices.csv", month.map(start => "{start},10,30,5").join("\n"))
    append("promises.csv", month.map(start => "barn,{start},1\nshop,{start},1").join("\n"))
    append("readings.csv", month.map(start => "barn,{start},1,\nshop,{start},1,").join("\n"))
    copy_pool_to("paid")
    lose_rows("shop")
    expect_told(run_command("statement pool 2027-05"), :statement, [
      "Half hours without shop: 1,488",
    ])
    expect_told(run_command("correct paid pool 2027-05"), :correction, [
      "Half hours lost for shop: 1,488",
    ])
  })
}

// These aren't in order of name, and one has a line break, which mustn't start a line of output.
const site_names: List<Text> = ["shop", "納屋", "barn\nroof", "Mill"]

const owner_names: List<Text> = ["aoki", "Doi", "Aoki"]

const starts: List<Text> = [
  "2027-03-31T23:30", "2027-04-01T00:00", "2027-04-10T12:00", "2027-04-30T23:30",
  "2027-05-01T00:00",
]

type Rows = promise_and_reading | promise | neither

type OwnerNumber = Int where 0 <= it < 3

// What a folder has for a site, in each of `starts`.
data DrawnSite { is_unlisted: Bool, owner: OwnerNumber, rows: [Rows; 5] }

// A term has one of three values, and each value has two spellings.
type TermValue = Int where 0 <= it < 3

data DrawnTerm { value: TermValue, is_respelled: Bool }

const term_names: List<Text> = ["fee_percent", "battery_percent", "penalty_cap", "estimate_percent"]

const spellings: List<List<(Text, Text)>> = [
  [("5", "5.00"), ("5.01", "05.01"), ("0", "0.0")],
  [("5", "5.00"), ("7.5", "7.50"), ("100", "100.00")],
  [("", ""), ("0", "00"), ("200", "0200")],
  [("", "100"), ("99.9", "99.90"), ("0", "0.00")],
]

// An owner who has a site has a contract, even if they've left.
data DrawnOwner { has_left: Bool, terms: [DrawnTerm; 4] }

data DrawnFolder { sites: [DrawnSite; 4], owners: [DrawnOwner; 3] }

fn DrawnFolder.has_contract(self, owner: Int) -> Bool {
  not @owners[owner].has_left or @sites.any(site => not site.is_unlisted and site.owner == owner)
}

fn DrawnFolder.write(self, folder: Path) {
  empty_files()
  write_file("pool/contracts.csv", "owner,{term_names.join(",")}\n")
  for i, owner in @owners {
    cells = List.filled_by(term_names.size, n => {
      (plain, respelled) = spellings[n][owner.terms[n].value]
      if owner.terms[n].is_respelled { respelled } else { plain }
    })

    if @has_contract(i) { add_owner(owner_names[i], [], cells.join(",")) }
  }

  for start in starts { append("prices.csv", "{start},10,30,5") }
  for i, site in @sites {
    if site.is_unlisted { continue }
    name = "\"{site_names[i]}\""
    append("sites.csv", "{name},{owner_names[site.owner]}")
    for n, rows in site.rows {
      if rows is not :neither { append("promises.csv", "{name},{starts[n]},{n % 2}") }
      if rows is :promise_and_reading { append("readings.csv", "{name},{starts[n]},1,") }
    }
  }

  copy_pool_to(folder)
}

const in_april = [1, 2, 3]

fn DrawnSite.has_promise(self, n: Int) -> Bool { not @is_unlisted and @rows[n] is not :neither }

fn DrawnFolder.is_unread(self) -> Bool {
  @sites.all(
    site => site.is_unlisted or in_april.all(n => site.rows[n] is not :promise_and_reading)
  )
}

// Each name's place in its list, and how it's printed, in order of name.
fn by_name(names: [Text]) -> List<(Int, Text)> {
  List
    .filled_by(names.size, i => (i, names[i].replace("\n", "\u{fffd}")))
    .sorted_by(((_, name)) => name)
}

// How many paragraphs each report always has, counting its title.
table Report | paragraphs: Size {
  statement  | 5
  correction | 3
}

// Expects that the report's usual paragraphs, and any list of estimates, are followed by just
// `lines`.
fn expect_told(answer: CommandResult, kind: Report, lines: [Text]) {
  expect (answer.exit_code, answer.stderr) == (0, "")
  rest = answer.stdout.split_text("\n\n")[kind.paragraphs..].map(text => "{text}")
  told = if rest.first() is some(first) and first.starts_with("Estimated site") {
    rest[1..]
  } else {
    rest[..]
  }

  expect told.size == min(lines.size, 1)
  expect told.join("") == lines.map(line => "{line}\n").join("")
}

test "a statement tells of each half hour that a site has no part in" (drawn: DrawnFolder)
    with scenarios {
  if drawn.is_unread() { return }
  counted = in_april.filter(n => drawn.sites.any(site => site.has_promise(n)))
  var lines = List<Text>()
  for (i, name) in by_name(site_names) {
    without = counted.count(n => not drawn.sites[i].has_promise(n))
    if without > 0 and not drawn.sites[i].is_unlisted {
      lines.push("Half hours without {name}: {without}")
    }
  }

  with_example(() => {
    drawn.write("now")
    expect_told(run_command("statement now 2027-04 --estimate"), :statement, lines)
  })
}

test "a correction tells of every change" (paid: DrawnFolder, now: DrawnFolder) with scenarios {
  if paid.is_unread() or now.is_unread() { return }
  var lines = List<Text>()
  for (i, name) in by_name(site_names) {
    lost = in_april.count(n => paid.sites[i].has_promise(n) and not now.sites[i].has_promise(n))
    if lost > 0 { lines.push("Half hours lost for {name}: {lost}") }
  }

  for (i, name) in by_name(site_names) {
    (before, after) = (paid.sites[i], now.sites[i])
    if before.is_unlisted or after.is_unlisted or before.owner == after.owner { continue }
    lines.push(
      "Owner changed for {name}: {owner_names[before.owner]} to {owner_names[after.owner]}"
    )
  }

  for (i, name) in by_name(owner_names) {
    if not (paid.has_contract(i) and now.has_contract(i)) { continue }
    var changed = List<Text>()
    for n, term in term_names {
      if paid.owners[i].terms[n].value != now.owners[i].terms[n].value { changed.push(term) }
    }

    if not changed.is_empty() { lines.push("Terms changed for {name}: {changed.join(", ")}") }
  }

  with_example(() => {
    paid.write("paid")
    now.write("now")
    expect_told(run_command("correct paid now 2027-04 --estimate"), :correction, lines)
  })
}
