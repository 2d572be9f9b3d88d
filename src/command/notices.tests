// The lines to check before paying, which end a statement or a correction.
import time
import server/scenarios { CommandResult, run_command, write_file }
import ../period { periods_in }
import ./helpers {
  add_output, add_owner, append, april, at, copy_pool_to, explain_noon, lose_rows, printed,
  replace_in, with_empty_pool, with_example,
}

// How many paragraphs each report always has, counting its title.
pub table Report | paragraphs: Size {
  statement      | 5
  correction     | 3
}

// Expects that the report's usual paragraphs, and any list of estimates, are followed by just
// `lines`.
pub fn expect_told(answer: CommandResult, kind: Report, lines: [Text]) {
  expect (answer.exit_code, answer.stderr) == (0, "")
  rest = answer.stdout.split_text("\n\n")[kind.paragraphs..].map(text => "{text}")
  told = if rest.first() is some(first) and first.starts_with("Estimated site") {
    rest[1..]
  } else {
    rest[..]
  }

  expect told.size == min(lines.size, 1)
  expect told.join("") == lines.map(line => "{line}\n").join("")
}

test "a statement tells of a site whose rows are all lost" with scenarios {
  with_example(() => {
    lose_rows("baba-school")
    expect run_command(april) == printed("""
      Statement for 2027-04, in yen: 3 half hours

      Owner  Sales  Fee  Battery reward  Penalty  Absorbed  Payment
      Aoki     531  -26               0     -240        40      305
      Baba       0    0               0        0         0        0
      Chiba    356  -26              75      -40         0      365

      Owner  Misses caused  Misses softened  Excused kWh
      Aoki               3                1        0.000
      Baba               0                0        0.000
      Chiba              1                2        0.000

      Sales to the grid     887
      Grid's penalty       -280
      Net settlement        607

      Fees                   52
      Battery rewards       -75
      Absorbed under caps   -40
      Aggregator's share    -63
      Owners' payments      670

      Half hours without baba-school: 3
      """)
    expect not run_command(explain_noon).stdout.contains("baba-school")
  })
}

test "the half hours without a site come after the list of estimates" with scenarios {
  with_example(() => {
    lose_rows("aoki-barn", ["readings.csv"])
    for (site, clock) in [
      ("aoki-house", "11:30"),
      ("aoki-house", "12:30"),
      ("chiba-shop", "12:00"),
    ] {
      lose_rows("{site},{at(clock)}")
    }

    expect run_command("{april} --estimate") == printed("""
      Statement for 2027-04, in yen: 3 half hours

      Owner  Sales  Fee  Battery reward  Penalty  Absorbed  Payment
      Aoki     640  -32               0        0         0      608
      Baba     803  -40               0      -51         0      712
      Chiba    251  -18              79        0         0      312

      Owner  Misses caused  Misses softened  Excused kWh
      Aoki               0                0        0.000
      Baba               2                0       40.000
      Chiba              0                2        0.000

      Sales to the grid    1,694
      Grid's penalty         -51
      Net settlement       1,643

      Fees                    90
      Battery rewards        -79
      Absorbed under caps      0
      Aggregator's share      11
      Owners' payments     1,632

      Estimated site  Owner  First             Last              Half hours     kWh
      aoki-barn       Aoki   2027-04-10T11:30  2027-04-10T12:30           3  60.000

      Half hours without aoki-house: 2
      Half hours without chiba-shop: 1
      """)
  })
}

test "a correction tells of a half hour that today's folder has lost" with scenarios {
  with_example(() => {
    copy_pool_to("paid")
    lose_rows(at("11:30"))
    expect run_command("correct paid pool 2027-04") == printed("""
      Correction for 2027-04, in yen

      Owner  Sales  Fee  Battery reward  Penalty  Absorbed  Correction  Paid  Now
      Aoki    -150    7               0      240       -80          17   305  322
      Baba    -425   22               0      120         0        -283   626  343
      Chiba   -187   14             -75        0         0        -248   409  161

      Total               Correction   Paid  Now
      Net settlement            -402  1,273  871
      Aggregator's share         112    -67   45
      Owners' payments          -514  1,340  826

      Half hours lost for aoki-barn: 1
      Half hours lost for aoki-house: 1
      Half hours lost for baba-school: 1
      Half hours lost for chiba-shop: 1
      """)
  })
}

test "a correction tells of a new owner and of new terms, but not of new spellings" with scenarios {
  with_example(() => {
    copy_pool_to("paid")
    replace_in("sites.csv", "aoki-barn,Aoki", "aoki-barn,Doi")
    write_file(
      "pool/contracts.csv",
      """
        owner,fee_percent,battery_percent,penalty_cap,estimate_percent
        Aoki,5.00,0,200,100
        Baba,10,0,0,
        Chiba,7.50,50,1000,
        Doi,5,0,,
        """,
    )
    expect run_command("correct paid pool 2027-04") == printed("""
      Correction for 2027-04, in yen

      Owner  Sales  Fee  Battery reward  Penalty  Absorbed  Correction  Paid  Now
      Aoki    -427   21               0      280       -80        -206   305   99
      Baba       0  -40               0        0       137          97   626  723
      Chiba      0    0               0        0         0           0   409  409
      Doi      427  -21               0     -280         0         126     0  126

      Total               Correction   Paid    Now
      Net settlement               0  1,273  1,273
      Aggregator's share         -17    -67    -84
      Owners' payments            17  1,340  1,357

      Owner changed for aoki-barn: Aoki to Doi
      Terms changed for Baba: fee_percent, penalty_cap
      """)
  })
}

test "a gain hides no loss, nor does unlisting a site, and new terms come last" with scenarios {
  with_example(() => {
    lose_rows("chiba-shop,{at("12:30")}")
    copy_pool_to("paid")
    add_output("chiba-shop", 10, 8, battery: "-2", clock: "12:30")
    lose_rows("chiba-shop,{at("12:00")}")
    lose_rows("aoki-house", ["sites.csv", "promises.csv", "readings.csv"])
    lose_rows("aoki-barn,{at("12:30")}", ["readings.csv"])
    replace_in("contracts.csv", "7.5,50", "7.5,40")
    expect run_command("correct paid pool 2027-04 --estimate") == printed("""
      Correction for 2027-04, in yen

      Owner  Sales  Fee  Battery reward  Penalty  Absorbed  Correction  Paid  Now
      Aoki     -96    5               0      -30        30         -91   305  214
      Baba       0    0               0       -6         0          -6   618  612
      Chiba    -41    3             -12        0         0         -50   346  296

      Total               Correction   Paid    Now
      Net settlement            -173  1,201  1,028
      Aggregator's share         -26    -68    -94
      Owners' payments          -147  1,269  1,122

      Estimated site  Owner  First             Last              Half hours     kWh
      aoki-barn       Aoki   2027-04-10T12:30  2027-04-10T12:30           1  20.000

      Half hours lost for aoki-house: 3
      Half hours lost for chiba-shop: 1
      Terms changed for Chiba: battery_percent
      """)
  })
}

test "a count of half hours has commas, as the title's does" with scenarios {
  with_empty_pool(() => {
    add_owner("Aoki", ["barn", "shop"])
    month = periods_in(time.YearMonth { year: 2027, month: 5 })
    append("prices.csv", month.map(start => "{start},10,30,5").join("\n"))
    append("promises.csv", month.map(start => "barn,{start},1\nshop,{start},1").join("\n"))
    append("readings.csv", month.map(start => "barn,{start},1,\nshop,{start},1,").join("\n"))
    copy_pool_to("paid")
    lose_rows("shop")
    expect_told(run_command("statement pool 2027-05"), :statement, [
      "Half hours without shop: 1,488",
    ])
    expect_told(run_command("correct paid pool 2027-05"), :correction, [
      "Half hours lost for shop: 1,488",
    ])
  })
}
