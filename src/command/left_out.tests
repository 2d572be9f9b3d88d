// Rows about other months or half hours are left out.
import server/scenarios { CommandResult, run_command }
import ./helpers {
  add_output, add_owner, append, april, empty_energy, expected_statement, explain_noon, not_a_time,
  printed, refusal, with_empty_pool, with_example,
}

// Two owners, and one half hour in which a battery softens a shortage.
fn with_noon(scene: fn()) {
  with_empty_pool(() => {
    add_owner("Aoki", ["barn"], terms: "5,50,250")
    add_owner("Baba", ["shop"])
    add_output("barn", 20, 8)
    add_output("shop", 10, 15, battery: "5")
    scene()
  })
}

test "other months' records are left out, even for a site that has gone" with scenarios {
  with_example(() => {
    append("promises.csv", "gone,2027-03-31T23:30,1")
    append("readings.csv", "gone,2027-05-01T00:00,1,")
    append("shutdowns.csv", "gone,2027-03-31T00:00,2027-04-01T00:00,0")
    expect run_command(april) == CommandResult { stdout: expected_statement }
  })
}

test "May's blank reading doesn't stop April's statement" with scenarios {
  with_example(() => {
    append("readings.csv", "aoki-barn,2027-05-01T12:00,,")
    expect run_command(april) == CommandResult { stdout: expected_statement }
  })
}

test "a statement leaves out other months' rows, whatever else they hold" with scenarios {
  with_noon(() => {
    append("prices.csv", "2027-05-01T00:00,10,-1,")
    append("promises.csv", "barn,2027-05-01T00:00,1.23456")
    append("readings.csv", "barn,2027-05-01T00:00,,")
    append("readings.csv", "shop,2027-03-31T23:30,n/a,?")
    append("shutdowns.csv", "barn,2027-03-31T08:00,2027-04-01T00:00,")
    append("shutdowns.csv", "shop,2027-05-01T00:00,2027-05-01T16:00,-5")
    expect run_command(april) == printed("""
      Statement for 2027-04, in yen: 1 half hour

      Owner  Sales  Fee  Battery reward  Penalty  Absorbed  Payment
      Aoki      80   -4               0     -210         0     -134
      Baba     150   -7              75        0         0      218

      Owner  Misses caused  Misses softened  Excused kWh
      Aoki               1                0        0.000
      Baba               0                1        0.000

      Sales to the grid     230
      Grid's penalty       -210
      Net settlement         20

      Fees                   11
      Battery rewards       -75
      Absorbed under caps     0
      Aggregator's share    -64
      Owners' payments       84
      """)
  })
}

test "a breakdown leaves out other half hours' rows, whatever else they hold" with scenarios {
  with_noon(() => {
    append("prices.csv", "2027-04-10T11:30,,,")
    append("promises.csv", "barn,2027-04-10T12:30,20")
    append("readings.csv", "barn,2027-04-10T12:30,,")
    append("shutdowns.csv", "barn,2027-04-10T08:00,2027-04-10T12:00,tbd")
    expect run_command(explain_noon) == printed("""
      Half hour from 2027-04-10T12:00, in kWh and yen

      Site  Role      Promised  Excused  Metered    Error  By battery  Penalty  Saved
      barn  caused      20.000    0.000    8.000  -12.000       0.000      210      0
      shop  softened    10.000    0.000   15.000    5.000       5.000        0    150

      The pool was 7.000 kWh short, for a penalty of 210 yen.
      Without the kWh under "By battery", it would have been 12.000 kWh short.
      """)
  })
}

test "a bad row is refused unless it's plainly about another month" with scenarios {
  (name, row, reason) = each(
    ("readings.csv", "barn,2027-04-30T23:30,,", "line 4: kwh: {empty_energy}"),
    ("readings.csv", "barn,2027-05-01T12:15,1,", "line 4: start: {not_a_time}"),
    (
      "readings.csv",
      "barn,2027-05-01T12:00",
      "line 4: a row has a different number of cells than the header",
    ),
    ("readings.csv", `barn,2027-05-01T12:00,"1,`, "line 4: a quote isn't closed"),
    (
      "shutdowns.csv",
      "barn,2027-03-31T08:00,2027-05-01T16:00,",
      "line 2: limit_kwh: {empty_energy}",
    ),
    ("shutdowns.csv", "barn,2027-05-01T08:00,,0", "line 2: until: {not_a_time}"),
    (
      "shutdowns.csv",
      "barn,2027-05-01T16:00,2027-05-01T08:00,0",
      `line 2: a shutdown of "barn" has to end after it starts`,
    ),
  )

  with_noon(() => {
    append(name, row)
    expect run_command(april) == refusal("{name}: {reason}")
  })
}
