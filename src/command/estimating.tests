// Paying on estimates: when they're made, and how they're shown.
import server/scenarios { CommandResult, run_command, write_file }
import ./helpers {
  add_owner, add_readings, append, april, at, empty_energy, empty_files, expected_breakdown,
  expected_statement, explain_noon, not_a_time, not_energy, printed, refusal, replace_in,
  with_example, with_gaps, with_july,
}

test "a statement on estimates ends with a list of them" with scenarios {
  with_gaps(() => {
    if each(false, true) { add_readings("school", [("12:00", ",")]) }
    expect run_command("{april} --estimate") == printed("""
      Statement for 2027-04, in yen: 4 half hours

      Owner  Sales  Fee  Battery reward  Penalty  Absorbed  Payment
      Aoki     820  -41               0     -213         0      566
      Baba   1,050  -52               0        0         0      998
      Chiba    430  -32               0      -52         0      346

      Owner  Misses caused  Misses softened  Excused kWh
      Aoki               2                1        0.000
      Baba               0                0       55.000
      Chiba              2                0        0.000

      Sales to the grid    2,300
      Grid's penalty        -265
      Net settlement       2,035

      Fees                   125
      Battery rewards          0
      Absorbed under caps      0
      Aggregator's share     125
      Owners' payments     1,910

      Estimated site  Owner  First             Last              Half hours     kWh
      barn            Aoki   2027-04-10T11:30  2027-04-10T11:30           1  20.000
      barn            Aoki   2027-04-10T12:30  2027-04-10T12:30           1  20.000
      school          Baba   2027-04-10T11:30  2027-04-10T12:30           3  65.000
      """)
  })
}

test "a leap day is estimated, and a half hour with no promise ends a run" with scenarios {
  with_example(() => {
    empty_files()
    replace_in("contracts.csv", "penalty_cap", "penalty_cap,estimate_percent")
    add_owner("Aoki", ["barn"], terms: "5.00,0.00,,75.00")
    add_owner("Baba", ["school"], terms: "5.00,0.00,,")
    append("readings.csv", "barn,2028-02-29T00:00,,")
    for start in [
      "2028-02-28T23:30", "2028-02-29T00:00", "2028-02-29T00:30", "2028-02-29T01:00",
      "2028-02-29T23:30", "2028-03-01T00:00",
    ] {
      append("prices.csv", "{start},10.00,30.00,5.00")
      if start != "2028-02-29T00:30" { append("promises.csv", "barn,{start},4.000") }
      append("promises.csv", "school,{start},2.000")
      append("readings.csv", "school,{start},2.000,")
    }

    append("shutdowns.csv", "barn,2028-02-29T23:30,2028-03-01T00:30,1.000")
    append("shutdowns.csv", "barn,2028-02-29T23:30,2028-03-01T00:00,0.000")
    expect run_command("statement pool 2028-02 --estimate") == printed("""
      Statement for 2028-02, in yen: 5 half hours

      Owner  Sales  Fee  Battery reward  Penalty  Absorbed  Payment
      Aoki      90   -4               0        0         0       86
      Baba     100   -5               0        0         0       95

      Owner  Misses caused  Misses softened  Excused kWh
      Aoki               0                0        4.000
      Baba               0                0        0.000

      Sales to the grid    190
      Grid's penalty         0
      Net settlement       190

      Fees                   9
      Battery rewards        0
      Absorbed under caps    0
      Aggregator's share     9
      Owners' payments     181

      Estimated site  Owner  First             Last              Half hours    kWh
      barn            Aoki   2028-02-28T23:30  2028-02-29T00:00           2  6.000
      barn            Aoki   2028-02-29T01:00  2028-02-29T01:00           1  3.000
      barn            Aoki   2028-02-29T23:30  2028-02-29T23:30           1  0.000

      Half hours without barn: 1
      """)
  })
}

test "a breakdown shows which site was estimated" with scenarios {
  with_gaps(() => {
    if each(false, true) { add_readings("school", [("12:00", ",")]) }
    expect run_command("{explain_noon} --estimate") == printed("""
      Half hour from 2027-04-10T12:00, in kWh and yen

      Site    Role       Promised  Excused  Metered   Error  By battery   Penalty  Saved
      barn    caused       20.000    0.000   19.000  -1.000       0.000  13.33333      0
      house   softened      3.000    0.000    4.000   1.000       0.000         0      0
      school  estimated    40.000   15.000   25.000   0.000       0.000         0      0
      shop    caused       10.000    0.000    8.000  -2.000       0.000  26.66667      0

      The pool was 2.000 kWh short, for a penalty of 40 yen.
      Without the kWh under "By battery", it would have been 2.000 kWh short.
      """)
  })
}

test "nothing is estimated unless that's asked for" with scenarios {
  with_gaps(() => {
    expect run_command(april)
      == refusal(`"barn" has a promise for 2027-04-10T11:30, but no reading`)
    expect run_command(explain_noon)
      == refusal(`"school" has a promise for 2027-04-10T12:00, but no reading`)
  })
}

test "--estimate changes nothing if no reading is missing" with scenarios {
  with_example(() => {
    expect run_command("{april} --estimate") == CommandResult { stdout: expected_statement }
    expect run_command("explain pool 2027-04-10T11:30 --estimate")
      == CommandResult { stdout: expected_breakdown }
  })
}

test "a month without one real reading is refused, but its half hours are shown" with scenarios {
  with_gaps(() => {
    write_file("pool/readings.csv", "site,start,kwh,battery_kwh\nbarn,2027-03-31T12:00,5.000,\n")
    if each(false, true) { add_readings("barn", [("11:00", ",")]) }
    expect run_command("{april} --estimate") == refusal("there are no readings for 2027-04")
    expect run_command("{explain_noon} --estimate").stdout.count(" estimated ") == 4
    expect run_command("explain pool 2027-04-10T13:00 --estimate")
      == refusal("there are no readings for 2027-04-10T13:00")
  })
}

test "with estimates, a blank reading is refused if its row is wrong" with scenarios {
  repeated = `"barn" already has a reading for 2027-04-10T`
  (rows, reason) = each(
    ("mill,{at("11:30")},,", `line 13: there's no site "mill"`),
    ("barn,{at("13:00")},,", `line 13: "barn" has a reading for 2027-04-10T13:00, but no promise`),
    ("barn,{at("11:00")},,", "line 13: {repeated}11:00"),
    ("barn,{at("11:30")},,\nbarn,{at("11:30")},,", "line 14: {repeated}11:30"),
    ("barn,{at("11:30")},,\nbarn,2027-04-10 11:30:00,8,", "line 14: {repeated}11:30"),
    ("barn,{at("11:30")},,{each("0", "5", "n/a")}", "line 13: kwh: {empty_energy}"),
    ("barn,{at("11:30")}, ,", "line 13: kwh: {not_energy}"),
    ("barn,,,", "line 13: start: {not_a_time}"),
  )

  with_gaps(() => {
    append("readings.csv", rows)
    expect run_command("{april} --estimate") == refusal("readings.csv: {reason}")
  })
}

test "with estimates, a reading can't follow a blank one for its half hour" with scenarios {
  with_july(() => {
    write_file("pool/readings.csv", ",,,\nsite,start,kwh,battery_kwh\n")
    for (site, figures) in [("barn", ","), ("school", "10,"), ("barn", "18,")] {
      append("readings.csv", "{site},2027-07-04T12:00,{figures}")
    }

    expect run_command("statement pool 2027-07 --estimate")
      == refusal(`readings.csv: line 5: "barn" already has a reading for 2027-07-04T12:00`)
  })
}
