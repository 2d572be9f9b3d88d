// How errors offset each other, and what stops a month or a half hour from being settled.
import server/scenarios { run_command }
import ./helpers {
  add_output, add_owner, append, april, empty_files, explain_noon, printed, refusal,
  with_empty_pool, with_example, with_july,
}

test "errors that cancel are shown as offset, and cost nothing" with scenarios {
  with_empty_pool(() => {
    add_owner("Aoki", ["barn", "shop"])
    add_output("barn", 20, 15)
    add_output("shop", 10, 15)
    expect run_command(explain_noon) == printed("""
      Half hour from 2027-04-10T12:00, in kWh and yen

      Site  Role    Promised  Excused  Metered   Error  By battery  Penalty  Saved
      barn  offset    20.000    0.000   15.000  -5.000       0.000        0      0
      shop  offset    10.000    0.000   15.000   5.000       0.000        0      0

      The pool was on target, for a penalty of 0 yen.
      Without the kWh under "By battery", it would have been on target.
      """)
  })
}

test "a spare yen goes by name, capitals first, and negative sales have no fee" with scenarios {
  with_example(() => {
    empty_files()
    add_owner("aoki", ["barn"], terms: "10.00,0.00,")
    add_owner("Baba", ["school"], terms: "10.00,0.00,")
    add_owner("Chiba", ["shop"], terms: "10.00,0.00,0")
    for (start, price, rows) in [
      ("2027-07-04T12:00", "10.50", [("barn", 3, 3), ("school", 3, 3), ("shop", 0, 0)]),
      ("2027-07-04T12:30", "-2.00", [("barn", 0, 0), ("school", 0, 0), ("shop", 10, 12)]),
    ] {
      append("prices.csv", "{start},{price},30.00,5.00")
      for (site, promised, metered) in rows {
        append("promises.csv", "{site},{start},{promised}.000")
        append("readings.csv", "{site},{start},{metered}.000,")
      }
    }

    expect run_command("statement pool 2027-07") == printed("""
      Statement for 2027-07, in yen: 2 half hours

      Owner  Sales  Fee  Battery reward  Penalty  Absorbed  Payment
      Baba      32   -3               0        0         0       29
      Chiba    -24    0               0      -10        10      -24
      aoki      31   -3               0        0         0       28

      Owner  Misses caused  Misses softened  Excused kWh
      Baba               0                0        0.000
      Chiba              1                0        0.000
      aoki               0                0        0.000

      Sales to the grid     39
      Grid's penalty       -10
      Net settlement        29

      Fees                   6
      Battery rewards        0
      Absorbed under caps  -10
      Aggregator's share    -4
      Owners' payments      33
      """)
  })
}

test "nothing is printed for a month with a gap, or with no readings" with scenarios {
  with_example(() => {
    expect run_command("statement pool 2027-05") == refusal("there are no readings for 2027-05")
    append("promises.csv", "aoki-barn,2027-04-11T12:00,1")
    expect run_command(april)
      == refusal(`"aoki-barn" has a promise for 2027-04-11T12:00, but no reading`)
  })
}

test "both commands say why a half hour can't be settled" with scenarios {
  command = each(april, "explain pool 2027-04-30T23:30")
  with_example(() => {
    append("readings.csv", "aoki-barn,2027-04-30T23:30,1,")
    expect run_command(command)
      == refusal(`"aoki-barn" has a reading for 2027-04-30T23:30, but no promise`)
    append("promises.csv", "aoki-barn,2027-04-30T23:30,1000000000")
    expect run_command(command) == refusal("2027-04-30T23:30 has no prices")
    append("prices.csv", "2027-04-30T23:30,10,10,10")
    expect run_command(command)
      == refusal("the energy in 2027-04-30T23:30 is worth over ten billion yen")
  })
}

test "a month is refused if all the readings are for another" with scenarios {
  with_july(() => {
    expect run_command("statement pool 2027-08") == refusal("there are no readings for 2027-08")
  })
}
