// What a shutdown order excuses.
import server/scenarios { CommandResult, run_command }
import ./helpers {
  add_order, add_output, add_owner, append, april, expected_statement, explain_noon, printed,
  with_empty_pool, with_example,
}

test "an order that allows more than the promise excuses nothing" with scenarios {
  with_empty_pool(() => {
    add_owner("Aoki", ["barn"])
    add_owner("Baba", ["shop"])
    add_output("barn", 20, 8)
    add_output("shop", 10, 15)
    add_order("barn", 25)
    expect run_command(explain_noon) == printed("""
      Half hour from 2027-04-10T12:00, in kWh and yen

      Site  Role      Promised  Excused  Metered    Error  By battery  Penalty  Saved
      barn  caused      20.000    0.000    8.000  -12.000       0.000      210      0
      shop  softened    10.000    0.000   15.000    5.000       0.000        0      0

      The pool was 7.000 kWh short, for a penalty of 210 yen.
      Without the kWh under "By battery", it would have been 7.000 kWh short.
      """)
  })
}

test "a partial order lowers a promise to its limit, and no further" with scenarios {
  with_empty_pool(() => {
    add_owner("Aoki", ["barn"])
    add_owner("Baba", ["depot", "hall"])
    add_owner("Chiba", ["mill", "shop"])
    add_output("barn", 20, 8)
    add_output("depot", 20, 15)
    add_output("hall", 20, 17)
    add_output("mill", 20, 19)
    add_output("shop", 10, 12)
    for site in ["barn", "depot", "hall"] { add_order(site, 15) }
    add_order("mill", 20)
    add_order("shop", 25)
    expect run_command(explain_noon) == printed("""
      Half hour from 2027-04-10T12:00, in kWh and yen

      Site   Role       Promised  Excused  Metered   Error  By battery  Penalty  Saved
      barn   caused       20.000    5.000    8.000  -7.000       0.000      105      0
      depot  on target    20.000    5.000   15.000   0.000       0.000        0      0
      hall   softened     20.000    5.000   17.000   2.000       0.000        0      0
      mill   caused       20.000    0.000   19.000  -1.000       0.000       15      0
      shop   softened     10.000    0.000   12.000   2.000       0.000        0      0

      The pool was 4.000 kWh short, for a penalty of 120 yen.
      Without the kWh under "By battery", it would have been 4.000 kWh short.
      """)
  })
}

test "a site that draws energy is short under a partial order, but not a full stop" with scenarios {
  with_empty_pool(() => {
    add_owner("Aoki", ["barn"])
    add_owner("Baba", ["depot", "hall"])
    add_owner("Chiba", ["mill", "shop"])
    add_output("barn", 20, -0.4)
    add_output("depot", 20, 0)
    add_output("hall", 20, -0.5)
    add_output("mill", 20, 1)
    add_output("shop", -1, -2)
    add_order("barn", 15)
    add_order("hall", 2)
    for site in ["barn", "depot", "mill", "shop"] { add_order(site, 0) }
    expect run_command(explain_noon) == printed("""
      Half hour from 2027-04-10T12:00, in kWh and yen

      Site   Role       Promised  Excused  Metered   Error  By battery  Penalty  Saved
      barn   on target    20.000   20.400   -0.400   0.000       0.000        0      0
      depot  on target    20.000   20.000    0.000   0.000       0.000        0      0
      hall   caused       20.000   18.000   -0.500  -2.500       0.000       45      0
      mill   softened     20.000   20.000    1.000   1.000       0.000        0      0
      shop   on target    -1.000    1.000   -2.000   0.000       0.000        0      0

      The pool was 1.500 kWh short, for a penalty of 45 yen.
      Without the kWh under "By battery", it would have been 1.500 kWh short.
      """)
  })
}

test "a statement charges and counts a site that's short under a partial order" with scenarios {
  with_empty_pool(() => {
    add_owner("Aoki", ["barn"], terms: "5,0,250")
    add_owner("Baba", ["shop"])
    add_output("barn", 20, 8)
    add_output("shop", 10, 15)
    add_order("barn", 25)
    add_output("barn", 20, 8, clock: "12:30")
    add_output("shop", 10, 14, battery: "4", clock: "12:30")
    add_order("barn", 15, from: "12:30", until: "13:00")
    add_output("barn", 20, 0, clock: "13:00")
    add_output("shop", 10, 9, clock: "13:00")
    add_order("barn", 0, from: "13:00", until: "13:30")
    expect run_command(april) == printed("""
      Statement for 2027-04, in yen: 3 half hours

      Owner  Sales  Fee  Battery reward  Penalty  Absorbed  Payment
      Aoki     160   -8               0     -300        50      -98
      Baba     380  -19              60      -30         0      391

      Owner  Misses caused  Misses softened  Excused kWh
      Aoki               2                0       25.000
      Baba               1                2        0.000

      Sales to the grid     540
      Grid's penalty       -330
      Net settlement        210

      Fees                   27
      Battery rewards       -60
      Absorbed under caps   -50
      Aggregator's share    -83
      Owners' payments      293
      """)
  })
}

test "a repeated order is accepted, and excuses nothing more" with scenarios {
  with_example(() => {
    append("shutdowns.csv", "baba-school,2027-04-10T12:00,2027-04-10T12:30,0")
    expect run_command(april) == CommandResult { stdout: expected_statement }
  })
}

test "a shutdown that spans the month applies within it" with scenarios {
  with_example(() => {
    append("shutdowns.csv", "aoki-barn,2027-03-01T00:00,2027-06-01T00:00,19")
    expect run_command(april).stdout.contains("Aoki               2                1        3.000")
  })
}
