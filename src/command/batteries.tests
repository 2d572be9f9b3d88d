// What a battery is credited with, and what a breakdown says of it.
import server/scenarios { run_command }
import ./helpers { add_order, add_output, add_owner, explain_noon, printed, with_empty_pool }

test "batteries share a saving, even if one of them wasn't needed" with scenarios {
  with_empty_pool(() => {
    add_owner("Aoki", ["barn", "mill", "shop"])
    add_output("barn", 100, 0)
    add_output("mill", 0, 100, battery: "100")
    add_output("shop", 0, 10, battery: "10")
    expect run_command(explain_noon) == printed("""
      Half hour from 2027-04-10T12:00, in kWh and yen

      Site  Role      Promised  Excused  Metered     Error  By battery   Penalty        Saved
      barn  softened   100.000    0.000    0.000  -100.000       0.000         0            0
      mill  caused       0.000    0.000  100.000   100.000     100.000  45.45455  2,681.81818
      shop  caused       0.000    0.000   10.000    10.000      10.000   4.54545    268.18182

      The pool was 10.000 kWh over, for a penalty of 50 yen.
      Without the kWh under "By battery", it would have been 100.000 kWh short.
      """)
  })
}

test "a battery that only kept its site's promise isn't said to be needless" with scenarios {
  with_empty_pool(() => {
    add_owner("Aoki", ["barn"], terms: "5,50,250")
    add_owner("Baba", ["shop"])
    add_output("barn", 10, 10, battery: "5")
    expect run_command(explain_noon) == printed("""
      Half hour from 2027-04-10T12:00, in kWh and yen

      Site  Role       Promised  Excused  Metered  Error  By battery  Penalty  Saved
      barn  on target    10.000    0.000   10.000  0.000       0.000        0      0

      The pool was on target, for a penalty of 0 yen.
      Without the kWh under "By battery", it would have been on target.
      """)
  })
}

test "a battery that charges under a partial order is credited like any other" with scenarios {
  with_empty_pool(() => {
    add_owner("Aoki", ["barn"])
    add_owner("Baba", ["shop"])
    add_output("barn", 20, 12, battery: "-4")
    add_output("shop", 10, 15)
    add_order("barn", 15)
    expect run_command(explain_noon) == printed("""
      Half hour from 2027-04-10T12:00, in kWh and yen

      Site  Role      Promised  Excused  Metered   Error  By battery  Penalty  Saved
      barn  softened    20.000    5.000   12.000  -3.000      -3.000        0     15
      shop  caused      10.000    0.000   15.000   5.000       0.000       10      0

      The pool was 2.000 kWh over, for a penalty of 10 yen.
      Without the kWh under "By battery", it would have been 5.000 kWh over.
      """)
  })
}

test "a breakdown's last line doesn't speak for a battery that broke an order" with scenarios {
  with_empty_pool(() => {
    add_owner("Aoki", ["barn"], terms: "5,50,250")
    add_owner("Baba", ["shop"])
    add_output("barn", 10, 9, battery: "4")
    add_output("shop", 10, 8, battery: "-2")
    add_order("barn", 5)
    expect run_command(explain_noon) == printed("""
      Half hour from 2027-04-10T12:00, in kWh and yen

      Site  Role      Promised  Excused  Metered   Error  By battery  Penalty  Saved
      barn  caused      10.000    5.000    9.000   4.000       0.000       10      0
      shop  softened    10.000    0.000    8.000  -2.000      -2.000        0     10

      The pool was 2.000 kWh over, for a penalty of 10 yen.
      Without the kWh under "By battery", it would have been 4.000 kWh over.
      """)
  })
}
