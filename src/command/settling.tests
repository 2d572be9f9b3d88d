// How errors offset each other, and what stops a month or a half hour from being settled.
import server/scenarios { run_command }
import ./helpers {
  add_output, add_owner, append, april, explain_noon, printed, refusal, with_empty_pool,
  with_example,
}

test "errors that cancel are shown as offset, and cost nothing" with scenarios {
  with_empty_pool(() => {
    add_owner("Aoki", ["barn", "shop"])
    add_output("barn", 20, 15)
    add_output("shop", 10, 15)
    expect run_command(explain_noon) == printed("""
      Half hour from 2027-04-10T12:00, in kWh and yen

      Site  Role    Promised  Excused  Metered   Error  By battery  Penalty  Saved
      barn  offset    20.000    0.000   15.000  -5.000       0.000        0      0
      shop  offset    10.000    0.000   15.000   5.000       0.000        0      0

      The pool was on target, for a penalty of 0 yen.
      Without the kWh under "By battery", it would have been on target.
      """)
  })
}

test "nothing is printed for a month with a gap, or with no readings" with scenarios {
  with_example(() => {
    expect run_command("statement pool 2027-05") == refusal("there are no readings for 2027-05")
    append("promises.csv", "aoki-barn,2027-04-11T12:00,1")
    expect run_command(april)
      == refusal(`"aoki-barn" has a promise for 2027-04-11T12:00, but no reading`)
  })
}

test "both commands say why a half hour can't be settled" with scenarios {
  command = each(april, "explain pool 2027-04-30T23:30")
  with_example(() => {
    append("readings.csv", "aoki-barn,2027-04-30T23:30,1,")
    expect run_command(command)
      == refusal(`"aoki-barn" has a reading for 2027-04-30T23:30, but no promise`)
    append("promises.csv", "aoki-barn,2027-04-30T23:30,1000000000")
    expect run_command(command) == refusal("2027-04-30T23:30 has no prices")
    append("prices.csv", "2027-04-30T23:30,10,10,10")
    expect run_command(command)
      == refusal("the energy in 2027-04-30T23:30 is worth over ten billion yen")
  })
}
