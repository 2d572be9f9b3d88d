// The contracts' percentages for estimates.
import server/scenarios { run_command, write_file }
import ./helpers {
  add_order, add_output, add_owner, add_readings, append, april, at, copy_pool_to, explain_noon,
  lose_rows, printed, refusal, replace_in, with_empty_pool, with_example,
}

// Three sites and three half hours. The barn lacks two readings, and the school one. The contracts
// have no column for percentages.
fn with_outage(scene: fn()) {
  with_empty_pool(() => {
    add_owner("Aoki", ["barn", "house"], terms: "5.00,0.00,")
    add_owner("Baba", ["school"], terms: "10.00,50.00,100")
    write_file("pool/prices.csv", "start,energy,shortage,surplus\n")
    for (clock, prices, barn) in [
      ("11:00", "10,30,5", "10"),
      ("11:30", "12,0,0", "10"),
      ("12:00", "11,0,0", "12.345"),
    ] {
      append("prices.csv", "{at(clock)},{prices}")
      append("promises.csv", "barn,{at(clock)},{barn}\nschool,{at(clock)},20")
      add_output("house", 3, 3, clock: clock)
    }

    add_readings("barn", [("11:00", "8,")])
    add_readings("school", [("11:00", "21,"), ("11:30", "20,")])
    scene()
  })
}

fn end_outage() {
  add_readings("barn", [("11:30", "9.5,"), ("12:00", "11.4,")])
  add_readings("school", [("12:00", "20,")])
}

fn set_percentages(aoki: Str, baba: Str) {
  write_file(
    "pool/contracts.csv",
    "owner,fee_percent,battery_percent,penalty_cap,estimate_percent\n",
  )
  append("contracts.csv", "Aoki,5.00,0.00,,{aoki}\nBaba,10.00,50.00,100,{baba}")
}

// Expects that "pool" is refused, with or without estimates. A correction compares it with "good".
fn expect_every_command_refuses(message: Str) {
  for flag in ["", " --estimate"] {
    for command in [april, explain_noon] {
      expect run_command("{command}{flag}") == refusal(message)
    }

    for folders in ["good pool", "pool good"] {
      expect run_command("correct {folders} 2027-04{flag}") == refusal("pool: {message}")
    }
  }
}

test "a statement estimates each owner's sites at their own percentage" with scenarios {
  with_outage(() => {
    set_percentages("90.00", "")
    expect run_command("{april} --estimate") == printed("""
      Statement for 2027-04, in yen: 3 half hours

      Owner  Sales  Fee  Battery reward  Penalty  Absorbed  Payment
      Aoki     409  -20               0      -30         0      359
      Baba     670  -67               0        0         0      603

      Owner  Misses caused  Misses softened  Excused kWh
      Aoki               1                0        0.000
      Baba               0                1        0.000

      Sales to the grid    1,079
      Grid's penalty         -30
      Net settlement       1,049

      Fees                    87
      Battery rewards          0
      Absorbed under caps      0
      Aggregator's share      87
      Owners' payments       962

      Estimated site  Owner  First             Last              Half hours     kWh
      barn            Aoki   2027-04-10T11:30  2027-04-10T12:00           2  20.110
      school          Baba   2027-04-10T12:00  2027-04-10T12:00           1  20.000
      """)
  })
}

test "a percentage lowers neither a limit nor a promise to draw energy" with scenarios {
  with_outage(() => {
    set_percentages("90.00", "")
    end_outage()
    replace_in("promises.csv", "house,{at("11:00")},3", "house,{at("11:00")},-2")
    replace_in("readings.csv", "house,{at("11:00")},3.000,\n", "")
    replace_in("readings.csv", "barn,{at("11:00")},8,\n", "")
    add_order("barn", 6, from: "11:00", until: "11:30")
    expect run_command("explain pool {at("11:00")} --estimate") == printed("""
      Half hour from 2027-04-10T11:00, in kWh and yen

      Site    Role       Promised  Excused  Metered  Error  By battery  Penalty  Saved
      barn    estimated    10.000    4.000    6.000  0.000       0.000        0      0
      house   estimated    -2.000    0.000   -2.000  0.000       0.000        0      0
      school  caused       20.000    0.000   21.000  1.000       0.000        5      0

      The pool was 1.000 kWh over, for a penalty of 5 yen.
      Without the kWh under "By battery", it would have been 1.000 kWh over.
      """)
  })
}

test "real readings are paid in full, whatever the percentages" with scenarios {
  with_outage(() => {
    set_percentages("0.00", "50.00")
    end_outage()
    expect run_command("{april}{each("", " --estimate")}") == printed("""
      Statement for 2027-04, in yen: 3 half hours

      Owner  Sales  Fee  Battery reward  Penalty  Absorbed  Payment
      Aoki     418  -20               0      -30         0      368
      Baba     670  -67               0        0         0      603

      Owner  Misses caused  Misses softened  Excused kWh
      Aoki               3                0        0.000
      Baba               0                1        0.000

      Sales to the grid    1,088
      Grid's penalty         -30
      Net settlement       1,058

      Fees                    87
      Battery rewards          0
      Absorbed under caps      0
      Aggregator's share      87
      Owners' payments       971
      """)
  })
}

test "a percentage of 100, a blank and no column all give the same answers" with scenarios {
  with_outage(() => {
    commands = ["{april} --estimate", "{explain_noon} --estimate"]
    without = commands.map(command => run_command(command))
    expect without.all(answer => answer.exit_code == 0)
    set_percentages(each("100", ""), each("100.00", ""))
    expect commands.map(command => run_command(command)) == without
  })
}

test "an owner who was paid on a low estimate is owed the rest" with scenarios {
  with_outage(() => {
    set_percentages("90.00", "")
    copy_pool_to("paid")
    end_outage()
    expect run_command("correct paid pool 2027-04") == printed("""
      Correction for 2027-04, in yen

      Owner  Sales  Fee  Battery reward  Penalty  Absorbed  Correction  Paid  Now
      Aoki       9    0               0        0         0           9   359  368
      Baba       0    0               0        0         0           0   603  603

      Total               Correction   Paid    Now
      Net settlement               9  1,049  1,058
      Aggregator's share           0     87     87
      Owners' payments             9    962    971
      """)
  })
}

test "each of a correction's folders uses its own percentages" with scenarios {
  with_outage(() => {
    copy_pool_to("paid")
    set_percentages("62.50", "0.00")
    expect run_command("correct paid pool 2027-04 --estimate") == printed("""
      Correction for 2027-04, in yen

      Owner  Sales  Fee  Battery reward  Penalty  Absorbed  Correction  Paid  Now
      Aoki     -96    5               0        0         0         -91   383  292
      Baba    -220   22               0        0         0        -198   603  405

      Total               Correction   Paid  Now
      Net settlement            -316  1,074  758
      Aggregator's share         -27     88   61
      Owners' payments          -289    986  697

      Estimated site  Owner  First             Last              Half hours     kWh
      barn            Aoki   2027-04-10T11:30  2027-04-10T12:00           2  13.965
      school          Baba   2027-04-10T12:00  2027-04-10T12:00           1   0.000

      Terms changed for Aoki: estimate_percent
      Terms changed for Baba: estimate_percent
      """)
  })
}

test "a bad percentage is refused, with or without estimates" with scenarios {
  (percent, reason) = each(
    ("100.01", "must be from 0 to 100"),
    ("-0.01", "must be from 0 to 100"),
    ("90.001", "must be a number with at most 2 decimal places"),
    ("90%", "must be a number with at most 2 decimal places"),
  )

  with_outage(() => {
    end_outage()
    copy_pool_to("good")
    set_percentages(percent, "")
    expect_every_command_refuses("contracts.csv: line 2: estimate_percent: {reason}")
  })
}

test "every command refuses a slip in the percentages' header" with scenarios {
  with_example(() => {
    copy_pool_to("good")
    lose_rows("aoki-barn", ["readings.csv"])
    write_file(
      "pool/contracts.csv",
      """
        owner,fee_percent,battery_percent,penalty_cap,Estimate_percent
        Aoki,5,0,200,90
        Baba,5,0,,90
        Chiba,7.5,50,1000,90
        """,
    )
    expect_every_command_refuses(
      `contracts.csv: there's no column estimate_percent, but there's one named "Estimate_percent"`
    )

    replace_in("contracts.csv", "Estimate", "estimate")
    expect run_command("{april} --estimate").stdout.lines()[3].ends_with(" 621")
  })
}
