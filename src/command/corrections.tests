// Correcting a month that was paid: the amounts, and which folders are refused.
import server/scenarios { CommandResult, run_command, write_file }
import ./helpers {
  add_readings, append, at, contents_of, copy_pool_to, empty_energy, example, printed, refusal,
  replace_in, with_example, with_gaps, with_july,
}

// The month was paid on "may07". Since then, "pool" has had all but the barn's last reading.
fn with_late_readings(scene: fn()) {
  with_gaps(() => {
    add_readings("school", [("12:00", ",")])
    copy_pool_to("may07")
    replace_in("readings.csv", "{at("12:00")},,", "{at("12:00")},25,")
    add_readings("school", [("11:30", "34,"), ("12:30", "0,")])
    add_readings("barn", [("11:30", "8,")])
    scene()
  })
}

test "a correction says what each owner is owed, or must give back" with scenarios {
  with_late_readings(() => {
    add_readings("barn", [("12:30", "20,")])
    expect run_command("correct may07 pool 2027-04{each("", " --estimate")}") == printed("""
      Correction for 2027-04, in yen

      Owner  Sales  Fee  Battery reward  Penalty  Absorbed  Correction  Paid  Now
      Aoki    -120    6               0     -173       136        -151   566  415
      Baba     -60    3               0      -87         0        -144   998  854
      Chiba      0    0              50       25         0          75   346  421

      Total               Correction   Paid    Now
      Net settlement            -415  2,035  1,620
      Aggregator's share        -195    125    -70
      Owners' payments          -220  1,910  1,690
      """)
  })
}

test "a correction has the owners of both folders, and today's estimates" with scenarios {
  with_late_readings(() => {
    replace_in("contracts.csv", "Baba,5.00,0.00,", "Doi,10.00,0.00,100")
    replace_in("sites.csv", "Baba", "Doi")
    expect run_command("correct may07 pool 2027-04 --estimate") == printed("""
      Correction for 2027-04, in yen

      Owner   Sales  Fee  Battery reward  Penalty  Absorbed  Correction  Paid  Now
      Aoki     -120    6               0     -173       136        -151   566  415
      Baba   -1,050   52               0        0         0        -998   998    0
      Chiba       0    0              50       25         0          75   346  421
      Doi       990  -99               0      -87         0         804     0  804

      Total               Correction   Paid    Now
      Net settlement            -415  2,035  1,620
      Aggregator's share        -145    125    -20
      Owners' payments          -270  1,910  1,640

      Estimated site  Owner  First             Last              Half hours     kWh
      barn            Aoki   2027-04-10T12:30  2027-04-10T12:30           1  20.000

      Owner changed for school: Baba to Doi
      """)
  })
}

test "two equal copies give a correction of zeros" with scenarios {
  with_example(() => {
    copy_pool_to("paid")
    expect run_command("correct paid pool 2027-04") == printed("""
      Correction for 2027-04, in yen

      Owner  Sales  Fee  Battery reward  Penalty  Absorbed  Correction  Paid  Now
      Aoki       0    0               0        0         0           0   305  305
      Baba       0    0               0        0         0           0   626  626
      Chiba      0    0               0        0         0           0   409  409

      Total               Correction   Paid    Now
      Net settlement               0  1,273  1,273
      Aggregator's share           0    -67    -67
      Owners' payments             0  1,340  1,340
      """)
  })
}

test "a final correction can't hide a gap" with scenarios {
  with_late_readings(() => {
    gap = `"barn" has a promise for 2027-04-10T12:30, but no reading`
    expect run_command("statement pool 2027-04") == refusal(gap)
    expect run_command("correct may07 pool 2027-04") == refusal("pool: {gap}")
    add_readings("barn", [("12:30", ",")])
    expect run_command("correct may07 pool 2027-04")
      == refusal("pool: readings.csv: line 17: kwh: {empty_energy}")
  })
}

test "a correction names the folder that's refused, and PAID if both are" with scenarios {
  with_late_readings(() => {
    add_readings("house", [("13:00", ",")])
    no_promise = `readings.csv: line 17: "house" has a reading for 2027-04-10T13:00, but no promise`
    for folders in ["./pool/ may07", "may07 ./pool/", "./pool/ nowhere"] {
      expect run_command("correct {folders} 2027-04 --estimate") == refusal("./pool/: {no_promise}")
    }

    for folders in ["nowhere pool", "may07 nowhere"] {
      expect run_command("correct {folders} 2027-04") == CommandResult {
        exit_code: 2,
        stderr: "solar-pool: nowhere: \"nowhere/contracts.csv\": no such file or folder\n",
      }
    }

    no_readings = "there are no readings for 2027-04"
    for name in ["readings.csv", "promises.csv"] {
      write_file("pool/{name}", contents_of(name).lines()[0])
      expect run_command("correct pool may07 2027-04") == refusal("pool: {no_readings}")
    }

    expect run_command("correct may07 pool 2027-04") == refusal("pool: {no_readings}")
  })
}

test "a fault in PAID is told of before a FOLDER that isn't there" with scenarios {
  with_july(() => {
    append("sites.csv", "shop,Chiba")
    copy_pool_to("paid")
    expect run_command("correct paid nowhere 2027-07")
      == refusal(`paid: sites.csv: line 4: "Chiba" has no contract`)
  })
}

test "a correction exits with 2 if FOLDER lacks a file" with scenarios {
  with_july(() => {
    for (name, _) in example {
      if name != "shutdowns.csv" { write_file("now/{name}", contents_of(name)) }
    }

    expect run_command("correct pool now 2027-07") == CommandResult {
      exit_code: 2,
      stderr: "solar-pool: now: \"now/shutdowns.csv\": no such file or folder\n",
    }
  })
}

test "a folder isn't corrected against itself, even one that would be refused" with scenarios {
  other = each("pool", "./pool/", "pool/../pool")
  with_example(() => {
    if each(false, true) { append("sites.csv", "doi-house,Doi") }
    expect run_command("correct pool {other} 2027-04{each("", " --estimate")}") == CommandResult {
      exit_code: 2,
      stderr: "solar-pool: pool and {other} are the same folder\n",
    }
  })
}
