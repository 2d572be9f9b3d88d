// How the files are read, and which rows and headers are refused.
import server/scenarios { CommandResult, run_command, write_file }
import ./helpers {
  append, april, contents_of, empty_energy, example, expected_statement, not_a_time, not_energy,
  printed, refusal, with_example, with_july,
}

fn prepend(name: Str, line: Str) { write_file("pool/{name}", "{line}\n{contents_of(name)}") }

// Writes a file as a spreadsheet would. Its last line is ended only if an empty one follows.
fn save(name: Str, lines: [Str]) { write_file("pool/{name}", "\u{feff}{lines.join("\r\n")}") }

test "files that a spreadsheet saved are read" with scenarios {
  with_example(() => {
    for (name, _) in example {
      write_file("pool/{name}", "\u{feff}{contents_of(name)}".replace("\n", "\r\n"))
    }

    append("readings.csv", ",,,")
    expect run_command(april) == CommandResult { stdout: expected_statement }
  })
}

test "columns come in any order, among others, and a time has several spellings" with scenarios {
  with_example(() => {
    save("contracts.csv", [
      "penalty_cap,owner,note,battery_percent,fee_percent",
      `,Aoki,"north, by the road",0,5`,
      "1000,Chiba,,50,7.5",
      "",
    ])
    save("sites.csv", ["owner,site", "Chiba,shop", ",", "Aoki,barn", ""])
    save("prices.csv", ["surplus,shortage,energy,start", "5,30,10,2027-07-04 12:00", ""])
    save("promises.csv", [
      "kwh,start,site",
      "20,2027-07-04T12:00:00,barn",
      "5,2027-07-04T12:00:00+09:00,shop",
      "",
    ])
    save("readings.csv", [
      "start,site,battery_kwh,kwh",
      `2027-07-04 12:00:00,"shop",12,17`,
      ",,,",
      "2027-07-04T12:00,barn,,10",
    ])
    save("shutdowns.csv", ["limit_kwh,until,from,site", ""])
    expect run_command("explain pool 2027-07-04T12:00") == printed("""
      Half hour from 2027-07-04T12:00, in kWh and yen

      Site  Role      Promised  Excused  Metered    Error  By battery  Penalty  Saved
      barn  softened    20.000    0.000   10.000  -10.000       0.000        0      0
      shop  caused       5.000    0.000   17.000   12.000      12.000       10    290

      The pool was 2.000 kWh over, for a penalty of 10 yen.
      Without the kWh under "By battery", it would have been 10.000 kWh short.
      """)
  })
}

test "blank rows above a header are skipped, but count as lines" with scenarios {
  with_example(() => {
    for name in ["contracts", "contracts", "prices", "readings", "shutdowns"] {
      prepend("{name}.csv", ",,,")
    }

    prepend("promises.csv", ",,")
    prepend("sites.csv", ",")
    expect run_command(april) == CommandResult { stdout: expected_statement }
    append("contracts.csv", "Doi,101,0,")
    expect run_command(april)
      == refusal("contracts.csv: line 7: fee_percent: must be from 0 to 100")
  })
}

test "a bad row is refused, with its file and line" with scenarios {
  (name, row, reason) = each(
    ("contracts.csv", "Doi,101,0,", "line 5: fee_percent: must be from 0 to 100"),
    ("contracts.csv", "Doi,5,0,-1", "line 5: penalty_cap: can't be negative"),
    ("contracts.csv", "Aoki,5,0,", `line 5: "Aoki" already has a contract`),
    ("sites.csv", "aoki-barn,Baba", `line 6: there's already a site "aoki-barn"`),
    ("sites.csv", "doi-house,Doi", `line 6: "Doi" has no contract`),
    ("sites.csv", `"doi-house,Aoki`, "line 6: a quote isn't closed"),
    ("prices.csv", "2027-04-11T12:00,10,-1,0", "line 5: shortage: must be at least 0"),
    ("prices.csv", "2027-04-10T12:00,1,1,1", "line 5: 2027-04-10T12:00 already has prices"),
    ("promises.csv", "barn,2027-04-10T12:00,1", `line 14: there's no site "barn"`),
    (
      "promises.csv",
      "aoki-barn,2027-04-10T12:00,1",
      `line 14: "aoki-barn" already has a promise for 2027-04-10T12:00`,
    ),
    ("shutdowns.csv", "barn,2027-04-30T23:30,2027-05-02T00:00,0", `line 3: there's no site "barn"`),
    ("promises.csv", "aoki-barn,2027-04-11T12:15,1", "line 14: start: {not_a_time}"),
    ("promises.csv", "aoki-barn,2027-04-11T12:00,0.0001", "line 14: kwh: {not_energy}"),
    ("readings.csv", "aoki-barn,2027-04-11T12:00,,", "line 14: kwh: {empty_energy}"),
    (
      "readings.csv",
      "aoki-barn,2027-04-11T12:00",
      "line 14: a row has a different number of cells than the header",
    ),
    (
      "readings.csv",
      "aoki-barn,2027-04-10T12:00,1,",
      `line 14: "aoki-barn" already has a reading for 2027-04-10T12:00`,
    ),
    (
      "shutdowns.csv",
      "aoki-barn,2027-04-10T12:00,2027-03-10T13:00,0",
      `line 3: a shutdown of "aoki-barn" has to end after it starts`,
    ),
  )

  with_example(() => {
    append(name, row)
    expect run_command(april) == refusal("{name}: {reason}")
  })
}

test "a file with no header is refused" with scenarios {
  with_example(() => {
    write_file("pool/shutdowns.csv", each("", "baba-school,2027-04-10T12:00,2027-04-10T12:30,0\n"))
    expect run_command(april) == refusal("shutdowns.csv: there's no column site")
  })
}

test "a missing column is refused at the first row, even one about another month" with scenarios {
  with_example(() => {
    write_file("pool/readings.csv", "site,start,kwh\naoki-barn,2027-05-01T12:00,{each("1", "")}\n")
    expect run_command(april)
      == refusal("readings.csv: line 2: battery_kwh: there's no column with this name")
  })
}

test "a missing column is refused at an order for another month too" with scenarios {
  with_july(() => {
    write_file("pool/shutdowns.csv", "site,from,until\nbarn,2027-08-01T10:00,2027-08-01T14:00\n")
    expect run_command("statement pool 2027-07")
      == refusal("shutdowns.csv: line 2: limit_kwh: there's no column with this name")
  })
}
