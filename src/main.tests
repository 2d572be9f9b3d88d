// These tests run the real main on a simulated machine, which has the example in the folder "pool".
import server/scenarios { CommandResult, read_file, run_command, write_file }

const example = embed "../example/"
const expected_statement: Str = embed "../test/statement.out"
const expected_breakdown: Str = embed "../test/explain.out"
const april = "statement pool 2027-04"

fn with_example(scene: fn()) {
  scenarios.run(main, autostart: false, () => {
    for (name, contents) in example { write_file("pool/{name}", contents) }
    scene()
  })
}

fn contents_of(name: Str) -> Text {
  read_file("pool/{name}") else panic("the example has that file")
}

fn append(name: Str, line: Str) { write_file("pool/{name}", "{contents_of(name)}{line}\n") }

fn refusal(message: Str) -> CommandResult {
  CommandResult { exit_code: 1, stderr: "solar-pool: {message}\n" }
}

test "the example's statement" with scenarios {
  with_example(() => {
    expect run_command(april) == CommandResult { stdout: expected_statement }
  })
}

test "the example's half hours, explained" with scenarios {
  with_example(() => {
    expect run_command("explain pool 2027-04-10T11:30")
      == CommandResult { stdout: expected_breakdown }
    expect run_command("explain pool 2027-04-10T12:00").stdout
      .contains("baba-school  on target    40.000   40.000    0.000")
    expect run_command("explain pool 2027-04-10T12:30").stdout
      .contains("The pool was 4.250 kWh over, for a penalty of 17 yen.")
    expect run_command("explain pool 2027-04-10T13:00")
      == refusal("there are no readings for 2027-04-10T13:00")
  })
}

test "files that a spreadsheet saved are read" with scenarios {
  with_example(() => {
    for (name, _) in example {
      write_file("pool/{name}", "\u{feff}{contents_of(name)}".replace("\n", "\r\n"))
    }

    append("readings.csv", ",,,")
    expect run_command(april) == CommandResult { stdout: expected_statement }
  })
}

test "other months' records are left out, even for a site that has gone" with scenarios {
  with_example(() => {
    append("promises.csv", "gone,2027-03-31T23:30,1")
    append("readings.csv", "gone,2027-05-01T00:00,1,")
    append("shutdowns.csv", "gone,2027-03-31T00:00,2027-04-01T00:00,0")
    expect run_command(april) == CommandResult { stdout: expected_statement }
  })
}

test "a shutdown that spans the month applies within it" with scenarios {
  with_example(() => {
    append("shutdowns.csv", "aoki-barn,2027-03-01T00:00,2027-06-01T00:00,99")
    expect run_command(april).stdout.contains("15.500")
  })
}

test "a bad row is refused, with its file and line" with scenarios {
  (name, row, reason) = each(
    ("contracts.csv", "Doi,101,0,", "line 5: fee_percent: must be from 0 to 100"),
    ("contracts.csv", "Doi,5,0,-1", "line 5: penalty_cap: can't be negative"),
    ("sites.csv", "doi-house,Doi", `line 6: "Doi" has no contract`),
    ("sites.csv", `"doi-house,Aoki`, "line 6: a quote isn't closed"),
    ("prices.csv", "2027-04-11T12:00,10,-1,0", "line 5: shortage: must be at least 0"),
    (
      "promises.csv",
      "aoki-barn,2027-04-11T12:15,1",
      "line 14: start: must be the start of a half hour, such as 2027-01-08T12:30",
    ),
    (
      "promises.csv",
      "aoki-barn,2027-04-11T12:00,0.0001",
      "line 14: kwh: must be a number with at most 3 decimal places",
    ),
    (
      "readings.csv",
      "aoki-barn,2027-04-11T12:00,,",
      "line 14: kwh: is empty, but must be a number with at most 3 decimal places",
    ),
    (
      "readings.csv",
      "aoki-barn,2027-04-11T12:00",
      "line 14: a row has a different number of cells than the header",
    ),
    (
      "readings.csv",
      "aoki-barn,2027-04-10T12:00,1,",
      `line 14: "aoki-barn" already has a reading for 2027-04-10T12:00`,
    ),
    (
      "shutdowns.csv",
      "aoki-barn,2027-04-10T12:00,2027-03-10T13:00,0",
      `line 3: a shutdown of "aoki-barn" has to end after it starts`,
    ),
  )

  with_example(() => {
    append(name, row)
    expect run_command(april) == refusal("{name}: {reason}")
  })
}

test "a file with no header is refused" with scenarios {
  with_example(() => {
    write_file("pool/shutdowns.csv", each("", "baba-school,2027-04-10T12:00,2027-04-10T12:30,0\n"))
    expect run_command(april) == refusal("shutdowns.csv: there's no column site")
  })
}

test "nothing is printed for a month with a gap, or with no readings" with scenarios {
  with_example(() => {
    expect run_command("statement pool 2027-05") == refusal("there are no readings for 2027-05")
    append("promises.csv", "aoki-barn,2027-04-11T12:00,1")
    expect run_command(april)
      == refusal(`"aoki-barn" has a promise for 2027-04-11T12:00, but no reading`)
  })
}

test "a missing file or a wrong command line exits with 2" with scenarios {
  with_example(() => {
    expect run_command("statement nowhere 2027-04") == CommandResult {
      exit_code: 2,
      stderr: "solar-pool: \"nowhere/contracts.csv\": no such file or folder\n",
    }

    expect run_command("statement pool April").exit_code == 2
  })
}
