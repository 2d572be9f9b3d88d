// Runs the real main on the example. The command's other tests are in command/, by subject.
import server/scenarios { CommandResult, run_command }
import ./command/helpers {
  april, copy_pool_to, expected_breakdown, expected_statement, lose_rows, refusal, with_example,
}

const expected_estimated: Str = embed "../test/estimated.out"
const expected_correction: Str = embed "../test/correction.out"

// Runs `scene` on a simulated machine that has the command, which is private to this module.
pub fn with_main(scene: fn()) { scenarios.run(main, autostart: false, scene) }

test "the example's statement" with scenarios {
  with_example(() => {
    expect run_command(april) == CommandResult { stdout: expected_statement }
  })
}

test "the example's half hours, explained" with scenarios {
  with_example(() => {
    expect run_command("explain pool 2027-04-10T11:30")
      == CommandResult { stdout: expected_breakdown }
    expect run_command("explain pool 2027-04-10T12:00").stdout
      .contains("baba-school  on target    40.000   40.000    0.000")
    expect run_command("explain pool 2027-04-10T12:30").stdout
      .contains("The pool was 4.250 kWh over, for a penalty of 17 yen.")
    expect run_command("explain pool 2027-04-10T13:00")
      == refusal("there are no readings for 2027-04-10T13:00")
  })
}

test "a missing file or a wrong command line exits with 2" with scenarios {
  with_example(() => {
    expect run_command("statement nowhere 2027-04") == CommandResult {
      exit_code: 2,
      stderr: "solar-pool: \"nowhere/contracts.csv\": no such file or folder\n",
    }

    expect run_command("statement pool April").exit_code == 2
  })
}

test "the example, paid without the barn's readings and then corrected" with scenarios {
  with_example(() => {
    copy_pool_to("now")
    lose_rows("aoki-barn", ["readings.csv"])
    expect run_command("{april} --estimate") == CommandResult { stdout: expected_estimated }
    expect run_command("correct pool now 2027-04") == CommandResult { stdout: expected_correction }
  })
}
