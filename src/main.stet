// The command that drives the library. It only reads files and prints.
import cli
import io
import system
import time
import ./correction
import ./folder
import ./period { Period, periods_in }
import ./pool { Problem, Statement, no_readings_text }
import ./report

// Divides a solar pool's earnings and penalties among its owners. FOLDER holds contracts.csv,
// sites.csv, prices.csv, promises.csv, readings.csv and shutdowns.csv.
data Arguments {
  estimate: Bool,  // estimate FOLDER's missing readings from their promises
  command: Command,
}

type Command =
  // print the statement for a month, such as 2027-04
  | statement(folder: cli.File, month: time.YearMonth)
  // show who caused a half hour's miss, from a START such as 2027-04-10T11:30
  | explain(folder: cli.File, start: Period)
  // say what's still owed for a month that was last paid on PAID
  | correct(paid: cli.File, folder: cli.File, month: time.YearMonth)

Arguments is cli.Cli { command as "COMMAND" }

// What stopped the command. `cli` reports a wrong command line itself, also with 2.
table Fault   | exit_code: u8 {
  bad_records | 1
  bad_path    | 2
  lost_output | 3
}

data Refusal { fault: Fault, message: Text }

// Turns whatever reading or settling a folder fails with into a Refusal.
fn or_refuse<T>(work: fn() -> T fails io.Error | folder.BadFile | Problem) -> T fails Refusal {
  work() catch e {
    fault: Fault = if e is io.Error(_) { :bad_path } else { :bad_records }
    fail Refusal { fault, message: "{e}" }
  }
}

fn settle_month(path: Path, month: time.YearMonth, estimate: Bool) -> Statement {
  periods = periods_in(month)
  or_refuse(() => {
    statement = folder.read_pool(path, periods[0], periods[periods.size - 1], estimate)
      .statement(month, estimate)

    // A statement of zeros would hide a mistyped date or the wrong folder.
    if statement.half_hours == 0 { fail Problem.no_readings(month) }
    statement
  })
}

// Says which of a correction's two folders was refused.
fn settle_folder(files: cli.File, month: time.YearMonth, estimate: Bool) -> Statement {
  settle_month(files.path(), month, estimate) catch e {
    fail Refusal { ..e, message: "{files}: {e.message}" }
  }
}

fn correction_report(
  paid_files: cli.File,
  files: cli.File,
  month: time.YearMonth,
  estimate: Bool,
) -> Text {
  // If the paths can't be compared, that's only reported last. Reading the folders says which of
  // the two is at fault, and names PAID if both are.
  var not_compared: Refusal? = none
  is_same = or_refuse(() => folder.is_same(paid_files.path(), files.path())) catch e {
    not_compared = e
    false
  }

  // The correction would be all zeros, whatever had changed since the month was paid.
  if is_same {
    fail Refusal { fault: :bad_path, message: "{paid_files} and {files} are the same folder" }
  }

  paid = settle_folder(paid_files, month, estimate: true)
  now = settle_folder(files, month, estimate)
  if not_compared is some(refusal) { fail refusal }
  report.correction_text(month, correction.correct(paid, now))
}

fn half_hour_report(path: Path, start: Period, estimate: Bool) -> Text {
  found = or_refuse(() => folder.read_pool(path, start, start, estimate).breakdown(start, estimate))
  breakdown = found else fail Refusal { fault: :bad_records, message: no_readings_text("{start}") }
  report.breakdown_text(start, breakdown)
}

fn run(arguments: Arguments) -> Text fails Refusal {
  Arguments { estimate, command } = arguments
  match command {
    :statement(files, month) =>
      report.statement_text(month, settle_month(files.path(), month, estimate))
    :explain(files, start) => half_hour_report(files.path(), start, estimate)
    :correct(paid, files, month) => correction_report(paid, files, month, estimate)
  }
}

fn report_error(fault: Fault, message: Str) -> u8 {
  io.report(fault.exit_code, "solar-pool: {system.unquoted_line(message)}")
}

fn main() -> u8 {
  arguments = cli.read<Arguments>("solar-pool") catch e { return cli.report(e) }
  text = run(arguments) catch e { return report_error(e.fault, e.message) }
  io.write_stdout(text) catch e {
    return report_error(:lost_output, "the output is incomplete: {e}")
  }

  0
}
