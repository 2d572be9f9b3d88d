// The command that drives the library. It only reads files and prints.
import cli
import io
import system
import time
import ./correction
import ./folder
import ./period { Period, periods_in }
import ./pool { Statement }
import ./report

// Divides a solar pool's earnings and penalties among its owners. FOLDER holds contracts.csv,
// sites.csv, prices.csv, promises.csv, readings.csv and shutdowns.csv.
data Arguments {
  estimate: Bool,  // estimate FOLDER's missing readings from their promises
  command: Command,
}

type Command =
  // print the statement for a month, such as 2027-04
  | statement(folder: cli.File, month: time.YearMonth)
  // show who caused a half hour's miss, from a START such as 2027-04-10T11:30
  | explain(folder: cli.File, start: Period)
  // say what's still owed for a month that was last paid on PAID
  | correct(paid: cli.File, folder: cli.File, month: time.YearMonth)

Arguments is cli.Cli { command as "COMMAND" }

// A statement of zeros would hide a mistyped date or the wrong folder.
data NoReadings { when: Text }

NoReadings is Shown {
  fn text(self) -> Text { "there are no readings for {@when}" }
}

// Says which of a correction's two folders was refused.
data BadFolder { name: Text, reason: Text, is_unreadable: Bool }

BadFolder is Shown {
  fn text(self) -> Text { "{@name}: {@reason}" }
}

// Its correction would be all zeros, whatever had changed since the month was paid.
data SameFolder { paid: Text, now: Text }

SameFolder is Shown {
  fn text(self) -> Text { "{@paid} and {@now} are the same folder" }
}

fn settle_month(path: Path, month: time.YearMonth, estimate: Bool) -> Statement {
  periods = periods_in(month)
  statement = folder.read_pool(path, periods[0], periods[periods.size - 1], estimate)
    .statement(month, estimate)
  if statement.half_hours == 0 { fail NoReadings { when: "{month}" } }
  statement
}

fn settle_folder(files: cli.File, month: time.YearMonth, estimate: Bool) -> Statement {
  settle_month(files.path(), month, estimate) catch e {
    fail BadFolder { name: "{files}", reason: "{e}", is_unreadable: e is io.Error(_) }
  }
}

fn correction_report(
  paid_files: cli.File,
  files: cli.File,
  month: time.YearMonth,
  estimate: Bool,
) -> Text {
  is_same = folder.is_same(paid_files.path(), files.path()) catch e {
    // Reading them says which of the two is at fault, and names PAID if both are.
    _ = settle_folder(paid_files, month, estimate: true)
    _ = settle_folder(files, month, estimate)
    fail e
  }

  if is_same { fail SameFolder { paid: "{paid_files}", now: "{files}" } }

  paid = settle_folder(paid_files, month, estimate: true)
  now = settle_folder(files, month, estimate)
  report.correction_text(month, correction.correct(paid, now))
}

fn half_hour_report(path: Path, start: Period, estimate: Bool) -> Text {
  breakdown = folder.read_pool(path, start, start, estimate).breakdown(start, estimate)
    else fail NoReadings { when: "{start}" }
  report.breakdown_text(start, breakdown)
}

fn run(arguments: Arguments) -> Text {
  Arguments { estimate, command } = arguments
  match command {
    :statement(files, month) =>
      report.statement_text(month, settle_month(files.path(), month, estimate))
    :explain(files, start) => half_hour_report(files.path(), start, estimate)
    :correct(paid, files, month) => correction_report(paid, files, month, estimate)
  }
}

fn report_error(exit_code: u8, message: Str) -> u8 {
  io.report(exit_code, "solar-pool: {system.unquoted_line(message)}")
}

fn main() -> u8 {
  arguments = cli.read<Arguments>("solar-pool") catch e { return cli.report(e) }
  text = run(arguments) catch e {
    is_bad_path = e is io.Error(_) | BadFolder { is_unreadable: true, .. } | SameFolder(_)
    return report_error(if is_bad_path { 2 } else { 1 }, "{e}")
  }

  io.write_stdout(text) catch e { return report_error(3, "the output is incomplete: {e}") }
  0
}
