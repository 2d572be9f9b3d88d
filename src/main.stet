// The command that drives the library. It only reads files and prints.
import cli
import io
import system
import time
import ./folder
import ./period { Period, periods_in }
import ./report

// Divides a solar pool's earnings and penalties among its owners. FOLDER holds contracts.csv,
// sites.csv, prices.csv, promises.csv, readings.csv and shutdowns.csv.
data Arguments {
  estimate: Bool,  // estimate FOLDER's missing readings from their promises
  command: Command,
}

type Command =
  // print the statement for a month, such as 2027-04
  | statement(folder: cli.File, month: time.YearMonth)
  // show who caused a half hour's miss, from a START such as 2027-04-10T11:30
  | explain(folder: cli.File, start: Period)

Arguments is cli.Cli { command as "COMMAND" }

// A statement of zeros would hide a mistyped date or the wrong folder.
data NoReadings { when: Text }

NoReadings is Shown {
  fn text(self) -> Text { "there are no readings for {@when}" }
}

fn month_report(path: Path, month: time.YearMonth, estimate: Bool) -> Text {
  periods = periods_in(month)
  statement = folder.read_pool(path, periods[0], periods[periods.size - 1], estimate)
    .statement(month, estimate)
  if statement.half_hours == 0 { fail NoReadings { when: "{month}" } }
  report.statement_text(month, statement)
}

fn half_hour_report(path: Path, start: Period, estimate: Bool) -> Text {
  breakdown = folder.read_pool(path, start, start, estimate).breakdown(start, estimate)
    else fail NoReadings { when: "{start}" }
  report.breakdown_text(start, breakdown)
}

fn run(arguments: Arguments) -> Text {
  Arguments { estimate, command } = arguments
  match command {
    :statement(files, month) => month_report(files.path(), month, estimate)
    :explain(files, start) => half_hour_report(files.path(), start, estimate)
  }
}

fn report_error(exit_code: u8, message: Str) -> u8 {
  io.report(exit_code, "solar-pool: {system.unquoted_line(message)}")
}

fn main() -> u8 {
  arguments = cli.read<Arguments>("solar-pool") catch e { return cli.report(e) }
  text = run(arguments) catch e {
    return report_error(if e is io.Error(_) { 2 } else { 1 }, "{e}")
  }

  io.write_stdout(text) catch e { return report_error(3, "the output is incomplete: {e}") }
  0
}
