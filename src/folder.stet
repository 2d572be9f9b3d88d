// Reads a pool from a folder of CSV files.
import csv { Csv }
import io
import ./contract { Cap, Contract, Percent }
import ./half_hour { Limit, PenaltyRate, Prices }
import ./period { Period }
import ./pool { Pool, Problem, Reading, Shutdown }
import ./units { Kwh, YenPerKwh }

data ContractRow is Csv {
  owner: Text,
  fee_percent: Percent,
  battery_percent: Percent,
  penalty_cap: Cap?,
}

// contracts.csv may lack this column.
data EstimateRow is Csv { estimate_percent: Percent? }

data SiteRow is Csv { site: Text, owner: Text }

data PricesRow is Csv {
  start: Period,
  energy: YenPerKwh,
  shortage: PenaltyRate,
  surplus: PenaltyRate,
}

data PromiseRow is Csv { site: Text, start: Period, kwh: Kwh }
data ReadingRow is Csv { site: Text, start: Period, kwh: Kwh, battery_kwh: Kwh? }
data BlankReadingRow is Csv { site: Text, start: Period }
data ShutdownRow is Csv { site: Text, from: Period, until: Period, limit_kwh: Limit }

pub data BadFile { name: Text, reason: Text }

pub BadFile is Shown {
  fn text(self) -> Text { "{@name}: {@reason}" }
}

// The half hours that were asked for, up to and including `last`.
data Span { first: Period, last: Period } where first <= last

spec fn Span.has(self, period: Period) -> Bool { @first.number <= period.number <= @last.number }

// A time that can't be read is none, and its row is kept so that it will be refused.
fn Span.leaves_out(self, start: Period?) -> Bool {
  claim result == (start is some(period) and not @has(period))

  start is some(period) and not (@first <= period <= @last)
}

// An order that doesn't end after it starts is kept to be refused too, since its times are wrong.
fn Span.leaves_out_order(self, from: Period?, until: Period?) -> Bool {
  // An order is never lost if its times are wrong, or it covers a half hour that was asked for.
  claim if result { from is some(start) and until is some(end) and start < end }
  claim if result and from is some(start) and until is some(end) {
    every period: Period { not (@has(period) and start <= period < end) }
  }

  // Any other is left out.
  claim if not result and from is some(start) and until is some(end) and start < end {
    any period: Period { @has(period) and start <= period < end }
  }

  (some(start), some(end)) = (from, until) else return false
  start < end and (end <= @first or @last < start)
}

// Which of a file's rows are needed.
type Needed = all | starting_in(Span) | orders_during(Span)

// Looks only at the current row's times, since its other cells may not be filled in yet.
fn Needed.leaves_out(self, rows: csv.LineReader) -> Bool {
  match self {
    :all => false
    :starting_in(span) => span.leaves_out(time_in(rows, "start"))
    :orders_during(span) => span.leaves_out_order(time_in(rows, "from"), time_in(rows, "until"))
  }
}

fn time_in(rows: csv.LineReader, column: Str) -> Period? { Period.parse(try rows.get(column)) }

// Calls `add` with each well-formed row, and refuses any other that's needed.
fn each_row<Row: Csv + Owned>(folder: Path, name: Str, needed: Needed, add: fn(Row) fails Problem) {
  each_raw_row<Row>(folder, name, needed, _ => {}, rows => add(rows.decode<Row>()))
}

// The same, for an `add` that decodes the row itself, once `check_header` has seen the columns'
// names. The readings can run to gigabytes, so it reads a line at a time, and only reads a time
// twice if its row is malformed.
fn each_raw_row<Row: Csv + Owned>(
  folder: Path,
  name: Str,
  needed: Needed,
  check_header: fn([Text]) fails BadFile,
  add: fn(csv.LineReader) fails csv.RecordError | Problem,
) {
  var rows = csv.named_line_reader(',')
  io.reader("{folder}/{name}").each_line(line => {
    had_header = not rows.names.is_empty()

    // The reader would take a blank row for the header, but it counts an empty line and skips it.
    is_skipped = not had_header and not rows.is_mid_row() and is_blank_row(line)
    match rows.add_line(if is_skipped { line[..0] } else { line }) {
      :need_input => if not had_header and not rows.names.is_empty() { check_header(rows.names) }
      :invalid(kind) => fail invalid_line(name, rows.error_line(), "{kind.message()}")
      :row => {
        if rows.row.all(cell => cell.is_empty()) { return }  // A spreadsheet's blank row.
        add(rows) catch e {
          match e {
            csv.RecordError(cell) => {
              // A missing column is the file's fault, so it's refused at any row.
              if rows.names.has(cell.column) and needed.leaves_out(rows) { return }
              fail invalid_line(name, cell.line, "{cell.column}: {cell.message}")
            }
            Problem(problem) => fail invalid_line(name, rows.line, "{problem}")
          }
        }
      }
    }
  })

  if rows.end() is :invalid(kind) {
    fail invalid_line(name, rows.error_line(), "{kind.message()}")
  }

  // Otherwise a lone shutdown with no header would be taken for the header, and ignored.
  for column in csv.column_names<Row>() {
    if not rows.names.has(column) { fail BadFile { name, reason: "there's no column {column}" } }
  }
}

fn is_blank_row(line: [u8]) -> Bool {
  line.split(',').all(cell => cell.is_empty() or cell == `""`.bytes)
}

fn invalid_line(name: Str, line: Int, reason: Str) -> BadFile {
  BadFile { name, reason: "line {line}: {reason}" }
}

// That column is optional, so a slip in its name would otherwise give every owner 100.
fn check_estimate_column(names: [Text]) {
  if names.has("estimate_percent") { return }
  slip = names.first_where(name => name.lower_ascii().contains("estimate")) else return
  reason = "there's no column estimate_percent, but there's one named \"{slip}\""
  fail BadFile { name: "contracts.csv", reason }
}

fn decode_contract(rows: csv.LineReader) -> Contract {
  ContractRow { owner, fee_percent, battery_percent, penalty_cap } = rows.decode<ContractRow>()
  var terms = Contract { owner, fee_percent, battery_percent, penalty_cap }
  optional = rows.decode<EstimateRow>(csv.RecordOptions { allow_missing: ["estimate_percent"] })
  if optional.estimate_percent is some(percent) { terms.estimate_percent = percent }
  terms
}

fn is_blank_reading(rows: csv.LineReader) -> Bool {
  rows.get("kwh") == "" and rows.get("battery_kwh") == ""
}

// With `estimate`, a row with neither figure is a missing reading. The pool gets nothing for it,
// but it needs a promise like any reading, and has to be its site's only row for that half hour.
fn read_readings(edit loaded: Pool, folder: Path, asked: Span, estimate: Bool) {
  var blanks = Map<Text, Set<Period>>()
  each_raw_row<ReadingRow>(
    folder,
    "readings.csv",
    :starting_in(asked),
    _ => {},
    rows => {
      if estimate and is_blank_reading(rows) {
        BlankReadingRow { site, start } = rows.decode<BlankReadingRow>()
        if asked.leaves_out(start) { return }
        loaded.check_unread(site, start)
        if not blanks.get_or_insert(site, Set()).add(start) {
          fail Problem.repeated_reading(site, start)
        }
      } else {
        ReadingRow { site, start, kwh, battery_kwh } = rows.decode<ReadingRow>()
        if asked.leaves_out(start) { return }
        if blanks.get(site) is some(starts) and starts.has(start) {
          fail Problem.repeated_reading(site, start)
        }

        loaded.add_reading(site, start, Reading { metered: kwh, battery: battery_kwh else 0 })
      }
    },
  )
}

// Whether two paths lead to one folder, by any names or links.
pub fn is_same(first: Path, second: Path) -> Bool { io.is_same_file(first, second) }

// Leaves out the records that aren't about any period from `first` to `last`, so the files may hold
// months that aren't finished, and sites that have since left the pool.
pub fn read_pool(folder: Path, first: Period, last: Period, estimate: Bool = false) -> Pool {
  asked = Span { first, last }
  var loaded = Pool.new()
  each_raw_row<ContractRow>(folder, "contracts.csv", :all, check_estimate_column, rows => {
    loaded.add_contract(decode_contract(rows))
  })

  each_row<SiteRow>(folder, "sites.csv", :all, row => loaded.add_site(row.site, row.owner))

  each_row<PricesRow>(folder, "prices.csv", :starting_in(asked), row => {
    PricesRow { start, energy, shortage, surplus } = row
    if not asked.leaves_out(start) {
      loaded.add_prices(start, Prices { energy, shortage, surplus })
    }
  })

  each_row<PromiseRow>(folder, "promises.csv", :starting_in(asked), row => {
    if not asked.leaves_out(row.start) { loaded.add_promise(row.site, row.start, row.kwh) }
  })

  read_readings(edit loaded, folder, asked, estimate)

  each_row<ShutdownRow>(folder, "shutdowns.csv", :orders_during(asked), row => {
    shutdown = Shutdown { from: row.from, until: row.until, limit: row.limit_kwh }
    if not asked.leaves_out_order(row.from, row.until) { loaded.add_shutdown(row.site, shutdown) }
  })

  loaded
}
