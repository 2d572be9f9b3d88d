// Reads a pool from a folder of CSV files.

part folder_sheet

import csv { Csv }
import io
import ./contract { Cap, Contract, Percent }
import ./half_hour { Limit, PenaltyRate, Prices }
import ./period { Period }
import ./pool { Pool, Problem, Reading, Shutdown }
import ./units { Kwh, YenPerKwh }

data ContractRow is Csv {
  owner: Text,
  fee_percent: Percent,
  battery_percent: Percent,
  penalty_cap: Cap?,
}

// contracts.csv may lack this column.
data EstimateRow is Csv { estimate_percent: Percent? }

data SiteRow is Csv { site: Text, owner: Text }

data PricesRow is Csv {
  start: Period,
  energy: YenPerKwh,
  shortage: PenaltyRate,
  surplus: PenaltyRate,
}

data PromiseRow is Csv { site: Text, start: Period, kwh: Kwh }
data ReadingRow is Csv { site: Text, start: Period, kwh: Kwh, battery_kwh: Kwh? }
data BlankReadingRow is Csv { site: Text, start: Period }
data ShutdownRow is Csv { site: Text, from: Period, until: Period, limit_kwh: Limit }

pub data BadFile { name: Text, reason: Text }

pub BadFile is Shown {
  fn text(self) -> Text { "{@name}: {@reason}" }
}

// The half hours that were asked for, up to and including `last`.
data Span { first: Period, last: Period } where first <= last

spec fn Span.has(self, period: Period) -> Bool { @first.number <= period.number <= @last.number }

// A time that can't be read is none, and its row is kept so that it will be refused.
fn Span.leaves_out(self, start: Period?) -> Bool {
  claim result == (start is some(period) and not @has(period))

  start is some(period) and not (@first <= period <= @last)
}

// An order that doesn't end after it starts is kept to be refused too, since its times are wrong.
fn Span.leaves_out_order(self, from: Period?, until: Period?) -> Bool {
  // An order is never lost if its times are wrong, or it covers a half hour that was asked for.
  claim if result { from is some(start) and until is some(end) and start < end }
  claim if result and from is some(start) and until is some(end) {
    every period: Period { not (@has(period) and start <= period < end) }
  }

  // Any other is left out.
  claim if not result and from is some(start) and until is some(end) and start < end {
    any period: Period { @has(period) and start <= period < end }
  }

  (some(start), some(end)) = (from, until) else return false
  start < end and (end <= @first or @last < start)
}

// Which of a file's rows are needed.
type Needed = all | starting_in(Span) | orders_during(Span)

// Looks only at the current row's times, since its other cells may not be filled in yet.
fn Needed.leaves_out(self, rows: csv.LineReader) -> Bool {
  match self {
    :all => false
    :starting_in(span) => span.leaves_out(time_in(rows, "start"))
    :orders_during(span) => span.leaves_out_order(time_in(rows, "from"), time_in(rows, "until"))
  }
}

// Returns none for a malformed row that isn't needed.
fn Needed.decode<Row: Csv + Owned>(self, rows: csv.LineReader) -> Row? {
  rows.decode<Row>() catch e {
    if @leaves_out(rows) { return none } else { fail e }
  }
}

fn time_in(rows: csv.LineReader, column: Str) -> Period? { Period.parse(try rows.get(column)) }

// Calls `add` with each well-formed row, and refuses any other that's needed.
fn each_row<Row: Csv + Owned>(folder: Path, name: Str, needed: Needed, add: fn(Row) fails Problem) {
  Sheet.open(folder, name).each_row<Row>(rows => add(needed.decode<Row>(rows) else return))
}

// That column is optional, so a slip in its name would otherwise give every owner 100.
fn check_estimate_column(names: [Text]) {
  if names.has("estimate_percent") { return }
  slip = names.first_where(name => name.lower_ascii().contains("estimate")) else return
  reason = "there's no column estimate_percent, but there's one named \"{slip}\""
  fail BadFile { name: "contracts.csv", reason }
}

fn decode_contract(rows: csv.LineReader) -> Contract {
  ContractRow { owner, fee_percent, battery_percent, penalty_cap } = rows.decode<ContractRow>()
  var terms = Contract { owner, fee_percent, battery_percent, penalty_cap }
  optional = rows.decode<EstimateRow>(csv.RecordOptions { allow_missing: ["estimate_percent"] })
  if optional.estimate_percent is some(percent) { terms.estimate_percent = percent }
  terms
}

fn is_blank_reading(rows: csv.LineReader) -> Bool {
  rows.get("kwh") == "" and rows.get("battery_kwh") == ""
}

// With `estimate`, a row with neither figure is a missing reading. The pool gets nothing for it,
// but it needs a promise like any reading, and has to be its site's only row for that half hour.
fn read_readings(edit loaded: Pool, folder: Path, asked: Span, estimate: Bool) {
  var blanks = Map<Text, Set<Period>>()
  needed = Needed.starting_in(asked)
  Sheet.open(folder, "readings.csv").each_row<ReadingRow>(rows => {
    if estimate and is_blank_reading(rows) {
      BlankReadingRow { site, start } = needed.decode<BlankReadingRow>(rows) else return
      if asked.leaves_out(start) { return }
      loaded.check_unread(site, start)
      if not blanks.get_or_insert(site, Set()).add(start) {
        fail Problem.repeated_reading(site, start)
      }
    } else {
      ReadingRow { site, start, kwh, battery_kwh } = needed.decode<ReadingRow>(rows) else return
      if asked.leaves_out(start) { return }
      if blanks.get(site) is some(starts) and starts.has(start) {
        fail Problem.repeated_reading(site, start)
      }

      loaded.add_reading(site, start, Reading { metered: kwh, battery: battery_kwh else 0 })
    }
  })
}

// Whether two paths lead to one folder, by any names or links.
pub fn is_same(first: Path, second: Path) -> Bool { io.is_same_file(first, second) }

// Leaves out the records that aren't about any period from `first` to `last`, so the files may hold
// months that aren't finished, and sites that have since left the pool.
pub fn read_pool(folder: Path, first: Period, last: Period, estimate: Bool = false) -> Pool {
  asked = Span { first, last }
  var loaded = Pool.new()
  contracts = Sheet.open(folder, "contracts.csv")
  check_estimate_column(contracts.columns())
  contracts.each_row<ContractRow>(rows => loaded.add_contract(decode_contract(rows)))

  each_row<SiteRow>(folder, "sites.csv", :all, row => loaded.add_site(row.site, row.owner))

  each_row<PricesRow>(folder, "prices.csv", :starting_in(asked), row => {
    PricesRow { start, energy, shortage, surplus } = row
    if not asked.leaves_out(start) {
      loaded.add_prices(start, Prices { energy, shortage, surplus })
    }
  })

  each_row<PromiseRow>(folder, "promises.csv", :starting_in(asked), row => {
    if not asked.leaves_out(row.start) { loaded.add_promise(row.site, row.start, row.kwh) }
  })

  read_readings(edit loaded, folder, asked, estimate)

  each_row<ShutdownRow>(folder, "shutdowns.csv", :orders_during(asked), row => {
    shutdown = Shutdown { from: row.from, until: row.until, limit: row.limit_kwh }
    if not asked.leaves_out_order(row.from, row.until) { loaded.add_shutdown(row.site, shutdown) }
  })

  loaded
}
