// Reads a pool from a folder of CSV files.

part folder_sheet

import csv { Csv }
import io
import ./contract { Cap, Contract, Percent }
import ./half_hour { Limit, PenaltyRate, Prices }
import ./period { Period }
import ./pool { Pool, Problem, Reading, Shutdown }
import ./units { Kwh, YenPerKwh }

data ContractRow is Csv {
  owner: Text,
  fee_percent: Percent,
  battery_percent: Percent,
  penalty_cap: Cap?,
}

// contracts.csv may lack this column.
data EstimateRow is Csv { estimate_percent: Percent? }

data SiteRow is Csv { site: Text, owner: Text }

data PricesRow is Csv {
  start: Period,
  energy: YenPerKwh,
  shortage: PenaltyRate,
  surplus: PenaltyRate,
}

data PromiseRow is Csv { site: Text, start: Period, kwh: Kwh }
data ReadingRow is Csv { site: Text, start: Period, kwh: Kwh, battery_kwh: Kwh? }
data BlankReadingRow is Csv { site: Text, start: Period }
data ShutdownRow is Csv { site: Text, from: Period, until: Period, limit_kwh: Limit }

// A row that's about the one half hour in its column "start".
trait Timed { half_hour(self) -> Period }

PricesRow is Timed {
  fn half_hour(self) -> Period { @start }
}

PromiseRow is Timed {
  fn half_hour(self) -> Period { @start }
}

ReadingRow is Timed {
  fn half_hour(self) -> Period { @start }
}

BlankReadingRow is Timed {
  fn half_hour(self) -> Period { @start }
}

pub data BadFile { name: Text, reason: Text }

pub BadFile is Shown {
  fn text(self) -> Text { "{@name}: {@reason}" }
}

// The half hours that were asked for, up to and including `last`.
data Span { first: Period, last: Period } where first <= last

spec fn Span.has(self, period: Period) -> Bool { @first.number <= period.number <= @last.number }

// A time that can't be read is none, and its row is kept so that it will be refused.
fn Span.leaves_out(self, start: Period?) -> Bool {
  claim result == (start is some(period) and not @has(period))

  start is some(period) and not (@first <= period <= @last)
}

// An order that doesn't end after it starts is kept to be refused too, since its times are wrong.
fn Span.leaves_out_order(self, from: Period?, until: Period?) -> Bool {
  // An order is never lost if its times are wrong, or it covers a half hour that was asked for.
  claim if result { from is some(start) and until is some(end) and start < end }
  claim if result and from is some(start) and until is some(end) {
    every period: Period { not (@has(period) and start <= period < end) }
  }

  // Any other is left out.
  claim if not result and from is some(start) and until is some(end) and start < end {
    any period: Period { @has(period) and start <= period < end }
  }

  (some(start), some(end)) = (from, until) else return false
  start < end and (end <= @first or @last < start)
}

// Returns the current row, or none if it's left out. Only its time decides that, since its other
// cells may not be filled in yet. Decoding comes first so that a good row's time is read just once.
fn Span.needed_row<Row: Csv + Owned + Timed>(self, rows: csv.LineReader) -> Row? {
  row = rows.decode<Row>() catch e {
    if @leaves_out(time_in(rows, "start")) { return none }
    fail e
  }

  if @leaves_out(row.half_hour()) { none } else { row }
}

// The same, for an order.
fn Span.needed_order(self, rows: csv.LineReader) -> ShutdownRow? {
  row = rows.decode<ShutdownRow>() catch e {
    if @leaves_out_order(time_in(rows, "from"), time_in(rows, "until")) { return none }
    fail e
  }

  if @leaves_out_order(row.from, row.until) { none } else { row }
}

fn time_in(rows: csv.LineReader, column: Str) -> Period? { Period.parse(try rows.get(column)) }

// That column is optional, so a slip in its name would otherwise give every owner 100.
fn check_estimate_column(names: [Text]) {
  if names.has("estimate_percent") { return }
  slip = names.first_where(name => name.lower_ascii().contains("estimate")) else return
  reason = "there's no column estimate_percent, but there's one named \"{slip}\""
  fail BadFile { name: "contracts.csv", reason }
}

fn decode_contract(rows: csv.LineReader) -> Contract {
  ContractRow { owner, fee_percent, battery_percent, penalty_cap } = rows.decode<ContractRow>()
  var terms = Contract { owner, fee_percent, battery_percent, penalty_cap }
  optional = rows.decode<EstimateRow>(csv.RecordOptions { allow_missing: ["estimate_percent"] })
  if optional.estimate_percent is some(percent) { terms.estimate_percent = percent }
  terms
}

fn is_blank_reading(rows: csv.LineReader) -> Bool {
  rows.get("kwh") == "" and rows.get("battery_kwh") == ""
}

// The half hours for which each site has had a row with neither figure. With `estimate`, that's a
// missing reading, so the pool gets nothing for it and can't tell if it's repeated.
type BlankReadings { starts: Map<Text, Set<Period>> = Map() }

// A blank reading needs a promise like any other, and has to be its site's only row for that half
// hour.
fn BlankReadings.add(edit self, loaded: Pool, site: Str, start: Period) {
  loaded.check_unread(site, start)
  if not @starts.get_or_insert(site, Set()).add(start) {
    fail Problem.repeated_reading(site, start)
  }
}

fn BlankReadings.check_absent(self, site: Str, start: Period) {
  if @starts.get(site) is some(own) and own.has(start) {
    fail Problem.repeated_reading(site, start)
  }
}

fn read_readings(edit loaded: Pool, folder: Path, asked: Span, estimate: Bool) {
  var blanks = BlankReadings {}
  Sheet.open(folder, "readings.csv").each_row<ReadingRow>(rows => {
    if estimate and is_blank_reading(rows) {
      row = asked.needed_row<BlankReadingRow>(rows) else return
      blanks.add(loaded, row.site, row.start)
    } else {
      ReadingRow { site, start, kwh, battery_kwh } = asked.needed_row<ReadingRow>(rows) else return
      blanks.check_absent(site, start)
      loaded.add_reading(site, start, Reading { metered: kwh, battery: battery_kwh else 0 })
    }
  })
}

// Whether two paths lead to one folder, by any names or links.
pub fn is_same(first: Path, second: Path) -> Bool { io.is_same_file(first, second) }

// Leaves out the records that aren't about any period from `first` to `last`, so the files may hold
// months that aren't finished, and sites that have since left the pool.
pub fn read_pool(folder: Path, first: Period, last: Period, estimate: Bool = false) -> Pool {
  asked = Span { first, last }
  var loaded = Pool.new()
  contracts = Sheet.open(folder, "contracts.csv")
  check_estimate_column(contracts.columns())
  contracts.each_row<ContractRow>(rows => loaded.add_contract(decode_contract(rows)))

  Sheet.open(folder, "sites.csv").each_row<SiteRow>(rows => {
    SiteRow { site, owner } = rows.decode<SiteRow>()
    loaded.add_site(site, owner)
  })

  Sheet.open(folder, "prices.csv").each_row<PricesRow>(rows => {
    PricesRow { start, energy, shortage, surplus } = asked.needed_row<PricesRow>(rows) else return
    loaded.add_prices(start, Prices { energy, shortage, surplus })
  })

  Sheet.open(folder, "promises.csv").each_row<PromiseRow>(rows => {
    PromiseRow { site, start, kwh } = asked.needed_row<PromiseRow>(rows) else return
    loaded.add_promise(site, start, kwh)
  })

  read_readings(edit loaded, folder, asked, estimate)

  Sheet.open(folder, "shutdowns.csv").each_row<ShutdownRow>(rows => {
    ShutdownRow { site, from, until, limit_kwh } = asked.needed_order(rows) else return
    loaded.add_shutdown(site, Shutdown { from, until, limit: limit_kwh })
  })

  loaded
}
