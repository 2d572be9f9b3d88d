// Reads a pool from a folder of CSV files.
import csv { Csv }
import io
import ./contract { Cap, Contract, Percent }
import ./half_hour { Limit, PenaltyRate, Prices }
import ./period { Period }
import ./pool { Pool, Problem, Reading, Shutdown }
import ./units { Kwh, YenPerKwh }

data ContractRow is Csv {
  owner: Text,
  fee_percent: Percent,
  battery_percent: Percent,
  penalty_cap: Cap?,
}

data SiteRow is Csv { site: Text, owner: Text }

data PricesRow is Csv {
  start: Period,
  energy: YenPerKwh,
  shortage: PenaltyRate,
  surplus: PenaltyRate,
}

data PromiseRow is Csv { site: Text, start: Period, kwh: Kwh }
data ReadingRow is Csv { site: Text, start: Period, kwh: Kwh, battery_kwh: Kwh? }
data ShutdownRow is Csv { site: Text, from: Period, until: Period, limit_kwh: Limit }

pub data BadFile { name: Text, reason: Text }

pub BadFile is Shown {
  fn text(self) -> Text { "{@name}: {@reason}" }
}

// Calls `add` with each row. The readings can run to gigabytes, so it reads a line at a time.
fn each_row<Row: Csv + Owned>(folder: Path, name: Str, add: fn(Row) fails Problem) {
  var rows = csv.named_line_reader(',')
  io.reader("{folder}/{name}").each_line(line => {
    match rows.add_line(line) {
      :need_input => {}
      :invalid(kind) => fail invalid_line(name, rows.error_line(), "{kind.message()}")
      :row => {
        if rows.row.all(cell => cell.is_empty()) { return }  // A spreadsheet's blank row.
        row = rows.decode<Row>() catch e {
          fail invalid_line(name, e.line, "{e.column}: {e.message}")
        }

        add(row) catch problem { fail invalid_line(name, rows.line, "{problem}") }
      }
    }
  })

  if rows.end() is :invalid(kind) {
    fail invalid_line(name, rows.error_line(), "{kind.message()}")
  }

  // Otherwise a lone shutdown with no header would be taken for the header, and ignored.
  for column in csv.column_names<Row>() {
    if not rows.names.has(column) { fail BadFile { name, reason: "there's no column {column}" } }
  }
}

fn invalid_line(name: Str, line: Int, reason: Str) -> BadFile {
  BadFile { name, reason: "line {line}: {reason}" }
}

// Leaves out the records that aren't about any period from `first` to `last`, so the files may hold
// other months, and sites that have since left the pool.
pub fn read_pool(folder: Path, first: Period, last: Period) -> Pool {
  var loaded = Pool.new()
  each_row<ContractRow>(folder, "contracts.csv", row => {
    ContractRow { owner, fee_percent, battery_percent, penalty_cap } = row
    loaded.add_contract(Contract { owner, fee_percent, battery_percent, penalty_cap })
  })

  each_row<SiteRow>(folder, "sites.csv", row => loaded.add_site(row.site, row.owner))

  each_row<PricesRow>(folder, "prices.csv", row => {
    PricesRow { start, energy, shortage, surplus } = row
    if first <= start <= last {
      loaded.add_prices(start, Prices { energy, shortage, surplus })
    }
  })

  each_row<PromiseRow>(folder, "promises.csv", row => {
    if first <= row.start <= last { loaded.add_promise(row.site, row.start, row.kwh) }
  })

  each_row<ReadingRow>(folder, "readings.csv", row => {
    reading = Reading { metered: row.kwh, battery: row.battery_kwh else 0 }
    if first <= row.start <= last { loaded.add_reading(row.site, row.start, reading) }
  })

  each_row<ShutdownRow>(folder, "shutdowns.csv", row => {
    // An order that ends before it starts is passed on to be refused, since its dates are wrong.
    is_outside = row.from < row.until and (row.until <= first or last < row.from)
    shutdown = Shutdown { from: row.from, until: row.until, limit: row.limit_kwh }
    if not is_outside { loaded.add_shutdown(row.site, shutdown) }
  })

  loaded
}
