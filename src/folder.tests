// A pool that's read from files has only the rows that it needs. These tests compare it with one
// that was given every record directly.
import system { FakeDisk }
import time
import ./period { periods_in }

with Fs, Disk, FileInfo, FileControl = FakeDisk.new()

const april = time.YearMonth { year: 2027, month: 4 }
const may = time.YearMonth { year: 2027, month: 5 }
const site_count = 2
const half_hour_count = 4

type SiteNumber = Int where 0 <= it < site_count
type Length = Int where 1 <= it <= half_hour_count + 2
type Start = Int where -2 <= it <= half_hour_count

// A reading is only missing if the records are settled with estimates.
type ReadingRowKind = filled | blank | absent

data Sent { promised: i16, metered: i16, battery: i16?, row: ReadingRowKind = :filled }
data HalfHour { energy: i16, shortage: u16, surplus: u16, sites: [Sent?; site_count] }
data Order { site: SiteNumber, from: Start, length: Length, limit: u8 }

data Records {
  caps: [u8?; site_count],
  percents: [Percent?; site_count]? = none,  // If this is none, the contracts lack that column.
  half_hours: [HalfHour; half_hour_count],
  orders: List<Order>,
  estimate: Bool = false,
}

// Half of the half hours are at the end of April, and the rest at the start of May.
fn period_at(n: Int) -> Period {
  Period { number: Period(may.first_day(), 0).number - half_hour_count / 2 + n }
}

fn cell<T: Shown>(value: T?) -> Text {
  if value is some(given) { "{given}" } else { "" }
}

fn write_line(name: Str, line: Str) {
  Fs.files.get_or_insert("pool/{name}.csv", []).extend("{line}\n")
}

// Writes each record to the folder "pool", and adds it to the pool that it returns.
fn Records.write(self) -> Pool {
  column = if @percents is none { "" } else { ",estimate_percent" }
  write_line("contracts", "owner,fee_percent,battery_percent,penalty_cap{column}")
  write_line("sites", "site,owner")
  write_line("prices", "start,energy,shortage,surplus")
  write_line("promises", "site,start,kwh")
  write_line("readings", "site,start,kwh,battery_kwh")
  write_line("shutdowns", "site,from,until,limit_kwh")

  var whole = Pool.new()
  for site, cap in @caps {
    owner = "owner {site}"
    penalty_cap: Cap? = if cap is some(yen) { units.Yen(yen) } else { none }
    var terms = Contract { owner, fee_percent: 7.5, battery_percent: 40, penalty_cap }
    var line = "{owner},7.5,40,{cell(penalty_cap)}"
    if @percents is some(percents) {
      terms.estimate_percent = percents[site] else 100
      line += ",{cell(percents[site])}"
    }

    write_line("contracts", line)
    whole.add_contract(terms)
    write_line("sites", "site {site},{owner}")
    whole.add_site("site {site}", owner)
  }

  for n, half_hour in @half_hours {
    start = period_at(n)
    prices = Prices {
      energy: YenPerKwh.units(half_hour.energy),
      shortage: YenPerKwh.units(half_hour.shortage),
      surplus: YenPerKwh.units(half_hour.surplus),
    }

    write_line("prices", "{start},{prices.energy},{prices.shortage},{prices.surplus}")
    whole.add_prices(start, prices)
    for site, part in half_hour.sites {
      sent = part else continue
      (promised, metered) = (Kwh.units(sent.promised), Kwh.units(sent.metered))
      battery = sent.battery.map(wh => Kwh.units(wh))
      write_line("promises", "site {site},{start},{promised}")
      whole.add_promise("site {site}", start, promised)
      if @estimate and sent.row is not :filled {
        if sent.row is :blank { write_line("readings", "site {site},{start},,") }
        continue
      }

      write_line("readings", "site {site},{start},{metered},{cell(battery)}")
      whole.add_reading("site {site}", start, Reading { metered, battery: battery else 0 })
    }
  }

  for order in @orders {
    (from, until) = (period_at(order.from), period_at(order.from + order.length))
    limit: Limit = Kwh.units(order.limit)
    write_line("shutdowns", "site {order.site},{from},{until},{limit}")
    whole.add_shutdown("site {order.site}", Shutdown { from, until, limit })
  }

  whole
}

fn read_for(asked: [Period], estimate: Bool) -> Pool {
  read_pool("pool", asked[0], asked[asked.size - 1], estimate)
}

fn read_month(month: time.YearMonth, estimate: Bool = false) -> Pool {
  read_for(periods_in(month), estimate)
}

test "leaving rows out changes no statement or breakdown" (records: Records) {
  whole = records.write()
  estimate = records.estimate
  for month in [april, may] {
    read = read_month(month, estimate)
    expected = whole.statement(month, estimate) catch Problem.no_readings(_) {
      expect read.statement(month, estimate) fails :no_readings(_)
      continue
    }

    expect read.statement(month, estimate) == expected
  }

  for n in 0..half_hour_count {
    start = period_at(n)
    expect read_for([start], estimate).breakdown(start, estimate)
      == whole.breakdown(start, estimate)
  }
}

type Unreadable = blank | off_the_half_hour | no_such_day | padded
type TimeCell = valid(Start) | invalid(Unreadable)
type OtherCell = blank | number(i16) | site(SiteNumber) | anything(Text)
type Dated = prices | promises | readings | shutdowns

// One more row for a file, whose cells may hold anything. Only an order uses `until`.
data Stray { file: Dated, start: TimeCell, until: TimeCell, others: [OtherCell; 3], is_first: Bool }

fn TimeCell.written(self) -> Text {
  match self {
    :valid(n) => "{period_at(n)}"
    :invalid(:blank) => ""
    :invalid(:off_the_half_hour) => "2027-06-01T12:15"
    :invalid(:no_such_day) => "2027-06-31T12:00"
    :invalid(:padded) => " 2027-06-01T12:00"
  }
}

fn OtherCell.written(self) -> Text {
  match self {
    :blank => ""
    :number(n) => "{n}"
    :site(site) => "site {site}"
    :anything(text) => text
  }
}

fn Stray.cells(self) -> List<Text> {
  [a, b, c] = @others.map(other => other.written()) else panic("there are three")
  match @file {
    :prices => [@start.written(), a, b, c]
    :promises => [a, @start.written(), b]
    :readings => [a, @start.written(), b, c]
    :shutdowns => [a, @start.written(), @until.written(), b]
  }
}

// The half hours that the row is about, or none if its times don't say.
fn Stray.half_hours(self) -> List<Period>? {
  :valid(start) = @start else return none
  if @file is not :shutdowns { return [period_at(start)] }
  :valid(until) = @until else return none
  if until <= start { return none }
  List.filled_by(until - start, i => period_at(start + i))
}

// Whether this is a blank reading, and the pool shows an estimate in its place.
fn Stray.is_estimated_in(self, read: Pool) -> Bool {
  (:readings, :valid(n), [site, _, "", ""]) = (@file, @start, @cells()) else return false
  breakdown = read.breakdown(period_at(n), estimate: true) else return false
  breakdown.sites.find(site) is some(i) and breakdown.outputs[i].is_estimate
}

fn Stray.write(self) {
  var writer = csv.Writer.for_programs(',', line_ending: :lf)
  writer.write_row(@cells())
  line = writer.take_text()
  path = "pool/{@file.name}.csv"
  (header, rest) = Fs.files[path].cut('\n')
  rows = rest else panic("it has a header")
  Fs.files[path] = if @is_first {
    concat([header, "\n", line, rows])
  } else {
    concat([header, "\n", rows, line])
  }
}

test "a row is left out just when its times show it isn't needed" (records: Records, drawn: Stray) {
  // Few orders have good times and a bad limit, so each row is tried in every file.
  stray = Stray { ..drawn, file: each(Dated.all) }
  _ = records.write()
  var questions: List<List<Period>> = [periods_in(april), periods_in(may)]
  for n in 0..half_hour_count { questions.push([period_at(n)]) }
  without = questions.map(asked => read_for(asked, records.estimate))
  stray.write()

  is_blank = stray.cells().all(text => text.is_empty())
  for i, asked in questions {
    if is_blank or (stray.half_hours() is some(own) and not own.any(start => asked.has(start))) {
      expect read_for(asked, records.estimate) == without[i]
      continue
    }

    // Any other row has to be refused, or else kept.
    read = read_for(asked, records.estimate) catch BadFile(bad) {
      expect bad.name == "{stray.file.name}.csv"
      continue
    }

    expect stray.half_hours() is not none
    expect read != without[i] or (records.estimate and stray.is_estimated_in(read))
  }
}

test "a read that fails is never taken for the end of a file" {
  sent = Sent { promised: 5000, metered: 0, battery: none }
  half_hour = HalfHour { energy: 1000, shortage: 3000, surplus: 500, sites: [sent, sent] }
  whole = Records {
    caps: [none, 100],
    half_hours: [half_hour; half_hour_count],
    orders: [Order { site: 0, from: 0, length: half_hour_count, limit: 0 }],
  }.write()

  // A short file is read in one go. A long row about another month puts the rest in a later read.
  gone = "x".repeat(150_000)
  for (name, cells) in [("readings", "0,"), ("shutdowns", "2027-01-02T00:00,0")] {
    (header, rows) = Fs.files["pool/{name}.csv"].cut('\n')
    Fs.files["pool/{name}.csv"] =
      concat([header, "\n{gone},2027-01-01T00:00,{cells}\n", rows else panic("it has a header")])
  }

  simulate(() => {
    read = read_month(may) catch io.Error(_) { return }
    expect read.statement(may) == whole.statement(may)
  })
}

type Affix = nothing | space | percent | words | wide_space

// A column's name, which has the word "estimate" in any mix of cases, or a part of it.
data Heading { before: Affix, capitals: [Bool; 8], is_cut_short: Bool, after: Affix }

table affix_text(affix: Affix) -> Str {
  :nothing    => ""
  :space      => " "
  :percent    => "_percent"
  :words      => "d share (%)"
  :wide_space => "\u{3000}"
}

fn Heading.written(self) -> Text {
  var word = ""
  for i in 0..if @is_cut_short { 7 } else { 8 } {
    word.add(if @capitals[i] { "ESTIMATE"[i..i + 1] } else { "estimate"[i..i + 1] })
  }

  "{affix_text(@before)}{word}{affix_text(@after)}"
}

test "a column about estimates is never ignored in favor of 100" (
  heading: Heading,
  is_first: Bool,
) {
  name = heading.written()
  if name == "estimate_percent" { return }
  has_exact_column = each(false, true)
  empty = HalfHour { energy: 0, shortage: 0, surplus: 0, sites: [none, none] }
  _ = Records {
    caps: [none, 100],
    percents: if has_exact_column { [62.5, none] } else { none },
    half_hours: [empty; half_hour_count],
    orders: [],
  }.write()

  plain = read_month(may)
  lines =
    (Fs.files["pool/contracts.csv"].utf8() else panic("it's text")).lines().map(line => "{line}")
  Fs.files["pool/contracts.csv"] = []
  for n, line in lines {
    extra = if n == 0 { name } else { "90" }
    write_line("contracts", if is_first { "{extra},{line}" } else { "{line},{extra}" })
  }

  if has_exact_column or heading.is_cut_short {
    expect read_month(may) == plain
  } else {
    expect read_month(may) fails BadFile(bad)
      and bad.name == "contracts.csv"
      and bad.reason.contains("column estimate_percent")
      and bad.reason.contains("\"{name}\"")
  }
}

// Each of a blank row's cells is either nothing or "".
data BlankRow { are_quoted: List<Bool>, ends_in_crlf: Bool }

fn BlankRow.written(self) -> Text {
  cells = @are_quoted.map(is_quoted => if is_quoted { "\"\"" } else { "" })
  cells.join(",") + if @ends_in_crlf { "\r\n" } else { "\n" }
}

test "blank rows above a header change only line numbers" (
  records: Records,
  blanks: List<BlankRow>,
) {
  name = each("contracts", "sites", "prices", "promises", "readings", "shutdowns")
  _ = records.write()
  plain = read_month(may, records.estimate)
  path = "pool/{name}.csv"
  byte_order_mark = each("", "\u{feff}")
  Fs.files[path] =
    concat([byte_order_mark, blanks.map(row => row.written()).join(""), Fs.files[path]])
  expect read_month(may, records.estimate) == plain

  write_line(name, "one cell")
  last_line = Fs.files[path].count(byte => byte == '\n')
  expect read_month(may, records.estimate) fails BadFile(bad)
    and bad.name == "{name}.csv"
    and bad.reason.starts_with("line {last_line}: ")
}

test "a row above the header isn't skipped if it holds anything" {
  empty = HalfHour { energy: 0, shortage: 0, surplus: 0, sites: [none, none] }
  _ = Records { caps: [none, none], half_hours: [empty; half_hour_count], orders: [] }.write()
  row = each(",,,0", ", ,,", `,",",`, `,"""",`, ",\"\n,,\n\",", `,",,`)
  Fs.files["pool/shutdowns.csv"] = concat([row, "\n", Fs.files["pool/shutdowns.csv"]])
  expect read_month(may) fails BadFile { name: "shutdowns.csv", .. }
}
