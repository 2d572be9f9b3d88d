const april = time.YearMonth { year: 2027, month: 4 }
const prices = Prices { energy: 10, shortage: 30, surplus: 5 }

fn at(text: Str) -> Period { Period.parse("2027-{text}") else panic("that's a period") }

fn noon() -> Period { at("04-10T12:00") }

fn terms(owner: Str) -> Contract {
  Contract { owner, fee_percent: 0, battery_percent: 0, penalty_cap: none }
}

// Each owner has one site, which has their name.
fn pool_of(owners: [Str]) -> Pool {
  var pool = Pool.new()
  for owner in owners {
    pool.add_contract(terms(owner))
    pool.add_site(owner, owner)
  }

  pool
}

fn Pool.add_output(edit self, site: Str, period: Period, promised: Kwh, metered: Kwh) {
  if not @prices.has(period) { @add_prices(period, prices) }
  @add_promise(site, period, promised)
  @add_reading(site, period, Reading { metered })
}

test "a statement covers its own month, from the first half hour to the last" {
  var pool = pool_of(["a"])
  pool.add_output("a", at("03-31T23:30"), 1, 1)
  pool.add_output("a", at("04-01T00:00"), 2, 2)
  pool.add_output("a", at("04-30T23:30"), 4, 4)
  pool.add_output("a", at("05-01T00:00"), 8, 8)
  statement = pool.statement(april)
  expect (statement.half_hours, statement.sales) == (2, 60)
}

test "a shutdown includes its start but not its end, and the strictest order applies" {
  var pool = pool_of(["a"])
  pool.add_shutdown("a", Shutdown { from: at("04-10T12:00"), until: at("04-10T13:30"), limit: 2 })
  pool.add_shutdown("a", Shutdown { from: at("04-10T12:30"), until: at("04-10T13:00") })
  periods = ["11:30", "12:00", "12:30", "13:00", "13:30"].map(clock => at("04-10T{clock}"))
  for period in periods { pool.add_output("a", period, 5, 0) }
  expect periods.map(period => (try pool.breakdown(period)).outputs[0].limit)
    == [none, 2, 0, 2, none]
  expect pool.statement(april).owners[0].excused == 3 + 5 + 3
}

test "an order can remove the surplus that offset the same owner's shortage" {
  var pool = pool_of(["a"])
  pool.add_site("a2", "a")
  pool.add_output("a2", noon(), 10, 5)
  var ordered = copy pool

  pool.add_output("a", noon(), 10, 15)
  expect pool.statement(april).owners[0].earnings.penalty == 0

  ordered.add_shutdown("a", Shutdown { from: noon(), until: at("04-10T12:30"), limit: 10 })
  ordered.add_output("a", noon(), 10, 10)
  expect ordered.statement(april).owners[0].earnings.penalty == 150
}

test "only the battery percentage limits the reward for delivering a promise from another site" {
  (battery_percent, reward): (contract.Percent, units.Yen) = each((50, 150), (0, 0))
  var pool = Pool.new()
  pool.add_contract(Contract { ..terms("a"), battery_percent })
  for site in ["roof", "battery"] { pool.add_site(site, "a") }
  pool.add_output("roof", noon(), 10, 0)
  pool.add_promise("battery", noon(), 0)
  pool.add_reading("battery", noon(), Reading { metered: 10, battery: 10 })

  statement = pool.statement(april)
  expect (statement.penalty, statement.owners[0].earnings.battery_reward) == (0, reward)
  expect statement.aggregator.share == -reward
}

test "a spare yen goes to the same owner, whoever was added first" {
  var pool = pool_of(each(["a", "b"], ["b", "a"]))
  for site in ["a", "b"] { pool.add_output(site, noon(), 0.05, 0.05) }
  expect pool.statement(april).owners.map(owner => "{owner.owner} {owner.earnings.payment}")
    == ["a 1", "b 0"]
}

test "a site that took no part is left out of a breakdown" {
  var pool = pool_of(["c", "b", "a"])
  for site in ["c", "a"] { pool.add_output(site, noon(), 1, 1) }
  expect pool.breakdown(noon()) is some(breakdown) and breakdown.sites == ["a", "c"]
  expect pool.breakdown(at("04-10T12:30")) is none
}

test "a record that's repeated or names nobody is refused, and changes nothing" {
  var pool = pool_of(["a"])
  pool.add_output("a", noon(), 2, 1)
  before = copy pool
  expect pool.add_contract(terms("a")) fails :repeated_owner("a")
  expect pool.add_site("a", "a") fails :repeated_site("a")
  expect pool.add_site("b", "b") fails :unknown_owner("b")
  expect pool.add_prices(noon(), Prices { ..prices, energy: 1 }) fails :repeated_prices(_)
  expect pool.add_promise("a", noon(), 9) fails :repeated_promise("a", _)
  expect pool.add_promise("b", noon(), 9) fails :unknown_site("b")
  expect pool.add_reading("a", noon(), Reading { metered: 9 }) fails :repeated_reading("a", _)
  expect pool.add_reading("b", noon(), Reading { metered: 9 }) fails :unknown_site("b")
  expect pool.add_shutdown("a", Shutdown { from: noon(), until: noon() }) fails :empty_shutdown("a")
  expect pool.add_shutdown("b", Shutdown {
    from: noon(),
    until: at("04-11T00:00"),
  }) fails :unknown_site("b")

  expect pool == before
}

test "a month with a gap in its records isn't settled" {
  var pool = pool_of(["a", "b"])
  pool.add_promise("a", noon(), 1)
  expect pool.statement(april) fails :missing_reading("a", _)
  pool.add_reading("a", noon(), Reading { metered: 1 })
  expect pool.statement(april) fails :missing_prices(_)
  pool.add_prices(noon(), prices)
  pool.add_reading("b", noon(), Reading { metered: 1 })
  expect pool.statement(april) fails :missing_promise("b", _)
  pool.add_promise("b", noon(), 1_000_000_000)
  expect pool.statement(april) fails :too_large(_)
}

test "a month isn't paid on estimates alone, but its half hours are shown" {
  var pool = pool_of(["a"])
  pool.add_output("a", at("03-31T23:30"), 1, 1)
  pool.add_promise("a", noon(), 3)
  expect pool.statement(april, estimate: true) fails :no_readings(_)
  pool.add_prices(noon(), prices)
  expect pool.statement(april, estimate: true) fails :no_readings(_)
  expect pool.breakdown(noon(), estimate: true)?.half_hour.sales == 30

  pool.add_output("a", at("04-30T23:30"), 0, 0)
  statement = pool.statement(april, estimate: true)
  expect (statement.half_hours, statement.sales) == (2, 30)
}

test "a run of estimates crosses midnight, but no reading, missing promise or end of a month" {
  var pool = pool_of(["b", "a"])
  pool.add_output("a", at("04-11T00:30"), 1, 1)
  for time_text in [
    "03-31T23:30", "04-01T00:00", "04-10T23:30", "04-11T00:00", "04-11T01:00", "04-11T02:00",
  ] {
    pool.add_prices(at(time_text), prices)
    pool.add_promise("a", at(time_text), 2)
  }

  for time_text in ["04-11T02:30", "04-30T23:30", "05-01T00:00"] {
    pool.add_prices(at(time_text), prices)
    pool.add_promise("b", at(time_text), 3)
  }

  pool.add_shutdown("b", Shutdown { from: at("04-30T00:00"), until: at("05-02T00:00") })
  runs = pool.statement(april, estimate: true).estimates
  expect runs.map(run => "{run.site} {run.first} {run.last} {run.half_hours()} {run.kwh}") == [
    "a 2027-04-01T00:00 2027-04-01T00:00 1 2.000",
    "a 2027-04-10T23:30 2027-04-11T00:00 2 4.000",
    "a 2027-04-11T01:00 2027-04-11T01:00 1 2.000",
    "a 2027-04-11T02:00 2027-04-11T02:00 1 2.000",
    "b 2027-04-11T02:30 2027-04-11T02:30 1 3.000",
    "b 2027-04-30T23:30 2027-04-30T23:30 1 0.000",
  ]
}

test "an estimate counts toward the size limit" {
  var pool = pool_of(["a", "b"])
  pool.add_output("a", noon(), 0, 0)
  pool.add_promise("b", noon(), 200_000_000)
  expect pool.statement(april, estimate: true) fails :too_large(_)
}

test "an estimate counts toward the size limit at its own size" {
  var pool = pool_of(["a"])
  pool.add_contract(Contract { ..terms("b"), estimate_percent: 50 })
  pool.add_site("b", "b")
  pool.add_output("a", noon(), 0, 0)
  pool.add_promise("b", noon(), 200_000_000)
  expect pool.statement(april, estimate: true).sales == 1_000_000_000
}

test "each site is estimated at its own owner's percentage, rounded down in each half hour" {
  var pool = pool_of(["unset"])
  for (owner, estimate_percent) in [("half", Percent(50)), ("nothing", Percent(0))] {
    pool.add_contract(Contract { ..terms(owner), estimate_percent })
    pool.add_site(owner, owner)
  }

  for period in [noon(), at("04-10T12:30")] { pool.add_prices(period, prices) }
  for site in ["half", "nothing", "unset"] {
    pool.add_output(site, at("04-10T11:30"), 7, 7)
    for period in [noon(), at("04-10T12:30")] { pool.add_promise(site, period, 1.001) }
  }

  statement = pool.statement(april, estimate: true)
  expect statement.estimates.map(run => "{run.site} {run.half_hours()} {run.kwh}")
    == ["half 2 1.000", "nothing 2 0.000", "unset 2 2.002"]
  expect statement.owners.map(line => line.earnings.payment) == [70 + 10, 70, 70 + 20]
}

type Sign = Int where -1 <= it <= 1

data Roof { promised: Sign, metered: Sign, battery: Kwh, is_stopped: Bool }

// Each promise and reading is 0, or a sixth of the most that a half hour may hold, all month long.
test "a month of huge half hours is settled" (roofs: [Roof; 3], is_cheap: Bool) {
  may = time.YearMonth { year: 2027, month: 5 }
  periods = periods_in(may)
  rate: half_hour.PenaltyRate = if is_cheap { 0.01 } else { 10 }
  size: Kwh = if is_cheap { 166_666_666_666.666 } else { 166_666_666.666 }
  var pool = Pool.new()
  pool.add_contract(Contract { owner: "a", fee_percent: 100, battery_percent: 100, penalty_cap: 0 })
  for period in periods {
    pool.add_prices(period, Prices { energy: rate, shortage: rate, surplus: rate })
  }

  for i, roof in roofs {
    pool.add_site("{i}", "a")
    if roof.is_stopped {
      pool.add_shutdown("{i}", Shutdown { from: periods[0], until: at("06-01T00:00") })
    }

    for period in periods {
      pool.add_promise("{i}", period, size * roof.promised)
      pool.add_reading("{i}", period, Reading {
        metered: size * roof.metered,
        battery: roof.battery,
      })
    }
  }

  expect pool.statement(may).half_hours == 31 * 48
}
