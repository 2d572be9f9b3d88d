// Compares whole statements with a plain model, which is written from SPEC.md and NOTES.md and
// calls none of the library's rules. It counts in Wh, in sen per kWh, and in 100,000ths of a yen.
import time
import ./contract { Contract, Earnings }
import ./half_hour { Prices }
import ./period { Period }
import ./pool { Pool, Reading, Shutdown }
import ./units { Kwh, Yen, YenPerKwh }

// Energy comes in a few sizes, so that ties and errors that cancel are common.
type Steps = Int where -3 <= it <= 9
type Rate = Int where 0 <= it <= 9000
type BasisPoints = Int where 0 <= it <= 10_000

data Row { promised: Steps, metered: Steps, battery: Steps, limit: u8? }
data Slot { price: i16, shortage: Rate, surplus: Rate, rows: [Row; 5] }
data Terms { fee: BasisPoints, reward: BasisPoints, cap: u8? }

const owner_of_site = [0, 1, 0, 2, 1]

fn wh(steps: Int) -> Int { steps * 337 }

fn Row.limit_wh(self) -> Int? { wh(Int(try @limit) % 6) }

fn Row.excused(self) -> Int {
  limit = @limit_wh() else return 0
  above_limit = max(wh(@promised) - limit, 0)
  shortage = wh(@promised) - wh(@metered)
  if limit == 0 { max(above_limit, shortage) } else { above_limit }
}

fn Row.error(self) -> Int { wh(@metered) - wh(@promised) + @excused() }

fn Row.by_battery(self) -> Int {
  if @limit_wh() is some(limit) and wh(@metered) > limit { return 0 }
  if @battery * @error() <= 0 { return 0 }
  @battery.sign() * min(wh(@battery).abs(), @error().abs())
}

fn Slot.charge(self, miss: Int) -> Int {
  if miss < 0 { -miss * @shortage } else { miss * @surplus }
}

// Divides each of `numerators` by `denominator`, and hands out what's left a unit at a time.
fn apportion(numerators: [Int], denominator: Int) -> List<Int> {
  if denominator == 0 { return numerators.map(_ => 0) }
  var parts = numerators.map(numerator => numerator.floor_div(denominator))
  while parts.sum() < numerators.sum().floor_div(denominator) {
    var neediest = 0
    for i, numerator in numerators {
      if numerator - parts[i] * denominator > numerators[neediest] - parts[neediest] * denominator {
        neediest = i
      }
    }

    parts[neediest] += 1
  }

  parts
}

fn pro_rata(total: Int, energies: [Int], direction: Int) -> List<Int> {
  weights = energies.map(energy => if energy * direction > 0 { energy.abs() } else { 0 })
  apportion(weights.map(weight => total * weight), weights.sum())
}

fn model(terms: [Terms], slots: [Slot]) -> List<Earnings> {
  var sales = [0, 0, 0], penalties = [0, 0, 0], savings = [0, 0, 0]
  for slot in slots {
    errors = slot.rows.map(row => row.error())
    moves = slot.rows.map(row => row.by_battery())
    miss = errors.sum()
    unaided = miss - moves.sum()
    charged = pro_rata(slot.charge(miss), errors, miss)
    saved = pro_rata(max(slot.charge(unaided) - slot.charge(miss), 0), moves, -unaided)
    for site, owner in owner_of_site {
      sales[owner] += wh(slot.rows[site].metered) * slot.price
      penalties[owner] += charged[site]
      savings[owner] += saved[site]
    }
  }

  List.filled_by(3, owner => {
    sold = apportion(sales, 100_000)[owner]
    penalty = apportion(penalties, 100_000)[owner]
    fee = if sold > 0 { sold * terms[owner].fee / 10_000 } else { 0 }
    reward = savings[owner] * terms[owner].reward / 1_000_000_000
    absorbed = if terms[owner].cap is some(cap) { max(penalty - cap, 0) } else { 0 }
    Earnings {
      sales: Yen(sold),
      fee: Yen(fee),
      battery_reward: Yen(reward),
      penalty: Yen(penalty),
      absorbed: Yen(absorbed),
      payment: Yen(sold - fee + reward - penalty + absorbed),
    }
  })
}

const may = time.YearMonth { year: 2027, month: 5 }

fn nth_period(n: Int) -> Period { Period(may.first_day().with_day(1 + n / 48), n % 48) }

// Adds the owners and sites in the reverse of the model's order.
fn pool_of(terms: [Terms], slots: [Slot]) -> Pool {
  var pool = Pool.new()
  for owner, own in reverse terms {
    pool.add_contract(Contract {
      owner: "owner {owner}",
      fee_percent: contract.Hundredths.units(own.fee),
      battery_percent: contract.Hundredths.units(own.reward),
      penalty_cap: if own.cap is some(cap) { Yen(cap) } else { none },
    })
  }

  for site, owner in reverse owner_of_site { pool.add_site("site {site}", "owner {owner}") }
  for n, slot in slots {
    start = nth_period(n)
    pool.add_prices(start, Prices {
      energy: YenPerKwh.units(slot.price),
      shortage: YenPerKwh.units(slot.shortage),
      surplus: YenPerKwh.units(slot.surplus),
    })

    for site, row in slot.rows {
      name = "site {site}"
      pool.add_promise(name, start, Kwh.units(wh(row.promised)))
      pool.add_reading(name, start, Reading {
        metered: Kwh.units(wh(row.metered)),
        battery: Kwh.units(wh(row.battery)),
      })

      if row.limit_wh() is some(limit) {
        pool.add_shutdown(name, Shutdown {
          from: start,
          until: nth_period(n + 1),
          limit: Kwh.units(limit),
        })
      }
    }
  }

  pool
}

test "a statement matches the model" (terms: [Terms; 3], slots: List<Slot>) {
  statement = pool_of(terms, slots).statement(may)
  expected = model(terms, slots)
  expect statement.owners.map(owner => owner.earnings) == expected
  expect statement.half_hours == slots.size

  sales = slots.sum(slot => slot.rows.sum(row => wh(row.metered)) * slot.price)
  penalty = slots.sum(slot => slot.charge(slot.rows.sum(row => row.error())))
  net = Yen(sales.floor_div(100_000) - penalty / 100_000)
  expect statement.net_settlement == net
  expect statement.aggregator.share == net - expected.sum(earnings => earnings.payment)

  for owner, line in statement.owners {
    var excused = 0, caused = 0, softened = 0
    for slot in slots {
      miss = slot.rows.sum(row => row.error())
      for site, row in slot.rows {
        if owner_of_site[site] != owner { continue }
        excused += row.excused()
        if row.error() * miss > 0 { caused += 1 }
        if row.error() * miss < 0 { softened += 1 }
      }
    }

    expect (line.excused.units, line.misses_caused, line.misses_softened)
      == (excused, caused, softened)
  }
}
