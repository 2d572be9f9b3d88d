// Compares statements and breakdowns with a plain model, which is written from SPEC.md and NOTES.md
// and calls none of the library's rules. It counts in Wh, sen per kWh, and 100,000ths of a yen.
import time
import ./contract { Contract, Earnings }
import ./correction { Total, correct }
import ./estimates { EstimatedRun }
import ./half_hour { Output, Prices, Role, Share }
import ./period { Period }
import ./pool {
  AggregatorStatement, OwnerStatement, Pool, Problem, Reading, Shutdown, SiteStatement, Statement,
}
import ./units { ExactYen, Kwh, Yen, YenPerKwh }

const owner_count = 3
const site_count = 5

type OwnerNumber = Int where 0 <= it < owner_count
type SiteNumber = Int where 0 <= it < site_count

// Energy comes in a few sizes, so that ties and errors that cancel are common.
type Steps = Int where -3 <= it <= 9
type Rate = Int where 0 <= it <= 9000
type BasisPoints = Int where 0 <= it <= 10_000
type Length = Int where 1 <= it <= 6

// `limit` is an order for just this half hour.
data Row { promised: Steps, metered: Steps, battery: Steps, limit: u8? }

// The sites in `absent` have neither a promise nor a reading, though they may be under an order.
// Any others in `unread` have just a promise, if the world is settled with estimates.
data Slot {
  price: i16,
  shortage: Rate,
  surplus: Rate,
  rows: [Row; site_count],
  absent: List<SiteNumber>,
  unread: List<SiteNumber>,
}

// A contract with no `estimated` doesn't set its percentage for estimates.
data Terms { fee: BasisPoints, reward: BasisPoints, cap: u8?, estimated: BasisPoints? }

data Order { site: SiteNumber, from: u8, length: Length, limit: u8 }

// Where the slots fall. The last two leave some of them outside May.
type Start = first_of_may | end_of_april | end_of_may

data World {
  terms: [Terms; owner_count],
  owner_of_site: [OwnerNumber; site_count],
  start: Start,
  slots: List<Slot>,
  orders: List<Order>,
  estimate: Bool,
}

fn wh(steps: Int) -> Int { steps * 337 }

fn limit_wh(limit: u8) -> Int { wh(Int(limit) % 6) }

// An order's first slot. It may start before all of them.
fn World.first_slot(self, order: Order) -> Int { Int(order.from) % (@slots.size + 2) - 2 }

fn World.is_estimated(self, n: Int, site: SiteNumber) -> Bool {
  @estimate and @slots[n].unread.has(site) and not @slots[n].absent.has(site)
}

// A site that took part in a half hour, in Wh.
data Part {
  site: SiteNumber,
  promised: Int,
  metered: Int,
  battery: Int,
  limit: Int?,
  is_estimate: Bool,
}

fn World.parts(self, n: Int) -> List<Part> {
  var parts = List<Part>()
  for site, row in @slots[n].rows {
    if @slots[n].absent.has(site) { continue }
    var limits = List<Int>()
    if row.limit is some(limit) { limits.push(limit_wh(limit)) }
    for order in @orders {
      if order.site == site and 0 <= n - @first_slot(order) < order.length {
        limits.push(limit_wh(order.limit))
      }
    }

    is_estimate = @is_estimated(n, site)
    var allowed = wh(row.promised)
    if allowed > 0 and @terms[@owner_of_site[site]].estimated is some(basis_points) {
      allowed = allowed * basis_points / 10_000
    }

    for limit in limits {
      if limit < allowed { allowed = limit }
    }

    parts.push(Part {
      site,
      promised: wh(row.promised),
      metered: if is_estimate { allowed } else { wh(row.metered) },
      battery: if is_estimate { 0 } else { wh(row.battery) },
      limit: limits.min(),
      is_estimate,
    })
  }

  parts
}

fn Part.excused(self) -> Int {
  limit = @limit else return 0
  above_limit = max(@promised - limit, 0)
  shortage = @promised - @metered
  if limit == 0 { max(above_limit, shortage) } else { above_limit }
}

fn Part.error(self) -> Int {
  if @is_estimate { 0 } else { @metered - @promised + @excused() }
}

fn Part.by_battery(self) -> Int {
  if @limit is some(limit) and @metered > limit { return 0 }
  if @battery * @error() <= 0 { return 0 }
  @battery.sign() * min(@battery.abs(), @error().abs())
}

fn Part.role(self, miss: Int) -> Role {
  if @is_estimate { return :estimated }
  if @error() * miss > 0 { return :caused }
  if @error() * miss < 0 { return :softened }
  if @error() == 0 { :on_target } else { :offset }
}

fn Slot.charge(self, miss: Int) -> Int {
  if miss < 0 { -miss * @shortage } else { miss * @surplus }
}

// Divides each of `numerators` by `denominator`, and hands out what's left a unit at a time.
fn apportion(numerators: [Int], denominator: Int) -> List<Int> {
  if denominator == 0 { return numerators.map(_ => 0) }
  var parts = numerators.map(numerator => numerator.floor_div(denominator))
  while parts.sum() < numerators.sum().floor_div(denominator) {
    var neediest = 0
    for i, numerator in numerators {
      if numerator - parts[i] * denominator > numerators[neediest] - parts[neediest] * denominator {
        neediest = i
      }
    }

    parts[neediest] += 1
  }

  parts
}

fn pro_rata(total: Int, energies: [Int], direction: Int) -> List<Int> {
  weights = energies.map(energy => if energy * direction > 0 { energy.abs() } else { 0 })
  apportion(weights.map(weight => total * weight), weights.sum())
}

data Outcome {
  miss: Int,
  unaided_miss: Int,
  sales: Int,
  penalty: Int,
  saved: Int,
  shares: List<Share>,
}

fn Slot.outcome(self, parts: [Part]) -> Outcome {
  errors = parts.map(part => part.error())
  moves = parts.map(part => part.by_battery())
  miss = errors.sum()
  unaided_miss = miss - moves.sum()
  penalty = @charge(miss)
  saved = max(@charge(unaided_miss) - penalty, 0)
  penalties = pro_rata(penalty, errors, miss)
  savings = pro_rata(saved, moves, -unaided_miss)
  shares = List.filled_by(parts.size, i => Share {
    error: Kwh.units(errors[i]),
    excused: Kwh.units(parts[i].excused()),
    by_battery: Kwh.units(moves[i]),
    role: parts[i].role(miss),
    sales: ExactYen.units(parts[i].metered * @price),
    penalty: ExactYen.units(penalties[i]),
    saved: ExactYen.units(savings[i]),
  })

  sales = parts.sum(part => part.metered) * @price
  Outcome { miss, unaided_miss, sales, penalty, saved, shares }
}

fn Terms.earnings(self, sold: Int, penalty: Int, saved: Int) -> Earnings {
  fee = if sold > 0 { sold * @fee / 10_000 } else { 0 }
  reward = saved * @reward / 1_000_000_000
  absorbed = if @cap is some(cap) { max(penalty - cap, 0) } else { 0 }
  Earnings {
    sales: Yen(sold),
    fee: Yen(fee),
    battery_reward: Yen(reward),
    penalty: Yen(penalty),
    absorbed: Yen(absorbed),
    payment: Yen(sold - fee + reward - penalty + absorbed),
  }
}

const may = time.YearMonth { year: 2027, month: 5 }

// Counts half hours from the start of May.
fn World.offset(self, n: Int) -> Int {
  n + match @start {
    :first_of_may => 0
    :end_of_april => -2
    :end_of_may => 31 * 48 - 3
  }
}

fn World.is_in_may(self, n: Int) -> Bool { 0 <= @offset(n) < 31 * 48 }

fn World.period(self, n: Int) -> Period {
  Period { number: Period(may.first_day(), 0).number + @offset(n) }
}

// What a site is taken to have sent in a slot, or none if that isn't one of May's estimates.
fn World.estimated_wh(self, n: Int, site: SiteNumber) -> Int? {
  if not (0 <= n < @slots.size and @is_in_may(n)) { return none }
  @parts(n).first_where(part => part.site == site and part.is_estimate)?.metered
}

fn World.estimates(self) -> List<EstimatedRun> {
  var runs = List<EstimatedRun>()
  for site, owner in @owner_of_site {
    for first in 0..@slots.size {
      if @estimated_wh(first - 1, site) is not none { continue }
      var sent = List<Int>()
      while @estimated_wh(first + sent.size, site) is some(energy) { sent.push(energy) }
      if sent.is_empty() { continue }
      runs.push(EstimatedRun {
        site: "site {site}",
        owner: "owner {owner}",
        first: @period(first),
        last: @period(first + sent.size - 1),
        kwh: Kwh.units(sent.sum()),
      })
    }
  }

  runs
}

fn World.contract(self, owner: OwnerNumber) -> Contract {
  own = @terms[owner]
  var terms = Contract {
    owner: "owner {owner}",
    fee_percent: contract.Hundredths.units(own.fee),
    battery_percent: contract.Hundredths.units(own.reward),
    penalty_cap: if own.cap is some(cap) { Yen(cap) } else { none },
  }

  if own.estimated is some(basis_points) {
    terms.estimate_percent = contract.Hundredths.units(basis_points)
  }

  terms
}

fn World.site_statement(self, site: SiteNumber) -> SiteStatement {
  var promised = List<Period>()
  for n, slot in @slots {
    if @is_in_may(n) and not slot.absent.has(site) { promised.push(@period(n)) }
  }

  SiteStatement { site: "site {site}", owner: "owner {@owner_of_site[site]}", promised }
}

fn World.statement(self) -> Statement {
  var owned = List.filled(owner_count, List<Share>()), outcomes = List<Outcome>()
  for n, slot in @slots {
    parts = @parts(n)
    if parts.is_empty() or not @is_in_may(n) { continue }
    outcome = slot.outcome(parts)
    for i, part in parts { owned[@owner_of_site[part.site]].push(outcome.shares[i]) }
    outcomes.push(outcome)
  }

  sold = apportion(owned.map(shares => shares.sum(share => share.sales.units)), 100_000)
  charged = apportion(owned.map(shares => shares.sum(share => share.penalty.units)), 100_000)
  owners = List.filled_by(owner_count, owner => OwnerStatement {
    owner: "owner {owner}",
    earnings: @terms[owner].earnings(
      sold[owner],
      charged[owner],
      owned[owner].sum(share => share.saved.units),
    ),
    excused: owned[owner].sum(share => share.excused),
    misses_caused: owned[owner].count(share => share.role is :caused),
    misses_softened: owned[owner].count(share => share.role is :softened),
  })

  sales = Yen(outcomes.sum(outcome => outcome.sales).floor_div(100_000))
  penalty = Yen(outcomes.sum(outcome => outcome.penalty) / 100_000)
  Statement {
    half_hours: outcomes.size,
    sales,
    penalty,
    net_settlement: sales - penalty,
    owners,
    aggregator: AggregatorStatement {
      fees: owners.sum(line => line.earnings.fee),
      battery_rewards: owners.sum(line => line.earnings.battery_reward),
      absorbed: owners.sum(line => line.earnings.absorbed),
      share: sales - penalty - owners.sum(line => line.earnings.payment),
    },
    estimates: @estimates(),
    sites: List.filled_by(site_count, site => @site_statement(site)),
    contracts: List.filled_by(owner_count, owner => @contract(owner)),
  }
}

fn World.shutdown(self, first_slot: Int, length: Int, limit: u8) -> Shutdown {
  Shutdown {
    from: @period(first_slot),
    until: @period(first_slot + length),
    limit: Kwh.units(limit_wh(limit)),
  }
}

// Adds the owners and sites in the reverse of the model's order. It leaves out each record that
// `lost` reports as missing.
fn World.pool(self, lost: [Problem] = []) -> Pool {
  var pool = Pool.new()
  for owner in reverse 0..owner_count { pool.add_contract(@contract(owner)) }
  for site, owner in reverse @owner_of_site { pool.add_site("site {site}", "owner {owner}") }
  for order in @orders {
    pool.add_shutdown("site {order.site}", @shutdown(@first_slot(order), order.length, order.limit))
  }

  for n, slot in @slots {
    start = @period(n)
    if not lost.has(:missing_prices(start)) {
      pool.add_prices(start, Prices {
        energy: YenPerKwh.units(slot.price),
        shortage: YenPerKwh.units(slot.shortage),
        surplus: YenPerKwh.units(slot.surplus),
      })
    }

    for site, row in slot.rows {
      name = "site {site}"
      if row.limit is some(limit) { pool.add_shutdown(name, @shutdown(n, 1, limit)) }
      if slot.absent.has(site) { continue }
      if not lost.has(:missing_promise(name, start)) {
        pool.add_promise(name, start, Kwh.units(wh(row.promised)))
      }

      if not lost.has(:missing_reading(name, start)) and not @is_estimated(n, site) {
        pool.add_reading(name, start, Reading {
          metered: Kwh.units(wh(row.metered)),
          battery: Kwh.units(wh(row.battery)),
        })
      }
    }
  }

  pool
}

// Whether May would be paid on estimates alone.
fn World.is_unread(self) -> Bool {
  for n in 0..@slots.size {
    if @is_in_may(n) and @parts(n).any(part => not part.is_estimate) { return false }
  }

  @estimate
}

test "a statement matches the model" (world: World) {
  if world.is_unread() {
    expect world.pool().statement(may, estimate: true) fails :no_readings(month) and month == may
  } else {
    expect world.pool().statement(may, world.estimate) == world.statement()
  }
}

fn Part.output(self) -> Output {
  Output {
    promised: Kwh.units(@promised),
    metered: Kwh.units(@metered),
    battery: Kwh.units(@battery),
    limit: if @limit is some(limit) { Kwh.units(limit) } else { none },
    is_estimate: @is_estimate,
  }
}

test "each breakdown matches the model" (world: World) {
  pool = world.pool()
  for n, slot in world.slots {
    parts = world.parts(n)
    found = pool.breakdown(world.period(n), world.estimate)
    expect (found is none) == parts.is_empty()
    breakdown = found else continue
    expect breakdown.sites == parts.map(part => "site {part.site}")
    expect breakdown.outputs == parts.map(part => part.output())

    settled = breakdown.half_hour
    expect slot.outcome(parts) == Outcome {
      miss: settled.miss.units,
      unaided_miss: settled.unaided_miss.units,
      sales: settled.sales.units,
      penalty: settled.penalty.units,
      saved: settled.saved.units,
      shares: settled.shares,
    }
  }
}

type Loss = prices | promise(SiteNumber) | reading(SiteNumber)

test "a lost record stops just what needs it, and is named" (drawn: World, at: u8, loss: Loss) {
  world = World { ..drawn, estimate: false }
  if world.slots.is_empty() { return }
  n = Int(at) % world.slots.size
  start = world.period(n)
  (lost, is_needed) = match loss {
    :prices => (Problem.missing_prices(start), not world.parts(n).is_empty())
    :promise(site) =>
      (Problem.missing_promise("site {site}", start), not world.slots[n].absent.has(site))
    :reading(site) =>
      (Problem.missing_reading("site {site}", start), not world.slots[n].absent.has(site))
  }

  pool = world.pool([lost])
  whole = world.pool()
  if is_needed and world.is_in_may(n) {
    expect pool.statement(may) fails problem and problem == lost
  } else {
    expect pool.statement(may) == world.statement()
  }

  for other in 0..world.slots.size {
    period = world.period(other)
    if is_needed and other == n {
      expect pool.breakdown(period) fails problem and problem == lost
    } else {
      expect pool.breakdown(period) == whole.breakdown(period)
    }
  }
}

test "estimates don't make up for a lost promise or lost prices" (drawn: World, at: u8) {
  world = World { ..drawn, estimate: true }
  if world.slots.is_empty() { return }
  n = Int(at) % world.slots.size
  start = world.period(n)
  for part in world.parts(n) {
    lost: Problem = if part.is_estimate {
      :missing_prices(start)
    } else {
      :missing_promise("site {part.site}", start)
    }

    pool = world.pool([lost])
    expect pool.breakdown(start, estimate: true) fails problem and problem == lost
    if world.is_in_may(n) and not world.is_unread() {
      expect pool.statement(may, estimate: true) fails problem and problem == lost
    }
  }
}

// All of an owner's line that comes of the pool's misses.
fn blame_and_credit(line: OwnerStatement) -> (Yen, Yen, Yen, Int, Int) {
  Earnings { penalty, absorbed, battery_reward, .. } = line.earnings
  (penalty, absorbed, battery_reward, line.misses_caused, line.misses_softened)
}

test "penalties and rewards are as if an estimated site had taken no part" (drawn: World) {
  world = World { ..drawn, estimate: true }
  var without = World { ..drawn, estimate: false }
  for edit slot in without.slots { slot.absent.extend(slot.unread) }
  (estimated, absent) = (world.pool(), without.pool())

  for n in 0..world.slots.size {
    shares = estimated.breakdown(world.period(n), estimate: true)?.half_hour.shares else []
    expect shares.filter(share => share.role is not :estimated)
      == (absent.breakdown(world.period(n))?.half_hour.shares else [])
  }

  if world.is_unread() { return }
  expect estimated.statement(may, estimate: true).owners.map(blame_and_credit)
    == absent.statement(may).owners.map(blame_and_credit)
}

test "estimates change nothing in a month that has all its readings" (drawn: World) {
  pool = World { ..drawn, estimate: false }.pool()
  statement = pool.statement(may)
  if statement.half_hours > 0 { expect pool.statement(may, estimate: true) == statement }
}

fn World.with_percentages(self, estimated: BasisPoints?) -> World {
  var world = copy self
  for edit own in world.terms { own.estimated = estimated }
  world
}

test "a percentage changes only what estimates sell, and 100 changes nothing" (drawn: World) {
  world = World { ..drawn, estimate: true }
  (lowered, unset) = (world.pool(), world.with_percentages(none).pool())
  for n in 0..world.slots.size {
    shares = lowered.breakdown(world.period(n), estimate: true)?.half_hour.shares else []
    in_full = unset.breakdown(world.period(n), estimate: true)?.half_hour.shares else []
    expect shares.size == in_full.size
    for i, share in shares {
      sales = if share.role is :estimated { share.sales } else { in_full[i].sales }
      expect share == Share { ..in_full[i], sales }
    }
  }

  if world.is_unread() { return }
  expect world.with_percentages(10_000).pool().statement(may, estimate: true)
    == unset.statement(may, estimate: true)
}

type NameNumber = Int where 0 <= it < 5

// One version of a month's records. Its owners go by any three of five names, so that some come
// and go between versions.
data Version { world: World, left_out: [NameNumber; 2] }

const names: List<Text> = ["Aoki", "Baba", "Doi", "aoki", "青木"]

fn Version.statement(self) -> Statement? {
  if @world.is_unread() { return none }
  var statement = @world.pool().statement(may, @world.estimate)
  own = names.filter(name => not @left_out.any(i => names[i] == name))
  for i, edit line in statement.owners { line.owner = own[i] }
  statement
}

// The figures of an owner's line, which are zeros if there isn't one.
fn figures(earnings: Earnings?) -> List<Yen> {
  Earnings { sales, fee, battery_reward, penalty, absorbed, payment } =
    earnings else return List.filled(6, Yen(0))
  [sales, fee, battery_reward, penalty, absorbed, payment]
}

fn figures_in(statement: Statement, owner: Str) -> List<Yen> {
  figures(statement.owners.first_where(line => line.owner == owner)?.earnings)
}

type Versions = List<Version> where it.size <= 5

test "a first payment and its corrections add up to the latest statement" (versions: Versions) {
  statements = versions.filter_map(version => version.statement())
  first = statements.first() else return
  var received = Map.of(names, name => (name, figures_in(first, name)))
  var kept = first.aggregator.share
  for n in 1..statements.size {
    (paid, now) = (statements[n - 1], statements[n])
    corrected = correct(paid, now)
    expect corrected.owners.map(line => line.owner)
      == names.filter(name => (paid.owners + now.owners).any(line => line.owner == name))
    for line in corrected.owners {
      edit own = received[line.owner]
      expect line.paid == own[5]
      for i, change in figures(line.change) { own[i] += change }
      expect line.now == own[5]
    }

    for name in names { expect received[name] == figures_in(now, name) }
    kept += corrected.aggregator_share.change()
    expect kept == now.aggregator.share

    // No yen is made or lost on the way.
    owed = corrected.owners.sum(line => line.change.payment)
    expect owed + corrected.aggregator_share.change() == corrected.net_settlement.change()
    expect corrected.owners_payments == Total {
      paid: corrected.owners.sum(line => line.paid),
      now: corrected.owners.sum(line => line.now),
    }

    expect corrected.estimates == now.estimates
  }
}
