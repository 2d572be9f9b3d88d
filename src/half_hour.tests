const prices = Prices { energy: 10, shortage: 30, surplus: 5 }

fn site(promised: Kwh, metered: Kwh) -> Output { Output { promised, metered } }

fn with_battery(promised: Kwh, metered: Kwh, battery: Kwh) -> Output {
  Output { promised, metered, battery }
}

fn HalfHour.savings(self) -> List<ExactYen> { @shares.map(share => share.saved) }

fn HalfHour.penalties(self) -> List<ExactYen> { @shares.map(share => share.penalty) }

fn HalfHour.roles(self) -> List<Role> { @shares.map(share => share.role) }

test "a surplus offsets shortages, and the sites that were short share the rest" {
  settled = settle([site(5, 1), site(5, 3), site(5, 8), site(5, 5)], prices)
  expect (settled.miss, settled.sales, settled.penalty) == (-3, 170, 90)
  expect settled.penalties() == [60, 30, 0, 0]
  expect settled.roles() == [:caused, :caused, :softened, :on_target]
}

test "when the pool is over, the sites that were over pay at the surplus rate" {
  settled = settle([site(10, 0), site(0, 12)], prices)
  expect settled.penalties() == [0, 10]
  expect settled.roles() == [:softened, :caused]
}

test "errors that cancel cost nobody anything" {
  settled = settle([site(5, 3), site(5, 7)], prices)
  expect settled.penalties() == [0, 0]
  expect settled.roles() == [:offset, :offset]
}

test "energy drawn from the grid, or sold at a negative price, costs its site" {
  expect settle([site(-2, -2)], prices).sales == -20
  expect settle([site(2, 2)], Prices { ..prices, energy: -1 }).sales == -2
}

test "a site that obeys a shutdown pays nothing, and nobody pays in its place" {
  settled = settle([Output { promised: 5, metered: 0, limit: 0 }, site(5, 4)], prices)
  expect settled.miss == -1
  expect settled.penalties() == [0, 30]
  expect settled.shares[0].excused == 5
}

test "a site under a partial order is short of its promise or its limit, whichever is lower" {
  output = Output { promised: 5, metered: each(-0.01, 0, 2.9, 3), limit: each(3, 8) }
  share = settle([output, site(5, each(0, 9))], prices).shares[0]
  expect (share.excused, share.error)
    == if output.limit == 3 { (2, output.metered - 3) } else { (0, output.metered - 5) }
}

test "only a limit of 0 is a full stop, under which a site is never short" {
  drawing = Output { promised: 5, metered: -0.01, limit: 0 }
  expect settle([drawing, site(5, each(0, 9))], prices).shares[0].role == :on_target
  expect settle([Output { ..drawing, limit: 0.001 }], prices).miss == -0.011
}

test "what a site sends in spite of an order is a surplus" {
  settled = settle([Output { promised: 5, metered: 4, limit: 1 }], prices)
  expect (settled.miss, settled.shares[0].excused, settled.shares[0].penalty) == (3, 4, 15)
}

test "an order doesn't excuse sending more than was promised" {
  expect settle([Output { promised: 1, metered: 2, limit: 3 }], prices).penalties() == [5]
}

test "batteries that discharge into a shortage share the penalty that they saved" {
  settled = settle([site(9, 1), with_battery(2, 3, 1), with_battery(2, 5, 2)], prices)
  expect (settled.unaided_miss, settled.miss) == (-7, -4)
  expect settled.savings() == [0, 30, 60]
}

test "a battery that soaks up a surplus is credited at the surplus rate" {
  expect settle([site(1, 3), with_battery(2, 0, -2)], prices).savings() == [0, 10]
}

test "a battery that overshoots is credited only with the net saving, and pays for the new miss" {
  settled = settle([site(2, 0), with_battery(0, 5, 5)], prices)
  expect settled.savings() == [0, 45]
  expect settled.penalties() == [0, 15]
}

test "a battery that didn't help the pool saves nothing" {
  unhelpful = each(
    with_battery(5, 3, -2),  // It charged during a shortage.
    with_battery(5, 5, 2),  // It only kept its own site's promise.
    with_battery(0, 99, 99),  // It made a miss that cost more.
    Output { promised: 0, metered: 2, battery: 2, limit: 0 },  // It broke an order.
  )
  expect settle([site(5, 2), unhelpful], prices).savings() == [0, 0]
}

test "batteries that only cancel each other save nothing" {
  expect settle([with_battery(0, 3, 3), with_battery(3, 0, -3)], prices).saved == 0
}

test "a battery that makes a shortage takes away the saving of one that softens it" {
  helper = with_battery(10, 15, 5)
  expect settle([site(20, 8), helper], prices).savings() == [0, 150]
  expect settle([with_battery(20, 8, -12), helper], prices).savings() == [0, 0]
}

test "the unaided miss leaves in a battery that only kept its own site's promise" {
  expect settle([with_battery(10, 10, 5)], prices).unaided_miss == 0
}

test "an estimate is the promise, or the limit if that's less, and makes no error" {
  (promised, limit, sent): (Kwh, Limit?, Kwh) =
    each((40, none, 40), (40, 50, 40), (40, 25, 25), (40, 0, 0), (-2, none, -2), (-2, 0, -2))
  estimate = Output.estimate(promised, limit)
  expect (estimate.metered, estimate.battery) == (sent, 0)
  expect settle([estimate, site(5, each(0, 5, 9))], prices).shares[0] == Share {
    error: 0,
    excused: promised - sent,
    by_battery: 0,
    role: :estimated,
    sales: value_of(sent, 10),
    penalty: 0,
    saved: 0,
  }
}

test "an estimate at a percentage is rounded down, and the rest is neither short nor excused" {
  (promised, percent, limit, sent, excused): (Kwh, Percent, Limit?, Kwh, Kwh) = each(
    (10, 90, none, 9, 0),
    (10, 90, 6, 6, 4),
    (10, 90, 9.5, 9, 0.5),
    (10, 90, 0, 0, 10),
    (10, 0, none, 0, 0),
    (12.345, 90, none, 11.11, 0),
    (0.001, 99.99, none, 0, 0),
    (0, 90, none, 0, 0),
    (-2, 90, none, -2, 0),
    (-2, 0, 0, -2, 0),
  )

  estimate = Output.estimate(promised, limit, percent)
  expect (estimate.metered, estimate.battery) == (sent, 0)
  other = with_battery(5, each(0, 5, 9), 2)
  expect settle([estimate, other], prices).shares == [
    Share {
      error: 0,
      excused,
      by_battery: 0,
      role: :estimated,
      sales: value_of(sent, 10),
      penalty: 0,
      saved: 0,
    },
    settle([other], prices).shares[0],
  ]
}

test "the largest promises are estimated without overflow, and then refused" {
  promised = Kwh.units(each(Int.max_value(), Int.min_value()))
  estimate = Output.estimate(promised, none, each(0, 99.99, 100))
  expect settle([estimate], prices) fails TooLarge {}
}

test "a half hour with no sites is empty" { expect settle([], prices).penalty == 0 }

test "a half hour may be worth up to ten billion yen" {
  flat = Prices { energy: 10, shortage: 10, surplus: 10 }
  expect settle([site(0, 1_000_000_000)], flat).penalty == 10_000_000_000
  expect settle([site(0, 1_000_000_000.001)], flat) fails TooLarge {}
}

test "no input overflows" (outputs: List<Output>, any_prices: Prices) {
  _ = settle(outputs, any_prices) catch TooLarge {} { return }
}
