const prices = Prices { energy: 10, shortage: 30, surplus: 5 }

fn site(promised: Kwh, metered: Kwh) -> Output { Output { promised, metered } }

fn HalfHour.penalties(self) -> List<ExactYen> { @shares.map(share => share.penalty) }

fn HalfHour.roles(self) -> List<Role> { @shares.map(share => share.role) }

test "a surplus offsets shortages, and the sites that were short share the rest" {
  settled = settle([site(5, 1), site(5, 3), site(5, 8), site(5, 5)], prices)
  expect (settled.miss, settled.sales, settled.penalty) == (-3, 170, 90)
  expect settled.penalties() == [60, 30, 0, 0]
  expect settled.roles() == [:caused, :caused, :softened, :on_target]
}

test "when the pool is over, the sites that were over pay at the surplus rate" {
  settled = settle([site(10, 0), site(0, 12)], prices)
  expect settled.penalties() == [0, 10]
  expect settled.roles() == [:softened, :caused]
}

test "errors that cancel cost nobody anything" {
  settled = settle([site(5, 3), site(5, 7)], prices)
  expect settled.penalties() == [0, 0]
  expect settled.roles() == [:offset, :offset]
}

test "energy drawn from the grid, or sold at a negative price, costs its site" {
  expect settle([site(-2, -2)], prices).sales == -20
  expect settle([site(2, 2)], Prices { ..prices, energy: -1 }).sales == -2
}

test "a site that obeys a shutdown pays nothing, and nobody pays in its place" {
  settled = settle([Output { promised: 5, metered: 0, limit: 0 }, site(5, 4)], prices)
  expect settled.miss == -1
  expect settled.penalties() == [0, 30]
  expect settled.shares[0].excused == 5
}

test "a site that stays under its limit is never short" {
  output = Output { promised: 5, metered: each(-0.01, 0, 2.9, 3), limit: each(3, 8) }
  expect settle([output, site(5, each(0, 9))], prices).shares[0].role == :on_target
}

test "what a site sends in spite of an order is a surplus" {
  settled = settle([Output { promised: 5, metered: 4, limit: 1 }], prices)
  expect (settled.miss, settled.shares[0].excused, settled.shares[0].penalty) == (3, 4, 15)
}

test "an order doesn't excuse sending more than was promised" {
  expect settle([Output { promised: 1, metered: 2, limit: 3 }], prices).penalties() == [5]
}

test "a half hour with no sites is empty" { expect settle([], prices).penalty == 0 }

test "a half hour may be worth up to ten billion yen" {
  flat = Prices { energy: 10, shortage: 10, surplus: 10 }
  expect settle([site(0, 1_000_000_000)], flat).penalty == 10_000_000_000
  expect settle([site(0, 1_000_000_000.001)], flat) fails TooLarge {}
}

test "no input overflows" (outputs: List<Output>, any_prices: Prices) {
  _ = settle(outputs, any_prices) catch TooLarge {} { return }
}
