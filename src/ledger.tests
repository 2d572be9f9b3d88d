import ./contract { Cap }
import ./half_hour { Output, Prices, settle }
import ./statements { AggregatorStatement, whole_statement }
import ./units { Yen }

const prices = Prices { energy: 10, shortage: 30, surplus: 5 }

fn terms(owner: Str, penalty_cap: Cap? = none) -> Contract {
  Contract { owner, fee_percent: 10, battery_percent: 50, penalty_cap }
}

fn payments(owners: [OwnerStatement]) -> List<Yen> { owners.map(owner => owner.earnings.payment) }

test "the aggregator keeps the fees, and pays the rewards and what's above the caps" {
  var ledger = Ledger.new([terms("Aoki", 100), terms("Baba"), terms("Chiba")])
  outputs = [
    Output { promised: 20, metered: 10 },
    Output { promised: 20, metered: 15 },
    Output { promised: 20, metered: 23, battery: 3 },
  ]
  ledger.record(settle(outputs, prices), [0, 1, 2])

  statement = whole_statement(ledger, [], [])
  expect (statement.sales, statement.penalty, statement.net_settlement) == (480, 360, 120)
  expect payments(statement.owners) == [100 - 10 - 100, 150 - 15 - 120, 230 - 23 + 45]
  expect statement.aggregator
    == AggregatorStatement { fees: 48, battery_rewards: 45, absorbed: 140, share: -137 }
  expect statement.owners.map(owner => (owner.misses_caused, owner.misses_softened))
    == [(1, 0), (1, 0), (0, 1)]
}

test "one cap covers all of an owner's sites and half hours" {
  var ledger = Ledger.new([terms("Aoki", 100)])
  short = Output { promised: 1, metered: 0 }
  for _ in 0..2 { ledger.record(settle([short, short], prices), [0, 0]) }
  earnings = ledger.owner_statements()[0].earnings
  expect (earnings.penalty, earnings.absorbed) == (120, 20)
}

test "fractions of a yen are kept until the month ends" {
  var ledger = Ledger.new([terms("Aoki"), terms("Baba")])
  outputs = [Output { promised: 0.045, metered: 0.045 }, Output { promised: 0.016, metered: 0.016 }]
  for _ in 0..10 { ledger.record(settle(outputs, prices), [0, 1]) }
  expect payments(ledger.owner_statements()) == [4, 2]  // These are 4.5 and 1.6.
}

test "a month of the largest half hours adds up" {
  var ledger = Ledger.new([terms("Aoki")])
  largest = settle([Output { promised: 0, metered: -1_000_000_000 }], Prices {
    energy: 10,
    shortage: 10,
    surplus: 10,
  })

  for _ in 0..31 * 48 { ledger.record(largest, [0]) }
  expect payments(whole_statement(ledger, [], []).owners) == [-29_760_000_000_000]
}
