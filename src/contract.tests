const contract = Contract { owner: "Aoki", fee_percent: 7.5, battery_percent: 50, penalty_cap: 100 }

test "an owner gets their sales and reward, less the fee and the penalty" {
  expect contract.earnings(1010, 40, 61.9)
    == Earnings { sales: 1010, fee: 75, battery_reward: 30, penalty: 40, absorbed: 0, payment: 925 }
}

test "the aggregator absorbs what's above the cap" {
  expect contract.earnings(1000, 100, 0).absorbed == 0
  expect contract.earnings(1000, 101, 0).absorbed == 1
  expect contract.earnings(1000, 5000, 0).payment == 825
}

test "a cap of 0 leaves the owner no penalty, and no cap leaves them all of it" {
  expect Contract { ..contract, penalty_cap: 0 }.earnings(1000, 5000, 0).payment == 925
  expect Contract { ..contract, penalty_cap: none }.earnings(1000, 5000, 0).payment == -4075
}

test "there's no fee on negative sales" { expect contract.earnings(-200, 0, 0).payment == -200 }
