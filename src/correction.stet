// Compares the statement on which a month was last paid with today's.

pub module

import ./contract { Earnings }
import ./estimates { EstimatedRun }
import ./pool { Statement }
import ./units { Yen }

// `change` is today's earnings less the paid ones, so its `payment` is what the owner is still
// owed, or must give back if it's negative. `paid` and `now` are the two payments.
pub data OwnerCorrection { owner: Text, change: Earnings, paid: Yen, now: Yen }

pub data Total { paid: Yen, now: Yen }

pub fn Total.change(self) -> Yen { @now - @paid }

pub data Correction {
  owners: List<OwnerCorrection>,  // Everyone who's in either statement, in order of name.
  net_settlement: Total,
  aggregator_share: Total,
  owners_payments: Total,
  estimates: List<EstimatedRun>,  // Those in today's statement.
}

const no_earnings = Earnings {
  sales: 0,
  fee: 0,
  battery_reward: 0,
  penalty: 0,
  absorbed: 0,
  payment: 0,
}

fn owner_correction(owner: Str, paid: Earnings, now: Earnings) -> OwnerCorrection {
  change = Earnings {
    sales: now.sales - paid.sales,
    fee: now.fee - paid.fee,
    battery_reward: now.battery_reward - paid.battery_reward,
    penalty: now.penalty - paid.penalty,
    absorbed: now.absorbed - paid.absorbed,
    payment: now.payment - paid.payment,
  }

  OwnerCorrection { owner, change, paid: paid.payment, now: now.payment }
}

fn earnings_by_owner(statement: Statement) -> Map<Text, Earnings> {
  Map.of(statement.owners, line => (line.owner, line.earnings))
}

fn payments(statement: Statement) -> Yen { statement.owners.sum(line => line.earnings.payment) }

// Both statements have to be for the same month. To get `paid` again from the records that it was
// made from, settle them with `estimate: true`, which changes nothing if they had no gap.
pub fn correct(paid: Statement, now: Statement) -> Correction {
  (before, after) = (earnings_by_owner(paid), earnings_by_owner(now))
  names = Set.of(before.keys() + after.keys()).keys().sorted()
  Correction {
    owners: names.map(owner => {
      owner_correction(owner, before.get(owner) else no_earnings, after.get(owner) else no_earnings)
    }),
    net_settlement: Total { paid: paid.net_settlement, now: now.net_settlement },
    aggregator_share: Total { paid: paid.aggregator.share, now: now.aggregator.share },
    owners_payments: Total { paid: payments(paid), now: payments(now) },
    estimates: now.estimates,
  }
}
