// An owner's contract, and what it pays them for a month.

pub module

import ./units { ExactYen, Yen, round_down }

pub type Hundredths = Decimal(2)
pub type Percent = Hundredths where 0 <= it <= 100, "must be from 0 to 100"
pub type Cap = Yen where it >= 0, "can't be negative"

pub data Contract {
  owner: Text,
  fee_percent: Percent,  // The aggregator's part of the owner's sales.
  battery_percent: Percent,  // The owner's part of the penalty that their batteries saved.
  penalty_cap: Cap?,  // The most that the owner pays in penalties in a month, for all their sites.
  estimate_percent: Percent = 100,  // How much of a promise stands in for a missing reading.
}

// The parts of a contract that decide what it pays. Their names are those of its fields.
pub type Term = fee_percent | battery_percent | penalty_cap | estimate_percent

pub fn Contract.differs_in(self, other: Contract, term: Term) -> Bool {
  match term {
    :fee_percent => @fee_percent != other.fee_percent
    :battery_percent => @battery_percent != other.battery_percent
    :penalty_cap => @penalty_cap != other.penalty_cap
    :estimate_percent => @estimate_percent != other.estimate_percent
  }
}

pub data Earnings {
  sales: Yen,
  fee: Yen,
  battery_reward: Yen,
  penalty: Yen,   // The owner's whole share of the grid's penalty, before their cap.
  absorbed: Yen,  // The part of `penalty` that's above the cap, which the aggregator pays.
  payment: Yen,   // This is negative if the owner owes the aggregator.
}

const hundred_percent: Percent = 100

// Whether `part` is `percent` of `whole`, rounded down.
spec fn is_percentage(part: Int, percent: Percent, whole: Int) -> Bool {
  part * 10_000 <= whole * percent.units < (part + 1) * 10_000
}

// Whether these earnings are what the contract gives, if the owner's batteries saved `saved`, which
// is in ExactYen's units.
pub spec fn Contract.is_honored(self, earnings: Earnings, saved: Int) -> Bool {
  Earnings { sales, fee, battery_reward, penalty, absorbed, payment } = earnings
  payment == sales - fee + battery_reward - (penalty - absorbed)
    and absorbed == (if @penalty_cap is some(cap) and penalty > cap { penalty - cap } else { 0 })
    and is_percentage(fee.units, @fee_percent, max(sales.units, 0))
    and battery_reward.units == saved * @battery_percent.units / (10_000 * 100_000)
}

internal fn Contract.earnings(self, sales: Yen, penalty: Yen, saved: ExactYen) -> Earnings {
  require penalty >= 0, saved >= 0
  claim result.sales == sales and result.penalty == penalty and @is_honored(result, saved.units)

  // An owner never loses more than their cap and their fee, and the fee never exceeds their sales.
  claim if @penalty_cap is some(cap) { result.payment >= sales - result.fee - cap }
  claim 0 <= result.fee <= max(sales, 0)

  // A reward never costs the aggregator more than the batteries saved.
  claim 0 <= result.battery_reward.units * 100_000 <= saved.units

  fee = percent_of(max(sales, 0), @fee_percent)
  battery_reward = round_down(percent_of(saved, @battery_percent))
  charged = min(penalty, @penalty_cap else penalty)
  payment = sales - fee + battery_reward - charged
  Earnings { sales, fee, battery_reward, penalty, absorbed: penalty - charged, payment }
}

internal fn percent_of<D: Decimal>(amount: D, percent: Percent) -> D {
  amount.mul_div(percent.units, hundred_percent.units, :floor)
    else panic("a part fits where the whole does")
}
