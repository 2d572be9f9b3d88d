// Settles one half hour: what the pool earned, what it was charged, and which sites pay for it.

pub module

import ./contract { Percent, percent_of }
import ./shares { divide, is_proportional }
import ./units { ExactYen, Kwh, YenPerKwh, value_of }

pub type PenaltyRate = YenPerKwh where it >= 0

// What the grid pays for each kWh, and what it charges for each kWh that the pool is short or over.
pub data Prices { energy: YenPerKwh, shortage: PenaltyRate, surplus: PenaltyRate }

pub type Limit = Kwh where it >= 0

// What one site was to send to the grid, and what it sent. Energy that it draws is negative.
pub data Output {
  promised: Kwh,
  metered: Kwh,
  battery: Kwh = 0,      // The part of `metered` that came from its battery. Charging is negative.
  limit: Limit? = none,  // The most that a shutdown order let it send, if it was under one.
  is_estimate: Bool = false,
}
  where not is_estimate
    or (min(promised, 0) <= metered <= min(promised, limit else promised) and battery == 0)

// Stands in for a missing reading. The site is taken to have sent `percent` of its promise, as far
// as it was allowed to. A promise to draw energy is taken in full.
pub fn Output.estimate(promised: Kwh, limit: Limit?, percent: Percent = 100) -> Output {
  expected = if promised > 0 { percent_of(promised, percent) } else { promised }
  Output { promised, metered: min(expected, limit else expected), limit, is_estimate: true }
}

// What a site's error did to the pool's miss. `offset` is an error in a half hour when the pool as
// a whole didn't miss.
pub type Role = on_target | offset | caused | softened | estimated

// One site's part of a half hour. An error is negative if the site was short.
pub data Share {
  error: Kwh,
  excused: Kwh,     // The part of its promise that a shutdown order waived.
  by_battery: Kwh,  // The part of its error that its battery made.
  role: Role,
  sales: ExactYen,
  penalty: ExactYen,
  saved: ExactYen,  // The penalty that its battery saved the pool.
}

// The pool's totals, with a share for each site. A miss is negative if the pool was short.
pub type HalfHour {
  pub readonly miss: Kwh,
  pub readonly unaided_miss: Kwh,  // The miss, less each share's `by_battery`.
  pub readonly sales: ExactYen,
  pub readonly penalty: ExactYen,
  pub readonly saved: ExactYen,
  pub readonly shares: List<Share>,
}
  claim @shares.sum(share => share.sales) == @sales
  claim @shares.sum(share => share.penalty) == @penalty
  claim @shares.sum(share => share.saved) == @saved
  claim every share in @shares { share.penalty >= 0 and share.saved >= 0 }
  // Only a site that erred in the direction of the miss pays. That includes one that overshot.
  claim every share in @shares {
    if share.penalty != 0 { is_same_direction(share.error.units, @miss.units) }
  }
  // A site's role agrees with its error, so only one that's shown as a cause pays.
  claim every share in @shares {
    has_true_role(share, @miss) and (share.penalty == 0 or share.role is :caused)
  }

spec fn has_true_role(share: Share, miss: Kwh) -> Bool {
  match share.role {
    :on_target | :estimated => share.error == 0
    :offset => share.error != 0 and miss == 0
    :caused => is_same_direction(share.error.units, miss.units)
    :softened => is_same_direction(-share.error.units, miss.units)
  }
}

pub data TooLarge {}

// Up to this, a whole month of half hours adds up within the 64 bits of an ExactYen.
const max_value: ExactYen = 10_000_000_000

// Whether a half hour's promises and readings, at its highest price and at no less than 0.01 yen a
// kWh, are worth over ten billion yen.
pub spec fn is_too_large(outputs: [Output], prices: Prices) -> Bool {
  Prices { energy, shortage, surplus } = prices
  highest = max(max(magnitude(energy.units), 1), max(shortage.units, surplus.units))
  wh = outputs.sum(output => magnitude(output.promised.units) + magnitude(output.metered.units))
  wh * highest > 10_000_000_000 * 100_000
}

spec fn magnitude(n: Int) -> Int { max(n, -n) }

// Whether all the energy in a half hour, at its highest price, is worth at most `max_value`. Every
// amount that is worked out from them is within that worth.
fn is_within_range(outputs: [Output], prices: Prices) -> Bool {
  claim result == not is_too_large(outputs, prices)

  energy =
    outputs.sum(output => i128(output.promised.units).abs() + i128(output.metered.units).abs())
  highest_penalty = max(prices.shortage.units, prices.surplus.units)
  highest_price = max(i128(prices.energy.units).abs(), max(highest_penalty, 1))
  energy <= max_value.units / highest_price
}

// The output that a site is judged against. An order lowers its promise to the limit, and no
// further, except that a site under a full stop is never short, even if it draws energy.
fn Output.target(self) -> Kwh {
  limit = @limit else return @promised
  lowered = min(@promised, limit)
  if limit == 0 { min(lowered, @metered) } else { lowered }
}

// An estimate may be below its target, but nobody knows that the site was short.
fn Output.error(self) -> Kwh {
  if @is_estimate { 0 } else { @metered - @target() }
}

// A battery that kept to the site's promise, or only made up for its own panels, did nothing for
// the rest of the pool. Nor may a site gain a reward by breaking an order.
fn Output.error_by_battery(self) -> Kwh {
  if @limit is some(limit) and @metered > limit { return 0 }
  error = @error()
  @battery.clamp(min(error, 0), max(error, 0))
}

// Compares a site that kept within an order with the same site under none, sending `available`.
pub proof fn obeying_never_adds_to_an_error(obeyed: Output, limit: Limit, available: Kwh) {
  require obeyed.limit == limit and obeyed.metered <= min(limit, available)

  spec without_order =
    Output { ..obeyed, metered: available, limit: none, is_estimate: false }.error()

  // If it sent all that it could, its error is no larger, and isn't in the other direction.
  claim if obeyed.metered == min(limit, available) {
    min(without_order, 0) <= obeyed.error() <= max(without_order, 0)
  }

  // However little it sent, the order adds to no surplus, and a full stop leaves no shortage.
  claim obeyed.error() <= max(without_order, 0)
  claim if limit == 0 { obeyed.error() >= 0 }
}

fn Prices.penalty_for(self, miss: Kwh) -> ExactYen {
  claim result.units == grid_charge(miss.units, self) and result >= 0

  value_of(miss.abs(), if miss < 0 { @shortage } else { @surplus })
}

fn role_of(error: Kwh, miss: Kwh) -> Role {
  if error == 0 { return :on_target }
  if miss == 0 { return :offset }
  if (error < 0) == (miss < 0) { :caused } else { :softened }
}

// How far `amount` goes in the direction of `miss`, in Wh, or 0 if it goes the other way.
fn part_toward(amount: Kwh, miss: Kwh) -> Int {
  if miss < 0 { max(-amount.units, 0) } else { max(amount.units, 0) }
}

spec fn grid_charge(miss: Int, prices: Prices) -> Int {
  max(-miss, 0) * prices.shortage.units + max(miss, 0) * prices.surplus.units
}

spec fn is_same_direction(a: Int, b: Int) -> Bool { (a < 0 and b < 0) or (a > 0 and b > 0) }

spec fn costly_part(error: Int, miss: Int) -> Int {
  max(if miss < 0 { -error } else { error }, 0)
}

spec fn helpful_part(move: Int, miss: Int) -> Int { costly_part(-move, miss) }

// Divides the penalty for `miss` among the errors in its direction.
fn divide_penalty(errors: [Kwh], miss: Kwh, prices: Prices) -> List<ExactYen> {
  proved require miss == errors.sum()
  claim result.size == errors.size and result.sum().units == grid_charge(miss.units, prices)
  claim every i, penalty in result {
    penalty == 0 or (penalty > 0 and is_same_direction(errors[i].units, miss.units))
  }

  claim every i, penalty in result { penalty.units <= grid_charge(errors[i].units, prices) }
  claim every i, penalty in result {
    grid_charge(miss.units, prices) == 0
      or is_proportional(
        penalty.units,
        grid_charge(miss.units, prices),
        costly_part(errors[i].units, miss.units),
        errors.sum(error => costly_part(error.units, miss.units)),
      )
  }

  weights = errors.map(error => part_toward(error, miss))
  penalties = divide(prices.penalty_for(miss), weights)
  spec rate = if miss < 0 { prices.shortage.units } else { prices.surplus.units }
  prove miss.abs().units <= weights.sum()
  prove every i, penalty in penalties { penalty.units <= weights[i] * rate } by {
    at_most_the_full_rate(penalty.units, miss.abs().units * rate, rate, weights[i], weights.sum())
  }

  penalties
}

// Divides the penalty that the batteries saved among those that worked against `unaided_miss`.
fn divide_saving(by_battery: [Kwh], unaided_miss: Kwh, prices: Prices) -> List<ExactYen> {
  claim result.size == by_battery.size
  claim result.sum().units == max(
    grid_charge(unaided_miss.units, prices)
      - grid_charge(unaided_miss.units + by_battery.sum().units, prices),
    0,
  )
  claim every i, saving in result {
    saving == 0 or (saving > 0 and is_same_direction(-by_battery[i].units, unaided_miss.units))
  }

  claim every i, saving in result { saving.units <= grid_charge(-by_battery[i].units, prices) }
  claim every i, saving in result {
    result.sum() == 0
      or is_proportional(
        saving.units,
        result.sum().units,
        helpful_part(by_battery[i].units, unaided_miss.units),
        by_battery.sum(energy => helpful_part(energy.units, unaided_miss.units)),
      )
  }

  miss = unaided_miss + by_battery.sum()
  saved = max(prices.penalty_for(unaided_miss) - prices.penalty_for(miss), 0)
  weights = by_battery.map(energy => part_toward(-energy, unaided_miss))
  prove if saved > 0 {
    is_same_direction(-by_battery.sum().units, unaided_miss.units)
  }

  savings = divide(saved, weights)
  spec rate = if unaided_miss < 0 { prices.shortage.units } else { prices.surplus.units }
  prove helpful_part(by_battery.sum().units, unaided_miss.units) <= weights.sum()
  prove saved.units <= helpful_part(by_battery.sum().units, unaided_miss.units) * rate
  prove saved.units <= weights.sum() * rate
  prove every i, saving in savings { saving.units <= weights[i] * rate } by {
    at_most_the_full_rate(saving.units, saved.units, rate, weights[i], weights.sum())
  }

  savings
}

proof fn at_most_the_full_rate(share: Int, total: Int, rate: Int, weight: Int, whole: Int) {
  require 0 <= total <= whole * rate, whole >= 0, rate >= 0, weight >= 0
  claim if is_proportional(share, total, weight, whole) { share <= weight * rate }
}

// Returns a share for each of `outputs`, in the same order.
pub fn settle(outputs: [Output], prices: Prices) -> HalfHour fails TooLarge {
  claim fails == is_too_large(outputs, prices)
  claim if succeeds { result.shares.size == outputs.size }
  claim if succeeds {
    every i, share in result.shares {
      share.error == outputs[i].error()
        and (outputs[i].is_estimate
          or share.error == outputs[i].metered - (outputs[i].promised - share.excused))
        and share.sales.units == outputs[i].metered.units * prices.energy.units
    }
  }

  // Only an order excuses anything, and a partial one excuses just the part of the promise above
  // its limit. A site that obeyed a full stop, and sent no more than it had promised, pays nothing
  // and adds nothing to the miss.
  claim if succeeds {
    every i, share in result.shares {
      match outputs[i].limit {
        none => share.excused == 0
        some(limit) if limit > 0 => share.excused == max(outputs[i].promised - limit, 0)
        some(_) => if outputs[i].metered <= min(outputs[i].promised, 0) {
          share.error == 0 and share.penalty == 0
        } else {
          share.error == outputs[i].metered - min(outputs[i].promised, 0)
        }
      }
    }
  }

  // An estimate is shown as one. It has no part in the miss, the penalty or the batteries' saving,
  // and its size doesn't change what's excused.
  claim if succeeds {
    every i, share in result.shares {
      (share.role is :estimated) == outputs[i].is_estimate
        and if outputs[i].is_estimate {
          share.error == 0
            and share.by_battery == 0
            and share.penalty == 0
            and share.saved == 0
            and share.excused
              == max(outputs[i].promised - (outputs[i].limit else outputs[i].promised), 0)
        }
    }
  }

  // Surpluses offset shortages, and the grid charges only for what's left.
  claim if succeeds { result.miss == result.shares.sum(share => share.error) }
  claim if succeeds {
    result.penalty.units == grid_charge(result.miss.units, prices)
  }

  // The sites that caused the miss pay in proportion to their errors.
  claim if succeeds and result.penalty > 0 {
    every share in result.shares {
      is_proportional(
        share.penalty.units,
        result.penalty.units,
        costly_part(share.error.units, result.miss.units),
        result.shares.sum(other => costly_part(other.error.units, result.miss.units)),
      )
    }
  }

  // Nobody pays more in the pool than the grid would have charged them alone.
  claim if succeeds {
    every share in result.shares {
      share.penalty.units <= grid_charge(share.error.units, prices)
    }
  }

  // Between them, the batteries are credited with just the penalty that they saved.
  claim if succeeds {
    result.unaided_miss == result.miss - result.shares.sum(share => share.by_battery)
      and result.saved.units
        == max(grid_charge(result.unaided_miss.units, prices) - result.penalty.units, 0)
  }

  // Only a battery that worked against the unaided miss, and broke no order, gets any of that.
  claim if succeeds {
    every i, share in result.shares {
      min(outputs[i].battery, 0) <= share.by_battery <= max(outputs[i].battery, 0)
        and min(share.error, 0) <= share.by_battery <= max(share.error, 0)
        and if outputs[i].limit is some(limit) and outputs[i].metered > limit {
          share.by_battery == 0
        }
    }
  }

  claim if succeeds {
    every share in result.shares {
      if share.saved != 0 {
        is_same_direction(-share.by_battery.units, result.unaided_miss.units)
      }
    }
  }

  // A battery that broke no order, and moved its site the way that it erred, counts in full, or
  // else for the whole error.
  claim if succeeds {
    every i, share in result.shares {
      if is_same_direction(outputs[i].battery.units, share.error.units)
          and not (outputs[i].limit is some(limit) and outputs[i].metered > limit) {
        share.by_battery == outputs[i].battery or share.by_battery == share.error
      }
    }
  }

  // Those that worked against the unaided miss share the saving by their kWh.
  claim if succeeds and result.saved > 0 {
    every share in result.shares {
      is_proportional(
        share.saved.units,
        result.saved.units,
        helpful_part(share.by_battery.units, result.unaided_miss.units),
        result.shares.sum(other => helpful_part(other.by_battery.units, result.unaided_miss.units)),
      )
    }
  }

  // No battery is credited with more than the grid charges for the energy that it made up.
  claim if succeeds {
    every share in result.shares {
      share.saved.units <= grid_charge(-share.by_battery.units, prices)
    }
  }

  if not is_within_range(outputs, prices) { fail TooLarge {} }

  errors = outputs.map(output => output.error())
  miss = errors.sum()
  penalty = prices.penalty_for(miss)
  penalties = divide_penalty(errors, miss, prices)

  by_battery = outputs.map(output => output.error_by_battery())
  unaided_miss = miss - by_battery.sum()
  savings = divide_saving(by_battery, unaided_miss, prices)

  shares = List.filled_by(outputs.size, i => Share {
    error: errors[i],
    excused: outputs[i].promised - outputs[i].target(),
    by_battery: by_battery[i],
    role: if outputs[i].is_estimate { :estimated } else { role_of(errors[i], miss) },
    sales: value_of(outputs[i].metered, prices.energy),
    penalty: penalties[i],
    saved: savings[i],
  })

  prove shares.map(share => share.error) == errors
  prove shares.map(share => share.penalty) == penalties
  prove shares.map(share => share.by_battery) == by_battery
  prove shares.map(share => share.saved) == savings
  prove shares.sum(share => costly_part(share.error.units, miss.units))
    == errors.sum(error => costly_part(error.units, miss.units))
  prove shares.sum(share => helpful_part(share.by_battery.units, unaided_miss.units))
    == by_battery.sum(energy => helpful_part(energy.units, unaided_miss.units))
  HalfHour {
    miss,
    unaided_miss,
    sales: shares.sum(share => share.sales),
    penalty,
    saved: savings.sum(),
    shares,
  }
}

// The pool's miss, its penalty and its batteries' saving are what they'd be without the estimates.
pub proof fn estimates_move_no_miss(
  outputs: [Output],
  prices: Prices,
  with_them: HalfHour,
  without: HalfHour,
) {
  spec real = outputs.filter(output => not output.is_estimate)

  require settle(outputs, prices) returns settled and settled == with_them
  require settle(real, prices) returns settled and settled == without

  claim with_them.miss == without.miss and with_them.unaided_miss == without.unaided_miss
  claim with_them.penalty == without.penalty and with_them.saved == without.saved

  prove with_them.shares.map(share => share.error) == outputs.map(output => output.error())
  prove without.shares.map(share => share.error) == real.map(output => output.error())
  prove with_them.shares.map(share => share.by_battery)
    == outputs.map(output => output.error_by_battery())
  prove without.shares.map(share => share.by_battery)
    == real.map(output => output.error_by_battery())
  prove real.sum(output => output.error()) == outputs.sum(output => output.error())
  prove real.sum(output => output.error_by_battery())
    == outputs.sum(output => output.error_by_battery())
}
