// Compares the statement on which a month was last paid with today's.

pub module

part correction_notices, correction_guarantees

import time
import ./contract { Earnings, Term }
import ./estimates { EstimatedRun }
import ./period { Period, periods_in }
import ./pool {
  Pool, SiteStatement, Statement, each_contract_is_listed_once, each_site_has_one_line,
}
import ./units { Yen }

// `change` is today's earnings less the paid ones, so its `payment` is what the owner is still
// owed, or must give back if it's negative. `paid` and `now` are the two payments.
pub data OwnerCorrection { owner: Text, change: Earnings, paid: Yen, now: Yen }

pub data Total { paid: Yen, now: Yen }

pub fn Total.change(self) -> Yen { @now - @paid }

// How many half hours a site had a promise for when the month was paid, and has none for today.
pub data Loss { site: Text, half_hours: Int }

// Records have no dates, so either of these may be a later change that doesn't belong to the month.
pub data OwnerChange { site: Text, paid: Text, now: Text }
pub data TermsChange { owner: Text, terms: List<Term> }

pub data Correction {
  owners: List<OwnerCorrection>,  // Everyone who's in either statement, in order of name.
  net_settlement: Total,
  aggregator_share: Total,
  owners_payments: Total,
  estimates: List<EstimatedRun>,     // Those in today's statement.
  losses: List<Loss>,                // In order of site.
  owner_changes: List<OwnerChange>,  // In order of site.
  terms_changes: List<TermsChange>,  // In order of owner.
}

const no_earnings = Earnings {
  sales: 0,
  fee: 0,
  battery_reward: 0,
  penalty: 0,
  absorbed: 0,
  payment: 0,
}

fn owner_correction(owner: Str, paid: Earnings, now: Earnings) -> OwnerCorrection {
  change = Earnings {
    sales: now.sales - paid.sales,
    fee: now.fee - paid.fee,
    battery_reward: now.battery_reward - paid.battery_reward,
    penalty: now.penalty - paid.penalty,
    absorbed: now.absorbed - paid.absorbed,
    payment: now.payment - paid.payment,
  }

  OwnerCorrection { owner, change, paid: paid.payment, now: now.payment }
}

fn earnings_by_owner(statement: Statement) -> Map<Text, Earnings> {
  claim every owner: Text {
    result.has(owner) == statement.owners.any(line => line.owner == owner)
  }

  Map.of(statement.owners, line => (line.owner, line.earnings))
}

// The names that either map has, in order.
fn names_in_either(before: Map<Text, Earnings>, after: Map<Text, Earnings>) -> List<Text> {
  claim every owner: Text { result.has(owner) == (before.has(owner) or after.has(owner)) }
  claim every j, name in result {
    every i in 0..j { result[i] < name }
  }

  Set.of(before.keys() + after.keys()).keys().sorted()
}

fn owner_corrections(paid: Statement, now: Statement) -> List<OwnerCorrection> {
  (before, after) = (earnings_by_owner(paid), earnings_by_owner(now))
  names_in_either(before, after).map(owner => {
    owner_correction(owner, before.get(owner) else no_earnings, after.get(owner) else no_earnings)
  })
}

fn payments(statement: Statement) -> Yen { statement.owners.sum(line => line.earnings.payment) }

spec fn earnings_in(statement: Statement, owner: Str) -> Earnings {
  statement.owners.first_where(line => line.owner == owner)?.earnings else no_earnings
}

// Whether each of the paid figures and its change add up to today's.
spec fn OwnerCorrection.makes_up(self, paid: Earnings, now: Earnings) -> Bool {
  @paid == paid.payment
    and @now == now.payment
    and paid.payment.units + @change.payment.units == now.payment.units
    and paid.sales.units + @change.sales.units == now.sales.units
    and paid.fee.units + @change.fee.units == now.fee.units
    and paid.battery_reward.units + @change.battery_reward.units == now.battery_reward.units
    and paid.penalty.units + @change.penalty.units == now.penalty.units
    and paid.absorbed.units + @change.absorbed.units == now.absorbed.units
}

// Both statements have to be for the same month. To get `paid` again from the records that it was
// made from, settle them with `estimate: true`, which changes nothing if they had no gap.
pub fn correct(paid: Statement, now: Statement) -> Correction {
  // Everyone in either statement has one line, in order of name.
  claim every owner: Text {
    result.owners.any(line => line.owner == owner)
      == (paid.owners.any(line => line.owner == owner)
        or now.owners.any(line => line.owner == owner))
  }

  claim every j, line in result.owners {
    every i in 0..j { result.owners[i].owner < line.owner }
  }

  // It takes each party from the paid statement to today's. So a chain of corrections does too.
  // A pool's statements meet this condition, by `a_statement_has_each_owner_once`.
  claim if paid.owners.all_distinct(line => line.owner)
      and now.owners.all_distinct(line => line.owner) {
    every line in result.owners {
      line.makes_up(earnings_in(paid, line.owner), earnings_in(now, line.owner))
    }
  }

  claim paid.aggregator.share.units + result.aggregator_share.change().units
    == now.aggregator.share.units
  claim paid.net_settlement.units + result.net_settlement.change().units == now.net_settlement.units

  // No yen is made or lost.
  claim if paid.is_balanced() and now.is_balanced() {
    result.owners_payments.change().units + result.aggregator_share.change().units
      == result.net_settlement.change().units
  }

  claim result.estimates == now.estimates

  // It tells of all that these three functions find. `a_correction_hides_nothing` relies on this.
  claim losses(paid, now) returns _ and result.losses == losses(paid, now)
  claim owner_changes(paid, now) returns _ and result.owner_changes == owner_changes(paid, now)
  claim terms_changes(paid, now) returns _ and result.terms_changes == terms_changes(paid, now)

  Correction {
    owners: owner_corrections(paid, now),
    net_settlement: Total { paid: paid.net_settlement, now: now.net_settlement },
    aggregator_share: Total { paid: paid.aggregator.share, now: now.aggregator.share },
    owners_payments: Total { paid: payments(paid), now: payments(now) },
    estimates: now.estimates,
    losses: losses(paid, now),
    owner_changes: owner_changes(paid, now),
    terms_changes: terms_changes(paid, now),
  }
}
