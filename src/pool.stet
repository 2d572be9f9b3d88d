// The library's front door. Give a Pool its contracts, then its sites, and then its prices,
// promises, readings and shutdowns in any order. Then ask for a month's statement, or for the
// breakdown of one half hour. With `estimate: true`, they estimate a missing reading in place of
// refusing it. A call that fails leaves the pool as it was.

pub module

part pool_records                             // `Pool.new`, and each `add_` call.
part pool_half_hour                           // `breakdown`.
part pool_month, pool_estimates               // `statement`.
part pool_spec, pool_guarantees, pool_lemmas  // These are only for proofs.

import time
import ./contract { Contract, Percent }
import ./estimates { EstimatedRun, add_estimate, are_in_order, is_listed }
import ./half_hour { HalfHour, Limit, Output, Prices, Share, TooLarge, is_too_large, settle }
import ./ledger { Account, Ledger, shares_of }
import ./period { Period, periods_in }
import ./statements { whole_statement }
import ./units { Kwh, is_rounded_down }

// Callers get statements, but not the ledger, which trusts what it's told about who owns what.
pub type Statement = statements.Statement
pub type OwnerStatement = ledger.OwnerStatement
pub type SiteStatement = statements.SiteStatement
pub type AggregatorStatement = statements.AggregatorStatement

// What a site sent to the grid, and how much of that came from its battery.
pub data Reading { metered: Kwh, battery: Kwh = 0 }

// An order to send at most `limit` in each half hour, from `from` up to but not including `until`.
pub data Shutdown { from: Period, until: Period, limit: Limit = 0 }

type Site {
  owner: Text,
  promises: Map<Period, Kwh> = Map(),
  readings: Map<Period, Reading> = Map(),
  shutdowns: List<Shutdown> = [],
}

pub type Pool {
  contracts: Map<Text, Contract>,
  sites: Map<Text, Site>,
  prices: Map<Period, Prices>,
}
  claim every owner, contract in @contracts { contract.owner == owner }
  claim every _, site in @sites { @contracts.has(site.owner) }

pub type Problem =
  | unknown_owner(owner: Text)
  | unknown_site(site: Text)
  | repeated_owner(owner: Text)
  | repeated_site(site: Text)
  | repeated_prices(Period)
  | repeated_promise(site: Text, Period)
  | repeated_reading(site: Text, Period)
  | empty_shutdown(site: Text)
  | missing_prices(Period)
  | missing_promise(site: Text, Period)
  | missing_reading(site: Text, Period)
  | no_readings(time.YearMonth)
  | too_large(Period)

pub Problem is Shown {
  fn text(self) -> Text {
    match self {
      :unknown_owner(owner) => "\"{owner}\" has no contract"
      :unknown_site(site) => "there's no site \"{site}\""
      :repeated_owner(owner) => "\"{owner}\" already has a contract"
      :repeated_site(site) => "there's already a site \"{site}\""
      :repeated_prices(period) => "{period} already has prices"
      :repeated_promise(site, period) => "\"{site}\" already has a promise for {period}"
      :repeated_reading(site, period) => "\"{site}\" already has a reading for {period}"
      :empty_shutdown(site) => "a shutdown of \"{site}\" has to end after it starts"
      :missing_prices(period) => "{period} has no prices"
      :missing_promise(site, period) => "\"{site}\" has a reading for {period}, but no promise"
      :missing_reading(site, period) => "\"{site}\" has a promise for {period}, but no reading"
      :no_readings(month) => no_readings_text("{month}")
      :too_large(period) => "the energy in {period} is worth over ten billion yen"
    }
  }
}

// The command says the same of a half hour in which no site took part.
internal fn no_readings_text(when: Str) -> Text { "there are no readings for {when}" }
