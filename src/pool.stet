// The library's front door. Give a Pool its contracts, then its sites, and then its prices,
// promises, readings and shutdowns in any order. Then ask for a month's statement, or for the
// breakdown of one half hour. With `estimate: true`, they estimate a missing reading in place of
// refusing it. A call that fails leaves the pool as it was.

pub module

part pool_records, pool_half_hour
part pool_spec, pool_guarantees, pool_lemmas

import time
import ./contract { Contract, Percent }
import ./estimates { EstimatedRun, add_estimate, are_in_order, is_listed }
import ./half_hour { HalfHour, Limit, Output, Prices, Share, TooLarge, is_too_large, settle }
import ./ledger { Account, Ledger, shares_of }
import ./period { Period, periods_in }
import ./statements { whole_statement }
import ./units { Kwh, is_rounded_down }

// Callers get statements, but not the ledger, which trusts what it's told about who owns what.
pub type Statement = statements.Statement
pub type OwnerStatement = ledger.OwnerStatement
pub type SiteStatement = statements.SiteStatement
pub type AggregatorStatement = statements.AggregatorStatement

// What a site sent to the grid, and how much of that came from its battery.
pub data Reading { metered: Kwh, battery: Kwh = 0 }

// An order to send at most `limit` in each half hour, from `from` up to but not including `until`.
pub data Shutdown { from: Period, until: Period, limit: Limit = 0 }

type Site {
  owner: Text,
  promises: Map<Period, Kwh> = Map(),
  readings: Map<Period, Reading> = Map(),
  shutdowns: List<Shutdown> = [],
}

pub type Pool {
  contracts: Map<Text, Contract>,
  sites: Map<Text, Site>,
  prices: Map<Period, Prices>,
}
  claim every owner, contract in @contracts { contract.owner == owner }
  claim every _, site in @sites { @contracts.has(site.owner) }

pub type Problem =
  | unknown_owner(owner: Text)
  | unknown_site(site: Text)
  | repeated_owner(owner: Text)
  | repeated_site(site: Text)
  | repeated_prices(Period)
  | repeated_promise(site: Text, Period)
  | repeated_reading(site: Text, Period)
  | empty_shutdown(site: Text)
  | missing_prices(Period)
  | missing_promise(site: Text, Period)
  | missing_reading(site: Text, Period)
  | no_readings(time.YearMonth)
  | too_large(Period)

pub Problem is Shown {
  fn text(self) -> Text {
    match self {
      :unknown_owner(owner) => "\"{owner}\" has no contract"
      :unknown_site(site) => "there's no site \"{site}\""
      :repeated_owner(owner) => "\"{owner}\" already has a contract"
      :repeated_site(site) => "there's already a site \"{site}\""
      :repeated_prices(period) => "{period} already has prices"
      :repeated_promise(site, period) => "\"{site}\" already has a promise for {period}"
      :repeated_reading(site, period) => "\"{site}\" already has a reading for {period}"
      :empty_shutdown(site) => "a shutdown of \"{site}\" has to end after it starts"
      :missing_prices(period) => "{period} has no prices"
      :missing_promise(site, period) => "\"{site}\" has a reading for {period}, but no promise"
      :missing_reading(site, period) => "\"{site}\" has a promise for {period}, but no reading"
      :no_readings(month) => "there are no readings for {month}"
      :too_large(period) => "the energy in {period} is worth over ten billion yen"
    }
  }
}

// Settles a half hour, and adds it to the ledger, unless no site took part.
fn Pool.record(self, edit ledger: Ledger, members: [Member], period: Period, estimate: Bool) {
  proved require @has_members(members) and ledger.accounts.size == @owner_names().size
  proved require every member in members { @owner_names().get(member.account) == member.site.owner }
  claim fails == @is_refused(period, estimate)
  claim ledger.accounts.size == old ledger.accounts.size
  claim if succeeds {
    ledger.sales.units == old ledger.sales.units + @sales_in(period, estimate)
      and ledger.penalty.units == old ledger.penalty.units + @penalty_in(period, estimate)
      and ledger.half_hours
        == old ledger.half_hours + if @sites_in(period, estimate).size > 0 { 1 } else { 0 }
  }

  claim if succeeds {
    every i, account in ledger.accounts {
      account.has_added(
        (old ledger.accounts)[i],
        @shares_owned(@owner_names()[i], period, estimate),
      )
    }
  }

  Turnout { places, outputs } = @turnout(members, period, estimate)
  if outputs.is_empty() { return }
  half_hour = @settle(period, outputs)
  accounts = places.map(place => members[place].account)
  prove @half_hour(period, estimate) == half_hour
  prove is_rising(@owner_names())
  spec owners = @sites_in(period, estimate).map(name => @owner_of(name))
  prove every j, account in accounts { @owner_names().get(account) == owners[j] }
  prove every i, owner in @owner_names() {
    shares_of(i, half_hour.shares, accounts) == @shares_owned(owner, period, estimate)
  } by {
    same_shares(half_hour.shares, i, accounts, owner, owners)
  }

  ledger.record(half_hour, accounts)
}

fn Pool.has_reading_in(self, periods: [Period]) -> Bool {
  @sites.any((_, site) => periods.any(period => site.readings.has(period)))
}

fn Pool.estimates_in(self, members: [Member], periods: [Period]) -> List<EstimatedRun> {
  proved require @has_members(members)
  proved require every i, period in periods { period.number == periods[0].number + i }
  claim are_in_order(result)
  claim every name: Text, period: Period {
    is_listed(result, name, period) == (periods.has(period) and @lacks_reading(name, period))
  }

  var runs = List<EstimatedRun>()
  for place, member in members {
    invariant every run in runs { place > 0 and run.site <= @site_names()[place - 1] }
    invariant every other: Text, period: Period {
      is_listed(runs, other, period)
        == (@site_names()[..place].has(other)
          and periods.has(period)
          and @lacks_reading(other, period))
    }

    spec earlier_sites = runs
    Member { name, site, .. } = member
    for done, period in periods {
      invariant every run in runs {
        run.site < name or (run.site == name and run.last.number < periods[0].number + done)
      }

      invariant every other: Text, earlier: Period {
        is_listed(runs, other, earlier)
          == (is_listed(earlier_sites, other, earlier)
            or (other == name and periods[..done].has(earlier) and @lacks_reading(name, earlier)))
      }

      if site.readings.has(period) { continue }
      promised = site.promises.get(period) else continue
      add_estimate(edit runs, name, site.owner, period, member.estimate(period, promised).metered)
    }
  }

  runs
}

fn Pool.site_statements(self, periods: [Period]) -> List<SiteStatement> {
  claim @has_sites(result, periods)

  @sites.keys().sorted().map(name => {
    site = @sites.get(name) else panic("that's one of its keys")
    promised = periods.filter(period => site.promises.has(period))
    SiteStatement { site: name, owner: site.owner, promised }
  })
}

// Lists every owner who has a contract, in order of name. A month is never paid on estimates alone.
pub fn Pool.statement(self, month: time.YearMonth, estimate: Bool = false) -> Statement
    fails Problem {
  spec periods = periods_in(month)

  claim fails
    == (periods.any(period => @is_refused(period, estimate)) or (estimate and @is_unread(month)))
  claim if succeeds { result.is_balanced() and result.is_itemized() }

  // The totals are those of the month's half hours.
  claim if succeeds {
    is_rounded_down(result.sales.units, periods.sum(period => @sales_in(period, estimate)))
      and is_rounded_down(
        result.penalty.units,
        periods.sum(period => @penalty_in(period, estimate)),
      )
      and result.net_settlement == result.sales - result.penalty
      and result.half_hours == periods.count(period => @sites_in(period, estimate).size > 0)
  }

  // Each owner's line comes from their own contract and their own sites, and nobody else's.
  claim if succeeds { result.owners.map(line => line.owner) == @owner_names() }
  claim if succeeds {
    every line in result.owners {
      @contracts.get(line.owner) is some(contract)
        and line.is_for(
          contract,
          periods.flat_map(period => @shares_owned(line.owner, period, estimate)),
        )
    }
  }

  // Nobody pays more in penalties than their cap.
  claim if succeeds {
    every line in result.owners {
      if @contracts.get(line.owner)?.penalty_cap is some(cap) {
        line.earnings.payment >= line.earnings.sales - line.earnings.fee - cap
      }
    }
  }

  // The list has each of the month's estimates once, and nothing else.
  claim if succeeds {
    are_in_order(result.estimates) and every name: Text, period: Period {
      is_listed(result.estimates, name, period)
        == (periods.has(period) and @lacks_reading(name, period))
    }
  }

  // It carries the sites and contracts that it was settled on.
  claim if succeeds {
    @has_sites(result.sites, periods) and result.contracts == @sorted_contracts()
  }

  if estimate and not @has_reading_in(periods_in(month)) { fail Problem.no_readings(month) }

  members = @members()
  contracts = @sorted_contracts()
  var ledger = Ledger.new(contracts)
  for done, period in periods_in(month) {
    invariant every earlier in periods[..done] { not @is_refused(earlier, estimate) }
    invariant ledger.sales.units == periods[..done].sum(earlier => @sales_in(earlier, estimate))
    invariant ledger.penalty.units == periods[..done].sum(earlier => @penalty_in(earlier, estimate))
    invariant ledger.half_hours
      == periods[..done].count(earlier => @sites_in(earlier, estimate).size > 0)
    invariant ledger.accounts.size == contracts.size
    invariant every i, account in ledger.accounts {
      account.has_added(
        Account { contract: contracts[i] },
        periods[..done].flat_map(earlier => @shares_owned(@owner_names()[i], earlier, estimate)),
      )
    }

    prove every owner in @owner_names() {
      periods[..done + 1].flat_map(earlier => @shares_owned(owner, earlier, estimate))
        == periods[..done].flat_map(earlier => @shares_owned(owner, earlier, estimate))
          + @shares_owned(owner, period, estimate)
    }

    @record(edit ledger, members, period, estimate)
  }

  estimates = if estimate { @estimates_in(members, periods_in(month)) } else { [] }
  whole_statement(ledger, estimates, @site_statements(periods_in(month)))
}
