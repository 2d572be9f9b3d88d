// Settles each half hour of a month, and gives its statement.
part of pool

// Settles a half hour, and adds it to the ledger, unless no site took part.
fn Pool.record(self, edit ledger: Ledger, members: [Member], period: Period, estimate: Bool) {
  proved require @has_members(members) and ledger.accounts.size == @owner_names().size
  proved require every member in members { @owner_names().get(member.account) == member.site.owner }
  claim fails == @is_refused(period, estimate)
  claim ledger.accounts.size == old ledger.accounts.size
  claim if succeeds {
    ledger.sales.units == old ledger.sales.units + @sales_in(period, estimate)
      and ledger.penalty.units == old ledger.penalty.units + @penalty_in(period, estimate)
      and ledger.half_hours
        == old ledger.half_hours + if @sites_in(period, estimate).size > 0 { 1 } else { 0 }
  }

  claim if succeeds {
    every i, account in ledger.accounts {
      account.has_added(
        (old ledger.accounts)[i],
        @shares_owned(@owner_names()[i], period, estimate),
      )
    }
  }

  Turnout { places, outputs } = @turnout(members, period, estimate)
  if outputs.is_empty() { return }
  half_hour = @settle(period, outputs)
  accounts = places.map(place => members[place].account)
  prove @half_hour(period, estimate) == half_hour
  prove is_rising(@owner_names())
  spec owners = @sites_in(period, estimate).map(name => @owner_of(name))
  prove every j, account in accounts { @owner_names().get(account) == owners[j] }
  prove every i, owner in @owner_names() {
    shares_of(i, half_hour.shares, accounts) == @shares_owned(owner, period, estimate)
  } by {
    same_shares(half_hour.shares, i, accounts, owner, owners)
  }

  ledger.record(half_hour, accounts)
}

fn Pool.has_reading_in(self, periods: [Period]) -> Bool {
  @sites.any((_, site) => periods.any(period => site.readings.has(period)))
}

fn Pool.site_statements(self, periods: [Period]) -> List<SiteStatement> {
  claim @has_sites(result, periods)

  @sites.keys().sorted().map(name => {
    site = @sites.get(name) else panic("that's one of its keys")
    promised = periods.filter(period => site.promises.has(period))
    SiteStatement { site: name, owner: site.owner, promised }
  })
}

// Lists every owner who has a contract, in order of name. A month is never paid on estimates alone.
pub fn Pool.statement(self, month: time.YearMonth, estimate: Bool = false) -> Statement
    fails Problem {
  spec periods = periods_in(month)

  claim fails
    == (periods.any(period => @is_refused(period, estimate)) or (estimate and @is_unread(month)))
  claim if succeeds { result.is_balanced() and result.is_itemized() }

  // The totals are those of the month's half hours.
  claim if succeeds {
    is_rounded_down(result.sales.units, periods.sum(period => @sales_in(period, estimate)))
      and is_rounded_down(
        result.penalty.units,
        periods.sum(period => @penalty_in(period, estimate)),
      )
      and result.net_settlement == result.sales - result.penalty
      and result.half_hours == periods.count(period => @sites_in(period, estimate).size > 0)
  }

  // Each owner's line comes from their own contract and their own sites, and nobody else's.
  claim if succeeds { result.owners.map(line => line.owner) == @owner_names() }
  claim if succeeds {
    every line in result.owners {
      @contracts.get(line.owner) is some(contract)
        and line.is_for(
          contract,
          periods.flat_map(period => @shares_owned(line.owner, period, estimate)),
        )
    }
  }

  // Nobody pays more in penalties than their cap.
  claim if succeeds {
    every line in result.owners {
      if @contracts.get(line.owner)?.penalty_cap is some(cap) {
        line.earnings.payment >= line.earnings.sales - line.earnings.fee - cap
      }
    }
  }

  // The list has each of the month's estimates once, and nothing else.
  claim if succeeds {
    are_in_order(result.estimates) and every name: Text, period: Period {
      is_listed(result.estimates, name, period)
        == (periods.has(period) and @lacks_reading(name, period))
    }
  }

  // It carries the sites and contracts that it was settled on.
  claim if succeeds {
    @has_sites(result.sites, periods) and result.contracts == @sorted_contracts()
  }

  if estimate and not @has_reading_in(periods_in(month)) { fail Problem.no_readings(month) }

  members = @members()
  contracts = @sorted_contracts()
  var ledger = Ledger.new(contracts)
  for done, period in periods_in(month) {
    invariant every earlier in periods[..done] { not @is_refused(earlier, estimate) }
    invariant ledger.sales.units == periods[..done].sum(earlier => @sales_in(earlier, estimate))
    invariant ledger.penalty.units == periods[..done].sum(earlier => @penalty_in(earlier, estimate))
    invariant ledger.half_hours
      == periods[..done].count(earlier => @sites_in(earlier, estimate).size > 0)
    invariant ledger.accounts.size == contracts.size
    invariant every i, account in ledger.accounts {
      account.has_added(
        Account { contract: contracts[i] },
        periods[..done].flat_map(earlier => @shares_owned(@owner_names()[i], earlier, estimate)),
      )
    }

    prove every owner in @owner_names() {
      periods[..done + 1].flat_map(earlier => @shares_owned(owner, earlier, estimate))
        == periods[..done].flat_map(earlier => @shares_owned(owner, earlier, estimate))
          + @shares_owned(owner, period, estimate)
    }

    @record(edit ledger, members, period, estimate)
  }

  estimates = if estimate { @estimates_in(members, periods_in(month)) } else { [] }
  whole_statement(ledger, estimates, @site_statements(periods_in(month)))
}
