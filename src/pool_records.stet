// Adds records to a pool, and refuses those that don't fit the ones it has.
part of pool

pub fn Pool.new() -> Pool {
  claim result.contracts.is_empty() and result.sites.is_empty() and result.prices.is_empty()

  Pool { contracts: Map(), sites: Map(), prices: Map() }
}

pub fn Pool.add_contract(edit self, take contract: Contract) fails Problem {
  claim fails == (old @contracts).has(contract.owner)
  claim if fails { identical(self, old self) }
  claim if succeeds {
    has_gained(@contracts, old @contracts, contract.owner, contract)
  }

  claim identical(@sites, old @sites) and identical(@prices, old @prices)

  if @contracts.has(contract.owner) { fail Problem.repeated_owner(contract.owner) }
  @contracts[contract.owner] = contract
}

pub fn Pool.add_site(edit self, name: Str, owner: Str) fails Problem {
  claim succeeds == (@contracts.has(owner) and not (old @sites).has(name))
  claim if fails { identical(self, old self) }
  claim if succeeds {
    @sites.get(name) is some(site)
      and site.owner == owner
      and site.promises.is_empty()
      and site.readings.is_empty()
      and site.shutdowns.is_empty()
  }

  claim @is_same_but_for(name, old self)

  if not @contracts.has(owner) { fail Problem.unknown_owner(owner) }
  if @sites.has(name) { fail Problem.repeated_site(name) }
  @sites[name] = Site { owner }
}

pub fn Pool.add_prices(edit self, period: Period, prices: Prices) fails Problem {
  claim fails == (old @prices).has(period)
  claim if fails { identical(self, old self) }
  claim if succeeds { has_gained(@prices, old @prices, period, prices) }
  claim identical(@contracts, old @contracts) and identical(@sites, old @sites)

  if @prices.has(period) { fail Problem.repeated_prices(period) }
  @prices[period] = prices
}

pub fn Pool.add_promise(edit self, name: Str, period: Period, promised: Kwh) fails Problem {
  claim succeeds == ((old @sites).get(name) is some(was) and not was.promises.has(period))
  claim if fails { identical(self, old self) }
  claim if succeeds {
    (old @sites).get(name) is some(was)
      and @sites.get(name) is some(now)
      and has_gained(now.promises, was.promises, period, promised)
      and identical(now, Site { ..was, promises: now.promises })
  }

  claim @is_same_but_for(name, old self)

  edit site = @sites.get(name) else fail Problem.unknown_site(name)
  if site.promises.has(period) { fail Problem.repeated_promise(name, period) }
  site.promises[period] = promised
}

pub fn Pool.add_reading(edit self, name: Str, period: Period, reading: Reading) fails Problem {
  claim succeeds == ((old @sites).get(name) is some(was) and not was.readings.has(period))
  claim if fails { identical(self, old self) }
  claim if succeeds {
    (old @sites).get(name) is some(was)
      and @sites.get(name) is some(now)
      and has_gained(now.readings, was.readings, period, reading)
      and identical(now, Site { ..was, readings: now.readings })
  }

  claim @is_same_but_for(name, old self)

  edit site = @sites.get(name) else fail Problem.unknown_site(name)
  if site.readings.has(period) { fail Problem.repeated_reading(name, period) }
  site.readings[period] = reading
}

// Fails unless the site has a promise for the period, and no reading yet.
internal fn Pool.check_unread(self, name: Str, period: Period) fails Problem {
  claim succeeds == @lacks_reading(name, period)

  site = @sites.get(name) else fail Problem.unknown_site(name)
  if site.readings.has(period) { fail Problem.repeated_reading(name, period) }
  if not site.promises.has(period) { fail Problem.missing_promise(name, period) }
}

pub fn Pool.add_shutdown(edit self, name: Str, shutdown: Shutdown) fails Problem {
  claim succeeds == ((old @sites).has(name) and shutdown.from < shutdown.until)
  claim if fails { identical(self, old self) }
  claim if succeeds {
    (old @sites).get(name) is some(was)
      and @sites.get(name) is some(now)
      and now.shutdowns == was.shutdowns + [shutdown]
      and identical(now, Site { ..was, shutdowns: now.shutdowns })
  }

  claim @is_same_but_for(name, old self)

  edit site = @sites.get(name) else fail Problem.unknown_site(name)
  if shutdown.until <= shutdown.from { fail Problem.empty_shutdown(name) }
  site.shutdowns.push(shutdown)
}
