// The terms that the pool's claims use: first for its records, then for a half hour, and then for a
// month. They repeat the code on purpose, so that one slip can't change both. None of this runs.
part of pool

// Whether `after` is `before` with a new entry, and no other change.
spec fn has_gained<K: Key + Copy, V: Copy>(
  after: Map<K, V>,
  before: Map<K, V>,
  key: K,
  value: V,
) -> Bool {
  after.get(key) is some(added) and identical(added, value) and every other: K {
    other == key or identical(after.get(other), before.get(other))
  }
}

// Whether this pool is `before`, apart from the site with this name.
spec fn Pool.is_same_but_for(self, name: Str, before: Pool) -> Bool {
  identical(@contracts, before.contracts)
    and identical(@prices, before.prices)
    and every other: Text {
      other == name or identical(@sites.get(other), before.sites.get(other))
    }
}

spec fn Pool.site_names(self) -> [Text] { @sites.keys().sorted() }

spec fn Pool.owner_names(self) -> [Text] { @contracts.keys().sorted() }

// Whether the names are in order, with none repeated.
spec fn is_rising(names: [Text]) -> Bool {
  every j in 0..names.size {
    every i in 0..j { names[i] < names[j] }
  }
}

spec fn Pool.owner_of(self, name: Text) -> Text { @sites.get(name)?.owner else "" }

// These are none if there's no such site or owner.
internal spec fn Pool.listed_owner(self, name: Text) -> Text? { @sites.get(name)?.owner }
internal spec fn Pool.contract_of(self, owner: Text) -> Contract? { @contracts.get(owner) }

internal spec fn Pool.has_promise(self, name: Str, period: Period) -> Bool {
  @sites.get(name) is some(site) and site.promises.has(period)
}

spec fn Pool.lacks_reading(self, name: Str, period: Period) -> Bool {
  @sites.get(name) is some(site) and site.promises.has(period) and not site.readings.has(period)
}

// Whether these are the pool's sites, in order of name.
spec fn Pool.has_members(self, members: [Member]) -> Bool {
  members.size == @site_names().size and every i, member in members {
    member.name == @site_names()[i]
      and @sites.get(member.name) is some(site)
      and identical(member.site, site)
      and @contracts.get(site.owner)?.estimate_percent == member.estimate_percent
  }
}

// A site's own promise and reading, or else its estimate at its own owner's percentage, under the
// lowest of its own orders.
spec fn Pool.output_of(self, name: Text, period: Period, estimate: Bool) -> Output? {
  site = try @sites.get(name)
  promised = try site.promises.get(period)
  limit = site.limit_in(period)
  if site.readings.get(period) is some(reading) {
    return Output { promised, metered: reading.metered, battery: reading.battery, limit }
  }

  percent = (try @contracts.get(site.owner)).estimate_percent
  if estimate { Output.estimate(promised, limit, percent) } else { none }
}

// The sites that took part in a half hour, in order of name.
spec fn Pool.sites_in(self, period: Period, estimate: Bool) -> [Text] {
  @site_names().filter(name => @output_of(name, period, estimate) is not none)
}

spec fn Pool.outputs_in(self, period: Period, estimate: Bool) -> [Output] {
  @site_names().filter_map(name => @output_of(name, period, estimate))
}

// Whether the site has a reading and no promise, or a promise and no reading or estimate.
spec fn Site.has_gap(self, period: Period, estimate: Bool) -> Bool {
  if @readings.has(period) {
    not @promises.has(period)
  } else {
    @promises.has(period) and not estimate
  }
}

spec fn Pool.has_gap(self, period: Period, estimate: Bool) -> Bool {
  any _, site in @sites { site.has_gap(period, estimate) }
}

// Whether a half hour lacks a record that it needs, or is too large.
spec fn Pool.is_refused(self, period: Period, estimate: Bool) -> Bool {
  if @has_gap(period, estimate) { return true }
  if @outputs_in(period, estimate).size == 0 { return false }
  prices = @prices.get(period) else return true
  is_too_large(@outputs_in(period, estimate), prices)
}

// A half hour's settlement, or none if no site took part or it can't be settled.
spec fn Pool.half_hour(self, period: Period, estimate: Bool) -> HalfHour? {
  if @outputs_in(period, estimate).size == 0 { return none }
  prices = try @prices.get(period)
  if settle(@outputs_in(period, estimate), prices) returns settled { settled } else { none }
}

spec fn Pool.sales_in(self, period: Period, estimate: Bool) -> Int {
  @half_hour(period, estimate)?.sales.units else 0
}

spec fn Pool.penalty_in(self, period: Period, estimate: Bool) -> Int {
  @half_hour(period, estimate)?.penalty.units else 0
}

// The shares of one owner's sites in a half hour.
spec fn Pool.shares_owned(self, owner: Text, period: Period, estimate: Bool) -> [Share] {
  settled = @half_hour(period, estimate) else return []
  shares_of(owner, settled.shares, @sites_in(period, estimate).map(name => @owner_of(name)))
}

// Whether no site has a real reading in the month.
spec fn Pool.is_unread(self, month: time.YearMonth) -> Bool {
  every _, site in @sites {
    every period in periods_in(month) { not site.readings.has(period) }
  }
}

// Whether the lines are the pool's sites, in order of name, each with its own owner and promises.
spec fn Pool.has_sites(self, lines: [SiteStatement], periods: [Period]) -> Bool {
  lines.size == @site_names().size and every i, line in lines {
    line.site == @site_names()[i]
      and @sites.get(line.site) is some(site)
      and line.owner == site.owner
      and line.promised == periods.filter(period => site.promises.has(period))
  }
}
