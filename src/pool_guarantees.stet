// The harm that a pool's breakdowns and statements are proved never to do. None of this runs.
part of pool

// What an owner would check of a share, straight from the site's records. It doesn't use
// `output_of`, so that one slip can't change both. Whatever an estimate's size, its site is judged
// as if it had sent all that it promised and was allowed to.
spec fn Site.is_fairly_judged(self, period: Period, share: Share) -> Bool {
  promised = @promises.get(period) else return false
  metered = @readings.get(period)?.metered else min(promised, @limit_in(period) else promised)
  battery = @readings.get(period)?.battery else 0
  share.error.units == metered.units - promised.units + share.excused.units
    and (share.saved == 0 or battery != 0)
    and (share.excused == 0 or any order in @shutdowns {
      order.from <= period < order.until
        and (order.limit == 0 or share.excused.units == promised.units - order.limit.units)
    })
    and every order in @shutdowns {
      if order.from <= period < order.until {
        share.excused.units >= promised.units - order.limit.units
          and if order.limit == 0 and metered <= min(promised, 0) { share.penalty == 0 }
      }
    }
}

// A breakdown has each site that has a reading, or a promise to estimate one from, and has it once.
pub proof fn no_site_is_lost_or_repeated(
  pool: Pool,
  period: Period,
  estimate: Bool,
  breakdown: Breakdown,
) {
  require pool.breakdown(period, estimate) returns some(found) and found == breakdown
  claim every name, site in pool.sites {
    breakdown.sites.has(name)
      == (site.readings.has(period) or (estimate and site.promises.has(period)))
  }

  claim is_rising(breakdown.sites)

  prove is_rising(pool.site_names())
  prove every name, _ in pool.sites { pool.site_names().has(name) }
}

// A site is judged by its own records, and protected by its own orders and no others.
pub proof fn a_site_is_fairly_judged(
  pool: Pool,
  period: Period,
  estimate: Bool,
  breakdown: Breakdown,
  i: Size,
) {
  require pool.breakdown(period, estimate) returns some(found) and found == breakdown
  require i < breakdown.sites.size
  claim pool.sites.get(breakdown.sites[i]) is some(site)
    and site.is_fairly_judged(period, breakdown.half_hour.shares[i])

  outputs_match_sites(pool, period, estimate, pool.site_names())
  prove pool.output_of(breakdown.sites[i], period, estimate) == breakdown.outputs[i]
}

// A real reading is settled as it is. Only a missing one is estimated, and only on request. The
// estimate is the most that its owner's percentage and its orders allow, and has no part in the
// miss.
pub proof fn only_a_missing_reading_is_estimated(
  pool: Pool,
  period: Period,
  estimate: Bool,
  breakdown: Breakdown,
  i: Size,
) {
  require pool.breakdown(period, estimate) returns some(found) and found == breakdown
  require i < breakdown.sites.size

  spec output = breakdown.outputs[i]
  spec share = breakdown.half_hour.shares[i]

  claim pool.sites.get(breakdown.sites[i]) is some(site) and match site.readings.get(period) {
    some(reading) => output.metered == reading.metered
      and output.battery == reading.battery
      and share.role is not :estimated
    none => estimate
      and pool.contracts.get(site.owner) is some(terms)
      and site.is_most_allowed(period, terms.estimate_percent, output.metered)
      and output.battery == 0
      and share.role is :estimated
      and share.error == 0
      and share.penalty == 0
      and share.saved == 0
  }

  // Whatever the percentage, a real reading is paid in full, and an estimate never turns a promise
  // to send energy into drawing it, or understates a promise to draw it.
  claim pool.sites.get(breakdown.sites[i]) is some(site) and match site.readings.get(period) {
    some(reading) => pool.prices.get(period) is some(prices)
      and share.sales.units == reading.metered.units * prices.energy.units
    none =>
      site.promises.get(period) is some(promised) and min(promised, 0) <= output.metered <= promised
  }

  outputs_match_sites(pool, period, estimate, pool.site_names())
  prove pool.output_of(breakdown.sites[i], period, estimate) == breakdown.outputs[i]
}

// Whether `kwh` is the least of the limits that are in force and `percent` of the site's promise,
// rounded down. A promise of zero or less counts in full.
spec fn Site.is_most_allowed(self, period: Period, percent: Percent, kwh: Kwh) -> Bool {
  promised = @promises.get(period) else return false
  wh = if promised > 0 { promised.units * percent.units / 10_000 } else { promised.units }
  kwh.units <= wh
    and every order in @shutdowns {
      if order.from <= period < order.until { kwh <= order.limit }
    }
    and (kwh.units == wh
      or any order in @shutdowns { order.from <= period < order.until and kwh == order.limit })
}

// Whether none of the owner's sites caused a half hour's miss.
spec fn Pool.is_blameless(self, owner: Text, period: Period, estimate: Bool) -> Bool {
  settled = @half_hour(period, estimate) else return true
  every i, name in @sites_in(period, estimate) {
    if @sites.get(name)?.owner == owner { settled.shares.get(i)?.role is not some(:caused) }
  }
}

// Whatever anyone else's sites did, an owner pays no penalty in a month when their own caused no
// miss.
pub proof fn nobody_pays_for_another(
  pool: Pool,
  month: time.YearMonth,
  estimate: Bool,
  line: OwnerStatement,
) {
  require pool.statement(month, estimate) returns statement and statement.owners.has(line)
  require every period in periods_in(month) { pool.is_blameless(line.owner, period, estimate) }
  claim line.earnings.penalty == 0 and line.misses_caused == 0

  prove every period in periods_in(month) {
    pool.shares_owned(line.owner, period, estimate)
      .all(share => share.penalty == 0 and share.role is not :caused)
  } by {
    blameless_shares(pool, line.owner, period, estimate)
  }

  spec shares =
    periods_in(month).flat_map(period => pool.shares_owned(line.owner, period, estimate))
  prove every share in shares { share.penalty == 0 and share.role is not :caused }
  prove shares.sum(share => share.penalty.units) == 0
}

// A site's count is of just the half hours that were settled and had no promise from it.
pub proof fn no_absence_is_hidden(
  pool: Pool,
  month: time.YearMonth,
  estimate: Bool,
  statement: Statement,
  line: SiteStatement,
) {
  require pool.statement(month, estimate) returns found and found == statement
  require statement.sites.has(line)
  claim statement.half_hours_without(line) == periods_in(month).count(period => {
    pool.sites_in(period, estimate).size > 0 and not pool.has_promise(line.site, period)
  })

  if pool.sites.get(line.site) is some(site) {
    absences_are_counted(pool, line.site, site, estimate, periods_in(month))
  }
}
