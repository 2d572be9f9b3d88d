// Lemmas that the proofs about a pool use. Callers rely on none of them.
part of pool

proof fn blameless_shares(pool: Pool, owner: Text, period: Period, estimate: Bool) {
  require pool.is_blameless(owner, period, estimate)
  claim every share in pool.shares_owned(owner, period, estimate) {
    share.penalty == 0 and share.role is not :caused
  }

  if pool.half_hour(period, estimate) is some(settled) {
    spec owners = pool.sites_in(period, estimate).map(name => pool.owner_of(name))
    prove every i, share in settled.shares {
      if owners.get(i) == owner { share.penalty == 0 and share.role is not :caused }
    }

    only_own_shares(owner, settled.shares, owners)
  }
}

proof fn only_own_shares(owner: Text, shares: [Share], owners: [Text]) {
  claim every share in shares_of(owner, shares, owners) {
    any i, own in shares { own == share and owners.get(i) == owner }
  }
}

proof fn outputs_match_sites(pool: Pool, period: Period, estimate: Bool, names: [Text]) {
  spec present = names.filter(name => pool.output_of(name, period, estimate) is not none)
  spec outputs = names.filter_map(name => pool.output_of(name, period, estimate))
  claim present.size == outputs.size
    and every i, name in present { pool.output_of(name, period, estimate) == outputs[i] }
}

proof fn same_shares(
  shares: [Share],
  account: Size,
  accounts: [Size],
  owner: Text,
  owners: [Text],
) {
  require every i in 0..shares.size { (accounts.get(i) == account) == (owners.get(i) == owner) }
  claim shares_of(account, shares, accounts) == shares_of(owner, shares, owners)
}

proof fn absences_are_counted(
  pool: Pool,
  name: Text,
  site: Site,
  estimate: Bool,
  periods: [Period],
) {
  require pool.sites.get(name) is some(own) and identical(own, site)
  require every period in periods { not pool.has_gap(period, estimate) }
  claim periods.count(period => pool.sites_in(period, estimate).size > 0)
      - periods.filter(period => site.promises.has(period)).size
    == periods.count(period => {
      pool.sites_in(period, estimate).size > 0 and not pool.has_promise(name, period)
    })

  if periods.last() is some(last) {
    absences_are_counted(pool, name, site, estimate, periods[..periods.size - 1])
    prove pool.site_names().has(name)
    prove if site.promises.has(last) { pool.output_of(name, last, estimate) is not none }
  }
}

internal proof fn each_site_has_one_line(
  pool: Pool,
  statement: Statement,
  periods: [Period],
  name: Text,
) {
  require pool.has_sites(statement.sites, periods)
  claim statement.sites.all_distinct(line => line.site)
  claim pool.sites.has(name) == statement.sites.any(line => line.site == name)
  claim every period in periods {
    pool.has_promise(name, period)
      == statement.sites.any(line => line.site == name and line.promised.has(period))
  }
}

internal proof fn each_contract_is_listed_once(pool: Pool, statement: Statement, name: Text) {
  require pool.sorted_contracts() returns _ and statement.contracts == pool.sorted_contracts()
  claim statement.contracts.all_distinct(own => own.owner)
  claim if pool.contract_of(name) is some(terms) { statement.contracts.has(terms) }
}
