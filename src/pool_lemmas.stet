// Lemmas that the pool's proofs use. Callers rely on none of them.
part of pool

proof fn blameless_shares(pool: Pool, owner: Text, period: Period, estimate: Bool) {
  require pool.is_blameless(owner, period, estimate)
  claim every share in pool.shares_owned(owner, period, estimate) {
    share.penalty == 0 and share.role is not :caused
  }

  if pool.half_hour(period, estimate) is some(settled) {
    spec owners = pool.sites_in(period, estimate).map(name => pool.owner_of(name))
    prove every i, share in settled.shares {
      if owners.get(i) == owner { share.penalty == 0 and share.role is not :caused }
    }

    only_own_shares(owner, settled.shares, owners)
  }
}

proof fn only_own_shares(owner: Text, shares: [Share], owners: [Text]) {
  claim every share in shares_of(owner, shares, owners) {
    any i, own in shares { own == share and owners.get(i) == owner }
  }
}

proof fn outputs_match_sites(pool: Pool, period: Period, estimate: Bool, names: [Text]) {
  spec present = names.filter(name => pool.output_of(name, period, estimate) is not none)
  spec outputs = names.filter_map(name => pool.output_of(name, period, estimate))
  claim present.size == outputs.size
    and every i, name in present { pool.output_of(name, period, estimate) == outputs[i] }
}

proof fn same_shares(
  shares: [Share],
  account: Size,
  accounts: [Size],
  owner: Text,
  owners: [Text],
) {
  require every i in 0..shares.size { (accounts.get(i) == account) == (owners.get(i) == owner) }
  claim shares_of(account, shares, accounts) == shares_of(owner, shares, owners)
}
