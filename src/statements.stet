// A month's statement: what each party gets, and the records that it was settled on.
import ./contract { Contract }
import ./estimates { EstimatedRun }
import ./ledger { Ledger, OwnerStatement }
import ./period { Period }
import ./units { Yen, is_rounded_down, round_down }

pub data AggregatorStatement { fees: Yen, battery_rewards: Yen, absorbed: Yen, share: Yen }

// `promised` has the month's half hours in which the site had a promise, in order.
pub data SiteStatement { site: Text, owner: Text, promised: List<Period> }

// The library only makes these whole, in `whole_statement`. The defaults are for other programs,
// which may build one of their own.
pub data Statement {
  half_hours: Int,
  sales: Yen,
  penalty: Yen,
  net_settlement: Yen,
  owners: List<OwnerStatement>,
  aggregator: AggregatorStatement,
  estimates: List<EstimatedRun> = [],  // In order of site, and then of time.
  sites: List<SiteStatement> = [],     // In order of name, with those that took no part.
  contracts: List<Contract> = [],      // Those that it was settled under, in order of owner.
}

// How many of the half hours that were settled had no promise from one of this statement's sites.
pub fn Statement.half_hours_without(self, line: SiteStatement) -> Int {
  @half_hours - line.promised.size
}

pub spec fn Statement.is_balanced(self) -> Bool {
  @owners.sum(owner => owner.earnings.payment) + @aggregator.share == @net_settlement
}

// Whether each total is the sum of the owners' lines. So between them, the owners are charged the
// grid's penalty and no more, and the aggregator's share isn't just whatever makes it balance.
pub spec fn Statement.is_itemized(self) -> Bool {
  AggregatorStatement { fees, battery_rewards, absorbed, share } = @aggregator
  @sales == @owners.sum(owner => owner.earnings.sales)
    and @penalty == @owners.sum(owner => owner.earnings.penalty)
    and fees == @owners.sum(owner => owner.earnings.fee)
    and battery_rewards == @owners.sum(owner => owner.earnings.battery_reward)
    and absorbed == @owners.sum(owner => owner.earnings.absorbed)
    and share == fees - battery_rewards - absorbed
}

// `ledger` holds the month's half hours, which were settled on these estimates and sites.
pub fn whole_statement(
  ledger: Ledger,
  take estimates: List<EstimatedRun>,
  take sites: List<SiteStatement>,
) -> Statement {
  claim result.is_balanced() and result.is_itemized() and result.half_hours == ledger.half_hours
  claim is_rounded_down(result.sales.units, ledger.sales.units)
    and is_rounded_down(result.penalty.units, ledger.penalty.units)
    and result.net_settlement == result.sales - result.penalty

  claim ledger.owner_statements() returns _ and result.owners == ledger.owner_statements()
  claim result.estimates == estimates and result.sites == sites
  claim result.contracts == ledger.accounts.map(account => account.contract)

  owners = ledger.owner_statements()
  aggregator = aggregator_statement(owners)
  (sales, penalty) = (round_down(ledger.sales), round_down(ledger.penalty))
  Statement {
    half_hours: ledger.half_hours,
    sales,
    penalty,
    net_settlement: sales - penalty,
    owners,
    aggregator,
    estimates,
    sites,
    contracts: ledger.accounts.map(account => account.contract),
  }
}

fn aggregator_statement(owners: [OwnerStatement]) -> AggregatorStatement {
  fees = owners.sum(owner => owner.earnings.fee)
  battery_rewards = owners.sum(owner => owner.earnings.battery_reward)
  absorbed = owners.sum(owner => owner.earnings.absorbed)
  AggregatorStatement { fees, battery_rewards, absorbed, share: fees - battery_rewards - absorbed }
}
