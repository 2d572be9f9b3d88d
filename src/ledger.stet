// Adds up a month's half hours for each owner, exactly, and closes their accounts in whole yen.
import ./contract { Contract, Earnings }
import ./half_hour { HalfHour, Share }
import ./shares { is_within_a_yen, round_together }
import ./units { ExactYen, Kwh, is_rounded_down }

type NonNegativeYen = ExactYen where it >= 0

// The totals for all of one owner's sites.
pub data Account {
  contract: Contract,
  sales: ExactYen = 0,
  penalty: NonNegativeYen = 0,
  saved: NonNegativeYen = 0,
  excused: Kwh = 0,
  misses_caused: Int = 0,  // Each site counts once for each half hour.
  misses_softened: Int = 0,
}

pub type Ledger {
  pub readonly accounts: List<Account>,
  pub readonly half_hours: Int = 0,
  pub readonly sales: ExactYen = 0,
  pub readonly penalty: ExactYen = 0,
}
  // All that the grid pays or charges is on some owner's account.
  claim @accounts.sum(account => account.sales) == @sales
  claim @accounts.sum(account => account.penalty) == @penalty

pub data OwnerStatement {
  owner: Text,
  earnings: Earnings,
  excused: Kwh,
  misses_caused: Int,
  misses_softened: Int,
}

pub fn Ledger.new(contracts: [Contract]) -> Ledger {
  claim result.half_hours == 0 and result.sales == 0 and result.penalty == 0
  claim result.accounts.size == contracts.size
  claim every i, account in result.accounts { account == Account { contract: contracts[i] } }

  Ledger { accounts: contracts.map(contract => Account { contract }) }
}

fn Account.add(edit self, share: Share) {
  @sales += share.sales
  @penalty += share.penalty
  @saved += share.saved
  @excused += share.excused
  if share.role is :caused { @misses_caused += 1 }
  if share.role is :softened { @misses_softened += 1 }
}

// Whether this is the account `before`, with `shares` added to it and nothing else changed.
pub spec fn Account.has_added(self, before: Account, shares: [Share]) -> Bool {
  @contract == before.contract
    and @sales.units == before.sales.units + shares.sum(share => share.sales.units)
    and @penalty.units == before.penalty.units + shares.sum(share => share.penalty.units)
    and @saved.units == before.saved.units + shares.sum(share => share.saved.units)
    and @excused.units == before.excused.units + shares.sum(share => share.excused.units)
    and @misses_caused == before.misses_caused + shares.count(share => share.role is :caused)
    and @misses_softened == before.misses_softened + shares.count(share => share.role is :softened)
}

// The shares that have `owner` at the same place in `owners`.
pub spec fn shares_of<Owner: Exact + Equal>(
  owner: Owner,
  shares: [Share],
  owners: [Owner],
) -> [Share] {
  last = shares.last() else return []
  earlier = shares_of(owner, shares[..shares.size - 1], owners)
  if owners.get(shares.size - 1) == owner { earlier + [last] } else { earlier }
}

// `owners` has the index of the account that each of the half hour's shares belongs to.
pub fn Ledger.record(edit self, half_hour: HalfHour, owners: [Size]) {
  require owners.size == half_hour.shares.size
  claim @sales == old @sales + half_hour.sales and @penalty == old @penalty + half_hour.penalty
  claim @half_hours == old @half_hours + 1

  // An owner is paid, charged and credited for their own sites, and nobody else's.
  claim @accounts.size == old @accounts.size
  claim every owner, account in @accounts {
    account.has_added((old @accounts)[owner], shares_of(owner, half_hour.shares, owners))
  }

  for i, share in half_hour.shares {
    invariant @accounts.size == old @accounts.size
    invariant every owner, account in @accounts {
      account.has_added((old @accounts)[owner], shares_of(owner, half_hour.shares[..i], owners))
    }

    invariant @accounts.sum(account => account.sales)
      == @sales + half_hour.shares[..i].sum(done => done.sales)
    invariant @accounts.sum(account => account.penalty)
      == @penalty + half_hour.shares[..i].sum(done => done.penalty)

    @accounts[owners[i]].add(share)
  }

  @half_hours += 1
  @sales += half_hour.sales
  @penalty += half_hour.penalty
}

// Whether this is the statement for an owner who has `contract`, and whose sites had `shares`.
pub spec fn OwnerStatement.is_for(self, contract: Contract, shares: [Share]) -> Bool {
  @owner == contract.owner
    and is_within_a_yen(@earnings.sales.units, shares.sum(share => share.sales.units))
    and is_within_a_yen(@earnings.penalty.units, shares.sum(share => share.penalty.units))
    and contract.is_honored(@earnings, shares.sum(share => share.saved.units))
    and @excused.units == shares.sum(share => share.excused.units)
    and @misses_caused == shares.count(share => share.role is :caused)
    and @misses_softened == shares.count(share => share.role is :softened)
}

// Closes each account in whole yen, and lists them in the same order.
pub fn Ledger.owner_statements(self) -> List<OwnerStatement> {
  // Between them, the owners have the grid's sales and penalty, each rounded down.
  claim is_rounded_down(result.sum(owner => owner.earnings.sales).units, @sales.units)
    and is_rounded_down(result.sum(owner => owner.earnings.penalty).units, @penalty.units)

  // Whatever of that they aren't paid is a fee, less a reward or a penalty that was absorbed.
  claim result.sum(owner => owner.earnings.payment)
      + result.sum(owner => owner.earnings.fee)
      - result.sum(owner => owner.earnings.battery_reward)
      - result.sum(owner => owner.earnings.absorbed)
    == result.sum(owner => owner.earnings.sales) - result.sum(owner => owner.earnings.penalty)

  // Neither rounding nor anyone else's cap moves an owner's sales or penalty by as much as a yen.
  claim result.size == @accounts.size
  claim every i, owner in result {
    is_within_a_yen(owner.earnings.sales.units, @accounts[i].sales.units)
      and is_within_a_yen(owner.earnings.penalty.units, @accounts[i].penalty.units)
      and @accounts[i].contract.is_honored(owner.earnings, @accounts[i].saved.units)
  }

  claim every i, owner in result {
    owner.owner == @accounts[i].contract.owner
      and owner.excused == @accounts[i].excused
      and owner.misses_caused == @accounts[i].misses_caused
      and owner.misses_softened == @accounts[i].misses_softened
  }

  owner_sales = round_together(@accounts.map(account => account.sales))
  owner_penalties = round_together(@accounts.map(account => ExactYen(account.penalty)))
  var owners = List<OwnerStatement>()
  for i, account in @accounts {
    invariant owners.size == i
    invariant owners.sum(owner => owner.earnings.payment)
        + owners.sum(owner => owner.earnings.fee)
        - owners.sum(owner => owner.earnings.battery_reward)
        - owners.sum(owner => owner.earnings.absorbed)
      == owner_sales[..i].sum() - owner_penalties[..i].sum()

    owners.push(OwnerStatement {
      owner: account.contract.owner,
      earnings: account.contract.earnings(owner_sales[i], owner_penalties[i], account.saved),
      excused: account.excused,
      misses_caused: account.misses_caused,
      misses_softened: account.misses_softened,
    })
  }

  owners
}
