// Finds what each site sent in one half hour, and settles it, for a breakdown or for a month.
part of pool

// Where orders overlap, the strictest applies.
fn Site.limit_in(self, period: Period) -> Limit? {
  claim (result is none) == not @shutdowns.any(order => order.from <= period < order.until)
  claim every order in @shutdowns {
    if order.from <= period < order.until { result is some(limit) and limit <= order.limit }
  }

  // A limit that nobody ordered would excuse output that no order took.
  claim if result is some(limit) {
    @shutdowns.any(order => order.from <= period < order.until and order.limit == limit)
  }

  in_force = @shutdowns.filter(order => order.from <= period < order.until)
  in_force.min_by(order => order.limit)?.limit
}

// A site, with the index of its owner's account, and its owner's percentage for estimates.
type Member { name: Text, site: read Site, account: Size, estimate_percent: Percent }

// Stands in for a missing reading, both in the half hour and in the list of estimates.
fn Member.estimate(self, period: Period, promised: Kwh) -> Output {
  Output.estimate(promised, @site.limit_in(period), @estimate_percent)
}

// Returns none if the site took no part in the period. A gap in just one of its records is refused,
// unless it's to be estimated, since taking it for 0 would charge the owner for someone else's lost
// data.
fn Member.output_in(self, period: Period, estimate: Bool) -> Output? {
  match (@site.promises.get(period), @site.readings.get(period)) {
    (none, none) => none
    (none, some(_)) => fail Problem.missing_promise(@name, period)
    (some(promised), none) if estimate => @estimate(period, promised)
    (some(_), none) => fail Problem.missing_reading(@name, period)
    (some(promised), some(reading)) => Output {
      promised,
      metered: reading.metered,
      battery: reading.battery,
      limit: @site.limit_in(period),
    }
  }
}

// Owners and sites are settled in order of name, so that the order in which they were added can't
// decide a tie in the rounding.
fn Pool.sorted_contracts(self) -> List<Contract> {
  claim result.size == @owner_names().size
  claim every i, contract in result {
    contract.owner == @owner_names()[i] and @contracts.get(contract.owner) == contract
  }

  @contracts.keys().sorted().map(owner => @contracts[owner])
}

fn Pool.members(self) -> List<Member> {
  claim @has_members(result)
  claim every member in result { @owner_names().get(member.account) == member.site.owner }

  var accounts = Map<Text, Size>()
  for account, contract in @sorted_contracts() {
    invariant every owner, earlier in accounts { @owner_names().get(earlier) == owner }

    accounts[contract.owner] = account
  }

  var members = List<Member>()
  for name in @sites.keys().sorted() {
    site = @sites.get(name) else panic("that's one of its keys")
    account = accounts.get(site.owner) else panic("a site's owner has a contract")
    terms = @contracts.get(site.owner) else panic("a site's owner has a contract")
    members.push(Member { name, site, account, estimate_percent: terms.estimate_percent })
  }

  members
}

// The members that took part in a half hour, by their places in the list, and what each one sent.
data Turnout { places: List<Size>, outputs: List<Output> }

fn Pool.turnout(self, members: [Member], period: Period, estimate: Bool) -> Turnout {
  proved require @has_members(members)
  claim fails == @has_gap(period, estimate)
  claim if succeeds {
    result.outputs == @outputs_in(period, estimate)
      and result.places.size == result.outputs.size
      and @sites_in(period, estimate).size == result.places.size
  }

  claim if succeeds {
    every i, place in result.places {
      place < members.size and members[place].name == @sites_in(period, estimate)[i]
    }
  }

  var places = List<Size>(), outputs = List<Output>()
  for place, member in members {
    spec names =
      @site_names()[..place].filter(name => @output_of(name, period, estimate) is not none)

    invariant outputs
      == @site_names()[..place].filter_map(name => @output_of(name, period, estimate))
    invariant places.size == outputs.size and places.size == names.size
    invariant every i, earlier in places { earlier < place and members[earlier].name == names[i] }
    invariant every earlier in 0..place { not members[earlier].site.has_gap(period, estimate) }

    outputs.push(member.output_in(period, estimate) else continue)
    places.push(place)
  }

  prove every name, site in @sites { not site.has_gap(period, estimate) } by {
    prove @site_names().has(name)
  }

  Turnout { places, outputs }
}

fn Pool.settle(self, period: Period, outputs: [Output]) -> HalfHour {
  prices = @prices.get(period) else fail Problem.missing_prices(period)
  settle(outputs, prices) catch TooLarge {} { fail Problem.too_large(period) }
}

// The sites that took part in a half hour, in order of name. `outputs` and the half hour's shares
// are in the same order.
pub data Breakdown { sites: List<Text>, outputs: List<Output>, half_hour: HalfHour }

// Returns none if no site took part.
pub fn Pool.breakdown(self, period: Period, estimate: Bool = false) -> Breakdown? fails Problem {
  claim fails == @is_refused(period, estimate)
  claim if succeeds { (result is none) == (@sites_in(period, estimate).size == 0) }

  // It settles the sites' own records, at that half hour's prices.
  claim if succeeds and result is some(breakdown) {
    breakdown.sites == @sites_in(period, estimate)
      and breakdown.outputs == @outputs_in(period, estimate)
      and @prices.get(period) is some(prices)
      and breakdown.half_hour == settle(breakdown.outputs, prices)
  }

  // It's the same half hour that a statement adds up.
  claim if succeeds { result?.half_hour == @half_hour(period, estimate) }

  members = @members()
  Turnout { places, outputs } = @turnout(members, period, estimate)
  if outputs.is_empty() { return none }
  half_hour = @settle(period, outputs)
  Breakdown { sites: places.map(place => members[place].name), outputs, half_hour }
}
