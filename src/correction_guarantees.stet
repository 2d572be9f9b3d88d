// What's proved of a correction between two pools' statements. None of this runs.
part of correction

// `correct` only claims to take each owner from one statement to the other if neither lists an
// owner twice. A pool's statements never do.
pub proof fn a_statement_has_each_owner_once(
  records: Pool,
  month: time.YearMonth,
  estimate: Bool,
  statement: Statement,
) {
  require records.statement(month, estimate) returns found and found == statement
  claim statement.owners.all_distinct(line => line.owner)
}

// Whatever else has changed between two pools, a correction tells of each site's lost half hours,
// each site's new owner and each owner's new terms.
pub proof fn a_correction_hides_nothing(
  before: Pool,
  after: Pool,
  month: time.YearMonth,
  estimate: [Bool; 2],
  paid: Statement,
  now: Statement,
  corrected: Correction,
  name: Text,
) {
  require before.statement(month, estimate[0]) returns found and found == paid
  require after.statement(month, estimate[1]) returns found and found == now
  require corrected == correct(paid, now)

  spec lost = periods_in(month)
    .count(period => before.has_promise(name, period) and not after.has_promise(name, period))

  claim (lost > 0) == corrected.losses.any(loss => loss.site == name)
  claim every loss in corrected.losses {
    if loss.site == name { loss.half_hours == lost }
  }

  claim if before.listed_owner(name) is some(was) and after.listed_owner(name) is some(owner) {
    (was != owner) == corrected.owner_changes.any(
      change => change.site == name and change.paid == was and change.now == owner
    )
  }

  claim if before.contract_of(name) is some(was) and after.contract_of(name) is some(terms) {
    (was != terms) == corrected.terms_changes.any(change => change.owner == name)
  }

  spec periods = periods_in(month)
  each_site_has_one_line(before, paid, periods, name)
  each_site_has_one_line(after, now, periods, name)
  prove every line in paid.sites {
    if line.site == name { count_lost(line, now) == lost }
  } by {
    if line.site == name { losses_are_counted(before, after, line, now, periods) }
  }

  each_contract_is_listed_once(before, paid, name)
  each_contract_is_listed_once(after, now, name)
}

proof fn losses_are_counted(
  before: Pool,
  after: Pool,
  line: SiteStatement,
  now: Statement,
  periods: [Period],
) {
  require line.promised == periods.filter(period => before.has_promise(line.site, period))
  require every period in periods {
    after.has_promise(line.site, period)
      == now.sites.any(own => own.site == line.site and own.promised.has(period))
  }

  claim count_lost(line, now) == periods.count(period => {
    before.has_promise(line.site, period) and not after.has_promise(line.site, period)
  })
}
