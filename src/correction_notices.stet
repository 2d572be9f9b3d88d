// Finds what to check before paying a correction: lost half hours, new owners and new terms.
part of correction

spec fn count_lost(paid: SiteStatement, now: Statement) -> Int {
  paid.promised.count(
    period => not now.sites.any(line => line.site == paid.site and line.promised.has(period))
  )
}

// `now` is none if the site is no longer listed.
fn half_hours_lost(paid: SiteStatement, now: read SiteStatement?) -> Int {
  today = now else return paid.promised.size
  kept = Set.of(today.promised)
  paid.promised.count(period => not kept.has(period))
}

fn losses(paid: Statement, now: Statement) -> List<Loss> {
  claim if now.sites.all_distinct(line => line.site) {
    every line in paid.sites {
      if count_lost(line, now) > 0 { result.any(loss => loss.site == line.site) }
    }
  }

  claim if now.sites.all_distinct(line => line.site) {
    every loss in result {
      loss.half_hours > 0 and any line in paid.sites {
        loss.site == line.site and loss.half_hours == count_lost(line, now)
      }
    }
  }

  today = Map.of(now.sites, line => (line.site, line))
  paid.sites
    .map(line => Loss { site: line.site, half_hours: half_hours_lost(line, today.get(line.site)) })
    .filter(loss => loss.half_hours > 0)
}

fn owner_changes(paid: Statement, now: Statement) -> List<OwnerChange> {
  claim if now.sites.all_distinct(line => line.site) {
    every before in paid.sites {
      every after in now.sites {
        if before.site == after.site and before.owner != after.owner {
          result.has(OwnerChange { site: before.site, paid: before.owner, now: after.owner })
        }
      }
    }
  }

  claim every change in result {
    change.paid != change.now
      and paid.sites.any(line => line.site == change.site and line.owner == change.paid)
      and now.sites.any(line => line.site == change.site and line.owner == change.now)
  }

  today = Map.of(now.sites, line => (line.site, line.owner))
  paid.sites.filter_map(line => {
    owner = try today.get(line.site)
    if owner == line.owner { return none }
    OwnerChange { site: line.site, paid: line.owner, now: owner }
  })
}

fn terms_changes(paid: Statement, now: Statement) -> List<TermsChange> {
  // This compares whole contracts, so a term that's added later can't be forgotten.
  claim if now.contracts.all_distinct(own => own.owner) {
    every before in paid.contracts {
      every after in now.contracts {
        if before.owner == after.owner and before != after {
          result.any(change => change.owner == before.owner)
        }
      }
    }
  }

  claim every change in result {
    any before in paid.contracts {
      any after in now.contracts {
        before.owner == change.owner
          and after.owner == change.owner
          and before != after
          and every term: Term { change.terms.has(term) == before.differs_in(after, term) }
      }
    }
  }

  today = Map.of(now.contracts, own => (own.owner, own))
  paid.contracts.filter_map(before => {
    after = try today.get(before.owner)
    terms = Term.all.filter(term => before.differs_in(after, term))
    if terms.is_empty() { return none }
    TermsChange { owner: before.owner, terms }
  })
}
