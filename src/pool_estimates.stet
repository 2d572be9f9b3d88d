// Lists the estimates that a month was settled on.
part of pool

fn Pool.estimates_in(self, members: [Member], periods: [Period]) -> List<EstimatedRun> {
  proved require @has_members(members)
  proved require every i, period in periods { period.number == periods[0].number + i }
  claim are_in_order(result)
  claim every name: Text, period: Period {
    is_listed(result, name, period) == (periods.has(period) and @lacks_reading(name, period))
  }

  var runs = List<EstimatedRun>()
  for place, member in members {
    invariant every run in runs { place > 0 and run.site <= @site_names()[place - 1] }
    invariant every other: Text, period: Period {
      is_listed(runs, other, period)
        == (@site_names()[..place].has(other)
          and periods.has(period)
          and @lacks_reading(other, period))
    }

    spec earlier_sites = runs
    Member { name, site, .. } = member
    for done, period in periods {
      invariant every run in runs {
        run.site < name or (run.site == name and run.last.number < periods[0].number + done)
      }

      invariant every other: Text, earlier: Period {
        is_listed(runs, other, earlier)
          == (is_listed(earlier_sites, other, earlier)
            or (other == name and periods[..done].has(earlier) and @lacks_reading(name, earlier)))
      }

      if site.readings.has(period) { continue }
      promised = site.promises.get(period) else continue
      add_estimate(edit runs, name, site.owner, period, member.estimate(period, promised).metered)
    }
  }

  runs
}
