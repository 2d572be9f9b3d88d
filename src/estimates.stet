// Lists the half hours that were settled on estimates.

pub module

import ./period { Period }
import ./units { Kwh }

// Half hours in a row in which one site was estimated, up to and including `last`.
pub data EstimatedRun { site: Text, owner: Text, first: Period, last: Period, kwh: Kwh }

pub fn EstimatedRun.half_hours(self) -> Int { @last.number - @first.number + 1 }

// Adds one estimate to a list. They have to come in order of site, and then of time.
internal fn add_estimate(
  edit runs: List<EstimatedRun>,
  site: Str,
  owner: Str,
  period: Period,
  kwh: Kwh,
) {
  if edit runs.last() is some(run) and run.site == site and run.last.number + 1 == period.number {
    run.last = period
    run.kwh += kwh
  } else {
    runs.push(EstimatedRun { site, owner, first: period, last: period, kwh })
  }
}
