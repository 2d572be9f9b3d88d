// Lists the half hours that were settled on estimates.

pub module

import ./period { Period }
import ./units { Kwh }

// Half hours in a row in which one site was estimated, up to and including `last`.
pub data EstimatedRun { site: Text, owner: Text, first: Period, last: Period, kwh: Kwh }

pub fn EstimatedRun.half_hours(self) -> Int { @last.number - @first.number + 1 }

pub spec fn is_listed(runs: [EstimatedRun], site: Str, period: Period) -> Bool {
  any run in runs {
    run.site == site and run.first.number <= period.number <= run.last.number
  }
}

// Whether the runs are in order of site and then time, and no two overlap or could be joined.
pub spec fn are_in_order(runs: [EstimatedRun]) -> Bool {
  every j, later in runs {
    later.first.number <= later.last.number and every i in 0..j {
      runs[i].site < later.site
        or (runs[i].site == later.site and runs[i].last.number + 1 < later.first.number)
    }
  }
}

// Adds one estimate to a list. They have to come in order of site, and then of time.
internal fn add_estimate(
  edit runs: List<EstimatedRun>,
  site: Str,
  owner: Str,
  period: Period,
  kwh: Kwh,
) {
  proved require are_in_order(runs)
  proved require every run in runs {
    run.site < site or (run.site == site and run.last.number < period.number)
  }

  claim are_in_order(runs)
  claim every name: Text, other: Period {
    is_listed(runs, name, other)
      == (is_listed(old runs, name, other) or (name == site and other == period))
  }

  claim every run in runs {
    run.site < site or (run.site == site and run.last.number <= period.number)
  }

  if edit runs.last() is some(run) and run.site == site and run.last.number + 1 == period.number {
    run.last = period
    run.kwh += kwh
  } else {
    runs.push(EstimatedRun { site, owner, first: period, last: period, kwh })
  }
}
