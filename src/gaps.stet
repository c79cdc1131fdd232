// Finds the runs of hours in which a site's record has gaps.
import ./hourly { Hour }

// These are positions in a list of hours, and the run stops just before `end`.
pub data Run { start: Size, end: Size }

pub fn runs_in(hours: [Hour]) -> List<Run> {
  // **Gaps.** The runs have each hour that's a gap and no other. They're in order, and none touch.
  claim are_runs(result, hours)

  var runs = List<Run>()
  for i, hour in hours {
    // These are the runs of the hours so far.
    invariant are_runs(runs, hours[..i])

    if not hour.quality.has_gap { continue }
    if edit runs.last() is some(run) and run.end == i {
      run.end += 1
    } else {
      runs.push(Run { start: i, end: i + 1 })
    }
  }

  runs
}

spec fn are_runs(runs: [Run], hours: [Hour]) -> Bool {
  (every j, run in runs {
    run.start < run.end <= hours.size and (j == 0 or runs[j - 1].end < run.start)
  })
    and every i, hour in hours {
      hour.quality.has_gap == any run in runs { run.start <= i < run.end }
    }
}
