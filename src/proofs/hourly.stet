// Why adding up each reading once gives the mean of every second.
part of hourly

// The total is that of the seconds from `first` until just before `end`.
spec fn is_total(total: Total, samples: [Sample], now: Moment, first: Int, end: Int) -> Bool {
  opaque

  is_unusable = any second in first..end { gives_no_flow(standing_in(samples, now, second)) }
  is_marked = any second in first..end { is_beyond_curve(standing_in(samples, now, second)) }
  is_silent = any second in first..end { standing_in(samples, now, second) is none }

  total.flow_seconds == flow_between(samples, now, first, end)
    and total.seconds <= end - first
    and (total.seconds < end - first) == is_silent
    and total.quality == Quality { is_marked, has_gap: is_unusable }
}

spec fn flow_between(samples: [Sample], now: Moment, first: Int, end: Int) -> Int {
  decreases end - first

  if end <= first { return 0 }
  flow_between(samples, now, first, end - 1) + flow_of(standing_in(samples, now, end - 1))
}

// The nearest second to `at` in the hour that begins at `first`.
spec fn within_hour(at: Int, first: Int) -> Int { min(max(at, first), first + 3_600) }

// Each hour's total covers as much of it as is before `until`.
spec fn are_totals(totals: [Total], samples: [Sample], period: Period, until: Int) -> Bool {
  totals.size == period.hours and every i, total in totals {
    first = period.second_of(i)
    is_total(total, samples, period.now, first, within_hour(until, first))
  }
}

// How long a reading stood in the hour that begins at `first`, if the next was measured at `next`.
spec fn seconds_stood(sample: Sample, next: Int, now: Moment, first: Int) -> Int {
  since = sample.measured.seconds()
  until = min(min(since + 3 * 3_600, next), now.seconds())
  max(within_hour(until, first) - within_hour(since, first), 0)
}

spec fn is_sum(before: Total, after: Total, sample: Sample, seconds: Int) -> Bool {
  is_unusable = before.quality.has_gap or gives_no_flow(sample)
  is_marked = before.quality.is_marked or is_beyond_curve(sample)
  if seconds == 0 { return after == before }
  after.flow_seconds == before.flow_seconds + flow_of(sample) * seconds
    and after.seconds == before.seconds + seconds
    and after.quality == Quality { is_marked, has_gap: is_unusable }
}

spec fn is_added(
  before: [Total],
  after: [Total],
  period: Period,
  sample: Sample,
  next: Int,
) -> Bool {
  after.size == before.size and every i, total in after {
    first = period.second_of(i)
    is_sum(before[i], total, sample, seconds_stood(sample, next, period.now, first))
  }
}

proof fn steady_flow(samples: [Sample], now: Moment, first: Int, from: Int, end: Int, flow: Int) {
  require first <= from <= end
  require every second in from..end { flow_of(standing_in(samples, now, second)) == flow }
  claim flow_between(samples, now, first, end)
    == flow_between(samples, now, first, from) + flow * (end - from)
  decreases end - from

  if from < end { steady_flow(samples, now, first, from, end - 1, flow) }
}

proof fn total_takes_in_silence(
  total: Total,
  samples: [Sample],
  now: Moment,
  first: Int,
  from: Int,
  end: Int,
) {
  require first <= from <= end and is_total(total, samples, now, first, from)
  require every second in from..end { standing_in(samples, now, second) is none }
  claim is_total(total, samples, now, first, end)
}

proof fn total_takes_in_reading(
  before: Total,
  after: Total,
  samples: [Sample],
  sample: Sample,
  now: Moment,
  first: Int,
  from: Int,
  end: Int,
) {
  require first <= from <= end and is_total(before, samples, now, first, from)
  require every second in from..end { standing_in(samples, now, second) == sample }
  require is_sum(before, after, sample, end - from)
  claim is_total(after, samples, now, first, end)

  steady_flow(samples, now, first, from, end, flow_of(sample))
}

proof fn total_moves_on(
  before: Total,
  after: Total,
  samples: [Sample],
  latest: Sample,
  now: Moment,
  first: Int,
  next: Int,
) {
  require samples.last() == latest and latest.measured.seconds() <= next
  require is_total(before, samples, now, first, within_hour(latest.measured.seconds(), first))
  require is_sum(before, after, latest, seconds_stood(latest, next, now, first))
  claim is_total(after, samples, now, first, within_hour(next, first))

  from = within_hour(latest.measured.seconds(), first)
  until = from + seconds_stood(latest, next, now, first)
  total_takes_in_reading(before, after, samples, latest, now, first, from, until)
  total_takes_in_silence(after, samples, now, first, until, within_hour(next, first))
}

proof fn nothing_stood(now: Moment, first: Int, end: Int) {
  require first <= end
  claim is_total(Total {}, [], now, first, end)

  total_takes_in_silence(Total {}, [], now, first, first, end)
}

proof fn totals_move_on(
  before: [Total],
  after: [Total],
  samples: [Sample],
  period: Period,
  next: Int,
) {
  require if samples.last() is some(latest) {
    latest.measured.seconds() <= next
      and are_totals(before, samples, period, latest.measured.seconds())
      and is_added(before, after, period, latest, next)
  } else {
    after.size == period.hours and every total in after { total == Total {} }
  }

  claim are_totals(after, samples, period, next)

  prove every i, total in after {
    is_total(
      total,
      samples,
      period.now,
      period.second_of(i),
      within_hour(next, period.second_of(i)),
    )
  } by {
    first = period.second_of(i)
    if samples.last() is some(latest) {
      total_moves_on(before[i], total, samples, latest, period.now, first, next)
    } else {
      nothing_stood(period.now, first, within_hour(next, first))
    }
  }
}

proof fn totals_ignore_later(totals: [Total], samples: [Sample], later: Sample, period: Period) {
  require are_totals(totals, samples, period, later.measured.seconds())
  claim are_totals(totals, samples + [later], period, later.measured.seconds())
}

proof fn whole_total_is_mean(
  total: Total,
  samples: [Sample],
  now: Moment,
  first: Int,
  must_report: Bool,
) {
  require is_total(total, samples, now, first, first + 3_600)
  claim if total.mean(must_report) returns hour { is_mean(hour, samples, now, first, must_report) }
}
