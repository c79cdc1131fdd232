// Why adding up each steady value once gives the mean of every second.
part of hourly

// The total is that of the seconds from `first` until just before `end`.
spec fn is_total(total: Total, record: Record, first: Int, end: Int) -> Bool {
  opaque

  is_unusable = any second in first..end { record.flaws_in(second).has_gap }
  is_marked = any second in first..end { record.flaws_in(second).is_marked }
  is_estimated = any second in first..end { record.flaws_in(second).is_estimated }
  is_silent = any second in first..end { record.value_in(second) is none }

  total.flow_seconds == flow_between(record, first, end)
    and total.seconds <= end - first
    and (total.seconds < end - first) == is_silent
    and total.quality == Quality { is_marked, has_gap: is_unusable, is_estimated }
}

spec fn flow_between(record: Record, first: Int, end: Int) -> Int {
  decreases end - first

  if end <= first { return 0 }
  flow_between(record, first, end - 1) + record.flow_in(end - 1)
}

// The nearest second to `at` in the hour that begins at `first`.
spec fn within_hour(at: Int, first: Int) -> Int { min(max(at, first), first + 3_600) }

// Each hour's total covers as much of it as is before `until`.
spec fn are_totals(totals: [Total], record: Record, period: Period, until: Int) -> Bool {
  totals.size == period.hours and every i, total in totals {
    first = period.second_of(i)
    is_total(total, record, first, within_hour(until, first))
  }
}

spec fn is_sum(before: Total, after: Total, value: Value?, seconds: Int) -> Bool {
  added = value else return after == before
  if seconds == 0 { return after == before }
  after.flow_seconds == before.flow_seconds + added.flow * seconds
    and after.seconds == before.seconds + seconds
    and after.quality == before.quality.with_flaws_of(added.quality)
}

// `start` and `end` count seconds from the first hour.
spec fn is_added(before: [Total], after: [Total], value: Value?, start: Int, end: Int) -> Bool {
  after.size == before.size and every i, total in after {
    is_sum(before[i], total, value, within_hour(end, 3_600 * i) - within_hour(start, 3_600 * i))
  }
}

proof fn steady_flow(record: Record, first: Int, from: Int, end: Int, flow: Int) {
  require first <= from <= end
  require every second in from..end { record.flow_in(second) == flow }
  claim flow_between(record, first, end) == flow_between(record, first, from) + flow * (end - from)
  decreases end - from

  if from < end { steady_flow(record, first, from, end - 1, flow) }
}

proof fn total_moves_on(
  before: Total,
  after: Total,
  record: Record,
  value: Value?,
  first: Int,
  from: Int,
  end: Int,
) {
  require first <= from <= end and is_total(before, record, first, from)
  require every second in from..end { record.value_in(second) == value }
  require is_sum(before, after, value, end - from)
  claim is_total(after, record, first, end)

  steady_flow(record, first, from, end, value?.flow else 0)
}

proof fn totals_move_on(
  before: [Total],
  after: [Total],
  record: Record,
  period: Period,
  value: Value?,
  from: Int,
  end: Int,
) {
  require from <= end and are_totals(before, record, period, from)
  require every second in from..end { record.value_in(second) == value }
  require is_added(before, after, value, from - period.second_of(0), end - period.second_of(0))
  claim are_totals(after, record, period, end)

  prove every i, total in after {
    is_total(total, record, period.second_of(i), within_hour(end, period.second_of(i)))
  } by {
    first = period.second_of(i)
    (start, stop) = (within_hour(from, first), within_hour(end, first))
    total_moves_on(before[i], total, record, value, first, start, stop)
  }
}

// Time that hasn't come, or is outside the period, adds nothing.
proof fn totals_end(totals: [Total], record: Record, period: Period, at: Int, next: Int) {
  require are_totals(totals, record, period, at) and at <= max(next, period.second_of(0))
  require at >= min(min(next, record.now.seconds()), period.second_of(period.hours))
  claim are_totals(totals, record, period, next)

  if record.now.seconds() <= at <= next {
    totals_move_on(totals, totals, record, period, none, at, next)
  }
}

proof fn totals_ignore_later(totals: [Total], record: Record, later: Sample, period: Period) {
  require are_totals(totals, record, period, later.measured.seconds())

  spec longer = Record { ..record, samples: record.samples + [later] }
  claim are_totals(totals, longer, period, later.measured.seconds())
}

proof fn whole_total_is_mean(total: Total, record: Record, first: Int, must_report: Bool) {
  require is_total(total, record, first, first + 3_600)
  claim if total.mean(must_report) returns hour { is_mean(hour, record, first, must_report) }
}

proof fn means_are_alike(
  aided: Hour,
  unaided: Hour,
  record: Record,
  first: Int,
  must_report: Bool,
) {
  spec bare = Record { ..record, estimates: Timeline.empty() }

  require is_mean(aided, record, first, must_report) and is_mean(unaided, bare, first, must_report)

  claim is_alike(aided, unaided)

  prove every second in first..first + 3_600 {
    record.flaws_in(second).is_marked == bare.flaws_in(second).is_marked
      and (record.flaws_in(second).is_estimated or record.value_in(second) == bare.value_in(second))
  }
}
