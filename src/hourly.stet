// Turns readings, which come at any time, and estimates into a mean flow for each hour.
part proofs/hourly

import ./curve { Rated }
import ./repairs { Timeline }
import ./units { Flow }

// A reading stands until the next one, but for no longer than this.
pub const max_reading_age = 3h

pub const hour_seconds = 3_600

// It has no flaw if it all comes from within a curve, or from a meter.
pub data Quality {
  is_marked: Bool = false,     // Some of it comes from beyond a curve.
  has_gap: Bool = false,       // Some of the time has no flow on record.
  is_estimated: Bool = false,  // Some of it comes from an estimate.
}

pub fn Quality.with_flaws_of(self, other: Quality) -> Quality {
  Quality {
    is_marked: @is_marked or other.is_marked,
    has_gap: @has_gap or other.has_gap,
    is_estimated: @is_estimated or other.is_estimated,
  }
}

// Time with no flow on record counts as dry, so the flow of an hour with a gap is a lower bound.
pub data Hour {
  flow: Flow,
  quality: Quality = Quality {},
  is_excused: Bool = false,  // It isn't wholly covered, but the site was out of service.
}

// A run of whole hours. Nothing is known of the time from `now` on.
pub data Period { start: Moment, hours: Size, now: Moment }

// The Unix time at which one of its hours begins.
pub spec fn Period.second_of(self, hour: Int) -> Int { @start.seconds() + hour * 3_600 }

pub spec fn Period.has_second(self, second: Int) -> Bool {
  @second_of(0) <= second < @second_of(@hours)
}

pub fn Period.end(self) -> Moment { @start + 1h * @hours }

// Returns the hours from `first` until just before `end`. They're counted from this period's start,
// and may lie outside it.
pub fn Period.between(self, first: Int, end: Int) -> Period {
  claim result.second_of(0) == @second_of(first)
    and result.hours == end - first
    and result.now == @now

  start = Moment.from_seconds(@start.seconds() + first * hour_seconds)
  Period { start, hours: end - first, now: @now }
}

// Leaves out the hours that haven't ended.
pub fn Period.so_far(self) -> Period {
  Period { ..self, hours: ((@now.seconds() - @start.seconds()) / hour_seconds).clamp(0, @hours) }
}

// A reading, as its curve or its meter gives it.
pub data Sample {
  measured: Moment,
  rated: Rated?,
  least: Flow = 0,  // If it gives no flow, an estimate in its place counts as at least this.
}

// ## What an hour's mean is

// All that's known of a site's flow.
spec data Record { samples: List<Sample>, estimates: Timeline, now: Moment }

// The reading that stands in a second of Unix time. That's the latest one, unless it's three hours
// old.
spec fn standing_in(samples: [Sample], second: Int) -> Sample? {
  latest = try samples.last()
  age = second - latest.measured.seconds()
  if age < 0 { return standing_in(samples[..samples.size - 1], second) }
  if age < 3 * 3_600 { latest } else { none }
}

// What a second counts for. It's none if it hasn't come, or has neither a reading nor an estimate.
spec fn Record.value_in(self, second: Int) -> Value? {
  if second >= @now.seconds() { return none }
  standing = standing_in(@samples, second)
  is_marked = standing?.rated?.mark is some(:below | :above | :shifted)
  if standing?.rated?.flow is some(flow) { return Value { flow, quality: Quality { is_marked } } }
  if @estimates.flow_in(second) is some(estimate) {
    flow = max(estimate, standing?.least else 0)
    return Value { flow, quality: Quality { is_marked, is_estimated: true } }
  }

  if standing is none { return none }
  Value { flow: 0, quality: Quality { is_marked, has_gap: true } }
}

spec fn Record.flow_in(self, second: Int) -> Int { @value_in(second)?.flow else 0 }

spec fn Record.flaws_in(self, second: Int) -> Quality { @value_in(second)?.quality else Quality {} }

// The hour that begins at `first` has the mean flow of its seconds, and all of their flaws.
spec fn is_mean(hour: Hour, record: Record, first: Int, must_report: Bool) -> Bool {
  opaque

  end = first + 3_600
  is_silent = any second in first..end { record.value_in(second) is none }
  is_unusable = any second in first..end { record.flaws_in(second).has_gap }
  is_marked = any second in first..end { record.flaws_in(second).is_marked }
  is_estimated = any second in first..end { record.flaws_in(second).is_estimated }
  has_gap = is_unusable or (is_silent and must_report)

  hour.flow == range_list(first, end).sum(at => record.flow_in(at)) / 3_600
    and hour.quality == Quality { is_marked, has_gap, is_estimated }
    and hour.is_excused == (is_silent and not must_report)
}

pub spec fn are_means(
  hours: [Hour],
  samples: [Sample],
  estimates: Timeline,
  period: Period,
  must_report: [Bool],
) -> Bool {
  record = Record { samples, estimates, now: period.now }
  hours.size == period.hours
    and must_report.size == period.hours
    and every i, hour in hours { is_mean(hour, record, period.second_of(i), must_report[i]) }
}

pub spec fn are_in_order(samples: [Sample]) -> Bool {
  every i in 1..samples.size { samples[i - 1].measured <= samples[i].measured }
}

// **Estimates.** An hour that isn't called estimated is just what it would be with no estimates,
// and an estimate removes no mark.
pub proof fn an_estimate_always_shows(
  aided: [Hour],
  unaided: [Hour],
  samples: [Sample],
  estimates: Timeline,
  period: Period,
  must_report: [Bool],
) {
  require are_means(aided, samples, estimates, period, must_report)
  require are_means(unaided, samples, Timeline.empty(), period, must_report)
  claim every i, hour in aided { is_alike(hour, unaided[i]) } by {
    record = Record { samples, estimates, now: period.now }
    means_are_alike(hour, unaided[i], record, period.second_of(i), must_report[i])
  }
}

spec fn is_alike(aided: Hour, unaided: Hour) -> Bool {
  (aided.quality.is_estimated or aided == unaided)
    and aided.quality.is_marked == unaided.quality.is_marked
}

// ## Working it out

// What a reading or an estimate counts for, in each second that it applies to.
data Value { flow: Flow, quality: Quality }

// `seconds` counts those that had a value, and the quality has the flaws of those values.
data Total { flow_seconds: Int = 0, seconds: Int = 0, quality: Quality = Quality {} }

pub type Averager {
  pub readonly period: Period,
  pub readonly estimates: Timeline,
  totals: List<Total>,
  latest: Sample? = none,
  pub readonly samples: ProofOnly<List<Sample>> = proof_only([]),
}
  claim @latest == @samples.last() and are_in_order(@samples)
  // The totals cover the time up to the latest reading.
  claim are_totals(
    @totals,
    Record { samples: @samples, estimates: @estimates, now: @period.now },
    @period,
    (@latest?.measured else @period.start).seconds(),
  )

pub fn Averager.new(period: Period, take estimates: Timeline) -> Averager {
  claim result.period == period and result.estimates == estimates and result.samples.is_empty()

  Averager { period, estimates, totals: List.filled(period.hours, Total {}) }
}

// Add the readings in order of time. One that gives no flow is a gap for as long as it stands,
// unless an estimate fills it.
pub fn Averager.add(edit self, sample: Sample) {
  require (@latest?.measured else sample.measured) <= sample.measured
  claim @samples == old @samples + [sample] and @period == old @period
  claim @estimates == old @estimates

  add_up(edit @totals, @period, @estimates, @latest, sample.measured.seconds(), @samples)
  spec record = Record { samples: @samples, estimates: @estimates, now: @period.now }
  proof totals_ignore_later(@totals, record, sample, @period)
  @latest = sample
  @samples = proof_only(@samples + [sample])
}

// Silence is a gap only in the hours when the site must report.
pub fn Averager.finish(self, must_report: [Bool]) -> List<Hour> {
  require must_report.size == @period.hours

  // **Hourly means.** Each has the flow and the flaws of the readings that stood in it, and of the
  // estimates for the seconds in which those gave no flow.
  claim are_means(result, @samples, @estimates, @period, must_report)

  var totals = copy @totals
  add_up(edit totals, @period, @estimates, @latest, Int.max_value(), @samples)

  spec record = Record { samples: @samples, estimates: @estimates, now: @period.now }
  var hours = List<Hour>()
  for i, total in totals {
    proof whole_total_is_mean(total, record, @period.second_of(i), must_report[i])
    hours.push(total.mean(must_report[i]))
  }

  hours
}

fn Total.mean(self, must_report: Bool) -> Hour {
  is_silent = @seconds < hour_seconds
  Hour {
    flow: @flow_seconds / hour_seconds,
    quality: @quality.with_flaws_of(Quality { has_gap: is_silent and must_report }),
    is_excused: is_silent and not must_report,
  }
}

// A reading that gives a flow wins over an estimate. One that gives none still keeps its mark.
fn Sample.value(self, estimate: Flow?) -> Value {
  is_marked = @rated?.mark is some(:below | :above | :shifted)
  match (@rated?.flow, estimate) {
    (some(flow), _) => Value { flow, quality: Quality { is_marked } }
    (none, some(flow)) => Value {
      flow: max(flow, @least),
      quality: Quality { is_marked, is_estimated: true },
    }
    (none, none) => Value { flow: 0, quality: Quality { is_marked, has_gap: true } }
  }
}

// Returns what a second counts for, given the latest reading by then, and a later second until
// which that holds if no other reading comes.
fn value_from(second: Int, latest: Sample?, estimates: Timeline) -> (Value?, Int) {
  (estimate, until) = estimates.flow_from(second)
  if latest is some(sample) {
    expiry = sample.measured.seconds() + max_reading_age.seconds()
    if second < expiry { return (sample.value(estimate), min(until, expiry)) }
  }

  (estimate.map(flow => Value { flow, quality: Quality { is_estimated: true } }), until)
}

// Adds the time from the latest reading, if there is one, until the second of the next.
fn add_up(
  edit totals: List<Total>,
  period: Period,
  estimates: Timeline,
  latest: Sample?,
  next: Int,
  samples: ProofOnly<List<Sample>>,
) {
  spec record = Record { samples, estimates, now: period.now }
  proved require latest == samples.last() and (latest?.measured.seconds() else next) <= next
  proved require are_totals(totals, record, period, (latest?.measured else period.start).seconds())
  claim are_totals(totals, record, period, next)

  first = period.start.seconds()
  end = min(min(next, period.now.seconds()), first + period.hours * hour_seconds)
  var at = max(latest?.measured.seconds() else first, first)
  while at < end {
    invariant at >= max(latest?.measured.seconds() else first, first)

    // The totals cover the time before `at`.
    invariant at <= max(next, first) and are_totals(totals, record, period, at)

    (value, change) = value_from(at, latest, estimates)
    until = min(change, end)
    spec before = totals
    if value is some(steady) { add_steady(edit totals, steady, at - first, until - first) }
    proof totals_move_on(before, totals, record, period, value, at, until)
    at = until
  }

  proof totals_end(totals, record, period, at, next)
}

// Adds a value to each hour in which it held. `start` and `end` count seconds from the first hour.
fn add_steady(edit totals: List<Total>, value: Value, start: Int, end: Int) {
  require 0 <= start < end <= totals.size * hour_seconds
  claim is_added(old totals, totals, value, start, end)

  for hour in start / hour_seconds..(end - 1) / hour_seconds + 1 {
    seconds = min(end, (hour + 1) * hour_seconds) - max(start, hour * hour_seconds)
    edit total = totals[hour]
    total.flow_seconds += value.flow * seconds
    total.seconds += seconds
    total.quality = total.quality.with_flaws_of(value.quality)
  }
}
