// Turns readings, which come at any time, into a mean flow for each hour.
part proofs/hourly

import ./curve { Rated }
import ./units { Flow }

// A reading stands until the next one, but for no longer than this.
pub const max_reading_age = 3h

const hour_seconds = 3_600

// It has no flaw if it all comes from within a curve, or from a meter.
pub data Quality {
  is_marked: Bool = false,     // Some of it comes from beyond a curve.
  has_gap: Bool = false,       // Some of the time has no flow on record.
  is_estimated: Bool = false,  // Some of it comes from an estimate.
}

pub fn Quality.with_flaws_of(self, other: Quality) -> Quality {
  Quality {
    is_marked: @is_marked or other.is_marked,
    has_gap: @has_gap or other.has_gap,
    is_estimated: @is_estimated or other.is_estimated,
  }
}

// Time with no flow on record counts as dry, so the flow of an hour with a gap is a lower bound.
pub data Hour {
  flow: Flow,
  quality: Quality = Quality {},
  is_excused: Bool = false,  // Readings don't wholly cover it, but the site was out of service.
}

// A run of whole hours. Nothing is known of the time from `now` on.
pub data Period { start: Moment, hours: Size, now: Moment }

// The Unix time at which one of its hours begins.
pub spec fn Period.second_of(self, hour: Int) -> Int { @start.seconds() + hour * 3_600 }

pub fn Period.end(self) -> Moment { @start + 1h * @hours }

// Leaves out the hours that haven't ended.
pub fn Period.so_far(self) -> Period {
  Period { ..self, hours: ((@now.seconds() - @start.seconds()) / hour_seconds).clamp(0, @hours) }
}

// Returns whether one of another period's hours begins in this one.
fn Period.has_hour(self, other: Period, hour: Size) -> Bool {
  0 <= other.start.seconds() + hour * hour_seconds - @start.seconds() < @hours * hour_seconds
}

// A reading, as its curve or its meter gives it.
pub data Sample { measured: Moment, rated: Rated? }

// ## What an hour's mean is

// The reading that stands in a second of Unix time. That's the latest one, unless it's three hours
// old or the second hasn't come.
spec fn standing_in(samples: [Sample], now: Moment, second: Int) -> Sample? {
  latest = try samples.last()
  age = second - latest.measured.seconds()
  if age < 0 { return standing_in(samples[..samples.size - 1], now, second) }
  if age < 3 * 3_600 and second < now.seconds() { latest } else { none }
}

spec fn flow_of(standing: Sample?) -> Int { standing?.rated?.flow else 0 }

spec fn gives_no_flow(standing: Sample?) -> Bool {
  standing is some(sample) and sample.rated?.flow is none
}

spec fn is_beyond_curve(standing: Sample?) -> Bool {
  standing?.rated?.mark is some(:below | :above)
}

// The hour that begins at `first` has the mean of the flows that stood in each of its seconds.
spec fn is_mean(hour: Hour, samples: [Sample], now: Moment, first: Int, must_report: Bool) -> Bool {
  opaque

  end = first + 3_600
  is_silent = any second in first..end { standing_in(samples, now, second) is none }
  is_unusable = any second in first..end { gives_no_flow(standing_in(samples, now, second)) }
  is_marked = any second in first..end { is_beyond_curve(standing_in(samples, now, second)) }
  has_gap = is_unusable or (is_silent and must_report)

  hour.flow == range_list(first, end).sum(at => flow_of(standing_in(samples, now, at))) / 3_600
    and hour.quality == Quality { is_marked, has_gap }
    and hour.is_excused == (is_silent and not must_report)
}

spec fn is_in_service(service: Period?, period: Period, hour: Int) -> Bool {
  days = service else return true
  days.second_of(0) <= period.second_of(hour) < days.second_of(days.hours)
}

pub spec fn are_means(hours: [Hour], samples: [Sample], period: Period, service: Period?) -> Bool {
  hours.size == period.hours and every i, hour in hours {
    is_mean(hour, samples, period.now, period.second_of(i), is_in_service(service, period, i))
  }
}

pub spec fn are_in_order(samples: [Sample]) -> Bool {
  every i in 1..samples.size { samples[i - 1].measured <= samples[i].measured }
}

// ## Working it out

// `seconds` counts those in which a reading stood, and the quality has the flaws of those readings.
data Total { flow_seconds: Int = 0, seconds: Int = 0, quality: Quality = Quality {} }

pub type Averager {
  pub readonly period: Period,
  totals: List<Total>,
  latest: Sample? = none,
  pub readonly samples: ProofOnly<List<Sample>> = proof_only([]),
}
  claim @latest == @samples.last() and are_in_order(@samples)
  // The totals cover the time up to the latest reading.
  claim if @latest is some(latest) {
    are_totals(@totals, @samples, @period, latest.measured.seconds())
  } else {
    @totals.size == @period.hours and every total in @totals { total == Total {} }
  }

pub fn Averager.new(period: Period) -> Averager {
  claim result.period == period and result.samples.is_empty()

  Averager { period, totals: List.filled(period.hours, Total {}) }
}

// Add the readings in order of time. One that gives no flow is a gap for as long as it stands.
pub fn Averager.add(edit self, sample: Sample) {
  require (@latest?.measured else sample.measured) <= sample.measured
  claim @samples == old @samples + [sample] and @period == old @period

  measured = sample.measured
  spec before = @totals
  if @latest is some(latest) { add_up(edit @totals, @period, latest, measured.seconds()) }
  proof totals_move_on(before, @totals, @samples, @period, measured.seconds())
  proof totals_ignore_later(@totals, @samples, sample, @period)
  @latest = sample
  @samples = proof_only(@samples + [sample])
}

// If the site has a period of service, its silence at any other time isn't a gap.
pub fn Averager.finish(self, service: Period? = none) -> List<Hour> {
  // **Hourly means.** Each has the flow, the mark and the gaps of the readings that stood in it.
  claim are_means(result, @samples, @period, service)

  var totals = copy @totals
  if @latest is some(latest) { add_up(edit totals, @period, latest, Int.max_value()) }
  proof totals_move_on(@totals, totals, @samples, @period, Int.max_value())

  var hours = List<Hour>()
  for i, total in totals {
    must_report = service?.has_hour(@period, i) else true
    proof whole_total_is_mean(total, @samples, @period.now, @period.second_of(i), must_report)
    hours.push(total.mean(must_report))
  }

  hours
}

fn Total.mean(self, must_report: Bool) -> Hour {
  is_silent = @seconds < hour_seconds
  Hour {
    flow: @flow_seconds / hour_seconds,
    quality: @quality.with_flaws_of(Quality { has_gap: is_silent and must_report }),
    is_excused: is_silent and not must_report,
  }
}

fn Sample.value(self) -> Hour {
  Rated { flow, mark } = @rated else return Hour { flow: 0, quality: Quality { has_gap: true } }
  quality = Quality { is_marked: mark is not :within, has_gap: flow is none }
  Hour { flow: flow else 0, quality }
}

// Adds a reading to each hour in which it stood, given the second at which the next was measured.
fn add_up(edit totals: List<Total>, period: Period, sample: Sample, next: Int) {
  require totals.size == period.hours
  claim is_added(old totals, totals, period, sample, next)

  // These count seconds from the start of the period.
  since = sample.measured.seconds() - period.start.seconds()
  last_known = min(next, period.now.seconds()) - period.start.seconds()
  start = max(since, 0)
  end = min(min(since + max_reading_age.seconds(), last_known), period.hours * hour_seconds)
  if end <= start { return }

  value = sample.value()
  for hour in start / hour_seconds..(end - 1) / hour_seconds + 1 {
    seconds = min(end, (hour + 1) * hour_seconds) - max(start, hour * hour_seconds)
    edit total = totals[hour]
    total.flow_seconds += value.flow * seconds
    total.seconds += seconds
    total.quality = total.quality.with_flaws_of(value.quality)
  }
}
