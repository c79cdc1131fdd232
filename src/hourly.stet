// Turns readings, which come at any time, into a mean flow for each hour.
import ./curve { Rated }
import ./units { Flow }

// A reading stands until the next one, but for no longer than this.
pub const max_reading_age = 3h

const hour_seconds = 3_600

pub type Quality =
  | good     // It all comes from within a curve, or from a meter.
  | marked   // Some of it comes from beyond a curve.
  | missing  // Some of the time has no flow on record.

pub fn Quality.worst(self, other: Quality) -> Quality {
  if Int(other) > Int(self) { other } else { self }
}

// Time with no flow on record counts as dry, so a missing hour's flow is a lower bound.
pub data Hour { flow: Flow, quality: Quality }

// A run of whole hours. Nothing is known of the time from `now` on.
pub data Period { start: Moment, hours: Size, now: Moment }

pub fn Period.end(self) -> Moment { @start + 1h * @hours }

pub fn Period.has(self, at: Moment) -> Bool { @start <= at < @end() }

// `seconds` counts those in which a reading stood, and the quality is the worst of those readings.
data Total { flow_seconds: Int = 0, seconds: Int = 0, quality: Quality = :good }
data Standing { since: Moment, flow: Flow, quality: Quality }

pub type Averager {
  period: Period,
  service: Period?,
  totals: List<Total>,
  standing: Standing? = none,
}

// If the site has a period of service, its silence at any other time isn't a gap.
pub fn Averager.new(period: Period, service: Period? = none) -> Averager {
  Averager { period, service, totals: List.filled(period.hours, Total {}) }
}

// Add the readings in order of time. One that gives no flow is a gap for as long as it stands.
pub fn Averager.add(edit self, measured: Moment, rated: Rated?) {
  @end_standing(measured)
  @standing = if rated is some(Rated { flow: some(flow), mark }) {
    Standing { since: measured, flow, quality: if mark is :within { :good } else { :marked } }
  } else {
    Standing { since: measured, flow: 0, quality: :missing }
  }
}

pub fn Averager.finish(edit self) -> List<Hour> {
  @end_standing(@period.end())
  List.filled_by(@totals.size, hour => {
    total = @totals[hour]
    is_in_service = @service?.has(@period.start + 1h * hour) else true
    Hour {
      flow: total.flow_seconds / hour_seconds,
      quality: if is_in_service and total.seconds < hour_seconds {
        :missing
      } else {
        total.quality
      },
    }
  })
}

fn Averager.end_standing(edit self, at: Moment) {
  standing = @standing.take() else return
  last_known = min(@period.end(), @period.now)
  until = min(min(at, standing.since + max_reading_age), last_known)

  // These count seconds from the start of the period.
  end = until.seconds() - @period.start.seconds()
  var second = max(standing.since.seconds() - @period.start.seconds(), 0)
  while second < end {
    hour = second / hour_seconds
    seconds = min(end, (hour + 1) * hour_seconds) - second
    edit total = @totals[hour]
    total.flow_seconds += standing.flow * seconds
    total.seconds += seconds
    total.quality = total.quality.worst(standing.quality)
    second += seconds
  }
}
