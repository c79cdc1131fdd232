// Turns readings, which come at any time, into a mean flow for each hour.
import ./curve { Rated }
import ./units { Flow }

// A reading stands until the next one, but for no longer than this.
pub const max_reading_age = 3h

const hour_seconds = 3_600

pub type Quality =
  | good     // It all comes from within a curve, or from a meter.
  | marked   // Some of it comes from beyond a curve.
  | missing  // Some of the time has no flow on record.

pub fn Quality.worst(self, other: Quality) -> Quality {
  if Int(other) > Int(self) { other } else { self }
}

// Time with no flow on record counts as dry, so a missing hour's flow is a lower bound.
pub data Hour { flow: Flow, quality: Quality }

// A run of whole hours. Nothing is known of the time from `now` on.
pub data Period { start: Moment, hours: Size, now: Moment }

pub fn Period.end(self) -> Moment { @start + 1h * @hours }

data Total { flow_seconds: Int = 0, seconds: Int = 0, is_marked: Bool = false }
data Standing { since: Moment, flow: Flow, is_marked: Bool }

pub type Averager { period: Period, totals: List<Total>, standing: Standing? = none }

pub fn Averager.new(period: Period) -> Averager {
  Averager { period, totals: List.filled(period.hours, Total {}) }
}

// Add the readings in order of time. One that gives no flow still ends the one before it.
pub fn Averager.add(edit self, measured: Moment, rated: Rated?) {
  @end_standing(measured)
  if rated is some(Rated { flow: some(flow), mark }) {
    @standing = Standing { since: measured, flow, is_marked: mark is not :within }
  }
}

pub fn Averager.finish(edit self) -> List<Hour> {
  @end_standing(@period.end())
  @totals.map(total => Hour {
    flow: total.flow_seconds / hour_seconds,
    quality: if total.seconds < hour_seconds {
      :missing
    } else if total.is_marked {
      :marked
    } else {
      :good
    },
  })
}

fn Averager.end_standing(edit self, at: Moment) {
  standing = @standing.take() else return
  last_known = min(@period.end(), @period.now)
  until = min(min(at, standing.since + max_reading_age), last_known)

  // These count seconds from the start of the period.
  end = until.seconds() - @period.start.seconds()
  var second = max(standing.since.seconds() - @period.start.seconds(), 0)
  while second < end {
    hour = second / hour_seconds
    seconds = min(end, (hour + 1) * hour_seconds) - second
    edit total = @totals[hour]
    total.flow_seconds += standing.flow * seconds
    total.seconds += seconds
    if standing.is_marked { total.is_marked = true }
    second += seconds
  }
}
