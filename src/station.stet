// Decides what a reading counts for, in FLOWS and in the hourly means.
import ./curve { Rated }
import ./hourly { Sample }
import ./layout { Kind }
import ./ratings { History, Rating, is_in_force }
import ./readings { Reading }
import ./repairs { Timeline }
import ./units { Flow, Height, Name }

// What's needed to turn a site's readings into flows.
pub data Station { site: Name, kind: Kind, history: History, withdrawals: Timeline }

pub type Conversion =
  | withdrawn
  | no_curve  // It's a height from before its site's first curve.
  | rated(Rated)
  // A tributary's height that's beyond its curve, and the flow at that end of the curve. This is
  // the one case in which FLOWS and the means differ. FLOWS lists the extended line's flow, but
  // that may understate the tributary's, and in a mean the difference could pass for a release.
  | past_end(extended: Rated, end: Flow)

// A report calls this for each of millions of readings, which is why it's inline.
pub inline fn Station.convert(self, measured: Moment, reading: Reading) -> Conversion {
  claim @is_converted(result, measured, reading)

  if @withdrawals.covers(measured) { return :withdrawn }
  height = match reading {
    :height(height) => height
    :flow(flow) => return :rated(Rated { flow, mark: :within })
  }

  rating = @history.in_force(measured) else return :no_curve
  rated = rating.rate(height)
  points = rating.curve.points
  match (@kind, rated.mark) {
    (:tributary(_, _), :below) => :past_end(rated, points[0].flow)
    (:tributary(_, _), :above) => :past_end(rated, points[points.size - 1].flow)
    // Gaugings in a flood move the foot of the curve too, which could show a dry wetland as
    // watered.
    (:wetland(_, _), :within) if rating.is_owed_to_shift(rated.flow, height) =>
      :rated(Rated { ..rated, mark: :shifted })
    else => :rated(rated)
  }
}

// Returns what a reading counts for in a mean.
pub fn Station.sample(self, measured: Moment, reading: Reading) -> Sample {
  claim is_sample(result, measured, @convert(measured, reading))

  match @convert(measured, reading) {
    // It still stands, so that it's a gap even outside the site's days of service.
    :withdrawn | :no_curve => Sample { measured, rated: none }
    :rated(rated) => Sample { measured, rated }
    :past_end(extended, end) if extended.mark is :below => Sample {
      measured,
      rated: Rated { ..extended, flow: end },
    }
    :past_end(extended, end) => Sample {
      measured,
      rated: Rated { ..extended, flow: none },
      least: end,
    }
  }
}

// ## What the claims mean

// **The curve in force.** A height that isn't withdrawn is converted by the last rating to have
// begun by the time when it was measured.
spec fn Station.is_converted(
  self,
  conversion: Conversion,
  measured: Moment,
  reading: Reading,
) -> Bool {
  if @withdrawals.covers(measured) { return conversion is :withdrawn }
  match reading {
    :flow(flow) => conversion == :rated(Rated { flow, mark: :within })
    :height(height) => (conversion is :no_curve)
        == (every rating in @history.ratings { measured < rating.since })
      and every i, rating in @history.ratings {
        if is_in_force(@history.ratings, i, measured) {
          is_by_rating(conversion, rating, height, @kind)
        }
      }
  }
}

// **Marks.** A height has its curve's flow and mark. At a wetland, one that's within the curve is
// marked exactly when its flow is more than twice what the curve as entered gives.
spec fn is_by_rating(conversion: Conversion, rating: Rating, height: Height, kind: Kind) -> Bool {
  Rated { flow, mark } = rating.curve.rate(height - rating.shift)
  if kind is :tributary(_, _) and mark is not :within {
    nearest = if mark is :below { rating.curve.points.first() } else { rating.curve.points.last() }
    return conversion is :past_end(extended, end)
      and extended == Rated { flow, mark }
      and nearest?.flow == end
  }

  is_doubled = flow is some(shifted)
    and rating.curve.rate(height).flow is some(entered)
    and shifted > 2 * entered
  is_shifted = kind is :wetland(_, _) and mark is :within and is_doubled
  conversion == :rated(Rated { flow, mark: if is_shifted { :shifted } else { mark } })
}

// **Tributaries.** One that's below its curve counts as the lowest flow, which it can't exceed. One
// that's above gives no flow, and an estimate in its place counts as at least the highest. Both
// keep their marks, and a withdrawn reading has none.
spec fn is_sample(sample: Sample, measured: Moment, conversion: Conversion) -> Bool {
  sample.measured == measured and match conversion {
    :withdrawn | :no_curve => sample.rated is none and sample.least == 0
    :rated(rated) => sample.rated == rated and sample.least == 0
    :past_end(extended, end) => sample.rated?.mark == extended.mark
      and if extended.mark is :below {
        sample.rated?.flow == end and sample.least == 0
      } else {
        sample.rated?.flow is none and sample.least == end
      }
  }
}
