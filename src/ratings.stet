// A site's curves through time.
import ./curve { Curve, Rated }
import ./units { Flow, Height, Shift }

pub type Source = entered | shifted

// A curve, moved up by `shift`. It's in force from its time until the next rating's.
pub data Rating { since: Moment, curve: Frozen<Curve>, shift: Shift = 0, source: Source = :entered }

pub fn Rating.rate(self, height: Height) -> Rated { @curve.rate(height - @shift) }

pub type History { pub readonly ratings: List<Rating> }
  where every i in 1..ratings.size { ratings[i - 1].since <= ratings[i].since }

// The ratings have to be in order of time.
pub fn History.new(take ratings: List<Rating>) -> History { History { ratings } }

// The rating at `i` is the last one to have begun by that time.
pub spec fn is_in_force(ratings: [Rating], i: Int, at: Moment) -> Bool {
  0 <= i < ratings.size
    and ratings[i].since <= at
    and (i == ratings.size - 1 or at < ratings[i + 1].since)
}

fn History.in_force(self, at: Moment) -> read Rating? {
  @ratings.get(@ratings.partition_point(rating => rating.since <= at) - 1)
}

// Converts a height that was measured at a given time. Returns none if no curve was yet in force.
pub fn History.rate(self, measured: Moment, height: Height) -> Rated? {
  // **The curve in force.** That's the last one to have begun by then.
  claim (result is none) == every rating in @ratings { measured < rating.since }
  claim every i, rating in @ratings {
    if is_in_force(@ratings, i, measured) { result == rating.curve.rate(height - rating.shift) }
  }

  (try @in_force(measured)).rate(height)
}

// The same, but it returns the most that the river can have been carrying.
pub fn History.rate_at_most(self, measured: Moment, height: Height) -> Rated? {
  claim (result is none) == every rating in @ratings { measured < rating.since }
  claim every i, rating in @ratings {
    if is_in_force(@ratings, i, measured) {
      result == rating.curve.rate_at_most(height - rating.shift)
    }
  }

  rating = try @in_force(measured)
  rating.curve.rate_at_most(height - rating.shift)
}

// The same as `rate`, but it marks a flow that's mostly owed to a shift. Gaugings in a flood move
// the foot of the curve too, which could show a dry wetland as watered.
pub fn History.rate_at_wetland(self, measured: Moment, height: Height) -> Rated? {
  claim (result is none) == every rating in @ratings { measured < rating.since }

  // **Shifts.** It keeps its flow. If that's within the curve, it's marked exactly when it's more
  // than twice what the curve as entered gives.
  claim every i, rating in @ratings {
    if is_in_force(@ratings, i, measured) {
      Rated { flow, mark } = rating.curve.rate(height - rating.shift)
      is_doubled = flow is some(shifted)
        and rating.curve.rate(height).flow is some(entered)
        and shifted > 2 * entered
      result == Rated { flow, mark: if mark is :within and is_doubled { :shifted } else { mark } }
    }
  }

  rating = try @in_force(measured)
  rated = rating.rate(height)
  if rating.shift == 0 or rated.mark is not :within { return rated }
  (some(flow), some(entered)) = (rated.flow, rating.curve.rate(height).flow) else return rated
  if flow > 2 * entered { Rated { flow, mark: :shifted } } else { rated }
}

// Returns the highest flow of the curve that was in force at a given time.
pub fn History.highest_flow(self, measured: Moment) -> Flow? {
  claim every i, rating in @ratings {
    if is_in_force(@ratings, i, measured) { result == rating.curve.points.last()?.flow }
  }

  (try @in_force(measured)).curve.points.last()?.flow
}
