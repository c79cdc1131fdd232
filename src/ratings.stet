// A site's curves through time.
import ./curve { Curve, Rated }
import ./units { Flow, Height, Shift }

pub type Source = entered | shifted

// A curve, moved up by `shift`. It's in force from its time until the next rating's.
pub data Rating { since: Moment, curve: Frozen<Curve>, shift: Shift = 0, source: Source = :entered }

pub fn Rating.rate(self, height: Height) -> Rated { @curve.rate(height - @shift) }

// Returns whether a height's flow is more than twice what the curve as entered gives for it.
pub fn Rating.is_owed_to_shift(self, flow: Flow?, height: Height) -> Bool {
  @shift != 0
    and flow is some(shifted)
    and @curve.rate(height).flow is some(entered)
    and shifted > 2 * entered
}

pub type History { pub readonly ratings: List<Rating> }
  where every i in 1..ratings.size { ratings[i - 1].since <= ratings[i].since }

// The ratings have to be in order of time.
pub fn History.new(take ratings: List<Rating>) -> History { History { ratings } }

// The rating at `i` is the last one to have begun by that time.
pub spec fn is_in_force(ratings: [Rating], i: Int, at: Moment) -> Bool {
  0 <= i < ratings.size
    and ratings[i].since <= at
    and (i == ratings.size - 1 or at < ratings[i + 1].since)
}

// Returns none if no curve was yet in force.
pub fn History.in_force(self, at: Moment) -> read Rating? {
  // **The curve in force.** That's the last one to have begun by then.
  claim (result is none) == every rating in @ratings { at < rating.since }
  claim every i, rating in @ratings {
    if is_in_force(@ratings, i, at) { result == rating }
  }

  @ratings.get(@ratings.partition_point(rating => rating.since <= at) - 1)
}
