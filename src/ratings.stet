// A site's curves through time.
import ./curve { Curve, Rated }
import ./units { Height, Shift }

pub type Source = entered | shifted

// A curve, moved up by `shift`. It's in force from its time until the next rating's.
pub data Rating { since: Moment, curve: Frozen<Curve>, shift: Shift = 0, source: Source = :entered }

pub fn Rating.rate(self, height: Height) -> Rated { @curve.rate(height - @shift) }

pub type History { pub readonly ratings: List<Rating> }
  where every i in 1..ratings.size { ratings[i - 1].since <= ratings[i].since }

// The ratings have to be in order of time.
pub fn History.new(take ratings: List<Rating>) -> History { History { ratings } }

// Converts a height that was measured at a given time. Returns none if no curve was yet in force.
pub fn History.rate(self, measured: Moment, height: Height) -> Rated? {
  // **The curve in force.** That's the last one to have begun by then.
  claim (result is none) == every rating in @ratings { measured < rating.since }
  claim every i, rating in @ratings {
    if rating.since <= measured and (i == @ratings.size - 1 or measured < @ratings[i + 1].since) {
      result == rating.curve.rate(height - rating.shift)
    }
  }

  begun = @ratings.partition_point(rating => rating.since <= measured)
  if begun == 0 { return none }
  @ratings[begun - 1].rate(height)
}
