// A site's curves through time.
import ./curve { Curve, Rated }
import ./units { Height }

// A rating is in force from its time until the next one's.
pub data Rating { since: Moment, curve: Curve }

pub type History { pub readonly ratings: List<Rating> }
  where every i in 1..ratings.size { ratings[i - 1].since <= ratings[i].since }

// The curves have to be in order of time.
pub fn History.new(curves: [(Moment, Curve)]) -> History {
  History { ratings: curves.map(((since, curve)) => Rating { since, curve }) }
}

// Converts a height that was measured at a given time. Returns none if no curve was yet in force.
pub fn History.rate(self, measured: Moment, height: Height) -> Rated? {
  // **The curve in force.** That's the last one to have begun by then.
  claim (result is none) == every rating in @ratings { measured < rating.since }
  claim every i, rating in @ratings {
    if rating.since <= measured and (i == @ratings.size - 1 or measured < @ratings[i + 1].since) {
      result == rating.curve.rate(height)
    }
  }

  begun = @ratings.partition_point(rating => rating.since <= measured)
  if begun == 0 { return none }
  @ratings[begun - 1].curve.rate(height)
}
