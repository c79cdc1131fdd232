// Compares the flows that field crews measure with a site's curves, and moves a curve up or down
// when they show that the riverbed has shifted.
//
// Shifts aren't saved. They're worked out from the curves and the gaugings in order of time, so the
// order in which those were entered makes no difference, and correcting one corrects its shifts.
part proofs/gaugings

import ./curve { Curve }
import ./dated { is_in_order }
import ./ratings { History, Rating, is_in_force }
import ./units { Flow, Height, Shift }

// A gauging agrees with a curve if it's this close in either flow or height.
const flow_tolerance_percent = 10
const height_tolerance_mm = 10

pub data Gauging { height: Height, flow: Flow }

pub table Verdict | word: Str {
  agrees          | "agrees"
  suspect         | "suspect"  // It disagrees, but one gauging alone may be a mistake.
  shifted         | "shifted"  // It's one of two in a row that disagree in the same direction.
  beyond          | "beyond"   // It's too far outside the curve to be compared.
  no_curve        | "no-curve"
}

// There's a verdict for each gauging.
pub data Review { history: History, verdicts: List<Verdict> }

// `off` holds the shift from the entered curve that would fit the gauging exactly.
type Fit = agrees | beyond | off(Shift)

fn fit(rating: Rating, gauging: Gauging) -> Fit {
  claim never panics
  claim (result is :beyond) == is_passed_over(rating, gauging)
  claim if result is :off(shift) {
    rating.curve.height_for(gauging.flow) == gauging.height - shift
      and (shift - rating.shift).abs() > 10
  }

  rated = rating.rate(gauging.height)
  expected_height = rating.curve.height_for(gauging.flow) + rating.shift
  can_compare = rating.curve.covers_flow(gauging.flow)
    or (rated.mark is :within and Height.of(expected_height) is not none)
  if not can_compare { return :beyond }

  rise = gauging.height - expected_height
  is_close_in_flow = rated.flow is some(flow)
    and (flow - gauging.flow).abs() * 100 <= gauging.flow * flow_tolerance_percent
  is_close_in_height = rise.abs() <= height_tolerance_mm
  if is_close_in_flow or is_close_in_height { :agrees } else { :off(rating.shift + rise) }
}

// Its flow is outside the curve, as that's been shifted so far. So is its height, or else the
// extended line's height isn't from -100 to 3,000 m.
spec fn is_passed_over(rating: Rating, gauging: Gauging) -> Bool {
  points = rating.curve.points
  (lowest, highest) = (points[0], points[points.size - 1])
  has_flow = lowest.flow <= gauging.flow <= highest.flow
  has_height = lowest.height + rating.shift <= gauging.height <= highest.height + rating.shift
  line_height = rating.curve.height_for(gauging.flow) + rating.shift

  not has_flow and not (has_height and -100_000 <= line_height <= 3_000_000)
}

// The curve at `i` is the last that was entered for that time or an earlier one.
pub spec fn is_entered_for(curves: [(Moment, Curve)], i: Int, at: Moment) -> Bool {
  0 <= i < curves.size and curves[i].0 <= at and (i == curves.size - 1 or at < curves[i + 1].0)
}

// The gaugings at `i` and `j` are two in a row that disagree with a rating in the same direction.
spec fn is_pair(gaugings: [(Moment, Gauging)], i: Int, j: Int, rating: Rating) -> Bool {
  0 <= i < j < gaugings.size
    and fit(rating, gaugings[i].1) is :off(first)
    and fit(rating, gaugings[j].1) is :off(second)
    and (first > rating.shift) == (second > rating.shift)
    and every between in i + 1..j { fit(rating, gaugings[between].1) is :beyond }
}

// They're such a pair for `before`, and `after` moves its curve by their mean, from the time of the
// first.
spec fn show_shift(
  gaugings: [(Moment, Gauging)],
  i: Int,
  j: Int,
  before: Rating,
  after: Rating,
) -> Bool {
  is_pair(gaugings, i, j, before)
    and fit(before, gaugings[i].1) is :off(first)
    and fit(before, gaugings[j].1) is :off(second)
    and after.since == gaugings[i].0
    and after.curve == before.curve
    and after.shift == (first + second) / 2
}

// Two gaugings show the shift, and no other curve had begun by the time of the second.
spec fn is_shown(
  curves: [(Moment, Curve)],
  gaugings: [(Moment, Gauging)],
  before: Rating,
  after: Rating,
) -> Bool {
  opaque

  any j in 0..gaugings.size {
    any i in 0..j {
      show_shift(gaugings, i, j, before, after)
        and every (since, _) in curves { not (before.since < since <= gaugings[j].0) }
    }
  }
}

spec fn is_as_entered(rating: Rating, entered: (Moment, Curve)) -> Bool {
  rating.since == entered.0 and rating.curve.value == entered.1 and rating.shift == 0
}

// The rating has the curve that was entered for its time, and is shifted only as two gaugings show.
spec fn is_sound(
  rating: Rating,
  before: Rating?,
  curves: [(Moment, Curve)],
  gaugings: [(Moment, Gauging)],
) -> Bool {
  opaque

  any i, curve in curves {
    is_entered_for(curves, i, rating.since)
      and rating.curve.value == curve.1
      and match rating.source {
        :entered => is_as_entered(rating, curve)
        :shifted => before is some(earlier) and is_shown(curves, gaugings, earlier, rating)
      }
  }
}

spec fn are_sound(
  ratings: [Rating],
  curves: [(Moment, Curve)],
  gaugings: [(Moment, Gauging)],
) -> Bool {
  every k, rating in ratings { is_sound(rating, ratings.get(k - 1), curves, gaugings) }
}

spec fn has_all_entered(ratings: [Rating], curves: [(Moment, Curve)]) -> Bool {
  every curve in curves {
    any rating in ratings { is_as_entered(rating, curve) }
  }
}

pub spec fn are_made_from(
  ratings: [Rating],
  curves: [(Moment, Curve)],
  gaugings: [(Moment, Gauging)],
) -> Bool {
  opaque

  has_all_entered(ratings, curves) and are_sound(ratings, curves, gaugings)
}

// The gauging at `i` came no later than the second of the two that made the rating.
spec fn is_spent(gaugings: [(Moment, Gauging)], i: Int, before: Rating?, rating: Rating) -> Bool {
  opaque

  rating.source is :shifted and before is some(earlier) and any j in 0..gaugings.size {
    i <= j and any first in 0..j { show_shift(gaugings, first, j, earlier, rating) }
  }
}

spec fn is_shifted_by(next: Rating?, at: Moment) -> Bool {
  next is some(rating) and rating.source is :shifted and rating.since <= at
}

// If a pair under the rating's own curve disagrees with it, then it's shifted by the time of the
// first. That leaves out the gaugings that were judged before the rating was made.
spec fn is_heeded(
  rating: Rating,
  before: Rating?,
  next: Rating?,
  curves: [(Moment, Curve)],
  gaugings: [(Moment, Gauging)],
) -> Bool {
  opaque

  every j in 0..gaugings.size {
    every i in 0..j {
      if is_pair(gaugings, i, j, rating)
          and rating.since <= gaugings[i].0
          and every (since, _) in curves { not (rating.since < since <= gaugings[j].0) } {
        is_shifted_by(next, gaugings[i].0) or is_spent(gaugings, i, before, rating)
      }
    }
  }
}

spec fn are_heeded(
  ratings: [Rating],
  curves: [(Moment, Curve)],
  gaugings: [(Moment, Gauging)],
) -> Bool {
  every k, rating in ratings {
    is_heeded(rating, ratings.get(k - 1), ratings.get(k + 1), curves, gaugings)
  }
}

pub fn review(curves: [(Moment, Curve)], gaugings: [(Moment, Gauging)]) -> Review {
  proved require is_in_order(curves) and is_in_order(gaugings)

  // **Dated curves.** Every curve that was entered is there from its time, and the rest are shifts.
  claim are_made_from(result.history.ratings, curves, gaugings)
  claim result.verdicts.size == gaugings.size

  // **Every pair.** Two gaugings in a row that disagree in the same direction always make a shift.
  claim are_heeded(result.history.ratings, curves, gaugings)

  var ratings = List<Rating>()
  var verdicts = List.filled(count_before(gaugings, curves.first()), Verdict.no_curve)
  for i, (since, curve) in curves {
    // The gaugings from before this curve have been judged, and no others.
    invariant is_count_before(verdicts.size, gaugings, curves.get(i))

    end = count_before(gaugings, curves.get(i + 1))
    entered = Rating { since, curve: Frozen.of(curve) }
    (made, judged) = find_shifts(entered, gaugings, verdicts.size, end)
    proof shifts_are_sound(ratings, made, curves, gaugings, i, verdicts.size, end)
    proof pairs_are_heeded(ratings, made, curves, gaugings, i, verdicts.size, end)
    ratings.append(made)
    verdicts.append(judged)
  }

  Review { history: History(ratings), verdicts }
}

// Counts the gaugings from before a curve, or all of them if there's none.
fn count_before(gaugings: [(Moment, Gauging)], curve: (Moment, Curve)?) -> Size {
  proved require is_in_order(gaugings)
  claim is_count_before(result, gaugings, curve)

  (since, _) = curve else return gaugings.size
  gaugings.partition_point(((at, _)) => at < since)
}

// Judges the gaugings from `start` until just before `end`, which were made under one curve, and
// returns that curve followed by the shifts that they show.
fn find_shifts(
  entered: Rating,
  gaugings: [(Moment, Gauging)],
  start: Size,
  end: Size,
) -> (List<Rating>, List<Verdict>) {
  require start <= end <= gaugings.size
  proved require is_in_order(gaugings)
  claim result.0.first() == entered and are_shifts(result.0, gaugings, start, end)
  claim result.1.size == end - start
  claim every k in 0..result.0.size { misses_no_pair(result.0, k, gaugings, start, end) }

  var ratings: List<Rating> = [entered], verdicts = List<Verdict>()
  var suspect: (Size, Shift)? = none
  spec var fresh: Int = start  // The first gauging since the last shift.
  for i in start..end {
    invariant ratings.first() == entered and are_shifts(ratings, gaugings, start, end)
    invariant verdicts.size == i - start
    invariant if suspect is some((first, first_shift)) {
      start <= first < i and is_suspect(gaugings, first, i, ratings[ratings.size - 1], first_shift)
    }

    invariant every k in 0..ratings.size - 1 { misses_no_pair(ratings, k, gaugings, start, end) }
    invariant start <= fresh <= i and are_spent(ratings, gaugings, start, fresh)
    invariant has_no_pair(gaugings, fresh, i, ratings[ratings.size - 1])
    invariant if suspect is some((first, _)) { fresh <= first }
    invariant every first in fresh..i {
      if is_unmatched(gaugings, first, i, ratings[ratings.size - 1]) { suspect?.0 == first }
    }

    current = ratings[ratings.size - 1]
    match fit(current, gaugings[i].1) {
      :beyond => verdicts.push(:beyond)
      :agrees => {
        verdicts.push(:agrees)
        suspect = none
      }
      :off(shift) => {
        if suspect is some((first, first_shift))
            and (first_shift > current.shift) == (shift > current.shift) {
          shifted = Rating {
            since: gaugings[first].0,
            curve: current.curve,
            shift: (first_shift + shift) / 2,
            source: :shifted,
          }

          proof one_more_shift(ratings, shifted, gaugings, start, end, first, i)
          proof pair_is_heeded(ratings, shifted, gaugings, start, end, fresh, first, i)
          spec fresh = i + 1
          ratings.push(shifted)
          verdicts[first - start] = :shifted
          verdicts.push(:shifted)
          suspect = none
        } else {
          verdicts.push(:suspect)
          suspect = (i, shift)
        }
      }
    }
  }

  (ratings, verdicts)
}

// **The entered curve.** Whichever rating is in force, it has the curve that was entered for then.
pub proof fn in_force_as_entered(
  curves: [(Moment, Curve)],
  gaugings: [(Moment, Gauging)],
  ratings: [Rating],
  at: Moment,
) {
  require is_in_order(curves) and are_made_from(ratings, curves, gaugings)
  require every k in 1..ratings.size { ratings[k - 1].since <= ratings[k].since }
  claim every k, rating in ratings {
    every i, curve in curves {
      if is_in_force(ratings, k, at) and is_entered_for(curves, i, at) {
        rating.curve.value == curve.1
      }
    }
  }

  claim (any rating in ratings { rating.since <= at }) == any curve in curves { curve.0 <= at }

  prove every k in 0..ratings.size {
    every j in 0..k { ratings[j].since <= ratings[k].since }
  }
}
