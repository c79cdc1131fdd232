// Compares the flows that field crews measure with a site's curves, and moves a curve up or down
// when they show that the riverbed has shifted.
//
// Shifts aren't saved. They're worked out from the curves and the gaugings in order of time, so the
// order in which those were entered makes no difference, and correcting one corrects its shifts.
import ./curve { Curve }
import ./ratings { History, Rating }
import ./units { Flow, Height, Shift }

// A gauging agrees with a curve if it's this close in either flow or height.
const flow_tolerance_percent = 10
const height_tolerance_mm = 10

pub data Gauging { height: Height, flow: Flow }

pub table Verdict | word: Str {
  agrees          | "agrees"
  suspect         | "suspect"  // It disagrees, but one gauging alone may be a mistake.
  shifted         | "shifted"  // It's one of two in a row that disagree in the same direction.
  beyond          | "beyond"   // Its flow is outside the curve, so it can't be compared.
  no_curve        | "no-curve"
}

// There's a verdict for each gauging.
pub data Review { history: History, verdicts: List<Verdict> }

// `off` holds the shift from the entered curve that would fit the gauging exactly.
type Fit = agrees | beyond | off(Shift)

fn fit(rating: Rating, gauging: Gauging) -> Fit {
  expected_height = rating.curve.height_for(gauging.flow) else return :beyond
  shift = gauging.height - expected_height
  is_close_in_flow = rating.rate(gauging.height).flow is some(flow)
    and (flow - gauging.flow).abs() * 100 <= gauging.flow * flow_tolerance_percent
  is_close_in_height = (shift - rating.shift).abs() <= height_tolerance_mm
  if is_close_in_flow or is_close_in_height { :agrees } else { :off(shift) }
}

// Both lists have to be in order of time.
pub fn review(curves: [(Moment, Curve)], gaugings: [(Moment, Gauging)]) -> Review {
  var ratings = List<Rating>()
  var verdicts = List.filled(
    gaugings.partition_point(((at, _)) => is_before(at, curves.first())),
    Verdict.no_curve,
  )
  for i, (since, curve) in curves {
    end = gaugings.partition_point(((at, _)) => is_before(at, curves.get(i + 1)))
    ratings.push(Rating { since, curve: Frozen.of(curve) })
    verdicts.append(add_shifts(edit ratings, gaugings[verdicts.size..end]))
  }

  Review { history: History(ratings), verdicts }
}

fn is_before(at: Moment, curve: (Moment, Curve)?) -> Bool {
  (since, _) = curve else return true
  at < since
}

// Judges the gaugings that were made under the last of the ratings, and adds the shifts that they
// show. A shift is the mean of what its two gaugings call for, and dates from the first of them.
fn add_shifts(edit ratings: List<Rating>, gaugings: [(Moment, Gauging)]) -> List<Verdict> {
  require not ratings.is_empty()

  var verdicts = List<Verdict>()
  var suspect: (Size, Shift)? = none
  for i, (_, gauging) in gaugings {
    current = ratings[ratings.size - 1]
    match fit(current, gauging) {
      :beyond => verdicts.push(:beyond)
      :agrees => {
        verdicts.push(:agrees)
        suspect = none
      }
      :off(shift) => {
        if suspect is some((first, first_shift))
            and (first_shift > current.shift) == (shift > current.shift) {
          ratings.push(Rating {
            since: gaugings[first].0,
            curve: current.curve,
            shift: (first_shift + shift) / 2,
            source: :shifted,
          })

          verdicts[first] = :shifted
          verdicts.push(:shifted)
          suspect = none
        } else {
          verdicts.push(:suspect)
          suspect = (i, shift)
        }
      }
    }
  }

  verdicts
}
