import ./curve { Point }
import ./session { ask, deliver, gauge_day, run, state_after }
import ./state { State }
import ./units { Name }

// At this site, each centimetre is 10 ML/day.
fn site() -> State {
  state_after("DAM dam\nCURVE dam 2020-01-01T00:00:00Z 0:0 2:2000")
}

fn day(number: Int) -> Text { "2020-01-{number.zero_pad(2)}T00:00:00Z" }

// Enters a gauging on each day from the 2nd, and returns the verdicts as they finally stand.
fn verdicts_of(edit state: State, gaugings: [Str]) -> Text {
  for i, gauging in gaugings { run(edit state, "GAUGING dam {day(i + 2)} {gauging}") }
  state.review(Name("dam")).verdicts.map(it => it.word).join(" ")
}

test "two gaugings that disagree shift the curve, from the time of the first" {
  var state = site()
  deliver(edit state, "dam {day(4)} 1 {day(5)} 1 {day(10)} 0.1 {day(11)} 2.2")
  expect ask(edit state, "GAUGING dam {day(5)} 1 800") == "OK suspect"
  expect ask(edit state, "GAUGING dam {day(9)} 1.5 1200") == "OK shifted"
  expect ask(edit state, "CURVES dam").ends_with("\n{day(5)} shifted 0.250")
  expect ask(edit state, "GAUGINGS dam")
    == "OK 2\n{day(5)} 1.000 800.000 shifted\n{day(9)} 1.500 1200.000 shifted"
  expect ask(edit state, "FLOWS dam {day(1)} {day(31)}") == """
    OK 4
    {day(4)} 1.000 1000.000 within
    {day(5)} 1.000 750.000 within
    {day(10)} 0.100 0.000 below
    {day(11)} 2.200 1950.000 within
    """
}

test "only two in a row, off in the same direction, make a shift" {
  var state = site()
  (gaugings, verdicts) = each(
    (["1.1 1000", "0.9 1000", "0.02 10"], "agrees agrees agrees"),
    (["1.101 1000", "1 1000", "0.021 10"], "suspect agrees suspect"),
    (["1 800", "1 1200", "1 800"], "suspect suspect suspect"),
    (["1 800", "1 1200", "1 1200"], "suspect shifted shifted"),
    (["1 800", "3 2001", "1 800"], "shifted beyond shifted"),
    (["1 800", "1 800", "1.2 1000"], "shifted shifted agrees"),
    (["-0.2 100", "-0.2 100", "0 300"], "shifted shifted agrees"),
  )
  expect verdicts_of(edit state, gaugings) == verdicts
}

test "a bed can shift back" {
  var state = site()
  _ = verdicts_of(edit state, ["1 800", "1 800", "1 1000", "1 1000"])
  expect ask(edit state, "CURVES dam").ends_with("{day(2)} shifted 0.200\n{day(4)} shifted 0.000")
}

test "a new curve starts afresh, and a corrected gauging takes its shift away" {
  var state = site()
  run(edit state, "CURVE dam {day(5)} 0:0 2:2000")
  expect verdicts_of(edit state, ["1 800", "1 800", "1 600", "1 600"])
    == "shifted shifted suspect suspect"
  expect ask(edit state, "GAUGING dam {day(3)} 1 1000") == "OK agrees"
  expect not ask(edit state, "CURVES dam").contains("shifted")
}

test "a gauging needs a site that measures heights, and a time that has come" {
  var state = site()
  run(edit state, "REACH reach dam 1 1\nPUMP pump reach")
  expect ask(edit state, "GAUGING dam 2019-01-01T00:00:00Z 1 1") == "OK no-curve"
  expect ask(edit state, "GAUGING pump {day(2)} 1 1") == "ERR wrong_kind"
  expect ask(edit state, "GAUGING dam 2031-01-01T00:00:00Z 1 1") == "ERR future"
}

test "a shift never reaches back past the gauging before the one that confirms it" (
  gaugings: [Gauging],
  height: Height,
) {
  dated = List.filled_by(gaugings.size, i => (Moment.from_seconds(i), gaugings[i]))
  line = Curve {
    points: [Point { height: 0, flow: 0 }, Point { height: 1_000, flow: units.max_flow }],
  }

  curves = [(Moment.epoch(), line)]
  for known in 2..dated.size {
    at = Moment.from_seconds(known - 2)
    expect review(curves, dated[..known]).history.in_force(at)?.rate(height)
      == review(curves, dated).history.in_force(at)?.rate(height)
  }
}

// ## Flows outside the curve

fn inlet(curve: Str = "1:100 2:500 3:1500") -> State {
  state_after("""
    DAM dam
    REACH reach dam 0 1
    WETLAND inlet reach 300
    CURVE inlet 2025-01-01T00:00:00+10:00 {curve}
    """)
}

// Enters a gauging on each day from 1 September, and returns what the crew is told of each.
fn replies_to(edit state: State, gaugings: [Str]) -> Text {
  var replies = List<Text>()
  for i, gauging in gaugings {
    reply = ask(edit state, "GAUGING inlet 2025-09-0{i + 1}T10:00:00+10:00 {gauging}")
    replies.push(reply.trim_prefix("OK "))
  }

  replies.join(" ")
}

test "an inlet that has silted up isn't reported as watered" {
  var state = inlet()
  expect replies_to(edit state, ["2.2 20", "2.2 20"]) == "suspect shifted"
  expect ask(edit state, "CURVES inlet").ends_with("\n2025-09-01T00:00:00Z shifted 1.400")

  gauge_day(edit state, "inlet", "2025-10-01", "2.2")
  flows = ask(edit state, "FLOWS inlet 2025-10-01T00:00:00+10:00 2025-10-02T00:00:00+10:00").lines()
  expect flows[0] == "OK 8" and flows[1..].all(line => line.ends_with("Z 2.200 20.000 below"))
  expect ask(edit state, "WATERING inlet 2025-10-01 2025-10-01").lines()[1]
    == "2025-10-01 short flow=20.000 data=marked with_estimates=20.000"
}

test "a flow outside the curve can be either one of a pair" {
  var state = inlet()
  pair = each(["2.5 1800", "2.5 1400"], ["2.5 1400", "2.5 1800"])
  expect replies_to(edit state, pair) == "suspect shifted"
  expect ask(edit state, "CURVES inlet").ends_with(" shifted -0.600")
}

test "a flow outside the curve that agrees comes between two that don't" {
  var state = inlet()
  expect replies_to(edit state, ["2 300", "3 1550", "2 300", "3.5 4000", "0.5 20"])
    == "suspect agrees suspect beyond beyond"
  expect not ask(edit state, "CURVES inlet").contains("shifted")
}

test "a flow outside the curve is compared at the heights that the shifted curve covers" {
  var state = inlet()
  (gauging, verdict) = each(
    ("1.499 20", "beyond"),
    ("1.5 20", "suspect"),
    ("3.5 4000", "suspect"),
    ("3.501 4000", "beyond"),
  )
  expect replies_to(edit state, ["2.5 500", "2.5 500", gauging]) == "suspect shifted {verdict}"
}

test "the extended line's height is rounded down, on either side of the curve" {
  var state = inlet()
  (gauging, shift) = each(("2 99.999", "1.001"), ("2 1500.999", "-1.000"))
  expect replies_to(edit state, [gauging, gauging]) == "suspect shifted"
  expect ask(edit state, "CURVES inlet").ends_with(" shifted {shift}")
}

test "a gauging is passed over if the extended line gives a height that no river has" {
  (curve, gaugings, verdicts) = each(
    ("0:0 1:1", ["0.5 5000"][..], "beyond"),
    ("0:0 1:1", ["0.5 3000.001", "0.5 3000"][..], "beyond suspect"),
    ("0:200 1:201", ["0.5 99.999", "0.5 100"][..], "beyond suspect"),
    // The line moves with the curve, here by 1 m and by 30 m.
    ("0:0 1:1", ["2 1", "2 1", "2 2999.001", "2 2999"][..], "suspect shifted beyond suspect"),
    (
      "0:200 1:201",
      ["31 201", "31 201", "31 69.999", "31 70"][..],
      "suspect shifted beyond suspect",
    ),
  )
  var state = inlet(curve)
  expect replies_to(edit state, gaugings) == verdicts
}

test "a curve that has moved as far as heights go can move as far again" {
  var state = inlet("-100:5000 -99:5001")
  expect replies_to(edit state, ["3000 5000", "3000 5000", "3000 1900", "3000 1900"])
    == "suspect shifted suspect shifted"
  expect ask(edit state, "CURVES inlet").ends_with(" shifted 6200.000")
}

// ## What crews measure

// A visit can move a curve down by 84 m, so from here three can't take it below -100 m.
const bed = 200_000

// Each step raises the curve by up to 26 cm, and by 1 to 67 ML/day.
fn curve_rising(lowest: u16, steps: [(u8, u16)]) -> Curve {
  var points: List<Point> = [Point { height: bed, flow: lowest }]
  for (higher, more) in steps {
    top = points[points.size - 1]
    points.push(Point { height: top.height + higher + 1, flow: top.flow + more + 1_000 })
  }

  Curve { points }
}

test "a height within the curve gives any flow that crews have twice measured there" (
  lowest: u16,
  steps: [(u8, u16); 3],
  visits: [(u16, u16, u8); 3],
) {
  curve = curve_rising(lowest, steps)
  curves = [(Moment.epoch(), curve)]
  var gaugings = List<(Moment, Gauging)>(), shift = 0
  for (place, measured, times) in visits {
    height = bed + shift + place % (curve.points[3].height - bed + 1)
    flow = Int(measured) * (times % 6)
    for _ in 0..2 {
      gaugings.push((Moment.from_seconds(gaugings.size), Gauging { height, flow }))
    }

    ratings = review(curves, gaugings).history.ratings
    rating = ratings[ratings.size - 1]
    shift = rating.shift

    // It's right to within 10% of the flow, or a centimetre of the height.
    expect rating.rate(height).flow is some(given)
      and rating.rate(height - 10).flow is some(lower)
      and rating.rate(height + 11).flow is some(higher)
      and ((given - flow).abs() * 10 <= flow or lower <= flow <= higher)
  }
}
