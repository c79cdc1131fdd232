import ./session { add_curves, ask, deliver, gauge_hours, state_after }
import ./state { State }

// At the marsh, each metre is 100 ML/day.
fn marsh() -> State {
  state_after("""
    DAM dam
    REACH reach dam 0 1
    WETLAND marsh reach 100
    CURVE marsh 2020-01-01T00:00:00Z 0:0 2:200
    """)
}

test "a spell is broken by a short day, or by one that the gaps leave unknown" {
  var state = marsh()
  gauge_hours(edit state, "marsh", [
    (24, "1"),
    (23, "1"),
    (1, "0.999"),
    (12, "0"),
    (12, "2"),
    (24, "2.5"),
  ])

  // The last reading stands for two more hours, and these for three each.
  deliver(edit state, "marsh 2020-03-05T09:00:00+10:00 7 2020-03-06T09:00:00+10:00 2")
  expect ask(edit state, "WATERING marsh 2020-03-01 2020-03-06") == """
    OK 7
    2020-03-01 enough flow=100.000 data=good with_estimates=100.000
    2020-03-02 short flow=99.995 data=good with_estimates=99.995
    2020-03-03 enough flow=100.000 data=good with_estimates=100.000
    2020-03-04 enough flow=250.000 data=marked with_estimates=250.000
    2020-03-05 enough flow=108.333 data=missing,marked with_estimates=108.333
    2020-03-06 unknown flow=25.000 data=missing with_estimates=25.000
    longest days=3 from=2020-03-03 marked_days=2 days_with_estimates=3
    """
}

test "a day that has enough only by a height beyond the curve is marked, even if it has a gap" {
  var state = marsh()
  deliver(edit state, "marsh 2020-03-01T09:00:00+10:00 30")
  expect ask(edit state, "WATERING marsh 2020-03-01 2020-03-01").lines()[1]
    == "2020-03-01 enough flow=375.000 data=missing,marked with_estimates=375.000"
}

test "of two equal spells, the earlier is given" {
  var state = marsh()
  gauge_hours(edit state, "marsh", [(24, "0"), (48, "1"), (24, "0"), (48, "1")])
  expect ask(edit state, "WATERING marsh 2020-03-01 2020-03-09")
    .ends_with("days=2 from=2020-03-02 marked_days=0 days_with_estimates=2")
}

test "days far in the future are unknown" {
  var state = marsh()
  expect ask(edit state, "WATERING marsh 9999-12-31 9999-12-31")
    == "OK 2\n9999-12-31 unknown flow=0.000 data=missing with_estimates=0.000\nlongest days=0 from=- marked_days=0 days_with_estimates=0"
}

test "only a wetland has days to count, and ten years at a time" {
  var state = marsh()
  (line, reason) = each(
    ("WATERING dam 2020-03-01 2020-03-01", "wrong_kind"),
    ("WATERING marsh 2020-03-02 2020-03-01", "backward"),
    ("WATERING marsh 2020-02-30 2020-03-01", "bad_date"),
    ("WATERING marsh 2010-01-01 2020-03-01", "too_many"),
  )
  expect ask(edit state, line) == "ERR {reason}"
}

// The marsh is dry but for one wild height, in the morning before the release can have come.
test "a spell is marked if it rests on a height beyond the curve, whenever in the day that was" {
  var state = state_after("""
    DAM dam
    REACH reach dam 12 1
    WETLAND marsh reach 300
    RELEASE autumn dam 2020-03-01 2020-03-01 400
    """)
  add_curves(edit state, ["dam", "marsh"], year: 2020)
  gauge_hours(edit state, "dam", [(24, "0.4"), (24, "0")])
  gauge_hours(edit state, "marsh", [(1, "8"), (47, "0")])
  expect ask(edit state, "REPORT autumn").ends_with(
    "all=0.000 beyond=0 gaps=0 estimated=0.000 filled=0 days=1 from=2020-03-01 marked_days=1 days_with_estimates=1"
  )
}
