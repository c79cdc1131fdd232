import ./curve { Point }
import ./session { ask, run, state_after }

fn line_to(flow: units.Flow, since: Int) -> Rating {
  line = Curve { points: [Point { height: 0, flow: 0 }, Point { height: 1_000, flow }] }
  Rating { since: Moment.from_seconds(since), curve: Frozen.of(line) }
}

test "a curve is in force from its very second, until the next" {
  history = History([line_to(100, since: 10), line_to(200, since: 20)])
  flows = [9, 10, 19, 20, 9_999_999_999].map(
    at => history.in_force(Moment.from_seconds(at))?.rate(1_000).flow
  )
  expect flows == [none, some(100), some(100), some(200), some(200)]
}

test "curves are listed by date, and one with the same date corrects another" {
  var state = state_after("DAM dam")
  run(edit state, """
    CURVE dam 2020-06-01T00:00:00Z 0:0 1:50
    CURVE dam 2020-01-01T10:00:00+10:00 -0.5:0 1:100 2.25:400.5
    CURVE dam 2020-06-01T00:00:00Z 0:0 1:60
    """)
  expect ask(edit state, "CURVES dam") == """
    OK 2
    2020-01-01T00:00:00Z entered -0.500:0.000 1.000:100.000 2.250:400.500
    2020-06-01T00:00:00Z entered 0.000:0.000 1.000:60.000
    """
}

test "a curve has to rise, and belong to a site that measures heights" {
  var state = state_after("DAM dam\nREACH reach dam 1 1\nPUMP pump reach")
  (line, reason) = each(
    ("CURVE dam 2020-01-01T00:00:00Z 0:0", "bad_curve"),
    ("CURVE dam 2020-01-01T00:00:00Z 0:0 0:1", "bad_curve"),
    ("CURVE dam 2020-01-01T00:00:00Z 0:1 1:1", "bad_curve"),
    ("CURVE dam 2020-01-01T00:00:00Z 1:1 0:0", "bad_curve"),
    ("CURVE dam 2020-01-01T00:00:00Z 0:0 1", "bad_curve"),
    ("CURVE dam 2020-01-01T00:00:00Z 0:0 3000.001:1", "bad_height"),
    ("CURVE dam 2020-01-01 0:0 1:1", "bad_time"),
    ("CURVE dam 2020-01-01T00:00:00.5Z 0:0 1:1", "bad_time"),
    ("CURVE pump 2020-01-01T00:00:00Z 0:0 1:1", "wrong_kind"),
    ("CURVE nowhere 2020-01-01T00:00:00Z 0:0 1:1", "no_site"),
    ("CURVES nowhere", "no_site"),
  )
  expect ask(edit state, line) == "ERR {reason}"
}
