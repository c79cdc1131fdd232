// Water that a missing reading leaves unverified, and how a report says which site to repair.
import random
import ./drawn { draw_river }
import ./hourly { Period }
import ./rivers { long_river }
import ./session {
  add_curves, first_of_march, gauge_days, report_on, reported, run, site_lines, state_after,
}
import ./state { State }

// ## An outage upstream

// Each volume has to be within 0.01 ML.
fn expect_totals_near(edit state: State, volumes: [(Str, F64)]) {
  words = reported(edit state, "spring").words().map(word => Text(word))
  for (name, volume) in volumes {
    figures = words.filter_map(word => word.strip_prefix("{name}=")?.to_float())
    expect figures.size == 1 and (figures[0] - volume).abs() <= 0.01
  }
}

const measured_totals = [("delivered", 200.0), ("lost", 200.0), ("unverified", 0.0)]
const outage_totals = [("delivered", 111.348), ("lost", 52.083), ("unverified", 236.568)]

fn river_with_outage() -> State {
  var state = long_river()
  run(edit state, "PUMP farm upper")
  gauge_days(edit state, "farm", "09-28", "09-29", "0")
  gauge_days(edit state, "farm", "10-01", "10-04", "0")
  state
}

const outage_estimate = "ESTIMATE farm 2025-09-30T00:00:00+10:00 2025-10-01T00:00:00+10:00 0 idle"

test "a pump's silence on the day before a release leaves water below unverified, and not lost" {
  var state = river_with_outage()
  expect_totals_near(edit state, outage_totals)

  run(edit state, outage_estimate)
  expect_totals_near(edit state, measured_totals + [("estimated", 147.916)])
}

test "so does a pump that should have reported until the release began" {
  var state = long_river()
  before = reported(edit state, "spring")
  run(edit state, "PUMP farm upper\nSERVICE farm 2025-01-01 2025-09-30")
  expect_totals_near(edit state, outage_totals)

  run(edit state, "SERVICE farm 2025-01-01 2025-09-28")
  expect reported(edit state, "spring") == before
}

test "no reach loses more for want of a reading, wherever and whenever that's missing" (seed: u32) {
  var rng = random.new(seed)
  river = draw_river(edit rng)
  whole = report_on(river.entered(), "autumn")

  // A spread carries what it rounds off from one hour to the next. So in each of three reaches, a
  // gap can move a unit, which is 42 litres, into any of the 69 hours that a release takes to pass.
  for i, reach in report_on(river.with_outages(edit rng).entered(), "autumn").reaches {
    expect reach.passage.lost <= whole.reaches[i].passage.lost + 3 * 69
  }
}

// ## Which site to repair

test "a distant creek's line has the hours whose water could meet the release" {
  var state = state_after("""
    DAM top
    REACH upper top 24 1
    TRIBUTARY creek upper 24 1
    WETLAND marsh upper 300
    RELEASE spring top 2025-10-01 2025-10-01 400
    """)
  add_curves(edit state, ["top", "creek", "marsh"])
  gauge_days(edit state, "top", "10-01", "10-01", "0.4")
  gauge_days(edit state, "creek", "10-02", "10-02", "0.05")
  gauge_days(edit state, "marsh", "10-02", "10-02", "0.42")
  expect reported(edit state, "spring").contains(" unverified=400.000 ")
  expect reported(edit state, "spring", "tributary creek").contains(" all=0.000 beyond=0 gaps=24 ")

  run(edit state, "ESTIMATE creek 2025-10-01T00:00:00+10:00 2025-10-02T00:00:00+10:00 100 x")
  expect reported(edit state, "spring").contains(" delivered=320.000 ")
  expect reported(edit state, "spring").ends_with(" estimated=320.000")
  expect reported(edit state, "spring", "tributary creek")
    .ends_with(" all=100.000 beyond=0 gaps=0 estimated=0.000 filled=24")
}

test "a pump's line has an outage whose water meets the release in the reach below" {
  var state = river_with_outage()
  expect reported(edit state, "spring", "pump farm").ends_with(" gaps=24 estimated=0.000 filled=0")

  run(edit state, outage_estimate)
  expect reported(edit state, "spring", "pump farm").ends_with(" gaps=0 estimated=0.000 filled=24")
}

test "a retired pump's line goes back as far as the reach below spreads its water" {
  var state = long_river()
  run(edit state, "PUMP farm upper")
  for (last_day, gaps) in [(30, 47), (28, 0)] {
    run(edit state, "SERVICE farm 2025-01-01 2025-09-{last_day}")
    expect reported(edit state, "spring", "pump farm").contains(" gaps={gaps} ")
  }
}

test "every line covers the hours that a slow model finds, as far as they've come" (seed: u32) {
  var rng = random.new(seed)
  river = draw_river(edit rng).with_outages(edit rng, most: 100)
  var state = river.entered()
  for post in river.posts[1..] {
    from = first_of_march + 1h * rng.between(-60, 60)
    run(edit state, "ESTIMATE {post.name} {from} {from + 1h * rng.between(1, 60)} 50 x")
  }

  end = rng.between(-20, drawn.end_hour)
  now = first_of_march + 1h * end
  period = Period {
    start: first_of_march + 1h * drawn.first_hour,
    hours: end - drawn.first_hour,
    now,
  }

  for line in site_lines(report_on(state, "autumn", now)) {
    record = session.hours_at(state, line.name, period)
    (own, meeting) = river.hours_of(line.kind)
    counted = meeting.filter_map(hour => record.get(hour - drawn.first_hour)?.quality)
    expect line.all_water == own.filter_map(hour => record.get(hour - drawn.first_hour)?.flow).sum()
    expect line.marked_hours == counted.count(it => it.is_marked)
    expect line.gap_hours == counted.count(it => it.has_gap)
    expect line.filled_hours == counted.count(it => it.is_estimated)
  }
}

test "if any water is unverified, some line has gaps" (seed: u32) {
  var rng = random.new(seed), river = draw_river(edit rng)
  for edit post in river.posts {
    // A tributary's flood is a gap, and would hide the outages.
    if post.kind is :tributary(_, _) {
      post.readings = post.readings.map(((at, flow)) => (at, min(flow, 500)))
    }
  }

  report = report_on(river.with_outages(edit rng, most: 2).entered(), "autumn")
  expect report.totals().unverified == 0 or site_lines(report).any(line => line.gap_hours > 0)
}
