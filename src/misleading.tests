// Reports that could mislead a manager.
import random
import ./drawn { draw_kinds, draw_post, draw_river }
import ./hourly { Period }
import ./rivers { long_river, short_river }
import ./session {
  add_curves, ask, first_of_march, gauge_day, gauge_days, report_lines, report_on, reported, run,
  site_lines, state_after,
}
import ./state { State }
import ./units

// Each volume has to be within 0.01 ML.
fn expect_totals_near(edit state: State, volumes: [(Str, F64)]) {
  words = reported(edit state, "spring").words().map(word => Text(word))
  for (name, volume) in volumes {
    figures = words.filter_map(word => word.strip_prefix("{name}=")?.to_float())
    expect figures.size == 1 and (figures[0] - volume).abs() <= 0.01
  }
}

// ## An outage upstream

const measured_totals = [("delivered", 200.0), ("lost", 200.0), ("unverified", 0.0)]
const outage_totals = [("delivered", 111.348), ("lost", 52.083), ("unverified", 236.568)]

fn river_with_outage() -> State {
  var state = long_river()
  run(edit state, "PUMP farm upper")
  gauge_days(edit state, "farm", "09-28", "09-29", "0")
  gauge_days(edit state, "farm", "10-01", "10-04", "0")
  state
}

const outage_estimate = "ESTIMATE farm 2025-09-30T00:00:00+10:00 2025-10-01T00:00:00+10:00 0 idle"

test "a pump's silence on the day before a release leaves water below unverified, and not lost" {
  var state = river_with_outage()
  expect_totals_near(edit state, outage_totals)

  run(edit state, outage_estimate)
  expect_totals_near(edit state, measured_totals + [("estimated", 147.916)])
}

test "so does a pump that should have reported until the release began" {
  var state = long_river()
  before = reported(edit state, "spring")
  run(edit state, "PUMP farm upper\nSERVICE farm 2025-01-01 2025-09-30")
  expect_totals_near(edit state, outage_totals)

  run(edit state, "SERVICE farm 2025-01-01 2025-09-28")
  expect reported(edit state, "spring") == before
}

test "no reach loses more for want of a reading, wherever and whenever that's missing" (seed: u32) {
  var rng = random.new(seed)
  river = draw_river(edit rng)
  whole = report_on(river.entered(), "autumn")

  // A spread carries what it rounds off from one hour to the next. So in each of three reaches, a
  // gap can move a unit, which is 42 litres, into any of the 69 hours that a release takes to pass.
  for i, reach in report_on(river.with_outages(edit rng).entered(), "autumn").reaches {
    expect reach.passage.lost <= whole.reaches[i].passage.lost + 3 * 69
  }
}

// ## A second season

const seasons = ["SERVICE creek 2025-09-01 2025-12-31", "SERVICE creek 2026-09-01 2026-12-31"]

// The creek has no readings.
fn river_with_seasons(first: Int = 0) -> State {
  var state = short_river()
  run(edit state, "TRIBUTARY creek upper 0 1\n{seasons[first]}\n{seasons[1 - first]}")
  add_curves(edit state, ["creek"])
  state
}

test "a creek's second season leaves its first as it was" {
  var state = river_with_seasons(first: each(0, 1))
  expect reported(edit state, "spring")
    .contains(" delivered=0.000 pumped=0.000 passed=0.000 lost=0.000 unverified=1200.000 ")
  expect reported(edit state, "spring", "tributary creek").contains(" gaps=72 ")
  expect ask(edit state, "SITES").contains("upper 0 1\n{seasons.join("\n")}\nWETLAND")
}

test "a period replaces just those that it shares a day with" {
  var state = river_with_seasons()
  january = "SERVICE creek 2026-01-01 2026-01-31"
  run(edit state, january)
  expect ask(edit state, "SITES").contains("0 1\n{seasons[0]}\n{january}\n{seasons[1]}\nWETLAND")

  between = "SERVICE creek 2026-01-31 2026-09-01"
  run(edit state, between)
  expect ask(edit state, "SITES").contains("0 1\n{seasons[0]}\n{between}\nWETLAND")
}

test "a season can be taken back, and a creek with none always has to report" {
  var state = river_with_seasons()
  expect ask(edit state, "REMOVE SERVICE creek 2025-09-01") == "OK"
  expect reported(edit state, "spring").contains(" delivered=360.000 ")
  expect ask(edit state, "REMOVE SERVICE creek 2025-09-01") == "ERR no_entry"
  expect ask(edit state, "REMOVE SERVICE creek 2026-09-01") == "OK"
  expect reported(edit state, "spring").contains(" unverified=1200.000 ")
}

// ## A shifted curve

// Two gaugings in a flood move the site's curve down by 0.1 m.
fn gauge_flood(edit state: State, site: Str) {
  for day in [1, 2] {
    run(edit state, "GAUGING {site} 2025-03-0{day}T00:00:00+10:00 0.8 900")
  }
}

// Returns what FLOWS says of a height on 4 October.
fn flow_at(edit state: State, site: Str, height: Str) -> Text {
  session.deliver(edit state, "{site} 2025-10-04T00:00:00+10:00 {height}")
  reply = ask(edit state, "FLOWS {site} 2025-10-04T00:00:00+10:00 2025-10-05T00:00:00+10:00")
  reply.trim_prefix("OK 1\n2025-10-03T14:00:00Z {height} ")
}

test "a dry wetland that only a shift shows as watered is marked" {
  var state = short_river(lagoon: "0")
  gauge_flood(edit state, "lagoon")
  flows = ask(edit state, "FLOWS lagoon 2025-10-01T00:00:00+10:00 2025-10-04T00:00:00+10:00")
  expect flows.starts_with("OK 24\n") and flows.count(" 0.000 100.000 shifted") == 24
  expect ask(edit state, "WATERING lagoon 2025-10-01 2025-10-03")
      .count(" enough flow=100.000 data=marked ")
    == 3

  line = reported(edit state, "spring", "wetland lagoon")
  expect line.contains(" release=300.000 marked=300.000 all=300.000 beyond=72 ")
  expect line.contains(" marked_days=3 ")
}

test "a height is marked as shifted only at a wetland, and only if its flow is more than doubled" {
  (site, height, rated) = each(
    ("lagoon", "0.099", "199.000 shifted"),
    ("lagoon", "0.100", "200.000 within"),
    ("lagoon", "-0.050", "50.000 shifted"),
    ("lagoon", "-0.100", "0.000 within"),
    ("lagoon", "-0.200", "0.000 below"),
    ("bridge", "0.000", "100.000 within"),
  )
  var state = short_river(lagoon: "0")
  gauge_flood(edit state, site)
  expect flow_at(edit state, site, height) == rated
}

// Returns each reading's flow, in thousandths, and its mark.
fn flows_at(edit state: State, site: Str) -> List<(Int, Text)> {
  lines = ask(edit state, "FLOWS {site} 2025-10-01T00:00:00Z 2025-10-09T00:00:00Z").lines()
  lines[1..].map(line => {
    [_, _, flow, mark] = line.words().list() else panic("a line has four words")
    (units.parse_thousandths(flow) else panic("it has a flow"), Text(mark))
  })
}

test "whatever crews measure, a wetland's good data is at most twice what its own curve gives" (
  seed: u32,
) {
  // The river's gauge has the same record as the lagoon, and so has a pool that's never gauged.
  var state = state_after("""
    DAM top
    REACH upper top 0 1
    GAUGE bridge upper
    WETLAND lagoon upper 100
    WETLAND pool upper 50
    """)
  var rng = random.new(seed)
  curve = "0.{rng.below(3)}:{10 * rng.below(3)} 0.5:{rng.between(50, 400)} 1:1000"
  heights = List.filled_by(4, _ => units.format_thousandths(rng.between(-200, 600)))
  for site in ["bridge", "lagoon", "pool"] {
    run(edit state, "CURVE {site} 2025-01-01T00:00:00Z {curve}")
    for i, height in heights { gauge_day(edit state, site, "2025-10-0{i + 2}", height) }
  }

  for day in ["03-01", "03-02", "10-03", "10-04"] {
    gauging = "2025-{day}T00:00:00Z 0.{rng.below(10)} {rng.below(1_000)}"
    run(edit state, "GAUGING bridge {gauging}\nGAUGING lagoon {gauging}")
  }

  (river, ungauged) = (flows_at(edit state, "bridge"), flows_at(edit state, "pool"))
  for i, (flow, mark) in flows_at(edit state, "lagoon") {
    expect flow == river[i].0
    expect mark
      == if river[i].1 == "within" and flow > 2 * ungauged[i].0 { "shifted" } else { river[i].1 }
  }

  // The pool needs half as much.
  pool_days = ask(edit state, "WATERING pool 2025-10-02 2025-10-05").lines()
  for i, day in ask(edit state, "WATERING lagoon 2025-10-02 2025-10-05").lines() {
    if day.contains(" enough ") and day.contains("=good ") {
      expect pool_days[i].contains(" enough ")
    }
  }
}

// ## Which site to repair

test "a distant creek's line has the hours whose water could meet the release" {
  var state = state_after("""
    DAM top
    REACH upper top 24 1
    TRIBUTARY creek upper 24 1
    WETLAND marsh upper 300
    RELEASE spring top 2025-10-01 2025-10-01 400
    """)
  add_curves(edit state, ["top", "creek", "marsh"])
  gauge_days(edit state, "top", "10-01", "10-01", "0.4")
  gauge_days(edit state, "creek", "10-02", "10-02", "0.05")
  gauge_days(edit state, "marsh", "10-02", "10-02", "0.42")
  expect reported(edit state, "spring").contains(" unverified=400.000 ")
  expect reported(edit state, "spring", "tributary creek").contains(" all=0.000 beyond=0 gaps=24 ")

  run(edit state, "ESTIMATE creek 2025-10-01T00:00:00+10:00 2025-10-02T00:00:00+10:00 100 x")
  expect reported(edit state, "spring").contains(" delivered=320.000 ")
  expect reported(edit state, "spring").ends_with(" estimated=320.000")
  expect reported(edit state, "spring", "tributary creek")
    .ends_with(" all=100.000 beyond=0 gaps=0 estimated=0.000 filled=24")
}

test "a pump's line has an outage whose water meets the release in the reach below" {
  var state = river_with_outage()
  expect reported(edit state, "spring", "pump farm").ends_with(" gaps=24 estimated=0.000 filled=0")

  run(edit state, outage_estimate)
  expect reported(edit state, "spring", "pump farm").ends_with(" gaps=0 estimated=0.000 filled=24")
}

test "a retired pump's line goes back as far as the reach below spreads its water" {
  var state = long_river()
  run(edit state, "PUMP farm upper")
  for (last_day, gaps) in [(30, 47), (28, 0)] {
    run(edit state, "SERVICE farm 2025-01-01 2025-09-{last_day}")
    expect reported(edit state, "spring", "pump farm").contains(" gaps={gaps} ")
  }
}

test "every line covers the hours that a slow model finds, as far as they've come" (seed: u32) {
  var rng = random.new(seed)
  river = draw_river(edit rng).with_outages(edit rng, most: 100)
  var state = river.entered()
  for post in river.posts[1..] {
    from = first_of_march + 1h * rng.between(-60, 60)
    run(edit state, "ESTIMATE {post.name} {from} {from + 1h * rng.between(1, 60)} 50 x")
  }

  end = rng.between(-20, drawn.end_hour)
  now = first_of_march + 1h * end
  period = Period {
    start: first_of_march + 1h * drawn.first_hour,
    hours: end - drawn.first_hour,
    now,
  }

  for line in site_lines(report_on(state, "autumn", now)) {
    record = state.hours_at(line.name, period)
    (own, meeting) = river.hours_of(line.kind)
    counted = meeting.filter_map(hour => record.get(hour - drawn.first_hour)?.quality)
    expect line.all_water == own.filter_map(hour => record.get(hour - drawn.first_hour)?.flow).sum()
    expect line.marked_hours == counted.count(it => it.is_marked)
    expect line.gap_hours == counted.count(it => it.has_gap)
    expect line.filled_hours == counted.count(it => it.is_estimated)
  }
}

test "if any water is unverified, some line has gaps" (seed: u32) {
  var rng = random.new(seed), river = draw_river(edit rng)
  for edit post in river.posts {
    // A tributary's flood is a gap, and would hide the outages.
    if post.kind is :tributary(_, _) {
      post.readings = post.readings.map(((at, flow)) => (at, min(flow, 500)))
    }
  }

  report = report_on(river.with_outages(edit rng, most: 2).entered(), "autumn")
  expect report.totals().unverified == 0 or site_lines(report).any(line => line.gap_hours > 0)
}

// ## Extending the river

const empty_reach = "reach lower lost=0.000 unverified=0.000 travelling=0.000"

test "a reach for next year's weir leaves an old report as it was" {
  var state = short_river()
  before = ask(edit state, "REPORT spring").trim_prefix("OK 5\n")
  expect before.contains(" delivered=360.000 pumped=0.000 passed=750.000 lost=90.000 ")

  run(edit state, "REACH lower bridge 0 1")
  expect ask(edit state, "REPORT spring") == "OK 6\n{before}\n{empty_reach}"

  run(edit state, "GAUGE weir lower\nSERVICE weir 2026-06-01 2099-12-31")
  weir = "gauge weir release=0.000 marked=0.000 all=0.000 beyond=0 gaps=0 estimated=0.000 filled=0"
  expect ask(edit state, "REPORT spring") == "OK 7\n{before}\n{empty_reach}\n{weir}"

  run(edit state, "SERVICE weir 2025-10-03 2099-12-31")
  expect reported(edit state, "spring").contains(" passed=0.000 lost=590.000 unverified=250.000 ")
  expect reported(edit state, "spring", "gauge weir").contains(" gaps=24 ")
}

// The release was yesterday, and is due on 30 January.
test "water is still travelling towards a wetland that will have to report when it arrives" {
  var state = state_after("""
    DAM top
    REACH upper top 720 1
    WETLAND lagoon upper 100
    RELEASE spring top 2029-12-31 2029-12-31 400
    """)
  add_curves(edit state, ["top", "lagoon"])
  gauge_day(edit state, "top", "2029-12-31", "0.4")
  travelling = " passed=0.000 lost=0.000 unverified=0.000 travelling=400.000 "
  expect reported(edit state, "spring").contains(travelling)

  run(edit state, "SERVICE lagoon 2030-01-30 2030-01-30")
  expect reported(edit state, "spring").contains(travelling)
}

test "reaches that nobody was watching add lines to a report, and change none" (seed: u32) {
  var rng = random.new(seed), river = draw_river(edit rng).with_outages(edit rng, most: 20)
  var state = river.entered()
  now = first_of_march + 1h * rng.below(drawn.end_hour)
  before = report_lines(state, "autumn", now)
  river.extend_idly(edit state, edit rng)

  after = report_lines(state, "autumn", now)
  expect after[..before.size] == before[..]
  expect after.count(line => line.starts_with("reach ")) == river.travels.size
  for line in after[before.size..] {
    expect line.ends_with(" lost=0.000 unverified=0.000 travelling=0.000")
      or line.contains(" release=0.000 marked=0.000 ")
  }
}

test "a site that was idle in every hour that its gaps could count changes no total" (seed: u32) {
  var rng = random.new(seed)
  watched = draw_river(edit rng).with_outages(edit rng)
  var state = watched.entered(), river = copy watched
  if rng.below(2) == 0 { river.extend_idly(edit state, edit rng) }
  now = first_of_march + 1h * rng.below(drawn.end_hour)
  before = report_on(state, "autumn", now).totals()

  number = rng.between(1, river.travels.size)
  kind = draw_kinds(edit rng, number)[rng.below(3)]
  (_, counted) = (if number <= watched.travels.size { watched } else { river }).hours_of(kind)
  draw_post(edit rng, "added", kind).enter_idle(edit state, counted)
  expect report_on(state, "autumn", now).totals() == before
}

// The release could be passing the weir from 06:00 on 1 October until 06:00 on the 4th.
test "a reach is followed if it has a reading, an estimate or service for any of the release's time" {
  (record, is_followed) = each(
    ("weir 2025-10-01T03:00:00+10:00 0", false),
    ("weir 2025-10-01T03:00:01+10:00 0", true),
    ("weir 2025-10-04T05:59:59+10:00 0", true),
    ("weir 2025-10-04T06:00:00+10:00 0", false),
    ("ESTIMATE weir 2025-10-01T00:00:00+10:00 2025-10-01T06:00:00+10:00 0 x", false),
    ("ESTIMATE weir 2025-10-01T00:00:00+10:00 2025-10-01T06:00:01+10:00 0 x", true),
    ("ESTIMATE weir 2025-10-04T05:59:59+10:00 2025-10-05T00:00:00+10:00 0 x", true),
    ("ESTIMATE weir 2025-10-04T06:00:00+10:00 2025-10-05T00:00:00+10:00 0 x", false),
    ("SERVICE weir 2025-09-01 2025-09-30", false),
    ("SERVICE weir 2025-09-01 2025-10-01", true),
    ("SERVICE weir 2025-10-04 2025-10-31", true),
    ("SERVICE weir 2025-10-05 2025-10-31", false),
    ("TRIBUTARY creek lower 0 1", false),
    ("PUMP farm lower", true),
    ("REACH last weir 0 1\nWETLAND marsh last 1", true),
  )
  var state = short_river()
  run(edit state, "REACH lower bridge 6 1\nGAUGE weir lower\nSERVICE weir 2026-06-01 2099-12-31")

  // A withdrawal doesn't make a site silent.
  run(edit state, "WITHDRAW weir 2025-01-01T00:00:00Z 2026-01-01T00:00:00Z x")
  if record.starts_with("weir") {
    session.deliver(edit state, record)
  } else {
    run(edit state, record)
  }

  expect reported(edit state, "spring")
    .contains(if is_followed { " passed=0.000 " } else { " passed=750.000 " })
  expect (reported(edit state, "spring", "reach lower") != empty_reach) == is_followed
}

test "if no reach was watched, the release has all passed, and the creek still has its line" {
  var state = state_after("""
    DAM top
    REACH upper top 0 2
    TRIBUTARY creek upper 0 1
    RELEASE spring top 2025-10-01 2025-10-01 400
    """)
  add_curves(edit state, ["top", "creek"])
  gauge_days(edit state, "top", "10-01", "10-01", "0.4")
  gauge_days(edit state, "creek", "10-01", "10-01", "0.05")
  expect ask(edit state, "REPORT spring") == """
    OK 4
    total released=400.000 delivered=0.000 pumped=0.000 passed=400.000 lost=0.000 unverified=0.000 travelling=0.000 estimated=0.000
    dam top release=400.000 marked=0.000 all=400.000 beyond=0 gaps=0 estimated=0.000 filled=0
    reach upper lost=0.000 unverified=0.000 travelling=0.000
    tributary creek release=0.000 marked=0.000 all=50.000 beyond=0 gaps=1 estimated=0.000 filled=0
    """
}
