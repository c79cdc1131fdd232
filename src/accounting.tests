import random
import ./drawn { Few, Line, Post, River, each_hour, reach }
import ./rivers { march_river, marsh_and_creek }
import ./session {
  add_curves, ask, first_of_march, gauge_day, gauge_hours, report_lines, report_on, reported, run,
  state_after,
}

test "a release is followed past a tributary and a pump to a wetland" {
  var state = march_river()
  expect ask(edit state, "REPORT autumn") == """
    OK 8
    total released=800.000 delivered=384.000 pumped=128.000 passed=0.000 lost=288.000 unverified=0.000 travelling=0.000 estimated=0.000
    dam dam release=800.000 marked=0.000 all=1000.000 beyond=0 gaps=0 estimated=0.000 filled=0
    reach upper lost=160.000 unverified=0.000 travelling=0.000
    pump cotton release=128.000 marked=0.000 all=200.000 beyond=0 gaps=0 estimated=0.000 filled=0
    tributary creek release=0.000 marked=0.000 all=200.000 beyond=0 gaps=0 estimated=0.000 filled=0
    gauge town release=512.000 marked=0.000 all=800.000 beyond=0 gaps=0 estimated=0.000 filled=0
    reach lower lost=128.000 unverified=0.000 travelling=0.000
    wetland marsh release=384.000 marked=0.000 all=640.000 beyond=0 gaps=0 estimated=0.000 filled=0 days=2 from=2020-03-03 marked_days=0 days_with_estimates=2
    """
  expect ask(edit state, "REPORT spring") == "ERR no_release"
}

test "what's due while a tributary is silent is credited only once its readings arrive" {
  var state = march_river(creek: [(46, "0.1")])
  expect reported(edit state, "autumn")
    .contains("delivered=192.000 pumped=64.000 passed=0.000 lost=144.000 unverified=400.000")
  expect ask(edit state, "REPORT autumn")
    .contains("creek release=0.000 marked=0.000 all=100.000 beyond=0 gaps=24")

  gauge_hours(edit state, "creek", [(120, "0.1")])
  expect reported(edit state, "autumn").contains("delivered=384.000")
}

test "a tributary above its curve may be carrying any amount, so nothing is credited" {
  var state = march_river()
  run(edit state, "CURVE creek 2020-03-03T00:00:00+10:00 0:0 0.05:50")
  expect reported(edit state, "autumn")
    .contains("delivered=192.000 pumped=64.000 passed=0.000 lost=144.000 unverified=400.000")
}

test "a mark upstream is carried down to the volume delivered" {
  var state = march_river()
  run(edit state, "CURVE dam 2020-03-02T00:00:00+10:00 0:0 0.1:100")
  reply = ask(edit state, "REPORT autumn")
  expect reply.contains("dam release=800.000 marked=400.000 all=1000.000 beyond=24")
  expect reply.contains("marsh release=384.000 marked=192.000 all=640.000 beyond=0")
}

test "a release that's under way is reported as far as the last whole hour" {
  var state = march_river()
  lines = report_lines(state, "autumn", at: first_of_march + 36h + 59m)
  expect lines[0]
    == "total released=600.000 delivered=0.000 pumped=32.000 passed=0.000 lost=40.000 unverified=0.000 travelling=528.000 estimated=0.000"
}

test "a release at either end of time has nothing to show" {
  var state = march_river()
  day = each("0000-01-01", "9999-12-31")
  run(edit state, "RELEASE autumn dam {day} {day} 400")
  expect reported(edit state, "autumn").starts_with("total released=0.000 delivered=0.000")
}

test "a pump needs readings only for its days of service" {
  var state = march_river()
  run(edit state, "PUMP rice upper")
  expect reported(edit state, "autumn").contains("unverified=800.000")

  (days, unverified) = each(
    ("2020-03-04 9999-12-31", "0"),
    ("2020-03-03 9999-12-31", "400"),
    ("0000-01-01 2020-03-02", "400"),
    ("0000-01-01 2020-03-01", "0"),
  )
  run(edit state, "SERVICE rice {days}\nPUMP rice upper")
  expect reported(edit state, "autumn").contains("unverified={unverified}.000")
  expect ask(edit state, "SITES").contains("PUMP rice upper\nSERVICE rice {days}\n")
}

test "a report marks a height beyond its curve, even in an hour that has a gap" {
  var state = marsh_and_creek()
  gauge_hours(edit state, "creek", [(144, "1.1")])
  expect ask(edit state, "REPORT autumn")
    .contains("creek release=0.000 marked=0.000 all=0.000 beyond=72 gaps=72")

  // The dam's gauge comes back at half past the hour, above its curve.
  run(edit state, "RELEASE winter dam 2020-06-01 2020-06-01 2400")
  gauge_hours(edit state, "dam", [(1, "2.4")], start: first_of_march + 24h * 92 + 23h + 30m)
  expect ask(edit state, "REPORT winter")
    .contains("dam dam release=50.000 marked=50.000 all=50.000 beyond=1 gaps=24")
}

// The marsh is dry but for one wild height, in the morning before the release can have come.
test "a spell is marked if it rests on a height beyond the curve, whenever in the day that was" {
  var state = state_after("""
    DAM dam
    REACH reach dam 12 1
    WETLAND marsh reach 300
    RELEASE autumn dam 2020-03-01 2020-03-01 400
    """)
  add_curves(edit state, ["dam", "marsh"], year: 2020)
  gauge_hours(edit state, "dam", [(24, "0.4"), (24, "0")])
  gauge_hours(edit state, "marsh", [(1, "8"), (47, "0")])
  expect ask(edit state, "REPORT autumn").ends_with(
    "all=0.000 beyond=0 gaps=0 estimated=0.000 filled=0 days=1 from=2020-03-01 marked_days=1 days_with_estimates=1"
  )
}

test "a tributary's water is never credited, whatever its days of service" {
  var state = marsh_and_creek()
  gauge_hours(edit state, "creek", [(144, "0.3")])
  before = ask(edit state, "REPORT autumn")
  expect before.contains("delivered=0.000 pumped=0.000 passed=0.000 lost=1200.000")

  days = each("2020-01-01 2020-02-29", "2020-03-03 2020-03-03", "2020-04-01 9999-12-31")
  run(edit state, "SERVICE creek {days}")
  expect ask(edit state, "REPORT autumn") == before
}

test "a tributary that's silent is taken to be dry only outside its days of service" {
  var state = marsh_and_creek()
  gauge_hours(edit state, "creek", [(34, "0.3")])  // The last stands until noon on the 2nd.
  (last_day, account) = each(
    ("01", "delivered=750.000 pumped=0.000 passed=0.000 lost=450.000 unverified=0.000"),
    ("02", "delivered=600.000 pumped=0.000 passed=0.000 lost=400.000 unverified=200.000"),
    ("04", "delivered=0.000 pumped=0.000 passed=0.000 lost=200.000 unverified=1000.000"),
  )
  run(edit state, "SERVICE creek 2020-01-01 2020-03-{last_day}")
  expect reported(edit state, "autumn").contains(account)
}

test "a tributary's height that gives no flow is a gap, even outside its days of service" {
  var state = marsh_and_creek()
  gauge_hours(edit state, "creek", [(144, "0.3")])
  run(edit state, "SERVICE creek 2020-01-01 2020-02-29")
  run(
    edit state,
    each(
      "CURVE creek 2020-01-01T00:00:00+10:00 0:0 0.1:10",
      "REMOVE CURVE creek 2020-01-01T00:00:00+10:00",
    ),
  )
  expect reported(edit state, "autumn")
    .contains("delivered=0.000 pumped=0.000 passed=0.000 lost=0.000")
}

test "a tributary below its curve counts as the curve's lowest flow, which it can't exceed" {
  var state = marsh_and_creek()
  gauge_hours(edit state, "creek", [(144, "0.03")])
  (curve, creek, delivered) = each(
    ("0.05:500 0.06:800", "1500.000", "0.000"),
    ("0.05:100 0.06:800", "300.000", "600.000"),
    ("0.05:0 0.06:800", "0.000", "900.000"),
  )
  run(edit state, "CURVE creek 2020-02-01T00:00:00Z {curve}")
  reply = ask(edit state, "REPORT autumn")
  expect reply.contains("creek release=0.000 marked=0.000 all={creek} beyond=72 gaps=0")
  expect reply.contains("marsh release={delivered} marked={delivered} ")
}

test "a wetland's readings count for its credit and its spell, whatever its days of service" {
  var state = marsh_and_creek()
  gauge_hours(edit state, "creek", [(144, "0")])
  run(edit state, "SERVICE marsh 2020-03-03 2020-03-03")
  expect ask(edit state, "REPORT autumn").ends_with(
    "marsh release=900.000 marked=0.000 all=900.000 beyond=0 gaps=0 estimated=0.000 filled=0 days=3 from=2020-03-02 marked_days=0 days_with_estimates=3"
  )
}

// Twice as much leaves the reach as the dam let out, so half of it is from a creek with no gauge.
test "a pump's readings show tributary water, whatever its days of service" {
  var state = state_after("""
    DAM dam
    REACH reach dam 0 1
    PUMP cotton reach
    WETLAND marsh reach 300
    RELEASE autumn dam 2020-03-01 2020-03-01 400
    """)
  add_curves(edit state, ["dam", "marsh"], year: 2020)
  for (site, value) in [("dam", "0.4"), ("cotton", "400"), ("marsh", "0.4")] {
    gauge_hours(edit state, site, [(24, value)])
  }

  run(edit state, "SERVICE cotton 2020-01-01 2020-02-29")
  expect reported(edit state, "autumn")
    .starts_with("total released=400.000 delivered=200.000 pumped=200.000 ")
}

// The creek's flood is on record, and reaches the marsh. All of the release soaks away below town.
test "a creek's flood isn't credited when it takes the river's gauge above its curve" {
  var state = state_after("""
    DAM dam
    REACH upper dam 0 1
    TRIBUTARY creek upper 0 1
    GAUGE town upper
    REACH lower town 0 2
    WETLAND marsh lower 300
    RELEASE autumn dam 2020-03-01 2020-03-01 400
    CURVE town 2020-01-01T00:00:00Z 0:0 0.4:400
    """)
  add_curves(edit state, ["dam", "creek", "marsh"], year: 2020)
  gauge_hours(edit state, "dam", [(24, "0.4"), (2, "0")])
  gauge_hours(edit state, "creek", [(12, "0"), (1, "0.96"), (13, "0")])
  gauge_hours(edit state, "town", [(12, "0.4"), (1, "0.48"), (11, "0.4"), (2, "0")])
  gauge_hours(edit state, "marsh", [(12, "0"), (2, "0.48"), (12, "0")])
  expect reported(edit state, "autumn").starts_with("total released=400.000 delivered=0.000 ")
}

fn travel_of(delay: Few, spread: Few) -> Travel { Travel { delay: delay - 1, spread } }

const marsh: Kind = :wetland(reach(2), 3_000_000)

test "beginning earlier would change nothing in a report" (travels: [Few; 6], seed: u32) {
  sites: [(Str, Kind, Int); 4] = [
    ("dam", :dam, 9_000),
    ("creek", :tributary(reach(1), travel_of(travels[2], travels[3])), 2_000),
    ("town", :gauge(reach(1)), 9_000),
    ("marsh", marsh, 9_000),
  ]
  var rng = random.new(seed), posts = List<Post>()
  for (name, kind, top) in sites {
    readings = each_hour(from: -50, List.filled_by(110, _ => rng.below(top)))
    posts.push(Post { name: Name(name), kind, curve: Line { highest: 10_000 }, readings })
  }

  river = River {
    travels: [travel_of(travels[0], travels[1]), travel_of(travels[4], travels[5])],
    posts,
  }

  state = river.entered("RELEASE autumn dam 2020-03-01 2020-03-01 4000")
  release = state.releases.get(Name("autumn"))
  usual = report_on(state, "autumn")
  legs = state.layout.course(release.dam)
  earlier = follow(state, release, legs, session.calendar_at(session.now), lead: 50)
  expect usual.dam == earlier.dam and usual.reaches == earlier.reaches
}

// The reach's sites are listed by name, which mixes up their kinds, and no two figures are alike.
test "each figure is written on its own site's line, under its own name" {
  var state = state_after("""
    DAM dam
    REACH reach dam 24 1
    WETLAND a reach 50
    TRIBUTARY b reach 0 1
    GAUGE c reach
    PUMP d reach
    TRIBUTARY e reach 2 1
    WETLAND f reach 999
    RELEASE autumn dam 2020-03-01 2020-03-05 960
    """)
  add_curves(edit state, ["dam", "a", "b", "c", "e", "f"], year: 2020)
  run(edit state, "CURVE f 2020-03-05T00:00:00+10:00 0:0 0.1:100")
  for (site, value) in [
    ("dam", "0.96"),
    ("a", "0.096"),
    ("b", "0.2"),
    ("c", "0.48"),
    ("d", "144"),
    ("f", "0.24"),
  ] {
    gauge_hours(edit state, site, [(120, value)])
  }

  gauge_hours(edit state, "e", [(110, "0.04")])  // Its last six hours at the foot are a gap.
  lines = report_lines(state, "autumn", at: first_of_march + 120h)
  expect lines.join("\n") == """
    total released=4800.000 delivered=945.000 pumped=405.000 passed=1350.000 lost=900.000 unverified=240.000 travelling=960.000 estimated=0.000
    dam dam release=4800.000 marked=0.000 all=4800.000 beyond=0 gaps=0 estimated=0.000 filled=0
    reach reach lost=900.000 unverified=240.000 travelling=960.000
    wetland a release=270.000 marked=54.000 all=384.000 beyond=0 gaps=0 estimated=0.000 filled=0 days=4 from=2020-03-02 marked_days=0 days_with_estimates=4
    tributary b release=0.000 marked=0.000 all=800.000 beyond=0 gaps=0 estimated=0.000 filled=0
    gauge c release=1350.000 marked=270.000 all=1920.000 beyond=0 gaps=0 estimated=0.000 filled=0
    pump d release=405.000 marked=81.000 all=576.000 beyond=0 gaps=0 estimated=0.000 filled=0
    tributary e release=0.000 marked=0.000 all=150.000 beyond=0 gaps=8 estimated=0.000 filled=0
    wetland f release=675.000 marked=135.000 all=960.000 beyond=24 gaps=0 estimated=0.000 filled=0 days=0 from=- marked_days=0 days_with_estimates=0
    """
}

// A creek's curve runs from `lowest` for `range` thousands of ML/day, and it may have days of
// service.
data Creek { delay: Few, spread: Few, lowest: Few, range: Few, service: (Few, Few)? }

// What leaves a channel in each hour, of the flows that enter it.
fn leaving(flows: [Int], travel: Travel) -> List<Int> {
  Travel { delay, spread } = travel
  List.filled_by(
    flows.size,
    hour => flows[max(hour - delay - spread + 1, 0)..max(hour - delay + 1, 0)].sum() / spread,
  )
}

// A site that's read each hour from 50 hours before the first of March. Its curve runs from `low`
// to `high` thousands of ML/day, and beyond that its height says nothing of the flow.
fn gauged(name: Str, kind: Kind, flows: [Int], low: Int = 0, high: Int = 100) -> Post {
  curve = Line { lowest: 1_000 * low, highest: 1_000 * high }
  heights = flows.map(flow => if flow < curve.lowest { 0 } else { min(flow, curve.highest + 1) })
  Post { name: Name(name), kind, curve, readings: each_hour(from: -50, heights) }
}

fn steady_dam() -> Post { gauged("dam", :dam, List.filled(150, 5_000)) }

const at_once = Travel { delay: 0, spread: 1 }

test "if the whole release soaks away, no creek's water is credited in its place" (
  creeks: [Creek; 2],
  travels: [Few; 4],
  seed: u32,
) {
  var rng = random.new(seed), posts: List<Post> = [steady_dam()], joining = List<List<Int>>()
  var script = "RELEASE autumn dam 2020-03-01 2020-03-02 4000"
  for i, creek in creeks {
    (name, travel) = ("creek-{i}", travel_of(creek.delay, creek.spread))
    (low, high) = (creek.lowest, creek.lowest + creek.range)
    if creek.service is some((a, b)) {
      script.add("\nSERVICE {name} 2020-03-0{min(a, b)} 2020-03-0{max(a, b)}")
    }

    // A flood is rare, since it's a gap.
    flows =
      List.filled_by(150, _ => rng.below(if rng.below(30) == 0 { 30_000 } else { high * 1_000 }))
    posts.push(gauged(name, :tributary(reach(i + 1), travel), flows, low, high))
    joining.push(leaving(flows, travel))
  }

  (upper, lower) = (travel_of(travels[0], travels[1]), travel_of(travels[2], travels[3]))
  from_town = leaving(joining[0], lower)
  posts.push(gauged("town", :gauge(reach(1)), joining[0]))
  posts.push(gauged("marsh", marsh, List.filled_by(150, at => from_town[at] + joining[1][at])))

  var state = River { travels: [upper, lower], posts }.entered(script)
  expect reported(edit state, "autumn").starts_with("total released=8000.000 delivered=0.000 ")
  expect ask(edit state, "REPORT autumn").contains("gauge town release=0.000 ")
}

test "if the release soaks away below a gauge, no creek's water is credited, whatever its curve" (
  creek: [Few; 2],
  town: [Few; 2],
  travels: [Few; 4],
  seed: u32,
) {
  (travel, lower) = (travel_of(travels[0], travels[1]), travel_of(travels[2], travels[3]))
  var rng = random.new(seed)
  flows = List.filled_by(150, _ => rng.below(if rng.below(10) == 0 { 40_000 } else { 9_000 }))
  joining = leaving(flows, travel)
  at_town = joining.map(it => it + 5_000)
  posts: List<Post> = [
    steady_dam(),
    gauged("creek", :tributary(reach(1), travel), flows, creek[0] - 1, creek[0] + 4 * creek[1]),
    gauged("town", :gauge(reach(1)), at_town, town[0], town[0] + 2 * town[1]),
    gauged("marsh", marsh, leaving(joining, lower)),
  ]
  river = River { travels: [at_once, lower], posts }
  var state = river.entered("RELEASE autumn dam 2020-03-01 2020-03-02 4000")
  expect reported(edit state, "autumn").starts_with("total released=8000.000 delivered=0.000 ")
}

// ## A river's gauge with days of service

// The bridge retires on the day of the release, and the lagoon gets only the brook's water.
fn retired_bridge() -> State {
  var state = state_after("""
    DAM top
    REACH upper top 0 1
    TRIBUTARY brook upper 0 1
    GAUGE bridge upper
    REACH lower bridge 0 2
    WETLAND lagoon lower 100
    RELEASE autumn top 2025-10-01 2025-10-01 240
    SERVICE bridge 2025-01-01 2025-10-01
    """)
  add_curves(edit state, ["top", "brook", "bridge", "lagoon"])
  for (day, at_dam) in [("2025-09-30", "0"), ("2025-10-01", "0.24"), ("2025-10-02", "0")] {
    gauge_day(edit state, "top", day, at_dam)
    for site in ["brook", "lagoon"] { gauge_day(edit state, site, day, "0.24") }
  }

  gauge_day(edit state, "bridge", "2025-09-30", "0.24")
  gauge_day(edit state, "bridge", "2025-10-01", "0.48")
  state
}

test "a retired gauge's silence is still a gap for the reach below" {
  var state = retired_bridge()
  reply = ask(edit state, "REPORT autumn")
  expect reply.contains("delivered=0.000 pumped=0.000 passed=0.000 lost=235.000 unverified=5.000")
  expect reply.contains("reach upper lost=0.000 unverified=0.000 ")
  expect reply.contains("reach lower lost=235.000 unverified=5.000 ")
}

test "an hour that a retired gauge covers in part counts in its reach, and is a gap below" {
  var state = retired_bridge()
  run(edit state, "RELEASE autumn top 2025-10-02 2025-10-02 240")
  midnight = units.parse_time("2025-10-02T00:00:00+10:00") else panic("it's a time")
  gauge_hours(edit state, "top", [(1, "0.24")], start: midnight + 30m)
  gauge_hours(edit state, "bridge", [(1, "0.72")], start: midnight - 2h - 30m)
  reply = ask(edit state, "REPORT autumn")
  expect reply.contains("gauge bridge release=5.000 marked=0.000 all=15.000 beyond=0 gaps=0")
  expect reply.contains("reach upper lost=20.000 unverified=0.000 ")
  expect reply.contains("reach lower lost=0.000 unverified=5.000 ")
}

test "a gauge's silence is a gap on its days of service, and a height with no flow on any day" {
  var state = marsh_and_creek()
  gauge_hours(edit state, "creek", [(144, "0")])
  run(edit state, "GAUGE town reach\nSERVICE town 2020-03-04 2099-12-31")
  expect reported(edit state, "autumn")
    .contains("delivered=600.000 pumped=0.000 passed=0.000 lost=200.000 unverified=400.000")

  gauge_hours(edit state, "town", [(1, "0.1")], start: first_of_march + 24h)
  reply = ask(edit state, "REPORT autumn")
  expect reply.contains(
    "delivered=562.500 pumped=0.000 passed=0.000 lost=187.500 unverified=450.000"
  )
  expect reply.contains("gauge town release=0.000 marked=0.000 all=0.000 beyond=0 gaps=27")
}

// The release soaks away below town, whose gauge may wait for four hours between readings.
test "no creek's water is credited below a gauge, whatever its silences and days of service" (
  creek: Few,
  service: (Few, Few),
  travel: [Few; 2],
  seed: u32,
) {
  var rng = random.new(seed), town = gauged("town", :gauge(reach(1)), []), at = 0
  while at < 60 * 100 {
    town.readings.push((at, 5_000 + creek * 1_000))
    at += 1 + rng.below(240)
  }

  flows = List.filled(150, creek * 1_000)
  posts: List<Post> = [
    steady_dam(),
    gauged("creek", :tributary(reach(1), at_once), flows),
    town,
    gauged("marsh", marsh, flows),
  ]
  river = River { travels: [at_once, travel_of(travel[0], travel[1])], posts }
  var state = river.entered("""
    RELEASE autumn dam 2020-03-02 2020-03-03 4000
    SERVICE town 2020-03-0{min(service.0, service.1)} 2020-03-0{max(service.0, service.1)}
    """)
  expect reported(edit state, "autumn").starts_with("total released=8000.000 delivered=0.000 ")
}
