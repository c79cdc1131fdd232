// Tributary water is never credited to a release.
import random
import ./drawn { Few, Line, Post, River, each_hour, reach, travel_of }
import ./layout { Kind }
import ./rivers { march_river, marsh_and_creek }
import ./session { add_curves, ask, gauge_hours, reported, run, state_after }
import ./units { Name, Travel }

// ## Silence, and heights beyond a curve

test "what's due while a tributary is silent is credited only once its readings arrive" {
  var state = march_river(creek: [(46, "0.1")])
  expect reported(edit state, "autumn")
    .contains("delivered=192.000 pumped=64.000 passed=0.000 lost=144.000 unverified=400.000")
  expect ask(edit state, "REPORT autumn")
    .contains("creek release=0.000 marked=0.000 all=100.000 beyond=0 gaps=24")

  gauge_hours(edit state, "creek", [(120, "0.1")])
  expect reported(edit state, "autumn").contains("delivered=384.000")
}

test "a tributary above its curve may be carrying any amount, so nothing is credited" {
  var state = march_river()
  run(edit state, "CURVE creek 2020-03-03T00:00:00+10:00 0:0 0.05:50")
  expect reported(edit state, "autumn")
    .contains("delivered=192.000 pumped=64.000 passed=0.000 lost=144.000 unverified=400.000")
}

test "a tributary below its curve counts as the curve's lowest flow, which it can't exceed" {
  var state = marsh_and_creek()
  gauge_hours(edit state, "creek", [(144, "0.03")])
  (curve, creek, delivered) = each(
    ("0.05:500 0.06:800", "1500.000", "0.000"),
    ("0.05:100 0.06:800", "300.000", "600.000"),
    ("0.05:0 0.06:800", "0.000", "900.000"),
  )
  run(edit state, "CURVE creek 2020-02-01T00:00:00Z {curve}")
  reply = ask(edit state, "REPORT autumn")
  expect reply.contains("creek release=0.000 marked=0.000 all={creek} beyond=72 gaps=0")
  expect reply.contains("marsh release={delivered} marked={delivered} ")
}

// The creek's flood is on record, and reaches the marsh. All of the release soaks away below town.
test "a creek's flood isn't credited when it takes the river's gauge above its curve" {
  var state = state_after("""
    DAM dam
    REACH upper dam 0 1
    TRIBUTARY creek upper 0 1
    GAUGE town upper
    REACH lower town 0 2
    WETLAND marsh lower 300
    RELEASE autumn dam 2020-03-01 2020-03-01 400
    CURVE town 2020-01-01T00:00:00Z 0:0 0.4:400
    """)
  add_curves(edit state, ["dam", "creek", "marsh"], year: 2020)
  gauge_hours(edit state, "dam", [(24, "0.4"), (2, "0")])
  gauge_hours(edit state, "creek", [(12, "0"), (1, "0.96"), (13, "0")])
  gauge_hours(edit state, "town", [(12, "0.4"), (1, "0.48"), (11, "0.4"), (2, "0")])
  gauge_hours(edit state, "marsh", [(12, "0"), (2, "0.48"), (12, "0")])
  expect reported(edit state, "autumn").starts_with("total released=400.000 delivered=0.000 ")
}

// ## Days of service

test "a tributary's water is never credited, whatever its days of service" {
  var state = marsh_and_creek()
  gauge_hours(edit state, "creek", [(144, "0.3")])
  before = ask(edit state, "REPORT autumn")
  expect before.contains("delivered=0.000 pumped=0.000 passed=0.000 lost=1200.000")

  days = each("2020-01-01 2020-02-29", "2020-03-03 2020-03-03", "2020-04-01 9999-12-31")
  run(edit state, "SERVICE creek {days}")
  expect ask(edit state, "REPORT autumn") == before
}

test "a tributary that's silent is taken to be dry only outside its days of service" {
  var state = marsh_and_creek()
  gauge_hours(edit state, "creek", [(34, "0.3")])  // The last stands until noon on the 2nd.
  (last_day, account) = each(
    ("01", "delivered=750.000 pumped=0.000 passed=0.000 lost=450.000 unverified=0.000"),
    ("02", "delivered=600.000 pumped=0.000 passed=0.000 lost=400.000 unverified=200.000"),
    ("04", "delivered=0.000 pumped=0.000 passed=0.000 lost=200.000 unverified=1000.000"),
  )
  run(edit state, "SERVICE creek 2020-01-01 2020-03-{last_day}")
  expect reported(edit state, "autumn").contains(account)
}

test "a tributary's height that gives no flow is a gap, even outside its days of service" {
  var state = marsh_and_creek()
  gauge_hours(edit state, "creek", [(144, "0.3")])
  run(edit state, "SERVICE creek 2020-01-01 2020-02-29")
  run(
    edit state,
    each(
      "CURVE creek 2020-01-01T00:00:00+10:00 0:0 0.1:10",
      "REMOVE CURVE creek 2020-01-01T00:00:00+10:00",
    ),
  )
  expect reported(edit state, "autumn")
    .contains("delivered=0.000 pumped=0.000 passed=0.000 lost=0.000")
}

// Twice as much leaves the reach as the dam let out, so half of it is from a creek with no gauge.
test "a pump's readings show tributary water, whatever its days of service" {
  var state = state_after("""
    DAM dam
    REACH reach dam 0 1
    PUMP cotton reach
    WETLAND marsh reach 300
    RELEASE autumn dam 2020-03-01 2020-03-01 400
    """)
  add_curves(edit state, ["dam", "marsh"], year: 2020)
  for (site, value) in [("dam", "0.4"), ("cotton", "400"), ("marsh", "0.4")] {
    gauge_hours(edit state, site, [(24, value)])
  }

  run(edit state, "SERVICE cotton 2020-01-01 2020-02-29")
  expect reported(edit state, "autumn")
    .starts_with("total released=400.000 delivered=200.000 pumped=200.000 ")
}

// ## Drawn rivers, in which the release soaks away

const at_once = Travel { delay: 0, spread: 1 }

const marsh: Kind = :wetland(reach(2), 3_000_000)

// What leaves a channel in each hour, of the flows that enter it.
fn leaving(flows: [Int], travel: Travel) -> List<Int> {
  Travel { delay, spread } = travel
  List.filled_by(
    flows.size,
    hour => flows[max(hour - delay - spread + 1, 0)..max(hour - delay + 1, 0)].sum() / spread,
  )
}

// A site that's read each hour from 50 hours before the first of March. Its curve runs from `low`
// to `high` thousands of ML/day, and beyond that its height says nothing of the flow.
fn gauged(name: Str, kind: Kind, flows: [Int], low: Int = 0, high: Int = 100) -> Post {
  curve = Line { lowest: 1_000 * low, highest: 1_000 * high }
  heights = flows.map(flow => if flow < curve.lowest { 0 } else { min(flow, curve.highest + 1) })
  Post { name: Name(name), kind, curve, readings: each_hour(from: -50, heights) }
}

fn steady_dam() -> Post { gauged("dam", :dam, List.filled(150, 5_000)) }

// A creek's curve runs from `lowest` for `range` thousands of ML/day, and it may have days of
// service.
data Creek { delay: Few, spread: Few, lowest: Few, range: Few, service: (Few, Few)? }

test "if the whole release soaks away, no creek's water is credited in its place" (
  creeks: [Creek; 2],
  travels: [Few; 4],
  seed: u32,
) {
  var rng = random.new(seed), posts: List<Post> = [steady_dam()], joining = List<List<Int>>()
  var script = "RELEASE autumn dam 2020-03-01 2020-03-02 4000"
  for i, creek in creeks {
    (name, travel) = ("creek-{i}", travel_of(creek.delay, creek.spread))
    (low, high) = (creek.lowest, creek.lowest + creek.range)
    if creek.service is some((a, b)) {
      script.add("\nSERVICE {name} 2020-03-0{min(a, b)} 2020-03-0{max(a, b)}")
    }

    // A flood is rare, since it's a gap.
    flows =
      List.filled_by(150, _ => rng.below(if rng.below(30) == 0 { 30_000 } else { high * 1_000 }))
    posts.push(gauged(name, :tributary(reach(i + 1), travel), flows, low, high))
    joining.push(leaving(flows, travel))
  }

  (upper, lower) = (travel_of(travels[0], travels[1]), travel_of(travels[2], travels[3]))
  from_town = leaving(joining[0], lower)
  posts.push(gauged("town", :gauge(reach(1)), joining[0]))
  posts.push(gauged("marsh", marsh, List.filled_by(150, at => from_town[at] + joining[1][at])))

  var state = River { travels: [upper, lower], posts }.entered(script)
  expect reported(edit state, "autumn").starts_with("total released=8000.000 delivered=0.000 ")
  expect ask(edit state, "REPORT autumn").contains("gauge town release=0.000 ")
}

test "if the release soaks away below a gauge, no creek's water is credited, whatever its curve" (
  creek: [Few; 2],
  town: [Few; 2],
  travels: [Few; 4],
  seed: u32,
) {
  (travel, lower) = (travel_of(travels[0], travels[1]), travel_of(travels[2], travels[3]))
  var rng = random.new(seed)
  flows = List.filled_by(150, _ => rng.below(if rng.below(10) == 0 { 40_000 } else { 9_000 }))
  joining = leaving(flows, travel)
  at_town = joining.map(it => it + 5_000)
  posts: List<Post> = [
    steady_dam(),
    gauged("creek", :tributary(reach(1), travel), flows, creek[0] - 1, creek[0] + 4 * creek[1]),
    gauged("town", :gauge(reach(1)), at_town, town[0], town[0] + 2 * town[1]),
    gauged("marsh", marsh, leaving(joining, lower)),
  ]
  river = River { travels: [at_once, lower], posts }
  var state = river.entered("RELEASE autumn dam 2020-03-01 2020-03-02 4000")
  expect reported(edit state, "autumn").starts_with("total released=8000.000 delivered=0.000 ")
}

// The release soaks away below town, whose gauge may wait for four hours between readings.
test "no creek's water is credited below a gauge, whatever its silences and days of service" (
  creek: Few,
  service: (Few, Few),
  travel: [Few; 2],
  seed: u32,
) {
  var rng = random.new(seed), town = gauged("town", :gauge(reach(1)), []), at = 0
  while at < 60 * 100 {
    town.readings.push((at, 5_000 + creek * 1_000))
    at += 1 + rng.below(240)
  }

  flows = List.filled(150, creek * 1_000)
  posts: List<Post> = [
    steady_dam(),
    gauged("creek", :tributary(reach(1), at_once), flows),
    town,
    gauged("marsh", marsh, flows),
  ]
  river = River { travels: [at_once, travel_of(travel[0], travel[1])], posts }
  var state = river.entered("""
    RELEASE autumn dam 2020-03-02 2020-03-03 4000
    SERVICE town 2020-03-0{min(service.0, service.1)} 2020-03-0{max(service.0, service.1)}
    """)
  expect reported(edit state, "autumn").starts_with("total released=8000.000 delivered=0.000 ")
}
