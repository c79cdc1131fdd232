// A report's totals and lines. Its other rules are in tributaries, releases, service, unverified,
// repairs and extending.tests.
import random
import ./drawn { Few, Line, Post, River, each_hour, reach, travel_of }
import ./rivers { march_river, marsh_and_creek }
import ./session {
  add_curves, ask, first_of_march, gauge_hours, report_lines, report_on, reported, run, state_after,
}

test "a release is followed past a tributary and a pump to a wetland" {
  var state = march_river()
  expect ask(edit state, "REPORT autumn") == """
    OK 8
    total released=800.000 delivered=384.000 pumped=128.000 passed=0.000 lost=288.000 unverified=0.000 travelling=0.000 estimated=0.000
    dam dam release=800.000 marked=0.000 all=1000.000 beyond=0 gaps=0 estimated=0.000 filled=0
    reach upper lost=160.000 unverified=0.000 travelling=0.000
    pump cotton release=128.000 marked=0.000 all=200.000 beyond=0 gaps=0 estimated=0.000 filled=0
    tributary creek release=0.000 marked=0.000 all=200.000 beyond=0 gaps=0 estimated=0.000 filled=0
    gauge town release=512.000 marked=0.000 all=800.000 beyond=0 gaps=0 estimated=0.000 filled=0
    reach lower lost=128.000 unverified=0.000 travelling=0.000
    wetland marsh release=384.000 marked=0.000 all=640.000 beyond=0 gaps=0 estimated=0.000 filled=0 days=2 from=2020-03-03 marked_days=0 days_with_estimates=2
    """
  expect ask(edit state, "REPORT spring") == "ERR no_release"
}

test "a mark upstream is carried down to the volume delivered" {
  var state = march_river()
  run(edit state, "CURVE dam 2020-03-02T00:00:00+10:00 0:0 0.1:100")
  reply = ask(edit state, "REPORT autumn")
  expect reply.contains("dam release=800.000 marked=400.000 all=1000.000 beyond=24")
  expect reply.contains("marsh release=384.000 marked=192.000 all=640.000 beyond=0")
}

test "a release that's under way is reported as far as the last whole hour" {
  var state = march_river()
  lines = report_lines(state, "autumn", at: first_of_march + 36h + 59m)
  expect lines[0]
    == "total released=600.000 delivered=0.000 pumped=32.000 passed=0.000 lost=40.000 unverified=0.000 travelling=528.000 estimated=0.000"
}

test "a release at either end of time has nothing to show" {
  var state = march_river()
  day = each("0000-01-01", "9999-12-31")
  run(edit state, "RELEASE autumn dam {day} {day} 400")
  expect reported(edit state, "autumn").starts_with("total released=0.000 delivered=0.000")
}

test "a report marks a height beyond its curve, even in an hour that has a gap" {
  var state = marsh_and_creek()
  gauge_hours(edit state, "creek", [(144, "1.1")])
  expect ask(edit state, "REPORT autumn")
    .contains("creek release=0.000 marked=0.000 all=0.000 beyond=72 gaps=72")

  // The dam's gauge comes back at half past the hour, above its curve.
  run(edit state, "RELEASE winter dam 2020-06-01 2020-06-01 2400")
  gauge_hours(edit state, "dam", [(1, "2.4")], start: first_of_march + 24h * 92 + 23h + 30m)
  expect ask(edit state, "REPORT winter")
    .contains("dam dam release=50.000 marked=50.000 all=50.000 beyond=1 gaps=24")
}

test "beginning earlier would change nothing in a report" (travels: [Few; 6], seed: u32) {
  sites: [(Str, Kind, Int); 4] = [
    ("dam", :dam, 9_000),
    ("creek", :tributary(reach(1), travel_of(travels[2], travels[3])), 2_000),
    ("town", :gauge(reach(1)), 9_000),
    ("marsh", :wetland(reach(2), 3_000_000), 9_000),
  ]
  var rng = random.new(seed), posts = List<Post>()
  for (name, kind, top) in sites {
    readings = each_hour(from: -50, List.filled_by(110, _ => rng.below(top)))
    posts.push(Post { name: Name(name), kind, curve: Line { highest: 10_000 }, readings })
  }

  river = River {
    travels: [travel_of(travels[0], travels[1]), travel_of(travels[4], travels[5])],
    posts,
  }

  state = river.entered("RELEASE autumn dam 2020-03-01 2020-03-01 4000")
  release = state.releases.get(Name("autumn"))
  usual = report_on(state, "autumn")
  legs = state.layout.course(release.dam)
  earlier = follow(state, release, legs, session.calendar_at(session.now), lead: 50)
  expect usual.dam == earlier.dam and usual.reaches == earlier.reaches
}

// The reach's sites are listed by name, which mixes up their kinds, and no two figures are alike.
test "each figure is written on its own site's line, under its own name" {
  var state = state_after("""
    DAM dam
    REACH reach dam 24 1
    WETLAND a reach 50
    TRIBUTARY b reach 0 1
    GAUGE c reach
    PUMP d reach
    TRIBUTARY e reach 2 1
    WETLAND f reach 999
    RELEASE autumn dam 2020-03-01 2020-03-05 960
    """)
  add_curves(edit state, ["dam", "a", "b", "c", "e", "f"], year: 2020)
  run(edit state, "CURVE f 2020-03-05T00:00:00+10:00 0:0 0.1:100")
  for (site, value) in [
    ("dam", "0.96"),
    ("a", "0.096"),
    ("b", "0.2"),
    ("c", "0.48"),
    ("d", "144"),
    ("f", "0.24"),
  ] {
    gauge_hours(edit state, site, [(120, value)])
  }

  gauge_hours(edit state, "e", [(110, "0.04")])  // Its last six hours at the foot are a gap.
  lines = report_lines(state, "autumn", at: first_of_march + 120h)
  expect lines.join("\n") == """
    total released=4800.000 delivered=945.000 pumped=405.000 passed=1350.000 lost=900.000 unverified=240.000 travelling=960.000 estimated=0.000
    dam dam release=4800.000 marked=0.000 all=4800.000 beyond=0 gaps=0 estimated=0.000 filled=0
    reach reach lost=900.000 unverified=240.000 travelling=960.000
    wetland a release=270.000 marked=54.000 all=384.000 beyond=0 gaps=0 estimated=0.000 filled=0 days=4 from=2020-03-02 marked_days=0 days_with_estimates=4
    tributary b release=0.000 marked=0.000 all=800.000 beyond=0 gaps=0 estimated=0.000 filled=0
    gauge c release=1350.000 marked=270.000 all=1920.000 beyond=0 gaps=0 estimated=0.000 filled=0
    pump d release=405.000 marked=81.000 all=576.000 beyond=0 gaps=0 estimated=0.000 filled=0
    tributary e release=0.000 marked=0.000 all=150.000 beyond=0 gaps=8 estimated=0.000 filled=0
    wetland f release=675.000 marked=135.000 all=960.000 beyond=24 gaps=0 estimated=0.000 filled=0 days=0 from=- marked_days=0 days_with_estimates=0
    """
}
