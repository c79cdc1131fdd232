import ./rivers { march_river, marsh_and_creek, short_river }
import ./session {
  add_curves, ask, first_of_march, gauge_day, gauge_hours, reported, run, state_after,
}
import ./state { State }
import ./units

// Some days of March 2020 at one of two pumps, which never report.
data Season { site: Pump, first: Day, more_days: Extra }
type Pump = cotton | rice
type Day = Int where 1 <= it <= 12
type Extra = Int where 0 <= it <= 3

fn march(day: Int) -> Text { "2020-03-{day.zero_pad(2)}" }

fn Season.has(self, day: Int) -> Bool { @first <= day <= @first + @more_days }

fn Season.command(self) -> Text {
  "SERVICE {@site.name} {march(@first)} {march(@first + @more_days)}"
}

fn pumps() -> State {
  state_after("DAM dam\nREACH reach dam 0 1\nPUMP cotton reach\nPUMP rice reach")
}

// Each pump is listed with its seasons, and has to report in them, or always if it has none.
fn expect_seasons(edit state: State, seasons: [Season]) {
  var lines = List<Text>()
  for site in Pump.all {
    own = seasons.filter(it => it.site == site).sorted_by(it => it.first)
    lines += ["PUMP {site.name} reach"] + own.map(it => it.command())
    for day in 1..=16 {
      midnight = first_of_march + 24h * (day - 1)
      all_day = "OK 1\n{units.format_time(midnight)} {units.format_time(midnight + 24h)}"
      expect ask(edit state, "GAPS {site.name} {march(day)} {march(day)}")
        == if own.is_empty() or own.any(it => it.has(day)) { all_day } else { "OK 0" }
    }
  }

  expect ask(edit state, "SITES").ends_with("reach dam 0 1\n{lines.join("\n")}")
}

type Step = enter(Season) | take_back(site: Pump, first: Day)

test "a period of service stands until it's taken back, or shares a day with its site's next" (
  steps: [Step],
) {
  var state = pumps(), standing = List<Season>()
  for step in steps {
    match step {
      :enter(season) => {
        run(edit state, season.command())
        for day in 1..=16 {
          standing.retain(it => not (it.site == season.site and it.has(day) and season.has(day)))
        }

        standing.push(season)
      }
      :take_back(site, first) => {
        reply = ask(edit state, "REMOVE SERVICE {site.name} {march(first)}")
        found = standing.find_where(it => it.site == site and it.first == first)
        expect reply == if found is none { "ERR no_entry" } else { "OK" }
        if found is some(i) { _ = standing.remove(i) }
      }
    }
  }

  expect_seasons(edit state, standing)
}

test "a site has room for 1,000 periods, and then only for one that replaces another" {
  var state = pumps()
  for year in 2000..3000 { run(edit state, "SERVICE rice {year}-09-01 {year}-12-31") }
  expect ask(edit state, "SERVICE rice 2020-01-01 2020-08-31") == "ERR full"
  run(edit state, """
    SERVICE cotton 2020-01-01 2020-08-31
    SERVICE rice 2020-01-01 2020-09-01
    SERVICE rice 2021-12-31 2022-09-01
    SERVICE rice 2023-01-01 2023-08-31
    """)
  expect ask(edit state, "SERVICE rice 2024-01-01 2024-08-31") == "ERR full"
}

test "a period is taken back by its first day, and goes with a site that's removed" {
  var state = pumps()
  run(edit state, "SERVICE rice 2020-03-01 2020-03-04")
  for (period, reason) in [
    ("rice 2020-03-04", "no_entry"),
    ("dam 2020-03-01", "no_entry"),
    ("nowhere 2020-03-01", "no_entry"),
    ("rice 2020-03-01T00:00:00Z", "bad_date"),
    ("rice 2020-03-01 2020-03-04", "unknown"),
  ] {
    expect ask(edit state, "REMOVE SERVICE {period}") == "ERR {reason}"
  }

  run(edit state, "REMOVE SITE rice\nPUMP rice reach")
  expect_seasons(edit state, [])
}

// ## Service in a report

test "a pump needs readings only for its days of service" {
  var state = march_river()
  run(edit state, "PUMP rice upper")
  expect reported(edit state, "autumn").contains("unverified=800.000")

  (days, unverified) = each(
    ("2020-03-04 9999-12-31", "0"),
    ("2020-03-03 9999-12-31", "400"),
    ("0000-01-01 2020-03-02", "400"),
    ("0000-01-01 2020-03-01", "0"),
  )
  run(edit state, "SERVICE rice {days}\nPUMP rice upper")
  expect reported(edit state, "autumn").contains("unverified={unverified}.000")
  expect ask(edit state, "SITES").contains("PUMP rice upper\nSERVICE rice {days}\n")
}

test "a wetland's readings count for its credit and its spell, whatever its days of service" {
  var state = marsh_and_creek()
  gauge_hours(edit state, "creek", [(144, "0")])
  run(edit state, "SERVICE marsh 2020-03-03 2020-03-03")
  expect ask(edit state, "REPORT autumn").ends_with(
    "marsh release=900.000 marked=0.000 all=900.000 beyond=0 gaps=0 estimated=0.000 filled=0 days=3 from=2020-03-02 marked_days=0 days_with_estimates=3"
  )
}

// ## A second season

const springs = ["SERVICE creek 2025-09-01 2025-12-31", "SERVICE creek 2026-09-01 2026-12-31"]

// The creek has no readings.
fn river_with_seasons(first: Int = 0) -> State {
  var state = short_river()
  run(edit state, "TRIBUTARY creek upper 0 1\n{springs[first]}\n{springs[1 - first]}")
  add_curves(edit state, ["creek"])
  state
}

test "a creek's second season leaves its first as it was" {
  var state = river_with_seasons(first: each(0, 1))
  expect reported(edit state, "spring")
    .contains(" delivered=0.000 pumped=0.000 passed=0.000 lost=0.000 unverified=1200.000 ")
  expect reported(edit state, "spring", "tributary creek").contains(" gaps=72 ")
  expect ask(edit state, "SITES").contains("upper 0 1\n{springs.join("\n")}\nWETLAND")
}

test "a period replaces just those that it shares a day with" {
  var state = river_with_seasons()
  january = "SERVICE creek 2026-01-01 2026-01-31"
  run(edit state, january)
  expect ask(edit state, "SITES").contains("0 1\n{springs[0]}\n{january}\n{springs[1]}\nWETLAND")

  between = "SERVICE creek 2026-01-31 2026-09-01"
  run(edit state, between)
  expect ask(edit state, "SITES").contains("0 1\n{springs[0]}\n{between}\nWETLAND")
}

test "a season can be taken back, and a creek with none always has to report" {
  var state = river_with_seasons()
  expect ask(edit state, "REMOVE SERVICE creek 2025-09-01") == "OK"
  expect reported(edit state, "spring").contains(" delivered=360.000 ")
  expect ask(edit state, "REMOVE SERVICE creek 2025-09-01") == "ERR no_entry"
  expect ask(edit state, "REMOVE SERVICE creek 2026-09-01") == "OK"
  expect reported(edit state, "spring").contains(" unverified=1200.000 ")
}

// ## A river's gauge with days of service

// The bridge retires on the day of the release, and the lagoon gets only the brook's water.
fn retired_bridge() -> State {
  var state = state_after("""
    DAM top
    REACH upper top 0 1
    TRIBUTARY brook upper 0 1
    GAUGE bridge upper
    REACH lower bridge 0 2
    WETLAND lagoon lower 100
    RELEASE autumn top 2025-10-01 2025-10-01 240
    SERVICE bridge 2025-01-01 2025-10-01
    """)
  add_curves(edit state, ["top", "brook", "bridge", "lagoon"])
  for (day, at_dam) in [("2025-09-30", "0"), ("2025-10-01", "0.24"), ("2025-10-02", "0")] {
    gauge_day(edit state, "top", day, at_dam)
    for site in ["brook", "lagoon"] { gauge_day(edit state, site, day, "0.24") }
  }

  gauge_day(edit state, "bridge", "2025-09-30", "0.24")
  gauge_day(edit state, "bridge", "2025-10-01", "0.48")
  state
}

test "a retired gauge's silence is still a gap for the reach below" {
  var state = retired_bridge()
  reply = ask(edit state, "REPORT autumn")
  expect reply.contains("delivered=0.000 pumped=0.000 passed=0.000 lost=235.000 unverified=5.000")
  expect reply.contains("reach upper lost=0.000 unverified=0.000 ")
  expect reply.contains("reach lower lost=235.000 unverified=5.000 ")
}

test "an hour that a retired gauge covers in part counts in its reach, and is a gap below" {
  var state = retired_bridge()
  run(edit state, "RELEASE autumn top 2025-10-02 2025-10-02 240")
  midnight = units.parse_time("2025-10-02T00:00:00+10:00") else panic("it's a time")
  gauge_hours(edit state, "top", [(1, "0.24")], start: midnight + 30m)
  gauge_hours(edit state, "bridge", [(1, "0.72")], start: midnight - 2h - 30m)
  reply = ask(edit state, "REPORT autumn")
  expect reply.contains("gauge bridge release=5.000 marked=0.000 all=15.000 beyond=0 gaps=0")
  expect reply.contains("reach upper lost=20.000 unverified=0.000 ")
  expect reply.contains("reach lower lost=0.000 unverified=5.000 ")
}

test "a gauge's silence is a gap on its days of service, and a height with no flow on any day" {
  var state = marsh_and_creek()
  gauge_hours(edit state, "creek", [(144, "0")])
  run(edit state, "GAUGE town reach\nSERVICE town 2020-03-04 2099-12-31")
  expect reported(edit state, "autumn")
    .contains("delivered=600.000 pumped=0.000 passed=0.000 lost=200.000 unverified=400.000")

  gauge_hours(edit state, "town", [(1, "0.1")], start: first_of_march + 24h)
  reply = ask(edit state, "REPORT autumn")
  expect reply.contains(
    "delivered=562.500 pumped=0.000 passed=0.000 lost=187.500 unverified=450.000"
  )
  expect reply.contains("gauge town release=0.000 marked=0.000 all=0.000 beyond=0 gaps=27")
}
