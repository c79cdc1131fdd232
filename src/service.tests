import ./rivers { short_river }
import ./session { add_curves, ask, first_of_march, reported, run, state_after }
import ./state { State }
import ./units

// Some days of March 2020 at one of two pumps, which never report.
data Season { site: Pump, first: Day, more_days: Extra }
type Pump = cotton | rice
type Day = Int where 1 <= it <= 12
type Extra = Int where 0 <= it <= 3

fn march(day: Int) -> Text { "2020-03-{day.zero_pad(2)}" }

fn Season.has(self, day: Int) -> Bool { @first <= day <= @first + @more_days }

fn Season.command(self) -> Text {
  "SERVICE {@site.name} {march(@first)} {march(@first + @more_days)}"
}

fn pumps() -> State {
  state_after("DAM dam\nREACH reach dam 0 1\nPUMP cotton reach\nPUMP rice reach")
}

// Each pump is listed with its seasons, and has to report in them, or always if it has none.
fn expect_seasons(edit state: State, seasons: [Season]) {
  var lines = List<Text>()
  for site in Pump.all {
    own = seasons.filter(it => it.site == site).sorted_by(it => it.first)
    lines += ["PUMP {site.name} reach"] + own.map(it => it.command())
    for day in 1..=16 {
      midnight = first_of_march + 24h * (day - 1)
      all_day = "OK 1\n{units.format_time(midnight)} {units.format_time(midnight + 24h)}"
      expect ask(edit state, "GAPS {site.name} {march(day)} {march(day)}")
        == if own.is_empty() or own.any(it => it.has(day)) { all_day } else { "OK 0" }
    }
  }

  expect ask(edit state, "SITES").ends_with("reach dam 0 1\n{lines.join("\n")}")
}

type Step = enter(Season) | take_back(site: Pump, first: Day)

test "a period of service stands until it's taken back, or shares a day with its site's next" (
  steps: [Step],
) {
  var state = pumps(), standing = List<Season>()
  for step in steps {
    match step {
      :enter(season) => {
        run(edit state, season.command())
        for day in 1..=16 {
          standing.retain(it => not (it.site == season.site and it.has(day) and season.has(day)))
        }

        standing.push(season)
      }
      :take_back(site, first) => {
        reply = ask(edit state, "REMOVE SERVICE {site.name} {march(first)}")
        found = standing.find_where(it => it.site == site and it.first == first)
        expect reply == if found is none { "ERR no_entry" } else { "OK" }
        if found is some(i) { _ = standing.remove(i) }
      }
    }
  }

  expect_seasons(edit state, standing)
}

test "a site has room for 1,000 periods, and then only for one that replaces another" {
  var state = pumps()
  for year in 2000..3000 { run(edit state, "SERVICE rice {year}-09-01 {year}-12-31") }
  expect ask(edit state, "SERVICE rice 2020-01-01 2020-08-31") == "ERR full"
  run(edit state, """
    SERVICE cotton 2020-01-01 2020-08-31
    SERVICE rice 2020-01-01 2020-09-01
    SERVICE rice 2021-12-31 2022-09-01
    SERVICE rice 2023-01-01 2023-08-31
    """)
  expect ask(edit state, "SERVICE rice 2024-01-01 2024-08-31") == "ERR full"
}

test "a period is taken back by its first day, and goes with a site that's removed" {
  var state = pumps()
  run(edit state, "SERVICE rice 2020-03-01 2020-03-04")
  for (period, reason) in [
    ("rice 2020-03-04", "no_entry"),
    ("dam 2020-03-01", "no_entry"),
    ("nowhere 2020-03-01", "no_entry"),
    ("rice 2020-03-01T00:00:00Z", "bad_date"),
    ("rice 2020-03-01 2020-03-04", "unknown"),
  ] {
    expect ask(edit state, "REMOVE SERVICE {period}") == "ERR {reason}"
  }

  run(edit state, "REMOVE SITE rice\nPUMP rice reach")
  expect_seasons(edit state, [])
}

// ## A second season

const springs = ["SERVICE creek 2025-09-01 2025-12-31", "SERVICE creek 2026-09-01 2026-12-31"]

// The creek has no readings.
fn river_with_seasons(first: Int = 0) -> State {
  var state = short_river()
  run(edit state, "TRIBUTARY creek upper 0 1\n{springs[first]}\n{springs[1 - first]}")
  add_curves(edit state, ["creek"])
  state
}

test "a creek's second season leaves its first as it was" {
  var state = river_with_seasons(first: each(0, 1))
  expect reported(edit state, "spring")
    .contains(" delivered=0.000 pumped=0.000 passed=0.000 lost=0.000 unverified=1200.000 ")
  expect reported(edit state, "spring", "tributary creek").contains(" gaps=72 ")
  expect ask(edit state, "SITES").contains("upper 0 1\n{springs.join("\n")}\nWETLAND")
}

test "a period replaces just those that it shares a day with" {
  var state = river_with_seasons()
  january = "SERVICE creek 2026-01-01 2026-01-31"
  run(edit state, january)
  expect ask(edit state, "SITES").contains("0 1\n{springs[0]}\n{january}\n{springs[1]}\nWETLAND")

  between = "SERVICE creek 2026-01-31 2026-09-01"
  run(edit state, between)
  expect ask(edit state, "SITES").contains("0 1\n{springs[0]}\n{between}\nWETLAND")
}

test "a season can be taken back, and a creek with none always has to report" {
  var state = river_with_seasons()
  expect ask(edit state, "REMOVE SERVICE creek 2025-09-01") == "OK"
  expect reported(edit state, "spring").contains(" delivered=360.000 ")
  expect ask(edit state, "REMOVE SERVICE creek 2025-09-01") == "ERR no_entry"
  expect ask(edit state, "REMOVE SERVICE creek 2026-09-01") == "OK"
  expect reported(edit state, "spring").contains(" unverified=1200.000 ")
}
