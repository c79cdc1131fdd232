import random
import ./accounting { Totals }
import ./drawn { Few, Tops, mixing_hours, mixing_river, three_in_a_row }
import ./hourly { Period }
import ./rivers { full_river, march_river }
import ./routing { Volume }
import ./session { ask, first_of_march, report_on, reported, run, state_after }
import ./state { State }

test "a release may share any of its days with another" {
  var state = state_after("DAM a\nDAM b\nRELEASE spring a 2020-03-10 2020-03-20 100")
  (days, totals) = each(
    ("a 2020-03-01 2020-03-09", [1, 100, 100, 0]),
    ("a 2020-03-01 2020-03-10", [1, 101, 100, 0]),
    ("a 2020-03-12 2020-03-12", [0, 100, 100, 0]),
    ("a 2020-03-01 2020-03-31", [1, 101, 101, 1]),
    ("a 2020-03-20 2020-03-31", [0, 100, 101, 1]),
    ("a 2020-03-21 2020-03-31", [0, 100, 100, 1]),
    ("b 2020-03-10 2020-03-20", [0, 100, 100, 0]),
  )
  expect ask(edit state, "RELEASE other {days} 1") == "OK"

  // These are the days on each side of spring's two ends.
  spring = state.releases.get(Name("spring")).days
  first = spring.first.plus_days(-1) else panic("it's a date")
  last = spring.last.plus_days(1) else panic("it's a date")
  daily = state.releases.daily_totals(Name("a"), Days { first, last })
  for i, day in [0, 1, 11, 12] { expect daily[day] == 1_000 * totals[i] }
}

test "ordering a release again changes it" {
  var state = state_after("DAM a\nRELEASE spring a 2020-03-10 2020-03-20 100")
  run(edit state, "RELEASE spring a 2020-01-01 2020-12-31 50")
  expect ask(edit state, "RELEASES") == "OK 1\nRELEASE spring a 2020-01-01 2020-12-31 50.000"
}

test "a release comes from a dam, and lasts a year at most" {
  var state = state_after("DAM a\nREACH reach a 1 1\nGAUGE b reach")
  expect ask(edit state, "RELEASE spring b 2020-03-10 2020-03-20 100") == "ERR wrong_kind"
  expect ask(edit state, "RELEASE spring c 2020-03-10 2020-03-20 100") == "ERR no_site"
  expect ask(edit state, "RELEASE spring a 2020-01-01 2021-01-01 100") == "ERR too_long"
}

test "an order that the dam didn't fill counts only as what left it" {
  var state = march_river()
  run(edit state, "RELEASE autumn dam 2020-03-01 2020-03-03 9000")
  expect reported(edit state, "autumn").starts_with("total released=1000.000 delivered=480.000 ")
}

// ## Releases that share days

const state_and_federal = """
  RELEASE state top 2025-10-01 2025-10-03 300
  RELEASE federal top 2025-10-01 2025-10-03 150
  """

const state_totals = "total released=900.000 delivered=450.000 pumped=180.000 passed=0.000 lost=270.000 unverified=0.000 travelling=0.000 estimated=0.000"

test "two holders' releases on the same days each have their own report" {
  var state = full_river(state_and_federal)
  expect reported(edit state, "state") == state_totals
  expect reported(edit state, "federal")
    .contains("released=450.000 delivered=225.000 pumped=90.000 passed=0.000 lost=135.000")
  for name in ["state", "federal"] {
    expect reported(edit state, name, "dam top").contains(" all=1800.000 ")
    lagoon = reported(edit state, name, "wetland lagoon")
    expect lagoon.contains(" all=1140.000 ") and lagoon.contains(" days=3 ")
  }
}

test "a pulse on top of a steady order leaves that order's spell whole" {
  var state = full_river("""
    RELEASE base top 2025-10-01 2025-10-03 200
    RELEASE pulse top 2025-10-02 2025-10-02 250
    """)
  expect reported(edit state, "base").contains("released=600.000 delivered=300.000")
  expect reported(edit state, "base", "wetland lagoon").contains(" days=3 from=2025-10-02 ")
  expect reported(edit state, "pulse").contains("released=250.000 delivered=125.000")
  expect reported(edit state, "pulse", "wetland lagoon")
    == "wetland lagoon release=125.000 marked=0.000 all=380.000 beyond=0 gaps=0 estimated=0.000 filled=0 days=1 from=2025-10-03 marked_days=0 days_with_estimates=1"
}

test "replacing or removing a release touches only the one that's named" {
  var state = full_river(state_and_federal)
  expect ask(edit state, "RELEASE federal top 2025-10-02 2025-10-03 100") == "OK"
  expect ask(edit state, "RELEASES") == """
    OK 2
    RELEASE federal top 2025-10-02 2025-10-03 100.000
    RELEASE state top 2025-10-01 2025-10-03 300.000
    """
  expect reported(edit state, "federal").contains("released=200.000 delivered=100.000")

  run(edit state, "REMOVE RELEASE federal")
  expect ask(edit state, "REPORT federal") == "ERR no_release"
  expect reported(edit state, "state") == state_totals
}

test "a gap, and the estimate that fills it, bear on each release in proportion" {
  var state = full_river(state_and_federal, ("brook", 2, "silent"))
  (name, measured, with_estimate, estimated) =
    each(("state", 300, 422, 122), ("federal", 150, 211, 61))
  expect reported(edit state, name).contains(" delivered={measured}.000 ")
  expect reported(edit state, name).contains(" unverified={measured}.000 ")

  run(
    edit state,
    "ESTIMATE brook 2025-10-02T00:00:00+10:00 2025-10-03T00:00:00+10:00 170 from the next creek",
  )
  expect reported(edit state, name).contains(" delivered={with_estimate}.000 ")
  expect reported(edit state, name).ends_with(" estimated={estimated}.000")
}

// On the 2nd, the dam lets out 300 ML of the 450 that were ordered.
test "releases share a dam's shortfall in proportion, on just the days when it falls short" {
  var state = full_river(state_and_federal, ("top", 2, "0.3"))
  expect reported(edit state, "state").starts_with("total released=800.000 ")
  expect reported(edit state, "federal").starts_with("total released=400.000 ")

  run(edit state, "REMOVE RELEASE federal")
  expect reported(edit state, "state").starts_with("total released=900.000 ")
}

test "orders for more than the dam let out are together credited with just what it did" {
  var state = full_river("""
    RELEASE large top 2025-10-01 2025-10-03 900
    RELEASE small top 2025-10-01 2025-10-03 300
    RELEASE nothing top 2025-10-01 2025-10-03 0
    """)
  expect reported(edit state, "large").contains("released=1350.000 delivered=675.000")
  expect reported(edit state, "small").contains("released=450.000 delivered=225.000")
  expect reported(edit state, "nothing").contains("released=0.000 delivered=0.000")
}

// ## Releases in a row, on drawn rivers

fn measured_at(state: State, site: Str) -> Volume {
  period = Period { start: first_of_march, hours: mixing_hours, now: session.now }
  session.hours_at(state, Name(site), period).sum(hour => hour.flow)
}

fn totals_of_each(state: State) -> List<Totals> {
  state.releases.all().map(((name, _)) => report_on(state, name).totals())
}

// Each report rounds by itself. In an hour, each of three releases can gain or lose a unit, which
// is 42 litres, in each of two reaches and at the pump.
fn rounding_over(hours: Int) -> Volume { 3 * 3 * hours }

test "releases in a row share the water that one long release would have had" (
  travels: [Few; 4],
  tops: Tops,
  seed: u32,
) {
  var state = mixing_river(travels, tops, (40, 100), seed).entered(three_in_a_row)
  apart = totals_of_each(state)
  delivered = apart.sum(it => it.delivered)
  expect apart.sum(it => it.released) == measured_at(state, "dam")
  expect apart.sum(it => it.delivered + it.pumped + it.passed) <= measured_at(state, "dam")
  expect delivered <= measured_at(state, "marsh") + rounding_over(60)

  run(edit state, "REMOVE RELEASE second\nREMOVE RELEASE third")
  run(edit state, "RELEASE first dam 2020-03-01 2020-03-04 90000")
  expect (delivered - totals_of_each(state)[0].delivered).abs() <= rounding_over(60)
}

// Here they come to 0.001 ML more than the marsh measured, as NOTES.md explains.
test "releases that are all of a wetland's water add up to it, to within the rounding" {
  state =
    mixing_river([1, 9, 1, 9], [9_000, 0, 200, 30, 10], (60, 90), seed: 0).entered(three_in_a_row)
  delivered = totals_of_each(state).sum(it => it.delivered)
  expect (delivered - measured_at(state, "marsh")).abs() < 2 * 24
}

// ## Releases that share days, on drawn rivers

// An order for a few days of March, at a percentage of the most that the dam lets out.
data Wish { first: Start, days: Length, percent: Percent }
type Start = Int where 1 <= it <= 5
type Length = Int where 1 <= it <= 3
type Percent = Int where 0 <= it <= 200

fn Wish.flow(self, tops: Tops) -> Int { 10 * Int(tops[0]) * @percent }

fn Wish.covers(self, day: Int) -> Bool { @first <= day < @first + @days }

fn Wish.command(self, name: Str, dam: Str, tops: Tops) -> Text {
  days = "2020-03-{@first.zero_pad(2)} 2020-03-{(@first + @days - 1).zero_pad(2)}"
  "RELEASE {name} {dam} {days} {units.format_thousandths(@flow(tops))}"
}

fn river_without_releases(travels: [Few; 4], tops: Tops, seed: u32) -> State {
  mixing_river(travels, tops, (40, 100), seed).entered("")
}

test "releases that share days match a slow model, and get no more than left the dam" (
  wishes: [Wish; 3],
  travels: [Few; 4],
  tops: Tops,
  seed: u32,
) {
  var state = river_without_releases(travels, tops, seed)
  for i, wish in wishes { run(edit state, wish.command("r{i}", "dam", tops)) }
  period = Period { start: first_of_march, hours: mixing_hours, now: session.now }
  var expected = [0; 3]
  for hour, measured in session.hours_at(state, Name("dam"), period) {
    flows = wishes.map(wish => if wish.covers(1 + hour / 24) { wish.flow(tops) } else { 0 })
    for i, flow in flows {
      expected[i] += if flows.sum() <= measured.flow {
        flow
      } else {
        flow * measured.flow / flows.sum()
      }
    }
  }

  totals = totals_of_each(state)
  for i, it in totals { expect it.released == expected[i] }
  expect totals.sum(it => it.released) <= measured_at(state, "dam")
  expect totals.sum(it => it.delivered + it.pumped + it.passed) <= measured_at(state, "dam")
  expect totals.sum(it => it.delivered) <= measured_at(state, "marsh") + rounding_over(60)
}

test "releases on the same days share the water that one larger release would have had" (
  percents: [u8; 3],
  travels: [Few; 4],
  tops: Tops,
  seed: u32,
) {
  var state = river_without_releases(travels, tops, seed)
  flows = percents.map(it => 10 * Int(tops[0]) * it / 4)
  for i, flow in flows {
    run(edit state, "RELEASE r{i} dam 2020-03-01 2020-03-04 {units.format_thousandths(flow)}")
  }

  apart = totals_of_each(state)
  run(edit state, "REMOVE RELEASE r1\nREMOVE RELEASE r2")
  run(edit state, "RELEASE r0 dam 2020-03-01 2020-03-04 {units.format_thousandths(flows.sum())}")
  whole = totals_of_each(state)[0]

  // At the dam, three shares leave at most two units of an hour's flow over.
  left_over = whole.released - apart.sum(it => it.released)
  expect 0 <= left_over <= 2 * 96
  expect (whole.delivered - apart.sum(it => it.delivered)).abs() <= left_over + rounding_over(60)
}

test "no report depends on the order of entry, or on releases that don't share its days" (
  wishes: [Wish; 4],
  travels: [Few; 4],
  tops: Tops,
  seed: u32,
) {
  var state = river_without_releases(travels, tops, seed)
  run(edit state, "DAM weir")
  var shuffled = copy state, sharing = copy state
  var commands =
    List.filled_by(4, i => wishes[i].command("r{i}", if i < 3 { "dam" } else { "weir" }, tops))
  run(edit state, commands.join("\n"))

  for i, wish in wishes[..3] {
    if wish.covers(wishes[0].first) or wishes[0].covers(wish.first) {
      run(edit sharing, commands[i])
    }
  }

  expect ask(edit sharing, "REPORT r0") == ask(edit state, "REPORT r0")

  var rng = random.new(seed)
  rng.shuffle(edit commands)
  run(edit shuffled, commands.join("\n"))
  for request in ["RELEASES", "REPORT r0", "REPORT r1", "REPORT r2", "REPORT r3"] {
    expect ask(edit shuffled, request) == ask(edit state, request)
  }
}

test "if the dam fills every order, the other releases are just its other water" (
  wishes: [Wish; 3],
  travels: [Few; 4],
  tops: Tops,
  seed: u32,
) {
  var state = river_without_releases(travels, tops, seed)
  var reports = List<Text>()
  for i, wish in wishes {
    // The dam runs for four days, at no less than half of its top.
    small = Wish { ..wish, percent: wish.percent / 20 }
    run(edit state, small.command("r{i}", "dam", tops))
    reports.push(ask(edit state, "REPORT r0"))
  }

  expect reports.all(it => it == reports[0])
}
