import random
import server/saved_state
import ./rivers { short_river }
import ./session { ask, deliver, gauge_day, reported, run, state_after }
import ./state { State }

const january = "2020-01-01T00:00:00Z 2020-02-01T00:00:00Z"

test "each height is converted by the curve for its own time, whichever arrived first" {
  var state = state_after("DAM dam\nCURVE dam 2020-01-10T00:00:00Z 1:100 2:200")
  deliver(edit state, "dam 2020-01-20T00:00:00Z 1.5 2020-01-01T00:00:00Z 1.5")
  run(edit state, "CURVE dam 2020-01-20T00:00:00Z 1:10 2:20")
  deliver(edit state, "dam 2020-01-19T23:59:59Z 1.5 2020-01-21T00:00:00Z 2.5")
  deliver(edit state, "dam 2020-01-22T00:00:00Z 0.5 2020-02-01T00:00:00Z 1.5")
  expect ask(edit state, "FLOWS dam {january}") == """
    OK 5
    2020-01-01T00:00:00Z 1.500 - no-curve
    2020-01-19T23:59:59Z 1.500 150.000 within
    2020-01-20T00:00:00Z 1.500 15.000 within
    2020-01-21T00:00:00Z 2.500 25.000 above
    2020-01-22T00:00:00Z 0.500 5.000 below
    """
}

test "a pump's flow is as it was metered, and a repeat is listed once" {
  var state = state_after("DAM dam\nREACH reach dam 1 1\nPUMP pump reach")
  for _ in 0..2 { deliver(edit state, "pump 2020-01-01T00:00:00Z 12.5") }
  expect ask(edit state, "FLOWS pump {january}") == "OK 1\n2020-01-01T00:00:00Z - 12.500 metered"
  expect ask(edit state, "FLOWS dam {january}") == "OK 0"
  expect ask(edit state, "FLOWS nowhere {january}") == "ERR no_site"
  expect ask(edit state, "FLOWS dam 2020-02-01T00:00:00Z 2020-01-01T00:00:00Z") == "ERR backward"
}

test "a listing that's too long is refused, and not cut short" {
  var state = state_after("DAM dam")
  start = Moment.from_seconds(1_577_836_800)
  for i in 0..10_000 {
    state.readings.record(Name("dam"), start + 1s * i, :height(1))
  }

  expect ask(edit state, "FLOWS dam {january}").starts_with("OK 10000\n")
  state.readings.record(Name("dam"), start + 24h, :height(1))
  expect ask(edit state, "FLOWS dam {january}") == "ERR too_many"
}

test "the store's rules let a reading be added, but not changed or removed" {
  var before = state_after("DAM dam")
  key = (Name("dam"), Moment.epoch())
  before.readings.record(key.0, key.1, :height(1))

  var after = copy before, tx = saved_state.fake_tx("", Moment.epoch())
  change = each("add", "change", "remove")
  match change {
    "add" => after.readings.rows.put((key.0, key.1 + 1s), :height(2))
    "change" => after.readings.rows.put(key, :height(2))
    else => after.readings.rows.remove(key)
  }

  saved_state.run_rules(before, after, edit tx)
  expect (tx.broken_rule is none) == (change == "add")
}

// ## A wetland's shifted curve

// Two gaugings in a flood move the site's curve down by 0.1 m.
fn gauge_flood(edit state: State, site: Str) {
  for day in [1, 2] {
    run(edit state, "GAUGING {site} 2025-03-0{day}T00:00:00+10:00 0.8 900")
  }
}

// Returns what FLOWS says of a height on 4 October.
fn flow_at(edit state: State, site: Str, height: Str) -> Text {
  deliver(edit state, "{site} 2025-10-04T00:00:00+10:00 {height}")
  reply = ask(edit state, "FLOWS {site} 2025-10-04T00:00:00+10:00 2025-10-05T00:00:00+10:00")
  reply.trim_prefix("OK 1\n2025-10-03T14:00:00Z {height} ")
}

test "a dry wetland that only a shift shows as watered is marked" {
  var state = short_river(lagoon: "0")
  gauge_flood(edit state, "lagoon")
  flows = ask(edit state, "FLOWS lagoon 2025-10-01T00:00:00+10:00 2025-10-04T00:00:00+10:00")
  expect flows.starts_with("OK 24\n") and flows.count(" 0.000 100.000 shifted") == 24
  expect ask(edit state, "WATERING lagoon 2025-10-01 2025-10-03")
      .count(" enough flow=100.000 data=marked ")
    == 3

  line = reported(edit state, "spring", "wetland lagoon")
  expect line.contains(" release=300.000 marked=300.000 all=300.000 beyond=72 ")
  expect line.contains(" marked_days=3 ")
}

test "a shifted height that's withdrawn loses its mark, and an estimate in its place isn't shifted" {
  var state = short_river(lagoon: "0")
  gauge_flood(edit state, "lagoon")
  second = "2025-10-02T00:00:00+10:00 2025-10-03T00:00:00+10:00"
  run(edit state, "WITHDRAW lagoon {second} x\nESTIMATE lagoon {second} 0 x")
  totals = reported(edit state, "spring")
  expect totals.contains(" delivered=200.000 pumped=0.000 passed=750.000 lost=250.000 ")
  expect totals.ends_with(" estimated=0.000")
  expect reported(edit state, "spring", "gauge bridge")
    == "gauge bridge release=750.000 marked=500.000 all=750.000 beyond=0 gaps=0 estimated=250.000 filled=0"
  expect reported(edit state, "spring", "wetland lagoon")
    == "wetland lagoon release=200.000 marked=200.000 all=200.000 beyond=48 gaps=0 estimated=0.000 filled=24 days=1 from=2025-10-01 marked_days=1 days_with_estimates=1"
  expect ask(edit state, "WATERING lagoon 2025-10-01 2025-10-03").lines()[2]
    == "2025-10-02 unknown flow=0.000 data=missing with_estimates=0.000"
}

test "a height is marked as shifted only at a wetland, and only if its flow is more than doubled" {
  (site, height, rated) = each(
    ("lagoon", "0.099", "199.000 shifted"),
    ("lagoon", "0.100", "200.000 within"),
    ("lagoon", "-0.050", "50.000 shifted"),
    ("lagoon", "-0.100", "0.000 within"),
    ("lagoon", "-0.200", "0.000 below"),
    ("bridge", "0.000", "100.000 within"),
  )
  var state = short_river(lagoon: "0")
  gauge_flood(edit state, site)
  expect flow_at(edit state, site, height) == rated
}

// Returns each reading's flow, in thousandths, and its mark.
fn flows_at(edit state: State, site: Str) -> List<(Int, Text)> {
  lines = ask(edit state, "FLOWS {site} 2025-10-01T00:00:00Z 2025-10-09T00:00:00Z").lines()
  lines[1..].map(line => {
    [_, _, flow, mark] = line.words().list() else panic("a line has four words")
    (units.parse_thousandths(flow) else panic("it has a flow"), Text(mark))
  })
}

test "whatever crews measure, a wetland's good data is at most twice what its own curve gives" (
  seed: u32,
) {
  // The river's gauge has the same record as the lagoon, and so has a pool that's never gauged.
  var state = state_after("""
    DAM top
    REACH upper top 0 1
    GAUGE bridge upper
    WETLAND lagoon upper 100
    WETLAND pool upper 50
    """)
  var rng = random.new(seed)
  curve = "0.{rng.below(3)}:{10 * rng.below(3)} 0.5:{rng.between(50, 400)} 1:1000"
  heights = List.filled_by(4, _ => units.format_thousandths(rng.between(-200, 600)))
  for site in ["bridge", "lagoon", "pool"] {
    run(edit state, "CURVE {site} 2025-01-01T00:00:00Z {curve}")
    for i, height in heights { gauge_day(edit state, site, "2025-10-0{i + 2}", height) }
  }

  for day in ["03-01", "03-02", "10-03", "10-04"] {
    gauging = "2025-{day}T00:00:00Z 0.{rng.below(10)} {rng.below(1_000)}"
    run(edit state, "GAUGING bridge {gauging}\nGAUGING lagoon {gauging}")
  }

  (river, ungauged) = (flows_at(edit state, "bridge"), flows_at(edit state, "pool"))
  for i, (flow, mark) in flows_at(edit state, "lagoon") {
    expect flow == river[i].0
    expect mark
      == if river[i].1 == "within" and flow > 2 * ungauged[i].0 { "shifted" } else { river[i].1 }
  }

  // The pool needs half as much.
  pool_days = ask(edit state, "WATERING pool 2025-10-02 2025-10-05").lines()
  for i, day in ask(edit state, "WATERING lagoon 2025-10-02 2025-10-05").lines() {
    if day.contains(" enough ") and day.contains("=good ") {
      expect pool_days[i].contains(" enough ")
    }
  }
}
