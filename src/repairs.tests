import random
import ./drawn { Line, Post, River, minute, reach }
import ./hourly { Hour, Period, Quality }
import ./layout { Kind }
import ./rivers { full_river }
import ./session {
  ask, deliver, first_of_march, gauge_day, report_on, reported, run, site_lines, state_after,
}
import ./state { State }
import ./units { Travel }

// Midnight on a day of October 2025.
fn day(number: Int) -> Text { "2025-10-{number.zero_pad(2)}T00:00:00+10:00" }

const autumn = "RELEASE autumn top 2025-10-01 2025-10-03 600"

fn river_without_readings() -> State { state_after("{rivers.full_river_script()}\n{autumn}") }

// ## Entering repairs

table Sort   | command: Str | rest: Str | word: Str {
  withdrawal | "WITHDRAW"   | "x"       | "WITHDRAWAL"
  estimate   | "ESTIMATE"   | "1 x"     | "ESTIMATE"
}

test "repairs are listed by when they begin, with withdrawals first on a tie" {
  var state = river_without_readings()
  run(edit state, """
    ESTIMATE brook {day(3)} {day(4)} 360   staff \t gauge photo
    WITHDRAW brook {day(5)} {day(6)} débris
    WITHDRAW brook {day(3)} {day(5)} sensor fouled
    ESTIMATE brook {day(1)} {day(2)} 0 dry
    WITHDRAW farm {day(1)} {day(9)} meter stuck
    """)
  expect ask(edit state, "REPAIRS brook") == """
    OK 4
    estimate 2025-09-30T14:00:00Z 2025-10-01T14:00:00Z 0.000 ann dry
    withdrawal 2025-10-02T14:00:00Z 2025-10-04T14:00:00Z - ann sensor fouled
    estimate 2025-10-02T14:00:00Z 2025-10-03T14:00:00Z 360.000 ann staff gauge photo
    withdrawal 2025-10-04T14:00:00Z 2025-10-05T14:00:00Z - ann débris
    """
  expect ask(edit state, "REPAIRS top") == "OK 0"
  expect ask(edit state, "REPAIRS nowhere") == "ERR no_site"
}

test "a repair needs a site that can have it, a period and a reason" {
  var state = river_without_readings()
  (line, reply) = each(
    ("ESTIMATE top {day(1)} {day(2)} 600 gate log", "ERR wrong_kind"),
    ("WITHDRAW top {day(1)} {day(2)} gate log", "OK"),
    ("WITHDRAW nowhere {day(1)} {day(2)} x", "ERR no_site"),
    ("ESTIMATE nowhere {day(1)} {day(2)} 1 x", "ERR no_site"),
    ("ESTIMATE brook {day(2)} {day(2)} 1 x", "ERR backward"),
    ("WITHDRAW brook {day(2)} {day(1)} x", "ERR backward"),
    ("ESTIMATE brook {day(1)} {day(2)} -1 x", "ERR bad_flow"),
    ("ESTIMATE brook {day(1)} 2099-01-01T00:00:00Z 1 x", "ERR future"),
    ("WITHDRAW brook {day(1)} 2099-01-01T00:00:00Z x", "OK"),
    ("ESTIMATE brook {day(1)} {session.now + 10m} 1 x", "OK"),
    ("ESTIMATE brook {day(1)} {session.now + 10m + 1s} 1 x", "ERR future"),
    ("ESTIMATE brook {day(1)} {day(2)} 1", "ERR unknown"),
    ("WITHDRAW brook {day(1)} {day(2)} ", "ERR unknown"),
  )
  expect ask(edit state, line) == reply
}

test "a reason has 200 characters at most, and no control character" {
  var state = river_without_readings()
  (reason, reply) = each(
    ("é".repeat(200), "OK"),
    ("a".repeat(201), "ERR bad_reason"),
    ("{"a".repeat(198)}     b", "OK"),
    ("{"a".repeat(199)} b", "ERR bad_reason"),
    ("a\u{1b}b", "ERR bad_reason"),
    ("a \u{7f}", "ERR bad_reason"),
    ("\u{85}", "ERR bad_reason"),
  )
  command = each("WITHDRAW brook {day(1)} {day(2)}", "ESTIMATE brook {day(1)} {day(2)} 1")
  expect ask(edit state, "{command} {reason}") == reply
}

test "two of a kind may touch but not overlap, and one that begins with another replaces it" {
  var state = river_without_readings()
  sort = each(Sort.all)
  for (from, until, reply) in [
    (2, 4, "OK"),
    (3, 5, "ERR overlap"),
    (1, 3, "ERR overlap"),
    (1, 9, "ERR overlap"),
    (4, 5, "OK"),
    (1, 2, "OK"),
    (2, 5, "ERR overlap"),
    (2, 3, "OK"),
    (3, 4, "OK"),
  ] {
    expect ask(edit state, "{sort.command} brook {day(from)} {day(until)} {sort.rest}") == reply
  }

  expect ask(edit state, "REPAIRS brook").starts_with("OK 4\n")
}

test "a repair is taken back once, and the other kind stays" {
  var state = river_without_readings()
  for it in Sort.all {
    run(edit state, "{it.command} brook {day(1)} {day(3)} {it.rest}")
  }

  sort = each(Sort.all)
  expect ask(edit state, "REMOVE {sort.word} brook {day(2)}") == "ERR no_entry"
  expect ask(edit state, "REMOVE {sort.word} brook {day(1)}") == "OK"
  expect ask(edit state, "REMOVE {sort.word} brook {day(1)}") == "ERR no_entry"

  listing = ask(edit state, "REPAIRS brook")
  expect listing.starts_with("OK 1\n") and not listing.contains(sort.name)
}

test "repairs go with a site that's removed" {
  var state = river_without_readings()
  for site in ["brook", "farm"] {
    for it in Sort.all {
      run(edit state, "{it.command} {site} {day(1)} {day(3)} {it.rest}")
    }
  }

  run(edit state, "REMOVE SITE brook\nDAM brook")
  expect ask(edit state, "REPAIRS brook") == "OK 0"
  expect ask(edit state, "REPAIRS farm").starts_with("OK 2\n")
}

test "a site has room for 5,000 of each kind" {
  var state = river_without_readings()
  for i in 0..4_999 {
    from = first_of_march + 1h * i
    repair = Repair { until: from + 1h, flow: none, manager: "ann", reason: Reason("x") }
    state.enter_repair(Name("brook"), from, repair)
  }

  run(edit state, "WITHDRAW brook {day(1)} {day(2)} the last")
  expect ask(edit state, "WITHDRAW brook {day(5)} {day(6)} x") == "ERR full"
  run(edit state, """
    WITHDRAW brook {day(1)} {day(3)} in place of the last
    ESTIMATE brook {day(5)} {day(6)} 1 x
    WITHDRAW farm {day(5)} {day(6)} x
    """)
}

// ## Withdrawals

test "a faulty sensor's readings are set aside, until the withdrawal is taken back" {
  var state = full_river(autumn, ("lagoon", 3, "0"))
  before = ask(edit state, "REPORT autumn")
  expect before.contains("delivered=600.000 pumped=360.000 passed=0.000 lost=840.000 ")

  run(edit state, "WITHDRAW lagoon {day(3)} {day(4)} sensor fouled")
  expect reported(edit state, "autumn").contains(" lost=360.000 unverified=480.000 ")
  expect ask(edit state, "FLOWS lagoon {day(3)} {day(4)}").lines()[1]
    == "2025-10-02T14:00:00Z 0.000 - withdrawn"
  expect ask(edit state, "WATERING lagoon 2025-10-03 2025-10-03")
    .contains("2025-10-03 unknown flow=0.000 data=missing")

  run(edit state, "REMOVE WITHDRAWAL lagoon {day(3)}")
  expect ask(edit state, "REPORT autumn") == before
}

test "a withdrawn reading is a gap even outside its site's days of service" {
  var state = full_river(autumn)
  run(edit state, "SERVICE brook 2025-01-01 2025-09-30")
  run(edit state, "WITHDRAW brook {day(2)} {day(3)} logger fault")
  expect reported(edit state, "autumn", "tributary brook").contains(" gaps=24")
  expect reported(edit state, "autumn")
    .contains("delivered=600.000 pumped=240.000 passed=0.000 lost=360.000 unverified=600.000")
}

test "a withdrawn height gives no mark, and can't show that a day had enough" {
  var state = full_river(autumn, ("lagoon", 3, "9"))
  run(edit state, "WITHDRAW lagoon {day(3)} {day(4)} a boat hit it")
  expect reported(edit state, "autumn", "wetland lagoon").contains(" all=760.000 beyond=0 gaps=24 ")
  expect reported(edit state, "autumn", "wetland lagoon")
    .contains(" days=1 from=2025-10-02 marked_days=0")
}

test "a withdrawal takes the readings that were measured in its period, even those that come later" {
  var state = river_without_readings()
  run(edit state, "WITHDRAW farm 2025-10-01T01:00:00Z 2025-10-01T02:00:00Z meter stuck")
  for at in ["00:59:59", "01:00:00", "01:59:59", "02:00:00"] {
    deliver(edit state, "farm 2025-10-01T{at}Z 140")
  }

  expect ask(edit state, "FLOWS farm {day(1)} {day(2)}") == """
    OK 4
    2025-10-01T00:59:59Z - 140.000 metered
    2025-10-01T01:00:00Z - 140.000 withdrawn
    2025-10-01T01:59:59Z - 140.000 withdrawn
    2025-10-01T02:00:00Z - 140.000 metered
    """
}

test "what a dam's withdrawn readings showed isn't counted as released" {
  var state = full_river(autumn)
  run(edit state, "WITHDRAW top {day(1)} {day(2)} gate log")
  expect reported(edit state, "autumn").starts_with("total released=1200.000 delivered=600.000 ")
  expect reported(edit state, "autumn", "dam top").contains(" gaps=24")
}

// ## Estimates

const usual_totals = "total released=1800.000 delivered=900.000 pumped=360.000 passed=0.000 lost=540.000 unverified=0.000 travelling=0.000 estimated=0.000"

test "an estimate fills a creek's silence, until its readings arrive" {
  var usual = full_river(autumn), state = full_river(autumn, ("brook", 2, "silent"))
  expect reported(edit usual, "autumn") == usual_totals
  expect reported(edit state, "autumn")
    .contains("delivered=600.000 pumped=240.000 passed=0.000 lost=360.000 unverified=600.000")
  expect ask(edit state, "GAPS brook 2025-10-01 2025-10-03")
    == "OK 1\n2025-10-01T14:00:00Z 2025-10-02T14:00:00Z"

  run(edit state, "ESTIMATE brook {day(1)} {day(4)} 170 from the next creek")
  expect ask(edit state, "GAPS brook 2025-10-01 2025-10-03") == "OK 0"
  expect reported(edit state, "autumn").ends_with(
    "delivered=844.000 pumped=346.000 passed=0.000 lost=610.000 unverified=0.000 travelling=0.000 estimated=244.000"
  )
  expect reported(edit state, "autumn", "tributary brook")
    .ends_with("all=370.000 beyond=0 gaps=0 estimated=0.000 filled=24")
  expect reported(edit state, "autumn", "pump farm").ends_with(" estimated=106.000 filled=0")
  expect reported(edit state, "autumn", "gauge bridge").ends_with(" estimated=424.000 filled=0")

  gauge_day(edit state, "brook", "2025-10-02", "0.1")
  expect ask(edit state, "REPORT autumn") == ask(edit usual, "REPORT autumn")
}

test "a tributary above its curve counts as the estimate or the curve's top, whichever is more" {
  var state = full_river(autumn, ("brook", 2, "1.2"))
  run(edit state, "CURVE brook {day(9)} 0:0 1:9000")
  (estimate, all) = each(("170", "1200.000"), ("1500", "1700.000"))
  run(edit state, "ESTIMATE brook {day(1)} {day(4)} {estimate} from the next creek")
  expect reported(edit state, "autumn", "tributary brook")
    .ends_with("all={all} beyond=24 gaps=0 estimated=0.000 filled=24")
  expect reported(edit state, "autumn")
    .contains("delivered=600.000 pumped=240.000 passed=0.000 lost=960.000 unverified=0.000")
}

test "a tributary's height that's withdrawn doesn't raise the estimate, or mark it" {
  var state = full_river(autumn, ("brook", 2, "1.2"))
  run(edit state, "ESTIMATE brook {day(1)} {day(4)} 170 x\nWITHDRAW brook {day(2)} {day(3)} x")
  expect reported(edit state, "autumn", "tributary brook").contains(" all=370.000 beyond=0 gaps=0 ")
}

test "credit that depends on an estimate for a height beyond its curve is marked too" {
  var state = full_river(autumn)
  run(edit state, "CURVE brook {day(1)} 0:0 0.05:50\nESTIMATE brook {day(1)} {day(4)} 100 x")
  expect reported(edit state, "autumn", "wetland lagoon")
    .contains(" release=900.000 marked=900.000 all=1140.000 beyond=0 gaps=0 estimated=900.000 ")
}

test "an hour that an estimate covers in part is filled, and still a gap" {
  var state = full_river(autumn)
  run(edit state, "WITHDRAW farm {day(2)} 2025-10-02T00:00:01+10:00 meter stuck")
  run(edit state, "ESTIMATE farm {day(2)} 2025-10-02T01:30:00+10:00 140 pump log")
  expect ask(edit state, "FLOWS farm {day(2)} {day(3)}").lines()[1]
    == "2025-10-01T14:00:00Z - 140.000 withdrawn"
  expect ask(edit state, "GAPS farm 2025-10-01 2025-10-03")
    == "OK 1\n2025-10-01T15:00:00Z 2025-10-01T17:00:00Z"
  expect reported(edit state, "autumn", "pump farm")
    == "pump farm release=350.000 marked=0.000 all=411.250 beyond=0 gaps=2 estimated=5.000 filled=2"
  expect reported(edit state, "autumn").contains(" delivered=875.000 ")
  expect reported(edit state, "autumn")
    .ends_with(" unverified=50.000 travelling=0.000 estimated=12.500")
}

test "an estimate for a retired gauge leaves no gap in the reach below" {
  var state = full_river(autumn, ("bridge", 3, "silent"))
  run(edit state, "SERVICE bridge 2025-01-01 2025-10-02")
  expect reported(edit state, "autumn").contains(" delivered=600.000 ")

  run(edit state, "ESTIMATE bridge {day(3)} {day(4)} 560 held steady")
  expect reported(edit state, "autumn", "gauge bridge").ends_with(" estimated=480.000 filled=24")
  expect reported(edit state, "autumn").contains(" delivered=900.000 ")
  expect reported(edit state, "autumn").ends_with(" estimated=300.000")

  // If it stops a second short, its last hour is a gap below.
  run(edit state, "ESTIMATE bridge {day(3)} 2025-10-03T23:59:59+10:00 560 held steady")
  expect reported(edit state, "autumn").contains(" delivered=887.500 ")
}

// ## A wetland's days

test "a day's verdict and the spell rest on readings alone, and estimates are shown beside them" {
  var state = full_river(autumn, ("lagoon", 3, "0"))
  run(edit state, "WITHDRAW lagoon {day(3)} {day(4)} sensor fouled")
  run(edit state, "ESTIMATE lagoon {day(3)} {day(4)} 360 staff gauge photo")
  expect reported(edit state, "autumn", "wetland lagoon")
    == "wetland lagoon release=880.000 marked=0.000 all=1120.000 beyond=0 gaps=0 estimated=280.000 filled=24 days=1 from=2025-10-02 marked_days=0 days_with_estimates=3"
  expect ask(edit state, "WATERING lagoon 2025-10-02 2025-10-04") == """
    OK 4
    2025-10-02 enough flow=380.000 data=good with_estimates=380.000
    2025-10-03 unknown flow=0.000 data=missing with_estimates=360.000
    2025-10-04 enough flow=380.000 data=good with_estimates=380.000
    longest days=1 from=2025-10-02 marked_days=0 days_with_estimates=3
    """

  run(edit state, "ESTIMATE lagoon {day(3)} {day(4)} 299.999 staff gauge photo")
  expect reported(edit state, "autumn", "wetland lagoon").ends_with(" days_with_estimates=1")
}

// It's ten in the morning.
test "an estimate supplies nothing for time that hasn't come" {
  var state = river_without_readings()
  run(edit state, "ESTIMATE lagoon {day(1)} {session.now + 10m} 720 x")
  expect ask(edit state, "WATERING lagoon 2030-01-01 2030-01-01") == """
    OK 2
    2030-01-01 unknown flow=0.000 data=missing with_estimates=300.000
    longest days=0 from=- marked_days=0 days_with_estimates=1
    """
}

// ## Drawn rivers

type Narrow = Int where 1 <= it <= 4

// Times are in minutes from the first of March, and flows in ML/day.
data Lapse { from: Int, until: Int, flow: Int }

// A site, whose curve runs from 20 to 500 ML/day, and the repairs that it's to have.
data Patchy {
  post: Post,
  last_day: Int,  // Its service ends on this day of March.
  withdrawals: List<Lapse>,
  estimates: List<Lapse>,
}

const drawn_hours = 96

fn draw_lapses(edit rng: random.Rng, most_apart: Int, usual: Int) -> List<Lapse> {
  var lapses = List<Lapse>(), from = -300 + 10 * rng.below(most_apart)
  while from < 60 * drawn_hours {
    until = from + 10 * (1 + rng.below(60))
    lapses.push(Lapse { from, until, flow: rng.below(4 * usual) })
    from = until + 10 * rng.below(most_apart) * rng.below(2)
  }

  lapses
}

// The site is silent now and then, and is sometimes beyond its curve.
fn draw_patchy(edit rng: random.Rng, name: Str, kind: Kind, usual: Int) -> Patchy {
  var readings = List<(Int, Int)>(), at = -600
  while at < 60 * drawn_hours {
    readings.push((at, if rng.below(20) == 0 { rng.below(900) } else { usual + rng.below(usual) }))
    at += 10 * (1 + rng.below(if rng.below(20) == 0 { 100 } else { 18 }))
  }

  curve = Line { lowest: 20, highest: 500, since: 10 * rng.below(50) - 300 }
  Patchy {
    post: Post { name: Name(name), kind, curve, readings },
    last_day: if kind is :dam { 9 } else { 1 + rng.below(6) },
    withdrawals: draw_lapses(edit rng, 900, usual),
    estimates: if kind is :dam { [] } else { draw_lapses(edit rng, 150, usual) },
  }
}

// Returns a river with no repairs yet, and what was drawn for each of its sites.
fn patchy_river(spreads: [Narrow; 3], seed: u32) -> (State, List<Patchy>) {
  var rng = random.new(seed)
  sites: List<Patchy> = [
    draw_patchy(edit rng, "top", :dam, 250),
    draw_patchy(
      edit rng,
      "brook",
      :tributary(reach(1), Travel { delay: 2, spread: spreads[1] }),
      40,
    ),
    draw_patchy(edit rng, "farm", :pump(reach(1)), 30),
    draw_patchy(edit rng, "bridge", :gauge(reach(1)), 240),
    draw_patchy(edit rng, "lagoon", :wetland(reach(2), 200_000), 160),
  ]
  river = River {
    travels: [Travel { delay: 1, spread: spreads[0] }, Travel { delay: 3, spread: spreads[2] }],
    posts: sites.map(it => it.post),
  }

  var state = river.entered("RELEASE autumn top 2020-03-01 2020-03-03 300")
  for site in sites[1..] {
    run(edit state, "SERVICE {site.post.name} 2020-01-01 2020-03-0{site.last_day}")
  }

  (state, sites)
}

fn Patchy.lapses(self, sort: Sort) -> List<Lapse> {
  if sort is :withdrawal { @withdrawals } else { @estimates }
}

fn enter_all(edit state: State, sites: [Patchy], sort: Sort) {
  for site in sites {
    for it in site.lapses(sort) {
      run(
        edit state,
        "{sort.command} {site.post.name} {minute(it.from)} {minute(it.until)} {it.flow} x",
      )
    }
  }
}

// A slow model of an hour, which takes each ten minutes by itself.
fn Patchy.hour(self, hour: Int, estimates: [Lapse]) -> Hour {
  Post { kind, curve, readings, .. } = @post
  var total = 0, quality = Quality {}, is_excused = false
  for at in 60 * hour..60 * hour + 60 by 10 {
    var flow: Int? = none, least = 0
    standing = readings.last_where(it => at - 180 < it.0 <= at)
    if standing is some((measured, value))
        and not @withdrawals.any(it => it.from <= measured < it.until)
        and (kind is :pump(_) or measured >= curve.since) {
      if kind is not :pump(_) and not (20 <= value <= 500) { quality.is_marked = true }
      if kind is not :tributary(_, _) {
        flow = value
      } else if value > 500 {
        least = 500
      } else {
        flow = max(value, 20)
      }
    }

    if flow is some(known) {
      total += known
    } else if estimates.first_where(it => it.from <= at < it.until) is some(estimate) {
      total += max(estimate.flow, least)
      quality.is_estimated = true
    } else if standing is none and hour >= 24 * @last_day {
      is_excused = true
    } else {
      quality.has_gap = true
    }
  }

  Hour { flow: 1_000 * total / 6, quality, is_excused }
}

test "hours and their gaps match a slow model" (seed: u32) {
  (unrepaired, sites) = patchy_river([1, 1, 1], seed)
  var state = unrepaired
  for sort in Sort.all { enter_all(edit state, sites, sort) }
  for site in sites {
    expected = List.filled_by(drawn_hours, hour => site.hour(hour, site.estimates))
    period = Period { start: first_of_march, hours: drawn_hours, now: session.now }
    expect session.hours_at(state, site.post.name, period) == expected

    runs = ask(edit state, "GAPS {site.post.name} 2020-03-01 2020-03-04").lines()
    for i, hour in expected {
      at = units.format_time(minute(60 * i))
      expect hour.quality.has_gap == runs[1..].any(it => it[..20] <= at[..] < it[21..])
    }
  }
}

test "a day is called enough only if readings that aren't withdrawn show it" (seed: u32) {
  (unrepaired, sites) = patchy_river([1, 1, 1], seed)
  var state = unrepaired
  for sort in Sort.all { enter_all(edit state, sites, sort) }
  lagoon = sites[4]
  lines = ask(edit state, "WATERING lagoon 2020-03-01 2020-03-04").lines()
  for i, line in lines[1..5] {
    alone = List.filled_by(24, hour => lagoon.hour(24 * i + hour, []).flow).sum() / 24
    aided = List.filled_by(24, hour => lagoon.hour(24 * i + hour, lagoon.estimates).flow).sum() / 24
    expect line.contains(" enough ") == (alone >= 200_000)
    expect line.contains(" flow={units.format_thousandths(alone)} ")
    expect line.ends_with(" with_estimates={units.format_thousandths(aided)}")
  }
}

test "an estimate never passes for a measurement" (spreads: [Narrow; 3], seed: u32) {
  (unrepaired, sites) = patchy_river(spreads, seed)
  var state = unrepaired
  enter_all(edit state, sites, :withdrawal)
  unaided = site_lines(report_on(state, "autumn"))
  enter_all(edit state, sites, :estimate)

  // The lower reach's spread carries what it rounds off from one hour to the next, so estimates can
  // move a unit, which is 42 litres, into any hour. Nothing else rounds differently.
  rounding = if spreads[2] == 1 { 0 } else { drawn_hours }
  for i, line in site_lines(report_on(state, "autumn")) {
    allowed = unaided[i].release.volume + if line.name == "lagoon" { rounding } else { 0 }
    expect line.release.volume - line.release.estimated <= allowed
    expect line.spells.measured == unaided[i].spells.measured
  }
}

fn every_answer(edit state: State, sites: [Patchy]) -> List<Text> {
  var requests: List<Text> = ["SITES", "REPORT autumn", "WATERING lagoon 2020-02-29 2020-03-05"]
  for site in sites.map(it => it.post.name) {
    requests.push("FLOWS {site} {minute(-600)} {session.now}")
    requests.push("GAPS {site} 2020-02-29 2020-03-05")
    requests.push("REPAIRS {site}")
  }

  requests.map(request => ask(edit state, request))
}

test "taking back repairs restores every answer" (spreads: [Narrow; 3], first: Sort, seed: u32) {
  (unrepaired, sites) = patchy_river(spreads, seed)
  var state = unrepaired, answers = List<List<Text>>()
  sorts: [Sort; 2] = [first, if first is :estimate { :withdrawal } else { :estimate }]
  for sort in sorts {
    answers.push(every_answer(edit state, sites))
    enter_all(edit state, sites, sort)
  }

  for i, sort in reverse sorts {
    for site in sites {
      for it in site.lapses(sort) {
        run(edit state, "REMOVE {sort.word} {site.post.name} {minute(it.from)}")
      }
    }

    expect every_answer(edit state, sites) == answers[i]
  }
}
