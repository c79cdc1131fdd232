// Reaches and sites that are added to a river later, and what they leave of its old reports.
import random
import ./drawn {
  Few, Line, Post, Tops, draw_kinds, draw_post, draw_river, each_hour, mixing_hours, mixing_river,
  reach, three_in_a_row,
}
import ./layout { Kind }
import ./rivers { short_river }
import ./session {
  add_curves, ask, first_of_march, gauge_day, gauge_days, report_lines, report_on, reported, run,
  state_after,
}
import ./units { Name, Travel }

// ## Reaches at the river's end

const empty_reach = "reach lower lost=0.000 unverified=0.000 travelling=0.000"

test "a reach for next year's weir leaves an old report as it was" {
  var state = short_river()
  before = ask(edit state, "REPORT spring").trim_prefix("OK 5\n")
  expect before.contains(" delivered=360.000 pumped=0.000 passed=750.000 lost=90.000 ")

  run(edit state, "REACH lower bridge 0 1")
  expect ask(edit state, "REPORT spring") == "OK 6\n{before}\n{empty_reach}"

  run(edit state, "GAUGE weir lower\nSERVICE weir 2026-06-01 2099-12-31")
  weir = "gauge weir release=0.000 marked=0.000 all=0.000 beyond=0 gaps=0 estimated=0.000 filled=0"
  expect ask(edit state, "REPORT spring") == "OK 7\n{before}\n{empty_reach}\n{weir}"

  run(edit state, "SERVICE weir 2025-10-03 2099-12-31")
  expect reported(edit state, "spring").contains(" passed=0.000 lost=590.000 unverified=250.000 ")
  expect reported(edit state, "spring", "gauge weir").contains(" gaps=24 ")
}

test "a site on an unwatched reach counts its gaps by the whole river below it" {
  var state = short_river()
  before = ask(edit state, "REPORT spring").lines()
  run(edit state, """
    REACH lower bridge 0 1
    GAUGE weir lower
    SERVICE weir 2025-10-04 2025-10-04
    REACH last weir 0 12
    WETLAND marsh last 50
    SERVICE marsh 2026-01-01 2026-12-31
    """)
  add_curves(edit state, ["weir", "marsh"])
  expect ask(edit state, "REPORT spring").lines()[1..6] == before[1..]
  expect reported(edit state, "spring").contains(" passed=750.000 ")
  for line in ["reach lower", "reach last"] {
    expect reported(edit state, "spring", line)
      == "{line} lost=0.000 unverified=0.000 travelling=0.000"
  }

  expect reported(edit state, "spring", "gauge weir").contains(" gaps=11 ")
  marsh = reported(edit state, "spring", "wetland marsh")
  expect marsh.contains(" gaps=0 ") and marsh.contains(" days=0 from=- ")
}

test "of two releases that share days, a reach is followed only for one that it watched" {
  var state = short_river()
  run(edit state, """
    RELEASE spring top 2025-10-01 2025-10-03 300
    RELEASE pulse top 2025-10-01 2025-10-01 100
    REACH lower bridge 0 1
    GAUGE weir lower
    SERVICE weir 2025-10-03 2099-12-31
    """)
  add_curves(edit state, ["weir"])
  gauge_day(edit state, "weir", "2025-10-03", "0.2")
  expect reported(edit state, "spring")
    .contains(" released=900.000 delivered=270.000 pumped=0.000 passed=150.000 lost=480.000 ")
  expect reported(edit state, "spring", "reach lower").contains(" lost=412.500 ")
  expect reported(edit state, "pulse")
    .contains(" released=100.000 delivered=30.000 pumped=0.000 passed=62.500 lost=7.500 ")
  expect reported(edit state, "pulse", "reach lower").contains(" lost=0.000 ")
}

// The release was yesterday, and is due on 30 January.
test "water is still travelling towards a wetland that will have to report when it arrives" {
  var state = state_after("""
    DAM top
    REACH upper top 720 1
    WETLAND lagoon upper 100
    RELEASE spring top 2029-12-31 2029-12-31 400
    """)
  add_curves(edit state, ["top", "lagoon"])
  gauge_day(edit state, "top", "2029-12-31", "0.4")
  travelling = " passed=0.000 lost=0.000 unverified=0.000 travelling=400.000 "
  expect reported(edit state, "spring").contains(travelling)

  run(edit state, "SERVICE lagoon 2030-01-30 2030-01-30")
  expect reported(edit state, "spring").contains(travelling)
}

test "reaches that nobody was watching add lines to a report, and change none" (seed: u32) {
  var rng = random.new(seed), river = draw_river(edit rng).with_outages(edit rng, most: 20)
  var state = river.entered()
  now = first_of_march + 1h * rng.below(drawn.end_hour)
  before = report_lines(state, "autumn", now)
  river.extend_idly(edit state, edit rng)

  after = report_lines(state, "autumn", now)
  expect after[..before.size] == before[..]
  expect after.count(line => line.starts_with("reach ")) == river.travels.size
  for line in after[before.size..] {
    expect line.ends_with(" lost=0.000 unverified=0.000 travelling=0.000")
      or line.contains(" release=0.000 marked=0.000 ")
  }
}

// The release could be passing the weir from 06:00 on 1 October until 06:00 on the 4th.
test "a reach is followed if it has a reading, an estimate or service for any of the release's time" {
  (record, is_followed) = each(
    ("weir 2025-10-01T03:00:00+10:00 0", false),
    ("weir 2025-10-01T03:00:01+10:00 0", true),
    ("weir 2025-10-04T05:59:59+10:00 0", true),
    ("weir 2025-10-04T06:00:00+10:00 0", false),
    ("ESTIMATE weir 2025-10-01T00:00:00+10:00 2025-10-01T06:00:00+10:00 0 x", false),
    ("ESTIMATE weir 2025-10-01T00:00:00+10:00 2025-10-01T06:00:01+10:00 0 x", true),
    ("ESTIMATE weir 2025-10-04T05:59:59+10:00 2025-10-05T00:00:00+10:00 0 x", true),
    ("ESTIMATE weir 2025-10-04T06:00:00+10:00 2025-10-05T00:00:00+10:00 0 x", false),
    ("SERVICE weir 2025-09-01 2025-09-30", false),
    ("SERVICE weir 2025-09-01 2025-10-01", true),
    ("SERVICE weir 2025-10-04 2025-10-31", true),
    ("SERVICE weir 2025-10-05 2025-10-31", false),
    ("TRIBUTARY creek lower 0 1", false),
    ("PUMP farm lower", true),
    ("REACH last weir 0 1\nWETLAND marsh last 1", true),
  )
  var state = short_river()
  run(edit state, "REACH lower bridge 6 1\nGAUGE weir lower\nSERVICE weir 2026-06-01 2099-12-31")

  // A withdrawal doesn't make a site silent.
  run(edit state, "WITHDRAW weir 2025-01-01T00:00:00Z 2026-01-01T00:00:00Z x")
  if record.starts_with("weir") {
    session.deliver(edit state, record)
  } else {
    run(edit state, record)
  }

  expect reported(edit state, "spring")
    .contains(if is_followed { " passed=0.000 " } else { " passed=750.000 " })
  expect (reported(edit state, "spring", "reach lower") != empty_reach) == is_followed
}

test "if no reach was watched, the release has all passed, and the creek still has its line" {
  var state = state_after("""
    DAM top
    REACH upper top 0 2
    TRIBUTARY creek upper 0 1
    RELEASE spring top 2025-10-01 2025-10-01 400
    """)
  add_curves(edit state, ["top", "creek"])
  gauge_days(edit state, "top", "10-01", "10-01", "0.4")
  gauge_days(edit state, "creek", "10-01", "10-01", "0.05")
  expect ask(edit state, "REPORT spring") == """
    OK 4
    total released=400.000 delivered=0.000 pumped=0.000 passed=400.000 lost=0.000 unverified=0.000 travelling=0.000 estimated=0.000
    dam top release=400.000 marked=0.000 all=400.000 beyond=0 gaps=0 estimated=0.000 filled=0
    reach upper lost=0.000 unverified=0.000 travelling=0.000
    tributary creek release=0.000 marked=0.000 all=50.000 beyond=0 gaps=1 estimated=0.000 filled=0
    """
}

// ## Sites

test "a site that was idle in every hour that its gaps could count changes no total" (seed: u32) {
  var rng = random.new(seed)
  watched = draw_river(edit rng).with_outages(edit rng)
  var state = watched.entered(), river = copy watched
  if rng.below(2) == 0 { river.extend_idly(edit state, edit rng) }
  now = first_of_march + 1h * rng.below(drawn.end_hour)
  before = report_on(state, "autumn", now).totals()

  number = rng.between(1, river.travels.size)
  kind = draw_kinds(edit rng, number)[rng.below(3)]
  (_, counted) = (if number <= watched.travels.size { watched } else { river }).hours_of(kind)
  draw_post(edit rng, "added", kind).enter_idle(edit state, counted)
  expect report_on(state, "autumn", now).totals() == before
}

type Added = gauge | tributary | pump | wetland

// On a river's last reach, a site's `gaps` count only the hours when the release could be passing.
test "a gauge, or any site, that's added to the last reach changes no total if it was idle then" (
  added: Added,
  is_retired: Bool,
  travels: [Few; 4],
  tops: Tops,
  seed: u32,
) {
  river = mixing_river(travels, tops, (0, mixing_hours), seed)
  var state = river.entered(three_in_a_row)
  before = report_on(state, "second").totals()

  kind: Kind = match added {
    :gauge => :gauge(reach(2))
    :tributary => :tributary(reach(2), Travel { delay: 0, spread: 1 })
    :pump => :pump(reach(2))
    :wetland => :wetland(reach(2), 3_000_000)
  }

  // The slow model's hours are for a release on the day before.
  counted = Set.of(river.hours_of(kind).1.map(hour => hour + 24))
  (start, last) = drawn.ends_of(counted)
  days = if is_retired {
    "2020-01-01 {drawn.date_of(start - 24)}"
  } else {
    "{drawn.date_of(last + 24)} 2099-12-31"
  }

  // It reads at all other times, and is often beyond its curve.
  var rng = random.new(seed)
  readings = each_hour(from: -20, List.filled_by(20 + mixing_hours, _ => rng.below(15_000)))
  post = Post { name: Name("added"), kind, curve: Line { highest: 10_000 }, readings }
  post.silent_in(counted).enter(edit state)
  run(edit state, "SERVICE added {days}")
  expect report_on(state, "second").totals() == before
}
