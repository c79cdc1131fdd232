import ./rivers { full_river }
import ./session { ask, reported, run, state_after }

test "a release may share any of its days with another" {
  var state = state_after("DAM a\nDAM b\nRELEASE spring a 2020-03-10 2020-03-20 100")
  (days, totals) = each(
    ("a 2020-03-01 2020-03-09", [1, 100, 100, 0]),
    ("a 2020-03-01 2020-03-10", [1, 101, 100, 0]),
    ("a 2020-03-12 2020-03-12", [0, 100, 100, 0]),
    ("a 2020-03-01 2020-03-31", [1, 101, 101, 1]),
    ("a 2020-03-20 2020-03-31", [0, 100, 101, 1]),
    ("a 2020-03-21 2020-03-31", [0, 100, 100, 1]),
    ("b 2020-03-10 2020-03-20", [0, 100, 100, 0]),
  )
  expect ask(edit state, "RELEASE other {days} 1") == "OK"

  // These are the days on each side of spring's two ends.
  spring = state.releases.get(Name("spring")).days
  first = spring.first.plus_days(-1) else panic("it's a date")
  last = spring.last.plus_days(1) else panic("it's a date")
  daily = state.releases.daily_totals(Name("a"), Days { first, last })
  for i, day in [0, 1, 11, 12] { expect daily[day] == 1_000 * totals[i] }
}

test "ordering a release again changes it" {
  var state = state_after("DAM a\nRELEASE spring a 2020-03-10 2020-03-20 100")
  run(edit state, "RELEASE spring a 2020-01-01 2020-12-31 50")
  expect ask(edit state, "RELEASES") == "OK 1\nRELEASE spring a 2020-01-01 2020-12-31 50.000"
}

test "a release comes from a dam, and lasts a year at most" {
  var state = state_after("DAM a\nREACH reach a 1 1\nGAUGE b reach")
  expect ask(edit state, "RELEASE spring b 2020-03-10 2020-03-20 100") == "ERR wrong_kind"
  expect ask(edit state, "RELEASE spring c 2020-03-10 2020-03-20 100") == "ERR no_site"
  expect ask(edit state, "RELEASE spring a 2020-01-01 2021-01-01 100") == "ERR too_long"
}

// ## Releases that share days

const state_and_federal = """
  RELEASE state top 2025-10-01 2025-10-03 300
  RELEASE federal top 2025-10-01 2025-10-03 150
  """

const state_totals = "total released=900.000 delivered=450.000 pumped=180.000 passed=0.000 lost=270.000 unverified=0.000 travelling=0.000 estimated=0.000"

test "two holders' releases on the same days each have their own report" {
  var state = full_river(state_and_federal)
  expect reported(edit state, "state") == state_totals
  expect reported(edit state, "federal")
    .contains("released=450.000 delivered=225.000 pumped=90.000 passed=0.000 lost=135.000")
  for name in ["state", "federal"] {
    expect reported(edit state, name, "dam top").contains(" all=1800.000 ")
    lagoon = reported(edit state, name, "wetland lagoon")
    expect lagoon.contains(" all=1140.000 ") and lagoon.contains(" days=3 ")
  }
}

test "a pulse on top of a steady order leaves that order's spell whole" {
  var state = full_river("""
    RELEASE base top 2025-10-01 2025-10-03 200
    RELEASE pulse top 2025-10-02 2025-10-02 250
    """)
  expect reported(edit state, "base").contains("released=600.000 delivered=300.000")
  expect reported(edit state, "base", "wetland lagoon").contains(" days=3 from=2025-10-02 ")
  expect reported(edit state, "pulse").contains("released=250.000 delivered=125.000")
  expect reported(edit state, "pulse", "wetland lagoon")
    == "wetland lagoon release=125.000 marked=0.000 all=380.000 beyond=0 gaps=0 estimated=0.000 filled=0 days=1 from=2025-10-03 marked_days=0 days_with_estimates=1"
}

test "replacing or removing a release touches only the one that's named" {
  var state = full_river(state_and_federal)
  expect ask(edit state, "RELEASE federal top 2025-10-02 2025-10-03 100") == "OK"
  expect ask(edit state, "RELEASES") == """
    OK 2
    RELEASE federal top 2025-10-02 2025-10-03 100.000
    RELEASE state top 2025-10-01 2025-10-03 300.000
    """
  expect reported(edit state, "federal").contains("released=200.000 delivered=100.000")

  run(edit state, "REMOVE RELEASE federal")
  expect ask(edit state, "REPORT federal") == "ERR no_release"
  expect reported(edit state, "state") == state_totals
}

test "a gap, and the estimate that fills it, bear on each release in proportion" {
  var state = full_river(state_and_federal, ("brook", 2, "silent"))
  (name, measured, with_estimate, estimated) =
    each(("state", 300, 422, 122), ("federal", 150, 211, 61))
  expect reported(edit state, name).contains(" delivered={measured}.000 ")
  expect reported(edit state, name).contains(" unverified={measured}.000 ")

  run(
    edit state,
    "ESTIMATE brook 2025-10-02T00:00:00+10:00 2025-10-03T00:00:00+10:00 170 from the next creek",
  )
  expect reported(edit state, name).contains(" delivered={with_estimate}.000 ")
  expect reported(edit state, name).ends_with(" estimated={estimated}.000")
}

// On the 2nd, the dam lets out 300 ML of the 450 that were ordered.
test "releases share a dam's shortfall in proportion, on just the days when it falls short" {
  var state = full_river(state_and_federal, ("top", 2, "0.3"))
  expect reported(edit state, "state").starts_with("total released=800.000 ")
  expect reported(edit state, "federal").starts_with("total released=400.000 ")

  run(edit state, "REMOVE RELEASE federal")
  expect reported(edit state, "state").starts_with("total released=900.000 ")
}

test "orders for more than the dam let out are together credited with just what it did" {
  var state = full_river("""
    RELEASE large top 2025-10-01 2025-10-03 900
    RELEASE small top 2025-10-01 2025-10-03 300
    RELEASE nothing top 2025-10-01 2025-10-03 0
    """)
  expect reported(edit state, "large").contains("released=1350.000 delivered=675.000")
  expect reported(edit state, "small").contains("released=450.000 delivered=225.000")
  expect reported(edit state, "nothing").contains("released=0.000 delivered=0.000")
}
