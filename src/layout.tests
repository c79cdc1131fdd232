import ./session { ask, run, state_after }

const macquarie = """
  DAM burrendong
  REACH upper burrendong 24 6
  TRIBUTARY bell upper 3 1
  PUMP cotton upper
  GAUGE dubbo upper
  REACH lower dubbo 48 12
  WETLAND marshes lower 200.000
  """

test "a river is listed from its dam down, as the commands that declare it" {
  var state = state_after(macquarie)
  expect ask(edit state, "SITES") == "OK 7\n{macquarie}"
}

test "declaring something again changes its settings" {
  var state = state_after(macquarie)
  run(edit state, "REACH lower dubbo 50 10\nWETLAND marshes lower 0.5\nGAUGE dubbo upper")
  expect ask(edit state, "SITES").ends_with("REACH lower dubbo 50 10\nWETLAND marshes lower 0.500")
}

test "a river can't fork, loop or hang from nothing" {
  var state = state_after(macquarie)
  (line, reason) = each(
    ("REACH other dubbo 1 1", "fork"),
    ("GAUGE other upper", "fork"),
    ("GAUGE burrendong lower", "exists"),
    ("GAUGE dubbo lower", "exists"),
    ("PUMP bell upper", "exists"),
    ("REACH upper dubbo 1 1", "exists"),
    ("REACH other marshes 1 1", "wrong_kind"),
    ("REACH other nowhere 1 1", "no_site"),
    ("SERVICE burrendong 2020-01-01 2020-01-01", "wrong_kind"),
    ("PUMP other nowhere", "no_reach"),
    ("REACH lower dubbo 721 1", "bad_travel"),
    ("REACH lower dubbo 1 0", "bad_travel"),
    ("WETLAND marshes lower 0", "bad_need"),
    ("WETLAND marshes lower -1", "bad_flow"),
    ("WETLAND marshes lower 0.0001", "bad_flow"),
  )
  expect ask(edit state, line) == "ERR {reason}"
}

test "a river may take 180 days, and no more" {
  var state = state_after("DAM g0")
  for i in 0..6 {
    run(edit state, "REACH r{i} g{i} 720 1\nGAUGE g{i + 1} r{i}")
  }

  expect ask(edit state, "REACH r6 g6 1 1") == "ERR too_far"
  expect ask(edit state, "REACH r0 g0 720 2") == "ERR too_far"
}

test "there's room for 500 sites" {
  var state = state_after("")
  for i in 0..500 { state.layout.declare_site(Name("dam-{i}"), :dam) }
  expect ask(edit state, "DAM another") == "ERR full"
  expect ask(edit state, "DAM dam-0") == "OK"
}

test "a site that was saved with one period of service, or none, keeps what it had" {
  day = time.date(session.now)
  kind: Kind = :pump(Name("reach"))
  days = Days { first: day, last: day }
  expect Site.upgrade(SiteV1 { kind, service: days })
    == Site { kind, service: Service { periods: [days] } }
  expect Site.upgrade(SiteV1 { kind }) == Site { kind }
}
