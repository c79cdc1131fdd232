import ./session { ask, deliver, first_of_march, run, state_after }

const new_year = "2020-01-01T00:00:00Z"

fn river() -> State {
  state_after("""
    DAM dam
    REACH reach dam 1 1
    GAUGE town reach
    KEY town
    CURVE town {new_year} 0:0 1:100
    GAUGING town {new_year} 1 100
    DAM weir
    RELEASE spring weir 2020-03-01 2020-03-01 1
    """)
}

test "each kind of entry can be removed, once" {
  var state = river()
  (entry, reason) = each(
    ("CURVE town {new_year}", "no_entry"),
    ("GAUGING town {new_year}", "no_entry"),
    ("RELEASE spring", "no_release"),
    ("SITE town", "no_site"),
  )
  expect ask(edit state, "REMOVE {entry}") == "OK"
  expect ask(edit state, "REMOVE {entry}") == "ERR {reason}"
}

test "what has readings, or holds something else up, stays" {
  var state = river()
  deliver(edit state, "town {new_year} 1")
  entry = each("SITE dam", "SITE weir", "SITE town", "REACH reach")
  expect ask(edit state, "REMOVE {entry}") == "ERR in_use"
}

test "a site that's removed leaves nothing to another of its name" {
  var state = river()
  run(edit state, "REMOVE SITE town\nREMOVE REACH reach\nREMOVE SITE dam\nDAM town")
  expect ask(edit state, "SITES") == "OK 2\nDAM town\nDAM weir"
  expect ask(edit state, "CURVES town") == "OK 0" and ask(edit state, "GAUGINGS town") == "OK 0"
  expect state.key_of(Name("town")) is none
}

test "a site has room for 1,000 curves, and then only for one that replaces another" {
  var state = state_after("DAM dam")
  for i in 0..1_000 {
    run(edit state, "CURVE dam {first_of_march + 1h * i} 0:0 1:1000")
  }

  expect ask(edit state, "CURVE dam {new_year} 0:0 1:500") == "ERR full"
  expect ask(edit state, "CURVE dam {first_of_march} 0:0 1:500") == "OK"
}

test "a site has room for 5,000 gaugings, and then only for one that replaces another" {
  var state = state_after("DAM dam\nCURVE dam {new_year} 0:0 1:1000")

  // A command would review all of those before it.
  for i in 0..4_999 {
    state.gaugings.put((Name("dam"), first_of_march + 1h * i), Gauging { height: 1, flow: 1_000 })
  }

  expect ask(edit state, "GAUGING dam {first_of_march + 1h * 4_999} 0.5 500") == "OK agrees"
  expect ask(edit state, "GAUGING dam {new_year} 0.5 500") == "ERR full"
  expect ask(edit state, "GAUGING dam {first_of_march} 0.5 500") == "OK agrees"
}

test "no reply but KEY's depends on a site's key" {
  var one = river(), other = river()
  one.keys.remove(Name("town"))
  key = Key(each("0", "f").repeat(64))
  for site in ["dam", "town"] { other.keys.put(Name(site), key) }
  for request in [
    "DAM dam",
    "GAUGE town reach",
    "PUMP town reach",
    "RELEASE autumn dam 2020-03-01 2020-03-01 1",
    "WETLAND marsh reach 1",
    "SERVICE marsh 2020-01-01 2020-12-31",
    "REMOVE SERVICE town 2020-01-01",
    "CURVE town {new_year} 0:0 1:200",
    "GAUGING town {new_year} 1 100",
    "WITHDRAW town {new_year} 2020-01-02T00:00:00Z x",
    "ESTIMATE town {new_year} 2020-01-02T00:00:00Z 1 x",
    "REPAIRS town",
    "GAPS town 2020-03-01 2020-03-02",
    "SITES",
    "RELEASES",
    "CURVES town",
    "GAUGINGS town",
    "FLOWS town {new_year} 2021-01-01T00:00:00Z",
    "WATERING marsh 2020-03-01 2020-03-02",
    "WATERING town 2020-03-01 2020-03-02",
    "REPORT autumn",
    "REMOVE GAUGING town {new_year}",
    "REMOVE SITE town",
  ] {
    expect ask(edit one, request) == ask(edit other, request)
  }
}
