import ./session { ask, run, state_after }

test "a dam has one release on any day" {
  var state = state_after("DAM a\nDAM b\nRELEASE spring a 2020-03-10 2020-03-20 100")
  (days, reply) = each(
    ("a 2020-03-01 2020-03-09", "OK"),
    ("a 2020-03-01 2020-03-10", "ERR overlap"),
    ("a 2020-03-12 2020-03-12", "ERR overlap"),
    ("a 2020-03-01 2020-03-31", "ERR overlap"),
    ("a 2020-03-20 2020-03-31", "ERR overlap"),
    ("a 2020-03-21 2020-03-31", "OK"),
    ("b 2020-03-10 2020-03-20", "OK"),
  )
  expect ask(edit state, "RELEASE other {days} 100") == reply
}

test "ordering a release again changes it" {
  var state = state_after("DAM a\nRELEASE spring a 2020-03-10 2020-03-20 100")
  run(edit state, "RELEASE spring a 2020-01-01 2020-12-31 50")
  expect ask(edit state, "RELEASES") == "OK 1\nRELEASE spring a 2020-01-01 2020-12-31 50.000"
}

test "a release comes from a dam, and lasts a year at most" {
  var state = state_after("DAM a\nREACH reach a 1 1\nGAUGE b reach")
  expect ask(edit state, "RELEASE spring b 2020-03-10 2020-03-20 100") == "ERR wrong_kind"
  expect ask(edit state, "RELEASE spring c 2020-03-10 2020-03-20 100") == "ERR no_site"
  expect ask(edit state, "RELEASE spring a 2020-01-01 2021-01-01 100") == "ERR too_long"
}

test "the store's rule catches an overlap that gets past an order" {
  state = state_after("DAM a\nRELEASE spring a 2020-03-10 2020-03-20 100")
  spring = state.releases.get(Name("spring"))
  last_day = Days { first: spring.days.last, last: spring.days.last }
  (name, dam, is_allowed) = each(("other", "a", false), ("other", "b", true), ("spring", "a", true))

  var after = copy state.releases
  after.rows.put(Name(name), Release { dam: Name(dam), days: last_day, flow: 1 })
  expect after.adds_no_overlap_to(state.releases) == is_allowed
}
