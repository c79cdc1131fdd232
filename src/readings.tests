import server/saved_state
import ./session { ask, deliver, run, state_after }

const january = "2020-01-01T00:00:00Z 2020-02-01T00:00:00Z"

test "each height is converted by the curve for its own time, whichever arrived first" {
  var state = state_after("DAM dam\nCURVE dam 2020-01-10T00:00:00Z 1:100 2:200")
  deliver(edit state, "dam 2020-01-20T00:00:00Z 1.5 2020-01-01T00:00:00Z 1.5")
  run(edit state, "CURVE dam 2020-01-20T00:00:00Z 1:10 2:20")
  deliver(edit state, "dam 2020-01-19T23:59:59Z 1.5 2020-01-21T00:00:00Z 2.5")
  deliver(edit state, "dam 2020-01-22T00:00:00Z 0.5 2020-02-01T00:00:00Z 1.5")
  expect ask(edit state, "FLOWS dam {january}") == """
    OK 5
    2020-01-01T00:00:00Z 1.500 - no-curve
    2020-01-19T23:59:59Z 1.500 150.000 within
    2020-01-20T00:00:00Z 1.500 15.000 within
    2020-01-21T00:00:00Z 2.500 25.000 above
    2020-01-22T00:00:00Z 0.500 5.000 below
    """
}

test "a pump's flow is as it was metered, and a repeat is listed once" {
  var state = state_after("DAM dam\nREACH reach dam 1 1\nPUMP pump reach")
  for _ in 0..2 { deliver(edit state, "pump 2020-01-01T00:00:00Z 12.5") }
  expect ask(edit state, "FLOWS pump {january}") == "OK 1\n2020-01-01T00:00:00Z - 12.500 metered"
  expect ask(edit state, "FLOWS dam {january}") == "OK 0"
  expect ask(edit state, "FLOWS nowhere {january}") == "ERR no_site"
  expect ask(edit state, "FLOWS dam 2020-02-01T00:00:00Z 2020-01-01T00:00:00Z") == "ERR backward"
}

test "a listing that's too long is refused, and not cut short" {
  var state = state_after("DAM dam")
  start = Moment.from_seconds(1_577_836_800)
  for i in 0..10_000 {
    state.readings.record(Name("dam"), start + 1s * i, :height(1))
  }

  expect ask(edit state, "FLOWS dam {january}").starts_with("OK 10000\n")
  state.readings.record(Name("dam"), start + 24h, :height(1))
  expect ask(edit state, "FLOWS dam {january}") == "ERR too_many"
}

test "the store's rules let a reading be added, but not changed or removed" {
  var before = state_after("DAM dam")
  key = (Name("dam"), Moment.epoch())
  before.readings.record(key.0, key.1, :height(1))

  var after = copy before, tx = saved_state.fake_tx("", Moment.epoch())
  change = each("add", "change", "remove")
  match change {
    "add" => after.readings.rows.put((key.0, key.1 + 1s), :height(2))
    "change" => after.readings.rows.put(key, :height(2))
    else => after.readings.rows.remove(key)
  }

  saved_state.run_rules(before, after, edit tx)
  expect (tx.broken_rule is none) == (change == "add")
}
