import ./calendar { Calendar }
import ./protocol
import ./queries
import ./session { ask, first_of_march, gauge_hours, run, state_after }
import ./state { State }

fn pump() -> State { state_after("DAM dam\nREACH reach dam 0 1\nPUMP pump reach") }

test "each run of gaps is listed once, and is cut off at the ends of the days" {
  var state = pump()
  gauge_hours(edit state, "pump", [(1, "5")], start: first_of_march + 90m)
  gauge_hours(edit state, "pump", [(24, "5")], start: first_of_march + 8h)
  expect ask(edit state, "GAPS pump 2020-03-01 2020-03-02") == """
    OK 3
    2020-02-29T14:00:00Z 2020-02-29T16:00:00Z
    2020-02-29T18:00:00Z 2020-02-29T22:00:00Z
    2020-03-02T00:00:00Z 2020-03-02T14:00:00Z
    """
}

test "outside a site's days of service, its silence isn't listed, but a withdrawn reading is" {
  var state = pump()
  gauge_hours(edit state, "pump", [(1, "5")])
  run(edit state, "SERVICE pump 2020-03-02 2020-03-02")
  run(edit state, "WITHDRAW pump 2020-01-01T00:00:00Z 2021-01-01T00:00:00Z meter stuck")
  expect ask(edit state, "GAPS pump 2020-03-01 2020-03-09") == """
    OK 2
    2020-02-29T14:00:00Z 2020-02-29T17:00:00Z
    2020-03-01T14:00:00Z 2020-03-02T14:00:00Z
    """
}

test "gaps stop at the last whole hour" {
  calendar = Calendar { utc_offset: 570m, now: session.now + 29m }
  :query(query) = protocol.parse("GAPS dam 2030-01-01 2030-01-09") else panic("it's a query")
  expect queries.run(pump(), query, calendar) == "OK 1\n2029-12-31T14:30:00Z 2029-12-31T23:30:00Z"
}

test "any site has gaps to list, for ten years at a time" {
  var state = pump()
  (line, reply) = each(
    ("GAPS dam 2010-01-01 2020-01-08", "OK 1\n2009-12-31T14:00:00Z 2020-01-08T14:00:00Z"),
    ("GAPS dam 2010-01-01 2020-01-09", "ERR too_many"),
    ("GAPS dam 9999-12-31 9999-12-31", "OK 0"),
    ("GAPS dam 2020-03-02 2020-03-01", "ERR backward"),
    ("GAPS nowhere 2020-03-01 2020-03-01", "ERR no_site"),
  )
  expect ask(edit state, line) == reply
}
