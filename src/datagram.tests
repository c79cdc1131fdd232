import ./session { ask, deliver, key_for, sign, state_after }

fn river() -> State {
  state_after("DAM dam\nREACH reach dam 1 1\nPUMP pump reach\nKEY dam\nKEY pump")
}

test "only the site's own latest key is accepted" {
  var state = river()
  message = "dam 2020-01-01T00:00:00Z 1.5"
  first = sign(key_for(state, "dam"), message)
  expect verify(state, first) is not none and verify(state, "{first}\n") is not none
  expect verify(state, first.replace(" 1.5 ", " 2.5 ")) is none
  expect verify(state, first[..first.size - 2]) is none
  expect verify(state, sign(key_for(state, "pump"), message)) is none
  expect verify(state, message) is none and verify(state, "{message} ") is none

  expect ask(edit state, "KEY dam") == "OK {key_for(state, "dam")}"
  expect verify(state, first) is none
  expect ask(edit state, "KEY nowhere") == "ERR no_site"
}

test "nothing is accepted without a signature" (bytes: List<u8>) {
  expect verify(river(), concat(["dam ", bytes])) is none
}

test "a reading may be repeated, but not changed" {
  var state = river()
  deliver(edit state, "dam 2020-01-01T00:00:00Z 1.5")
  deliver(edit state, "dam 2020-01-01T10:00:00+10:00 1.500")
  expect deliver(edit state, "dam 2020-01-01T00:00:00Z 1.6") fails Rejection.conflict
}

test "a reading has to be well formed, and not from the future" {
  var state = river()
  (message, reason) = each(
    ("dam 2020-01-01T00:00:00Z", Rejection.unknown),
    ("dam noon 1", Rejection.bad_time),
    ("dam 2020-01-01T00:00:00Z 9999", Rejection.bad_height),
    ("pump 2020-01-01T00:00:00Z -1", Rejection.bad_flow),
    ("dam {session.now + 601s} 1", Rejection.future),
  )
  expect deliver(edit state, message) fails reason
}

test "a datagram is refused if its key is cancelled before it's recorded" {
  var state = river()
  signed = verify(state, sign(key_for(state, "pump"), "pump 2020-01-01T00:00:00Z 1"))
    else panic("it's signed")
  session.run(edit state, each("KEY pump", "REMOVE SITE pump\nWETLAND pump reach 1"))
  expect signed.record_in(edit state, session.now) fails Rejection.login
}
