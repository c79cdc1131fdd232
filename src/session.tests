// Helpers for the tests that send requests straight to a State, with no server.
import codec
import sha256
import ./accounting { Report, SiteAccount }
import ./calendar { Calendar }
import ./commands
import ./datagram
import ./protocol
import ./queries
import ./rejection { Rejection }
import ./report_text
import ./state { Key, State }
import ./units { Name }

// The time in these tests, which is 2030-01-01T00:00:00Z.
pub const now = Moment.from_seconds(1_893_456_000)

// This is 2020-03-01T00:00:00+10:00.
pub const first_of_march = Moment.from_seconds(1_582_984_800)

pub fn calendar_at(time: Moment) -> Calendar { Calendar { utc_offset: 10h, now: time } }

// ## Requests

// Returns the reply, which for a rejection is just "ERR" and its code. The manager is ann.
pub fn ask(edit state: State, line: Str) -> Text {
  respond(edit state, line) catch Rejection(reason) { "ERR {reason.name}" }
}

fn respond(edit state: State, line: Str) -> Text {
  match protocol.parse(line) {
    :query(query) => queries.run(state, query, calendar_at(now))
    :command(command) => {
      var draft = copy state
      reply = commands.run(edit draft, command, "ann", now)
      state = draft
      reply
    }
  }
}

// Runs each line of a script, and expects them all to be accepted.
pub fn run(edit state: State, script: Str) {
  for line in script.lines() { expect ask(edit state, line).starts_with("OK") }
}

pub fn state_after(script: Str) -> State {
  var state = State.new()
  run(edit state, script)
  state
}

// ## Reports

// Returns the line of a release's report that begins with some words.
pub fn reported(edit state: State, release: Str, start: Str = "total") -> Text {
  reply = ask(edit state, "REPORT {release}")
  reply.lines().first_where(line => line.starts_with("{start} ")) else panic("there's no such line")
}

// Returns a release's report as it stood at some time.
pub fn report_on(state: State, release: Str, at: Moment = now) -> Report {
  accounting.report(state, state.releases.get(Name(release)), calendar_at(at))
}

// The same, as the lines that REPORT lists.
pub fn report_lines(state: State, release: Str, at: Moment) -> List<Text> {
  report_text.lines_of(report_on(state, release, at), state.releases.get(Name(release)).days.first)
}

pub fn site_lines(report: Report) -> List<SiteAccount> {
  [report.dam] + (report.reaches + report.unwatched).flat_map(reach => reach.sites)
}

// ## Readings

pub fn sign(key: Key, message: Str) -> Text {
  "{message} {codec.hex(sha256.hmac(key, message).to_send())}"
}

pub fn key_for(state: State, site: Str) -> Key {
  state.key_of(Name(site)) else panic("the site has no key")
}

// Signs a datagram as its site would, and records it.
pub fn deliver(edit state: State, message: Str) {
  (site, _) = message.cut(' ')
  if state.key_of(Name(site)) is none { _ = state.issue_key(Name(site)) }
  signed = datagram.verify(state, sign(key_for(state, site), message)) else panic("it's signed")
  signed.record_in(edit state, now)
}

// Sends a reading on each hour from `start`. A run is a count of hours and the value for them.
pub fn gauge_hours(
  edit state: State,
  site: Str,
  runs: [(Int, Str)],
  start: Moment = first_of_march,
) {
  var message = Text(site), at = start
  for (hours, value) in runs {
    for _ in 0..hours {
      message.add(" {at} {value}")
      at += 1h
    }
  }

  deliver(edit state, message)
}

// Sends the same value every three hours from a day's midnight.
pub fn gauge_day(edit state: State, site: Str, day: Str, value: Str) {
  deliver(edit state, steady_message(site, day, value))
}

pub fn steady_message(site: Str, day: Str, value: Str) -> Text {
  var message = Text(site)
  for hour in 0..24 by 3 { message.add(" {day}T{hour.zero_pad(2)}:00:00+10:00 {value}") }
  message
}

// ## The river of the owner's cases

// It has these releases, and no readings yet.
pub fn river(releases: Str) -> State {
  var state = state_after("""
    DAM top
    REACH upper top 0 1
    TRIBUTARY brook upper 0 1
    PUMP farm upper
    GAUGE bridge upper
    REACH lower bridge 24 1
    WETLAND lagoon lower 300
    {releases}
    """)
  for site in ["top", "brook", "bridge", "lagoon"] {
    run(edit state, "CURVE {site} 2025-01-01T00:00:00+10:00 0:0 1:1000")
  }

  state
}

// A site, a day of October, and what it reads then instead, or "silent".
pub type Fault = (Str, Int, Str)

pub const no_fault: Fault = ("", 0, "")

// Every site is steady for three days.
pub fn running_river(releases: Str, fault: Fault = no_fault) -> State {
  var state = river(releases)
  for (site, first, usual) in [
    ("top", 1, "0.6"),
    ("brook", 1, "0.1"),
    ("farm", 1, "140"),
    ("bridge", 1, "0.56"),
    ("lagoon", 2, "0.38"),
  ] {
    for number in first..first + 3 {
      value = if site == fault.0 and number == fault.1 { fault.2 } else { usual }
      if value != "silent" { gauge_day(edit state, site, "2025-10-0{number}", value) }
    }
  }

  state
}
