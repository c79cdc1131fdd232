// Helpers for the tests that send requests straight to a State, with no server.
import codec
import sha256
import time
import ./accounting { Report, SiteAccount }
import ./calendar { Calendar }
import ./commands
import ./datagram
import ./hourly { Hour, Period }
import ./protocol
import ./queries
import ./records
import ./rejection { Rejection }
import ./report_text
import ./state { Key, State }
import ./units { Name }

// The time in these tests, which is 2030-01-01T00:00:00Z.
pub const now = Moment.from_seconds(1_893_456_000)

// This is 2020-03-01T00:00:00+10:00.
pub const first_of_march = Moment.from_seconds(1_582_984_800)

pub fn calendar_at(time: Moment) -> Calendar { Calendar { utc_offset: 10h, now: time } }

// ## Requests

// Returns the reply, which for a rejection is just "ERR" and its code. The manager is ann.
pub fn ask(edit state: State, line: Str) -> Text {
  respond(edit state, line) catch Rejection(reason) { "ERR {reason.name}" }
}

fn respond(edit state: State, line: Str) -> Text {
  match protocol.parse(line) {
    :query(query) => queries.run(state, query, calendar_at(now))
    :command(command) => {
      var draft = copy state
      reply = commands.run(edit draft, command, "ann", now)
      state = draft
      reply
    }
  }
}

// Runs each line of a script, and expects them all to be accepted.
pub fn run(edit state: State, script: Str) {
  for line in script.lines() { expect ask(edit state, line).starts_with("OK") }
}

pub fn state_after(script: Str) -> State {
  var state = State.new()
  run(edit state, script)
  state
}

// ## Reports

// Returns the line of a release's report that begins with some words.
pub fn reported(edit state: State, release: Str, start: Str = "total") -> Text {
  reply = ask(edit state, "REPORT {release}")
  reply.lines().first_where(line => line.starts_with("{start} ")) else panic("there's no such line")
}

// Returns a release's report as it stood at some time.
pub fn report_on(state: State, release: Str, at: Moment = now) -> Report {
  accounting.report(state, state.releases.get(Name(release)), calendar_at(at))
}

// The same, as the lines that REPORT lists.
pub fn report_lines(state: State, release: Str, at: Moment) -> List<Text> {
  report_text.lines_of(report_on(state, release, at), state.releases.get(Name(release)).days.first)
}

pub fn site_lines(report: Report) -> List<SiteAccount> {
  [report.dam] + report.reaches.flat_map(reach => reach.sites)
}

// Returns a site's hourly flows, as a report would see them.
pub fn hours_at(state: State, site: Name, period: Period) -> List<Hour> {
  records.hours_at(state, site, state.layout.site(site).service, period, calendar_at(period.now))
}

// ## Curves and readings

// From the start of the year, a millimetre at the site is 1 ML/day, up to a metre.
pub fn curve_for(site: Str, year: Int = 2025) -> Text {
  "CURVE {site} {year}-01-01T00:00:00+10:00 0:0 1:1000"
}

pub fn add_curves(edit state: State, sites: [Str], year: Int = 2025) {
  for site in sites { run(edit state, curve_for(site, year)) }
}

pub fn sign(key: Key, message: Str) -> Text {
  "{message} {codec.hex(sha256.hmac(key, message).to_send())}"
}

pub fn key_for(state: State, site: Str) -> Key {
  state.key_of(Name(site)) else panic("the site has no key")
}

// Signs a datagram as its site would, and records it.
pub fn deliver(edit state: State, message: Str) {
  (site, _) = message.cut(' ')
  if state.key_of(Name(site)) is none { _ = state.issue_key(Name(site)) }
  signed = datagram.verify(state, sign(key_for(state, site), message)) else panic("it's signed")
  signed.record_in(edit state, now)
}

// Sends a reading on each hour from `start`. A run is a count of hours and the value for them.
pub fn gauge_hours(
  edit state: State,
  site: Str,
  runs: [(Int, Str)],
  start: Moment = first_of_march,
) {
  var message = Text(site), at = start
  for (hours, value) in runs {
    for _ in 0..hours {
      message.add(" {at} {value}")
      at += 1h
    }
  }

  deliver(edit state, message)
}

// Sends the same value every three hours from a day's midnight.
pub fn gauge_day(edit state: State, site: Str, day: Str, value: Str) {
  deliver(edit state, steady_message(site, day, value))
}

// The same, on each day of 2025 from `first` to `last`, which are written as 10-01.
pub fn gauge_days(edit state: State, site: Str, first: Str, last: Str, value: Str) {
  for day in date(first).through(date(last)) { gauge_day(edit state, site, "{day}", value) }
}

fn date(day: Str) -> time.Date { time.Date.parse("2025-{day}") else panic("it's a date") }

pub fn steady_message(site: Str, day: Str, value: Str) -> Text {
  var message = Text(site)
  for hour in 0..24 by 3 { message.add(" {day}T{hour.zero_pad(2)}:00:00+10:00 {value}") }
  message
}
