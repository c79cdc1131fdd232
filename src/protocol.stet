// Parses a line from a manager or a field crew into a request.
import time
import ./calendar { Days }
import ./curve { Curve, Point }
import ./gaugings { Gauging }
import ./layout { Kind, Reach }
import ./rejection { Rejection }
import ./releases { Release }
import ./repairs { Reason }
import ./state { Entry }
import ./units { Delay, Flow, Height, Name, Spread, Travel }

pub type Request = command(Command) | query(Query)

pub type Command =
  | declare_site(name: Name, kind: Kind)
  | declare_reach(name: Name, reach: Reach)
  | add_service(site: Name, days: Days)
  | enter_curve(site: Name, since: Moment, curve: Curve)
  | enter_gauging(site: Name, measured: Moment, gauging: Gauging)
  | enter_repair(site: Name, from: Moment, until: Moment, flow: Flow?, reason: Reason)
  | issue_key(site: Name)
  | order_release(name: Name, release: Release)
  | remove(Entry)

pub type Query =
  | sites
  | curves(site: Name)
  | gaugings(site: Name)
  | flows(site: Name, start: Moment, end: Moment)
  | repairs(site: Name)
  | gaps(site: Name, days: Days)
  | watering(wetland: Name, days: Days)
  | releases
  | report(release: Name)

// Returns the token from a connection's first line.
pub fn parse_login(line: [u8]) -> Text {
  text = line.utf8() else fail Rejection.login
  ["LOGIN", token] = text.words().list() else fail Rejection.login
  token
}

pub fn parse(line: [u8]) -> Request {
  text = line.utf8() else fail Rejection.unknown
  words = text.words().list()
  match words {
    ["DAM", site] => :command(:declare_site(name(site), :dam))
    ["GAUGE", site, reach] => :command(:declare_site(name(site), :gauge(name(reach))))
    ["PUMP", site, reach] => :command(:declare_site(name(site), :pump(name(reach))))
    ["TRIBUTARY", site, reach, delay, spread] =>
      :command(:declare_site(name(site), :tributary(name(reach), travel(delay, spread))))
    ["WETLAND", site, reach, least] =>
      :command(:declare_site(name(site), :wetland(name(reach), need(least))))
    ["REACH", reach, head, delay, spread] => :command(:declare_reach(name(reach), Reach {
      head: name(head),
      travel: travel(delay, spread),
    }))
    ["SERVICE", site, first, last] => :command(:add_service(name(site), days(first, last)))
    ["CURVE", site, since, ..] =>
      :command(:enter_curve(name(site), moment(since), points(words[3..])))
    ["GAUGING", site, at, level, measured] => {
      gauging = Gauging { height: height(level), flow: flow(measured) }
      :command(:enter_gauging(name(site), moment(at), gauging))
    }
    ["WITHDRAW", site, from, until, _, ..] => :command(repair(site, from, until, none, words[4..]))
    ["ESTIMATE", site, from, until, steady, _, ..] =>
      :command(repair(site, from, until, flow(steady), words[5..]))
    ["KEY", site] => :command(:issue_key(name(site)))
    ["RELEASE", label, dam, first, last, ordered] => {
      release = Release { dam: name(dam), days: days(first, last), flow: flow(ordered) }
      :command(:order_release(name(label), release))
    }
    ["REMOVE", ..] => :command(:remove(entry(words[1..])))
    ["SITES"] => :query(:sites)
    ["CURVES", site] => :query(:curves(name(site)))
    ["GAUGINGS", site] => :query(:gaugings(name(site)))
    ["FLOWS", site, start, end] => :query(:flows(name(site), moment(start), moment(end)))
    ["REPAIRS", site] => :query(:repairs(name(site)))
    ["GAPS", site, first, last] => :query(:gaps(name(site), days(first, last)))
    ["WATERING", site, first, last] => :query(:watering(name(site), days(first, last)))
    ["RELEASES"] => :query(:releases)
    ["REPORT", release] => :query(:report(name(release)))
    else => fail Rejection.unknown
  }
}

fn entry(words: [Str]) -> Entry {
  match words {
    ["SITE", site] => :site(name(site))
    ["REACH", reach] => :reach(name(reach))
    ["RELEASE", release] => :release(name(release))
    ["SERVICE", site, first] => :service(name(site), date(first))
    ["CURVE", site, since] => :curve(name(site), moment(since))
    ["GAUGING", site, at] => :gauging(name(site), moment(at))
    ["WITHDRAWAL", site, from] => :withdrawal(name(site), moment(from))
    ["ESTIMATE", site, from] => :estimate(name(site), moment(from))
    else => fail Rejection.unknown
  }
}

fn repair(site: Str, from_word: Str, until_word: Str, estimate: Flow?, words: [Str]) -> Command {
  (from, until) = (moment(from_word), moment(until_word))
  if until <= from { fail Rejection.backward }
  reason = Reason.of(words.join(" ")) else fail Rejection.bad_reason
  :enter_repair(name(site), from, until, estimate, reason)
}

fn name(word: Str) -> Name { Name.of(word) else fail Rejection.bad_name }

pub fn moment(word: Str) -> Moment { units.parse_time(word) else fail Rejection.bad_time }

fn date(word: Str) -> time.Date { time.Date.parse(word) else fail Rejection.bad_date }

fn days(first_word: Str, last_word: Str) -> Days {
  (first, last) = (date(first_word), date(last_word))
  if last < first { fail Rejection.backward }
  Days { first, last }
}

pub fn height(word: Str) -> Height {
  count = units.parse_thousandths(word) else fail Rejection.bad_height
  Height.of(count) else fail Rejection.bad_height
}

pub fn flow(word: Str) -> Flow {
  count = units.parse_thousandths(word) else fail Rejection.bad_flow
  Flow.of(count) else fail Rejection.bad_flow
}

fn need(word: Str) -> Flow {
  least = flow(word)
  if least == 0 { fail Rejection.bad_need }
  least
}

fn travel(delay_word: Str, spread_word: Str) -> Travel {
  (some(delay), some(spread)) =
    (delay_word.to_int(), spread_word.to_int()) else fail Rejection.bad_travel
  Travel {
    delay: Delay.of(delay) else fail Rejection.bad_travel,
    spread: Spread.of(spread) else fail Rejection.bad_travel,
  }
}

fn points(words: [Str]) -> Curve {
  Curve.through(words.map(point)) else fail Rejection.bad_curve
}

fn point(word: Str) -> Point {
  (before, some(after)) = word.cut(':') else fail Rejection.bad_curve
  Point { height: height(before), flow: flow(after) }
}
