// The example rivers that several subjects' tests share. drawn.tests has those that are random.
import ./session {
  add_curves, curve_for, deliver, gauge_days, gauge_hours, state_after, steady_message,
}
import ./state { State }

// ## With a release named autumn, in March 2020

// The dam lets out 500 ML/day for two days, of which 400 is the release, and a fifth of it is lost
// in the upper reach. The creek adds 100 ML/day, and the pump takes a fifth of what's there.
pub fn march_river(creek: [(Int, Str)] = [(120, "0.1")]) -> State {
  var state = state_after("""
    DAM dam
    REACH upper dam 24 1
    TRIBUTARY creek upper 0 1
    PUMP cotton upper
    GAUGE town upper
    REACH lower town 24 1
    WETLAND marsh lower 300
    RELEASE autumn dam 2020-03-01 2020-03-02 400
    """)
  add_curves(edit state, ["dam", "creek", "town", "marsh"], year: 2020)
  gauge_hours(edit state, "dam", [(48, "0.5"), (72, "0")])
  gauge_hours(edit state, "creek", creek)
  gauge_hours(edit state, "cotton", [(24, "0"), (48, "100"), (48, "0")])
  gauge_hours(edit state, "town", [(24, "0.1"), (48, "0.4"), (48, "0.1")])
  gauge_hours(edit state, "marsh", [(48, "0.1"), (48, "0.32"), (24, "0.1")])
  state
}

// The dam lets out 400 ML/day for three days, and the marsh gets 300 ML/day for six.
pub fn marsh_and_creek() -> State {
  var state = state_after("""
    DAM dam
    REACH reach dam 24 1
    TRIBUTARY creek reach 0 1
    WETLAND marsh reach 300
    RELEASE autumn dam 2020-03-01 2020-03-03 400
    """)
  add_curves(edit state, ["dam", "creek", "marsh"], year: 2020)
  gauge_hours(edit state, "dam", [(72, "0.4"), (72, "0")])
  gauge_hours(edit state, "marsh", [(144, "0.3")])
  state
}

// ## With a release named spring, in October 2025

// It has one reach, and a release of 400 ML/day from 1 to 3 October. Its sites read on those days.
pub fn short_river(lagoon: Str = "0.12") -> State {
  var state = state_after("""
    DAM top
    REACH upper top 0 1
    GAUGE bridge upper
    WETLAND lagoon upper 100
    RELEASE spring top 2025-10-01 2025-10-03 400
    """)
  add_curves(edit state, ["top", "bridge", "lagoon"])
  for (site, height) in [("top", "0.4"), ("bridge", "0.25"), ("lagoon", lagoon)] {
    gauge_days(edit state, site, "10-01", "10-03", height)
  }

  state
}

// The lower reach spreads its water over two days, and loses half of it.
pub fn long_river() -> State {
  var state = state_after("""
    DAM top
    REACH upper top 0 1
    GAUGE bridge upper
    REACH lower bridge 0 48
    WETLAND lagoon lower 100
    RELEASE spring top 2025-10-01 2025-10-01 400
    """)
  add_curves(edit state, ["top", "bridge", "lagoon"])
  for (site, height) in [("top", "0.4"), ("bridge", "0.4"), ("lagoon", "0.2")] {
    gauge_days(edit state, site, "09-28", "10-04", height)
  }

  state
}

// ## With one site of each kind, and no release yet

pub fn full_river_script() -> Text {
  layout = """
    DAM top
    REACH upper top 0 1
    TRIBUTARY brook upper 0 1
    PUMP farm upper
    GAUGE bridge upper
    REACH lower bridge 24 1
    WETLAND lagoon lower 300
    """
  curves = ["top", "brook", "bridge", "lagoon"].map(site => curve_for(site))
  "{layout}\n{curves.join("\n")}"
}

// A site, a day of October, and what it reads then instead, or "silent".
pub type Fault = (Str, Int, Str)

pub const no_fault: Fault = ("", 0, "")

// Every site is steady for three days of October 2025, and sends a datagram for each.
pub fn full_river_messages(fault: Fault) -> List<Text> {
  var messages = List<Text>()
  for (site, first, usual) in [
    ("top", 1, "0.6"),
    ("brook", 1, "0.1"),
    ("farm", 1, "140"),
    ("bridge", 1, "0.56"),
    ("lagoon", 2, "0.38"),
  ] {
    for number in first..first + 3 {
      value = if site == fault.0 and number == fault.1 { fault.2 } else { usual }
      if value != "silent" {
        messages.push(steady_message(site, "2025-10-0{number}", value))
      }
    }
  }

  messages
}

// It has these releases, and all of its readings.
pub fn full_river(releases: Str, fault: Fault = no_fault) -> State {
  var state = state_after("{full_river_script()}\n{releases}")
  for message in full_river_messages(fault) { deliver(edit state, message) }
  state
}
