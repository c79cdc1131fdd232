// The requests that only read.
import ./curve { Rated }
import ./layout { Kind, Layout }
import ./protocol { Query }
import ./ratings { Rating }
import ./readings { Reading }
import ./rejection { Rejection }
import ./state { State }
import ./units { Name, format_thousandths, format_time }

const max_flow_lines = 10_000

// Returns the reply, which is a count of lines followed by those lines.
pub fn run(state: State, query: Query) -> Text {
  lines = match query {
    :sites => list_sites(state.layout)
    :curves(site) => state.history(site).ratings.map(describe_rating)
    :gaugings(site) => list_gaugings(state, site)
    :flows(site, start, end) => list_flows(state, site, start, end)
  }

  var reply = "OK {lines.size}"
  for line in lines { reply.add("\n{line}") }
  reply
}

// Lists each river from its dam down, as the commands that would declare it.
fn list_sites(layout: Layout) -> List<Text> {
  var lines = List<Text>()
  for dam in layout.dams() {
    lines.push(declaration(dam, :dam))
    for leg in layout.course(dam) {
      travel = leg.reach.travel
      lines.push("REACH {leg.name} {leg.reach.head} {travel.delay} {travel.spread}")
      for (name, site) in leg.sites { lines.push(declaration(name, site.kind)) }
    }
  }

  lines
}

fn declaration(name: Name, kind: Kind) -> Text {
  match kind {
    :dam => "DAM {name}"
    :gauge(reach) => "GAUGE {name} {reach}"
    :tributary(reach, travel) => "TRIBUTARY {name} {reach} {travel.delay} {travel.spread}"
    :pump(reach) => "PUMP {name} {reach}"
    :wetland(reach, need) => "WETLAND {name} {reach} {format_thousandths(need)}"
  }
}

fn describe_rating(rating: Rating) -> Text {
  if rating.source is :shifted {
    return "{format_time(rating.since)} shifted {format_thousandths(rating.shift)}"
  }

  points =
    rating.curve.points.map(it => "{format_thousandths(it.height)}:{format_thousandths(it.flow)}")
  "{format_time(rating.since)} entered {points.join(" ")}"
}

fn list_gaugings(state: State, site: Name) -> List<Text> {
  verdicts = state.review(site).verdicts
  var lines = List<Text>()
  for i, (measured, gauging) in state.gaugings_at(site) {
    height = format_thousandths(gauging.height)
    flow = format_thousandths(gauging.flow)
    lines.push("{format_time(measured)} {height} {flow} {verdicts[i].word}")
  }

  lines
}

fn list_flows(state: State, site: Name, start: Moment, end: Moment) -> List<Text> {
  if end < start { fail Rejection.backward }
  history = state.history(site)
  var lines = List<Text>()
  state.readings.scan(site, start, end, (measured, reading) => {
    if lines.size == max_flow_lines { fail Rejection.too_many }
    lines.push(
      "{format_time(measured)} {describe_reading(reading, reading.convert(measured, history))}"
    )
  })

  lines
}

fn describe_reading(reading: Reading, rated: Rated?) -> Text {
  flow = rated?.flow.map(format_thousandths) else "-"
  match reading {
    :height(height) => "{format_thousandths(height)} {flow} {rated?.mark.name else "no-curve"}"
    :flow(_) => "- {flow} metered"
  }
}
