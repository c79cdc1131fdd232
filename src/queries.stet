// The requests that only read.
import ./accounting
import ./calendar { Calendar, Days }
import ./curve { Rated }
import ./gaps
import ./hourly { Quality }
import ./layout { Kind, Layout }
import ./protocol { Query }
import ./ratings { Rating }
import ./readings { Reading }
import ./records
import ./rejection { Rejection }
import ./releases { Release }
import ./repairs { Repair }
import ./report_text
import ./state { State }
import ./units { Name, format_thousandths, format_time }

const max_flow_lines = 10_000
const max_days = 3_660

// Returns the reply, which is a count of lines followed by those lines.
pub fn run(state: State, query: Query, calendar: Calendar) -> Text {
  lines = match query {
    :sites => list_sites(state.layout)
    :curves(site) => state.history(site).ratings.map(describe_rating)
    :gaugings(site) => list_gaugings(state, site)
    :flows(site, start, end) => list_flows(state, site, start, end)
    :repairs(site) => list_repairs(state, site)
    :gaps(site, days) => list_gaps(state, site, days, calendar)
    :watering(wetland, days) => list_watering(state, wetland, days, calendar)
    :releases => state.releases.all().map(((name, release)) => describe_release(name, release))
    :report(name) => {
      release = state.releases.get(name)
      report_text.lines_of(accounting.report(state, release, calendar), release.days.first)
    }
  }

  var reply = "OK {lines.size}"
  for line in lines { reply.add("\n{line}") }
  reply
}

// Lists each river from its dam down, as the commands that would declare it.
fn list_sites(layout: Layout) -> List<Text> {
  var lines = List<Text>()
  for dam in layout.dams() {
    lines.push(declaration(dam, :dam))
    for leg in layout.course(dam) {
      travel = leg.reach.travel
      lines.push("REACH {leg.name} {leg.reach.head} {travel.delay} {travel.spread}")
      for (name, site) in leg.sites {
        lines.push(declaration(name, site.kind))
        for days in site.service.periods { lines.push("SERVICE {name} {days.first} {days.last}") }
      }
    }
  }

  lines
}

fn declaration(name: Name, kind: Kind) -> Text {
  match kind {
    :dam => "DAM {name}"
    :gauge(reach) => "GAUGE {name} {reach}"
    :tributary(reach, travel) => "TRIBUTARY {name} {reach} {travel.delay} {travel.spread}"
    :pump(reach) => "PUMP {name} {reach}"
    :wetland(reach, need) => "WETLAND {name} {reach} {format_thousandths(need)}"
  }
}

fn describe_rating(rating: Rating) -> Text {
  if rating.source is :shifted {
    return "{format_time(rating.since)} shifted {format_thousandths(rating.shift)}"
  }

  points =
    rating.curve.points.map(it => "{format_thousandths(it.height)}:{format_thousandths(it.flow)}")
  "{format_time(rating.since)} entered {points.join(" ")}"
}

fn list_gaugings(state: State, site: Name) -> List<Text> {
  verdicts = state.review(site).verdicts
  var lines = List<Text>()
  for i, (measured, gauging) in state.gaugings_at(site) {
    height = format_thousandths(gauging.height)
    flow = format_thousandths(gauging.flow)
    lines.push("{format_time(measured)} {height} {flow} {verdicts[i].word}")
  }

  lines
}

fn list_flows(state: State, site: Name, start: Moment, end: Moment) -> List<Text> {
  if end < start { fail Rejection.backward }
  station = records.station_at(state, site)
  var lines = List<Text>()
  state.readings.scan(site, start, end, (measured, reading) => {
    if lines.size == max_flow_lines { fail Rejection.too_many }
    description = match station.convert(measured, reading) {
      :withdrawn => describe_withdrawn(reading)
      :no_curve => describe_reading(reading, none)
      :rated(rated) | :past_end(rated, _) => describe_reading(reading, rated)
    }

    lines.push("{format_time(measured)} {description}")
  })

  lines
}

fn describe_reading(reading: Reading, rated: Rated?) -> Text {
  flow = rated?.flow.map(format_thousandths) else "-"
  match reading {
    :height(height) => "{format_thousandths(height)} {flow} {rated?.mark.name else "no-curve"}"
    :flow(_) => "- {flow} metered"
  }
}

fn describe_withdrawn(reading: Reading) -> Text {
  match reading {
    :height(height) => "{format_thousandths(height)} - withdrawn"
    :flow(flow) => "- {format_thousandths(flow)} withdrawn"
  }
}

fn list_repairs(state: State, site: Name) -> List<Text> {
  _ = state.layout.site(site)
  var repairs = state.withdrawals.at(site).repairs + state.estimates.at(site).repairs
  repairs.sort_by(((from, _)) => from)  // The sort is stable, so withdrawals come first on a tie.
  repairs.map(((from, repair)) => describe_repair(from, repair))
}

fn describe_repair(from: Moment, repair: Repair) -> Text {
  kind = if repair.flow is none { "withdrawal" } else { "estimate" }
  flow = repair.flow.map(format_thousandths) else "-"
  "{kind} {format_time(from)} {format_time(repair.until)} {flow} {repair.manager} {repair.reason}"
}

fn list_gaps(state: State, site: Name, days: Days, calendar: Calendar) -> List<Text> {
  service = state.layout.site(site).service
  if days.count() > max_days { fail Rejection.too_many }
  period = calendar.period_of(days).so_far()
  gaps.runs_in(records.hours_at(state, site, service, period, calendar)).map(run => {
    "{format_time(period.start + 1h * run.start)} {format_time(period.start + 1h * run.end)}"
  })
}

fn list_watering(state: State, wetland: Name, days: Days, calendar: Calendar) -> List<Text> {
  if state.layout.site(wetland).kind is not :wetland(_, _) { fail Rejection.wrong_kind }
  if days.count() > max_days { fail Rejection.too_many }
  judged = records.days_at(state, wetland, calendar.period_of(days), calendar)
  dates = days.first.through(days.last)

  var lines = List<Text>()
  for i, day in judged.measured {
    flow = format_thousandths(day.mean_flow)
    with_estimates = format_thousandths(judged.with_estimates[i].mean_flow)
    lines.push(
      "{dates[i]} {day.verdict.name} flow={flow} data={describe_quality(day.quality)}"
        + " with_estimates={with_estimates}"
    )
  }

  lines.push("longest {report_text.describe_spells(judged.spells(), days.first)}")
  lines
}

fn describe_quality(quality: Quality) -> Str {
  match (quality.has_gap, quality.is_marked) {
    (false, false) => "good"
    (false, true) => "marked"
    (true, false) => "missing"
    (true, true) => "missing,marked"
  }
}

fn describe_release(name: Name, release: Release) -> Text {
  Release { dam, days, flow } = release
  "RELEASE {name} {dam} {days.first} {days.last} {format_thousandths(flow)}"
}
