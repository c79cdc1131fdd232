// The terms that accounting's claims use, which tie each line of a report to the saved data.
part of accounting

// How a report was worked out. Only proofs have this.
spec data Workings {
  span: Span,
  legs: List<Leg>,
  dam_window: Window,
  dam_hours: List<Hour>,
  ordered: List<Order>,
  surveys: List<Survey>,
  trace: Trace,
}

// ## One site

// The hours are what the site's readings show, with none left out.
spec fn is_measured(hours: [Hour], state: State, name: Name, site: Site, span: Span) -> Bool {
  opaque

  records.shows(state, hours, name, site.service, span.period, span.calendar)
}

// The line has the site's water that's at its reach's foot in the window. Its marks, gaps and
// estimates also cover the margin on either side, and the span begins early enough for that.
spec fn is_summary(line: SiteAccount, hours: [Hour], span: Span, window: Window) -> Bool {
  travel = if line.kind is :tributary(_, it) { it } else { Travel { delay: 0, spread: 1 } }
  start = span.lead + window.start - (travel.delay + travel.spread - 1)
  end = span.lead + window.end - travel.delay
  counted = routing.between(hours, start - window.margin, end + window.margin)

  start - window.margin >= 0
    and line.all_water == routing.flow_in(hours, start, end)
    and line.marked_hours == counted.count(hour => hour.quality.is_marked)
    and line.gap_hours == counted.count(hour => hour.quality.has_gap)
    and line.filled_hours == counted.count(hour => hour.quality.is_estimated)
}

// The spells are the longest in the days that the window touches.
spec fn are_spells(
  spells: Spells,
  state: State,
  wetland: Name,
  span: Span,
  window: Window,
) -> Bool {
  opaque

  skipped = window.start / 24
  spell = spells.measured
  spell.first >= skipped and any period: Period {
    period.second_of(0) == span.period.second_of(span.lead + 24 * skipped)
      and period.hours == 24 * (window.end.ceil_div(24) - skipped)
      and period.now == span.period.now
      and any days: Watering {
        records.shows_days(state, days, wetland, period, span.calendar)
          and watering.are_longest(
            Spells { ..spells, measured: Spell { ..spell, first: spell.first - skipped } },
            days,
          )
      }
  }
}

spec fn is_line(
  line: SiteAccount,
  hours: [Hour],
  state: State,
  entry: (Name, Site),
  span: Span,
  window: Window,
) -> Bool {
  opaque

  (name, site) = entry
  line.name == name
    and line.kind == site.kind
    and line.release == Credit {}
    and is_measured(hours, state, name, site, span)
    and hours.size == span.period.hours
    and is_summary(line, hours, span, window)
    and (site.kind is not :wetland(_, _) or are_spells(line.spells, state, name, span, window))
}

// ## One reach

spec fn offtakes_in(lines: [SiteAccount]) -> Int {
  lines.count(line => line.kind is :pump(_) | :wetland(_, _))
}

spec fn tributaries_in(lines: [SiteAccount]) -> Int {
  lines.count(line => line.kind is :tributary(_, _))
}

spec fn gauges_in(lines: [SiteAccount]) -> Int { lines.count(line => line.kind is :gauge(_)) }

spec fn has_site(stretch: Stretch, above: [SiteAccount], kind: Kind, hours: List<Hour>) -> Bool {
  match kind {
    :dam => false
    :gauge(_) => stretch.foot == hours
    :tributary(_, travel) => stretch.tributaries.get(tributaries_in(above)) is some(it)
      and it.travel == travel
      and it.hours == hours
    :pump(_) | :wetland(_, _) => stretch.offtakes.get(offtakes_in(above)) == hours
  }
}

spec fn has_only_sites(stretch: Stretch, lines: [SiteAccount], hours: [List<Hour>]) -> Bool {
  (every offtake in stretch.offtakes {
    any i, line in lines {
      line.kind is :pump(_) | :wetland(_, _) and hours.get(i) == offtake
    }
  })
    and every it in stretch.tributaries {
      any i, line in lines {
        line.kind is :tributary(_, travel) and travel == it.travel and hours.get(i) == it.hours
      }
    }
}

// The stretch has each site's hours in that site's own place, and nothing else.
spec fn is_stretch_of(stretch: Stretch, lines: [SiteAccount], hours: [List<Hour>]) -> Bool {
  opaque

  hours.size == lines.size
    and stretch.tributaries.size == tributaries_in(lines)
    and stretch.offtakes.size == offtakes_in(lines)
    and (gauges_in(lines) == 1
      or (gauges_in(lines) == 0 and every hour in stretch.foot { hour == Hour { flow: 0 } }))
    and (every i, line in lines { has_site(stretch, lines[..i], line.kind, hours[i]) })
    and has_only_sites(stretch, lines, hours)
}

spec fn is_survey(survey: Survey, state: State, leg: Leg, span: Span) -> Bool {
  opaque

  survey.lines.size == leg.sites.size
    and survey.hours.size == leg.sites.size
    and survey.stretch.travel == leg.reach.travel
    and survey.stretch.foot.size == span.period.hours
    and is_stretch_of(survey.stretch, survey.lines, survey.hours)
    and every i, line in survey.lines {
      is_line(line, survey.hours[i], state, leg.sites[i], span, survey.window)
    }
}

// The line has the credit of the outlet that was given its hours, and is otherwise as it was.
spec fn is_credited(line: SiteAccount, before: [SiteAccount], i: Int, passage: Passage) -> Bool {
  0 <= i < before.size
    and line == SiteAccount { ..before[i], release: line.release }
    and match line.kind {
      :dam | :tributary(_, _) => line.release == before[i].release
      :gauge(_) => line.release == passage.passed
      :pump(_) | :wetland(_, _) => passage.offtakes.get(offtakes_in(before[..i])) == line.release
    }
}

spec fn are_credited(lines: [SiteAccount], before: [SiteAccount], passage: Passage) -> Bool {
  opaque

  lines.size == before.size and every i, line in lines { is_credited(line, before, i, passage) }
}

// ## The river

spec fn covers_tributaries(lead: Int, legs: [Leg]) -> Bool {
  every leg in legs {
    every (_, site) in leg.sites {
      if site.kind is :tributary(_, travel) { travel.delay + travel.spread - 1 <= lead }
    }
  }
}

// How many hours the slowest of the water takes to pass through the reaches.
spec fn longest_in(legs: [Leg]) -> Int {
  legs.sum(leg => leg.reach.travel.delay + leg.reach.travel.spread - 1)
}

// How many hours the reaches together add to the time that water takes to pass.
spec fn spreads_in(legs: [Leg]) -> Int { legs.sum(leg => leg.reach.travel.spread - 1) }

// The window is the one at the foot of the first `count` reaches. At the dam, that's the release's
// days.
spec fn Window.is_below(self, release: Release, legs: [Leg], count: Int) -> Bool {
  0 <= count <= legs.size
    and @start == legs[..count].sum(leg => leg.reach.travel.delay)
    and @end == release.days.count() * 24 + longest_in(legs[..count])
    and @margin == spreads_in(legs[count..])
}

// The day of one of the span's hours, counted from 1970.
spec fn day_of(hour: Int, release: Release, span: Span) -> Int {
  time.epoch_day(release.days.first) + (hour - span.lead).floor_div(24)
}

// In the release's own hours, each has its flow and that of all the dam's releases for the day.
spec fn are_orders(ordered: [Order], releases: Releases, release: Release, span: Span) -> Bool {
  every hour, order in ordered {
    if 0 <= hour - span.lead < release.days.count() * 24 {
      order.own == release.flow
        and order.total == releases.total_on(release.dam, day_of(hour, release, span))
    } else {
      order == Order {}
    }
  }
}

// In each hour, the release has its share of what the dam's gauge measured.
spec fn has_its_share(report: Report, state: State, release: Release) -> Bool {
  Workings { span, dam_hours, trace, .. } = report.workings
  trace.from_dam.size == dam_hours.size and every hour, it in trace.from_dam {
    day = day_of(hour, release, span)
    total = state.releases.total_on(release.dam, day)
    water.is_share(it.release, release.flow_on(release.dam, day), total, dam_hours[hour].flow)
  }
}

spec fn is_dam_line(report: Report, state: State, release: Release) -> Bool {
  opaque

  Workings { span, legs, dam_window, dam_hours, ordered, trace, .. } = report.workings

  report.dam.name == release.dam
    and report.dam.kind is :dam
    and records.shows(state, dam_hours, release.dam, Service.always(), span.period, span.calendar)
    and dam_hours.size == span.period.hours
    and dam_window.is_below(release, legs, 0)
    and is_summary(report.dam, dam_hours, span, dam_window)
    and are_orders(ordered, state.releases, release, span)
    and routing.is_dam_outflow(trace.from_dam, dam_hours, ordered)
    and routing.is_credit(report.dam.release, trace.from_dam)
}

spec fn is_conserved(report: Report) -> Bool {
  opaque

  released = report.dam.release.volume
  passed = report.reaches.last()?.passage.passed.volume else released
  report.reaches.sum(reach => routing.ended_in(reach.passage)) + passed == released
    and every reach in report.reaches { routing.has_nothing_negative(reach.passage) }
}

// It ends once the release has all passed through the reaches, or with the last whole hour before
// now.
spec fn Span.follows(self, release: Release, legs: [Leg], calendar: Calendar) -> Bool {
  end = release.days.count() * 24 + longest_in(legs)
  hours_so_far = (calendar.now.seconds() - @period.start.seconds()) / 3_600

  @calendar == calendar
    and @period.now == calendar.now
    and @period.second_of(@lead) == calendar.start_of(release.days.first).seconds()
    and @period.hours == min(max(hours_so_far, 0), @lead + end)
}

spec fn is_worked_out(report: Report, state: State, release: Release, calendar: Calendar) -> Bool {
  opaque

  Workings { span, legs, surveys, trace, .. } = report.workings

  span.follows(release, legs, calendar)
    and is_dam_line(report, state, release)
    and is_conserved(report)
    and report.reaches.size == legs.size
    and surveys.size == legs.size
    and trace.ledgers.size == legs.size
    and every i, reach in report.reaches {
      survey = surveys[i]
      reach.name == legs[i].name
        and survey.window.is_below(release, legs, i + 1)
        and is_survey(survey, state, legs[i], span)
        and routing.is_followed(reach.passage, trace.ledgers[i], trace.entering(i), survey.stretch)
        and are_credited(reach.sites, survey.lines, reach.passage)
    }
}

// ## The river's end

// The report as far as the release was followed.
spec fn Report.as_followed(self) -> Report {
  Report { ..self, reaches: @reaches[..min(@workings.legs.size, @reaches.size)] }
}

// The reach takes none of what passed the one above.
spec fn passes_on(reach: ReachAccount, passed: Credit) -> Bool {
  reach.passage == Passage { offtakes: [], passed, lost: 0, unverified: 0, travelling: 0 }
    and every line in reach.sites { line.release == Credit {} }
}

spec fn has_idle_outlets(leg: Leg, state: State, period: Period, calendar: Calendar) -> Bool {
  opaque

  every (name, site) in leg.sites {
    site.kind is :tributary(_, _) or records.shows_idle(state, name, site.service, period, calendar)
  }
}

// The last of the reaches was watched unless its outlets were all idle throughout its window.
spec fn tells_if_watched(
  was_watched: Bool,
  state: State,
  release: Release,
  legs: [Leg],
  calendar: Calendar,
) -> Bool {
  opaque

  last = legs.last() else return false
  any window: Window {
    window.is_below(release, legs, legs.size) and any period: Period {
      period.second_of(-window.start) == calendar.start_of(release.days.first).seconds()
        and period.hours == window.end - window.start
        and was_watched != has_idle_outlets(last, state, period, calendar)
    }
  }
}

spec fn is_last_watched(
  count: Int,
  state: State,
  release: Release,
  river: [Leg],
  calendar: Calendar,
) -> Bool {
  opaque

  0 <= count <= river.size
    and (count == 0 or tells_if_watched(true, state, release, river[..count], calendar))
    and every i in count..river.size {
      tells_if_watched(false, state, release, river[..i + 1], calendar)
    }
}

// The reach has a line for each of its sites, and none of the release.
spec fn is_listed(
  reach: ReachAccount,
  i: Int,
  state: State,
  release: Release,
  river: [Leg],
  span: Span,
) -> Bool {
  opaque

  0 <= i < river.size
    and reach.name == river[i].name
    and reach.passage.lost == 0
    and reach.passage.unverified == 0
    and reach.passage.travelling == 0
    and any survey: Survey {
      survey.window.is_below(release, river, i + 1)
        and is_survey(survey, state, river[i], span)
        and reach.sites == survey.lines
    }
}

spec fn are_listed(
  reaches: [ReachAccount],
  state: State,
  release: Release,
  river: [Leg],
  watched: Int,
  calendar: Calendar,
) -> Bool {
  opaque

  watched + reaches.size == river.size and any span: Span {
    span.follows(release, river, calendar)
      and every i, reach in reaches { is_listed(reach, watched + i, state, release, river, span) }
  }
}

// ## What must never happen

spec fn credited_to(lines: [SiteAccount]) -> Int { lines.sum(line => line.release.volume) }

spec fn delivered_to(lines: [SiteAccount]) -> Int {
  lines.sum(line => if line.kind is :wetland(_, _) { line.release.volume } else { 0 })
}

spec fn delivered_by_estimate(lines: [SiteAccount]) -> Int {
  lines.sum(line => if line.kind is :wetland(_, _) { line.release.estimated } else { 0 })
}

spec fn pumped_by(lines: [SiteAccount]) -> Int {
  lines.sum(line => if line.kind is :pump(_) { line.release.volume } else { 0 })
}

spec fn is_modest(line: SiteAccount) -> Bool {
  0 <= line.release.marked <= line.release.volume <= line.all_water
    and 0 <= line.release.estimated <= line.release.volume
    and (line.kind is not :tributary(_, _) or line.release.volume == 0)
}

spec fn lines_add_up(reach: ReachAccount) -> Bool {
  delivered_to(reach.sites) >= 0
    and pumped_by(reach.sites) >= 0
    and delivered_to(reach.sites) + pumped_by(reach.sites)
      == routing.volume_of(reach.passage.offtakes)
}

spec fn is_balanced(report: Report) -> Bool {
  report.dam.release.volume >= 0
    and is_conserved(report)
    and every reach in report.reaches { lines_add_up(reach) }
}

spec fn beyond_tributaries(survey: Survey, span: Span) -> Int {
  first = span.lead + survey.window.start
  end = span.lead + survey.window.end
  range_list(0, span.period.hours)
    .sum(hour => if first <= hour < end { survey.stretch.beyond_tributaries(hour) } else { 0 })
}

// No line has gaps, and no river's gauge was silent out of service in the hours that they cover.
spec fn shows_no_gap(report: Report) -> Bool {
  report.dam.gap_hours == 0
    and (every reach in report.reaches {
      every line in reach.sites { line.gap_hours == 0 }
    })
    and every survey in report.workings.surveys { is_gauged(survey, report.workings.span) }
}

spec fn is_gauged(survey: Survey, span: Span) -> Bool {
  first = span.lead + survey.window.start - survey.window.margin
  end = span.lead + survey.window.end + survey.window.margin
  every i, hour in survey.stretch.foot {
    if first <= i < end { not hour.is_excused }
  }
}

spec fn Totals.accounted_for(self) -> Int {
  @delivered + @pumped + @passed + @lost + @unverified + @travelling
}

spec fn Totals.has_nothing_negative(self) -> Bool {
  @delivered >= 0
    and @pumped >= 0
    and @passed >= 0
    and @lost >= 0
    and @unverified >= 0
    and @travelling >= 0
}
