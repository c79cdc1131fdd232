// Why each site's hours reach its own outlet, and that outlet's credit comes back to its line.
part of accounting

proof fn one_more_site(
  before: Stretch,
  after: Stretch,
  lines: [SiteAccount],
  measured: [List<Hour>],
  line: SiteAccount,
  hours: List<Hour>,
) {
  require is_stretch_of(before, lines, measured)
  require after.foot == if line.kind is :gauge(_) { hours } else { before.foot }
  require after.offtakes
    == if line.kind is :pump(_) | :wetland(_, _) {
      before.offtakes + [hours]
    } else {
      before.offtakes
    }

  require after.tributaries
    == if line.kind is :tributary(_, travel) {
      before.tributaries + [Tributary { travel, hours }]
    } else {
      before.tributaries
    }

  require line.kind is not :dam and (line.kind is not :gauge(_) or gauges_in(lines) == 0)
  claim is_stretch_of(after, lines + [line], measured + [hours])
}

proof fn passages_are_conserved(report: Report, passages: [Passage]) {
  spec released = report.dam.release.volume

  require passages.size == report.reaches.size
  require every i, reach in report.reaches { reach.passage == passages[i] }
  require every passage in passages { routing.has_nothing_negative(passage) }
  require passages.sum(it => routing.ended_in(it)) + (passages.last()?.passed.volume else released)
    == released

  claim is_conserved(report)
}

proof fn parts_are_within(credit: Credit, stream: [Water]) {
  require routing.is_credit(credit, stream)
  claim 0 <= credit.marked <= credit.volume and 0 <= credit.estimated <= credit.volume
}

proof fn credits_add_up(lines: [SiteAccount], before: [SiteAccount], passage: Passage, count: Int) {
  require are_credited(lines, before, passage) and 0 <= count <= lines.size
  require every line in before { line.release.volume == 0 }
  claim offtakes_in(before[..count]) <= passage.offtakes.size
  claim delivered_to(lines[..count]) + pumped_by(lines[..count])
    == routing.volume_of(passage.offtakes[..offtakes_in(before[..count])])
  claim credited_to(lines[..count])
    == delivered_to(lines[..count])
      + pumped_by(lines[..count])
      + gauges_in(before[..count]) * passage.passed.volume
  decreases count

  if count > 0 {
    credits_add_up(lines, before, passage, count - 1)
    prove is_credited(lines[count - 1], before, count - 1, passage)
  }
}

// The window at the head of a reach.
spec fn Workings.window_above(self, reach: Int) -> Window {
  @surveys.get(reach - 1)?.window else @dam_window
}

spec fn Window.is_after(self, above: Window, travel: Travel) -> Bool {
  @start == above.start + travel.delay
    and @end == above.end + travel.delay + travel.spread - 1
    and @margin == above.margin - (travel.spread - 1)
}

proof fn windows_follow(above: Window, below: Window, release: Release, legs: [Leg], reach: Int) {
  require above.is_below(release, legs, reach) and below.is_below(release, legs, reach + 1)
  claim below.is_after(above, legs[reach].reach.travel)
}

proof fn reach_does_no_harm(
  reach: ReachAccount,
  survey: Survey,
  ledger: [Settlement],
  entering: [Water],
  above: Window,
  state: State,
  leg: Leg,
  span: Span,
) {
  require is_survey(survey, state, leg, span) and survey.window.is_after(above, leg.reach.travel)
  require routing.is_followed(reach.passage, ledger, entering, survey.stretch)
  require are_credited(reach.sites, survey.lines, reach.passage)
  require is_passing(entering, span, above)
  claim is_passing(routing.passing(ledger), span, survey.window)
  claim is_harmless(reach, survey, span)

  routing.credit_is_measured(
    reach.passage,
    ledger,
    entering,
    survey.stretch,
    span.lead + above.start,
    span.lead + above.end,
  )
  prove is_stretch_of(survey.stretch, survey.lines, survey.hours)
  prove every i, line in survey.lines {
    line.release == Credit {} and is_summary(line, survey.hours[i], span, survey.window)
  }

  prove every i, credit in reach.passage.offtakes {
    0 <= credit.marked <= credit.volume and 0 <= credit.estimated <= credit.volume
  } by {
    parts_are_within(credit, routing.outflow(ledger, i))
  }

  parts_are_within(reach.passage.passed, routing.passing(ledger))
  prove every i, line in reach.sites { is_modest(line) } by {
    prove is_credited(line, survey.lines, i, reach.passage)
  }

  credits_add_up(reach.sites, survey.lines, reach.passage, reach.sites.size)
  prove lines_add_up(reach)
  prove credited_to(reach.sites)
    <= routing.volume_of(reach.passage.offtakes) + reach.passage.passed.volume
}

// The stream covers the period, and has none of the release outside the window.
spec fn is_passing(stream: [Water], span: Span, window: Window) -> Bool {
  stream.size == span.period.hours
    and window.start <= window.end
    and routing.has_release_only_in(stream, span.lead + window.start, span.lead + window.end)
}

spec fn is_harmless(reach: ReachAccount, survey: Survey, span: Span) -> Bool {
  lines_add_up(reach)
    and credited_to(reach.sites) <= beyond_tributaries(survey, span)
    and every line in reach.sites { is_modest(line) }
}

proof fn dam_does_no_harm(report: Report, state: State, release: Release) {
  require is_dam_line(report, state, release)
  claim 0 <= report.dam.release.volume <= report.dam.all_water
  claim has_its_share(report, state, release)
  claim is_passing(report.workings.trace.from_dam, report.workings.span, report.workings.dam_window)

  Workings { span, dam_window, dam_hours, trace, .. } = report.workings
  routing.within_flow(trace.from_dam, dam_hours, span.lead, span.lead + dam_window.end)
}

proof fn reaches_do_no_harm(
  report: Report,
  state: State,
  release: Release,
  calendar: Calendar,
  count: Int,
) {
  require is_worked_out(report, state, release, calendar) and 0 <= count <= report.reaches.size

  spec workings = report.workings
  claim is_passing(workings.trace.entering(count), workings.span, workings.window_above(count))
  claim every i in 0..count {
    is_harmless(report.reaches[i], workings.surveys[i], workings.span)
  }

  decreases count

  if count == 0 {
    // At the dam, the release keeps to its own days.
    dam_does_no_harm(report, state, release)
  } else {
    i = count - 1
    reaches_do_no_harm(report, state, release, calendar, i)
    windows_follow(workings.window_above(i), workings.surveys[i].window, release, workings.legs, i)
    reach_does_no_harm(
      report.reaches[i],
      workings.surveys[i],
      workings.trace.ledgers[i],
      workings.trace.entering(i),
      workings.window_above(i),
      state,
      workings.legs[i],
      workings.span,
    )
  }
}

// ## Why the unwatched end changes no total

proof fn rest_changes_nothing(upper: Report, rest: [ReachAccount], whole: Report) {
  require is_balanced(upper) and every reach in rest { passes_on(reach, upper.passed()) }
  require whole.dam == upper.dam and whole.reaches == upper.reaches + rest
  claim is_balanced(whole) and whole.passed() == upper.passed()
}

// ## Why unverified water shows in some line's gaps

proof fn none_counted(hours: [Hour], start: Int, end: Int) {
  require routing.between(hours, start, end).count(hour => hour.quality.has_gap) == 0
  claim routing.has_no_gap(hours, start, end)
}

proof fn survey_is_on_record(survey: Survey, state: State, leg: Leg, span: Span) {
  spec first = span.lead + survey.window.start - survey.window.margin
  spec end = span.lead + survey.window.end + survey.window.margin

  require is_survey(survey, state, leg, span)
  require every line in survey.lines { line.gap_hours == 0 }

  claim survey.stretch.is_on_record(span.period.hours, first, end)

  prove every i, line in survey.lines {
    survey.hours[i].size == span.period.hours
      and if line.kind is :tributary(_, travel) {
        routing.has_no_gap(
          survey.hours[i],
          first - (travel.delay + travel.spread - 1),
          end - travel.delay,
        )
      } else {
        routing.has_no_gap(survey.hours[i], first, end)
      }
  } by {
    prove is_summary(line, survey.hours[i], span, survey.window)
  }
}

proof fn reaches_are_verified(
  report: Report,
  state: State,
  release: Release,
  calendar: Calendar,
  count: Int,
) {
  require is_worked_out(report, state, release, calendar) and 0 <= count <= report.reaches.size
  require shows_no_gap(report)

  spec workings = report.workings
  spec window = workings.window_above(count)
  claim routing.is_certain(
    workings.trace.entering(count),
    workings.span.lead + window.start - window.margin,
    workings.span.lead + window.end + window.margin,
  )
  claim every i in 0..count { report.reaches[i].passage.unverified == 0 }

  decreases count

  span = workings.span
  if count == 0 {
    none_counted(
      workings.dam_hours,
      span.lead - window.margin,
      span.lead + window.end + window.margin,
    )
  } else {
    i = count - 1
    survey = workings.surveys[i]
    above = workings.window_above(i)
    reaches_are_verified(report, state, release, calendar, i)
    reaches_do_no_harm(report, state, release, calendar, i)

    survey_is_on_record(survey, state, workings.legs[i], span)
    windows_follow(above, window, release, workings.legs, i)
    routing.reach_is_verified(
      report.reaches[i].passage,
      workings.trace.ledgers[i],
      workings.trace.entering(i),
      survey.stretch,
      span.lead + above.start,
      span.lead + above.end,
      window.margin,
    )
  }
}
