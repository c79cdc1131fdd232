// Gathers the flows that bear on a release, and works out what each site saw of it.
part specs/accounting, proofs/accounting

import time
import ./calendar { Calendar }
import ./hourly { Hour, Period }
import ./layout { Kind, Leg, Site }
import ./records
import ./releases { Release, Releases }
import ./routing { Credit, Passage, Settlement, Stretch, Trace, Tributary, Volume }
import ./service { Service }
import ./state { State }
import ./units { Name, Travel }
import ./water { Order, Water }
import ./watering { Spell, Spells, Watering }

// What a site measured. `all_water` is what could meet the release at its own reach's foot, and the
// counts are of the hours whose water could meet it there or at any foot further on.
pub data SiteAccount {
  name: Name,
  kind: Kind,
  all_water: Volume,
  marked_hours: Size,
  gap_hours: Size,
  filled_hours: Size,  // An estimate was used in these.
  release: Credit = Credit {},
  spells: Spells = Spells {},  // A wetland's longest, in days from the release's first.
}

pub data ReachAccount { name: Name, passage: Passage, sites: List<SiteAccount> }

pub data Totals {
  released: Volume,
  delivered: Volume = 0,
  pumped: Volume = 0,
  passed: Volume,
  lost: Volume = 0,
  unverified: Volume = 0,
  travelling: Volume = 0,
  estimated: Volume = 0,  // The part of `delivered` that depends on an estimate.
}

// It has every reach of the river. The release passes untouched through any at the end that nobody
// was watching.
pub data Report { dam: SiteAccount, reaches: List<ReachAccount>, workings: ProofOnly<Workings> }

// The hours in which the release can be passing a place, counted from when it begins. Water that
// passes within the margin of them, on either side, can still meet it further down.
data Window { start: Size, end: Size, margin: Size }

// The window at the foot of the first `count` reaches, or with none, at the dam.
fn Window.below(release: Release, legs: [Leg], count: Size) -> Window {
  require count <= legs.size
  claim result.is_below(release, legs, count)

  above = legs[..count]
  Window {
    start: above.sum(leg => leg.reach.travel.delay),
    end: release.days.count() * 24 + above.sum(leg => leg.reach.travel.longest()),
    margin: mixing_margin(legs[count..]),
  }
}

// Water that enters these reaches this many hours apart can still meet in them.
fn mixing_margin(legs: [Leg]) -> Size { legs.sum(leg => leg.reach.travel.spread - 1) }

// The period that's followed. It begins `lead` hours before the release, and ends once that has
// all passed, or with the last whole hour before now.
data Span { period: Period, lead: Size, calendar: Calendar }

fn Span.new(release: Release, legs: [Leg], calendar: Calendar, lead: Size) -> Span {
  claim result.lead == lead and result.follows(release, legs, calendar)

  end = Window.below(release, legs, legs.size).end
  Span { period: calendar.period_of(release.days).between(-lead, end).so_far(), lead, calendar }
}

// A release is mixed with water that set out before it did. This is how long before.
fn lead_hours(legs: [Leg]) -> Size {
  claim covers_tributaries(result, legs)

  var slowest_tributary = 0
  for leg in legs {
    for (_, site) in leg.sites {
      if site.kind is :tributary(_, travel) {
        slowest_tributary = max(slowest_tributary, travel.longest())
      }
    }
  }

  mixing_margin(legs) + slowest_tributary
}

// The release has to be one of the state's own.
pub fn report(state: State, release: Release, calendar: Calendar) -> Report {
  spec course = state.layout.course(release.dam)
  spec followed = result.as_followed()

  // **The river.** It's the saved one, and is followed from before any tributary's water set out.
  claim if succeeds {
    state.layout.is_course(course, release.dam)
      and result.workings.legs == course[..followed.reaches.size]
      and covers_tributaries(result.workings.span.lead, result.workings.legs)
  }

  // **The river's end.** It's followed as far as the last reach that was watched. Those below that
  // have their lines, and none of the release.
  claim if succeeds {
    watched = followed.reaches.size
    is_last_watched(watched, state, release, course, calendar)
      and are_listed(result.reaches[watched..], state, release, course, watched, calendar)
      and result.passed() == followed.passed()
  }

  // **The lines.** Each has its own site's readings, and its own share of the release.
  claim if succeeds { is_worked_out(followed, state, release, calendar) }

  // **No more than left the dam.** What was released is at most what the dam's gauge measured on
  // the release's own days. The lines and the losses add up to it, and none of them is negative.
  claim if succeeds {
    0 <= result.dam.release.volume <= result.dam.all_water and is_balanced(result)
  }

  // **Shared days.** It takes only its share, so `releases.shares_fit_the_flow` holds of each hour.
  claim if succeeds { has_its_share(result, state, release) }

  // **No more than was measured.** No line is credited with more than its own water.
  claim if succeeds {
    every reach in followed.reaches {
      every line in reach.sites { is_modest(line) }
    }
  }

  // **No tributary water.** A reach's lines together are credited with no more than its outlets
  // measured beyond its tributaries' water, in the hours when the release could be passing.
  claim if succeeds {
    every i, reach in followed.reaches {
      credited_to(reach.sites)
        <= beyond_tributaries(result.workings.surveys[i], result.workings.span)
    }
  }

  // **Which site to repair.** Nothing is unverified unless a line has gaps, or a river's gauge was
  // out of service.
  claim if succeeds and shows_no_gap(followed) {
    every reach in result.reaches { reach.passage.unverified == 0 }
  }

  river = state.layout.course(release.dam)
  legs = river[..count_watched(state, release, river, calendar)]
  upper = follow(state, release, legs, calendar, lead_hours(legs))
  proof dam_does_no_harm(upper, state, release)
  proof reaches_do_no_harm(upper, state, release, calendar, legs.size)
  proof if shows_no_gap(upper) {
    reaches_are_verified(upper, state, release, calendar, legs.size)
  }

  rest = list_unwatched(state, release, river, legs.size, upper.passed(), calendar)
  spec parts = (upper, rest)
  whole = Report { ..upper, reaches: upper.reaches + rest }
  proof rest_changes_nothing(parts.0, parts.1, whole)
  whole
}

// Returns what went on past its last reach.
fn Report.passed(self) -> Credit { @reaches.last()?.passage.passed else @dam.release }

// Counts the reaches as far as the last that was watched while the release could be passing. Below
// that it would all seem to be lost, so a river that's extended would change its old reports.
fn count_watched(state: State, release: Release, river: [Leg], calendar: Calendar) -> Size {
  claim is_last_watched(result, state, release, river, calendar)

  var count = river.size
  while count > 0 and not is_watched(state, release, river[..count], calendar) { count -= 1 }

  count
}

// Returns whether the last of these reaches was watched.
fn is_watched(state: State, release: Release, legs: [Leg], calendar: Calendar) -> Bool {
  require not legs.is_empty()
  claim tells_if_watched(result, state, release, legs, calendar)

  window = Window.below(release, legs, legs.size)
  period = calendar.period_of(release.days).between(window.start, window.end)
  not is_idle(state, legs[legs.size - 1], period, calendar)
}

// Tributaries are left out, since their gauges can't see the release.
fn is_idle(state: State, leg: Leg, period: Period, calendar: Calendar) -> Bool {
  claim result == has_idle_outlets(leg, state, period, calendar)

  for (name, site) in leg.sites {
    if site.kind is :tributary(_, _) { continue }
    if not records.is_idle(state, name, site.service, period, calendar) { return false }
  }

  true
}

// Gives each reach below those that were watched its lines. What `passed` those goes on through it.
fn list_unwatched(
  state: State,
  release: Release,
  river: [Leg],
  watched: Size,
  passed: Credit,
  calendar: Calendar,
) -> List<ReachAccount> {
  require watched <= river.size
  claim if succeeds { are_listed(result, state, release, river, watched, calendar) }
  claim if succeeds {
    every reach in result { passes_on(reach, passed) }
  }

  span = Span(release, river, calendar, lead_hours(river))
  passage = Passage { offtakes: [], passed, lost: 0, unverified: 0, travelling: 0 }
  var reaches = List<ReachAccount>()
  for i in watched..river.size {
    invariant reaches.size == i - watched
    invariant every j, it in reaches { is_listed(it, watched + j, state, release, river, span) }
    invariant every it in reaches { passes_on(it, passed) }

    survey = Survey(state, river[i], span, Window.below(release, river, i + 1))
    reaches.push(ReachAccount { name: river[i].name, passage, sites: survey.lines })
  }

  reaches
}

pub fn Report.totals(self) -> Totals {
  claim result.released == @dam.release.volume
  claim result.delivered == @reaches.sum(reach => delivered_to(reach.sites))
  claim result.pumped == @reaches.sum(reach => pumped_by(reach.sites))
  claim result.lost == @reaches.sum(reach => reach.passage.lost)
  claim result.unverified == @reaches.sum(reach => reach.passage.unverified)
  claim result.estimated == @reaches.sum(reach => delivered_by_estimate(reach.sites))

  // **Totals.** They add up to what was released, and none is negative.
  claim if is_balanced(self) {
    result.accounted_for() == result.released and result.has_nothing_negative()
  }

  var totals = Totals { released: @dam.release.volume, passed: @dam.release.volume }
  for i, reach in @reaches {
    invariant totals.released == @dam.release.volume
    invariant totals.passed == (@reaches.get(i - 1)?.passage.passed.volume else totals.released)
    invariant totals.delivered == @reaches[..i].sum(it => delivered_to(it.sites))
    invariant if is_balanced(self) {
      totals.has_nothing_negative()
        and totals.accounted_for() - totals.passed
          == @reaches[..i].sum(it => routing.ended_in(it.passage))
    }

    totals.add(reach)
  }

  totals
}

fn Totals.add(edit self, reach: ReachAccount) {
  @delivered += reach.sites.sum(it => if it.kind is :wetland(_, _) { it.release.volume } else { 0 })
  @estimated += reach.sites.sum(it => if it.kind is :wetland(_, _) {
    it.release.estimated
  } else {
    0
  })

  @pumped += reach.sites.sum(it => if it.kind is :pump(_) { it.release.volume } else { 0 })
  @passed = reach.passage.passed.volume
  @lost += reach.passage.lost
  @unverified += reach.passage.unverified
  @travelling += reach.passage.travelling
}

// Returns the report as it would be if the river ended with these reaches.
fn follow(state: State, release: Release, legs: [Leg], calendar: Calendar, lead: Size) -> Report {
  claim if succeeds {
    is_worked_out(result, state, release, calendar)
      and result.workings.legs == legs
      and result.workings.span.lead == lead
  }

  span = Span(release, legs, calendar, lead)
  dam_window = Window.below(release, legs, 0)
  dam_hours = records.hours_at(state, release.dam, Service.always(), span.period, calendar)
  ordered = hourly_orders(state.releases, release, span)
  dam = summarize(release.dam, :dam, dam_hours, span, dam_window)

  var stretches = List<Stretch>(), sites = List<List<SiteAccount>>()
  spec var surveys: List<Survey> = []
  for i, leg in legs {
    invariant stretches.size == i and sites.size == i and surveys.size == i
    invariant every j, it in surveys {
      it.window.is_below(release, legs, j + 1)
        and it.stretch == stretches[j]
        and it.lines == sites[j]
        and is_survey(it, state, legs[j], span)
    }

    survey = Survey(state, leg, span, Window.below(release, legs, i + 1))
    spec surveys += [survey]
    stretches.push(survey.stretch)
    sites.push(survey.lines)
  }

  account = routing.follow_release(dam_hours, ordered, stretches)
  worked_out = Report {
    dam: SiteAccount { ..dam, release: account.released },
    reaches: List.filled_by(
      legs.size,
      i => credit_sites(legs[i].name, account.passages[i], sites[i]),
    ),
    workings: proof_only(
      Workings { span, legs, dam_window, dam_hours, ordered, surveys, trace: account.trace }
    ),
  }

  proof passages_are_conserved(worked_out, account.passages)
  worked_out
}

fn hourly_orders(releases: Releases, release: Release, span: Span) -> List<Order> {
  claim result.size == span.period.hours and are_orders(result, releases, release, span)

  totals = releases.daily_totals(release.dam, release.days)
  List.filled_by(span.period.hours, hour => {
    day = (hour - span.lead).floor_div(24)
    if totals.get(day) is some(total) { Order { own: release.flow, total } } else { Order {} }
  })
}

// What was read on a reach. Its offtakes come in the same order in the stretch and in the lines.
data Survey {
  window: Window,
  stretch: Stretch,
  lines: List<SiteAccount>,  // Each site has one, with no credit yet.
  hours: ProofOnly<List<List<Hour>>>,
}

fn Survey.new(state: State, leg: Leg, span: Span, window: Window) -> Survey {
  claim if succeeds {
    result.window == window and is_survey(result, state, leg, span)
  }

  if leg.sites.count(((_, site)) => site.kind is :gauge(_)) > 1 { panic("one gauge ends a reach") }
  foot = List.filled(span.period.hours, Hour { flow: 0 })
  var stretch = Stretch { travel: leg.reach.travel, tributaries: [], offtakes: [], foot }
  var sites = List<SiteAccount>()
  spec var measured: List<List<Hour>> = []
  for i, (name, site) in leg.sites {
    invariant sites.size == i and measured.size == i and stretch.travel == leg.reach.travel

    // Each line so far has its own site's readings.
    invariant every j, line in sites {
      is_line(line, measured[j], state, leg.sites[j], span, window)
    }

    invariant sites.map(line => line.kind) == leg.sites[..i].map(it => it.1.kind)
    invariant is_stretch_of(stretch, sites, measured) and stretch.foot.size == span.period.hours

    hours = measure(state, name, site, span)
    var account = summarize(name, site.kind, hours, span, window)
    spec before = stretch
    spec own = hours
    match site.kind {
      :dam => panic("a dam isn't on a reach")
      :gauge(_) => stretch.foot = hours
      :tributary(_, travel) => stretch.tributaries.push(Tributary { travel, hours })
      :pump(_) => stretch.offtakes.push(hours)
      :wetland(_, _) => {
        stretch.offtakes.push(hours)
        account.spells = longest_spells(state, name, span, window)
      }
    }

    prove is_line(account, own, state, leg.sites[i], span, window)
    proof one_more_site(before, stretch, sites, measured, account, own)
    spec measured += [own]
    sites.push(account)
  }

  Survey { window, stretch, lines: sites, hours: proof_only(measured) }
}

// Days of service only excuse a site's silence. A reading that was left out could hide tributary
// water, which would then pass for the release.
fn measure(state: State, name: Name, site: Site, span: Span) -> List<Hour> {
  claim if succeeds {
    is_measured(result, state, name, site, span) and result.size == span.period.hours
  }

  records.hours_at(state, name, site.service, span.period, span.calendar)
}

// Returns a site's hours whose water can be at its reach's foot in the window, or within its
// margin. Leaves out those that haven't come yet.
fn Span.hours_in(self, window: Window, kind: Kind, hours: [Hour]) -> List<Hour> {
  var start = @lead + window.start - window.margin, end = @lead + window.end + window.margin
  if kind is :tributary(_, travel) {
    start -= travel.longest()
    end -= travel.delay
  }

  copy hours[min(start, hours.size)..min(end, hours.size)]
}

// The window is at the foot of the site's reach.
fn summarize(name: Name, kind: Kind, hours: [Hour], span: Span, window: Window) -> SiteAccount {
  claim is_summary(result, hours, span, window)

  passing = span.hours_in(Window { ..window, margin: 0 }, kind, hours)
  counted = span.hours_in(window, kind, hours)
  SiteAccount {
    name,
    kind,
    all_water: passing.sum(hour => hour.flow),
    marked_hours: counted.count(hour => hour.quality.is_marked),
    gap_hours: counted.count(hour => hour.quality.has_gap),
    filled_hours: counted.count(hour => hour.quality.is_estimated),
  }
}

// Looks at every day that the window touches.
fn longest_spells(state: State, wetland: Name, span: Span, window: Window) -> Spells {
  claim if succeeds { are_spells(result, state, wetland, span, window) }

  (first_day, end_day) = (window.start / 24, window.end.ceil_div(24))
  period = span.period.between(span.lead + 24 * first_day, span.lead + 24 * end_day)
  var spells = records.days_at(state, wetland, period, span.calendar).spells()
  spells.measured.first += first_day
  spells
}

fn credit_sites(name: Name, passage: Passage, take sites: List<SiteAccount>) -> ReachAccount {
  claim result.name == name and result.passage == passage
  claim are_credited(result.sites, old sites, passage)

  var offtake = 0
  for i, edit site in sites {
    invariant offtake == offtakes_in((old sites)[..i]) and sites.size == (old sites).size

    match site.kind {
      :dam | :tributary(_, _) => {}
      :gauge(_) => site.release = passage.passed
      :pump(_) | :wetland(_, _) => {
        site.release = passage.offtakes[offtake]
        offtake += 1
      }
    }
  }

  ReachAccount { name, passage, sites }
}
