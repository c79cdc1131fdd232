// Gathers the flows that bear on a release, and works out what each site saw of it.
import ./calendar { Calendar }
import ./hourly { Hour, Period }
import ./layout { Kind, Leg, Site }
import ./releases { Release }
import ./routing { Credit, Passage, Stretch, Tributary, Volume }
import ./state { State }
import ./units { Flow, Name, Travel }
import ./watering { Spell }

const no_flow = Hour { flow: 0, quality: :good }

// What a site measured in the hours when the release could be passing it.
pub data SiteAccount {
  name: Name,
  kind: Kind,
  all_water: Volume,
  marked_hours: Size,
  gap_hours: Size,
  release: Credit = Credit {},
  spell: Spell = Spell {},  // A wetland's longest, in days from the release's first.
}

pub data ReachAccount { name: Name, passage: Passage, sites: List<SiteAccount> }
pub data Report { dam: SiteAccount, reaches: List<ReachAccount> }

// The hours in which the release can be passing a place, counted from when it begins.
data Window { start: Size, end: Size }

fn Window.after(self, travel: Travel) -> Window {
  Window { start: @start + travel.delay, end: @end + travel.longest() }
}

// The period that's followed. It begins `lead` hours before the release, and ends once that has
// all passed, or with the last whole hour before now.
data Span { period: Period, lead: Size, calendar: Calendar }

// A release is mixed with water that set out before it did. This is how long before.
fn lead_hours(legs: [Leg]) -> Size {
  tributary_hours = legs.flat_map(leg => leg.sites.map(((_, site)) => match site.kind {
    :tributary(_, travel) => travel.longest()
    :dam | :gauge(_) | :pump(_) | :wetland(_, _) => 0
  }))

  legs.sum(leg => leg.reach.travel.spread - 1) + (tributary_hours.max() else 0)
}

pub fn report(state: State, release: Release, calendar: Calendar) -> Report {
  legs = state.layout.course(release.dam)
  follow(state, release, legs, calendar, lead_hours(legs))
}

fn follow(state: State, release: Release, legs: [Leg], calendar: Calendar, lead: Size) -> Report {
  var window = Window { start: 0, end: release.days.count() * 24 }
  start = calendar.start_of(release.days.first) - 1h * lead
  hours_to_pass = lead + window.end + legs.sum(leg => leg.reach.travel.longest())
  hours = ((calendar.now - start).seconds() / 3_600).clamp(0, hours_to_pass)
  span = Span { period: Period { start, hours, now: calendar.now }, lead, calendar }

  dam_hours = state.hours_at(release.dam, span.period)
  ordered: List<Flow> =
    List.filled_by(hours, hour => if 0 <= hour - lead < window.end { release.flow } else { 0 })
  dam = summarize(release.dam, :dam, span.hours_in(window, dam_hours))

  var stretches = List<Stretch>(), sites = List<List<SiteAccount>>()
  for leg in legs {
    window = window.after(leg.reach.travel)
    (stretch, on_reach) = survey(state, leg, span, window)
    stretches.push(stretch)
    sites.push(on_reach)
  }

  account = routing.follow_release(dam_hours, ordered, stretches)
  Report {
    dam: SiteAccount { ..dam, release: account.released },
    reaches: List.filled_by(
      legs.size,
      i => credit_sites(legs[i].name, account.passages[i], sites[i]),
    ),
  }
}

// Reads a reach's sites. Its offtakes come in the same order in both results.
fn survey(state: State, leg: Leg, span: Span, window: Window) -> (Stretch, List<SiteAccount>) {
  foot = List.filled(span.period.hours, no_flow)
  var stretch = Stretch { travel: leg.reach.travel, tributaries: [], offtakes: [], foot }
  var sites = List<SiteAccount>()
  for (name, site) in leg.sites {
    hours = measure(state, name, site, span)
    var account = summarize(name, site.kind, span.hours_in(window, hours))
    match site.kind {
      :dam => panic("a dam isn't on a reach")
      :gauge(_) => stretch.foot = hours
      :tributary(_, travel) => stretch.tributaries.push(Tributary { travel, hours })
      :pump(_) => stretch.offtakes.push(hours)
      :wetland(_, _) => {
        stretch.offtakes.push(hours)
        account.spell = longest_spell(state, name, span, window)
      }
    }

    sites.push(account)
  }

  (stretch, sites)
}

// Outside its days of service, a pump or a wetland is left out. A tributary is only excused from
// reporting, since any of its water that was left out would pass for the release.
fn measure(state: State, name: Name, site: Site, span: Span) -> List<Hour> {
  service = site.service.map(days => span.calendar.period_of(days))
  var hours = state.hours_at(name, span.period, service)
  if site.kind is not :tributary(_, _) and service is some(in_service) {
    for i in 0..hours.size {
      if not in_service.has_hour(span.period, i) { hours[i] = no_flow }
    }
  }

  hours
}

// Leaves out the part of the window that hasn't come yet.
fn Span.hours_in(self, window: Window, hours: [Hour]) -> List<Hour> {
  copy hours[min(@lead + window.start, hours.size)..min(@lead + window.end, hours.size)]
}

fn summarize(name: Name, kind: Kind, hours: [Hour]) -> SiteAccount {
  SiteAccount {
    name,
    kind,
    all_water: hours.sum(hour => hour.flow),
    marked_hours: hours.count(hour => hour.quality is :marked),
    gap_hours: hours.count(hour => hour.quality is :missing),
  }
}

// Looks at every day that the window touches.
fn longest_spell(state: State, wetland: Name, span: Span, window: Window) -> Spell {
  first_day = window.start / 24
  start = span.period.start + 1h * span.lead + 24h * first_day
  period = Period { ..span.period, start, hours: (window.end.ceil_div(24) - first_day) * 24 }
  spell = watering.longest_spell(state.days_at(wetland, period))
  Spell { ..spell, first: first_day + spell.first }
}

fn credit_sites(name: Name, passage: Passage, take sites: List<SiteAccount>) -> ReachAccount {
  var offtake = 0
  for edit site in sites {
    match site.kind {
      :dam | :tributary(_, _) => {}
      :gauge(_) => site.release = passage.passed
      :pump(_) | :wetland(_, _) => {
        site.release = passage.offtakes[offtake]
        offtake += 1
      }
    }
  }

  ReachAccount { name, passage, sites }
}
