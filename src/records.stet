// Turns what's saved about a site into its hourly flows, and a wetland's into days.
import ./calendar { Calendar }
import ./gaugings
import ./hourly { Hour, Period }
import ./rejection { Rejection }
import ./repairs { Timeline }
import ./service { Service }
import ./state { State }
import ./station { Station }
import ./units { Name }
import ./watering { Watering }

pub fn station_at(state: State, site: Name) -> Station {
  claim if succeeds { has_station(state, result, site) }

  kind = state.layout.site(site).kind
  Station { site, kind, history: state.history(site), withdrawals: state.withdrawals.at(site) }
}

// Outside its service, a site's silence counts as dry, and not as a gap.
pub fn hours_at(
  state: State,
  site: Name,
  service: Service,
  period: Period,
  calendar: Calendar,
) -> List<Hour> {
  claim if succeeds {
    shows(state, result, site, service, period, calendar) and result.size == period.hours
  }

  must_report = service.schedule(period, calendar)
  state.readings.average(station_at(state, site), state.estimates.at(site), period, must_report)
}

pub fn is_idle(
  state: State,
  site: Name,
  service: Service,
  period: Period,
  calendar: Calendar,
) -> Bool {
  claim result == shows_idle(state, site, service, period, calendar)

  not service.schedule(period, calendar).has(true)
    and state.readings.is_silent(site, period)
    and state.estimates.has_none_in(site, period.start, period.end())
}

// The period has to be whole days. A wetland's own service has no bearing on them.
pub fn days_at(state: State, wetland: Name, period: Period, calendar: Calendar) -> Watering {
  claim if succeeds {
    shows_days(state, result, wetland, period, calendar)
      and 24 * result.measured.size == period.hours
  }

  :wetland(_, need) = state.layout.site(wetland).kind else fail Rejection.wrong_kind
  (station, estimates) = (station_at(state, wetland), state.estimates.at(wetland))
  must_report = Service.always().schedule(period, calendar)
  aided = state.readings.average(station, estimates, period, must_report)
  with_estimates = watering.judge_days(aided, need)
  if estimates.repairs.is_empty() { return Watering { measured: with_estimates, with_estimates } }

  unaided = state.readings.average(station, Timeline.empty(), period, must_report)
  Watering { measured: watering.judge_days(unaided, need), with_estimates }
}

// ## What the claims mean

// The station has the site's withdrawals, and the curves that its entries and gaugings make.
spec fn has_station(state: State, station: Station, site: Name) -> Bool {
  opaque

  station.site == site
    and state.layout.row(site)?.kind == station.kind
    and gaugings.are_made_from(
      station.history.ratings,
      state.curves_at(site),
      state.gaugings_at(site),
    )
    and state.withdrawals.are_listed(station.withdrawals, site)
}

// The hours are the means of a site's readings and these estimates.
spec fn shows_with(
  state: State,
  hours: [Hour],
  site: Name,
  estimates: Timeline,
  service: Service,
  period: Period,
  calendar: Calendar,
) -> Bool {
  any station: Station {
    has_station(state, station, site) and any must_report: List<Bool> {
      service.is_schedule(must_report, period, calendar)
        and state.readings.show(hours, station, estimates, period, must_report)
    }
  }
}

// The hours are the means of a site's readings and its own estimates.
pub spec fn shows(
  state: State,
  hours: [Hour],
  site: Name,
  service: Service,
  period: Period,
  calendar: Calendar,
) -> Bool {
  opaque

  any estimates: Timeline {
    state.estimates.are_listed(estimates, site)
      and shows_with(state, hours, site, estimates, service, period, calendar)
  }
}

// The hours are the means of a site's readings alone.
spec fn shows_unaided(
  state: State,
  hours: [Hour],
  site: Name,
  period: Period,
  calendar: Calendar,
) -> Bool {
  opaque

  any estimates: Timeline {
    estimates.repairs.is_empty()
      and shows_with(state, hours, site, estimates, Service.always(), period, calendar)
  }
}

// The site is out of service, silent and without an estimate in every hour, past or to come.
pub spec fn shows_idle(
  state: State,
  site: Name,
  service: Service,
  period: Period,
  calendar: Calendar,
) -> Bool {
  opaque

  (every hour in 0..period.hours { not service.requires(period.second_of(hour), calendar) })
    and state.readings.are_absent(site, period)
    and state.estimates.are_absent(site, period.start, period.end())
}

// The days are judged against the wetland's own need, and the measured ones with no estimate.
pub spec fn shows_days(
  state: State,
  days: Watering,
  wetland: Name,
  period: Period,
  calendar: Calendar,
) -> Bool {
  opaque

  state.layout.row(wetland)?.kind is some(:wetland(_, need))
    and (any hours: List<Hour> {
      shows_unaided(state, hours, wetland, period, calendar)
        and watering.are_judged(days.measured, hours, need)
    })
    and any hours: List<Hour> {
      shows(state, hours, wetland, Service.always(), period, calendar)
        and watering.are_judged(days.with_estimates, hours, need)
    }
}
