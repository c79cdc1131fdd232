// Turns what's saved about a site into its hourly flows, and a wetland's into days.
import ./gaugings
import ./hourly { Hour, Period }
import ./rejection { Rejection }
import ./repairs { Timeline }
import ./state { State }
import ./station { Station }
import ./units { Name }
import ./watering { Watering }

// The station has the site's withdrawals, and the curves that its entries and gaugings make.
spec fn has_station(state: State, station: Station, site: Name) -> Bool {
  opaque

  station.site == site
    and state.layout.row(site)?.kind == station.kind
    and gaugings.are_made_from(
      station.history.ratings,
      state.curves_at(site),
      state.gaugings_at(site),
    )
    and state.withdrawals.are_listed(station.withdrawals, site)
}

// The hours are the means of a site's readings and estimates.
pub spec fn shows(
  state: State,
  hours: [Hour],
  site: Name,
  period: Period,
  service: [Period],
) -> Bool {
  opaque

  any station: Station {
    has_station(state, station, site) and any estimates: Timeline {
      state.estimates.are_listed(estimates, site)
        and state.readings.show(hours, station, estimates, period, service)
    }
  }
}

// The hours are the means of a site's readings alone.
spec fn shows_unaided(state: State, hours: [Hour], site: Name, period: Period) -> Bool {
  opaque

  any station: Station {
    has_station(state, station, site) and any estimates: Timeline {
      estimates.repairs.is_empty() and state.readings.show(hours, station, estimates, period, [])
    }
  }
}

// If periods of service are given, silence at any other time counts as dry, and not as a gap.
pub fn hours_at(state: State, site: Name, period: Period, service: [Period] = []) -> List<Hour> {
  claim if succeeds {
    shows(state, result, site, period, service) and result.size == period.hours
  }

  state.readings.average(station_at(state, site), state.estimates.at(site), period, service)
}

pub fn station_at(state: State, site: Name) -> Station {
  claim if succeeds { has_station(state, result, site) }

  kind = state.layout.site(site).kind
  Station { site, kind, history: state.history(site), withdrawals: state.withdrawals.at(site) }
}

// The site is out of service, silent and without an estimate in every hour, past or to come.
pub spec fn shows_idle(state: State, site: Name, period: Period, service: [Period]) -> Bool {
  opaque

  (every hour in 0..period.hours { not hourly.is_in_service(service, period, hour) })
    and state.readings.are_absent(site, period)
    and state.estimates.are_absent(site, period.start, period.end())
}

pub fn is_idle(state: State, site: Name, period: Period, service: [Period]) -> Bool {
  claim result == shows_idle(state, site, period, service)

  not hourly.hours_in_service(service, period).has(true)
    and state.readings.is_silent(site, period)
    and state.estimates.has_none_in(site, period.start, period.end())
}

// The days are judged against the wetland's own need, and the measured ones with no estimate.
pub spec fn shows_days(state: State, days: Watering, wetland: Name, period: Period) -> Bool {
  opaque

  state.layout.row(wetland)?.kind is some(:wetland(_, need))
    and (any hours: List<Hour> {
      shows_unaided(state, hours, wetland, period)
        and watering.are_judged(days.measured, hours, need)
    })
    and any hours: List<Hour> {
      shows(state, hours, wetland, period, [])
        and watering.are_judged(days.with_estimates, hours, need)
    }
}

// The period has to be whole days.
pub fn days_at(state: State, wetland: Name, period: Period) -> Watering {
  claim if succeeds {
    shows_days(state, result, wetland, period) and 24 * result.measured.size == period.hours
  }

  :wetland(_, need) = state.layout.site(wetland).kind else fail Rejection.wrong_kind
  (station, estimates) = (station_at(state, wetland), state.estimates.at(wetland))
  with_estimates = watering.judge_days(state.readings.average(station, estimates, period, []), need)
  if estimates.repairs.is_empty() { return Watering { measured: with_estimates, with_estimates } }

  hours = state.readings.average(station, Timeline.empty(), period, [])
  Watering { measured: watering.judge_days(hours, need), with_estimates }
}
