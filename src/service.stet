// The days on which a site has to report.
//
// Without them, adding a site would leave every earlier release unverified, for want of its
// readings, and so would retiring one for every later release.
import time
import ./calendar { Calendar, Days }
import ./hourly { Period }
import ./rejection { Rejection }

const max_periods = 1_000

// They're in order of date, and share no day. A site that has none always has to report.
pub data Service { periods: List<Days> = [] }
  where every i in 1..periods.size { periods[i - 1].last < periods[i].first }

pub fn Service.always() -> Service {
  claim result.periods.is_empty()

  Service { periods: [] }
}

pub fn Service.add(edit self, days: Days) {
  // **Periods of service.** The new one replaces those that share a day with it, and no others.
  claim if succeeds {
    every it: Days {
      is_apart = it.last < days.first or days.last < it.first
      @periods.has(it) == (it == days or (is_apart and (old @periods).has(it)))
    }
  }

  before = @periods.filter(it => it.last < days.first)
  after = @periods.filter(it => days.last < it.first)
  if before.size + after.size >= max_periods { fail Rejection.full }
  @periods = before + [days] + after
}

pub fn Service.remove(edit self, first: time.Date) {
  // **Taking back.** The period that begins on that day goes, and no other.
  claim succeeds == any it in old @periods { it.first == first }
  claim every it: Days {
    @periods.has(it) == (it.first != first and (old @periods).has(it))
  }

  if not @periods.any(it => it.first == first) { fail Rejection.no_entry }
  @periods = @periods.filter(it => it.first != first)
}

// The site has to report in that second of Unix time.
pub spec fn Service.requires(self, second: Int, calendar: Calendar) -> Bool {
  @periods.is_empty() or any days in @periods { calendar.period_of(days).has_second(second) }
}

pub spec fn Service.is_schedule(
  self,
  must_report: [Bool],
  period: Period,
  calendar: Calendar,
) -> Bool {
  must_report.size == period.hours
    and every hour, it in must_report { it == @requires(period.second_of(hour), calendar) }
}

// Returns whether the site must report, for each hour of the period.
pub fn Service.schedule(self, period: Period, calendar: Calendar) -> List<Bool> {
  claim @is_schedule(result, period, calendar)

  var must_report = List.filled(period.hours, @periods.is_empty())
  for days in @periods {
    own = calendar.period_of(days)
    first = (own.start.seconds() - period.start.seconds()).ceil_div(hourly.hour_seconds)
    for hour in max(first, 0)..min(first + own.hours, period.hours) { must_report[hour] = true }
  }

  must_report
}
