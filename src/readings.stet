// What the sites have measured. Heights are kept as they were sent, and converted whenever they're
// read, so a curve that's entered late still applies to all of its period.
import server/store
import ./hourly { Averager, Hour, Period, Sample, are_means }
import ./rejection { Rejection }
import ./repairs { Timeline }
import ./station { Station }
import ./units { Flow, Height, Name }

const max_clock_lead = 10m  // A clock in the field may run this far ahead of the server's.

pub fn check_not_future(measured: Moment, now: Moment) {
  if measured > now + max_clock_lead { fail Rejection.future }
}

// A pump's meter sends flows, and every other site sends heights.
pub type Reading = height(Height) | flow(Flow)

pub type Readings { rows: store.Table<(Name, Moment), Reading, store.OnDisk> = store.Table() }

pub Readings is store.Tables

pub fn Readings.new() -> Readings { Readings {} }

pub spec fn Readings.row(self, site: Name, measured: Moment) -> Reading? {
  @rows.row((site, measured))
}

// A reading that's sent again changes nothing, so a gauge can repeat it until it's acknowledged.
pub fn Readings.record(edit self, site: Name, measured: Moment, reading: Reading) {
  if @rows.get((site, measured)) is some(earlier) {
    if earlier != reading { fail Rejection.conflict }
  } else {
    @rows.insert((site, measured), reading)
  }
}

pub fn Readings.has_any_from(self, site: Name) -> Bool {
  @rows.all().under(site).limit(1).count() > 0
}

// None of the site's readings stands in any part of the period, or will when its time comes.
pub spec fn Readings.are_absent(self, site: Name, period: Period) -> Bool {
  every at: Moment {
    if period.start - 3h < at < period.end() { @rows.row((site, at)) is none }
  }
}

pub fn Readings.is_silent(self, site: Name, period: Period) -> Bool {
  claim result == @are_absent(site, period)

  start = period.start - hourly.max_reading_age
  for row in @rows.all().from((site, start)).before((site, period.end())) {
    if row.key().1 > start { return false }
  }

  true
}

// Visits a site's readings in order of time, from `start` until just before `end`.
pub fn Readings.scan<E>(
  self,
  site: Name,
  start: Moment,
  end: Moment,
  visit: fn(Moment, Reading) fails E,
) {
  for row in @rows.all().from((site, start)).before((site, end)) { visit(row.key().1, row.value()) }
}

spec data Samples { list: List<Sample> }

spec fn can_stand_in(period: Period, measured: Moment) -> Bool {
  period.start - 3h <= measured < period.end()
}

// Each sample is one of the site's readings, converted as of the time when it was measured.
spec fn Readings.are_converted(self, samples: [Sample], station: Station) -> Bool {
  every sample in samples {
    @rows.row((station.site, sample.measured)) is some(reading)
      and sample == station.sample(sample.measured, reading)
  }
}

// The hours are the means of the site's estimates and readings, in order and with none left out.
pub spec fn Readings.show(
  self,
  hours: [Hour],
  station: Station,
  estimates: Timeline,
  period: Period,
  must_report: [Bool],
) -> Bool {
  opaque

  any samples: Samples {
    are_means(hours, samples.list, estimates, period, must_report)
      and hourly.are_in_order(samples.list)
      and @are_converted(samples.list, station)
      and every at: Moment {
        if can_stand_in(period, at) and @rows.row((station.site, at)) is not none {
          any sample in samples.list { sample.measured == at }
        }
      }
  }
}

pub fn Readings.average(
  self,
  station: Station,
  estimates: Timeline,
  period: Period,
  must_report: [Bool],
) -> List<Hour> {
  require must_report.size == period.hours
  claim @show(result, station, estimates, period, must_report) and result.size == period.hours

  start = period.start - hourly.max_reading_age
  var averager = Averager(period, estimates)
  for row in @rows.all().from((station.site, start)).before((station.site, period.end())) {
    invariant averager.period == period and averager.estimates == estimates
    invariant @are_converted(averager.samples, station)
    invariant every at: Moment {
      if can_stand_in(period, at) and @rows.row((station.site, at)) is not none {
        _rest.rows_left().has((station.site, at))
          or any sample in averager.samples { sample.measured == at }
      }
    }

    averager.add(station.sample(row.key().1, row.value()))
  }

  hours = averager.finish(must_report)
  spec samples = Samples { list: averager.samples }
  prove are_means(hours, samples.list, estimates, period, must_report)
  hours
}

// Returns whether every reading in `before`, from earlier in the same change, is still as it was.
pub fn Readings.keeps_all_of(self, before: Readings) -> Bool {
  @rows.all_old_rows(before.rows, _ => false)
}
