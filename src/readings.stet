// What the sites have measured. Heights are kept as they were sent, and converted whenever they're
// read, so a curve that's entered late still applies to all of its period.
import server/store
import ./curve { Rated }
import ./ratings { History }
import ./rejection { Rejection }
import ./units { Flow, Height, Name }

const max_clock_lead = 10m  // A clock in the field may run this far ahead of the server's.

pub fn check_not_future(measured: Moment, now: Moment) {
  if measured > now + max_clock_lead { fail Rejection.future }
}

// A pump's meter sends flows, and every other site sends heights.
pub type Reading = height(Height) | flow(Flow)

// Returns none for a height that was measured before its site's first curve.
pub fn Reading.convert(self, measured: Moment, history: History) -> Rated? {
  match self {
    :height(height) => history.rate(measured, height)
    :flow(flow) => Rated { flow, mark: :within }
  }
}

pub type Readings { rows: store.Table<(Name, Moment), Reading, store.OnDisk> = store.Table() }

pub Readings is store.Tables

pub fn Readings.new() -> Readings { Readings {} }

// A reading that's sent again changes nothing, so a gauge can repeat it until it's acknowledged.
pub fn Readings.record(edit self, site: Name, measured: Moment, reading: Reading) {
  if @rows.get((site, measured)) is some(earlier) {
    if earlier != reading { fail Rejection.conflict }
  } else {
    @rows.insert((site, measured), reading)
  }
}

pub fn Readings.has_any_from(self, site: Name) -> Bool {
  @rows.all().under(site).limit(1).count() > 0
}

// Visits a site's readings in order of time, from `start` until just before `end`.
pub fn Readings.scan<E>(
  self,
  site: Name,
  start: Moment,
  end: Moment,
  visit: fn(Moment, Reading) fails E,
) {
  for row in @rows.all().from((site, start)).before((site, end)) { visit(row.key().1, row.value()) }
}

// Returns whether every reading in `before`, from earlier in the same change, is still as it was.
pub fn Readings.keeps_all_of(self, before: Readings) -> Bool {
  @rows.all_old_rows(before.rows, _ => false)
}
