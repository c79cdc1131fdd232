// What the sites have measured. Heights are kept as they were sent, and converted whenever they're
// read, so a curve that's entered late still applies to all of its period.
import server/store
import ./rejection { Rejection }
import ./units { Flow, Height, Name }

// A pump's meter sends flows, and every other site sends heights.
pub type Reading = height(Height) | flow(Flow)

pub type Readings { rows: store.Table<(Name, Moment), Reading, store.OnDisk> = store.Table() }

pub Readings is store.Tables

pub fn Readings.new() -> Readings { Readings {} }

// A reading that's sent again changes nothing, so a gauge can repeat it until it's acknowledged.
pub fn Readings.record(edit self, site: Name, measured: Moment, reading: Reading) {
  if @rows.get((site, measured)) is some(earlier) {
    if earlier != reading { fail Rejection.conflict }
  } else {
    @rows.insert((site, measured), reading)
  }
}

// Returns whether every reading in `before`, from earlier in the same change, is still as it was.
pub fn Readings.keeps_all_of(self, before: Readings) -> Bool {
  @rows.all_old_rows(before.rows, _ => false)
}
