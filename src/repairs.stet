// The withdrawals and estimates with which managers mend a site's record. They're kept apart from
// the readings, and applied whenever those are read, so taking one back leaves no trace.
import server/store
import ./dated
import ./rejection { Rejection }
import ./units { Flow, Name }

const max_repairs_per_site = 5_000  // There's room for this many of each kind.

pub type Reason = Text where it.char_count() <= 200 and not it.has_controls()

// It applies from the time that it's filed under, until just before `until`.
pub data Repair {
  until: Moment,
  flow: Flow?,  // An estimate supplies one, and a withdrawal doesn't.
  manager: Text,
  reason: Reason,
}

// Every site's repairs of one kind.
pub type Repairs { rows: store.Table<(Name, Moment), Repair> = store.Table() }

pub Repairs is store.Tables

pub fn Repairs.new() -> Repairs { Repairs {} }

// Replaces any that begins at the same time.
pub fn Repairs.enter(edit self, site: Name, from: Moment, repair: Repair) {
  claim if succeeds { @has_gained(old self, site, from, repair) }

  // It's refused as an overlap only if there is one.
  claim if fails Rejection.overlap { not (old self).has_room_for(site, from, repair) }

  for row in @rows.all().under(site) {
    other = row.key().1
    if other != from and other < repair.until and from < row.value().until {
      fail Rejection.overlap
    }
  }

  is_new = not @rows.has((site, from))
  if is_new and @rows.count_under(site) >= max_repairs_per_site { fail Rejection.full }
  @rows.put((site, from), repair)
}

pub spec fn Repairs.has_gained(
  self,
  before: Repairs,
  site: Name,
  from: Moment,
  repair: Repair,
) -> Bool {
  before.has_room_for(site, from, repair)
    and @rows.row((site, from)) == repair
    and @rows.differs_only_at(before.rows, (site, from))
}

pub spec fn Repairs.has_lost(self, before: Repairs, site: Name, from: Moment) -> Bool {
  @rows.row((site, from)) is none and @rows.differs_only_at(before.rows, (site, from))
}

pub spec fn Repairs.has_room_for(self, site: Name, from: Moment, repair: Repair) -> Bool {
  every other: Moment {
    if other != from and @rows.row((site, other)) is some(it) {
      it.until <= from or repair.until <= other
    }
  }
}

// None of the site's repairs covers any time from `start` until just before `end`.
pub spec fn Repairs.are_absent(self, site: Name, start: Moment, end: Moment) -> Bool {
  every from: Moment {
    if @rows.row((site, from)) is some(it) { it.until <= start or end <= from }
  }
}

pub fn Repairs.has_none_in(self, site: Name, start: Moment, end: Moment) -> Bool {
  claim result == @are_absent(site, start, end)

  for row in @rows.all().under(site) {
    if row.key().1 < end and start < row.value().until { return false }
  }

  true
}

pub fn Repairs.remove(edit self, site: Name, from: Moment) {
  claim if succeeds { @has_lost(old self, site, from) }

  if not @rows.has((site, from)) { fail Rejection.no_entry }
  @rows.remove((site, from))
}

pub fn Repairs.remove_site(edit self, site: Name) {
  for key in @rows.all().under(site).keys() { @rows.remove(key) }
}

pub spec fn Repairs.are_listed(self, timeline: Timeline, site: Name) -> Bool {
  opaque

  dated.lists(timeline.repairs, @rows.contents(), site)
}

pub fn Repairs.at(self, site: Name) -> Timeline {
  claim @are_listed(result, site)

  Timeline { repairs: @rows.all().under(site).to_list().map((((_, from), it)) => (from, it)) }
}

// ## Finding the repair that applies

// One site's repairs of one kind, in order of time.
pub type Timeline { pub readonly repairs: List<(Moment, Repair)> }
  where every i, (from, repair) in repairs {
    from < repair.until and (i == 0 or repairs[i - 1].1.until <= from)
  }

pub fn Timeline.empty() -> Timeline { Timeline { repairs: [] } }

// Returns how many of them have ended by a second of Unix time.
fn Timeline.count_ended(self, second: Int) -> Size {
  @repairs.partition_point(((_, repair)) => repair.until.seconds() <= second)
}

pub fn Timeline.covers(self, at: Moment) -> Bool {
  claim result
    == any (from, repair) in @repairs { from.seconds() <= at.seconds() < repair.until.seconds() }

  @repairs.get(@count_ended(at.seconds())) is some((from, _)) and from.seconds() <= at.seconds()
}

// Returns the flow that's estimated for a second, if any, and a later one until which that holds.
pub fn Timeline.flow_from(self, second: Int) -> (Flow?, Int) {
  claim every at in second..result.1 { @flow_in(at) == result.0 }
  claim result.1 > second or second == Int.max_value()

  (from, repair) = @repairs.get(@count_ended(second)) else return (none, Int.max_value())
  if second < from.seconds() {
    (none, from.seconds())
  } else {
    (repair.flow, repair.until.seconds())
  }
}

// The flow of the estimate whose period has that second.
pub spec fn Timeline.flow_in(self, second: Int) -> Flow? {
  (_, repair) =
    try @repairs.first_where(((from, it)) => from.seconds() <= second < it.until.seconds())
  repair.flow
}
