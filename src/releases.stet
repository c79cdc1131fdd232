// The releases that managers have ordered.
import server/store
import ./calendar { Calendar, Days }
import ./rejection { Rejection }
import ./units { Flow, Name }

const max_releases = 10_000
const max_release_days = 366

// An order for a steady flow from a dam.
pub data Release { dam: Name, days: Days, flow: Flow }

pub type Releases { rows: store.Table<Name, Release> = store.Table() }

pub Releases is store.Tables

pub fn Releases.new() -> Releases { Releases {} }

pub fn Releases.get(self, name: Name) -> Release { @rows.get(name) else fail Rejection.no_release }

pub fn Releases.all(self) -> List<(Name, Release)> { @rows.all().to_list() }

// Two releases from one dam on one day would both be credited with the same water.
fn overlap(a: Release, b: Release) -> Bool {
  a.dam == b.dam and a.days.first <= b.days.last and b.days.first <= a.days.last
}

// Replaces any release that has the same name.
pub fn Releases.order(edit self, name: Name, release: Release) {
  claim @rows.differs_only_at(old @rows, name)
  claim if succeeds {
    @rows.row(name) == release and (old self).has_room_for(name, release)
  }

  claim if fails { identical(self, old self) }
  claim if (old self).are_all_apart() { @are_all_apart() }

  // An order is refused as an overlap only if there is one.
  claim if fails Rejection.overlap { not (old self).has_room_for(name, release) }

  if release.days.count() > max_release_days { fail Rejection.too_long }
  if not @rows.has(name) and @rows.size() >= max_releases { fail Rejection.full }
  for row in @rows.all() {
    if row.key() != name and overlap(row.value(), release) { fail Rejection.overlap }
  }

  @rows.put(name, release)
}

// Returns whether each release that was ordered since `before` has its dam's days to itself.
pub fn Releases.adds_no_overlap_to(self, before: Releases) -> Bool {
  @rows.all_changes(before.rows, (name, _, ordered) => {
    release = ordered else return true
    @rows.all()
      .to_list()
      .all(((other_name, other)) => other_name == name or are_apart(release, other))
  })
}

// The rules use this, and not `overlap`, so that a slip in one can't pass both.
fn are_apart(a: Release, b: Release) -> Bool {
  a.dam != b.dam or a.days.last < b.days.first or b.days.last < a.days.first
}

spec fn Releases.has_room_for(self, name: Name, release: Release) -> Bool {
  every other: Name {
    if other != name and @rows.row(other) is some(it) { are_apart(release, it) }
  }
}

// What `adds_no_overlap_to` tests.
pub spec fn Releases.had_room_since(self, before: Releases) -> Bool {
  every name: Name {
    if @rows.row(name) is some(it) and before.rows.row(name) != it { @has_room_for(name, it) }
  }
}

pub spec fn Releases.are_all_apart(self) -> Bool {
  every first: Name {
    every second: Name {
      if first != second and @rows.row(first) is some(a) and @rows.row(second) is some(b) {
        are_apart(a, b)
      }
    }
  }
}

// **Releases in a row.** Two from one dam share no second, so their reports can't both count the
// same water as having left it.
pub proof fn share_no_time(a: Release, b: Release, calendar: Calendar) {
  require a.dam == b.dam and are_apart(a, b) and -24h <= calendar.utc_offset <= 24h

  spec a_start = calendar.start_of(a.days.first).seconds()
  spec b_start = calendar.start_of(b.days.first).seconds()
  claim a_start + a.days.count() * 86_400 <= b_start or b_start + b.days.count() * 86_400 <= a_start
}

pub fn Releases.remove(edit self, name: Name) {
  _ = @get(name)
  @rows.remove(name)
}

pub fn Releases.has_any_from(self, dam: Name) -> Bool {
  @all().any(((_, release)) => release.dam == dam)
}
