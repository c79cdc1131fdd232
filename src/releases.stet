// The releases that managers have ordered.
import server/store
import ./calendar { Days }
import ./rejection { Rejection }
import ./units { Flow, Name }

const max_releases = 10_000
const max_release_days = 366

// An order for a steady flow from a dam.
pub data Release { dam: Name, days: Days, flow: Flow }

pub type Releases { rows: store.Table<Name, Release> = store.Table() }

pub Releases is store.Tables

pub fn Releases.new() -> Releases { Releases {} }

pub fn Releases.get(self, name: Name) -> Release { @rows.get(name) else fail Rejection.no_release }

pub fn Releases.all(self) -> List<(Name, Release)> { @rows.all().to_list() }

// Two releases from one dam on one day would both be credited with the same water.
fn overlap(a: Release, b: Release) -> Bool {
  a.dam == b.dam and a.days.first <= b.days.last and b.days.first <= a.days.last
}

// Replaces any release that has the same name.
pub fn Releases.order(edit self, name: Name, release: Release) {
  if release.days.count() > max_release_days { fail Rejection.too_long }
  if not @rows.has(name) and @rows.size() >= max_releases { fail Rejection.full }
  for row in @rows.all() {
    if row.key() != name and overlap(row.value(), release) { fail Rejection.overlap }
  }

  @rows.put(name, release)
}

pub fn Releases.remove(edit self, name: Name) {
  _ = @get(name)
  @rows.remove(name)
}

pub fn Releases.has_any_from(self, dam: Name) -> Bool {
  @all().any(((_, release)) => release.dam == dam)
}
