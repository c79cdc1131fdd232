// The releases that managers have ordered.
import time
import server/store
import ./calendar { Calendar, Days }
import ./rejection { Rejection }
import ./units { Flow, Name }
import ./water { Amount }

const max_releases = 10_000
const max_release_days = 366

// An order for a steady flow from a dam. Any number of others may share its days.
pub data Release { dam: Name, days: Days, flow: Flow }

pub type Releases { rows: store.Table<Name, Release> = store.Table() }

pub Releases is store.Tables

pub fn Releases.new() -> Releases { Releases {} }

pub fn Releases.get(self, name: Name) -> Release { @rows.get(name) else fail Rejection.no_release }

pub fn Releases.all(self) -> List<(Name, Release)> { @rows.all().to_list() }

// Replaces any release that has the same name.
pub fn Releases.order(edit self, name: Name, release: Release) {
  claim @rows.differs_only_at(old @rows, name)
  claim if succeeds { @rows.row(name) == release }
  claim if fails { identical(self, old self) }

  if release.days.count() > max_release_days { fail Rejection.too_long }
  if not @rows.has(name) and @rows.size() >= max_releases { fail Rejection.full }
  @rows.put(name, release)
}

// Returns the flow that all of a dam's releases order on each of the days.
pub fn Releases.daily_totals(self, dam: Name, days: Days) -> List<Amount> {
  var totals: List<Amount> = List.filled(days.count(), 0)
  for (_, release) in @all() {
    if release.dam != dam { continue }
    first = max(time.days_between(days.first, release.days.first), 0)
    end = min(time.days_between(days.first, release.days.last) + 1, totals.size)
    for day in first..end { totals[day] += release.flow }
  }

  totals
}

pub fn Releases.remove(edit self, name: Name) {
  _ = @get(name)
  @rows.remove(name)
}

pub fn Releases.has_any_from(self, dam: Name) -> Bool {
  @all().any(((_, release)) => release.dam == dam)
}
