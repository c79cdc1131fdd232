// The releases that managers have ordered.
import time
import server/store
import ./calendar { Calendar, Days }
import ./rejection { Rejection }
import ./units { Flow, Name }
import ./water { Amount }

const max_releases = 10_000
const max_release_days = 366

// An order for a steady flow from a dam. Any number of others may share its days.
pub data Release { dam: Name, days: Days, flow: Flow }

pub type Releases { rows: store.Table<Name, Release> = store.Table() }

pub Releases is store.Tables

pub fn Releases.new() -> Releases { Releases {} }

pub fn Releases.get(self, name: Name) -> Release { @rows.get(name) else fail Rejection.no_release }

pub fn Releases.all(self) -> List<(Name, Release)> {
  // It has each saved release once, in order of name, and so not in the order of entry.
  claim every (name, release) in result { @rows.row(name) == release }
  claim every name: Name {
    if @rows.has(name) {
      any entry in result { entry.0 == name }
    }
  }

  claim every i in 1..result.size { result[i - 1].0 < result[i].0 }

  @rows.all().to_list()
}

// Replaces any release that has the same name.
pub fn Releases.order(edit self, name: Name, release: Release) {
  claim @rows.differs_only_at(old @rows, name)
  claim if succeeds { @rows.row(name) == release }
  claim if fails { identical(self, old self) }

  // Nothing but the limits can refuse it.
  spec has_room = (old @rows).has(name) or (old @rows).size() < max_releases
  claim succeeds == (release.days.count() <= max_release_days and has_room)

  if release.days.count() > max_release_days { fail Rejection.too_long }
  if not @rows.has(name) and @rows.size() >= max_releases { fail Rejection.full }
  @rows.put(name, release)
}

// Returns the flow that all of a dam's releases order on each of the days.
pub fn Releases.daily_totals(self, dam: Name, days: Days) -> List<Amount> {
  claim result.size == days.count()
  claim every i, total in result { total == @total_on(dam, time.epoch_day(days.first) + i) }

  var totals: List<Amount> = List.filled(days.count(), 0)
  releases = @all()
  for done, (_, release) in releases {
    invariant totals.size == days.count() and every i, total in totals {
      total == sum_on(releases[..done], dam, time.epoch_day(days.first) + i)
    }

    if release.dam != dam { continue }
    first = max(time.days_between(days.first, release.days.first), 0)
    end = min(time.days_between(days.first, release.days.last) + 1, totals.size)
    for day in first..end { totals[day] += release.flow }
  }

  totals
}

// What the release orders from a dam on a day, which is counted from 1970.
pub spec fn Release.flow_on(self, dam: Name, day: Int) -> Int {
  is_its_day = time.epoch_day(@days.first) <= day <= time.epoch_day(@days.last)
  if @dam == dam and is_its_day { @flow } else { 0 }
}

spec fn sum_on(releases: [(Name, Release)], dam: Name, day: Int) -> Int {
  releases.sum(it => it.1.flow_on(dam, day))
}

pub spec fn Releases.total_on(self, dam: Name, day: Int) -> Int { sum_on(@all(), dam, day) }

// Take an hour's flow at a dam, and the share of it that each saved release's report has.
pub proof fn shares_fit_the_flow(
  releases: Releases,
  dam: Name,
  day: Int,
  flow: Flow,
  shares: [Int],
) {
  require shares.size == releases.all().size and every i, (_, release) in releases.all() {
    water.is_share(shares[i], release.flow_on(dam, day), releases.total_on(dam, day), flow)
  }

  // **Releases together.** They get no more than left the dam. They get all of it that was ordered,
  // but for a unit each of rounding.
  claim shares.sum() <= flow
  claim shares.sum() >= min(flow, releases.total_on(dam, day)) - shares.size

  orders = releases.all().map(it => it.1.flow_on(dam, day))
  water.shares_add_up(shares, orders, releases.total_on(dam, day), flow)
}

pub fn Releases.remove(edit self, name: Name) {
  claim @rows.differs_only_at(old @rows, name) and not @rows.has(name)

  _ = @get(name)
  @rows.remove(name)
}

pub fn Releases.has_any_from(self, dam: Name) -> Bool {
  @all().any(((_, release)) => release.dam == dam)
}
