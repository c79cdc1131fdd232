// The stored data, and the rules that every change to it has to follow.
import codec
import time
import server/rules
import server/saved_state
import server/store
import ./curve { Curve }
import ./dated
import ./gaugings { Gauging, Review, Verdict }
import ./layout { Layout }
import ./ratings { History }
import ./readings { Readings }
import ./rejection { Rejection }
import ./releases { Release, Releases }
import ./repairs { Repair, Repairs }
import ./units { Name }

const max_curves_per_site = 1_000
const max_gaugings_per_site = 5_000

// The secret that a gauge signs its datagrams with.
pub type Key = Text where it.size == 64

pub type State {
  pub layout: Layout = Layout.new(),
  pub readings: Readings = Readings.new(),
  pub readonly releases: Releases = Releases.new(),
  pub readonly withdrawals: Repairs = Repairs.new(),
  pub readonly estimates: Repairs = Repairs.new(),
  keys: store.Table<Name, Key> = store.Table(),
  curves: store.Table<(Name, Moment), Curve> = store.Table(),
  gaugings: store.Table<(Name, Moment), Gauging> = store.Table(),
}

pub State is store.Tables

pub const database = saved_state.Database<State>.new()

pub fn State.new() -> State { State {} }

pub State is saved_state.Stored {
  fn rules(before: State, after: State, edit tx: saved_state.Tx) {
    kept_readings = tx.keeps_rule(
      "a reading is never changed or removed",
      after.readings.keeps_all_of(before.readings),
    )
    proved require kept_readings
  }
}

// Runs `apply` on a draft of the State and the time, and returns its reply once its edits are on
// disk. If it fails, they're discarded.
pub fn change(apply: fn(edit State, Moment) -> Text fails Rejection) -> Text {
  database.change(rules.no_caller(), (state, tx) => apply(edit state, tx.now))
}

// ## Keys

// The site's earlier key stops working.
pub fn State.issue_key(edit self, site: Name) -> Key {
  _ = @layout.site(site)
  key = Key(codec.hex(Random.bytes(32)))
  @keys.put(site, key)
  key
}

pub fn State.key_of(self, site: Name) -> Key? { @keys.get(site) }

// ## Curves and gaugings

// A pump has a meter, which gives its flow with no need of a curve.
fn State.check_measures_heights(self, site: Name) {
  if @layout.site(site).kind is :pump(_) { fail Rejection.wrong_kind }
}

// Replaces any curve that begins at the same time.
pub fn State.enter_curve(edit self, site: Name, since: Moment, curve: Curve) {
  @check_measures_heights(site)
  is_new = not @curves.has((site, since))
  if is_new and @curves.count_under(site) >= max_curves_per_site { fail Rejection.full }
  @curves.put((site, since), curve)
}

// Replaces any gauging that was made at the same time.
pub fn State.enter_gauging(edit self, site: Name, measured: Moment, gauging: Gauging) -> Verdict {
  @check_measures_heights(site)
  is_new = not @gaugings.has((site, measured))
  if is_new and @gaugings.count_under(site) >= max_gaugings_per_site { fail Rejection.full }
  @gaugings.put((site, measured), gauging)

  earlier = @gaugings.all().under(site).before((site, measured)).count()
  @review(site).verdicts[earlier]
}

pub fn State.curves_at(self, site: Name) -> List<(Moment, Curve)> {
  claim dated.lists(result, @curves.contents(), site)

  @curves.all().under(site).to_list().map((((_, since), curve)) => (since, curve))
}

pub fn State.gaugings_at(self, site: Name) -> List<(Moment, Gauging)> {
  claim dated.lists(result, @gaugings.contents(), site)

  @gaugings.all().under(site).to_list().map((((_, measured), gauging)) => (measured, gauging))
}

pub fn State.review(self, site: Name) -> Review {
  claim if succeeds {
    gaugings.are_made_from(result.history.ratings, @curves_at(site), @gaugings_at(site))
  }

  _ = @layout.site(site)
  gaugings.review(@curves_at(site), @gaugings_at(site))
}

pub fn State.history(self, site: Name) -> History { @review(site).history }

// ## Releases

pub fn State.order_release(edit self, name: Name, release: Release) {
  if @layout.site(release.dam).kind is not :dam { fail Rejection.wrong_kind }
  @releases.order(name, release)
}

// ## Repairs

// What left a dam bounds all credit, so it's never estimated.
pub fn State.enter_repair(edit self, site: Name, from: Moment, repair: Repair) {
  // **Repairs.** It's saved among those of its own kind, and nothing else changes.
  claim if repair.flow is none {
    identical(self, State { ..old self, withdrawals: @withdrawals })
      and (fails or @withdrawals.has_gained(old @withdrawals, site, from, repair))
  } else {
    identical(self, State { ..old self, estimates: @estimates })
      and (fails or @estimates.has_gained(old @estimates, site, from, repair))
  }

  claim if fails Rejection.overlap {
    if repair.flow is none {
      not (old @withdrawals).has_room_for(site, from, repair)
    } else {
      not (old @estimates).has_room_for(site, from, repair)
    }
  }

  is_dam = @layout.site(site).kind is :dam
  if repair.flow is none { return @withdrawals.enter(site, from, repair) }
  if is_dam { fail Rejection.wrong_kind }
  @estimates.enter(site, from, repair)
}

// ## Mistakes

// Something that was entered by mistake.
pub type Entry =
  | site(Name)
  | reach(Name)
  | release(Name)
  | service(site: Name, first: time.Date)
  | curve(site: Name, since: Moment)
  | gauging(site: Name, measured: Moment)
  | withdrawal(site: Name, from: Moment)
  | estimate(site: Name, from: Moment)

pub fn State.remove(edit self, entry: Entry) {
  // **Taking back.** That repair goes, and nothing else changes.
  claim if succeeds and entry is :withdrawal(site, from) {
    identical(self, State { ..old self, withdrawals: @withdrawals })
      and @withdrawals.has_lost(old @withdrawals, site, from)
  }

  claim if succeeds and entry is :estimate(site, from) {
    identical(self, State { ..old self, estimates: @estimates })
      and @estimates.has_lost(old @estimates, site, from)
  }

  match entry {
    :site(name) => @remove_site(name)
    :reach(name) => @layout.remove_reach(name)
    :release(name) => @releases.remove(name)
    :service(site, first) => @layout.remove_service(site, first)
    :curve(site, since) => {
      if not @curves.has((site, since)) { fail Rejection.no_entry }
      @curves.remove((site, since))
    }
    :gauging(site, measured) => {
      if not @gaugings.has((site, measured)) { fail Rejection.no_entry }
      @gaugings.remove((site, measured))
    }
    :withdrawal(site, from) => @withdrawals.remove(site, from)
    :estimate(site, from) => @estimates.remove(site, from)
  }
}

// Nothing is left behind for a later site of the same name.
fn State.remove_site(edit self, name: Name) {
  claim identical(@releases, old @releases) and identical(@readings, old @readings)

  if @readings.has_any_from(name) or @releases.has_any_from(name) { fail Rejection.in_use }
  @layout.remove_site(name)
  @keys.remove(name)
  for key in @curves.all().under(name).keys() { @curves.remove(key) }
  for key in @gaugings.all().under(name).keys() { @gaugings.remove(key) }
  @withdrawals.remove_site(name)
  @estimates.remove_site(name)
}
