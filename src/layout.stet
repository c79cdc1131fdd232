// The rivers, and the sites on them where water is measured.
//
// A river is a chain of reaches. The first begins at a dam, and each of the others at the gauge
// that ends the one above. Tributaries join a reach at its foot, and pumps and wetlands draw there.
import time
import server/store
import ./calendar { Days }
import ./rejection { Rejection }
import ./service { Service }
import ./units { Flow, Name, Travel }

const max_sites = 500
const max_river_hours = 180 * 24  // This bounds the span of time that one report has to follow.

pub type Kind =
  | dam
  | gauge(reach: Name)
  | tributary(reach: Name, travel: Travel)  // The travel is from its gauge to the reach's foot.
  | pump(reach: Name)
  | wetland(reach: Name, need: Flow)  // The need is the least mean flow that's enough in a day.

pub fn Kind.reach(self) -> Name? {
  match self {
    :dam => none
    :gauge(reach) | :tributary(reach, _) | :pump(reach) | :wetland(reach, _) => reach
  }
}

pub fn Kind.word(self) -> Str {
  match self {
    :dam => "dam"
    :gauge(_) => "gauge"
    :tributary(_, _) => "tributary"
    :pump(_) => "pump"
    :wetland(_, _) => "wetland"
  }
}

// Outside its days of service, if it has any, a site needn't send readings.
pub data Site { kind: Kind, service: Service = Service {} }

pub Site is store.Row {
  version = 2

  fn upgrade(take old: SiteV1) -> Site {
    days = old.service else return Site { kind: old.kind }
    Site { kind: old.kind, service: Service { periods: [days] } }
  }
}

// A site as it was saved when it could have only one period of service.
data SiteV1 { kind: Kind, service: Days? = none }

pub SiteV1 is store.Row

pub data Reach { head: Name, travel: Travel }

// A reach with its name and its sites.
pub data Leg { name: Name, reach: Reach, sites: List<(Name, Site)> }

data SiteIndexes { reach: store.Index<Name> }
data ReachIndexes { head: store.Index<Name> }

SiteIndexes is store.Indexes<Name, Site> {
  fn add_keys(edit self, _name: Name, site: Site) {
    if site.kind.reach() is some(reach) { @reach.add(reach) }
  }
}

ReachIndexes is store.Indexes<Name, Reach> {
  fn add_keys(edit self, _name: Name, reach: Reach) { @head.add_unique(reach.head) }
}

// A site or a reach can only be attached to one that's already there, and is never moved. So no
// river has a loop.
pub type Layout {
  sites: store.Table<Name, Site, store.InMemory, SiteIndexes> = store.Table(),
  reaches: store.Table<Name, Reach, store.InMemory, ReachIndexes> = store.Table(),
}

pub Layout is store.Tables

pub fn Layout.new() -> Layout { Layout {} }

// ## Reading

pub spec fn Layout.row(self, name: Name) -> Site? { @sites.row(name) }

pub fn Layout.site(self, name: Name) -> Site { @sites.get(name) else fail Rejection.no_site }

pub fn Layout.dams(self) -> List<Name> {
  @sites.all().to_list().filter(((_, site)) => site.kind is :dam).map(((name, _)) => name)
}

// The leg is a reach as it's saved, with each of its sites once, and no others.
pub spec fn Layout.has_leg(self, leg: Leg) -> Bool {
  opaque

  @reaches.row(leg.name) == leg.reach and @are_sites_on(leg.sites, leg.name)
}

spec fn Layout.are_sites_on(self, sites: [(Name, Site)], reach: Name) -> Bool {
  (every (name, site) in sites { @sites.row(name) == site and site.kind.reach() == reach })
    and (every j in 0..sites.size {
      every i in 0..j { sites[i].0 != sites[j].0 }
    })
    and every name: Name {
      if @sites.row(name) is some(site) and site.kind.reach() == reach {
        any entry in sites { entry.0 == name }
      }
    }
}

// Each leg begins at the gauge that ends the one before it, and the first at the dam. No reach is
// left out below the last.
pub spec fn Layout.is_course(self, legs: [Leg], dam: Name) -> Bool {
  if not @is_chain(legs, dam) { return false }
  last = legs.last() else return @is_end(dam)
  (every (_, site) in last.sites { site.kind is not :gauge(_) })
    or any (name, site) in last.sites { site.kind is :gauge(_) and @is_end(name) }
}

spec fn Layout.is_chain(self, legs: [Leg], dam: Name) -> Bool {
  every i, leg in legs {
    @has_leg(leg)
      and if i == 0 { leg.reach.head == dam } else { legs[i - 1].ends_at(leg.reach.head) }
  }
}

spec fn Layout.is_end(self, site: Name) -> Bool {
  every name: Name { @reaches.row(name)?.head != site }
}

spec fn Leg.ends_at(self, gauge: Name) -> Bool {
  any (name, site) in @sites { name == gauge and site.kind is :gauge(_) }
}

// Returns the reaches below a dam, in the order that its water passes through them.
pub fn Layout.course(self, dam: Name) -> List<Leg> {
  claim @is_course(result, dam)

  var legs = List<Leg>(), head = dam
  while @reaches.find(it => it.head, head) is some((name, reach)) {
    invariant @is_chain(legs, dam)
    invariant if legs.last() is some(above) { above.ends_at(head) } else { head == dam }

    legs.push(Leg { name, reach, sites: @sites_on(name) })
    head = @foot_of(name) else break
  }

  legs
}

fn Layout.sites_on(self, reach: Name) -> List<(Name, Site)> {
  claim @are_sites_on(result, reach)

  @sites.all_with_key(it => it.reach, reach).to_list()
}

// Returns the gauge that ends a reach.
fn Layout.foot_of(self, reach: Name) -> Name? {
  (name, _) = try @sites_on(reach).first_where(((_, site)) => site.kind is :gauge(_))
  name
}

fn Layout.dam_above(self, site: Name) -> Name {
  var at = site
  while @site(at).kind.reach() is some(name) {
    reach = @reaches.get(name) else panic("a site's reach exists")
    at = reach.head
  }

  at
}

// ## Declaring

// Declaring a site again changes its travel or its need, and nothing else.
pub fn Layout.declare_site(edit self, name: Name, kind: Kind) {
  if kind.reach() is some(reach) and not @reaches.has(reach) { fail Rejection.no_reach }
  if kind is :gauge(reach) and @foot_of(reach) is some(foot) and foot != name {
    fail Rejection.fork
  }

  if @sites.get(name) is some(site) {
    if site.kind.word() != kind.word() or site.kind.reach() != kind.reach() {
      fail Rejection.exists
    }

    @sites.put(name, Site { ..site, kind })
  } else {
    if @sites.size() >= max_sites { fail Rejection.full }
    @sites.insert(name, Site { kind })
  }
}

// Declaring a reach again changes its travel, and nothing else. If this fails, discard the layout.
pub fn Layout.declare_reach(edit self, name: Name, reach: Reach) {
  if @site(reach.head).kind is not (:dam | :gauge(_)) { fail Rejection.wrong_kind }
  if @reaches.get(name) is some(earlier) and earlier.head != reach.head { fail Rejection.exists }
  if @reaches.has_conflict(name, reach) { fail Rejection.fork }
  @reaches.put(name, reach)

  river_hours = @course(@dam_above(reach.head)).sum(leg => leg.reach.travel.longest())
  if river_hours > max_river_hours { fail Rejection.too_far }
}

pub fn Layout.add_service(edit self, name: Name, days: Days) {
  var site = @site(name)
  if site.kind is :dam { fail Rejection.wrong_kind }
  site.service.add(days)
  @sites.put(name, site)
}

// ## Removing

pub fn Layout.remove_site(edit self, name: Name) {
  _ = @site(name)
  if @reaches.find(it => it.head, name) is not none { fail Rejection.in_use }
  @sites.remove(name)
}

pub fn Layout.remove_service(edit self, name: Name, first: time.Date) {
  var site = @sites.get(name) else fail Rejection.no_entry
  site.service.remove(first)
  @sites.put(name, site)
}

pub fn Layout.remove_reach(edit self, name: Name) {
  if not @reaches.has(name) { fail Rejection.no_reach }
  if not @sites_on(name).is_empty() { fail Rejection.in_use }
  @reaches.remove(name)
}
