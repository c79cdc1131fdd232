// The places on the rivers where water is measured.
import server/store
import ./rejection { Rejection }
import ./units { Name }

const max_sites = 500

pub type Kind = dam

pub data Site { kind: Kind }

pub type Layout { sites: store.Table<Name, Site> = store.Table() }

pub Layout is store.Tables

pub fn Layout.new() -> Layout { Layout {} }

pub fn Layout.all_sites(self) -> List<(Name, Site)> { @sites.all().to_list() }

pub fn Layout.declare_site(edit self, name: Name, kind: Kind) {
  if not @sites.has(name) and @sites.size() >= max_sites { fail Rejection.full }
  @sites.put(name, Site { kind })
}
