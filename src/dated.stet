// The terms for claims about a site's curves, gaugings or repairs, each of which has a time.
import ./units { Name }

// Each time comes after the one before it.
pub spec fn is_in_order<T: Exact>(entries: [(Moment, T)]) -> Bool {
  every j in 0..entries.size {
    every i in 0..j { entries[i].0 < entries[j].0 }
  }
}

// The list has all of a site's rows and no others, in order of time.
pub spec fn lists<T: Copy + Equal>(
  entries: [(Moment, T)],
  rows: SpecMap<(Name, Moment), T>,
  site: Name,
) -> Bool {
  is_in_order(entries)
    and (every (at, value) in entries { rows.get((site, at)) == value })
    and every at: Moment {
      if rows.has((site, at)) {
        any entry in entries { entry.0 == at }
      }
    }
}
