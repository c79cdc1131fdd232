// Why carrying each channel's water in turn gives what's due.
part of routing

spec fn is_spread(water: Water, sources: [Water], spread: Spread) -> Bool {
  (water.release * spread - release_in(sources)).abs() < spread
    and water.other == other_in(sources) / spread
    and water.tributary == tributary_in(sources).ceil_div(spread)
    and water.quality.is_marked == has_any_mark(sources)
    and water.quality.has_gap == has_any_gap(sources)
    and water.quality.is_estimated == has_any_estimate(sources)
    and water.is_in_doubt == has_any_doubt(sources)
}

spec fn is_joined(
  after: Water,
  before: Water,
  entering: [Water],
  travel: Travel,
  hour: Int,
) -> Bool {
  sources = arriving(entering, travel, hour)
  has_gap = before.quality.has_gap or has_any_gap(sources)
  has_mark = before.quality.is_marked or has_any_mark(sources)
  is_estimated = before.quality.is_estimated or has_any_estimate(sources)

  ((after.release - before.release) * travel.spread - release_in(sources)).abs() < travel.spread
    and after.other == before.other + other_in(sources) / travel.spread
    and after.tributary == before.tributary + tributary_in(sources).ceil_div(travel.spread)
    and after.quality == Quality { is_marked: has_mark, has_gap, is_estimated }
    and after.is_in_doubt == (before.is_in_doubt or has_any_doubt(sources))
}

proof fn tributary_joins(
  after: Water,
  before: Water,
  entering: [Water],
  travel: Travel,
  tributaries: [Tributary],
  next: Int,
  joining: [Water],
  hour: Int,
) {
  require 0 <= next < tributaries.size and joining.size == tributaries[next].hours.size
  require every i, measured in tributaries[next].hours {
    joining[i] == Water { tributary: measured.flow, quality: measured.quality }
  }

  require is_due(before, entering, travel, tributaries[..next], hour)
  require is_joined(after, before, joining, tributaries[next].travel, hour)
  claim is_due(after, entering, travel, tributaries[..next + 1], hour)

  tributary = tributaries[next]
  sources = arriving(joining, tributary.travel, hour)
  measured = arriving(tributary.hours, tributary.travel, hour)
  prove sources.size == measured.size and every i, it in measured {
    sources[i] == Water { tributary: it.flow, quality: it.quality }
  }

  prove tributary_in(sources) == measured.sum(it => it.flow)
}

spec fn is_bounded(shares: [Water], stretch: Stretch, hour: Int, is_passing: Bool) -> Bool {
  shares.size == stretch.offtakes.size + 1
    and release_in(shares) <= (if is_passing { stretch.beyond_tributaries(hour) } else { 0 })
    and every i, share in shares {
      share.release
        <= if is_passing {
          hour_at(stretch.offtakes.get(i) else stretch.foot, hour).flow
        } else {
          0
        }
    }
}

proof fn settled_is_bounded(
  entry: Settlement,
  entering: [Water],
  stretch: Stretch,
  hour: Int,
  start: Int,
  end: Int,
) {
  require is_settled(entry, entering, stretch, hour) and has_release_only_in(entering, start, end)

  spec is_passing = start <= hour - stretch.travel.delay < end + stretch.travel.spread - 1
  claim is_bounded(entry.shares, stretch, hour, is_passing)

  from_above = arriving(entering, stretch.travel, hour)
  prove is_passing or release_in(from_above) == 0
}

pub proof fn within_flow(stream: [Water], hours: [Hour], first: Int, last: Int) {
  require 0 <= first <= last and has_release_only_in(stream, first, last)
  require every hour, water in stream { water.release <= hour_at(hours, hour).flow }
  claim release_in(stream) <= flow_in(hours, first, min(last, stream.size))
  claim release_in(stream) <= flow_in(hours, first, last)

  if stream.size > 0 { within_flow(stream[..stream.size - 1], hours, first, last) }
}
