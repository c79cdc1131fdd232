// Why carrying each channel's water in turn gives what's due.
part of routing

spec fn is_spread(water: Water, sources: [Water], spread: Spread) -> Bool {
  (water.release * spread - release_in(sources)).abs() < spread
    and water.tributary == tributary_in(sources).ceil_div(spread)
    and is_worst(water.quality, has_quality(sources, :missing), has_quality(sources, :marked))
}

spec fn is_joined(
  after: Water,
  before: Water,
  entering: [Water],
  travel: Travel,
  hour: Int,
) -> Bool {
  sources = arriving(entering, travel, hour)
  has_gap = before.quality is :missing or has_quality(sources, :missing)
  has_mark = before.quality is :marked or has_quality(sources, :marked)

  ((after.release - before.release) * travel.spread - release_in(sources)).abs() < travel.spread
    and after.tributary == before.tributary + tributary_in(sources).ceil_div(travel.spread)
    and is_worst(after.quality, has_gap, has_mark)
}

proof fn tributary_joins(
  after: Water,
  before: Water,
  entering: [Water],
  travel: Travel,
  tributaries: [Tributary],
  next: Int,
  joining: [Water],
  hour: Int,
) {
  require 0 <= next < tributaries.size and joining.size == tributaries[next].hours.size
  require every i, measured in tributaries[next].hours {
    joining[i] == Water { tributary: measured.flow, quality: measured.quality }
  }

  require is_due(before, entering, travel, tributaries[..next], hour)
  require is_joined(after, before, joining, tributaries[next].travel, hour)
  claim is_due(after, entering, travel, tributaries[..next + 1], hour)

  tributary = tributaries[next]
  sources = arriving(joining, tributary.travel, hour)
  measured = arriving(tributary.hours, tributary.travel, hour)
  prove sources.size == measured.size and every i, it in measured {
    sources[i] == Water { tributary: it.flow, quality: it.quality }
  }

  prove release_in(sources) == 0
  prove tributary_in(sources) == measured.sum(it => it.flow)
  prove has_quality(sources, :missing) == tributary.brings(:missing, hour)
  prove has_quality(sources, :marked) == tributary.brings(:marked, hour)
  prove after.release == before.release
  prove tributaries[..next + 1] == tributaries[..next] + [tributary]
}
