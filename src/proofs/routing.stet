// Why carrying each channel's water in turn gives what's due.
part of routing

spec fn is_spread(water: Water, sources: [Water], spread: Spread) -> Bool {
  (water.release * spread - release_in(sources)).abs() < spread
    and water.other == other_in(sources) / spread
    and water.tributary == tributary_in(sources).ceil_div(spread)
    and water.quality.is_marked == has_any_mark(sources)
    and water.quality.has_gap == has_any_gap(sources)
    and water.quality.is_estimated == has_any_estimate(sources)
    and water.has_unverified == has_any_unverified(sources)
}

spec fn is_joined(
  after: Water,
  before: Water,
  entering: [Water],
  travel: Travel,
  hour: Int,
) -> Bool {
  sources = arriving(entering, travel, hour)
  has_gap = before.quality.has_gap or has_any_gap(sources)
  has_mark = before.quality.is_marked or has_any_mark(sources)
  is_estimated = before.quality.is_estimated or has_any_estimate(sources)

  ((after.release - before.release) * travel.spread - release_in(sources)).abs() < travel.spread
    and after.other == before.other + other_in(sources) / travel.spread
    and after.tributary == before.tributary + tributary_in(sources).ceil_div(travel.spread)
    and after.quality == Quality { is_marked: has_mark, has_gap, is_estimated }
    and after.has_unverified == (before.has_unverified or has_any_unverified(sources))
}

proof fn tributary_joins(
  after: Water,
  before: Water,
  entering: [Water],
  travel: Travel,
  tributaries: [Tributary],
  next: Int,
  joining: [Water],
  hour: Int,
) {
  require 0 <= next < tributaries.size and joining.size == tributaries[next].hours.size
  require every i, measured in tributaries[next].hours {
    joining[i] == Water { tributary: measured.flow, quality: measured.quality }
  }

  require is_due(before, entering, travel, tributaries[..next], hour)
  require is_joined(after, before, joining, tributaries[next].travel, hour)
  claim is_due(after, entering, travel, tributaries[..next + 1], hour)

  tributary = tributaries[next]
  sources = arriving(joining, tributary.travel, hour)
  measured = arriving(tributary.hours, tributary.travel, hour)
  prove sources.size == measured.size and every i, it in measured {
    sources[i] == Water { tributary: it.flow, quality: it.quality }
  }

  prove tributary_in(sources) == measured.sum(it => it.flow)
}

spec fn is_bounded(shares: [Water], stretch: Stretch, hour: Int, is_passing: Bool) -> Bool {
  shares.size == stretch.offtakes.size + 1
    and release_in(shares) <= (if is_passing { stretch.beyond_tributaries(hour) } else { 0 })
    and every i, share in shares {
      share.release
        <= if is_passing {
          hour_at(stretch.offtakes.get(i) else stretch.foot, hour).flow
        } else {
          0
        }
    }
}

proof fn settled_is_bounded(
  entry: Settlement,
  entering: [Water],
  stretch: Stretch,
  hour: Int,
  start: Int,
  end: Int,
) {
  require is_settled(entry, entering, stretch, hour) and has_release_only_in(entering, start, end)

  spec is_passing = start <= hour - stretch.travel.delay < end + stretch.travel.spread - 1
  claim is_bounded(entry.shares, stretch, hour, is_passing)

  from_above = arriving(entering, stretch.travel, hour)
  prove is_passing or release_in(from_above) == 0
}

pub proof fn within_flow(stream: [Water], hours: [Hour], first: Int, last: Int) {
  require 0 <= first <= last and has_release_only_in(stream, first, last)
  require every hour, water in stream { water.release <= hour_at(hours, hour).flow }
  claim release_in(stream) <= flow_in(hours, first, min(last, stream.size))
  claim release_in(stream) <= flow_in(hours, first, last)

  if stream.size > 0 { within_flow(stream[..stream.size - 1], hours, first, last) }
}

// ## Why water is unverified only if a site has a gap

pub spec fn has_no_gap(hours: [Hour], start: Int, end: Int) -> Bool {
  every i, hour in hours {
    if start <= i < end { not hour.quality.has_gap }
  }
}

pub spec fn is_certain(stream: [Water], start: Int, end: Int) -> Bool {
  every hour, water in stream {
    if start <= hour < end { not water.quality.has_gap and not water.has_unverified }
  }
}

// No site on the reach has a gap in the water that's at its foot from `start` until `end`.
pub spec fn Stretch.is_on_record(self, size: Int, start: Int, end: Int) -> Bool {
  @foot.size == size
    and has_no_gap(@foot, start, end)
    and (every hours in @offtakes { hours.size == size and has_no_gap(hours, start, end) })
    and every it in @tributaries {
      has_no_gap(it.hours, start - (it.travel.delay + it.travel.spread - 1), end - it.travel.delay)
    }
}

proof fn settled_is_certain(
  entry: Settlement,
  entering: [Water],
  stretch: Stretch,
  hour: Int,
  start: Int,
  end: Int,
) {
  spec travel = stretch.travel

  require is_settled(entry, entering, stretch, hour) and 0 <= hour < entering.size
  require start <= hour < end and stretch.is_on_record(entering.size, start, end)
  require is_certain(entering, start - (travel.delay + travel.spread - 1), end - travel.delay)
  require not stretch.foot[hour].is_excused

  claim entry.can_show_loss and not entry.onward.has_unverified and not entry.onward.quality.has_gap
}

// Take a release that enters a reach only from `start` until `end`, and a margin of hours at its
// foot.
pub proof fn reach_is_verified(
  passage: Passage,
  ledger: [Settlement],
  entering: [Water],
  stretch: Stretch,
  start: Int,
  end: Int,
  margin: Int,
) {
  spec mixing = stretch.travel.spread - 1
  spec first = start + stretch.travel.delay - margin
  spec last = end + stretch.travel.delay + mixing + margin

  require is_followed(passage, ledger, entering, stretch) and margin >= 0
  require has_release_only_in(entering, start, end)
  require is_certain(entering, start - mixing - margin, end + mixing + margin)
  require stretch.is_on_record(entering.size, first, last)
  require every i, hour in stretch.foot {
    if first <= i < last { not hour.is_excused }
  }

  claim passage.unverified == 0 and is_certain(passing(ledger), first, last)

  prove every hour, entry in ledger {
    if first <= hour < last {
      entry.can_show_loss and not entry.onward.has_unverified and not entry.onward.quality.has_gap
    }
  } by {
    settled_is_certain(entry, entering, stretch, hour, first, last)
  }

  // No release is due in any other hour.
  prove every hour, entry in ledger { entry.unverified() == 0 } by {
    settled_is_bounded(entry, entering, stretch, hour, start, end)
  }
}
