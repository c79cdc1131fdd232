// The terms that routing's claims use. They're worked out from the measurements alone.
part of routing

// The `width` hours that end with `last`, or as many of them as are in the period.
pub spec fn window<T: Exact>(hours: [T], last: Int, width: Spread) -> [T] {
  hours[min(max(last + 1 - width, 0), hours.size)..min(max(last + 1, 0), hours.size)]
}

// The hours whose water is arriving at the end of a channel in a given hour.
pub spec fn arriving<T: Exact>(hours: [T], travel: Travel, hour: Int) -> [T] {
  window(hours, hour - travel.delay, travel.spread)
}

// An even share of each hour's flow that's arriving from a tributary's gauge, rounded up.
pub spec fn Tributary.due(self, hour: Int) -> Int {
  arriving(@hours, @travel, hour).sum(it => it.flow).ceil_div(@travel.spread)
}

spec fn Tributary.brings(self, quality: Quality, hour: Int) -> Bool {
  any measured in arriving(@hours, @travel, hour) { measured.quality == quality }
}

spec fn has_quality(stream: [Water], quality: Quality) -> Bool {
  any water in stream { water.quality == quality }
}

// A gap outranks a mark.
spec fn is_worst(quality: Quality, has_gap: Bool, has_mark: Bool) -> Bool {
  (quality is :missing) == has_gap and (quality is :marked) == (has_mark and not has_gap)
}

// The water is what's due at a reach's foot in an hour. Its release is an even share of what's
// arriving from above, to within the rounding.
spec fn is_due(
  due: Water,
  entering: [Water],
  travel: Travel,
  tributaries: [Tributary],
  hour: Int,
) -> Bool {
  opaque

  from_above = arriving(entering, travel, hour)
  has_gap = has_quality(from_above, :missing) or any it in tributaries { it.brings(:missing, hour) }
  has_mark = has_quality(from_above, :marked) or any it in tributaries { it.brings(:marked, hour) }

  (due.release * travel.spread - release_in(from_above)).abs() < travel.spread
    and due.tributary
      == tributary_in(from_above).ceil_div(travel.spread) + tributaries.sum(it => it.due(hour))
    and is_worst(due.quality, has_gap, has_mark)
}
