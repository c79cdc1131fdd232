// The terms that routing's claims use. They're worked out from the measurements alone.
part of routing

spec fn at(waters: [Water], i: Int) -> Water { waters.get(i) else Water {} }

// The `width` hours that end with `last`, or as many of them as are in the period.
pub spec fn window<T: Exact>(hours: [T], last: Int, width: Spread) -> [T] {
  hours[min(max(last + 1 - width, 0), hours.size)..min(max(last + 1, 0), hours.size)]
}

// The hours whose water is arriving at the end of a channel in a given hour.
pub spec fn arriving<T: Exact>(hours: [T], travel: Travel, hour: Int) -> [T] {
  window(hours, hour - travel.delay, travel.spread)
}

// An even share of each hour's flow that's arriving from a tributary's gauge, rounded up.
pub spec fn Tributary.due(self, hour: Int) -> Int {
  arriving(@hours, @travel, hour).sum(it => it.flow).ceil_div(@travel.spread)
}

spec fn Tributary.brings_gap(self, hour: Int) -> Bool {
  any measured in arriving(@hours, @travel, hour) { measured.quality.has_gap }
}

spec fn Tributary.brings_mark(self, hour: Int) -> Bool {
  any measured in arriving(@hours, @travel, hour) { measured.quality.is_marked }
}

spec fn Tributary.brings_estimate(self, hour: Int) -> Bool {
  any measured in arriving(@hours, @travel, hour) { measured.quality.is_estimated }
}

spec fn has_any_gap(stream: [Water]) -> Bool {
  any water in stream { water.quality.has_gap }
}

spec fn has_any_mark(stream: [Water]) -> Bool {
  any water in stream { water.quality.is_marked }
}

spec fn has_any_estimate(stream: [Water]) -> Bool {
  any water in stream { water.quality.is_estimated }
}

spec fn has_any_unverified(stream: [Water]) -> Bool {
  any water in stream { water.has_unverified }
}

// The water is what's due at a reach's foot in an hour. Each kind is an even share of what's
// arriving, to within the rounding.
spec fn is_due(
  due: Water,
  entering: [Water],
  travel: Travel,
  tributaries: [Tributary],
  hour: Int,
) -> Bool {
  opaque

  from_above = arriving(entering, travel, hour)
  has_gap = has_any_gap(from_above) or any it in tributaries { it.brings_gap(hour) }
  has_mark = has_any_mark(from_above) or any it in tributaries { it.brings_mark(hour) }
  is_estimated = has_any_estimate(from_above) or any it in tributaries { it.brings_estimate(hour) }

  (due.release * travel.spread - release_in(from_above)).abs() < travel.spread
    and due.other == other_in(from_above) / travel.spread
    and due.tributary
      == tributary_in(from_above).ceil_div(travel.spread) + tributaries.sum(it => it.due(hour))
    and due.quality == Quality { is_marked: has_mark, has_gap, is_estimated }
    and due.has_unverified == has_any_unverified(from_above)
}

// What was due at a reach's foot in an hour, what left by each offtake and then by the river, and
// what the next reach begins with.
pub data Settlement { due: Water, can_show_loss: Bool, shares: List<Water>, onward: Water }

// The release that was due and isn't credited is lost if the hour can show that, or else
// unverified.
spec fn Settlement.lost(self) -> Int {
  if @can_show_loss { @due.release - release_in(@shares) } else { 0 }
}

spec fn Settlement.unverified(self) -> Int {
  if @can_show_loss { 0 } else { @due.release - release_in(@shares) }
}

// A reach's settlement for each hour.
pub type Ledger = List<Settlement>

// What left the dam in each hour, and each reach's ledger. Only proofs have this.
pub spec data Trace { from_dam: List<Water>, ledgers: List<Ledger> }

pub spec fn hour_at(hours: [Hour], hour: Int) -> Hour {
  hours.get(hour) else Hour { flow: 0, quality: Quality { has_gap: true } }
}

pub spec fn Stretch.outlets(self, hour: Int) -> [Hour] {
  @offtakes.map(offtake => hour_at(offtake, hour)) + [hour_at(@foot, hour)]
}

spec fn is_settled(entry: Settlement, entering: [Water], stretch: Stretch, hour: Int) -> Bool {
  opaque

  is_due(entry.due, entering, stretch.travel, stretch.tributaries, hour)
    and water.are_shares(entry.shares, entry.due, stretch.outlets(hour))
    and entry.can_show_loss
      != (entry.due.has_unverified or water.has_gap_in(entry.due, stretch.outlets(hour)))
    and entry.onward == water.past_gauge(
      at(entry.shares, stretch.offtakes.size),
      entry.due,
      hour_at(stretch.foot, hour),
      entry.can_show_loss,
    )
}

// The water that left by one outlet in each hour.
pub spec fn outflow(ledger: [Settlement], outlet: Int) -> [Water] {
  ledger.map(entry => at(entry.shares, outlet))
}

pub spec fn passing(ledger: [Settlement]) -> [Water] { ledger.map(entry => entry.onward) }

spec fn marked_release(water: Water) -> Int {
  if water.quality.is_marked { water.release } else { 0 }
}

spec fn estimated_release(water: Water) -> Int {
  if water.quality.is_estimated { water.release } else { 0 }
}

pub spec fn is_credit(credit: Credit, stream: [Water]) -> Bool {
  credit.volume == release_in(stream)
    and credit.marked == stream.sum(it => marked_release(it))
    and credit.estimated == stream.sum(it => estimated_release(it))
}

// Every hour is settled, and each outlet is credited with its own shares.
pub spec fn is_followed(
  passage: Passage,
  ledger: [Settlement],
  entering: [Water],
  stretch: Stretch,
) -> Bool {
  opaque

  ledger.size == entering.size
    and passage.offtakes.size == stretch.offtakes.size
    and (every hour, entry in ledger { is_settled(entry, entering, stretch, hour) })
    and (every i, credit in passage.offtakes { is_credit(credit, outflow(ledger, i)) })
    and is_credit(passage.passed, passing(ledger))
    and volume_of(passage.offtakes) + passage.passed.volume
      == ledger.sum(it => release_in(it.shares))
    and passage.lost == ledger.sum(it => it.lost())
    and passage.unverified == ledger.sum(it => it.unverified())
}

// A reach begins with the water that passed the foot of the one above.
pub spec fn Trace.entering(self, reach: Int) -> [Water] {
  if @ledgers.get(reach - 1) is some(above) { passing(above) } else { @from_dam }
}

pub spec fn are_followed(passages: [Passage], trace: Trace, stretches: [Stretch]) -> Bool {
  passages.size == stretches.size
    and trace.ledgers.size == stretches.size
    and every i, passage in passages {
      is_followed(passage, trace.ledgers[i], trace.entering(i), stretches[i])
    }
}

// In each hour, the release is its order's share of the dam's flow.
pub spec fn is_dam_outflow(stream: [Water], dam: [Hour], ordered: [Order]) -> Bool {
  stream.size == dam.size and ordered.size == dam.size and every hour, it in stream {
    water.is_share(it.release, ordered[hour].own, ordered[hour].total, dam[hour].flow)
      and it.other == dam[hour].flow - it.release
      and it.tributary == 0
      and it.quality == dam[hour].quality
      and not it.has_unverified
  }
}

// The flow that left a reach in an hour, less what its own tributaries' gauges account for. A gap
// at any of its sites leaves none.
pub spec fn Stretch.beyond_tributaries(self, hour: Int) -> Int {
  if any it in @tributaries { it.brings_gap(hour) } { return 0 }
  if any it in @outlets(hour) { it.quality.has_gap } { return 0 }
  max(@outlets(hour).sum(it => it.flow) - @tributaries.sum(it => it.due(hour)), 0)
}

pub spec fn has_release_only_in(stream: [Water], start: Int, end: Int) -> Bool {
  every hour, water in stream { water.release == 0 or start <= hour < end }
}

// The hours from `start` until just before `end`, or as many of them as are in the period.
pub spec fn between(hours: [Hour], start: Int, end: Int) -> [Hour] {
  hours[min(max(start, 0), hours.size)..min(max(max(start, end), 0), hours.size)]
}

pub spec fn flow_in(hours: [Hour], start: Int, end: Int) -> Int {
  between(hours, start, end).sum(it => it.flow)
}
