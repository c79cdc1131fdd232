// Decides whose water it is that leaves the foot of a reach in one hour.
import ./hourly { Hour, Quality }
import ./units { Flow }

// An hour's mean flow, as a Flow counts it, with room for many flows to meet.
pub type Amount = Int where 0 <= it <= 1 << 50

// An hour's water, by where it came from.
pub data Water {
  release: Amount = 0,
  other: Amount = 0,      // The rest of what left the dam.
  tributary: Amount = 0,  // All that can't be shown to have come from the dam.
  quality: Quality = Quality {},
  // Some of it passed a gauge unverified, so it may be the dam's after all.
  has_unverified: Bool = false,
}

pub fn Water.total(self) -> Int { @release + @other + @tributary }

pub fn Water.add(edit self, joining: Water) {
  @release += joining.release
  @other += joining.other
  @tributary += joining.tributary
  @quality = @quality.with_flaws_of(joining.quality)
  if joining.has_unverified { @has_unverified = true }
}

// What's ordered from a dam in an hour, for one release and for all of them together.
pub data Order { own: Flow = 0, total: Amount = 0 } where own <= total

// The release is the flow that was ordered, if the dam filled every order. If it didn't, they all
// fall short in the same proportion, so that no water is counted for two of them.
pub fn leaving_dam(measured: Hour, order: Order) -> Water {
  claim is_share(result.release, order.own, order.total, measured.flow)
  claim result.release <= measured.flow and result.release <= order.own
  claim result.total() == measured.flow

  // **Alone.** With no other order, it's the lesser of its own and the dam's flow.
  claim if order.own == order.total { result.release == min(measured.flow, order.own) }

  release = portion(order.own, order.total - order.own, min(measured.flow, order.total))
  Water { release, other: measured.flow - release, quality: measured.quality }
}

// The share is one order's part of a dam's flow, rounded down.
pub spec fn is_share(share: Int, own: Int, total: Int, flow: Int) -> Bool {
  if total <= flow { share == own } else { share * total <= own * flow < (share + 1) * total }
}

pub proof fn shares_add_up(shares: [Int], orders: [Int], total: Int, flow: Flow) {
  require shares.size == orders.size
  require every i, share in shares { is_share(share, orders[i], total, flow) }
  claim if total <= flow {
    shares.sum() == orders.sum()
  } else {
    shares.sum() * total <= orders.sum() * flow <= (shares.sum() + shares.size) * total
  }

  last = shares.size - 1
  if last >= 0 { shares_add_up(shares[..last], orders[..last], total, flow) }
}

pub fn from_tributary(measured: Hour) -> Water {
  claim result.release == 0 and result.other == 0 and result.tributary == measured.flow

  Water { tributary: measured.flow, quality: measured.quality }
}

// Returns how much of one kind of water is in a sample from a mixture, rounded down.
fn portion(kind: Amount, rest: Int, sample: Int) -> Amount {
  require 0 <= rest <= 1 << 51 and 0 <= sample <= kind + rest
  claim never panics
  claim result <= kind and 0 <= sample - result <= rest
  claim result * (kind + rest) <= kind * sample

  if sample == 0 { return 0 }
  kind.mul_div(sample, kind + rest, :floor) else panic("a portion is no more than the whole")
}

// Works out the origin of the flow that was measured leaving a reach, given what was due to arrive.
//
// Tributary water is taken to arrive in full, so only the dam's water bears losses. Sharing them
// with the tributaries would let a rising tributary raise the release's credit. Any flow beyond
// what was due must come from a tributary that has no gauge.
pub fn identify(due: Water, measured: Amount) -> Water {
  claim never panics
  claim result.total() == measured and result.quality == due.quality
  claim result.release <= due.release

  // **Tributaries.** The dam is only credited with flow that the tributaries can't account for.
  claim result.release + result.other <= max(measured - due.tributary, 0)

  // If no water was lost, the release is credited in full.
  claim if measured >= due.total() { result.release == due.release }

  from_dam = (measured - due.tributary).clamp(0, due.release + due.other)
  release = portion(due.release, due.other, from_dam)
  Water { release, other: from_dam - release, tributary: measured - from_dam, quality: due.quality }
}

// However much more a tributary brings, the credit doesn't rise, whether or not it all arrives.
pub proof fn a_rising_tributary_earns_nothing(
  due: Water,
  measured: Amount,
  rise: Amount,
  arrived: Amount,
) {
  require arrived <= rise and due.tributary + rise <= 1 << 50 and measured + arrived <= 1 << 50

  claim identify(Water { ..due, tributary: due.tributary + rise }, measured + arrived).release
    <= identify(due, measured).release
}

// Two releases that are mixed in the same water are together credited with no more of an hour's
// flow than the tributaries leave. To each, the other is part of the dam's other water.
pub proof fn mixed_releases_share_the_flow(first: Water, second: Water, measured: Amount) {
  require first.total() == second.total() and first.tributary == second.tributary
  require second.release <= first.other

  claim identify(first, measured).release + identify(second, measured).release
    <= max(measured - first.tributary, 0)
}

// Takes an outlet's flow from water that's well mixed.
fn Water.draw(edit self, outlet: Hour) -> Water {
  proved require outlet.flow <= @total()
  claim never panics
  claim result.total() == outlet.flow and @total() == (old self).total() - outlet.flow
  claim result.release + @release == old @release and result.other + @other == old @other
  claim result.quality == @quality and @quality == old @quality

  release = portion(@release, @other + @tributary, outlet.flow)
  other = portion(@other, @tributary, outlet.flow - release)
  tributary = outlet.flow - release - other
  @release -= release
  @other -= other
  @tributary -= tributary
  Water { release, other, tributary, quality: @quality }
}

// A gap at any site leaves the whole reach's balance unknown, so nothing can be credited.
pub fn is_on_record(due: Water, outlets: [Hour]) -> Bool {
  not due.quality.has_gap and outlets.all(outlet => not outlet.quality.has_gap)
}

// In an hour that can't show a loss, the release that isn't credited is unverified. Besides a gap,
// that's so if water is due that passed a gauge unverified. It's taken to arrive in full, as a
// tributary's is, so it can make the release seem to be lost.
pub fn can_show_loss(due: Water, outlets: [Hour]) -> Bool {
  is_on_record(due, outlets) and not due.has_unverified
}

pub spec fn has_gap_in(due: Water, outlets: [Hour]) -> Bool {
  due.quality.has_gap or any outlet in outlets { outlet.quality.has_gap }
}

// The most of the outlets' flow that can be shown to be the dam's.
pub spec fn room_for_dam(due: Water, outlets: [Hour]) -> Int {
  if has_gap_in(due, outlets) { return 0 }
  max(outlets.sum(outlet => outlet.flow) - due.tributary, 0)
}

// Each share is its outlet's flow, and all but the dam's part goes on as tributary water. A mark or
// an estimate anywhere is on every share, and an outlet's own gap goes on with its water.
pub spec fn are_shares(shares: [Water], due: Water, outlets: [Hour]) -> Bool {
  opaque

  has_gap = has_gap_in(due, outlets)
  is_marked = due.quality.is_marked or any outlet in outlets { outlet.quality.is_marked }
  is_estimated = due.quality.is_estimated or any outlet in outlets { outlet.quality.is_estimated }
  credited = shares.sum(share => share.release)

  shares.size == outlets.size
    and credited <= due.release
    and credited + shares.sum(share => share.other) <= room_for_dam(due, outlets)
    and (if not has_gap and outlets.sum(it => it.flow) >= due.total() {
      credited == due.release
    } else {
      true
    })
    and every i, share in shares {
      share.total() == outlets[i].flow
        and share.quality
          == if has_gap { outlets[i].quality } else { Quality { is_marked, is_estimated } }
    }
}

// Returns the water that leaves by each outlet, which is a pump, a wetland or the river itself.
pub fn divide(due: Water, outlets: [Hour]) -> List<Water> {
  claim result.size == outlets.size
  claim every i, outlet in outlets { result[i].total() == outlet.flow }
  claim are_shares(result, due, outlets)

  spec credited = result.sum(water => water.release)
  spec measured = outlets.sum(outlet => outlet.flow)
  spec has_gap = has_gap_in(due, outlets)

  // **Credit.** The outlets together get no more of the release than was due, and none of the flow
  // that the tributaries account for. They get all of it if nothing was lost, and none in a gap.
  claim credited <= due.release
  claim credited <= max(measured - due.tributary, 0)
  claim if not has_gap and measured >= due.total() { credited == due.release }
  claim if has_gap { credited == 0 }

  // Dividing adds nothing to what `identify` credits, so the lemma about that holds here too.
  claim if not has_gap and measured <= 1 << 50 { credited == identify(due, measured).release }

  if not is_on_record(due, outlets) { return outlets.map(from_tributary) }

  var pool = identify(due, outlets.sum(outlet => outlet.flow))
  if outlets.any(outlet => outlet.quality.is_marked) { pool.quality.is_marked = true }
  if outlets.any(outlet => outlet.quality.is_estimated) { pool.quality.is_estimated = true }

  spec whole = pool
  var shares = List<Water>()
  for i, outlet in outlets {
    invariant shares.size == i and pool.total() == outlets[i..].sum(it => it.flow)
    invariant shares.sum(water => water.release) + pool.release == whole.release
    invariant shares.sum(water => water.other) + pool.other == whole.other

    shares.push(pool.draw(outlet))
  }

  shares
}

// Returns the water that goes on to the next reach, given the share of the gauge at the foot.
//
// A gauge that's beyond its curve may understate the flow, and the tributary water that it missed
// could pass for the release further down. So then all that was due goes on, and so does any gap.
// One that's silent may miss any amount, so that's a gap below it even when it's out of service.
pub fn past_gauge(share: Water, due: Water, gauge: Hour, can_show_loss: Bool) -> Water {
  claim result.release == share.release and result.other == share.other

  // **Unverified.** Any water that goes on from an hour that can't show a loss is unverified.
  claim result.has_unverified == (not can_show_loss and result.total() > 0)

  claim result.quality.is_marked or not share.quality.is_marked
  claim if gauge.quality.is_marked {
    result.tributary >= max(share.tributary, due.tributary)
  } else {
    result.tributary == share.tributary and result.quality.is_marked == share.quality.is_marked
  }

  claim result.quality.has_gap
    == (share.quality.has_gap
      or gauge.is_excused
      or (gauge.quality.is_marked and due.quality.has_gap))

  claim result.quality.is_estimated
    == (share.quality.is_estimated or (gauge.quality.is_marked and due.quality.is_estimated))

  var onward = share
  if gauge.is_excused { onward.quality.has_gap = true }
  if gauge.quality.is_marked {
    onward.tributary = max(share.tributary, due.tributary)
    onward.quality = onward.quality.with_flaws_of(due.quality)
  }

  onward.has_unverified = not can_show_loss and onward.total() > 0
  onward
}
