// Follows a release down a river, hour by hour. Every list of hours here covers the same period.
part specs/routing, proofs/routing

import ./hourly { Hour, Quality }
import ./sliding
import ./units { Flow, Spread, Travel }
import ./water { Order, Water }

// A sum of hourly flows. It's exact, and 24 of these units make a kilolitre.
pub type Volume = Int

pub data Tributary { travel: Travel, hours: List<Hour> }

// What was measured on a reach. If no gauge ends it, no water is known to pass its foot.
pub data Stretch {
  travel: Travel,
  tributaries: List<Tributary>,
  offtakes: List<List<Hour>>,  // Its pumps and wetlands.
  foot: List<Hour>,
}

// `marked` is the part of the volume that depends on a value from beyond a curve, and `estimated`
// the part that depends on an estimate. Some may be in both.
pub data Credit { volume: Volume = 0, marked: Volume = 0, estimated: Volume = 0 }

// What became of the release that entered a reach.
pub data Passage {
  offtakes: List<Credit>,
  passed: Credit,  // It went on past the foot.
  lost: Volume,
  unverified: Volume,  // It was due in a gap, or along with water from one further up.
  travelling: Volume,  // It isn't due until after the period.
}

pub data Account { released: Credit, passages: List<Passage>, trace: ProofOnly<Trace> }

pub spec fn release_in(stream: [Water]) -> Int { stream.sum(water => water.release) }
spec fn other_in(stream: [Water]) -> Int { stream.sum(water => water.other) }
spec fn tributary_in(stream: [Water]) -> Int { stream.sum(water => water.tributary) }
pub spec fn volume_of(credits: [Credit]) -> Int { credits.sum(credit => credit.volume) }

// All of the release that went no further than this reach.
pub spec fn ended_in(passage: Passage) -> Int {
  volume_of(passage.offtakes) + passage.lost + passage.unverified + passage.travelling
}

pub spec fn has_nothing_negative(passage: Passage) -> Bool {
  passage.lost >= 0
    and passage.unverified >= 0
    and passage.travelling >= 0
    and passage.passed.volume >= 0
    and every credit in passage.offtakes { credit.volume >= 0 }
}

fn Credit.add(edit self, water: Water) {
  @volume += water.release
  if water.quality.is_marked { @marked += water.release }
  if water.quality.is_estimated { @estimated += water.release }
}

fn credit_of(stream: [Water]) -> Credit {
  claim is_credit(result, stream)

  var credit = Credit {}
  for water in stream { credit.add(water) }
  credit
}

fn window_sums(stream: [Water], width: Spread, part: fn(Water) -> Size) -> List<Size> {
  claim result.size == stream.size + width - 1
    and result.sum() == width * stream.sum(it => part(it))
  claim every hour, sum in result { sum == window(stream, hour, width).sum(it => part(it)) }

  sliding.sums(stream.map(part), width)
}

// Returns whether the water that leaves in each hour has a flag, as it does if any that it was
// mixed from had it.
fn spread_flag(entering: [Water], spread: Spread, has_flag: fn(Water) -> Bool) -> List<Bool> {
  claim result.size == entering.size + spread - 1
  claim every hour, is_flagged in result {
    is_flagged == any it in window(entering, hour, spread) { has_flag(it) }
  }

  var flags = List.filled(entering.size + spread - 1, false), clear_from = 0
  for hour in 0..flags.size {
    // The latest water to have had the flag has all left by `clear_from`.
    invariant clear_from == 0
      or (clear_from - spread < hour
        and entering.get(clear_from - spread) is some(it)
        and has_flag(it))
    invariant every i, it in entering {
      if i < hour and has_flag(it) { i + spread <= clear_from }
    }

    if entering.get(hour) is some(it) and has_flag(it) { clear_from = hour + spread }
    flags[hour] = hour < clear_from
  }

  flags
}

// Spreads each hour's water evenly over that hour and the ones after it.
//
// What's rounded off the release is carried to the next hour, so none of it is made or lost.
// Tributary water is rounded up, so none of it can pass for the dam's.
fn spread_out(entering: [Water], spread: Spread) -> List<Water> {
  claim release_in(result) == release_in(entering)
  claim result.size == entering.size + spread - 1
  claim every hour, water in result { is_spread(water, window(entering, hour, spread), spread) }

  release = window_sums(entering, spread, it => it.release)
  other = window_sums(entering, spread, it => it.other)
  tributary = window_sums(entering, spread, it => it.tributary)
  marked = spread_flag(entering, spread, it => it.quality.is_marked)
  missing = spread_flag(entering, spread, it => it.quality.has_gap)
  estimated = spread_flag(entering, spread, it => it.quality.is_estimated)
  unverified = spread_flag(entering, spread, it => it.has_unverified)

  var leaving = List<Water>(), carried = 0
  for hour in 0..release.size {
    invariant 0 <= carried < spread
      and release_in(leaving) * spread + carried == release[..hour].sum()
    invariant leaving.size == hour
      and every i, water in leaving { is_spread(water, window(entering, i, spread), spread) }

    carried += release[hour]
    leaving.push(Water {
      release: carried / spread,
      other: other[hour] / spread,
      tributary: tributary[hour].ceil_div(spread),
      quality: Quality {
        is_marked: marked[hour],
        has_gap: missing[hour],
        is_estimated: estimated[hour],
      },
      has_unverified: unverified[hour],
    })

    carried %= spread
  }

  leaving
}

// Adds the water that enters a channel in each hour to what's due at its end.
fn carry(edit due: List<Water>, entering: [Water], travel: Travel) {
  claim release_in(due) == release_in(old due) + release_in(entering)
  claim due.size >= max((old due).size, entering.size + travel.delay + travel.spread - 1)
  claim every hour in 0..due.size {
    is_joined(due[hour], at(old due, hour), entering, travel, hour)
  }

  leaving = spread_out(entering, travel.spread)
  due.grow_to(travel.delay + leaving.size, Water {})
  for hour, water in leaving {
    invariant release_in(due) == release_in(old due) + release_in(leaving[..hour])

    due[travel.delay + hour].add(water)
  }
}

// Returns the water that's due at a reach's foot in each hour, which runs on past the period.
fn due_at_foot(entering: [Water], stretch: Stretch) -> List<Water> {
  claim release_in(result) == release_in(entering)
  claim result.size >= entering.size

  // **What's due.** It has the water and the flaws from above and from every tributary.
  claim every hour in 0..entering.size {
    is_due(result[hour], entering, stretch.travel, stretch.tributaries, hour)
  }

  var due = List<Water>()
  carry(edit due, entering, stretch.travel)
  for i, tributary in stretch.tributaries {
    invariant release_in(due) == release_in(entering) and due.size >= entering.size
    invariant every hour in 0..entering.size {
      is_due(due[hour], entering, stretch.travel, stretch.tributaries[..i], hour)
    }

    spec before = due
    joining = tributary.hours.map(water.from_tributary)
    carry(edit due, joining, tributary.travel)
    prove every hour in 0..entering.size {
      is_due(due[hour], entering, stretch.travel, stretch.tributaries[..i + 1], hour)
    } by {
      tributary_joins(
        due[hour],
        before[hour],
        entering,
        stretch.travel,
        stretch.tributaries,
        i,
        joining,
        hour,
      )
    }
  }

  due
}

// Replaces the water that enters a reach with the water that passes its foot.
fn follow_reach(
  edit stream: List<Water>,
  stretch: Stretch,
  edit ledger: ProofOnly<Ledger>,
) -> Passage {
  claim release_in(old stream) == ended_in(result) + release_in(stream)
  claim result.passed.volume == release_in(stream) and has_nothing_negative(result)
  claim is_followed(result, ledger, old stream, stretch) and stream == passing(ledger)

  hours = stream.size
  due = due_at_foot(stream, stretch)
  var offtakes = List.filled(stretch.offtakes.size, Credit {}), lost = 0, unverified = 0
  spec entering = stream
  ledger = proof_only([])
  stream.clear()
  for hour in 0..hours {
    invariant release_in(due[..hour])
      == volume_of(offtakes) + release_in(stream) + lost + unverified
    invariant lost >= 0 and unverified >= 0 and every credit in offtakes { credit.volume >= 0 }
    invariant ledger.size == hour and offtakes.size == stretch.offtakes.size

    // Every hour so far is settled, and the credits are the ledger's.
    invariant every i, entry in ledger { is_settled(entry, entering, stretch, i) }
    invariant stream == passing(ledger)
    invariant every i, credit in offtakes { is_credit(credit, outflow(ledger, i)) }
    invariant volume_of(offtakes) + release_in(stream) == ledger.sum(it => release_in(it.shares))
    invariant lost == ledger.sum(it => it.lost())
      and unverified == ledger.sum(it => it.unverified())

    outlets = stretch.offtakes.map(offtake => offtake[hour]) + [stretch.foot[hour]]
    shares = water.divide(due[hour], outlets)
    add_shares(edit offtakes, shares[..offtakes.size])
    can_show_loss = water.can_show_loss(due[hour], outlets)
    onward = water.past_gauge(shares[offtakes.size], due[hour], stretch.foot[hour], can_show_loss)
    stream.push(onward)
    spec entry = Settlement { due: due[hour], can_show_loss, shares, onward }
    prove passing(ledger + [entry]) == passing(ledger) + [onward]
    prove outlets == stretch.outlets(hour)

    ledger = proof_only(ledger + [entry])

    shortfall = due[hour].release - credit_of(shares).volume
    if can_show_loss { lost += shortfall } else { unverified += shortfall }
  }

  travelling = credit_of(due[hours..]).volume
  Passage { offtakes, passed: credit_of(stream), lost, unverified, travelling }
}

fn add_shares(edit credits: List<Credit>, shares: [Water]) {
  require credits.size == shares.size
  claim volume_of(credits) == volume_of(old credits) + release_in(shares)
  claim credits.size == (old credits).size
  claim every i, credit in credits { credit.volume >= (old credits)[i].volume }
  claim every i, credit in credits {
    credit.volume == (old credits)[i].volume + shares[i].release
      and credit.marked == (old credits)[i].marked + marked_release(shares[i])
      and credit.estimated == (old credits)[i].estimated + estimated_release(shares[i])
  }

  for i, share in shares { credits[i].add(share) }
}

// `ordered` has each hour's order, and the stretches are in order from the dam down.
pub fn follow_release(dam: [Hour], ordered: [Order], stretches: [Stretch]) -> Account {
  require dam.size == ordered.size

  spec left_the_dam = dam.sum(hour => hour.flow)
  spec passed_the_end = result.passages.last()?.passed.volume else result.released.volume

  // **Conservation.** The pumps, the wetlands and the river beyond the last reach are together
  // credited with no more than was released, and that's no more than left the dam or was ordered.
  claim result.passages.sum(passage => volume_of(passage.offtakes)) + passed_the_end
    <= result.released.volume
  claim result.released.volume <= left_the_dam
  claim result.released.volume <= ordered.sum(order => order.own)

  // **Balance.** All of the release is accounted for, and no entry hides a gain by being negative.
  claim result.passages.sum(passage => ended_in(passage)) + passed_the_end == result.released.volume
  claim every passage in result.passages { has_nothing_negative(passage) }

  // **Hour by hour.** The dam's water goes down each reach in turn, and is settled at each foot.
  claim is_dam_outflow(result.trace.from_dam, dam, ordered)
  claim is_credit(result.released, result.trace.from_dam)
  claim are_followed(result.passages, result.trace, stretches)

  var stream = List<Water>()
  for hour, measured in dam {
    // The release so far is no more than has left the dam.
    invariant release_in(stream) <= dam[..hour].sum(it => it.flow)
    invariant is_dam_outflow(stream, dam[..hour], ordered[..hour])

    stream.push(water.leaving_dam(measured, ordered[hour]))
  }

  released = credit_of(stream)
  var passages = List<Passage>()
  var trace: ProofOnly<Trace> = proof_only(Trace { from_dam: stream, ledgers: [] })
  for i, stretch in stretches {
    invariant are_followed(passages, trace, stretches[..i]) and stream == trace.entering(i)
    invariant passages.sum(passage => ended_in(passage)) + release_in(stream) == released.volume

    var ledger: ProofOnly<Ledger> = proof_only([])
    passages.push(follow_reach(edit stream, stretch, edit ledger))
    trace = proof_only(Trace { ..trace, ledgers: trace.ledgers + [ledger] })
  }

  Account { released, passages, trace }
}

// Take a release that enters a reach only from `start` until `end`.
pub proof fn credit_is_measured(
  passage: Passage,
  ledger: [Settlement],
  entering: [Water],
  stretch: Stretch,
  start: Int,
  end: Int,
) {
  require is_followed(passage, ledger, entering, stretch)
  require 0 <= start <= end and has_release_only_in(entering, start, end)

  spec first = start + stretch.travel.delay
  spec last = end + stretch.travel.delay + stretch.travel.spread - 1

  // **Timing.** It's credited only in the hours when it can have arrived, and at no outlet with
  // more than was measured there then.
  claim has_release_only_in(passing(ledger), first, last)
  claim passage.passed.volume <= flow_in(stretch.foot, first, last)
  claim every i, credit in passage.offtakes {
    credit.volume <= flow_in(stretch.offtakes[i], first, last)
  }

  // **Tributaries.** The credit all fits in the flow that their readings don't account for.
  claim volume_of(passage.offtakes) + passage.passed.volume
    <= range_list(0, ledger.size)
      .sum(hour => if first <= hour < last { stretch.beyond_tributaries(hour) } else { 0 })

  prove every hour, entry in ledger {
    is_bounded(entry.shares, stretch, hour, first <= hour < last)
  } by {
    settled_is_bounded(entry, entering, stretch, hour, start, end)
  }

  within_flow(passing(ledger), stretch.foot, first, last)
  prove every i, credit in passage.offtakes {
    credit.volume <= flow_in(stretch.offtakes[i], first, last)
  } by {
    within_flow(outflow(ledger, i), stretch.offtakes[i], first, last)
  }
}
