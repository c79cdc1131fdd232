# Notes

## Rules that must always hold
1. Every height is converted with the curve that was in force when it was measured, however late the height or the curve arrives.
2. A value from beyond its curve is marked, and so is a wetland's flow that a shift more than doubles. An estimate removes no mark.
3. The release credited downstream never exceeds what left the dam, for one release or for several together.
4. Tributary water is never credited to the release, as far as the readings show it. "Limits" in README.md, and "Rounding" below, say where they don't.
5. A wetland's day is called enough only if readings that aren't withdrawn show it.
6. A reading that was acknowledged is never lost, changed or counted twice.
7. Nobody but a site's own gauge can send its readings. Only a manager can enter sites, curves, releases and repairs, and only a manager or a crew can enter gaugings.
8. Two gaugings in a row under one curve that disagree in the same direction always shift it, unless one is passed over, or was already used for the shift before.
9. A site that's added later changes none of a report's totals, if it was silent, out of service and without an estimate in every hour that its `gaps` could count.
10. An estimate never passes for a measurement: apart from rounding, a line's `release` less its `estimated` is no more than it would get with no estimates.
11. Taking back a repair restores every answer.
12. No report depends on the order in which different releases were entered, or on a release that doesn't share its dam and its days.
13. If a report has `unverified` water, some line has `gaps`, unless a river's gauge was out of service.

## Other rules
### Readings
- A second value for the same site and time is refused, even if the first is withdrawn. So a faulty reading can't be corrected.
- A datagram whose key is cancelled while it's waiting to be saved gets `ERR login`.
- A reading stands until the next, for three hours at most. An hour that readings and estimates don't wholly cover is a gap, and its uncovered part counts as dry. One hour may count in all of `gaps`, `beyond` and `filled`.
- A height from before its site's first curve is kept, and is a gap until a curve covers it.
- GAPS cuts a run off at either end of the days that were asked for.

### Curves and gaugings
- A curve is straight between its points, and both height and flow have to rise. Beyond it, the nearest line is extended, as far down as zero. If that would be over the greatest flow, there's no flow.
- A gauging is compared with the curve, as shifted so far, if its flow or its height is within that, both ends included. For a flow outside the curve, the curve's height is read off the extended line, rounded down to a millimetre. It agrees if the curve is within 10% of its flow or 1 cm of its height.
- A gauging whose height and flow are both outside the curve is `beyond`, and is passed over. So is one whose flow is outside the curve, if the extended line's height, with the shift so far, is outside the limits on heights.
- A shift moves the whole curve, by the mean of the two gaugings' differences in height, and doesn't lengthen it. A newly entered curve starts afresh.
- A shift is dated from the first gauging that showed it. A manager who knows that the bed moved sooner can enter a curve with an earlier date.
- Nothing records who entered or removed a gauging.
- Only a wetland's height that's within the shifted curve can be `shifted`. Its flow is compared with that of the curve as entered, which is extended if need be. It keeps its flow, and counts everywhere as a height beyond the curve does.

### Service
- Outside its periods, a site is taken to be dry while it's silent and has no estimate. Its readings and estimates still count, and a reading that's withdrawn or gives no flow is still a gap.
- While a river's gauge is taken to be dry, its reach is settled as if it had no gauge. For the reach below, an hour that its readings and estimates don't wholly cover is still a gap, so the release that passed in part of that hour is unverified there.

### Repairs
- A withdrawn reading gives no flow and no mark, and is a gap for as long as it stands.
- A withdrawal goes by when a reading was measured. So one from just before it still stands into its period, and the last that's withdrawn is a gap past its end. The reading before a withdrawn one stands no longer than it did.
- An estimate counts as a reading would. If it's used for even a second of an hour, all credit that depends on that hour is `estimated`.
- Two repairs of a kind at a site may touch but not overlap, and one with the same `from` replaces the old. Taking back the new one doesn't bring the old one back. Removing a site takes its repairs with it.
- A repair is listed with the name of the manager who last entered it, as the token gives it, even if it has a space.
- A reason's characters are Unicode code points, and its words are kept with one space between them.

### Following a release
- Accounts are settled by the hour, up to the last whole one, and so is each release's share of the dam's flow. No order comes first, so entering, replacing or removing one release can change another's report.
- The release shares losses in proportion with the dam's other water, which includes the other releases. Every outlet of a reach takes the same mixture.
- Water that passes a gauge in an unverified hour counts as a tributary's from there on. In every hour when any of it could be due at the foot of a reach below, the release that isn't credited there is `unverified`. A gauge that reads no flow in an hour passes none of it on.
- Reports, shifts and verdicts are worked out afresh each time. So late readings, repairs, backdated curves, corrected travel times and a wetland's new need all apply to the past, and no earlier version is kept.

### Tributaries
- Tributary water is taken to arrive in full, and the dam's water bears all of a reach's losses. The credit is then a lower bound, and in a tributary's flood it can be well below the truth. Flow beyond what was due counts as a tributary's.
- A tributary that's above its curve is a gap, since its flood may be larger than it looks. With an estimate, it counts as that or the highest flow of the curve that was in force, whichever is more. If the height is withdrawn, it counts as the estimate.
- A tributary that's below its curve counts as the curve's lowest flow, since it can't be more. A report's `all` has that flow, though FLOWS shows the extended line. So begin a creek's curve at zero flow.
- A river's gauge that's beyond its curve may understate the flow. So all of the tributary water that was due there goes on to the next reach, even if pumps and wetlands took some. If what was due had a gap, so does what goes on.

### The river's end
- A reach is watched if its gauge, or one of its pumps or wetlands, has service, an estimate or a reading for any second when the release could be passing, past or to come. A reading counts for as long as it stands, even if it's withdrawn or gives no flow.
- Unwatched reaches at a river's end leave the totals and the lines above as they'd be without them. Their own lines stay, with nothing lost, unverified or travelling. If no reach was watched, all that was released has `passed`.
- On such a reach, a site's `beyond`, `gaps` and `filled` allow for the spreads of all the reaches below.

### Wetlands
- "Enough flow" counts all of a wetland's water. Only the volume delivered is limited to the release.
- A height beyond a wetland's curve can show that a day had enough, by the extended line.
- A day with gaps has enough flow only if the flow on record is enough by itself. Otherwise it's unknown, and ends a spell. Of equal spells, the earliest is given.
- A report's spell counts the whole of every day that's touched by the hours when the release could be passing. So it can include a day whose water all came before or after the release.
- `with_estimates` and `days_with_estimates` count any time that's still a gap as dry.
- A wetland's periods of service don't bear on its days, so there its silence is always a gap.

### Rounding
- A release's share of the dam's flow is rounded down, by less than 0.001 ML a day. What's left over belongs to no release.
- Hourly means are rounded down, so about 0.001 ML a day of each tributary can be credited.
- A report's volumes are rounded down, so they may miss their total by a few thousandths.
- Each report rounds by itself. So if several releases are all of a wetland's water, their credits can add up to slightly more than it measured: about 0.001 ML for each day on which they mix, and for each release, reach and outlet on the way.

### The layout
- A river doesn't fork. A tributary that has its own dam is a second river, and its water is tributary water to the first.
- A site or a reach can't be moved. A site can't be removed if it has readings, releases or a reach below it, nor a reach if it has sites.
- `REMOVE SERVICE` for a site that doesn't exist gets `no_entry`, as `REMOVE CURVE` does.
