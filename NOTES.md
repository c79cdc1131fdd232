# Notes

## Rules that must always hold
1. Every height is converted with the curve that was in force when it was measured, however late the height or the curve arrives.
2. A value from beyond its curve is marked, and so is a wetland's flow that a shift more than doubles. An estimate removes no mark.
3. The release credited downstream never exceeds what left the dam, for one release or for several together.
4. Tributary water is never credited to the release, as far as the readings show it. "Tributaries" below says where they don't.
5. A wetland's day is called enough only if readings that aren't withdrawn show it.
6. A reading that was acknowledged is never lost, changed or counted twice.
7. Nobody but a site's own gauge can send its readings. Only a manager can enter sites, curves, releases and repairs, and only a manager or a crew can enter gaugings.
8. Two gaugings in a row under one curve that disagree in the same direction always shift it, unless one is passed over, or was already used for the shift before.
9. A site that's added later changes none of a report's totals, if it was silent, out of service and without an estimate in every hour that its `gaps` could count.
10. An estimate never passes for a measurement: apart from rounding, a line's `release` less its `estimated` is no more than it would get with no estimates.
11. Taking back a repair restores every answer.
12. A release that has its days to itself reports as it would if there were no other.
13. No report depends on the order in which different releases were entered.
14. If a report has `unverified` water, some line has `gaps`, unless a river's gauge was out of service.

## Other rules
### Readings and curves
- A second value for the same site and time is refused, along with the rest of its datagram. So a faulty reading can be withdrawn, but not corrected.
- A datagram whose key is cancelled while it's waiting to be saved gets `ERR login`.
- A reply to a datagram gives only the site and the first time, and isn't signed.
- A reading or a gauging from more than ten minutes ahead of the server's clock is refused.
- A reading stands until the next, for three hours at most. An hour that readings and estimates don't wholly cover is a gap, and its uncovered part counts as dry. An hour that has both a gap and a mark counts in both `gaps` and `beyond`.
- A height from before its site's first curve is kept, and is a gap until a curve covers it.
- A curve is straight between its points, and both height and flow have to rise. Beyond it, the nearest line is extended, as far down as zero. If that would be over 10,000,000 ML/day, there's no flow.
- A gauging agrees if the curve is within 10% of its flow or 1 cm of its height.
- A gauging is compared with the curve, as shifted so far, if its flow or its height is within that, both ends included. For a flow outside the curve, the curve's height is read off the extended line, rounded down to a millimetre.
- A gauging is `beyond`, and passed over, if both its height and its flow are outside the curve. So it is if its flow is outside, and the extended line's height, with the shift so far, isn't from -100 to 3,000 m.
- A shift moves the whole curve, by the mean of the two gaugings' differences in height, and doesn't lengthen it. A newly entered curve starts afresh.
- To tell whether a wetland's height is `shifted`, the curve as entered is extended if the height is beyond it. That mark has no bearing on a gauging's verdict.
- A shift has no limit, and its two gaugings may be any time apart. So one mistyped gauging can pair with one from a year before, and change every report since. Nothing records who entered or removed a gauging.
- A shift is dated from the first gauging that showed it. A manager who knows that the bed moved sooner can enter a curve with an earlier date.
- Shifts and verdicts aren't saved, so these rules apply to every saved gauging, whenever it was entered.

### Repairs
- A withdrawal goes by when a reading was measured. So one from just before it still stands into its period, and the last that's withdrawn is a gap past its end. The reading before a withdrawn one stands no longer than it did.
- A withdrawn reading gives no flow and no mark, and is a gap even outside days of service. At a dam, that lowers what was `released`, as silence does.
- An estimate fills each second in which no reading gives a flow, in or out of service: silence, a withdrawn reading, or a height that gives none. It supplies nothing for a second that hasn't come.
- A tributary that's above its curve counts as the estimate or the highest flow of the curve that was in force for that height, whichever is more. If the height is withdrawn, it counts as the estimate.
- An hour in which an estimate was used for even a second counts in `filled`, and all credit that depends on that hour is `estimated`. It may count in `gaps` too.
- A repair that's replaced is gone, so taking back the new one doesn't bring it back. It's listed with the name of the manager who last entered it, which is as the token gives it, even if it has a space.
- A reason's characters are Unicode code points. A tab between its words is a space.
- GAPS cuts a run off at either end of the days that were asked for.

### Releases
- Any number of releases from a dam may share days.
- In each hour, a release is the flow that was ordered, if the dam's flow covered all of that day's orders. If it didn't, they share it in proportion to their orders, and none comes first. A release that's alone gets all of it. Entering, replacing or removing one release then changes the others' reports.
- A share of the dam's flow is rounded down, by less than 0.001 ML a day. What's left over belongs to no release.
- The release shares losses in proportion with the dam's other water, which includes the other releases. Every outlet of a reach takes the same mixture.
- Nothing is credited while a site has a gap. What was due is reported as unverified, apart from losses, and is credited if the readings arrive later, or an estimate fills the gap.
- Accounts are settled by the hour, so water that arrives sooner or later than its reach's travel says can count as lost. Flow beyond what was due counts as a tributary's.
- Outside its days of service, a site is taken to be dry only while it's silent and has no estimate. A height that gives no flow is still a gap.
- If a river's gauge, with its estimates, covers only part of an hour outside its days of service, that part counts in its own reach. The release that it shows is then unverified in the reach below.
- A river's gauge that's beyond its curve may understate the flow. So all of the tributary water that was due there goes on to the next reach, even if pumps and wetlands took some. If what was due had a gap, so does what goes on.
- Water that passes a gauge in an unverified hour counts as a tributary's from there on. In every hour when any of it could be due at the foot of a reach below, the release that isn't credited there is `unverified`, and not `lost`. A gauge that reads no flow in an hour passes none of it on.
- A reach is watched if any reading at one of its outlets stands, or will stand, for a second of the release's time there, even one that's withdrawn or gives no flow. If no reach of a river was watched, all that was released has `passed`.
- On an unwatched reach at a river's end, a site's `beyond`, `gaps` and `filled` allow for the spreads of all the reaches below. On the lines above, they leave those reaches out.
- A report goes up to the last whole hour. Its volumes are rounded down, so they may miss their total by a few thousandths.
- A report is worked out afresh each time, so late readings, repairs, backdated curves and corrected travel times all apply to it. No earlier version is kept.
- Each report rounds by itself. So if several releases are all of a wetland's water, their credits can add up to slightly more than it measured: about 0.001 ML for each day on which they mix, and for each release, reach and outlet on the way.

### Tributaries
- Tributary water is taken to arrive in full, and the dam's water bears all of a reach's losses. The credit is then a lower bound, and in a tributary's flood it can be well below the truth.
- A tributary that's above its curve is marked and, unless it has an estimate, counts as a gap, since its flood may be larger than it looks. One that's below its curve counts as the curve's lowest flow, marked, since it can't be more. A report's `all` has that flow, though FLOWS shows the extended line. So begin a creek's curve at zero flow.
- A creek counts as dry if it has no gauge, or is silent outside its days of service. If it does run, its water can hide a loss and be credited, unmarked, up to the release that was due.
- A creek's water that arrives sooner or later than its travel says can be credited, unmarked.
- Each reading stands until the next, so a creek's water can be credited, unmarked, if flows change between readings.
- A wetland's extended line may overstate its flow, and so pass a creek's water off as release. That's credited, and marked.
- Estimates count as readings do. So one that's too low for a creek or for the gauge above, or too high for an outlet, lets a creek's water be credited, as estimated.
- Hourly means are rounded down, so about 0.001 ML a day of each tributary can be credited.

### Wetlands
- "Enough flow" counts all of a wetland's water. Only the volume delivered is limited to the release.
- A height beyond a wetland's curve can show that a day had enough, by the extended line. WATERING marks such a day, and a spell counts it in `marked_days`.
- A day with gaps has enough flow only if the flow on record is enough by itself. Otherwise it's unknown, and ends a spell. Of equal spells, the earliest is given.
- A wetland's need isn't dated, so changing it changes the spells in old reports, and WATERING's verdicts.
- A report's spell counts the whole of every day that's touched by the hours when the release could be passing. So it can include a day whose water all came before or after the release.
- Estimates bear only on `with_estimates` and `days_with_estimates`. Those count any time that's still a gap as dry.
- A wetland's days of service don't bear on its spells, so there its silence is always a gap.

### The layout, and limits
- A river doesn't fork. A tributary that has its own dam is a second river, and its water is tributary water to the first.
- A site or a reach can't be moved. A site can't be removed if it has readings, releases or a reach below it, nor a reach if it has sites.
- Names are 1 to 32 lower-case letters, digits and hyphens. Heights are from -100 to 3,000 m, and a line may have 4,096 bytes.
- A delay may be 720 hours, a spread 240, a whole river 180 days and a release 366.
- There's room for 500 sites and 10,000 releases, and at each site 1,000 periods of service, 1,000 curves, 5,000 gaugings, 5,000 withdrawals and 5,000 estimates. Readings are limited only by the disk.
- FLOWS refuses to list more than 10,000 readings, and WATERING and GAPS more than 3,660 days.
