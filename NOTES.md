# Notes

## Open questions for the owner
1. **Who bears a reach's losses when a tributary is running?** The spec says that tributary water is never credited to the release. If losses were shared in proportion, a tributary that rose would raise the credit. So tributary water is taken to arrive in full, and the dam's water bears all of the loss. The credit is then a lower bound, and in a tributary's flood it can be well below the truth.
2. **What is credited while a gauge is silent?** Nothing, since nobody can show where that water went. It's reported as unverified, apart from losses, and is credited if the readings arrive later.
3. **When did a riverbed shift?** It's dated from the first gauging that showed it, though the bed moved some time before. A manager who knows better can enter a curve with an earlier date.
4. **Does a wetland's "enough flow" count only the release?** No, it counts all water, as the wetland would. Only the volume delivered is limited to the release.
5. **May a report change after it's been read?** Yes. It's worked out afresh each time, so late readings, backdated curves and corrected travel times all apply to it. No earlier version is kept, so save any report that's sent to someone.
6. **May rounding put releases in a row above a wetland's own volume?** For now, yes. Each report rounds by itself, so if several releases are all of a wetland's water, their credits can add up to slightly more than it measured: about 0.001 ML for each day on which they mix, and for each release, reach and outlet on the way. Their total never exceeds what left the dam. Always rounding down would stop it, but would show a loss on a river that had none. Hourly means are rounded down too, so about 0.001 ML a day of each tributary can be credited.
7. **Can a height beyond a wetland's curve show that a day had enough?** Yes, by the extended line, which may overstate the flow. WATERING marks such a day, and a spell counts it in `marked_days`. The alternative is to count no more than the curve's highest flow, and to call the day unknown if that isn't enough. That would also stop an overstated flow from passing a creek's water off as release, which for now is credited and marked.
8. **May a creek's rise between two readings be credited?** For now it can be, unmarked, since each reading stands until the next. Take a creek that's read every three hours and rises from 0 to 960 ML/day in a day, and a wetland that's read every 15 minutes. If a release of 400 ML all soaks away, 55 ML is still credited. So it is if the creek falls and the wetland is read less often. The alternative is to count a tributary as the higher of the readings on either side, and an outlet as the lower, which would show a loss whenever a flow changes. Until then, read all of a reach's sites often.
9. **Is a creek with no readings dry?** Yes, if it has no gauge, or is silent outside its days of service. If it does run, its water can hide a loss and be credited, unmarked, up to the release that was due. The alternative for a retired gauge is to leave its reach unverified.
12. **Should a reply say which datagram it's for, and be signed?** It gives only the site and the first time. A gauge that adds a reading to a datagram that it's repeating could take a late `OK` for the longer one, and anyone who can forge the server's address can fake an `OK`. Either way the gauge may drop a reading that was never saved. The alternative is to sign each reply together with its datagram's signature, which every gauge would have to check.

## Rules that must always hold
1. Every height is converted with the curve that was in force when it was measured, however late the height or the curve arrives.
2. A value from beyond its curve is marked.
3. The release credited downstream never exceeds what left the dam, for one release or for several together.
4. Tributary water is never credited to the release, as far as the readings show it (questions 6 to 9).
5. A wetland is never said to have had enough flow on a day when its readings don't show that.
6. A reading that was acknowledged is never lost, changed or counted twice.
7. Nobody but a site's own gauge can send its readings. Only a manager can enter sites, curves and releases, and only a manager or a crew can enter gaugings.
8. Two gaugings in a row under one curve that disagree in the same direction always shift it, unless one is passed over.
9. A gauge that's added later changes none of a report's totals, if it was silent and out of service whenever that release could be passing.

## Other rules
### Readings and curves
- A second value for the same site and time is refused, along with the rest of its datagram. So a faulty reading can't be corrected.
- A datagram whose key is cancelled while it's waiting to be saved gets `ERR login`.
- A reading or a gauging from more than ten minutes ahead of the server's clock is refused.
- A reading stands until the next, for three hours at most. An hour that isn't wholly covered is a gap, and its uncovered part counts as dry. An hour that has both a gap and a mark counts in both `gaps` and `beyond`.
- A height from before its site's first curve is kept, and is a gap until a curve covers it.
- A curve is straight between its points, and both height and flow have to rise. Beyond it, the nearest line is extended, as far down as zero. If that would be over 10,000,000 ML/day, there's no flow.
- A gauging agrees if the curve is within 10% of its flow or 1 cm of its height.
- A gauging is compared with the curve, as shifted so far, if its flow or its height is within that, both ends included. For a flow outside the curve, the curve's height is read off the extended line, rounded down to a millimetre.
- A gauging is `beyond`, and passed over, if both its height and its flow are outside the curve. So it is if its flow is outside, and the extended line's height, with the shift so far, isn't from -100 to 3,000 m.
- A shift moves the whole curve, by the mean of the two gaugings' differences in height, and doesn't lengthen it. A newly entered curve starts afresh.
- Shifts and verdicts aren't saved, so these rules apply to every saved gauging, whenever it was entered.

### Releases
- In each hour, the release is the flow that was ordered, or all of the dam's flow if that was less.
- A dam has one release on any day. To vary the flow, order several in a row.
- The release shares losses in proportion with the dam's other water. Every outlet of a reach takes the same mixture.
- Accounts are settled by the hour, so water that arrives sooner or later than its reach's travel says can count as lost. Flow beyond what was due counts as a tributary's.
- A tributary that's above its curve is marked and counts as a gap, since its flood may be larger than it looks. One that's below its curve counts as the curve's lowest flow, marked, since it can't be more. A report's `all` has that flow, though FLOWS shows the extended line. So begin a creek's curve at zero flow.
- Outside its days of service, a site is taken to be dry only while it's silent. A height that gives no flow is still a gap.
- If a river's gauge covers part of an hour outside its days of service, that part counts in its own reach. The release that it shows is then unverified in the reach below.
- A wetland's days of service don't bear on its spells, so there its silence is always a gap.
- A river's gauge that's beyond its curve may understate the flow. So all of the tributary water that was due there goes on to the next reach, even if pumps and wetlands took some. If what was due had a gap, so does what goes on.
- Water that passes a gauge in an unverified hour counts as a tributary's from there on.
- A report goes up to the last whole hour. Its volumes are rounded down, so they may miss their total by a few thousandths.
- A day with gaps has enough flow only if the flow on record is enough by itself. Otherwise it's unknown, and ends a spell. Of equal spells, the earliest is given.

### The layout, and limits
- A river doesn't fork. A tributary that has its own dam is a second river, and its water is tributary water to the first.
- A site or a reach can't be moved. A site can't be removed if it has readings, releases or a reach below it, nor a reach if it has sites.
- Names are 1 to 32 lower-case letters, digits and hyphens. Heights are from -100 to 3,000 m, and a line may have 4,096 bytes.
- A delay may be 720 hours, a spread 240, a whole river 180 days and a release 366.
- There's room for 500 sites and 10,000 releases, and at each site 1,000 curves and 5,000 gaugings. Readings are limited only by the disk.
- FLOWS refuses to list more than 10,000 readings, and WATERING more than 3,660 days.
