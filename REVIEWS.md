# Reviews
These describe the server as it was on their dates, and the owner has since answered them. The first review's bug and its questions 1 and 3 are mended. So is the second's question 1, and the dry wetland in its question 2. The rest stand as built, and README.md or NOTES.md gives each limit.

## 2027-01-09, after releases came to share days
One bug was found. Everything below was seen on the built server. Days are in 2025 and +10:00, every curve is `0:0 1:1000` unless it's given, and a steady site reports every three hours from midnight.

### What was tried
- 300 drawn rivers with shared days, gaps, marks, repairs and days of service, against a model written from NOTES.md. Every credit, loss and unverified volume agreed to within 0.006 ML.
- Orders of 0 and 10,000,000, 300 releases on one day, a release under way, the years 0 and 9999, other UTC offsets, and odd numbers, times and reasons.
- Strangers, a crew's forbidden commands, a cancelled key, another site's key, repeated and oversized datagrams, and a command cut short.
- Reports while a shared release came and went, eight overlapping withdrawals at once, and two servers on one folder. Eight kills lost none of 840 acknowledged readings. A journal cut in half is refused, and a folder behind a link works.
- 249 reaches at the greatest flow, which took a second to report, and a site with 1,000 long curves and 5,000 gaugings.

### Bug: an upstream site's silence on another day turns delivered water into `lost`, with no warning
```text
DAM top
REACH upper top 0 1
GAUGE bridge upper
REACH lower bridge 0 48
WETLAND lagoon lower 100
RELEASE spring top 2025-10-01 2025-10-01 400
```
From 28 September to 4 October, top and bridge are steady at 400 ML/day, and lagoon at 200. The report has `delivered=199.999 lost=200.000 unverified=0.000`. Now add a pump that was retired before the release began, and has no readings:
```text
PUMP farm upper
SERVICE farm 2025-01-01 2025-09-30
```
- **The right answer** is the same totals. By rule 9 in NOTES.md, and by README.md, a site changes no total if it was silent and out of service whenever the release could be passing. And what can't be shown for want of readings is meant to be `unverified`, apart from losses.
- **The program gives** `delivered=111.348 lost=288.651 unverified=0.000`. Every site's line has `gaps=0` and `marked=0.000`, and the bridge still has `release=400.000`. So 44% of the delivery is called lost, and nothing says that a reading is missing.

These give the same figures, to within 0.001 ML, and no warning either:
- A new pump or creek on upper, with `SERVICE … 2025-10-02 2099-12-31` and no readings yet.
- A pump on upper that reads 0 throughout, but is silent on 30 September. If it reports only on 1 October, the totals have `delivered=0.000 lost=400.000 unverified=0.000`.
- A creek on upper, with the curve `0:0 1:1`, that's dry but for 1.1 m on 30 September. Its line has `beyond=0`.

NOTES.md does say that water which passes a gauge in an unverified hour counts as a tributary's, but not that this can overrule rule 9. If the bridge itself has the gap on 30 September, the report does warn, with `unverified=295.833`.

### For the owner to decide
These follow README.md or NOTES.md, but could hurt.

1. **Should a site's line cover the hours that the report rests on?** It covers those when the release could be passing, which for a creek ignores its own travel. Take README.md's example with `TRIBUTARY creek macquarie 24 1`, so that the creek's water of 1 October is what matters. The report has `unverified=400.000`, but every line has `gaps=0`. If the creek was above its curve that day, it has `beyond=0`. With an estimate of 100, the totals have `estimated=320.000`, but every line has `filled=0`. Likewise, if the reach's spread is 24 and the dam reports only on the release's day, 383 of 400 ML is unverified, with `gaps=0` everywhere.
2. **Should a report say that the dam didn't fill the orders?** On the ticket's river, a release of 600 has `delivered=900.000`. Send it again under a mistyped name, and it has `delivered=450.000`. Both commands get a plain `OK`, and the report gives neither the order nor the other release. This goes with NOTES.md's open question.
3. **Should a site have more than one period of service?** A second SERVICE replaces the first. A creek that was silent in its 2025 season left 400 ML unverified. Once its 2026 season was entered, the old report had `delivered=400.000`, unmarked, since the creek then counted as dry.
4. **May a gauging count towards two shifts?** Gaugings of 500 ML/day at 0.6, 1.4 and 1.4 m get `suspect`, `shifted` and `suspect`. The last two are in a row and both above the shifted curve, yet 1.4 m then gives `900.000 within` until a fourth is made. README.md gives this exception, but rule 8 doesn't.
5. **Should `--utc-offset` be saved with the data?** Restarting with another one moves every release's days, with no warning. From +10:00 to +08:00, state's `released` in the ticket's case 1 went from 900 to 875.

These gaps are already described, and the owner has accepted most of them. Each behaved as described:
- A creek that rises between readings had 55 ML credited, unmarked, to a release that all soaked away.
- A creek at 1,300 ML/day, above its curve and with an estimate of 0, had 300 ML credited, as marked and estimated.
- Once the bridge was retired, 280 of a release's 300 ML was `lost` above it, while the lagoon below ran at 560.
- A day's gap at the dam lowered `released` from 900 to 600, with `unverified=0.000`. Only the dam's `gaps=24` shows it.
- Rounding gave 300 releases on one day 100.2 ML in all, at a wetland that measured 100.

## 2027-01-09, a second look
No new bug was found, though the first question below comes close. **The bug above is still there,** with the same figures. This review looked at curves, gaugings, storage and load, on the built server, with the same conventions as above.

### What was tried
- 600 drawn wetlands at +10:00, +09:30 and -03:00, against a model of NOTES.md's rules. They had several curves, over 300 shifts in all, repairs and irregular readings, entered in any order. Every line of GAUGINGS, FLOWS, GAPS and WATERING agreed.
- Data that was saved by the first version, and by the last before shared days, after a stop and after a kill. Listings and keys survived. 80 releases that had their days to themselves reported exactly as before shared days.
- Each file of a folder with 3 million readings was removed, halved or had a bit changed. The server refused to start, answered `ERR down`, or gave the same answers. Writes got `ERR down` once the folder was moved, removed or replaced in use, or the journal couldn't grow. 30 kills lost none of 8.8 million acknowledged readings.
- A year of readings each minute from 150 sites, or 79 million. A report took 37 s, and eight at once took 195 s and under 400 MB, while other tests ran. No gauge waited over 0.04 s.
- Signatures cut short, empty datagrams, a leap second, times before 1970, 2,000 commands sent without waiting, 900 idle strangers, 30 slow readers, replaying SITES, and removing a site with all the entries that it has room for.
- The limit on wrong tokens wasn't tried, since it doesn't apply to a local address.

### For the owner to decide
Questions 1 to 4 each start afresh from this river. From 1 to 3 October, top is steady at 400 ML/day, bridge at 250 and lagoon at 120. The report has `delivered=360.000 passed=750.000 lost=90.000`, and lagoon has `days=3`.
```text
DAM top
REACH upper top 0 1
GAUGE bridge upper
WETLAND lagoon upper 100
RELEASE spring top 2025-10-01 2025-10-03 400
```
1. **Should extending a river change its old reports?** Next year, add a gauge further down, by `REACH lower bridge 0 1`, `GAUGE weir lower` and `SERVICE weir 2026-06-01 2099-12-31`. Spring now has `passed=0.000 lost=840.000`, with `gaps=0` everywhere. Once the weir has a reading, that can't be taken back. Rule 9 is meant to stop a new gauge from doing this. It isn't counted as a bug only because the REACH alone does it, and README.md says that water past a silent gauge counts as lost. But a gauge can't be added there without a reach, and a reach has no days of service.
2. **Should a shift be limited, or show in a report?** Both of these follow the rules, and leave every line with `marked=0.000` and `beyond=0`:
   - Lagoon reads 0 m throughout, so `delivered=0.000`. In March a crew twice measured 900 ML/day at 0.8 m. That moves the foot of the curve too, so the dry lagoon has `delivered=300.000` and `days=3`, and WATERING says `enough flow=100.000 data=good`.
   - A gauging of 100 ML/day at 0.115 m in March 2025 is `suspect`. In March 2026, a crew types 0.19 m for 0.09, with 90 ML/day. The two are 15 and 100 mm off, and a year apart, but shift the curve from March 2025. Spring then has `delivered=189.000` and `days=0`. Nothing records who entered or removed a gauging.
3. **Should a wetland's need be dated?** Sending `WETLAND lagoon upper 150` for a new season takes spring's spell from `days=3` to `days=0`. NOTES.md says that corrected travel times apply to old reports, but doesn't mention needs.
4. **May a spell count hours when the release couldn't be passing?** It counts the whole of every day that those hours touch. With `REACH upper top 1 1`, a release on 1 October alone has `days=2`. In another run with that delay, the lagoon was dry until a creek rose at 03:00 on 2 October, after the release had passed. Its line had `release=0.000`, `all=0.000` and `days=1`.
5. **Should one bad value refuse a whole datagram?** A pump sent a day's eight readings, and one was `-0.001`. It got `ERR bad_flow` with only the first time, and none was saved. `NaN` and `0.30000000000000004` do the same. README.md doesn't tell a gauge to send the rest again without it.

These gaps are already described, and the last review didn't try them. None gave a mark or a gap:
- A release of 400 ML that all arrived, but six hours later than its reach's delay, had `delivered=300.000 lost=100.000`.
- A creek's water that arrived six hours later than its travel says had 100 ML credited, to a release that all soaked away. README.md says that the credit relies on travel times, but NOTES.md's list of exceptions to rule 4 leaves this out.
- With a release of 200 ML, a creek's 800 and a wetland that got 800, the report had `delivered=0.000`. A loss shared in proportion would give 160.
