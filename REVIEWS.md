# Reviews

## 2027-01-09, after releases came to share days
One bug was found. Everything below was seen on the built server. Days are in 2025 and +10:00, every curve is `0:0 1:1000` unless it's given, and a steady site reports every three hours from midnight.

### What was tried
- 300 drawn rivers with shared days, gaps, marks, repairs and days of service, against a model written from NOTES.md. Every credit, loss and unverified volume agreed to within 0.006 ML.
- Orders of 0 and 10,000,000, 300 releases on one day, a release under way, the years 0 and 9999, other UTC offsets, and odd numbers, times and reasons.
- Strangers, a crew's forbidden commands, a cancelled key, another site's key, repeated and oversized datagrams, and a command cut short.
- Reports while a shared release came and went, eight overlapping withdrawals at once, and two servers on one folder. Eight kills lost none of 840 acknowledged readings. A journal cut in half is refused, and a folder behind a link works.
- 249 reaches at the greatest flow, which took a second to report, and a site with 1,000 long curves and 5,000 gaugings.

### Bug: an upstream site's silence on another day turns delivered water into `lost`, with no warning
```text
DAM top
REACH upper top 0 1
GAUGE bridge upper
REACH lower bridge 0 48
WETLAND lagoon lower 100
RELEASE spring top 2025-10-01 2025-10-01 400
```
From 28 September to 4 October, top and bridge are steady at 400 ML/day, and lagoon at 200. The report has `delivered=199.999 lost=200.000 unverified=0.000`. Now add a pump that was retired before the release began, and has no readings:
```text
PUMP farm upper
SERVICE farm 2025-01-01 2025-09-30
```
- **The right answer** is the same totals. By rule 9 in NOTES.md, and by README.md, a site changes no total if it was silent and out of service whenever the release could be passing. And what can't be shown for want of readings is meant to be `unverified`, apart from losses.
- **The program gives** `delivered=111.348 lost=288.651 unverified=0.000`. Every site's line has `gaps=0` and `marked=0.000`, and the bridge still has `release=400.000`. So 44% of the delivery is called lost, and nothing says that a reading is missing.

These give the same figures, to within 0.001 ML, and no warning either:
- A new pump or creek on upper, with `SERVICE … 2025-10-02 2099-12-31` and no readings yet.
- A pump on upper that reads 0 throughout, but is silent on 30 September. If it reports only on 1 October, the totals have `delivered=0.000 lost=400.000 unverified=0.000`.
- A creek on upper, with the curve `0:0 1:1`, that's dry but for 1.1 m on 30 September. Its line has `beyond=0`.

NOTES.md does say that water which passes a gauge in an unverified hour counts as a tributary's, but not that this can overrule rule 9. If the bridge itself has the gap on 30 September, the report does warn, with `unverified=295.833`.

### For the owner to decide
These follow README.md or NOTES.md, but could hurt.

1. **Should a site's line cover the hours that the report rests on?** It covers those when the release could be passing, which for a creek ignores its own travel. Take README.md's example with `TRIBUTARY creek macquarie 24 1`, so that the creek's water of 1 October is what matters. The report has `unverified=400.000`, but every line has `gaps=0`. If the creek was above its curve that day, it has `beyond=0`. With an estimate of 100, the totals have `estimated=320.000`, but every line has `filled=0`. Likewise, if the reach's spread is 24 and the dam reports only on the release's day, 383 of 400 ML is unverified, with `gaps=0` everywhere.
2. **Should a report say that the dam didn't fill the orders?** On the ticket's river, a release of 600 has `delivered=900.000`. Send it again under a mistyped name, and it has `delivered=450.000`. Both commands get a plain `OK`, and the report gives neither the order nor the other release. This goes with NOTES.md's open question.
3. **Should a site have more than one period of service?** A second SERVICE replaces the first. A creek that was silent in its 2025 season left 400 ML unverified. Once its 2026 season was entered, the old report had `delivered=400.000`, unmarked, since the creek then counted as dry.
4. **May a gauging count towards two shifts?** Gaugings of 500 ML/day at 0.6, 1.4 and 1.4 m get `suspect`, `shifted` and `suspect`. The last two are in a row and both above the shifted curve, yet 1.4 m then gives `900.000 within` until a fourth is made. README.md gives this exception, but rule 8 doesn't.
5. **Should `--utc-offset` be saved with the data?** Restarting with another one moves every release's days, with no warning. From +10:00 to +08:00, state's `released` in the ticket's case 1 went from 900 to 875.

These gaps are already described, and the owner has accepted most of them. Each behaved as described:
- A creek that rises between readings had 55 ML credited, unmarked, to a release that all soaked away.
- A creek at 1,300 ML/day, above its curve and with an estimate of 0, had 300 ML credited, as marked and estimated.
- Once the bridge was retired, 280 of a release's 300 ML was `lost` above it, while the lagoon below ran at 560.
- A day's gap at the dam lowered `released` from 900 to 600, with `unverified=0.000`. Only the dam's `gaps=24` shows it.
- Rounding gave 300 releases on one day 100.2 ML in all, at a wetland that measured 100.
