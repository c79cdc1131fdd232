# Did the Wetland Get Water

A server that shows how much of a dam's release reached the wetlands. Gauges send it heights over UDP, and it converts them to flows with dated curves, which it shifts when field crews find that a riverbed has moved. It follows each release down the river, through delays, tributaries and pumps. Managers read the volume delivered, the losses on the way, and how many days in a row each wetland had enough flow.

## Running it
```sh
stet build
export MANAGER_TOKENS=ann:change-this-manager-token CREW_TOKENS=bo:change-this-crew-token
tmp/main --listen 127.0.0.1:7000 --gauges 127.0.0.1:7001
```
The tokens are `name:token` pairs, with commas between them. `--data` names the folder for the records, which is `data` by default. Days begin at midnight in `--utc-offset`, which is `+10:00` by default. **That isn't saved with the data,** so restarting with another offset moves the days of every release and period of service, with no warning.

The TCP port isn't encrypted, so keep it on a trusted network or behind a tunnel. Datagrams are signed, so the UDP port can be public, but their replies aren't. Anyone who can forge the server's address can fake an `OK`, and a gauge may then drop a reading that was never saved.

This bash session releases 400 ML in a day. The marsh gets 420 ML on the next, but 100 of that came down the creek.
```bash
exec 3<> /dev/tcp/127.0.0.1/7000
ask() { echo "$*" >&3; read -r reply <&3; echo "$reply"; }
ask LOGIN change-this-manager-token
ask DAM burrendong
ask REACH macquarie burrendong 24 1
ask TRIBUTARY creek macquarie 0 1
ask WETLAND marsh macquarie 300
ask RELEASE spring burrendong 2025-10-01 2025-10-01 400

gauge() {  # Gives a site a curve and a key, and sends one height every three hours for a day.
  ask CURVE "$1" 2025-01-01T00:00:00+10:00 0:0 1:100 2:500
  key=$(ask KEY "$1" | cut -c4-)
  message="$1$(printf " $2T%s:00:00+10:00 $3" 00 03 06 09 12 15 18 21)"
  signature=$(printf %s "$message" | openssl dgst -sha256 -hmac "$key" -r | cut -c-64)
  exec 4<> /dev/udp/127.0.0.1/7001
  echo "$message $signature" >&4
  head -1 <&4
}
gauge burrendong 2025-10-01 1.75
gauge creek 2025-10-02 1
gauge marsh 2025-10-02 1.8

ask REPORT spring; head -5 <&3
```
```text
total released=400.000 delivered=320.000 pumped=0.000 passed=0.000 lost=80.000 unverified=0.000 travelling=0.000 estimated=0.000
dam burrendong release=400.000 marked=0.000 all=400.000 beyond=0 gaps=0 estimated=0.000 filled=0
reach macquarie lost=80.000 unverified=0.000 travelling=0.000
tributary creek release=0.000 marked=0.000 all=100.000 beyond=0 gaps=0 estimated=0.000 filled=0
wetland marsh release=320.000 marked=0.000 all=420.000 beyond=0 gaps=0 estimated=0.000 filled=0 days=1 from=2025-10-02 marked_days=0 days_with_estimates=1
```

Now say that the creek's sensor turns out to have been fouled from noon. Withdrawing those readings leaves a gap, and an estimate fills it. The credit for those hours then depends on that estimate, and the report says so.
```bash
ask WITHDRAW creek 2025-10-02T12:00:00+10:00 2025-10-03T00:00:00+10:00 sensor fouled
ask GAPS creek 2025-10-02 2025-10-02; head -1 <&3
ask ESTIMATE creek 2025-10-02T12:00:00+10:00 2025-10-03T00:00:00+10:00 140 from the next creek
ask REPORT spring; head -5 <&3
```
```text
OK
OK 1
2025-10-02T02:00:00Z 2025-10-02T14:00:00Z
OK
OK 5
total released=400.000 delivered=300.000 pumped=0.000 passed=0.000 lost=100.000 unverified=0.000 travelling=0.000 estimated=140.000
dam burrendong release=400.000 marked=0.000 all=400.000 beyond=0 gaps=0 estimated=0.000 filled=0
reach macquarie lost=100.000 unverified=0.000 travelling=0.000
tributary creek release=0.000 marked=0.000 all=120.000 beyond=0 gaps=0 estimated=0.000 filled=12
wetland marsh release=300.000 marked=0.000 all=420.000 beyond=0 gaps=0 estimated=140.000 filled=0 days=1 from=2025-10-02 marked_days=0 days_with_estimates=1
```

## The protocol
Heights are in metres, flows in ML/day and volumes in ML, to three places. A time is RFC 3339 in whole seconds, and a day is written as `2025-10-01`. A range of days includes both ends.

### Gauges, over UDP
    SITE TIME VALUE [TIME VALUE …] SIGNATURE

The value is a height, or from a pump a flow. The signature is the hex HMAC-SHA-256 of all that comes before the last space, with the text of the site's key as the key. A datagram may have 1,400 bytes.

The reply is `OK SITE TIME` once all of its readings are on disk, or `ERR REASON SITE TIME`, with the datagram's first time. A bad signature gets no reply. After silence or `ERR down`, send it again unchanged, since a reply can't tell apart two datagrams that begin with the same time: a late `OK` for one could be taken for a longer one that was never saved. Readings may be late, repeated or out of order. **One bad value refuses its whole datagram,** such as `NaN`, a negative flow or a fourth decimal place. The reply doesn't say which it was, so send the others again without it. **Every site has to report at least every three hours,** even an idle pump or a dry creek.

### Managers and crews, over TCP
A request is a line, and the first is `LOGIN token`. The reply is `OK …` or `ERR reason message`, and a listing is `OK n` followed by n lines. A line that isn't a command closes the connection. Crews can read everything, and enter or remove gaugings. The rest is for managers.

A river is a chain of reaches below a dam. Water that enters a reach begins to leave it `delay` hours later, and leaves evenly over `spread` hours. Tributaries, pumps and wetlands meet a reach at its foot. A river that ends in a wetland needs no gauge on its last reach.

| Command | What it does |
|-|-|
| `DAM site` | Adds the gauge on a dam's outflow |
| `REACH reach head delay spread` | Adds a reach that begins at a dam or a gauge |
| `GAUGE site reach` | Adds the gauge that ends a reach, below its pumps and wetlands |
| `TRIBUTARY site reach delay spread` | Adds a tributary's gauge, with its travel to the reach's foot |
| `PUMP site reach` | Adds a pump's meter |
| `WETLAND site reach need` | Adds the gauge on a wetland's inflow, and the mean flow that's enough in a day |
| `SERVICE site first last` | Adds a period in which a site other than a dam has to report, and replaces any of its others that share a day with it. Outside its periods its silence is taken for no flow, but any readings that it sends still count. A site with none always has to report |
| `KEY site` | Issues a site's key, and cancels its old one |
| `CURVE site time height:flow …` | Enters the curve that's in force from that time |
| `GAUGING site time height flow` | Enters a measured flow. Replies `agrees`, `suspect`, `shifted`, `beyond` or `no-curve`. Two in a row that disagree in the same direction shift the curve. One whose height and flow are both outside the curve is `beyond`, and is passed over |
| `RELEASE name dam first last flow` | Orders a steady flow on those days, which it may share with any number of other releases |
| `WITHDRAW site from until reason` | Sets aside the readings that were measured from `from` until just before `until`, including any that arrive later |
| `ESTIMATE site from until flow reason` | Supplies a steady flow for each second of that period in which no reading gives one. A dam can't have one, and `until` may be ten minutes ahead at most |
| `REMOVE SITE name`, `REMOVE REACH name`, `REMOVE RELEASE name`, `REMOVE SERVICE site first`, `REMOVE CURVE site time`, `REMOVE GAUGING site time`, `REMOVE WITHDRAWAL site from`, `REMOVE ESTIMATE site from` | Takes back a mistake. To correct one, just send its command again |

| Listing | Its lines |
|-|-|
| `SITES`, `RELEASES` | The commands that would declare them, with a site's periods of service in order of date |
| `CURVES site` | Each curve that was entered, and each shift from it in metres |
| `GAUGINGS site` | Each gauging, with its verdict as it now stands |
| `FLOWS site from until` | Each reading's time, height, flow and mark: `within`, `below`, `above`, `shifted`, `no-curve` or `metered`. One that's `withdrawn` has only the value that was sent |
| `REPAIRS site` | `withdrawal from until - name reason` or `estimate from until flow name reason`, in order of `from`, with the name of the manager's token |
| `GAPS site first last` | `from until` for each run of hours that a report would count in its `gaps`, up to the last whole hour |
| `WATERING wetland first last` | Whether each day was `enough`, `short` or `unknown`, and whether its data is `good`, `marked`, `missing` in part or `missing,marked`, all from readings alone, and its mean flow `with_estimates`. Then the longest spell, and `days_with_estimates` |
| `REPORT release` | The totals, and then the dam, and each reach with its sites |

### Shifted curves
A shift moves the whole curve, so gaugings in a flood can give a flow to a wetland that's dry. At a wetland, FLOWS marks a height `shifted`, in place of `within`, if its flow is more than twice what the curve as entered gives. It keeps its flow, and counts everywhere as a height beyond the curve does: in `marked`, `beyond`, `marked_days` and WATERING's `data`.

**No other effect of a shift is marked,** such as a smaller rise, a fall, or any change at a dam, a gauge or a tributary. CURVES lists the shifts.

### Releases that share days
Releases from one dam may share some or all of their days, as when two holders order the same weeks, or a pulse is added to a steady order. Each has its own report, in which the others are part of the dam's other water. So they share losses in proportion, and every outlet takes the same mixture. A site's `all`, `beyond`, `gaps`, `filled` and spells describe all of its water, so don't add those up across reports.

**In an hour when the dam lets out less than the orders add up to, they share its flow in proportion to their orders, and none comes first.** If 900 and 300 ML/day are ordered, and it lets out 600, they're `released` at 450 and 150. So entering, replacing or removing one release can change another's report. A report doesn't show its order or the other releases, or say that the dam fell short. An order that's sent again under a mistyped name can halve its share, so check RELEASES. Shares are rounded down, by less than 0.001 ML a day each.

### Repairs
A withdrawn reading stays saved, and datagrams are answered as before. But it gives no flow and no mark, and is a gap for as long as it stands, even outside days of service.

An estimate counts as a reading would, in or out of service, and an hour that readings and estimates wholly cover is no gap. Readings win, however late they arrive, so withdraw a faulty one before you estimate in its place. A tributary that's above its curve counts as the estimate or the curve's highest flow, whichever is more, and stays marked.

Two repairs of a kind at a site may touch, but not overlap, and one with the same `from` replaces the old. The reason is the rest of the line's words, with 200 characters at most and no control character. Taking a repair back restores every answer, and removing a site takes its repairs with it.

### Reading a report
What was `released` was `delivered` to wetlands, was `pumped`, `passed` the last gauge, was `lost`, is `unverified` because a site had a gap, or is still `travelling`. The totals end with the part of `delivered` that was `estimated`. A gap at the dam lowers `released` itself, which only the dam's `gaps` shows.

A site's line has its share of the `release`, and how much of that is `marked` as depending on a value from beyond a curve. `estimated` is the part that depends on an estimate, here or upstream, which may be `marked` too. `all` is the site's water in the hours when the release could be passing it, or for a tributary, in those whose water could meet the release at its reach's foot.

`beyond`, `gaps` and `filled` count the site's own hours that were beyond its curve, had a gap or used an estimate. They cover every hour whose water, by the travel times, could meet the release at that site or at the foot of any reach further on. So **if any water is `unverified`, `gaps` says which site to repair,** unless a river's gauge was out of service. A gap can leave water unverified in the reaches below, and on other days, since what passed a gauge meanwhile can't be told from a tributary's water.

A wetland also has its longest spell of `days` with enough flow while the release could be passing, and how many of them are `marked_days`, with a height beyond its curve. Those rest on readings alone, while `days_with_estimates` is the longest run in which the mean flow with estimates meets its need.

**Extending a river leaves its old reports alone.** A reach is unwatched if its gauge, pumps and wetlands, if any, are all silent, out of service and without an estimate in every hour, past or to come, when the release could be passing. For such reaches at a river's end, the totals and the lines above are as they'd be without them. Their own lines stay, with nothing lost, unverified or travelling. So give a new site its SERVICE, since one that has none always has to report.

On any other reach, while a river's gauge is silent outside its days of service, and has no estimate, the reach is settled as if it had no gauge, so **any release that flowed on counts as lost there.** Nobody knows what went past it, though, so for the reach below, an hour that its readings and estimates don't wholly cover is still a gap.

Tributary water is taken to arrive in full, so the dam's water bears all of a reach's losses. That relies on the gauges and on the travel times. Some tributary water can still be credited, unmarked, though never above the release that was due:
- A creek counts as dry if it has no gauge, or is silent outside its days of service. If it does run, its water can hide a loss.
- So can flows that change between readings, since each stands until the next. Take a creek that's read every three hours and rises from 0 to 960 ML/day in a day, and a wetland that's read every 15 minutes. If a release of 400 ML all soaks away, 55 ML is still credited. So read all of a reach's sites often.
- So can a creek's water that arrives sooner or later than its travel says. Likewise, a release that's early or late can count as lost.
- Hourly means are rounded down, so about 0.001 ML a day of each creek can be credited.

**Too low an estimate for a creek lets its water be credited, as `estimated`.** So can one that's too low for the gauge above a reach, or too high for one of its outlets.

Each report rounds by itself. So if several releases are all of a wetland's water, their credits can add up to slightly more than it measured: about 0.001 ML for each day on which they mix, and for each release, reach and outlet on the way.

## What's proved, and what's only tested
The proofs run from the saved readings, curves, gaugings and repairs to the figures in a report. They're about what the records show, and not what the river did between readings. They hold for every calculation that finishes, and take the store's library on trust.

These are proved:
- **The curve in force.** A height is converted by the curve that was entered for the time when it was measured.
- **Shifts.** A curve is shifted only by the mean of two gaugings in a row under it that disagree in the same direction. Every such pair makes a shift, unless one of the two was already used for the shift before. A gauging is passed over only when it's too far outside the curve, as NOTES.md defines.
- **Marks.** A height that isn't withdrawn is marked exactly when it's beyond its curve, or at a wetland, when a shift more than doubles its flow. A height within its curve gets a flow between those of the points on either side. A mark stays on its hour and its day, even if they have a gap or an estimate.
- **Hourly means.** Each hour has the mean flow of all the site's saved readings, second by second. A withdrawn reading gives no flow. An hour is a gap exactly when, for some second that has no estimate, a reading gave no flow or the site was silent while in service.
- **Periods of service.** A new period replaces those that share a day with it, and no others. Taking one back leaves the rest. A site has to report in each of its periods, or always if it has none. Saving them with their site is only tested.
- **Estimates.** An estimate counts only in seconds that have passed and in which no reading gives a flow. An hour is `filled` exactly when one was used, and any other hour is what it would be with no estimates.
- **Marked and estimated credit.** Credit is `marked` or `estimated` if it's worked out from such an hour, in its own reach or one above. The exception is an hour in which a reach has a gap. Then only its gauge's own mark or estimate is sure to reach the credit below.
- **Repairs.** A repair is never accepted if it overlaps another of its kind at its site, and never refused as an overlap if it doesn't. Entering or taking back one changes nothing else that's saved.
- **A report's lines.** Every reach and site of the river has a line. It has that site's own water, marks, gaps and filled hours, for the hours that "Reading a report" gives. No line is credited with more than its `all`, and a tributary is credited with nothing.
- **Lost or unverified.** Release that was due and isn't credited is unverified in an hour when its reach has a gap, or when any water is due that passed the gauge above in an unverified hour. In any other hour it's lost.
- **Which site to repair.** Nothing is unverified unless some line has `gaps`, or a river's gauge was silent out of service in the hours that its line covers.
- **The river's end.** A report is worked out from the reaches as far as the last that was watched. Those below have nothing credited, lost, unverified or travelling.
- **No more than left the dam.** In each hour, a release gets its order if the dam's measured flow covers all of that day's orders, and otherwise its proportion of that flow, rounded down. These shares add up to no more than the flow. A report's totals add up to what was released, and none is negative.
- **Orders.** Saving or removing a release changes no other order. Once its dam has been checked, a release is refused only if it's too long or there's no room.
- **No tributary water.** In each hour, a reach credits a release with no more than its outlets measured, less the tributary water that was due. It credits nothing if there's a gap, and all that was due if nothing is missing or lost. A tributary that rises never raises that hour's credit. "Reading a report" lists the ways in which the readings can miss tributary water.
- **The tributary water that's due.** It includes every tributary on the reach, after its travel, and the tributary water that passed the gauge above. If that gauge is beyond its curve, all that was due there counts. A tributary below its curve counts as the curve's lowest flow. One above it is a gap, or with an estimate counts as at least the curve's highest flow.
- **Spells.** A day has enough exactly when its hourly means, from readings alone, average the wetland's need. It's never called short if it has a gap. A report's spell is the longest run of such days while the release could be passing, and its `marked_days` are those that have a mark. `days_with_estimates` is the longest run when estimates count too.
- **Readings.** No change alters or removes a saved reading. A datagram is answered `OK` only once each of its values is saved, under the key that its site then had.
- **Permissions.** A command runs with the name and the role that its connection signed in with, and a crew can only enter or remove a gauging. There's no other way to run a command or to record a reading.

The server checks as it runs that a reach has one gauge at most, that a site's readings, curves and repairs come in order of time, that its periods of service and its repairs of a kind don't overlap, that a report begins early enough for every hour that its lines count, and that no write alters a saved reading.

The rest is only tested:
- **Requests.** Reading a request or a datagram, turning a date into a time, and handing each command to the proved code. That a dam has no estimate, the limits on a repair's time, reason and number, and the limit on periods of service.
- **Replies.** Writing them out, including what FLOWS, REPAIRS and WATERING list. That GAPS looks at the same hours as a report would.
- **Curves.** The exact flow that a height gives, the 10% or 1 cm within which a gauging agrees, and the verdicts that crews are given. That reports use every shift that's found.
- **Dividing the water.** How much of a loss a release bears. That a missing reading in service never adds to a reach's `lost`, apart from rounding. That every outlet takes the same mixture, which decides how much tributary water goes on to the next reach.
- **Several reports together.** That they see the same flow at the dam, and together get no more than a wetland measured, apart from rounding. That a report doesn't depend on the order in which releases were entered, or on orders for other days or other dams.
- **Repairs.** That taking one back restores every answer. That a line's `release` less its `estimated` is no more than it would get with no estimates, apart from rounding.
- **Sites and reaches that are added later.** That a site changes none of a report's totals if it was silent, out of service and without an estimate in every hour that its `gaps` could count. That unwatched reaches at a river's end leave the totals and the lines above exactly as they were.
- **Secrets.** Checking a token or a signature, and that no reply but KEY's depends on a site's key.
- **Crashes.** That acknowledged readings survive crashes and power failures.

On a simulated river that doesn't follow the server's model, the volume delivered comes out 2% under the truth (test/season.py). A year's release past 500 sites, with 37 million readings, takes about 6 s to report and under 300 MB of memory (`test/largest.py 4`). Repairs are kept in memory, and 800,000 of them with 200-letter reasons add about 250 MB and under a second. Sharing the year with 9,999 other releases adds about 0.1 s. With 1,000 periods of service at every site, a report takes no longer, SITES takes 0.3 s, and the server needs about 320 MB (`test/largest.py 4 499`).

## The code
- **main**, **talk** and **collector** serve the two ports. **protocol**, **datagram** and **access** check what comes in, and **commands** and **queries** carry it out.
- **state** has the saved data, with **layout**, **service**, **readings**, **repairs** and **releases**.
- **curve**, **ratings** and **gaugings** turn heights into flows, **hourly** averages them with the estimates, **gaps** finds what's missing, and **watering** finds the spells.
- **water** divides one hour's flow, **routing** and **sliding** carry it down the river, and **accounting** and **report_text** make the report.
- **specs/** defines the terms in routing's and accounting's claims, and **proofs/** has the lemmas. Neither is needed to follow the code.
