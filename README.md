# Did the Wetland Get Water

This server shows a river manager how much of a dam's release reached the wetlands. Gauges send it river heights, and it converts them to flows with dated curves, which it shifts when field crews find that a riverbed has moved. It follows each release down the river, through delays, tributaries and pumps. It then reports the volume delivered, the losses on the way, and how many days in a row each wetland had enough flow.

## Your first report
Build the server and start it.
```sh
stet build
export MANAGER_TOKENS=ann:change-this-manager-token
tmp/main --listen 127.0.0.1:7000 --gauges 127.0.0.1:7001
```
In a second terminal, use bash to sign in, describe a river and order a release of 400 ML for one day. The river takes 24 hours to reach a marsh, and a creek joins it there.
```bash
exec 3<> /dev/tcp/127.0.0.1/7000
ask() { echo "$*" >&3; read -r reply <&3; echo "$reply"; }
ask LOGIN change-this-manager-token
ask DAM burrendong
ask REACH macquarie burrendong 24 1
ask TRIBUTARY creek macquarie 0 1
ask WETLAND marsh macquarie 300
ask RELEASE spring burrendong 2025-10-01 2025-10-01 400
```
Next, play the part of the three gauges, which needs `openssl`. Every reply so far should begin with `OK`.
```bash
gauge() {  # Gives a site a curve and a key, and sends one height every three hours for a day.
  ask CURVE "$1" 2025-01-01T00:00:00+10:00 0:0 1:100 2:500
  key=$(ask KEY "$1" | cut -c4-)
  message="$1$(printf " $2T%s:00:00+10:00 $3" 00 03 06 09 12 15 18 21)"
  signature=$(printf %s "$message" | openssl dgst -sha256 -hmac "$key" -r | cut -c-64)
  exec 4<> /dev/udp/127.0.0.1/7001
  echo "$message $signature" >&4
  head -1 <&4
}
gauge burrendong 2025-10-01 1.75
gauge creek 2025-10-02 1
gauge marsh 2025-10-02 1.8
```
Now ask for the report.
```bash
ask REPORT spring; head -5 <&3
```
```text
OK 5
total released=400.000 delivered=320.000 pumped=0.000 passed=0.000 lost=80.000 unverified=0.000 travelling=0.000 estimated=0.000
dam burrendong release=400.000 marked=0.000 all=400.000 beyond=0 gaps=0 estimated=0.000 filled=0
reach macquarie lost=80.000 unverified=0.000 travelling=0.000
tributary creek release=0.000 marked=0.000 all=100.000 beyond=0 gaps=0 estimated=0.000 filled=0
wetland marsh release=320.000 marked=0.000 all=420.000 beyond=0 gaps=0 estimated=0.000 filled=0 days=1 from=2025-10-02 marked_days=0 days_with_estimates=1
```
The marsh got 420 ML, but 100 of that came down the creek. So the release delivered 320 ML, and lost 80.

## Settings
`MANAGER_TOKENS` and the optional `CREW_TOKENS` hold `name:token` pairs, with commas between them. `--data` names the folder for the records, which is `data` by default. Days begin at midnight in `--utc-offset`, which is `+10:00` by default.

## The protocol
Heights are in metres, flows in ML/day and volumes in ML, to three places. A time is RFC 3339 in whole seconds, and a day is written as `2025-10-01`. A range of days includes both ends. [NOTES.md](NOTES.md) has the finer rules behind the answers.

### Gauges, over UDP
    SITE TIME VALUE [TIME VALUE …] SIGNATURE

The value is a height, or from a pump a flow. The signature is the hex HMAC-SHA-256 of all that comes before the last space, with the text of the site's key as the key. Readings may be late, repeated or out of order. Every site has to report at least every three hours, even an idle pump or a dry creek.

The reply is `OK SITE TIME` once all of the readings are on disk, or `ERR REASON SITE TIME`, with the datagram's first time. A bad signature gets no reply. After silence or `ERR down`, send the datagram again unchanged, since a reply can't tell apart two that begin with the same time. One bad value, such as `NaN`, a negative flow or a fourth decimal place, refuses its whole datagram. The reply doesn't say which it was, so send the others again without it.

### Managers and crews, over TCP
A request is a line, and the first is `LOGIN token`. The reply is `OK …` or `ERR reason message`, and a listing is `OK n` followed by n lines. A line that isn't a command closes the connection. Crews can read everything, and enter or remove gaugings. The rest is for managers.

A river is a chain of reaches below a dam. Water that enters a reach begins to leave it `delay` hours later, and leaves evenly over `spread` hours. Tributaries, pumps and wetlands meet a reach at its foot. A river that ends in a wetland needs no gauge on its last reach.

| Command | What it does |
|-|-|
| `DAM site` | Adds the gauge on a dam's outflow. |
| `REACH reach head delay spread` | Adds a reach that begins at a dam or a gauge. |
| `GAUGE site reach` | Adds the gauge that ends a reach, below its pumps and wetlands. |
| `TRIBUTARY site reach delay spread` | Adds a tributary's gauge, with its travel to the reach's foot. |
| `PUMP site reach` | Adds a pump's meter. |
| `WETLAND site reach need` | Adds the gauge on a wetland's inflow, and the mean flow that's enough in a day. |
| `SERVICE site first last` | Adds a period in which a site other than a dam has to report, and replaces any of its others that share a day with it. A site with none always has to report, so give a new site one, to leave older reports alone. |
| `KEY site` | Issues a site's key, and cancels its old one. |
| `CURVE site time height:flow …` | Enters the curve that's in force from that time. |
| `GAUGING site time height flow` | Enters a measured flow, and replies `agrees`, `suspect`, `shifted`, `beyond` or `no-curve`. Two in a row that disagree in the same direction shift the curve. |
| `RELEASE name dam first last flow` | Orders a steady flow on those days, which other releases may share. If the dam lets out less than all the orders, they share its flow in proportion. |
| `WITHDRAW site from until reason` | Sets aside the readings that were measured from `from` until just before `until`, including any that arrive later. The reason is the rest of the line. |
| `ESTIMATE site from until flow reason` | Supplies a steady flow wherever no reading gives one, at any site but a dam. Readings win, so withdraw a faulty one first. |
| `REMOVE SITE name`, `REMOVE REACH name`, `REMOVE RELEASE name`, `REMOVE SERVICE site first`, `REMOVE CURVE site time`, `REMOVE GAUGING site time`, `REMOVE WITHDRAWAL site from`, `REMOVE ESTIMATE site from` | Takes back a mistake. To correct one, just send its command again. |

| Listing | What it lists |
|-|-|
| `SITES`, `RELEASES` | The commands that would declare them, with a site's periods of service in order of date. |
| `CURVES site` | Each curve that was entered, and each shift from it in metres. |
| `GAUGINGS site` | Each gauging, with its verdict as it now stands. |
| `FLOWS site from until` | Each reading's time, height, flow and mark: `within`, `below`, `above`, `shifted`, `no-curve` or `metered`. A wetland's height is `shifted` if a shift more than doubles its flow. One that's `withdrawn` has only the value that was sent. |
| `REPAIRS site` | `withdrawal from until - name reason` or `estimate from until flow name reason`, in order of `from`, with the name of the manager's token. |
| `GAPS site first last` | `from until` for each run of hours that a report would count in its `gaps`, up to the last whole hour. |
| `WATERING wetland first last` | Whether each day was `enough`, `short` or `unknown`, and whether its data is `good`, `marked`, `missing` in part or `missing,marked`, all from readings alone, and its mean flow `with_estimates`. The last line has the longest spell. |
| `REPORT release` | The totals, then the dam, and then each reach with its sites. |

### Reading a report
What was `released` was `delivered` to wetlands, was `pumped`, `passed` the last gauge, was `lost`, is `unverified` because a site had a gap, or is still `travelling`. The totals end with the part of `delivered` that was `estimated`.

A site's line has these fields:
- `release` is its share of the release. `marked` is the part that depends on a value from beyond a curve, and `estimated` is the part that depends on an estimate, here or upstream. Some may be both.
- `all` is all of its water while the release could be passing. At a tributary, it's the water that could meet the release at its reach's foot.
- `beyond`, `gaps` and `filled` count its hours that were beyond its curve, had a gap or used an estimate. They cover every hour whose water could meet the release, there or further down. So if water is `unverified`, `gaps` shows which site to repair, unless a river's gauge was out of service.
- At a wetland, `days` is the longest spell of enough flow while the release could be passing. It began on `from`, and `marked_days` of its days had a marked height. Those rest on readings alone, while `days_with_estimates` counts estimates too.

Only `release`, `marked` and `estimated` belong to one release, so don't add the other fields up across reports.

## Limits
| What | The limit |
|-|-|
| A request | A line may have 4,096 bytes, and a longer one gets `ERR long` and closes the connection. A datagram may have 1,400, and a longer one gets no reply. |
| Words | A name is 1 to 32 lower-case letters, digits and hyphens. A reason has 200 characters at most, and no control character. |
| Values | A height is from -100 to 3,000 m, and a flow up to 10,000,000 ML/day. |
| Times | A reading, a gauging or an estimate's end may be ten minutes ahead of the server's clock. A delay may be 720 hours, a spread 240, a whole river 180 days and a release 366. |
| Room | There may be 500 sites and 10,000 releases. Each site may have 1,000 periods of service, 1,000 curves, 5,000 gaugings, 5,000 withdrawals and 5,000 estimates. Only the disk limits readings. |
| Listings | FLOWS refuses more than 10,000 readings, and WATERING and GAPS more than 3,660 days. |

A year's release past 500 sites, with 37 million readings, takes 5 to 10 s to report, and the server's memory has peaked at 274,000 to 314,000 kB (`test/largest.py 4`). With the most periods of service at every site, that's about 320,000 kB (`test/largest.py 4 499`). Repairs are kept in memory, and 800,000 with 200-letter reasons add over 200,000 kB.

Before you rely on the server, know these things:
- **The TCP port isn't encrypted,** so keep it on a trusted network or behind a tunnel. The UDP port can be public, but its replies aren't signed, so a forged `OK` could make a gauge drop a reading that was never saved.
- **The UTC offset isn't saved with the data.** Restarting with another moves the days of every release and period of service, with no warning.
- **A report doesn't say that the dam fell short,** or show the other orders. An order that's sent again under a mistyped name can halve its share, so check RELEASES. A gap at the dam lowers `released`, which only the dam's `gaps` shows.
- **A shift has no limit, and `shifted` is its only mark,** so check CURVES. Its two gaugings may be any time apart, so a mistyped one can pair with one from a year before, and change every report since.
- **Water can be called lost when it wasn't.** That happens if it arrives sooner or later than its travel says, or flows past a gauge that's silent and out of service while its reach is still followed.
- **Some tributary water can be credited,** though never more than the release that was due. It isn't marked if a creek runs while it has no gauge or is silent out of service, if its water is early or late, or if flows change between readings. A creek that's read every three hours, and rises by 960 ML/day in a day, can have 55 ML credited, so read a reach's sites often. Such water is `marked` if a wetland's extended curve overstates its flow. It's `estimated` if an estimate is too low for a creek or the gauge above, or too high for an outlet.

## What's proved
The proofs run from the saved readings, curves, gaugings and repairs to the figures in a report. They're about what the records show, and not what the river did between readings. They hold for every calculation that finishes, and take the store's library on trust.

- **Curves.** A height is converted by the curve that was entered for the time when it was measured. A curve is shifted only by the mean of two gaugings in a row that disagree in the same direction. Every such pair shifts it, unless one was passed over, as NOTES.md defines, or was used for the shift before.
- **Marks.** A height that isn't withdrawn is marked exactly when it's beyond its curve, or at a wetland, when a shift more than doubles its flow. A height within its curve gets a flow between those of the points on either side. A mark stays on its hour and its day.
- **Hours.** Each hour has the mean flow of the site's readings, second by second, and estimates count only in past seconds for which no reading gives a flow. An hour is `filled` exactly when an estimate was used. It's a gap exactly when, in a second with no estimate, a reading gave no flow or the site was silent in service.
- **No more than left the dam.** Each hour's releases get their orders, or their proportions of a smaller flow, rounded down, and together no more than the dam measured. A report's totals add up to what was released, and none is negative.
- **No tributary water.** In each hour, a reach credits no more than its outlets measured, less the tributary water that was due from its own creeks and from above. It credits nothing in a gap, and all that was due if nothing is missing or lost. A tributary that rises never raises that hour's credit.
- **Lost or unverified.** What's due and isn't credited is unverified in an hour that has a gap, or has water that passed a gauge unverified. Otherwise it's lost. Nothing is unverified unless a line has `gaps`, or a river's gauge was silent out of service.
- **A report's lines.** Every reach and site has a line, with that site's own figures and no more credit than its `all`. The release is followed as far as the last reach that was watched, and those below take none of it.
- **Marked and estimated credit.** Credit is `marked` or `estimated` if it's worked out from such an hour, in its own reach or one above. But from an hour in which a reach has a gap, only its gauge's own mark or estimate is sure to reach the credit below.
- **Spells.** A day has enough exactly when its readings average the wetland's need, and is never called short if it has a gap. A report gives the longest spell, with and without estimates.
- **Entries.** A new period of service replaces just those that share a day with it. Overlapping repairs of a kind are refused, and no others are refused as an overlap. Entering or taking back a repair changes nothing else that's saved, and a release changes no other order.
- **Readings.** No change alters or removes a saved reading. A datagram is answered `OK` only once its values are saved, under the key that its site then had.
- **Permissions.** A command runs with the name and role that its connection signed in with, and a crew can only enter or remove a gauging. There's no other way to run a command or record a reading.

The server checks as it runs that a reach has one gauge at most, that a site's records come in order of time, that its periods and its repairs of a kind don't overlap, that a report begins early enough for the hours that it counts, and that no write alters a reading.

## What's only tested
- **Requests and replies.** Tests cover reading a request, a date or a datagram, handing it to the proved code, and writing the reply. They also cover the limits, that a dam has no estimate, saving a site's periods, and that GAPS agrees with a report.
- **Curves.** Tests cover the exact flow that a height gives, how close a gauging has to be to agree, the verdicts, and that reports use every shift that's found.
- **Dividing the water.** Tests cover how much of a loss a release bears, and that every outlet takes the same mixture, which decides how much tributary water goes on. They show that a missing reading in service never adds to `lost`, apart from rounding.
- **Comparing reports.** Tests show that releases see the same flow at the dam, and together get no more than a wetland measured, apart from rounding. They also cover rules 9 to 12 in NOTES.md, and that extending a river leaves its old reports alone.
- **Secrets and crashes.** Tests cover checking a token or a signature, that no reply but KEY's depends on a key, and that acknowledged readings survive crashes and power failures.
- **Accuracy.** On a simulated river that doesn't follow the server's model, the volume delivered comes out 2% under the truth (test/season.py).

## The code
Run `stet prove` for the proofs, and `stet test --scripts` for the tests. These modules are in src/:
- **main**, **talk** and **collector** serve the two ports. **protocol**, **datagram** and **access** check what comes in, and **commands** and **queries** carry it out.
- **state** has the saved data and its changes, with **layout**, **service**, **readings**, **repairs** and **releases**.
- **curve**, **ratings** and **gaugings** make a site's curves, and **station** decides what each reading counts for.
- **records** turns a site's saved data into hours and days, with **hourly**, **gaps** and **watering**.
- **water** divides one hour's flow, **routing** and **sliding** carry it down the river, and **accounting** and **report_text** make the report.
- **dated** and **specs/** define the terms in claims, and **proofs/** has the lemmas. You don't need them to follow the code.

A rule's tests are in the .tests file of its module, or else in **tributaries**, **unverified** or **extending**. Those that need a whole server are in **main**. They share the helpers in **session**, the example rivers in **rivers** and the random ones in **drawn**.
