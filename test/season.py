#!/usr/bin/env python3
"""Plays a spring on a made-up river, where the true fate of the release is known.

The river doesn't follow the server's model. Its reaches drain like leaky buckets, its heights
follow a power law, a storm comes down a creek, and a riverbed silts up partway through. The report
has to come near the truth without exceeding it.
"""
import datetime
import math
import sys

sys.dont_write_bytecode = True
from support.harness import Manager, numbers_in, send_readings, server, stamp

START = datetime.datetime.fromisoformat("2020-09-01T00:00:00+09:30")
STEPS_PER_DAY = 96
STEPS = 60 * STEPS_PER_DAY
SILT_DAY, SILT_METRES = 8, 0.2


def time_of(step):
    return stamp(START + datetime.timedelta(days=step / STEPS_PER_DAY))


def height_of(flow):
    return (flow / 400) ** (1 / 1.8)


def reach(flows, delay_hours, drain_hours, kept):
    delayed = [flows[0]] * (delay_hours * 4) + flows
    leaving, result = flows[0], []
    for entering in delayed[:STEPS]:
        leaving += (entering - leaving) / (drain_hours * 4)
        result.append(leaving * kept)
    return result


days = [step / STEPS_PER_DAY for step in range(STEPS)]
release = [1500 if 14 <= day < 35 else 0 for day in days]
dam = [200 + flow for flow in release]
creek = [20 + 900 * math.exp(-((day - 24) ** 2)) for day in days]
pump = [150 if 20 <= day < 30 else 0 for day in days]
at_foot = [a + b for a, b in zip(reach(dam, 24, 4, 0.9), creek)]
town = [a - b for a, b in zip(at_foot, pump)]
marsh = reach(town, 48, 8, 0.8)
release_at_town = [r * t / f for r, t, f in zip(reach(release, 24, 4, 0.9), town, at_foot)]
truly_delivered = sum(reach(release_at_town, 48, 8, 0.8)) / STEPS_PER_DAY
wet_days = [START.date() + datetime.timedelta(days=step // STEPS_PER_DAY)
            for step in range(0, STEPS, STEPS_PER_DAY)
            if sum(marsh[step : step + STEPS_PER_DAY]) >= 600 * STEPS_PER_DAY]

values = {site: list(map(height_of, flows)) for site, flows in
          [("dam", dam), ("creek", creek), ("town", town), ("marsh", marsh)]}
values["marsh"] = [h + SILT_METRES * (day >= SILT_DAY) for h, day in zip(values["marsh"], days)]
curve = " ".join(f"{i / 10}:{400 * (i / 10) ** 1.8:.3f}" for i in range(31))

with server("--utc-offset", "+09:30"):
    manager = Manager()
    for request in [
        "DAM dam",
        "REACH upper dam 24 8",
        "TRIBUTARY creek upper 0 1",
        "PUMP cotton upper",
        "GAUGE town upper",
        "REACH lower town 48 16",
        "WETLAND marsh lower 600",
        "RELEASE spring dam 2020-09-15 2020-10-05 1500",
        *(f"CURVE {site} {time_of(0)} {curve}" for site in values),
    ]:
        manager.run(request)
    for site, series in {**values, "cotton": pump}.items():
        readings = [(time_of(step), value) for step, value in enumerate(series)]
        send_readings(site, manager.run(f"KEY {site}"), readings)

    # Until a crew finds the silt, the marsh seems to get more than it does.
    assert numbers_in(manager.list("REPORT spring")[0])["delivered"] > truly_delivered * 1.1
    for day, verdict in [(2, "agrees"), (10, "suspect"), (22, "shifted"), (50, "agrees")]:
        step = day * STEPS_PER_DAY
        gauging = f"{time_of(step)} {values['marsh'][step]:.3f} {marsh[step]:.3f}"
        assert manager.run(f"GAUGING marsh {gauging}") == verdict

    report = manager.list("REPORT spring")
    print("\n".join(report), f"\nThe truth is {truly_delivered:.3f} ML.")
    total = numbers_in(report[0])
    assert truly_delivered * 0.97 <= total["delivered"] <= truly_delivered
    assert abs(2 * total["released"] - sum(total.values())) < 0.01
    days = len(wet_days)
    assert report[-1].endswith(
        f"days={days} from={wet_days[0]} marked_days=0 days_with_estimates={days}")
