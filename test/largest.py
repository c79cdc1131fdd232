#!/usr/bin/env python3
"""Runs the largest river, and the longest lists, that the limits allow through the built server.

    largest.py [READINGS_AN_HOUR [SEASONAL_SITES]]

By default every site reads each three hours, and 20 sites get the most periods of service. The
scenes share one server, since its readings take so long to send. `main` gives their order, and each
scene says what it checks and what it needs from those before it.
"""
import concurrent.futures
import datetime
import sys
import time

sys.dont_write_bytecode = True
from support.harness import Manager, numbers_in, send_readings, server, stamp

FIRST_DAY = datetime.datetime.fromisoformat("2020-01-01T00:00:00+10:00")
REACHES = 18
SITES = 500

DAM = "g0"
WETLAND = f"g{REACHES}"
TRIBUTARIES = [f"t{i}" for i in range(REACHES + 1, SITES)]
LAST_TRIBUTARY = TRIBUTARIES[-1]

# Each site's steady flow in ML/day, from the dam down. Nothing is lost on the way.
FLOWS = {
    **{f"g{i}": 1000 for i in range(REACHES)},
    WETLAND: 1000 + len(TRIBUTARIES),
    **{site: 1 for site in TRIBUTARIES},
}

READINGS_BEGIN = FIRST_DAY - datetime.timedelta(days=221)
READINGS_DAYS = 768
LONGEST_WATERING = f"WATERING {WETLAND} 2015-01-01 2025-01-07"


def height_of(site):
    return FLOWS[site] / 1000


def timed(manager, request):
    started = time.monotonic()
    lines = manager.list(request)
    print(f"{request} took {time.monotonic() - started:.2f} s")
    return lines


def year_totals(manager):
    return numbers_in(timed(manager, "REPORT year")[0])


def run_at_once(scripts):
    """Runs each list of commands on a connection of its own, up to 20 at a time."""
    def run(script):
        client = Manager()
        for command in script:
            client.run(command)

    with concurrent.futures.ThreadPoolExecutor(20) as pool:
        list(pool.map(run, scripts))


def in_tenths(commands):
    return [commands[first::10] for first in range(10)]


def declare_river(manager):
    """Declares a river that has the most sites, takes 180 days and spreads its water most widely,
    and a release that lasts a year."""
    manager.run(f"DAM {DAM}")
    for i in range(1, REACHES + 1):
        manager.run(f"REACH r{i} g{i - 1} 1 240")
        manager.run(f"GAUGE g{i} r{i}" if i < REACHES else f"WETLAND {WETLAND} r{i} 1000")
    for site in TRIBUTARIES:
        manager.run(f"TRIBUTARY {site} r{REACHES} 720 240")
    manager.run(f"RELEASE year {DAM} 2020-01-01 2020-12-31 500")


def send_all_readings(manager, minutes_apart):
    """Gives each site a curve, and every reading that bears on the release. Returns their keys."""
    times = [stamp(READINGS_BEGIN + datetime.timedelta(minutes=minute))
             for minute in range(0, READINGS_DAYS * 1440, minutes_apart)]
    started, keys = time.monotonic(), {}
    for site in FLOWS:
        manager.run(f"CURVE {site} 2000-01-01T00:00:00Z 0:0 2:2000")
        keys[site] = manager.run(f"KEY {site}")
        height = height_of(site)
        send_readings(site, keys[site], [(at, height) for at in times])
    print(f"{len(FLOWS) * len(times)} readings took {time.monotonic() - started:.1f} s")
    return keys


def check_longest_report(keys):
    """All of the release is delivered, and a gauge is served while the report is worked out.

    Returns the report's totals.
    """
    repeat = [(stamp(READINGS_BEGIN), height_of(LAST_TRIBUTARY))]
    with concurrent.futures.ThreadPoolExecutor() as pool:
        started, waits = time.monotonic(), []
        report = pool.submit(Manager().list, "REPORT year")
        while not report.done():
            sent = time.monotonic()
            send_readings(LAST_TRIBUTARY, keys[LAST_TRIBUTARY], repeat)
            waits.append(time.monotonic() - sent)
            time.sleep(0.005)
        seconds = time.monotonic() - started

    print(f"The report took {seconds:.1f} s, and a gauge waited {max(waits):.2f} s at most")
    print(report.result()[0])
    totals = numbers_in(report.result()[0])
    assert totals["released"] == 366 * 500 and totals["unverified"] == 0
    assert totals["released"] - 1 < totals["delivered"] <= totals["released"]
    assert len(waits) >= 5, "gauges weren't served during the report"
    return totals


def check_longest_listings(manager):
    """WATERING lists ten years, and SITES the whole river, which has no periods of service yet."""
    assert len(manager.list(LONGEST_WATERING)) == 3661
    assert len(manager.list("SITES")) == SITES + REACHES


def check_most_repairs(manager, unrepaired):
    """The wetland gets the most withdrawals and estimates, with the longest reasons. They cover
    every other hour, and what was delivered before is all still delivered, or unverified.

    Returns the report's totals, which the later scenes have to leave as they are.
    """
    starts = [FIRST_DAY + datetime.timedelta(days=90, hours=2 * i) for i in range(5000)]
    periods = [f"{stamp(start)} {stamp(start + datetime.timedelta(hours=1))}" for start in starts]
    reason = "🌊" * 200
    run_at_once(in_tenths([f"WITHDRAW {WETLAND} {it} {reason}" for it in periods]))
    run_at_once(in_tenths([f"ESTIMATE {WETLAND} {it} {FLOWS[WETLAND]} {reason}" for it in periods]))

    assert len(timed(manager, f"REPAIRS {WETLAND}")) == 10_000
    assert len(timed(manager, LONGEST_WATERING)) == 3661
    repaired = year_totals(manager)
    assert 0 < repaired["estimated"] < repaired["delivered"]
    assert abs(repaired["delivered"] + repaired["unverified"] - unrepaired["delivered"]) < 1
    return repaired


def check_most_releases(manager, repaired):
    """The dam gets the most releases, all on the same days. The year's is raised to half of all
    the orders, so it still has half of the dam's flow, and the same totals."""
    orders = [f"RELEASE other-{i} {DAM} 2020-01-01 2020-12-31 1" for i in range(9999)]
    run_at_once(in_tenths(orders))
    manager.run(f"RELEASE year {DAM} 2020-01-01 2020-12-31 9999")

    assert manager.ask(f"RELEASE extra {DAM} 2020-01-01 2020-01-01 1").startswith("ERR full ")
    assert len(timed(manager, "RELEASES")) == 10_000
    assert year_totals(manager) == repaired
    assert numbers_in(timed(manager, "REPORT other-0")[0])["released"] == 18.3


def check_most_gaps(manager, keys):
    """GAPS lists ten years in which a tributary is above its curve in every other hour. They end
    before the other readings begin, so they change no report."""
    first = FIRST_DAY - datetime.timedelta(days=4000)
    last = first + datetime.timedelta(days=3659)
    readings = [(stamp(first + datetime.timedelta(hours=hour)), 3 * (hour % 2))
                for hour in range(3660 * 24)]
    send_readings(LAST_TRIBUTARY, keys[LAST_TRIBUTARY], readings)
    assert len(timed(manager, f"GAPS {LAST_TRIBUTARY} {first.date()} {last.date()}")) == 3660 * 12


def check_most_periods(manager, sites, repaired):
    """The sites get the most periods of service. There's one for each day that the report covers,
    so it has the same totals."""
    days = [(FIRST_DAY + datetime.timedelta(days=i - 300)).date() for i in range(1000)]
    run_at_once([f"SERVICE {site} {day} {day}" for day in days] for site in sites)

    for site in sites:
        assert manager.ask(f"SERVICE {site} 2030-01-01 2030-01-01").startswith("ERR full ")
    assert len(timed(manager, "SITES")) == SITES + REACHES + 1000 * len(sites)
    assert year_totals(manager) == repaired


def check_unwatched_year(manager):
    """The release moves to 1990, when no site had readings and those with periods were out of
    service. Every reach and site still has its line. This needs the periods, and has to be last."""
    manager.run(f"RELEASE year {DAM} 1990-01-01 1990-12-31 500")
    assert len(timed(manager, "REPORT year")) == 1 + SITES + REACHES


def print_peak_memory(process):
    with open(f"/proc/{process.pid}/status") as status:
        print(*(line for line in status if line.startswith("VmHWM")), end="")


def main():
    minutes_apart = 60 // int(sys.argv[1]) if len(sys.argv) > 1 else 180
    seasonal = list(FLOWS)[1:][:int(sys.argv[2]) if len(sys.argv) > 2 else 20]
    with server() as process:
        manager = Manager()
        declare_river(manager)
        keys = send_all_readings(manager, minutes_apart)

        unrepaired = check_longest_report(keys)
        check_longest_listings(manager)
        repaired = check_most_repairs(manager, unrepaired)
        check_most_releases(manager, repaired)
        check_most_gaps(manager, keys)
        check_most_periods(manager, seasonal, repaired)
        check_unwatched_year(manager)
        print_peak_memory(process)


main()
