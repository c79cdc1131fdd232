#!/usr/bin/env python3
"""Reports on the largest river and the longest release that the limits allow.

It has 500 sites, takes 180 days, and spreads its water as widely as it may. Every site reads each
three hours, or as many times an hour as the first argument says. Other clients have to be served
while the report is worked out. Then the wetland gets as many repairs as it has room for, with the
longest reasons, the dam as many releases, and a tributary as many gaps as can be listed. Last, 20
sites, or as many as the second argument says, get as many periods of service.
"""
import concurrent.futures
import datetime
import sys
import time

sys.dont_write_bytecode = True
from support.harness import Manager, numbers_in, send_readings, server, stamp

FIRST_DAY = datetime.datetime.fromisoformat("2020-01-01T00:00:00+10:00")
REACHES = 18
minutes_apart = 60 // int(sys.argv[1]) if len(sys.argv) > 1 else 180
times = [stamp(FIRST_DAY + datetime.timedelta(minutes=minute))
         for minute in range(-221 * 1440, 547 * 1440, minutes_apart)]

with server() as process:
    manager = Manager()
    manager.run("DAM g0")
    flows = {"g0": 1000}
    for i in range(1, REACHES + 1):
        manager.run(f"REACH r{i} g{i - 1} 1 240")
        manager.run(f"GAUGE g{i} r{i}" if i < REACHES else f"WETLAND g{i} r{i} 1000")
        flows[f"g{i}"] = 1000
    while len(flows) < 500:
        manager.run(f"TRIBUTARY t{len(flows)} r{REACHES} 720 240")
        flows[f"t{len(flows)}"] = 1
        flows[f"g{REACHES}"] += 1
    manager.run("RELEASE year g0 2020-01-01 2020-12-31 500")

    started = time.monotonic()
    for site, flow in flows.items():
        manager.run(f"CURVE {site} 2000-01-01T00:00:00Z 0:0 2:2000")
        key = manager.run(f"KEY {site}")
        send_readings(site, key, [(at, flow / 1000) for at in times])
    print(f"{len(flows) * len(times)} readings took {time.monotonic() - started:.1f} s")

    with concurrent.futures.ThreadPoolExecutor() as pool:
        started, waits = time.monotonic(), []
        report = pool.submit(Manager().list, "REPORT year")
        while not report.done():
            sent = time.monotonic()
            send_readings(site, key, [(times[0], flow / 1000)])
            waits.append(time.monotonic() - sent)
            time.sleep(0.005)
        seconds = time.monotonic() - started

    print(f"The report took {seconds:.1f} s, and a gauge waited {max(waits):.2f} s at most")
    print(report.result()[0])
    total = numbers_in(report.result()[0])
    assert total["released"] == 366 * 500 and total["unverified"] == 0
    assert total["released"] - 1 < total["delivered"] <= total["released"]
    assert len(waits) >= 5, "gauges weren't served during the report"
    assert len(manager.list(f"WATERING g{REACHES} 2015-01-01 2025-01-07")) == 3661
    assert len(manager.list("SITES")) == 500 + REACHES

    def repair(command, flow, first):
        """Enters a tenth of the repairs, which cover every other hour."""
        client = Manager()
        for i in range(first, 5000, 10):
            start = FIRST_DAY + datetime.timedelta(days=90, hours=2 * i)
            period = f"{stamp(start)} {stamp(start + datetime.timedelta(hours=1))}"
            client.run(f"{command} g{REACHES} {period} {flow} {'🌊' * 200}")

    def timed(request):
        started = time.monotonic()
        lines = manager.list(request)
        print(f"{request} took {time.monotonic() - started:.2f} s")
        return lines

    with concurrent.futures.ThreadPoolExecutor(10) as pool:
        list(pool.map(lambda first: repair("WITHDRAW", "", first), range(10)))
        list(pool.map(lambda first: repair("ESTIMATE", flows[f"g{REACHES}"], first), range(10)))
    assert len(timed(f"REPAIRS g{REACHES}")) == 10_000
    assert len(timed(f"WATERING g{REACHES} 2015-01-01 2025-01-07")) == 3661
    repaired = numbers_in(timed("REPORT year")[0])
    assert 0 < repaired["estimated"] < repaired["delivered"]
    assert abs(repaired["delivered"] + repaired["unverified"] - total["delivered"]) < 1

    def order(first):
        """Enters a tenth of the other releases, which all share the year's days."""
        client = Manager()
        for i in range(first, 9999, 10):
            client.run(f"RELEASE other-{i} g0 2020-01-01 2020-12-31 1")

    with concurrent.futures.ThreadPoolExecutor(10) as pool:
        list(pool.map(order, range(10)))
    manager.run("RELEASE year g0 2020-01-01 2020-12-31 9999")
    assert manager.ask("RELEASE extra g0 2020-01-01 2020-01-01 1").startswith("ERR full ")
    assert len(timed("RELEASES")) == 10_000

    # This one has half of the orders, and so half of the dam's flow, as it did before.
    assert numbers_in(timed("REPORT year")[0]) == repaired
    assert numbers_in(timed("REPORT other-0")[0])["released"] == 18.3

    # A tributary that's above its curve in every other hour has the most gaps.
    start = FIRST_DAY - datetime.timedelta(days=4000)
    send_readings(site, key, [(stamp(start + datetime.timedelta(hours=hour)), 3 * (hour % 2))
                              for hour in range(3660 * 24)])
    last = start + datetime.timedelta(days=3659)
    assert len(timed(f"GAPS {site} {start.date()} {last.date()}")) == 3660 * 12

    def serve(site):
        """Gives the site a period on each day of the report, and on others up to the limit."""
        client = Manager()
        for i in range(1000):
            day = (FIRST_DAY + datetime.timedelta(days=i - 300)).date()
            client.run(f"SERVICE {site} {day} {day}")
        assert client.ask(f"SERVICE {site} 2030-01-01 2030-01-01").startswith("ERR full ")

    seasonal = list(flows)[1:][:int(sys.argv[2]) if len(sys.argv) > 2 else 20]
    with concurrent.futures.ThreadPoolExecutor(20) as pool:
        list(pool.map(serve, seasonal))
    assert len(timed("SITES")) == 500 + REACHES + 1000 * len(seasonal)
    assert numbers_in(timed("REPORT year")[0]) == repaired

    # Nobody was watching any reach in 1990.
    manager.run("RELEASE year g0 1990-01-01 1990-12-31 500")
    assert len(timed("REPORT year")) == 1 + 500 + REACHES
    with open(f"/proc/{process.pid}/status") as status:
        print(*(line for line in status if line.startswith("VmHWM")), end="")
