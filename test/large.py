#!/usr/bin/env python3
"""Runs the built program on a city's worth of riders, and on one rider with a very long history.

An argument multiplies the sizes, for timing by hand.
"""
import datetime
import json
import os
import pathlib
import subprocess
import sys

SCALE = int(sys.argv[1]) if len(sys.argv) > 1 else 1
TARIFF = pathlib.Path(__file__).resolve().parent.parent / "example" / "tariff.json"
MONDAY = datetime.datetime(2027, 1, 4, 8)


def tap(day, minute, kind):
    at = MONDAY + datetime.timedelta(days=day, minutes=minute)
    return {"at": f"{at.isoformat()}Z", "kind": kind, "stop": "Market", "vehicle": "bus-1"}


def run(accounts, late_taps, output, tariff=TARIFF):
    pathlib.Path("settled.json").write_text(json.dumps(accounts))
    with open("late.csv", "w") as late:
        late.write("rider,at,kind,stop,vehicle,received\n")
        for rider, each, received in late_taps:
            late.write(f"{rider},{each['at']},{each['kind']},Market,bus-1,{received}\n")
    command = [os.environ["PROGRAM"], tariff, "settled.json", "late.csv", "--print", output]
    return subprocess.run(command, check=True, stdout=subprocess.PIPE, timeout=60 * SCALE).stdout


def one_long_history(weeks):
    # Each Monday's penalty of 5.00 becomes a fare of 2.00, long after its deadline.
    journeys = [{"taps": [tap(7 * week, 0, "on")], "charged": 500} for week in range(weeks)]
    late_taps = [("ann", tap(7 * week, 10, "off"), "9999-01-01T00:00:00Z") for week in range(weeks)]
    [correction] = json.loads(run([{"rider": "ann", "journeys": journeys}], late_taps, "json"))
    assert correction["adjustment"] == -300 * weeks

    # The next run has the journeys without those taps to correct too, and collects only a new one.
    accounts = json.loads(run([{"rider": "ann", "journeys": journeys}], late_taps, "accounts"))
    assert len(accounts[0]["without_overdue"]) == weeks
    timely = tap(7 * weeks, 0, "on")
    [correction] = json.loads(run(accounts, [("ann", timely, timely["at"])], "json"))
    assert correction["adjustment"] == 500


def a_straggler_each_week(weeks):
    # Each week's last trip, at 03:40, has a transfer at 04:10 that misses that week's deadline.
    late_taps = [
        ("ann", tap(7 * week, minute + ride, kind), tap(7 * week + days_late, 0, kind)["at"])
        for week in range(weeks)
        if (MONDAY + datetime.timedelta(weeks=week)).month in (11, 12, 1, 2)  # London is on UTC.
        for minute, days_late in ((-260, 0), (-230, 5))
        for ride, kind in ((0, "on"), (10, "off"))
    ]
    [correction] = json.loads(run([], late_taps, "json"))
    assert correction["adjustment"] == 200 * len(late_taps) // 4

    # An older upload opens every week again, and only its own penalty is collected.
    accounts = json.loads(run([], late_taps, "accounts"))
    older = tap(-5, 0, "on")
    [correction] = json.loads(run(accounts, [("ann", older, older["at"])], "json"))
    assert correction["adjustment"] == 500


def an_agreement_each_week(weeks):
    # Each week's last trip is agreed at 0.50, and then every other one gains a straggling transfer.
    def trip(week, minute):
        return [tap(7 * week, minute, "on"), tap(7 * week, minute + 10, "off")]

    months = [(MONDAY + datetime.timedelta(weeks=week)).month for week in range(weeks)]
    winter = [week for week, month in enumerate(months) if month in (11, 12, 1, 2)]
    journeys = [{"taps": trip(week, -260), "charged": 50, "agreed": True} for week in winter]
    late_taps = [
        ("ann", each, tap(7 * week + 5, 0, "on")["at"])
        for week in winter[::2]
        for each in trip(week, -230)
    ] + [("ann", tap(2, 0, "on"), "9999-01-01T00:00:00Z")]
    accounts = json.loads(run([{"rider": "ann", "journeys": journeys}], late_taps, "accounts"))

    older = tap(-5, 0, "on")
    [correction] = json.loads(run(accounts, [("ann", older, older["at"])], "json"))
    assert correction["adjustment"] == 500
    assert sum(each["forgiven"] for each in correction["after"]) == 150 * len(winter[1::2])


def an_overdue_transfer_each_week(weeks):
    # Overdue taps lift each Monday's penalty and add a transfer. Then every other one is agreed.
    journeys = [{"taps": [tap(7 * week, 0, "on")], "charged": 500} for week in range(weeks)]
    late_taps = [
        ("ann", tap(7 * week, minute, kind), "9999-01-01T00:00:00Z")
        for week in range(weeks)
        for minute, kind in ((10, "off"), (20, "on"), (30, "off"))
    ]
    accounts = json.loads(run([{"rider": "ann", "journeys": journeys}], late_taps, "accounts"))
    for journey in accounts[0]["journeys"][::2]:
        journey.update(charged=50, agreed=True)

    older = tap(-5, 0, "on")
    [correction] = json.loads(run(accounts, [("ann", older, older["at"])], "json"))
    assert [each["charged"] for each in correction["after"]] == [500] + [50, 200] * (weeks // 2)


def an_early_tap_on_each_week(weeks):
    # The tram is boarded a minute before the bus is left, so four penalties become one journey.
    stamps = ((0, "on", "bus"), (9, "on", "tram"), (10, "off", "bus"), (20, "off", "tram"))
    journeys = [
        {"taps": [{**tap(7 * week, minute, kind), "vehicle": vehicle}], "charged": 500}
        for week in range(weeks)
        for minute, kind, vehicle in stamps
    ]
    late_taps = [("ann", tap(1, 0, "on"), "2027-01-08T00:00:00Z")]
    [correction] = json.loads(run([{"rider": "ann", "journeys": journeys}], late_taps, "json"))
    assert correction["adjustment"] == 500 + (225 - 2000) * weeks


def one_stuck_clock(count):
    # Every tap is at one instant, so they all have to be untied. They pair up by vehicle.
    taps = [{**tap(0, 0, kind), "vehicle": f"v{n}"} for n in range(count) for kind in ("off", "on")]
    accounts = [{"rider": "ann", "journeys": [{"taps": taps, "charged": 550}]}]
    late_taps = [("ann", tap(1, 0, "on"), "2027-01-08T00:00:00Z")]
    [correction] = json.loads(run(accounts, late_taps, "json"))
    assert correction["adjustment"] == 500


def one_long_journey(count):
    # The report has a line for each of the new journeys, and none is padded to fit the old one.
    taps = [{**tap(0, 0, kind), "vehicle": f"v{n}"} for n in range(count) for kind in ("on", "off")]
    accounts = [{"rider": "ann", "journeys": [{"taps": taps, "charged": 550}]}]
    report = run(accounts, [("ann", tap(1, 0, "on"), "2027-01-08T00:00:00Z")], "report")
    assert len(report) < 100 * len(taps), len(report)


def many_riders(count):
    # Monday's penalty becomes a fare, so the weekly cap of 12.00 makes Sunday's trip free.
    journeys = [{"taps": [tap(0, 0, "on")], "charged": 500}] + [
        {"taps": [tap(day, 0, "on"), tap(day, 10, "off")], "charged": 200} for day in range(1, 7)
    ]
    accounts = [{"rider": f"r{n}", "journeys": journeys} for n in range(count)]
    late_taps = [(f"r{n}", tap(0, 10, "off"), "2027-01-12T00:00:00Z") for n in range(count)] * 2
    assert run(accounts, late_taps, "report").count(b": refund 5.00\n") == count
    assert run(accounts, late_taps, "accounts").count(b'"charged":0') == count
    assert run(accounts, late_taps, "json").count(b'"adjustment":-500,') == count


def a_change_each_day(days):
    # Each day has its own fare, and a cap of a cent less. The last day's window is the widest.
    changes = [
        {
            "from": tap(day, 0, "on")["at"][:10],
            "fares": [day + 1] * 3,
            "caps": [{"period": "daily", "cents": day}],
        }
        for day in range(days)
    ]
    changes[-1]["transfers"] = {"window_minutes": 600, "max_count": 2, "fee": 25}
    tariff = pathlib.Path("changing.json")
    tariff.write_text(json.dumps({**json.loads(TARIFF.read_text()), "changes": changes}))
    taps = [tap(day, 0, "on") for day in range(days)] + [tap(day, 10, "off") for day in range(days)]
    late_taps = [("ann", each, each["at"]) for each in taps]
    [correction] = json.loads(run([], late_taps, "json", tariff))
    assert [each["charged"] for each in correction["after"]] == list(range(days))


one_long_history(20_000 * SCALE)
a_straggler_each_week(20_000 * SCALE)
an_agreement_each_week(20_000 * SCALE)
an_overdue_transfer_each_week(20_000 * SCALE)
an_early_tap_on_each_week(20_000 * SCALE)
one_stuck_clock(20_000 * SCALE)
one_long_journey(4_000 * SCALE)
many_riders(20_000 * SCALE)
a_change_each_day(20_000 * SCALE)
