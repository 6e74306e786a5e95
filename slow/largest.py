#!/usr/bin/env python3
"""Times each command on the largest piano that the limits allow.

Run it in an empty folder, with the built server's path in PROGRAM and a free port in PORT.
"""
import random
import sys
import time
from concurrent.futures import ThreadPoolExecutor
from pathlib import Path

sys.path.insert(0, str(Path(__file__).resolve().parent.parent / "test"))
from harness import Client, running_server
from workshop import LARGEST, partials, stiffness_of, string_name, tuned_cents


def fill(string):
    note, position = string
    name, rig = string_name(note, position), Client()
    series = partials(note, tuned_cents(note), min(stiffness_of(note), 0.04), 64)
    peaks = [hz if hz <= 100_000 else 1 + index for index, hz in enumerate(series)]
    for day in range(400):
        assert rig.strike("large", name, day, peaks).startswith("OK usable"), name
    assert rig.strike("large", name, 400, peaks) == "ERR too_many_strikes"


def fill_badly(string):
    """Every strike is at a new pitch, so that strings slip and every interval is rough."""
    name, rig, rng = string_name(*string), Client(), random.Random(str(string))
    for day in range(400):
        series = partials(string[0], rng.uniform(-90, 90), rng.uniform(0.00005, 0.0005), 64)
        peaks = [hz if hz <= 100_000 else 1 + index for index, hz in enumerate(series)]
        assert rig.strike("bad", name, day, peaks).startswith("OK "), name


def withdraw_all(string):
    name, inspector = string_name(*string), Client()
    for day in range(399):
        assert inspector.withdraw("large", name, day) == "OK", name
    assert inspector.withdraw("large", name, 399) == "ERR newest_strike"


def timed(title, work):
    start = time.monotonic()
    result = work()
    print(f"{title}: {time.monotonic() - start:.3f} s", flush=True)
    return result


with running_server() as server, ThreadPoolExecutor(32) as pool:
    client = Client()
    assert client.send("PIANO large C0-B8:4") == "OK strings=432"
    assert client.send("PIANO other C0-B8:4") == "OK strings=432"
    timed("172,800 strikes", lambda: list(pool.map(fill, LARGEST)))

    # Peaks that crowd around the low partials make the most proposals for the fit to try.
    crowded = [hz + step / 1000 for hz in partials(21, 0, 0.0003, 10)[2:] for step in range(8)]
    timed("a crowded STRIKE", lambda: client.strike("other", "A0.1", 0, crowded))

    assert len(timed("HISTORY", lambda: client.listing("HISTORY large C0.1"))) == 400
    assert timed("BEATS", lambda: client.listing("BEATS large"))
    report = timed("REPORT", lambda: client.listing("REPORT large"))
    assert " slipping=0 " in report[0] and " unmeasured=0 unjudged=0 " in report[0]

    assert timed("WORK", lambda: client.listing("WORK large"))[0].startswith("work repair=0 ")

    reports = pool.map(lambda _: Client().listing("REPORT large"), range(8))
    time.sleep(1)
    timed("STRIKE during eight REPORTs", lambda: client.strike("other", "A0.1", 1, []))
    assert all(each == report for each in reports)

    assert timed("WITHDRAW", lambda: client.withdraw("large", "C0.1", 0)) == "OK"
    beats = client.listing("BEATS large")
    timed("172,368 withdrawals", lambda: list(pool.map(withdraw_all, LARGEST)))
    assert client.listing("BEATS large") == beats
    assert " unmeasured=0 unjudged=432 " in client.listing("REPORT large")[0]

    assert timed("RETUNE", lambda: client.send("RETUNE large 2022-01-01T00:00:00Z ALL")) == "OK"
    assert " unmeasured=432 " in client.listing("REPORT large")[0]

    assert client.send("PIANO bad C0-B8:4") == "OK strings=432"
    list(pool.map(fill_badly, LARGEST))
    start = time.monotonic()
    work = timed("WORK, badly tuned", lambda: client.listing("WORK bad"))
    assert time.monotonic() - start < 5 and len(work) > 432

    lists = pool.map(lambda _: Client().listing("WORK bad"), range(8))
    time.sleep(1)
    timed("STRIKE during eight WORKs", lambda: client.strike("other", "A0.1", 2, []))
    assert all(each == work for each in lists)
