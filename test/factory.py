#!/usr/bin/env python3
"""Runs the built server as a factory would, with whole pianos, noisy rigs and a crash."""
import random
from concurrent.futures import ThreadPoolExecutor

from harness import Client, running_server, time_after
from workshop import GRAND, partials, stiffness_of, string_name, tuned_cents


def noisy_peaks(note, cents, rng):
    """Has small errors, mains hum and a rattle, and nothing beyond the microphone's range."""
    heard = [hz for hz in partials(note, cents, stiffness_of(note), 14) if 50 < hz < 16_000]
    peaks = [hz * 2 ** (rng.gauss(0, 0.15) / 1200) for hz in heard]
    peaks += [60, 120, 180, rng.uniform(100, heard[-1])]
    rng.shuffle(peaks)
    return peaks


def sweep_grand(serial, loose):
    """Strikes a grand on four nights, in which the weather moves all of it."""
    rig, rng = Client(), random.Random(serial)
    assert rig.send(f"PIANO {serial} A0-E1:1 F1-A#2:2 B2-C8:3") == "OK strings=230"
    for day, weather in enumerate([0, -9, -7, -14]):
        for note, position in GRAND:
            string = string_name(note, position)
            cents = tuned_cents(note) + weather - (1.2 * day if string in loose else 0)
            reply = rig.strike(serial, string, day + note / 4000, noisy_peaks(note, cents, rng))
            assert reply.startswith("OK usable"), (serial, string, reply)


def sweep_falling_grand(serial):
    """Strikes a grand at 10 seconds a string, while it falls 4 cents an hour on the third night."""
    rig = Client()
    assert rig.send(f"PIANO {serial} A0-E1:1 F1-A#2:2 B2-C8:3") == "OK strings=230"

    def strike(note, position, day, seconds):
        cents = tuned_cents(note) - (4 * seconds / 3600 if day == 2 else 0)
        peaks = [hz for hz in partials(note, cents, stiffness_of(note), 14) if hz < 16_000]
        reply = rig.strike(serial, string_name(note, position), day + seconds / 86_400, peaks)
        assert reply.startswith("OK usable"), reply

    for day in range(3):
        for index, (note, position) in enumerate(GRAND):
            strike(note, position, day, 10 * index)
    assert rig.listing(f"REPORT {serial}")[0].startswith("verdict passed")

    # F#1.1 is struck again, long after its neighbors.
    strike(30, 1, 2, 58 * 60)
    report = rig.listing(f"REPORT {serial}")
    assert report[0].startswith("verdict incomplete") and report[1] == "unjudged F#1.1", report


def strike_to_the_limit(serial):
    """Gives a settling string all the strikes and peaks that it can have, and retunes it twice."""
    rig = Client()
    assert rig.send(f"PIANO {serial} A0:1") == "OK strings=1"
    for day in range(400):
        reply = rig.strike(serial, "A0.1", day, partials(21, -day / 10, stiffness_of(21), 64))
        assert reply.startswith("OK usable"), reply
    for day in [299.5, 99.5]:
        assert rig.send(f"RETUNE {serial} {time_after(day)} ALL") == "OK"


def main():
    pianos = {"sound": [], "loose": ["A0.1", "F#3.2", "C8.3"], "unison": ["D5.1", "D5.2", "D5.3"]}
    pianos["patch"] = [string_name(note, at) for note, at in GRAND if 84 <= note < 90]
    with running_server(), ThreadPoolExecutor() as pool:
        list(pool.map(sweep_grand, pianos.keys(), pianos.values()))
        sweep_falling_grand("falling")
        strike_to_the_limit("settling")

        # The rig once hit C#4 for C4.1.
        client = Client()
        client.strike("sound", "C4.1", 0.014, partials(61, tuned_cents(61), stiffness_of(61), 8))
        assert client.listing("REPORT sound")[1].startswith("slipping C4.1 ")
        assert client.withdraw("sound", "C4.1", 0.014) == "OK"

    # That server was killed, so this one starts from what it had saved.
    with running_server() as server, ThreadPoolExecutor(100) as pool:
        for serial, loose in pianos.items():
            report = Client().listing(f"REPORT {serial}")
            assert report[0].split()[1] == ("failed" if loose else "passed"), report
            assert [line.split()[1] for line in report if line.startswith("slipping")] == loose

        history = Client().listing("HISTORY settling A0.1")
        falls = [line.split()[7:-1] for line in history]
        daily = ["fell=0.10", "days=1.0"]
        assert falls == [[] if day in (0, 100, 300) else daily for day in range(400)], falls

        verdicts = pool.map(lambda _: Client().listing("REPORT sound")[0], range(100))
        assert all(verdict.startswith("verdict passed") for verdict in verdicts)

        server.terminate()
        assert server.wait(20) == 0


if __name__ == "__main__":
    main()
