#!/usr/bin/env python3
"""Asks the built server for the work lists of the largest piano, badly tuned, and checks them."""
import itertools
import math
import random
import time

from harness import Client, running_server
from workshop import LARGEST, partials, string_name

# README.md's table: a name, semitones, partials, the lower notes, and a tolerance in hundredths.
KINDS = [
    ("unison", 0, 1, 1, range(12, 120), 200),
    ("unison", 0, 6, 6, range(12, 48), 200),
    ("third", 4, 5, 4, range(41, 61), 600),
    ("fourth", 5, 4, 3, range(48, 72), 400),
    ("fifth", 7, 3, 2, range(36, 72), 400),
    ("octave", 12, 6, 3, range(12, 48), 600),
    ("octave", 12, 4, 2, range(48, 65), 400),
    ("octave", 12, 2, 1, range(65, 108), 600),
]


def strike_all(client, serial, tone_of):
    """Strikes every string at one moment, and returns the pitch and stiffness that each was given."""
    assert client.send(f"PIANO {serial} C0-B8:4") == "OK strings=432"
    tones = {}
    for note, position in LARGEST:
        peaks = [hz for hz in partials(note, *tone_of(note, position), 16) if hz <= 100_000]
        reply = client.strike(serial, string_name(note, position), 0, peaks)
        assert reply.startswith("OK usable"), (serial, note, position, reply)
        fit = dict(word.split("=") for word in reply.split()[2:])
        tones[note, position] = float(fit["cents"]), float(fit["stiffness"])
    return tones


def pairs_of(tones):
    """Yields each pair's interval, its two strings, its error and its tolerance."""
    for title, semitones, low_partial, high_partial, notes, tolerance in KINDS:
        for note, first, second in itertools.product(notes, range(1, 5), range(1, 5)):
            low, high = (note, first), (note + semitones, second)
            if low >= high:
                continue
            low_hz = partials(note, *tones[low], low_partial)[-1] / low_partial
            high_hz = partials(high[0], *tones[high], high_partial)[-1] / high_partial
            error = round(120_000 * math.log2(high_hz / low_hz) - 10_000 * semitones)
            lower, upper = string_name(*low), string_name(*high)
            interval = f"{title} {low_partial}:{high_partial} {lower[:-2]} {upper[:-2]}"
            yield interval, lower, upper, error, tolerance


def check(client, serial, tone_of):
    tones = strike_all(client, serial, tone_of)
    start = time.monotonic()
    counts, *lines = client.listing(f"WORK {serial}")
    seconds = time.monotonic() - start
    print(f"{serial}: {counts} in {seconds:.3f} s")
    assert seconds < 5

    stuck = {line.removeprefix("stuck ") for line in lines if line.startswith("stuck ")}
    words = [line.split() for line in lines if line.startswith("move ")]
    moves = {name: round(100 * float(cents.removeprefix("cents="))) for _, name, cents in words}
    assert counts == f"work repair=0 move={len(moves)} stuck={len(stuck)} unchecked=0"
    for interval, lower, upper, error, tolerance in pairs_of(tones):
        is_cured = abs(error) > tolerance and interval not in stuck
        allowed = tolerance // 2 if is_cured else max(tolerance // 2, abs(error))
        assert abs(error + moves.get(upper, 0) - moves.get(lower, 0)) <= allowed, (lower, upper)
    return stuck


def main():
    rng = random.Random(8)
    with running_server():
        client = Client()
        for serial in ["drawn1", "drawn2", "drawn3"]:
            check(client, serial, lambda *_: (rng.uniform(-90, 90), rng.uniform(0.00005, 0.0005)))

        # Equally stiff strings can all be cured, and then each cure reaches the most other strings.
        assert not check(client, "even", lambda *_: (rng.uniform(-90, 90), 0.0001))
        assert not check(client, "rising", lambda note, at: (1.5 * (note - 66) + 3 * at, 0.0001))
        assert not check(client, "falling", lambda note, at: (1.5 * (66 - note) - 3 * at, 0.0001))


if __name__ == "__main__":
    main()
