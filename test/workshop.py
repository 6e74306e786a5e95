"""Simulated pianos for the scripts. Their physics is written apart from the program's."""
import math

LETTERS = "C C# D D# E F F# G G# A A# B".split()

# A piano is a list of strings, each a note's number and a position.
GRAND = [(note, at) for note in range(21, 109) for at in range(1, 2 + (note > 28) + (note > 46))]
LARGEST = [(note, at) for note in range(12, 120) for at in range(1, 5)]


def string_name(note, position):
    return f"{LETTERS[note % 12]}{note // 12 - 1}.{position}"


def partials(note, cents, stiffness, count):
    first = 440 * 2 ** ((note - 69) / 12 + cents / 1200)
    numbers = range(1, count + 1)
    return [n * first * math.sqrt((1 + stiffness * n * n) / (1 + stiffness)) for n in numbers]


def stiffness_of(note):
    return math.exp(0.0926 * note - 13.64) + math.exp(-0.0847 * note - 6.5)


def tuned_cents(note):
    """A smooth stretch, as an electronic tuner gives, from 12 cents flat at A0 to 36 sharp at C8."""
    return math.exp(0.09 * (note - 69)) + 0.08 * (note - 69) - 7 * math.exp((21 - note) / 9)
