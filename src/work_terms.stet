// The terms that the claims in work.stet use. Their amounts are in hundredths of a cent.
part of work

// If those two strings are rough after the moves, they were before, and their interval is listed.
spec fn is_left_smooth_or_stuck(
  kind: Kind,
  low: Track,
  high: Track,
  stuck: [Interval],
  moves: Moves,
) -> Bool {
  if intervals.is_pair(kind, low, high)
      and intervals.beat_between(kind, low, high) is some(pair)
      and intervals.is_too_wide_after(kind, pair, gap(moves, low.string, high.string)) {
    intervals.is_too_wide(kind, pair)
      and any interval in stuck { interval.kind == kind and interval.lower == low.string.note }
  }
}

spec fn has_a_pair(predicted: [Interval], string: StringId) -> Bool {
  any interval in predicted {
    any pair in interval.pairs { string == pair.lower or string == pair.upper }
  }
}

// How far from zero the pair's error is after those moves.
spec fn error_after(pair: Beat, moves: Moves) -> Int {
  (pair.error.units + gap(moves, pair.lower, pair.upper)).abs()
}

spec fn is_within_half(kind: Kind, pair: Beat, moves: Moves) -> Bool {
  2 * error_after(pair, moves) <= kind.tolerance.units
}

spec fn is_no_worse(kind: Kind, pair: Beat, moves: Moves) -> Bool {
  is_within_half(kind, pair, moves) or error_after(pair, moves) <= pair.error.units.abs()
}

// The first goal, for one interval.
spec fn is_cured(interval: Interval, moves: Moves) -> Bool {
  every pair in interval.pairs {
    if intervals.is_too_wide(interval.kind, pair) { is_within_half(interval.kind, pair, moves) }
  }
}

// The second goal, for one interval. A pair that meets the first meets this too.
spec fn is_unharmed(interval: Interval, moves: Moves) -> Bool {
  every pair in interval.pairs { is_no_worse(interval.kind, pair, moves) }
}

spec fn meets_goals(predicted: [Interval], stuck: [Interval], moves: Moves) -> Bool {
  every interval in predicted {
    is_unharmed(interval, moves) and (is_among(interval, stuck) or is_cured(interval, moves))
  }
}

spec fn is_among(interval: Interval, others: [Interval]) -> Bool {
  any other in others { identical(other, interval) }
}

// `fewer` moves only strings that `listed` does, and not all of them.
spec fn moves_fewer(fewer: Moves, listed: Moves) -> Bool {
  (every string: StringId { listed.has(string) or move_of(fewer, string) == 0 })
    and any string, _ in listed { move_of(fewer, string) == 0 }
}

// `after` has the goals of `before`, and cures each rough interval that isn't stuck. It leaves no
// way to cure one that is. That's only said of a leeway that allows some moves.
spec fn sorts_out(after: Leeway, before: Leeway, rough: [Interval], stuck: [Interval]) -> Bool {
  every moves: Moves {
    if after.allows(moves) {
      (every interval in stuck { not is_cured(interval, moves) }) and every other: Moves {
        after.allows(other)
          == (before.allows(other)
            and every interval in rough { is_among(interval, stuck) or is_cured(interval, other) })
      }
    }
  }
}
