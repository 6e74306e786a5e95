part of work

proof fn goals_leave_nothing_rough(
  piano: [Track],
  predicted: [Interval],
  stuck: [Interval],
  moves: Moves,
  kind: Kind,
  low: Track,
  high: Track,
) {
  require piano.has(high), intervals.covers_all_above(predicted, kind, low, piano)
  require meets_goals(predicted, stuck, moves)
  claim is_left_smooth_or_stuck(kind, low, high, stuck, moves)

  if intervals.is_pair(kind, low, high)
      and intervals.beat_between(kind, low, high) is some(pair)
      and predicted.first_where(interval => intervals.covers(interval, kind, low, high))
        is some(interval) {
    prove pair.lower == low.string and pair.upper == high.string
    prove is_no_worse(kind, pair, moves)
    prove is_among(interval, stuck)
      or not intervals.is_too_wide(kind, pair)
      or is_within_half(kind, pair, moves)
  }
}

// Leaving out the move of a string that has no pairs changes no error.
proof fn only_pairs_need_moves(
  predicted: [Interval],
  stuck: [Interval],
  moves: Moves,
  string: StringId,
) {
  require moves.has(string), meets_goals(predicted, stuck, moves)
  require every other: Moves {
    if meets_goals(predicted, stuck, other) { not moves_fewer(other, moves) }
  }

  claim has_a_pair(predicted, string)

  fewer = without(moves, string)
  prove every interval in predicted {
    every pair in interval.pairs {
      has_a_pair(predicted, string) or error_after(pair, fewer) == error_after(pair, moves)
    }
  }

  // Without a pair, fewer moves would meet the goals, which the last `require` rules out.
  prove has_a_pair(predicted, string) or meets_goals(predicted, stuck, fewer)
}

spec fn without(moves: Moves, string: StringId) -> Moves {
  var fewer = copy moves
  fewer.swap_remove(string)
  fewer
}

proof fn one_more_is_sorted_out(
  after: Leeway,
  before: Leeway,
  first: Leeway,
  rough: [Interval],
  done: Int,
  stuck: [Interval],
  earlier_stuck: [Interval],
) {
  require 0 <= done < rough.size, sorts_out(before, first, rough[..done], earlier_stuck)
  require (identical(stuck, earlier_stuck) and every moves: Moves {
    after.allows(moves) == (before.allows(moves) and is_cured(rough[done], moves))
  })
    or (identical(stuck, earlier_stuck + [rough[done]])
      and identical(after, before)
      and every moves: Moves { not (before.allows(moves) and is_cured(rough[done], moves)) })
  claim sorts_out(after, first, rough[..done + 1], stuck)
}
