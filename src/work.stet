// The tuner's work list: which strings to repair, which to move and how far, and what tuning can't
// cure.
part work_terms, proofs/work

import ./inspection
import ./intervals { Beat, Interval, Kind }
import ./keyboard { Note, Serial, StringId }
import ./leeway { Goal, Leeway, Moves, gap, move_of }
import ./overtones { Cents }
import ./state { State }
import ./tracks { Track }

const most_trusted_note: Note = 64  // E4

pub data Work { repairs: List<StringId>, moves: Moves, stuck: List<Interval>, unchecked: Size }

pub fn list_on(state: State, serial: Serial) -> Work {
  claim fails == not state.has_piano(serial)
  claim if succeeds {
    any piano: List<Track> {
      state.is_stored_piano(serial, piano) and identical(result, list_for(piano))
    }
  }

  list_for(state.tracks_of(serial))
}

pub fn list_for(piano: [Track]) -> Work {
  // The moves cure every rough pair whose interval isn't listed as stuck, and make no other rough.
  claim every kind: Kind {
    every low in piano {
      every high in piano {
        is_left_smooth_or_stuck(kind, low, high, result.stuck, result.moves)
      }
    }
  }

  spec all = intervals.predict(piano)
  claim meets_goals(all, result.stuck, result.moves)

  // No move is needless: moving only some of those strings, by any amounts, can't meet the goals.
  claim every other: Moves {
    if meets_goals(all, result.stuck, other) { not moves_fewer(other, result.moves) }
  }

  claim if every interval in all { interval.sound is not :rough(_) } { result.moves.is_empty() }
  claim every string, cents in result.moves { cents != 0 and has_a_pair(all, string) }

  // Nothing is called stuck that could be cured along with the rest.
  claim every interval in result.stuck {
    interval.sound is :rough(_) and every other: Moves {
      if meets_goals(all, result.stuck, other) { not is_cured(interval, other) }
    }
  }

  claim result.repairs == inspection.inspect(piano).slipping.map(slip => slip.string)
  claim result.unchecked == inspection.inspect(piano).unchecked.size

  report = inspection.inspect(piano)
  repairs = report.slipping.map(slip => slip.string)
  strings = piano.map(track => track.string)
  predicted = intervals.predict(piano)

  var room = harmless_leeway(strings, predicted)
  stuck = cure_in_order(edit room, report.rough)
  moves = choose_moves(room, in_order_of_trust(strings, repairs, predicted))
  prove every other: Moves { room.allows(other) == meets_goals(predicted, stuck, other) }
  prove if every interval in predicted { interval.sound is not :rough(_) } { room.allows(Moves()) }
  prove if every interval in predicted { interval.sound is not :rough(_) } {
    not moves_fewer(Moves(), moves) and moves.is_empty()
  } by {
    prove if not moves.is_empty() { moves.has(moves.keys()[0]) }
  }

  prove every string, _ in moves { has_a_pair(predicted, string) } by {
    only_pairs_need_moves(predicted, stuck, moves, string)
  }

  prove every kind: Kind {
    every low in piano {
      every high in piano { is_left_smooth_or_stuck(kind, low, high, stuck, moves) }
    }
  } by {
    goals_leave_nothing_rough(piano, predicted, stuck, moves, kind, low, high)
  }

  Work { repairs, moves, stuck, unchecked: report.unchecked.size }
}

fn harmless_leeway(strings: List<StringId>, predicted: [Interval]) -> Leeway {
  claim result.strings == strings
  claim every moves: Moves {
    result.allows(moves) == every interval in predicted { is_unharmed(interval, moves) }
  }

  var room = Leeway(strings)
  for interval in predicted {
    spec before = room
    for pairs_done, pair in interval.pairs {
      invariant every moves: Moves {
        room.allows(moves)
          == (before.allows(moves) and every earlier in interval.pairs[..pairs_done] {
            is_no_worse(interval.kind, earlier, moves)
          })
      }

      if not room.add(no_worse(interval.kind, pair)) { panic("moving nothing harms no pair") }
    }
  }

  room
}

// Adds each interval's goal if it can still be met, and returns the others, which are stuck.
fn cure_in_order(edit room: Leeway, rough: [Interval]) -> List<Interval> {
  claim room.strings == (old room).strings
  claim every interval in result { is_among(interval, rough) }
  claim sorts_out(room, old room, rough, result)

  var stuck = List<Interval>()
  for done, interval in rough {
    // Later goals only take moves away, so an interval that's stuck stays stuck.
    invariant sorts_out(room, old room, rough[..done], stuck)

    spec earlier_room = room
    spec earlier_stuck = stuck
    if not room.add_all(cures(interval)) { stuck.push(interval) }
    proof one_more_is_sorted_out(room, earlier_room, old room, rough, done, stuck, earlier_stuck)
  }

  stuck
}

// The other half is room for the tuner's hand.
fn half_tolerance(kind: Kind) -> Cents { kind.tolerance.div(2, :floor) }

fn no_worse(kind: Kind, pair: Beat) -> Goal {
  allowed = max(half_tolerance(kind), pair.error.abs())
  Goal { lower: pair.lower, upper: pair.upper, error: pair.error, allowed }
}

fn cures(interval: Interval) -> List<Goal> {
  claim every moves: Moves {
    is_cured(interval, moves) == every goal in result { goal.is_met(moves) }
  }

  allowed = half_tolerance(interval.kind)
  interval.pairs
    .filter(pair => pair.is_rough(interval.kind))
    .map(pair => Goal { lower: pair.lower, upper: pair.upper, error: pair.error, allowed })
}

data Faults { rough_pairs: Int = 0, total_error: Cents = 0 }

fn in_order_of_trust(
  strings: [StringId],
  slipping: [StringId],
  predicted: [Interval],
) -> List<StringId> {
  claim is_permutation(result, strings)

  var faults = Map.of(strings, string => (string, Faults {}))
  for interval in predicted {
    for pair in interval.pairs {
      for string in [pair.lower, pair.upper] {
        if pair.is_rough(interval.kind) { faults[string].rough_pairs += 1 }
        faults[string].total_error += pair.error.abs()
      }
    }
  }

  strings.sorted_by(
    string => (
      slipping.has(string),
      faults[string].rough_pairs,
      (string.note - most_trusted_note).abs(),
      string.note,
      faults[string].total_error,
      string.position,
    )
  )
}

// Goals only concern the differences between moves, so the most trusted string can always stay put.
// Another stays put by moving just as that one does.
fn choose_moves(room: Leeway, most_trusted_first: [StringId]) -> Moves {
  proved require is_permutation(most_trusted_first, room.strings)
  claim room.allows(result)
  claim every _, cents in result { cents != 0 }
  claim every other: Moves {
    if room.allows(other) { not moves_fewer(other, result) }
  }

  anchor = most_trusted_first.first() else return Moves()
  var left = copy room
  spec var still = List<StringId>()
  for done, string in most_trusted_first {
    invariant left.strings == room.strings
    invariant every moves: Moves {
      left.allows(moves)
        == (room.allows(moves) and every held in still { gap(moves, anchor, held) == 0 })
    }

    invariant every earlier in most_trusted_first[..done] {
      still.has(earlier) or every moves: Moves {
        if left.allows(moves) { gap(moves, anchor, earlier) != 0 }
      }
    }

    stays = left.add(Goal { lower: anchor, upper: string, error: 0, allowed: 0 })
    spec still = if stays { still + [string] } else { still }
  }

  left.middle(anchor)
}
