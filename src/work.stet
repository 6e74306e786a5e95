// The tuner's work list: which strings to repair, which to move and how far, and what tuning can't
// cure.
import ./inspection
import ./intervals { Beat, Interval, Kind }
import ./keyboard { Note, StringId }
import ./leeway { Goal, Leeway, Moves }
import ./overtones { Cents }
import ./tracks { Track }

const most_trusted_note: Note = 64  // E4

pub data Work { repairs: List<StringId>, moves: Moves, stuck: List<Interval>, unchecked: Size }

pub fn list_for(piano: [Track]) -> Work {
  report = inspection.inspect(piano)
  repairs = report.slipping.map(slip => slip.string)
  strings = piano.map(track => track.string)
  predicted = intervals.predict(piano)

  var room = Leeway(strings)
  for interval in predicted {
    for pair in interval.pairs {
      if not room.add(no_worse(interval.kind, pair)) { panic("moving nothing harms no pair") }
    }
  }

  var stuck = List<Interval>()
  for interval in report.rough {
    if not room.add_all(cures(interval)) { stuck.push(interval) }
  }

  moves = choose_moves(room, in_order_of_trust(strings, repairs, predicted))
  Work { repairs, moves, stuck, unchecked: report.unchecked.size }
}

// The other half is room for the tuner's hand.
fn half_tolerance(kind: Kind) -> Cents { kind.tolerance.div(2, :floor) }

fn no_worse(kind: Kind, pair: Beat) -> Goal {
  allowed = max(half_tolerance(kind), pair.error.abs())
  Goal { lower: pair.lower, upper: pair.upper, error: pair.error, allowed }
}

fn cures(interval: Interval) -> List<Goal> {
  allowed = half_tolerance(interval.kind)
  interval.pairs
    .filter(pair => pair.is_rough(interval.kind))
    .map(pair => Goal { lower: pair.lower, upper: pair.upper, error: pair.error, allowed })
}

data Faults { rough_pairs: Int = 0, total_error: Cents = 0 }

fn in_order_of_trust(
  strings: [StringId],
  slipping: [StringId],
  predicted: [Interval],
) -> List<StringId> {
  var faults = Map.of(strings, string => (string, Faults {}))
  for interval in predicted {
    for pair in interval.pairs {
      for string in [pair.lower, pair.upper] {
        if pair.is_rough(interval.kind) { faults[string].rough_pairs += 1 }
        faults[string].total_error += pair.error.abs()
      }
    }
  }

  strings.sorted_by(
    string => (
      slipping.has(string),
      faults[string].rough_pairs,
      (string.note - most_trusted_note).abs(),
      string.note,
      faults[string].total_error,
      string.position,
    )
  )
}

// Goals only concern the differences between moves, so the most trusted string can always stay put.
// Another stays put by moving just as that one does.
fn choose_moves(take room: Leeway, most_trusted_first: [StringId]) -> Moves {
  anchor = most_trusted_first.first() else return Moves()
  for string in most_trusted_first {
    _ = room.add(Goal { lower: anchor, upper: string, error: 0, allowed: 0 })
  }

  room.middle(anchor)
}
