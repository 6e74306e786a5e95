part of drift

proof fn splits_at(ascending: [Cents], middle: Int) {
  require 0 <= middle < ascending.size
  require every j in 0..ascending.size {
    every i in 0..j { ascending[i] <= ascending[j] }
  }

  claim ascending.count(fall => fall < ascending[middle]) <= middle
  claim ascending.count(fall => fall <= ascending[middle]) > middle
}

proof fn falling_alone_is_a_slip(
  track: Track,
  start: Reading,
  end: Reading,
  piano: [Track],
  neighbors: [Track],
) {
  require fell_alone(track, start, end, piano)
  require is_permutation(neighbors, piano.filter(other => is_neighbor(track, other)))
  claim finding(start, end, neighbors, :narrow) is some(:slipped)

  all = neighbors.filter_map(neighbor => witness_of(neighbor, start.at, end.at))
  fall = start.tone.pitch - end.tone.pitch
  prove neighbors.count(
    other => was_struck_near(other, start.at) and was_struck_near(other, end.at)
  ) >= 3
  counts_witnesses(neighbors, start.at, end.at)
  prove every other in neighbors { outfell_all(start, end, other) }
  prove every witness in all { is_slip(fall - witness.fall, witness.time_apart) }
}

proof fn counts_witnesses(neighbors: [Track], from: Moment, to: Moment) {
  claim neighbors.filter_map(neighbor => witness_of(neighbor, from, to)).size
    == neighbors.count(other => was_struck_near(other, from) and was_struck_near(other, to))

  if not neighbors.is_empty() { counts_witnesses(neighbors[..neighbors.size - 1], from, to) }
}

proof fn candidates_only_grow(
  neighbors: [Track],
  done: Int,
  circle: Circle,
  from: Moment,
  to: Moment,
) {
  require 0 <= done <= neighbors.size
  claim candidates(neighbors[..done], circle, from, to)
    .is_prefix_of(candidates(neighbors, circle, from, to))

  if done < neighbors.size {
    candidates_only_grow(neighbors[..neighbors.size - 1], done, circle, from, to)
  }
}

proof fn a_run_is_outvoted(
  track: Track,
  lowest: Int,
  start: Reading,
  end: Reading,
  piano: [Track],
  neighbors: [Track],
) {
  require fell_in_a_run(track, lowest, start, end, piano)
  require is_permutation(neighbors, piano.filter(other => is_neighbor(track, other)))
  claim finding(start, end, neighbors, :wide) is some(:slipped | :doubtful)
  claim if slipped_in_a_run(track, lowest, start, end, piano) {
    finding(start, end, neighbors, :wide) is some(:slipped)
  }

  all = candidates(neighbors, :wide, start.at, end.at)
  circle = witnesses_among(neighbors, :wide, start.at, end.at)
  fall = start.tone.pitch - end.tone.pitch
  prove every witness in all {
    any other in piano {
      is_neighbor(track, other) and witness_of(other, start.at, end.at) == witness
    }
  }

  notes = struck_notes(track, start.at, end.at, piano)
  prove every note in notes {
    any witness in all { witness.note == note }
  }

  prove notes.all_distinct(note => note)
  has_six_outside(all, notes, lowest)
  most_are_outside(all, track.string.note, lowest)
  prove every witness in all { is_in_run(lowest, witness.note) or fall - witness.fall > 2 }
  prove circle.count(witness => fall - witness.fall > 2)
    >= circle.count(witness => not is_in_run(lowest, witness.note))
  if slipped_in_a_run(track, lowest, start, end, piano) {
    prove every witness in all {
      is_in_run(lowest, witness.note) or is_slip(fall - witness.fall, witness.time_apart)
    }

    prove circle.count(witness => is_slip(fall - witness.fall, witness.time_apart))
      >= circle.count(witness => not is_in_run(lowest, witness.note))
  }
}

proof fn has_six_outside(all: [Witness], notes: [Int], lowest: Int) {
  require notes.all_distinct(note => note), notes.count(note => not is_in_run(lowest, note)) >= 6
  require every note in notes {
    any witness in all { witness.note == note }
  }

  claim all.count(witness => not is_in_run(lowest, witness.note)) >= 6

  outside = all.filter(witness => not is_in_run(lowest, witness.note))
  pigeonhole(
    notes.filter(note => not is_in_run(lowest, note)),
    note => note,
    outside.map(witness => Int(witness.note)),
  )
}

// The run has only five notes besides the string's own, so they're under half of the circle.
proof fn most_are_outside(all: [Witness], own: Int, lowest: Int) {
  require is_in_run(lowest, own), every witness in all { witness.note != own }
  require all.all_distinct(witness => witness.note)
  require all.count(witness => not is_in_run(lowest, witness.note)) >= 6

  circle = all[..min(all.size, 12)]
  claim circle.size >= 6
  claim circle.count(witness => not is_in_run(lowest, witness.note)) > circle.size / 2

  inside = circle.filter(witness => is_in_run(lowest, witness.note))
  pigeonhole_in_range(inside, witness => Int(witness.note), lowest, lowest + 6)
}
