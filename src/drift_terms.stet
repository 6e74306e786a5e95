// The terms that the claims in drift.stet use. They spell out README.md's numbers, so that a change
// to one of the code's constants breaks a proof.
part of drift

// Between any two times when both strings were struck, the first fell no further than the other.
// That's to within 2 cents, or a cent for every 3 minutes between their strikes if that's more.
pub spec fn drift_together(one: Track, other: Track) -> Bool {
  every start in one.readings {
    every end in one.readings { moved_alike(start, end, other) }
  }
}

spec fn moved_alike(start: Reading, end: Reading, other: Track) -> Bool {
  every first in other.readings {
    every last in other.readings {
      if is_near(start.at, first) and is_near(end.at, last) { not outfell(start, end, first, last) }
    }
  }
}

pub spec fn is_near(at: Moment, reading: Reading) -> Bool { -1h <= at - reading.at <= 1h }

pub spec fn was_struck_near(track: Track, at: Moment) -> Bool {
  any reading in track.readings { is_near(at, reading) }
}

// A string fell too far from `start` to `end`, beside one that went from `first` to `last`.
pub spec fn outfell(start: Reading, end: Reading, first: Reading, last: Reading) -> Bool {
  is_slip(
    (start.tone.pitch - end.tone.pitch) - (first.tone.pitch - last.tone.pitch),
    (start.at - first.at).abs() + (end.at - last.at).abs(),
  )
}

// At least three neighbors were struck at both times, and the string outfell all of them.
pub spec fn fell_alone(track: Track, start: Reading, end: Reading, piano: [Track]) -> Bool {
  end.at - start.at >= 12h
    and piano.count(
      other => is_neighbor(track, other)
        and was_struck_near(other, start.at)
        and was_struck_near(other, end.at)
    ) >= 3
    and every other in piano {
      if is_neighbor(track, other) { outfell_all(start, end, other) }
    }
}

spec fn outfell_all(start: Reading, end: Reading, other: Track) -> Bool {
  every first in other.readings {
    every last in other.readings {
      if is_near(start.at, first) and is_near(end.at, last) { outfell(start, end, first, last) }
    }
  }
}

// The string is in the run of six notes from `lowest` up, and fell over 2 cents further than all of
// its neighbors outside that run. At least six of those notes were struck at both times.
spec fn fell_in_a_run(
  track: Track,
  lowest: Int,
  start: Reading,
  end: Reading,
  piano: [Track],
) -> Bool {
  end.at - start.at >= 12h
    and is_in_run(lowest, track.string.note)
    and struck_notes(track, start.at, end.at, piano).count(note => not is_in_run(lowest, note)) >= 6
    and every other in piano {
      if is_neighbor(track, other) and not is_in_run(lowest, other.string.note) {
        fell_further(start, end, other)
      }
    }
}

// It also fell further than the whole piano's movement could explain.
spec fn slipped_in_a_run(
  track: Track,
  lowest: Int,
  start: Reading,
  end: Reading,
  piano: [Track],
) -> Bool {
  fell_in_a_run(track, lowest, start, end, piano) and every other in piano {
    if is_neighbor(track, other) and not is_in_run(lowest, other.string.note) {
      outfell_all(start, end, other)
    }
  }
}

spec fn is_in_run(lowest: Int, note: Int) -> Bool { lowest <= note < lowest + 6 }

// The other notes within an octave that have a string which was struck at both times.
spec fn struck_notes(track: Track, from: Moment, to: Moment, piano: [Track]) -> [Int] {
  range_list(12, 120).filter(note => any other in piano {
    other.string.note == note
      and is_neighbor(track, other)
      and was_struck_near(other, from)
      and was_struck_near(other, to)
  })
}

spec fn fell_further(start: Reading, end: Reading, other: Track) -> Bool {
  every first in other.readings {
    every last in other.readings {
      if is_near(start.at, first) and is_near(end.at, last) {
        (start.tone.pitch - end.tone.pitch) - (first.tone.pitch - last.tone.pitch) > 2
      }
    }
  }
}

// The track fell that far between two of its readings, near those times.
pub spec fn fell_by(track: Track, fall: Cents, from: Moment, to: Moment) -> Bool {
  any first in track.readings {
    any last in track.readings {
      is_near(from, first) and is_near(to, last) and fall == first.tone.pitch - last.tone.pitch
    }
  }
}

// The other is a string of another note, within an octave.
pub spec fn is_neighbor(track: Track, other: Track) -> Bool { 1 <= distance(track, other) <= 12 }

spec fn distance(one: Track, other: Track) -> Int { (one.string.note - other.string.note).abs() }

// The nearer comes first, then the lower note, and then the lower-numbered string.
spec fn is_in_order(track: Track, one: Track, next: Track) -> Bool {
  (distance(track, one), one.string.note, one.string.position)
    <= (distance(track, next), next.string.note, next.string.position)
}

// A circle has the first 12 of its candidates.
spec fn witnesses_among(neighbors: [Track], circle: Circle, from: Moment, to: Moment) -> [Witness] {
  all = candidates(neighbors, circle, from, to)
  all[..min(all.size, 12)]
}

// Those that were struck at both times. The wide circle only has the first of each note.
spec fn candidates(neighbors: [Track], circle: Circle, from: Moment, to: Moment) -> [Witness] {
  struck = neighbors.filter_map(neighbor => witness_of(neighbor, from, to))
  if circle is :wide { first_of_each_note(struck) } else { struck }
}

spec fn first_of_each_note(witnesses: [Witness]) -> [Witness] {
  claim result.all_distinct(witness => witness.note)
  claim every kept in result { witnesses.has(kept) }
  claim every witness in witnesses {
    any kept in result { kept.note == witness.note }
  }

  last = witnesses.last() else return []
  earlier = first_of_each_note(witnesses[..witnesses.size - 1])
  if earlier.any(witness => witness.note == last.note) { earlier } else { earlier + [last] }
}

// Of an even number of falls, it's the upper of the middle two.
spec fn is_median(fall: Cents, witnesses: [Witness]) -> Bool {
  witnesses.count(witness => witness.fall < fall) <= witnesses.size / 2
    and witnesses.count(witness => witness.fall <= fall) > witnesses.size / 2
}

// What two of a string's readings show, or none if they can't be compared with its neighbors'.
spec type Finding = held | doubtful | slipped

// A span that ends at the string's latest strike shows that.
spec fn shows(track: Track, neighbors: [Track], circle: Circle, found: Finding) -> Bool {
  track.latest is some(end)
    and any start in track.readings { finding(start, end, neighbors, circle) == found }
}

spec fn finding(start: Reading, end: Reading, neighbors: [Track], circle: Circle) -> Finding? {
  witnesses = witnesses_among(neighbors, circle, start.at, end.at)
  if end.at - start.at < 12h or witnesses.size < 3 { return none }
  fall = start.tone.pitch - end.tone.pitch
  if witnesses.count(witness => is_slip(fall - witness.fall, witness.time_apart))
      > witnesses.size / 2 {
    return :slipped
  }

  if witnesses.count(witness => fall - witness.fall > 2) > witnesses.size / 2 {
    :doubtful
  } else {
    :held
  }
}

// The difference is over 2 cents, and over a cent for every 3 minutes.
spec fn is_slip(difference: Cents, time_apart: Duration) -> Bool {
  difference > 2 and difference.units * 180_000_000 > 100 * time_apart.micros()
}
