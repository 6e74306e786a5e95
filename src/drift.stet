// Finds strings that slip faster than their neighbors.
//
// A piano doesn't drift at a steady rate, so rates over different days can't be compared. A string
// that missed a day, or was retuned, would stand out for no fault of its own. So a string's fall is
// only ever set against its neighbors' falls between the same two times. Those times are never
// quite the same, so a string isn't blamed for what the whole piano could have done in between.
part drift_terms, proofs/drift

import ./keyboard { Note }
import ./overtones { Cents }
import ./tracks { Reading, Track }

const tolerance: Cents = 2  // How much further than its neighbors a string may fall.
pub const min_span = 12h    // Strikes that are closer than this count as the same day's.
const neighborhood_semitones = 12
const min_neighbors = 3
const max_neighbors = 12

// A fall is negative if the pitch rose.
pub data Span { from: Moment, to: Moment, fall: Cents, neighbors_fall: Cents }

pub type Drift = unjudged | holding(Span) | slipping(Span)

// A string is judged beside its nearest strings, and again beside one string of each of its nearest
// notes. The narrow circle is only four notes in the treble, so two loose ones can fill half of it.
type Circle = narrow | wide

// A neighbor's fall, and the time between its strikes and the string's, at both ends together.
data Witness { note: Note, fall: Cents, time_apart: Duration } where 0s <= time_apart <= 2h

data Comparison { span: Span, has_slipped: Bool }

pub fn Span.excess(self) -> Cents { @fall - @neighbors_fall }

// Judges a string by its worst span that ends at its latest strike.
pub fn judge(track: Track, piano: [Track]) -> Drift {
  // A whole piano drifting together is never blamed on one string.
  claim if every other in piano { drift_together(track, other) } { result is not :slipping(_) }

  // Drift is the difference of two readings, on different days, with no retuning since the first.
  claim if result is :holding(span) | :slipping(span) {
    track.latest is some(end)
      and span.to == end.at
      and span.to - span.from >= 12h
      and (if track.retuned_at is some(retuned_at) { retuned_at < span.from })
      and any start in track.readings {
        span.from == start.at and span.fall == start.tone.pitch - end.tone.pitch
      }
  }

  // What its neighbors fell is the median of their falls between those two times. They're the
  // narrow circle, unless only the wide one shows a slip.
  spec nearest = nearest_first(track, piano)
  claim if result is :holding(span) | :slipping(span) {
    is_wide = result is :slipping(_) and not shows(track, nearest, :narrow, :slipped)
    circle: Circle = if is_wide { :wide } else { :narrow }
    is_median(span.neighbors_fall, witnesses_among(nearest, circle, span.from, span.to))
  }

  claim if result is :holding(span) | :slipping(span) {
    any other in piano {
      is_neighbor(track, other) and fell_by(other, span.neighbors_fall, span.from, span.to)
    }
  }

  claim if result is :slipping(span) { span.fall - span.neighbors_fall > 2 }

  // A string that falls alone is found.
  claim if track.latest is some(end)
      and any start in track.readings { fell_alone(track, start, end, piano) } {
    result is :slipping(_)
  }

  // Up to six adjacent notes can't vouch for each other, whatever the rest of them did.
  claim every lowest: Int {
    if track.latest is some(end)
        and any start in track.readings { fell_in_a_run(track, lowest, start, end, piano) } {
      result is not :holding(_)
    }
  }

  claim every lowest: Int {
    if track.latest is some(end)
        and any start in track.readings { slipped_in_a_run(track, lowest, start, end, piano) } {
      result is :slipping(_)
    }
  }

  // It's slipping if either circle shows that. It holds if the narrow one shows that, and neither
  // leaves a doubt.
  claim (result is :slipping(_)) == any circle: Circle { shows(track, nearest, circle, :slipped) }
  claim (result is :holding(_))
    == (shows(track, nearest, :narrow, :held) and every circle: Circle {
      not shows(track, nearest, circle, :slipped) and not shows(track, nearest, circle, :doubtful)
    })

  latest = track.latest else return :unjudged
  neighbors = nearest_first(track, piano)
  prove every start in track.readings {
    if fell_alone(track, start, latest, piano) {
      finding(start, latest, neighbors, :narrow) is some(:slipped)
    }
  } by {
    falling_alone_is_a_slip(track, start, latest, piano, neighbors)
  }

  prove every lowest: Int {
    every start in track.readings {
      if fell_in_a_run(track, lowest, start, latest, piano) {
        finding(start, latest, neighbors, :wide) is some(:slipped | :doubtful)
          and if slipped_in_a_run(track, lowest, start, latest, piano) {
            finding(start, latest, neighbors, :wide) is some(:slipped)
          }
      }
    }
  } by {
    a_run_is_outvoted(track, lowest, start, latest, piano, neighbors)
  }

  narrow = worst_comparison(track.readings, latest, neighbors, :narrow)
  if narrow is some(worst) and worst.has_slipped { return :slipping(worst.span) }
  wide = worst_comparison(track.readings, latest, neighbors, :wide)
  if wide is some(worst) and worst.has_slipped { return :slipping(worst.span) }

  // A fall that the whole piano might explain doesn't clear the string either.
  if wide is some(worst) and worst.span.excess() > tolerance { return :unjudged }
  if narrow is some(worst) and worst.span.excess() <= tolerance { return :holding(worst.span) }
  :unjudged
}

fn worst_comparison(
  starts: [Reading],
  end: Reading,
  neighbors: [Track],
  circle: Circle,
) -> Comparison? {
  comparisons = starts.filter_map(start => compare(start, end, neighbors, circle))
  comparisons.max_by(found => (found.has_slipped, found.span.excess()))
}

// The note's own strings are left out, so that a unison that slips as one can't vouch for itself.
fn nearest_first(track: Track, piano: [Track]) -> List<Track> {
  claim every neighbor in result { piano.has(neighbor) and is_neighbor(track, neighbor) }
  claim is_permutation(result, piano.filter(other => is_neighbor(track, other)))
  claim every i in 1..result.size { is_in_order(track, result[i - 1], result[i]) }

  piano
    .filter(other => 1 <= semitones_apart(track, other) <= neighborhood_semitones)
    .sorted_by(other => (semitones_apart(track, other), other.string))
}

fn semitones_apart(one: Track, other: Track) -> Int { (one.string.note - other.string.note).abs() }

// Returns none if the readings are too close, or too few neighbors were struck with both.
fn compare(start: Reading, end: Reading, neighbors: [Track], circle: Circle) -> Comparison? {
  claim if result?.span is some(span) {
    span.from == start.at
      and span.to == end.at
      and span.to - span.from >= 12h
      and span.fall == start.tone.pitch - end.tone.pitch
  }

  claim if result?.span is some(span) {
    is_median(span.neighbors_fall, witnesses_among(neighbors, circle, start.at, end.at))
  }

  claim if result?.span is some(span) {
    any other in neighbors { fell_by(other, span.neighbors_fall, start.at, end.at) }
  }

  spec shown = finding(start, end, neighbors, circle)
  claim (result is none) == (shown is none)
  claim if result is some(found) { found.has_slipped == (shown is some(:slipped)) }
  claim if result is some(found) { (found.span.excess() <= 2) == (shown is some(:held)) }

  spec all_moved_alike = every other in neighbors { moved_alike(start, end, other) }
  claim if all_moved_alike and result is some(found) { not found.has_slipped }

  if end.at - start.at < min_span { return none }
  witnesses = nearest_witnesses(neighbors, circle, start.at, end.at)
  if witnesses.size < min_neighbors { return none }

  median = median_fall(witnesses)
  fall = start.tone.pitch - end.tone.pitch
  prove (fall - median > 2)
    == (witnesses.count(witness => fall - witness.fall > 2) > witnesses.size / 2)
  prove witnesses.count(witness => is_slip(fall - witness.fall, witness.time_apart))
    <= witnesses.count(witness => fall - witness.fall > 2)
  prove witnesses.count(witness => witness.shows_slip(fall))
    == witnesses.count(witness => is_slip(fall - witness.fall, witness.time_apart))
  prove every other in neighbors {
    if moved_alike(start, end, other) and witness_of(other, start.at, end.at) is some(witness) {
      not is_slip(fall - witness.fall, witness.time_apart)
    }
  }

  prove if all_moved_alike {
    every witness in witnesses { not is_slip(fall - witness.fall, witness.time_apart) }
  }

  Comparison {
    span: Span { from: start.at, to: end.at, fall, neighbors_fall: median },
    has_slipped: witnesses.count(witness => witness.shows_slip(fall)) > witnesses.size / 2,
  }
}

// A median ignores a few neighbors that slip too. The upper one also clears a string at the edge of
// a section that moves as one, where half of its neighbors move with it.
fn median_fall(witnesses: [Witness]) -> Cents {
  require not witnesses.is_empty()
  claim is_median(result, witnesses)
  claim any witness in witnesses { witness.fall == result }

  ascending = witnesses.map(witness => witness.fall).sorted()
  middle = witnesses.size / 2
  proof splits_at(ascending, middle)
  ascending[middle]
}

fn Witness.shows_slip(self, fall: Cents) -> Bool {
  claim result == is_slip(fall - @fall, @time_apart)

  fall - @fall > tolerance and not tracks.could_drift(fall - @fall, @time_apart)
}

fn nearest_witnesses(
  neighbors: [Track],
  circle: Circle,
  from: Moment,
  to: Moment,
) -> List<Witness> {
  claim result == witnesses_among(neighbors, circle, from, to)
  claim every witness in result {
    any neighbor in neighbors { witness_of(neighbor, from, to) == witness }
  }

  var witnesses = List<Witness>()
  for done, neighbor in neighbors {
    invariant witnesses == candidates(neighbors[..done], circle, from, to) and witnesses.size <= 12

    if witnesses.size == max_neighbors {
      proof candidates_only_grow(neighbors, done, circle, from, to)
      break
    }

    if circle is :wide and witnesses.any(witness => witness.note == neighbor.string.note) {
      continue
    }

    if witness_of(neighbor, from, to) is some(witness) { witnesses.push(witness) }
  }

  witnesses
}

fn witness_of(neighbor: Track, from: Moment, to: Moment) -> Witness? {
  claim (result is not none) == (was_struck_near(neighbor, from) and was_struck_near(neighbor, to))
  claim if result is some(witness) { fell_by(neighbor, witness.fall, from, to) }
  claim if result is some(witness) {
    neighbor.reading_near(from) is some(first)
      and neighbor.reading_near(to) is some(last)
      and witness.note == neighbor.string.note
      and witness.fall == first.tone.pitch - last.tone.pitch
      and witness.time_apart == (from - first.at).abs() + (to - last.at).abs()
  }

  start = try neighbor.reading_near(from)
  end = try neighbor.reading_near(to)
  Witness {
    note: neighbor.string.note,
    fall: start.tone.pitch - end.tone.pitch,
    time_apart: (start.at - from).abs() + (end.at - to).abs(),
  }
}
