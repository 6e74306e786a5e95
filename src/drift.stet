// Finds strings that slip faster than their neighbors.
//
// A piano doesn't drift at a steady rate, so rates over different days can't be compared. A string
// that missed a day, or was retuned, would stand out for no fault of its own. So a string's fall is
// only ever set against its neighbors' falls between the same two times. Those times are never
// quite the same, so a string isn't blamed for what the whole piano could have done in between.
import ./overtones { Cents }
import ./tracks { Reading, Track }

const tolerance: Cents = 2  // How much further than its neighbors a string may fall.
const min_span = 12h        // Strikes that are closer than this count as the same day's.
const neighborhood_semitones = 12
const min_neighbors = 3
const max_neighbors = 12

// A fall is negative if the pitch rose.
pub data Span { from: Moment, to: Moment, fall: Cents, neighbors_fall: Cents }

pub type Drift = unjudged | holding(Span) | slipping(Span)

// A neighbor's fall, and the time between its strikes and the string's, at both ends together.
data Witness { fall: Cents, time_apart: Duration }

data Comparison { span: Span, has_slipped: Bool }

pub fn Span.excess(self) -> Cents { @fall - @neighbors_fall }

pub fn Span.days(self) -> F64 { (@to - @from).float_seconds() / 86_400.0 }

// Between any two times when both strings were struck, they moved alike, to within 2 cents.
pub spec fn drift_together(one: Track, other: Track) -> Bool {
  every start in one.readings {
    every end in one.readings { moved_alike(start, end, other) }
  }
}

spec fn moved_alike(start: Reading, end: Reading, other: Track) -> Bool {
  every first in other.readings {
    every last in other.readings {
      if -1h <= start.at - first.at <= 1h and -1h <= end.at - last.at <= 1h {
        -2 <= (start.tone.pitch - end.tone.pitch) - (first.tone.pitch - last.tone.pitch) <= 2
      }
    }
  }
}

// Judges a string by its worst span that ends at its latest strike.
pub fn judge(track: Track, piano: [Track]) -> Drift {
  // A whole piano drifting together is never blamed on one string.
  claim if every other in piano { drift_together(track, other) } { result is not :slipping(_) }

  // Drift is the difference of two readings, on different days, with no retuning since the first.
  claim if result is :holding(span) | :slipping(span) {
    track.latest is some(end)
      and span.to == end.at
      and span.to - span.from >= 12h
      and (if track.retuned_at is some(retuned_at) { retuned_at < span.from })
      and any start in track.readings {
        span.from == start.at and span.fall == start.tone.pitch - end.tone.pitch
      }
  }

  latest = track.latest else return :unjudged
  neighbors = nearest_first(track, piano)
  comparisons = track.readings.filter_map(start => compare(start, latest, neighbors))
  worst =
    comparisons.max_by(found => (found.has_slipped, found.span.excess())) else return :unjudged
  if worst.has_slipped { return :slipping(worst.span) }

  // A fall that the whole piano might explain doesn't clear the string either.
  if worst.span.excess() > tolerance { :unjudged } else { :holding(worst.span) }
}

// The note's own strings are left out, so that a unison that slips as one can't vouch for itself.
fn nearest_first(track: Track, piano: [Track]) -> List<Track> {
  claim every neighbor in result { piano.has(neighbor) }

  piano
    .filter(other => 1 <= semitones_apart(track, other) <= neighborhood_semitones)
    .sorted_by(other => semitones_apart(track, other))
}

fn semitones_apart(one: Track, other: Track) -> Int { (one.string.note - other.string.note).abs() }

// Returns none if the readings are too close, or too few neighbors were struck with both.
fn compare(start: Reading, end: Reading, neighbors: [Track]) -> Comparison? {
  claim if result?.span is some(span) {
    span.from == start.at
      and span.to == end.at
      and span.to - span.from >= 12h
      and span.fall == start.tone.pitch - end.tone.pitch
  }

  spec all_moved_alike = every other in neighbors { moved_alike(start, end, other) }
  claim if all_moved_alike and result is some(found) { not found.has_slipped }

  if end.at - start.at < min_span { return none }
  witnesses = nearest_witnesses(neighbors, start.at, end.at)
  if witnesses.size < min_neighbors { return none }

  // A median ignores a few neighbors that slip too. The upper one also clears a string at the edge
  // of a section that moves as one, where half of its neighbors move with it.
  median = witnesses.map(witness => witness.fall).sorted()[witnesses.size / 2]
  fall = start.tone.pitch - end.tone.pitch
  Comparison {
    span: Span { from: start.at, to: end.at, fall, neighbors_fall: median },
    has_slipped: witnesses.count(witness => witness.shows_slip(fall)) > witnesses.size / 2,
  }
}

fn Witness.shows_slip(self, fall: Cents) -> Bool {
  fall - @fall > tolerance and not tracks.could_drift(fall - @fall, @time_apart)
}

fn nearest_witnesses(neighbors: [Track], from: Moment, to: Moment) -> List<Witness> {
  claim every witness in result {
    any neighbor in neighbors { witness_of(neighbor, from, to) == witness }
  }

  var witnesses = List<Witness>()
  for neighbor in neighbors {
    if witnesses.size == max_neighbors { break }
    if witness_of(neighbor, from, to) is some(witness) { witnesses.push(witness) }
  }

  witnesses
}

fn witness_of(neighbor: Track, from: Moment, to: Moment) -> Witness? {
  start = try neighbor.reading_near(from)
  end = try neighbor.reading_near(to)
  Witness {
    fall: start.tone.pitch - end.tone.pitch,
    time_apart: (start.at - from).abs() + (end.at - to).abs(),
  }
}
