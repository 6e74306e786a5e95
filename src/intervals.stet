// Predicts how related notes will beat. Two strings beat where a partial of one nearly meets a
// partial of the other, at the difference between those two frequencies.
part interval_terms

import ./keyboard { Note, StringId }
import ./overtones { Cents }
import ./tracks { Track }

// Each kind is checked where its lower note is from `first` to `last`, which is about where a tuner
// would listen for it. 36 is C2, 48 is C3 and so on. The bass unison catches strings that agree in
// pitch but not in stiffness.
pub table Kind | title: Str | semitones: Int | partials: (Int, Int) | first: Note | last: Note
    | tolerance: Cents {
  unison        | "unison" | 0  | (1, 1) | 12 | 119 | 2
  bass_unison   | "unison" | 0  | (6, 6) | 12 | 47  | 2
  third         | "third"  | 4  | (5, 4) | 41 | 60  | 6
  fourth        | "fourth" | 5  | (4, 3) | 48 | 71  | 4
  fifth         | "fifth"  | 7  | (3, 2) | 36 | 71  | 4
  bass_octave   | "octave" | 12 | (6, 3) | 12 | 47  | 6
  middle_octave | "octave" | 12 | (4, 2) | 48 | 64  | 4
  treble_octave | "octave" | 12 | (2, 1) | 65 | 107 | 6
}

// A rate is in beats a second, and is negative if the interval is narrower than pure.
pub data Beat {
  lower: StringId,
  upper: StringId,
  rate: F64,
  expected_rate: F64,  // Equal temperament makes all but unisons and octaves beat on purpose.
  error: Cents,        // How far the upper string is above the pitch that would beat as expected.
  time_apart: Duration,
} where 0s <= time_apart <= 1h

// The beat is that of the worst two strings. An interval is unchecked if no pair of its strings is
// rough, but one can't be compared, or has an error that the whole piano's drift might explain.
pub type Sound = smooth(Beat) | rough(Beat) | unchecked

pub data Interval {
  kind: Kind,
  lower: Note,
  upper: Note,
  sound: Sound,
  pairs: List<Beat>,  // One for each two of its strings that could be compared.
}

// Returns every interval between a piano's strings.
pub fn predict(piano: [Track]) -> List<Interval> {
  // No pair of strings is left out, and nothing is called rough without a pair that is.
  claim every kind: Kind {
    every low in piano { covers_all_above(result, kind, low, piano) }
  }

  claim every interval in result { is_founded(interval, piano) }

  notes = piano.group_by(track => track.string.note)
  prove is_grouped(notes, piano)
  prove every kind: Kind { Kind.all.has(kind) }
  var intervals = List<Interval>()
  for lower, lower_tracks in notes {
    invariant every interval in intervals { is_founded(interval, piano) }
    invariant every kind: Kind {
      every low in piano {
        _rest.has(low.string.note) or covers_all_above(intervals, kind, low, piano)
      }
    }

    spec earlier = intervals
    for done, kind in Kind.all {
      invariant every interval in intervals { is_founded(interval, piano) }
      invariant earlier.is_prefix_of(intervals)
      invariant every i in 0..done {
        every low in lower_tracks { covers_all_above(intervals, Kind.all[i], low, piano) }
      }

      if not kind.first <= lower <= kind.last { continue }
      upper = Note(lower + kind.semitones)
      upper_tracks = notes.get(upper) else continue
      beats = beats_between(kind, lower_tracks, upper_tracks)

      // A note with one string has no unison.
      if beats.is_empty() { continue }
      pairs = beats.filter_map(beat => beat)
      interval = Interval { kind, lower, upper, sound: judge(kind, beats), pairs }
      prove is_founded(interval, piano)
      prove every low in lower_tracks {
        every high in piano {
          if is_pair(kind, low, high) { covers(interval, kind, low, high) }
        }
      }

      intervals.push(interval)
    }
  }

  intervals
}

fn beats_between(kind: Kind, lower: [Track], upper: [Track]) -> List<Beat?> {
  claim every low in lower {
    every high in upper {
      if low.string < high.string {
        any beat in result { identical(beat, beat_between(kind, low, high)) }
      }
    }
  }

  claim every beat in result {
    any low in lower {
      any high in upper {
        low.string < high.string and identical(beat, beat_between(kind, low, high))
      }
    }
  }

  var beats = List<Beat?>()
  for low in lower {
    for high in upper {
      if low.string < high.string { beats.push(beat_between(kind, low, high)) }
    }
  }

  beats
}

fn judge(kind: Kind, beats: [Beat?]) -> Sound {
  claim every beat in beats { heeds(result, kind, beat) }
  claim if result is :rough(worst) {
    is_too_wide(kind, worst) and any beat in beats { identical(beat, some(worst)) }
  }

  claim if not beats.is_empty() and every pair in beats {
    pair is some(beat) and -kind.tolerance <= beat.error <= kind.tolerance
  } {
    result is :smooth(_)
  }

  known = beats.filter_map(beat => beat)
  worst = known.max_by(beat => (beat.is_rough(kind), beat.error.abs())) else return :unchecked
  if worst.is_rough(kind) { return :rough(worst) }
  is_settled = known.size == beats.size and worst.error.abs() <= kind.tolerance
  if is_settled { :smooth(worst) } else { :unchecked }
}

pub fn Beat.is_rough(self, kind: Kind) -> Bool {
  claim result == is_too_wide(kind, self)

  @error.abs() > kind.tolerance and not tracks.could_drift(@error.abs(), @time_apart)
}

// Returns none unless both strings were last measured together. Otherwise the whole piano's drift
// in between would pass for a rough interval.
pub fn beat_between(kind: Kind, lower: Track, upper: Track) -> Beat? {
  claim if result is some(beat) {
    beat.lower == lower.string
      and beat.upper == upper.string
      and lower.latest is some(low)
      and upper.latest is some(high)
      and beat.time_apart == (high.at - low.at).abs()
  }

  low = try lower.latest
  high = try upper.latest
  if not tracks.are_together(low.at, high.at) { return none }

  (lower_partial, upper_partial) = kind.partials
  lower_hz = low.tone.partial_hz(lower.string.note, lower_partial)
  upper_hz = high.tone.partial_hz(upper.string.note, upper_partial)
  pure_ratio = F64(lower_partial) / F64(upper_partial)
  expected_hz = lower_hz * (overtones.ratio_of(100.0 * F64(kind.semitones)) / pure_ratio)
  Beat {
    lower: lower.string,
    upper: upper.string,
    rate: upper_hz - lower_hz,
    expected_rate: expected_hz - lower_hz,
    error: Cents.from_float(overtones.cents_between(expected_hz, upper_hz), :half_even)
      else panic("a tone's partials are positive and finite"),
    time_apart: (high.at - low.at).abs(),
  }
}
