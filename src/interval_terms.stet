// The terms that the claims in intervals.stet use.
part of intervals

// These two strings make an interval of that kind, where it's checked.
pub spec fn is_pair(kind: Kind, low: Track, high: Track) -> Bool {
  kind.first <= low.string.note <= kind.last
    and high.string.note == low.string.note + kind.semitones
    and (kind.semitones > 0 or low.string.position < high.string.position)
}

// The error is over the tolerance, and over a cent for every 3 minutes between the strikes.
pub spec fn is_too_wide(kind: Kind, beat: Beat) -> Bool { is_too_wide_after(kind, beat, 0) }

// The same, once that many hundredths of a cent have been added to the error.
pub spec fn is_too_wide_after(kind: Kind, beat: Beat, change: Int) -> Bool {
  size = (beat.error.units + change).abs()
  size > kind.tolerance.units and size * 180_000_000 > 100 * beat.time_apart.micros()
}

// One rough pair makes an interval rough, and it's only smooth if every pair is known to be.
spec fn heeds(sound: Sound, kind: Kind, pair: Beat?) -> Bool {
  (if pair is some(beat) and is_too_wide(kind, beat) { sound is :rough(_) })
    and if sound is :smooth(_) {
      pair is some(beat) and -kind.tolerance <= beat.error <= kind.tolerance
    }
}

// The interval is that pair's, and takes account of how they beat.
pub spec fn covers(interval: Interval, kind: Kind, low: Track, high: Track) -> Bool {
  interval.kind == kind
    and interval.lower == low.string.note
    and interval.upper == high.string.note
    and heeds(interval.sound, kind, beat_between(kind, low, high))
    and if beat_between(kind, low, high) is some(beat) {
      any pair in interval.pairs { identical(pair, beat) }
    }
}

// A rough interval shows a beat of its own that's too wide. Each of an interval's pairs is a beat
// of its own too, and its sound heeds them all.
pub spec fn is_founded(interval: Interval, piano: [Track]) -> Bool {
  (if interval.sound is :rough(beat) {
    is_too_wide(interval.kind, beat) and is_own_beat(interval, beat, piano)
  })
    and every pair in interval.pairs {
      heeds(interval.sound, interval.kind, some(pair)) and is_own_beat(interval, pair, piano)
    }
}

// It's the beat of two of the interval's strings.
spec fn is_own_beat(interval: Interval, beat: Beat, piano: [Track]) -> Bool {
  any low in piano {
    any high in piano {
      is_pair(interval.kind, low, high)
        and low.string.note == interval.lower
        and identical(beat_between(interval.kind, low, high), some(beat))
    }
  }
}

pub spec fn covers_all_above(
  intervals: [Interval],
  kind: Kind,
  low: Track,
  piano: [Track],
) -> Bool {
  every high in piano {
    if is_pair(kind, low, high) {
      any interval in intervals { covers(interval, kind, low, high) }
    }
  }
}

spec fn is_grouped(notes: Map<Note, List<Track>>, piano: [Track]) -> Bool {
  (every track in piano {
    notes.get(track.string.note) is some(group) and group.has(track)
  })
    and every note, group in notes {
      every track in group { track.string.note == note and piano.has(track) }
    }
}
