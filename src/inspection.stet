// What the inspector is told about a piano, and whether it passes.
part proofs/inspection

import ./drift { Span }
import ./intervals { Interval }
import ./keyboard { Serial, StringId }
import ./overtones { Cents }
import ./state { State }
import ./tracks { Reading, Track }

// A piano is incomplete if no fault is known, but the rig has more to do.
pub type Verdict = passed | failed | incomplete

pub data Slip { string: StringId, span: Span }

pub data Report {
  slipping: List<Slip> = [],
  rough: List<Interval> = [],
  unmeasured: List<StringId> = [],
  unjudged: List<StringId> = [],  // These are measured, but their drift isn't known yet.
  unchecked: List<Interval> = [],
}

pub fn Report.verdict(self) -> Verdict {
  spec faults = @slipping.size + @rough.size
  claim (result is :failed) == (faults > 0)
  claim (result is :passed) == (faults + @unmeasured.size + @unjudged.size + @unchecked.size == 0)

  if not @slipping.is_empty() or not @rough.is_empty() { return :failed }
  is_complete = @unmeasured.is_empty() and @unjudged.is_empty() and @unchecked.is_empty()
  if is_complete { :passed } else { :incomplete }
}

// The spec's three rules are claimed here, of the stored strikes and retunings themselves.
pub fn report_on(state: State, serial: Serial) -> Report {
  claim fails == not state.has_piano(serial)

  // A whole piano drifting together is never blamed on individual strings.
  claim every tuning: Map<StringId, Cents> {
    if succeeds and moves_as_one(state, serial, tuning) { result.slipping.is_empty() }
  }

  // Drift is never measured across a recorded retuning, of the string or of its neighbor.
  claim if succeeds {
    every slip in result.slipping { is_stored_slip(state, serial, slip) }
  }

  // A piano can't pass until every string on its list has a usable measurement.
  claim every string: StringId {
    if succeeds and state.is_listed(serial, string) and not is_measured(state, serial, string) {
      result.unmeasured.has(string) and result.verdict() is not :passed
    }
  }

  claim if succeeds {
    every string in result.unmeasured {
      state.is_listed(serial, string) and not is_measured(state, serial, string)
    }
  }

  // The rest of what `inspect` claims holds of the stored piano too.
  claim if succeeds {
    any piano: List<Track> {
      state.is_stored_piano(serial, piano) and identical(result, inspect(piano))
    }
  }

  piano = state.tracks_of(serial)
  prove every tuning: Map<StringId, Cents> {
    if moves_as_one(state, serial, tuning) {
      every one in piano {
        every other in piano { drift.drift_together(one, other) }
      }
    }
  } by {
    all_drift_together(state, serial, tuning, piano)
  }

  prove every track in piano {
    if slip_of(track, piano) is some(slip) { is_stored_slip(state, serial, slip) }
  } by {
    slip_is_stored(state, serial, track, piano)
  }

  prove every track in piano {
    (track.latest is not none) == is_measured(state, serial, track.string)
  }

  prove every string: StringId {
    state.is_listed(serial, string) == any track in piano { track.string == string }
  }

  inspect(piano)
}

pub fn inspect(piano: [Track]) -> Report {
  // A piano passes exactly when every string holds and every interval is smooth.
  spec all_hold = every track in piano { drift.judge(track, piano) is :holding(_) }
  spec all_smooth = every interval in intervals.predict(piano) { interval.sound is :smooth(_) }
  claim (result.verdict() is :passed) == (all_hold and all_smooth)

  // Whatever the verdict, each list has all that belongs in it and nothing else, in the piano's
  // order.
  claim result.slipping == piano.filter_map(track => slip_of(track, piano))
  claim result.unmeasured == piano.filter(track => track.latest is none).map(track => track.string)
  claim result.unjudged
    == piano.filter(track => is_unjudged(track, piano)).map(track => track.string)
  claim identical(
    result.rough,
    intervals.predict(piano).filter(interval => interval.sound is :rough(_)),
  )
  claim identical(
    result.unchecked,
    intervals.predict(piano).filter(interval => interval.sound is :unchecked),
  )

  // A whole piano drifting together is never blamed on individual strings.
  claim if every one in piano {
    every other in piano { drift.drift_together(one, other) }
  } {
    result.slipping.is_empty()
  }

  // But a string that falls alone is listed.
  claim every track in piano {
    if track.latest is some(end)
        and any start in track.readings { drift.fell_alone(track, start, end, piano) } {
      any slip in result.slipping { slip.string == track.string }
    }
  }

  predicted = intervals.predict(piano)
  var report = Report {
    rough: predicted.filter(interval => interval.sound is :rough(_)),
    unchecked: predicted.filter(interval => interval.sound is :unchecked),
  }

  for done, track in piano {
    invariant report.slipping == piano[..done].filter_map(earlier => slip_of(earlier, piano))
    invariant report.unmeasured
      == piano[..done].filter(earlier => earlier.latest is none).map(earlier => earlier.string)
    invariant report.unjudged
      == piano[..done].filter(earlier => is_unjudged(earlier, piano)).map(earlier => earlier.string)

    match drift.judge(track, piano) {
      :holding(_) => {}
      :slipping(span) => report.slipping.push(Slip { string: track.string, span })
      :unjudged if track.latest is none => report.unmeasured.push(track.string)
      :unjudged => report.unjudged.push(track.string)
    }
  }

  report
}

spec fn slip_of(track: Track, piano: [Track]) -> Slip? {
  if drift.judge(track, piano) is :slipping(span) {
    Slip { string: track.string, span }
  } else {
    none
  }
}

spec fn is_unjudged(track: Track, piano: [Track]) -> Bool {
  track.latest is not none and drift.judge(track, piano) is :unjudged
}

// Strings that were struck within an hour of each other were equally far from their own tunings.
// That's to within half a cent, plus 10 cents an hour for the time between the strikes.
spec fn moves_as_one(state: State, serial: Serial, tuning: Map<StringId, Cents>) -> Bool {
  every one: (StringId, Moment) {
    every other: (StringId, Moment) {
      if state.reading_at(serial, one.0, one.1) is some(a)
          and state.reading_at(serial, other.0, other.1) is some(b) {
        is_equally_far(a, tuning.get(one.0) else 0, b, tuning.get(other.0) else 0)
      }
    }
  }
}

spec fn is_equally_far(a: Reading, a_tuning: Cents, b: Reading, b_tuning: Cents) -> Bool {
  apart = (a.at - b.at).abs()
  hundredths = ((a.tone.pitch - a_tuning) - (b.tone.pitch - b_tuning)).units.abs()
  apart > 1h or (hundredths - 50) * 3_600_000_000 <= 1_000 * apart.micros()
}

// The string fell that far up to its newest strike, and a neighbor fell as the slip says.
spec fn is_stored_slip(state: State, serial: Serial, slip: Slip) -> Bool {
  span = slip.span
  state.is_newest_strike(serial, slip.string, span.to)
    and fell(state, serial, slip.string, span.fall, span.from, span.to)
    and any other: StringId {
      any from: Moment {
        any to: Moment { is_neighbors_fall(state, serial, slip, other, from, to) }
      }
    }
}

spec fn is_neighbors_fall(
  state: State,
  serial: Serial,
  slip: Slip,
  other: StringId,
  from: Moment,
  to: Moment,
) -> Bool {
  1 <= (other.note - slip.string.note).abs() <= 12
    and -1h <= slip.span.from - from <= 1h
    and -1h <= slip.span.to - to <= 1h
    and fell(state, serial, other, slip.span.neighbors_fall, from, to)
}

// The fall is the difference of two of the string's strikes, both after its latest retuning.
spec fn fell(
  state: State,
  serial: Serial,
  string: StringId,
  fall: Cents,
  from: Moment,
  to: Moment,
) -> Bool {
  state.is_listed(serial, string)
    and (if state.retuned_at(serial, string) is some(retuning) {
      retuning < from and retuning < to
    })
    and state.reading_at(serial, string, from) is some(start)
    and state.reading_at(serial, string, to) is some(end)
    and fall == start.tone.pitch - end.tone.pitch
}

// Its newest strike is usable, and came after its latest retuning.
spec fn is_measured(state: State, serial: Serial, string: StringId) -> Bool {
  any at: Moment {
    state.is_newest_strike(serial, string, at) and state.reading_at(serial, string, at) is not none
  }
}
