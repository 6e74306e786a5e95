// What the inspector is told about a piano, and whether it passes.
import ./drift { Span }
import ./intervals { Interval }
import ./keyboard { StringId }
import ./tracks { Track }

// A piano is incomplete if no fault is known, but the rig has more to do.
pub type Verdict = passed | failed | incomplete

pub data Slip { string: StringId, span: Span }

pub data Report {
  slipping: List<Slip> = [],
  rough: List<Interval> = [],
  unmeasured: List<StringId> = [],
  unjudged: List<StringId> = [],  // These are measured, but their drift isn't known yet.
  unchecked: List<Interval> = [],
}

pub fn Report.verdict(self) -> Verdict {
  spec faults = @slipping.size + @rough.size
  claim (result is :failed) == (faults > 0)
  claim (result is :passed) == (faults + @unmeasured.size + @unjudged.size + @unchecked.size == 0)

  if not @slipping.is_empty() or not @rough.is_empty() { return :failed }
  is_complete = @unmeasured.is_empty() and @unjudged.is_empty() and @unchecked.is_empty()
  if is_complete { :passed } else { :incomplete }
}

pub fn inspect(piano: [Track]) -> Report {
  // A piano can't pass until every string has a usable measurement.
  claim if result.verdict() is :passed {
    every track in piano { track.latest is not none }
  }

  // It passes exactly when every string holds and every interval is smooth.
  spec all_hold = every track in piano { drift.judge(track, piano) is :holding(_) }
  spec all_smooth = every interval in intervals.predict(piano) { interval.sound is :smooth(_) }
  claim (result.verdict() is :passed) == (all_hold and all_smooth)

  // Whatever the verdict, each list has all that belongs in it and nothing else, in the piano's
  // order.
  claim result.slipping == piano.filter_map(track => slip_of(track, piano))
  claim result.unmeasured == piano.filter(track => track.latest is none).map(track => track.string)
  claim result.unjudged
    == piano.filter(track => is_unjudged(track, piano)).map(track => track.string)
  claim identical(
    result.rough,
    intervals.predict(piano).filter(interval => interval.sound is :rough(_)),
  )
  claim identical(
    result.unchecked,
    intervals.predict(piano).filter(interval => interval.sound is :unchecked),
  )

  // A whole piano drifting together is never blamed on individual strings.
  claim if every one in piano {
    every other in piano { drift.drift_together(one, other) }
  } {
    result.slipping.is_empty()
  }

  // But a string that falls alone is listed.
  claim every track in piano {
    if track.latest is some(end)
        and any start in track.readings { drift.fell_alone(track, start, end, piano) } {
      any slip in result.slipping { slip.string == track.string }
    }
  }

  predicted = intervals.predict(piano)
  var report = Report {
    rough: predicted.filter(interval => interval.sound is :rough(_)),
    unchecked: predicted.filter(interval => interval.sound is :unchecked),
  }

  for done, track in piano {
    invariant report.slipping == piano[..done].filter_map(earlier => slip_of(earlier, piano))
    invariant report.unmeasured
      == piano[..done].filter(earlier => earlier.latest is none).map(earlier => earlier.string)
    invariant report.unjudged
      == piano[..done].filter(earlier => is_unjudged(earlier, piano)).map(earlier => earlier.string)

    match drift.judge(track, piano) {
      :holding(_) => {}
      :slipping(span) => report.slipping.push(Slip { string: track.string, span })
      :unjudged if track.latest is none => report.unmeasured.push(track.string)
      :unjudged => report.unjudged.push(track.string)
    }
  }

  report
}

spec fn slip_of(track: Track, piano: [Track]) -> Slip? {
  if drift.judge(track, piano) is :slipping(span) {
    Slip { string: track.string, span }
  } else {
    none
  }
}

spec fn is_unjudged(track: Track, piano: [Track]) -> Bool {
  track.latest is not none and drift.judge(track, piano) is :unjudged
}
