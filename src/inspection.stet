// What the inspector is told about a piano, and whether it passes.
import ./drift { Span }
import ./intervals { Interval }
import ./keyboard { StringId }
import ./tracks { Track }

// A piano is incomplete if no fault is known, but the rig has more to do.
pub type Verdict = passed | failed | incomplete

pub data Slip { string: StringId, span: Span }

pub data Report {
  slipping: List<Slip> = [],
  rough: List<Interval> = [],
  unmeasured: List<StringId> = [],
  unjudged: List<StringId> = [],  // These are measured, but their drift isn't known yet.
  unchecked: List<Interval> = [],
}

pub fn Report.verdict(self) -> Verdict {
  if not @slipping.is_empty() or not @rough.is_empty() { return :failed }
  is_complete = @unmeasured.is_empty() and @unjudged.is_empty() and @unchecked.is_empty()
  if is_complete { :passed } else { :incomplete }
}

pub fn inspect(piano: [Track]) -> Report {
  // A piano can't pass until every string has a usable measurement.
  claim if result.verdict() is :passed {
    every track in piano { track.latest is not none }
  }

  // It passes exactly when every string holds and every interval is smooth.
  spec all_hold = every track in piano { drift.judge(track, piano) is :holding(_) }
  spec all_smooth = every interval in intervals.predict(piano) { interval.sound is :smooth(_) }
  claim (result.verdict() is :passed) == (all_hold and all_smooth)

  predicted = intervals.predict(piano)
  var report = Report {
    rough: predicted.filter(interval => interval.sound is :rough(_)),
    unchecked: predicted.filter(interval => interval.sound is :unchecked),
  }

  for track in piano {
    match drift.judge(track, piano) {
      :holding(_) => {}
      :slipping(span) => report.slipping.push(Slip { string: track.string, span })
      :unjudged if track.latest is none => report.unmeasured.push(track.string)
      :unjudged => report.unjudged.push(track.string)
    }
  }

  report
}
