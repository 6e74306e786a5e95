// The wording of replies. A listing is `OK lines=N`, followed by that many lines.
import ./history { Entry }
import ./inspection { Report, Slip }
import ./intervals { Beat, Interval, Kind }
import ./keyboard { Note, note_name }
import ./state { Strike }
import ./work { Work }

pub fn strike(note: Note, recorded: Strike) -> Text { "OK {describe_strike(note, recorded)}" }

pub fn string_history(note: Note, entries: [Entry]) -> Text {
  listing(entries.map(entry => {
    drift = match entry.fall {
      some(fall) => " fell={fall.cents} days={in_days(entry.at - fall.from)}"
      none => ""
    }

    peaks = entry.strike.peaks.map(hz => "{hz}").join(",")
    mark = if entry.strike.is_withdrawn { " withdrawn" } else { "" }
    "{entry.at} {describe_strike(note, entry.strike)}{drift} peaks={peaks}{mark}"
  }))
}

pub fn report(found: Report) -> Text { listing(report_lines(found)) }

fn report_lines(found: Report) -> List<Text> {
  // The verdict comes first, and then there's one line for each entry of each list.
  claim result[0].starts_with("verdict {found.verdict().name} ")
  claim result.size
    == 1
      + found.slipping.size
      + found.rough.size
      + found.unmeasured.size
      + found.unjudged.size
      + found.unchecked.size
  claim every slip in found.slipping {
    any line in result { line.starts_with("slipping {slip.string} ") }
  }

  claim every string in found.unmeasured { result.has("unmeasured {string}") }
  claim every string in found.unjudged { result.has("unjudged {string}") }

  // No other line calls a string slipping.
  claim every line in result {
    if line.starts_with("slipping") {
      any slip in found.slipping { line == describe_slip(slip) }
    }
  }

  verdict = "verdict {found.verdict().name} slipping={found.slipping.size} rough={found.rough.size}"
    + " unmeasured={found.unmeasured.size} unjudged={found.unjudged.size}"
    + " unchecked={found.unchecked.size}"
  var lines: List<Text> = [verdict]
  lines += found.slipping.map(describe_slip)
  lines += found.rough.map(describe_interval)
  lines += found.unmeasured.map(string => "unmeasured {string}")
  lines += found.unjudged.map(string => "unjudged {string}")
  lines += found.unchecked.map(describe_interval)
  lines
}

pub fn work_list(list: Work) -> Text { listing(work_lines(list)) }

fn work_lines(list: Work) -> List<Text> {
  // The counts come first, and then there's one line for each entry of each list.
  claim result.size == 1 + list.repairs.size + list.moves.size + list.stuck.size
  claim every string in list.repairs { result.has("repair {string}") }
  claim every string, cents in list.moves { result.has("move {string} cents={cents}") }

  counts = "work repair={list.repairs.size} move={list.moves.size} stuck={list.stuck.size}"
    + " unchecked={list.unchecked}"
  var lines: List<Text> = [counts]
  lines += list.repairs.map(string => "repair {string}")
  lines += list.moves.map((string, cents) => "move {string} cents={cents}")
  lines += list.stuck.map(interval => "stuck {name_interval(interval)}")
  lines
}

pub fn beats(predicted: [Interval]) -> Text { listing(predicted.map(describe_interval)) }

fn describe_slip(slip: Slip) -> Text {
  claim result.starts_with("slipping {slip.string} ")

  span = slip.span
  "slipping {slip.string} fell={span.fall} neighbors_fell={span.neighbors_fall}"
    + " days={in_days(span.to - span.from)}"
}

fn in_days(time: Duration) -> Text { (time.float_seconds() / 86_400.0).to_fixed(1) }

fn describe_interval(interval: Interval) -> Text {
  claim not result.starts_with("slipping")

  kind = name_kind(interval.kind)
  match interval.sound {
    :smooth(beat) => "smooth {kind} {describe_beat(beat)}"
    :rough(beat) => "rough {kind} {describe_beat(beat)}"
    :unchecked => "unchecked {name_interval(interval)}"
  }
}

fn name_interval(interval: Interval) -> Text {
  "{name_kind(interval.kind)} {note_name(interval.lower)} {note_name(interval.upper)}"
}

fn name_kind(kind: Kind) -> Text { "{kind.title} {kind.partials.0}:{kind.partials.1}" }

fn describe_beat(beat: Beat) -> Text {
  "{beat.lower} {beat.upper} beats={beat.rate.to_fixed(2)}"
    + " expected={beat.expected_rate.to_fixed(2)} cents={beat.error}"
}

fn describe_strike(note: Note, recorded: Strike) -> Text {
  measurement = recorded.measurement else return "unusable"
  tone = measurement.tone
  strays = recorded.peaks.size - measurement.partials
  "usable hz={tone.partial_hz(note, 1).to_fixed(2)} cents={tone.pitch}"
    + " stiffness={tone.stiffness} partials={measurement.partials} strays={strays}"
}

fn listing(lines: List<Text>) -> Text { (["OK lines={lines.size}"] + lines).join("\n") }
