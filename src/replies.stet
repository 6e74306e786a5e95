// The wording of replies. A listing is `OK lines=N`, followed by that many lines.
import ./intervals { Beat, Interval }
import ./keyboard { Note, note_name }
import ./state { Strike }

pub fn strike(note: Note, recorded: Strike) -> Text { "OK {describe_strike(note, recorded)}" }

pub fn history(note: Note, strikes: [(Moment, Strike)]) -> Text {
  listing(strikes.map(((at, recorded)) => {
    peaks = recorded.peaks.map(hz => "{hz}").join(",")
    "{at} {describe_strike(note, recorded)} peaks={peaks}"
  }))
}

pub fn beats(predicted: [Interval]) -> Text { listing(predicted.map(describe_interval)) }

fn describe_interval(interval: Interval) -> Text {
  kind = "{interval.kind.title} {interval.kind.partials.0}:{interval.kind.partials.1}"
  match interval.sound {
    :smooth(beat) => "smooth {kind} {describe_beat(beat)}"
    :rough(beat) => "rough {kind} {describe_beat(beat)}"
    :unchecked => "unchecked {kind} {note_name(interval.lower)} {note_name(interval.upper)}"
  }
}

fn describe_beat(beat: Beat) -> Text {
  "{beat.lower} {beat.upper} beats={beat.rate.to_fixed(2)}"
    + " expected={beat.expected_rate.to_fixed(2)} cents={beat.error}"
}

fn describe_strike(note: Note, recorded: Strike) -> Text {
  measurement = recorded.measurement else return "unusable"
  tone = measurement.tone
  strays = recorded.peaks.size - measurement.partials
  "usable hz={tone.partial_hz(note, 1).to_fixed(2)} cents={tone.pitch}"
    + " stiffness={tone.stiffness} partials={measurement.partials} strays={strays}"
}

fn listing(lines: List<Text>) -> Text { (["OK lines={lines.size}"] + lines).join("\n") }
