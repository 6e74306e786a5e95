// The wording of replies. A listing is `OK lines=N`, followed by that many lines.
import ./keyboard { Note }
import ./state { Strike }

pub fn strike(note: Note, recorded: Strike) -> Text { "OK {describe_strike(note, recorded)}" }

pub fn history(note: Note, strikes: [(Moment, Strike)]) -> Text {
  listing(strikes.map(((at, recorded)) => {
    peaks = recorded.peaks.map(hz => "{hz}").join(",")
    "{at} {describe_strike(note, recorded)} peaks={peaks}"
  }))
}

fn describe_strike(note: Note, recorded: Strike) -> Text {
  measurement = recorded.measurement else return "unusable"
  tone = measurement.tone
  strays = recorded.peaks.size - measurement.partials
  "usable hz={tone.partial_hz(note, 1).to_fixed(2)} cents={tone.pitch}"
    + " stiffness={tone.stiffness} partials={measurement.partials} strays={strays}"
}

fn listing(lines: List<Text>) -> Text { (["OK lines={lines.size}"] + lines).join("\n") }
