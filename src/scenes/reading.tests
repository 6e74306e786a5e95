// Picks facts out of the server's listings.
import ../keyboard { StringId }

pub const clean_report =
  "OK lines=1\nverdict passed slipping=0 rough=0 unmeasured=0 unjudged=0 unchecked=0"

// The strings that a report lists under that word.
pub fn listed_as(word: Str, report: Str) -> List<StringId> {
  report.lines().filter_map(line => {
    keyboard.read_string((try line.strip_prefix("{word} ")).cut(' ').0)
  })
}

// What each line of a history has between its fit and its peaks.
pub fn falls_in(history: Str) -> List<Text> {
  history.lines()[1..].map(line => {
    words = line.cut_text(" peaks=").0.words().list()
    words[if words[1] == "usable" { 7 } else { 2 }..].join(" ")
  })
}

// Whether each line of a history is marked as withdrawn.
pub fn withdrawn_in(history: Str) -> List<Bool> {
  history.lines()[1..].map(line => line.ends_with(" withdrawn"))
}
