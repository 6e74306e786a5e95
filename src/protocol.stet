// Parses a line into a request. README.md lists the commands.
import time
import ./fitting { Hertz }
import ./keyboard { Scope, Serial, StringId }
import ./rejection { Rejection }

const max_peaks = 64

pub type Request =
  | piano(serial: Serial, strings: List<StringId>)
  | strike(serial: Serial, string: StringId, at: Moment, peaks: List<Hertz>)
  | withdraw(serial: Serial, string: StringId, at: Moment)
  | retune(serial: Serial, at: Moment, scope: Scope)
  | report(serial: Serial)
  | work(serial: Serial)
  | beats(serial: Serial)
  | history(serial: Serial, string: StringId)

// Parses a connection's first line.
pub fn parse_token(line: [u8]) -> Text? {
  ["AUTH", token] = (try line.utf8()).words().list() else return none
  token
}

pub fn parse(line: [u8]) -> Request {
  text = line.utf8() else fail Rejection.unknown_command
  words = text.words().list()
  match words[..] {
    ["PIANO", serial, _, ..] => :piano(parse_serial(serial), parse_sections(words[2..]))
    ["STRIKE", serial, string, at, ..] =>
      :strike(parse_serial(serial), parse_string(string), parse_time(at), parse_peaks(words[4..]))
    ["WITHDRAW", serial, string, at] =>
      :withdraw(parse_serial(serial), parse_string(string), parse_time(at))
    ["RETUNE", serial, at, "ALL"] => :retune(parse_serial(serial), parse_time(at), :whole_piano)
    ["RETUNE", serial, at, _, ..] =>
      :retune(parse_serial(serial), parse_time(at), :strings(words[3..].map(parse_string)))
    ["REPORT", serial] => :report(parse_serial(serial))
    ["WORK", serial] => :work(parse_serial(serial))
    ["BEATS", serial] => :beats(parse_serial(serial))
    ["HISTORY", serial, string] => :history(parse_serial(serial), parse_string(string))
    ["PIANO" | "STRIKE" | "WITHDRAW" | "RETUNE" | "REPORT" | "WORK" | "BEATS" | "HISTORY", ..] =>
      fail Rejection.bad_arguments
    else => fail Rejection.unknown_command
  }
}

fn parse_serial(word: Str) -> Serial { Serial.of(word) else fail Rejection.bad_serial }

fn parse_string(word: Str) -> StringId { keyboard.read_string(word) else fail Rejection.bad_string }

fn parse_time(word: Str) -> Moment { time.parse(word) else fail Rejection.bad_time }

fn parse_peaks(words: [Str]) -> List<Hertz> {
  if words.size > max_peaks { fail Rejection.too_many_peaks }
  words.map(word => {
    number = word.to_float() else fail Rejection.bad_peak
    Hertz.of(number) else fail Rejection.bad_peak
  })
}

// Returns the strings from bass to treble.
fn parse_sections(words: [Str]) -> List<StringId> {
  var strings = List<StringId>()
  for word in words {
    section = keyboard.read_section(word) else fail Rejection.bad_section
    for string in section {
      if strings.has(string) { fail Rejection.repeated_string }
      strings.push(string)
    }
  }

  strings.sorted()
}
