// Parses a line into a request. README.md lists the commands.
import ./keyboard { Serial, StringId }
import ./rejection { Rejection }

pub type Request = | piano(serial: Serial, strings: List<StringId>)

pub fn parse(line: [u8]) -> Request {
  text = line.utf8() else fail Rejection.unknown_command
  words = text.words().list()
  match words[..] {
    ["PIANO", serial, _, ..] => :piano(parse_serial(serial), parse_sections(words[2..]))
    ["PIANO", ..] => fail Rejection.bad_arguments
    else => fail Rejection.unknown_command
  }
}

fn parse_serial(word: Str) -> Serial { Serial.of(word) else fail Rejection.bad_serial }

// Returns the strings from bass to treble.
fn parse_sections(words: [Str]) -> List<StringId> {
  var strings = List<StringId>()
  for word in words {
    section = keyboard.read_section(word) else fail Rejection.bad_section
    for string in section {
      if strings.has(string) { fail Rejection.repeated_string }
      strings.push(string)
    }
  }

  strings.sorted()
}
