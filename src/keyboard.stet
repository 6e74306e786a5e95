// The names of pianos, notes and strings.
import bytes { Bytes }

pub type Serial = Text where is_serial(it)

fn is_serial(text: Str) -> Bool {
  1 <= text.size <= 64
    and text.bytes.all(c => c is 'A'..='Z' | 'a'..='z' | '0'..='9' | '-' | '_' | '.')
}

// A note's MIDI number, from C0 to B8, which covers the widest keyboards. Middle C, or C4, is 60.
pub type Note = Int where 12 <= it <= 119

// Which of a note's strings is meant, counting from the bass side.
pub type Position = Int where 1 <= it <= 4

pub data StringId { note: Note, position: Position }
pub StringId is Ordered, Bytes

pub StringId is Shown {
  fn text(self) -> Text { "{note_name(@note)}.{@position}" }
}

pub type Scope = whole_piano | strings(List<StringId>)

const letters: List<Text> = ["C", "C#", "D", "D#", "E", "F", "F#", "G", "G#", "A", "A#", "B"]

pub fn note_name(note: Note) -> Text { "{letters[note % 12]}{note / 12 - 1}" }

// Reads a name such as "F#3".
pub fn read_note(name: Str) -> Note? {
  octave = try name.last_bytes(1).parse_digits(10)
  semitone = try letters.find_where(letter => name == "{letter}{octave}")
  Note.of(12 * (octave + 1) + semitone)
}

// Reads a name such as "F#3.2".
pub fn read_string(name: Str) -> StringId? {
  (note, position) = name.cut('.')
  StringId { note: try read_note(note), position: try read_position(try position) }
}

// Reads a run of notes with the number of strings that each has, such as "F1-A#2:2" or "A4:3".
pub fn read_section(section: Str) -> List<StringId>? {
  (notes, count) = section.cut(':')
  (low, high) = notes.cut('-')
  first = try read_note(low)
  last = try read_note(high else low)
  strings_per_note = try read_position(try count)
  if last < first { return none }

  var strings = List<StringId>()
  for note in first..=last {
    for position in 1..=strings_per_note { strings.push(StringId { note, position }) }
  }

  strings
}

fn read_position(digits: Str) -> Position? { Position.of(try digits.parse_digits(10)) }
