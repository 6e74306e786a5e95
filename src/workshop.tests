// A simulated piano for the tests. Its physics is written apart from the program's, on purpose.
import ./fitting { Hertz }
import ./keyboard { StringId }
import ./overtones { Tone }
import ./tracks { Track }

// A typical grand's stiffness, which is least in the upper bass and climbs through the treble.
pub fn stiffness_of(note: Int) -> F64 {
  (0.0926 * F64(note) - 13.64).exp() + (-0.0847 * F64(note) - 6.5).exp()
}

// The lowest `count` partials of a string whose first is `cents` away from the pitch table.
pub fn partials(note: Int, cents: F64, stiffness: F64, count: Size) -> List<Hertz> {
  first = 27.5 * F64(2).pow((F64(note - 21) + cents / 100.0) / 12.0)
  flexible = first / (1.0 + stiffness).sqrt()
  List.filled_by(count, index => {
    n = F64(index + 1)
    Hertz(n * flexible * (1.0 + stiffness * n.powi(2)).sqrt())
  })
}

// What a rig hears of a typical string: fewer partials, the higher the note.
pub fn peaks(note: Int, cents: F64) -> List<Hertz> {
  count = if note < 48 { 16 } else if note < 84 { 8 } else if note < 100 { 4 } else { 3 }
  partials(note, cents, stiffness_of(note), count)
}

// A string that's struck hard also sounds at the sums of its partials, which are called phantoms.
// These are the sums of equal or adjacent ones, just below the partials from `first` to `last`.
pub fn adjacent_sums(series: [Hertz], first: Int, last: Int) -> List<Hertz> {
  List.filled_by(last - first + 1, index => {
    number = first + index
    Hertz(series[number / 2 - 1] + series[(number + 1) / 2 - 1])
  })
}

// These phantoms are the sums of one partial and each of those from it up.
pub fn sums_with(series: [Hertz], number: Int) -> List<Hertz> {
  series[number - 1..].map(hz => Hertz(series[number - 1] + hz))
}

// What a microphone adds to a loud peak: its multiples, from the second to the `last`.
pub fn distortion(hz: F64, last: Size) -> List<Hertz> {
  List.filled_by(last - 1, index => Hertz(hz * F64(index + 2)))
}

pub fn hum(base_hz: F64, count: Size) -> List<Hertz> {
  List.filled_by(count, index => Hertz(base_hz * F64(index + 1)))
}

// How many cents a typical string's partial is above a whole multiple of its first.
fn sharpness(note: Int, partial: Size) -> F64 {
  series = partials(note, 0.0, stiffness_of(note), partial)
  1200.0 * (series[partial - 1] / series[0] / F64(partial)).log2()
}

// How many cents wide a tuner sets the octave above a note, so that it doesn't beat.
fn octave_stretch(note: Int) -> F64 {
  partial = if note < 45 { 3 } else if note < 62 { 2 } else { 1 }
  sharpness(note, 2 * partial) - sharpness(note + 12, partial)
}

// Where a tuner leaves a note, who divides A3 to A4 evenly and then works outward by octaves.
pub fn tuned_cents(note: Int) -> F64 {
  if note > 69 { return tuned_cents(note - 12) + octave_stretch(note - 12) }
  if note < 57 { return tuned_cents(note + 12) - octave_stretch(note) }
  octave_stretch(57) * F64(note - 69) / 12.0
}

pub const grand = "A0-E1:1 F1-A#2:2 B2-C8:3"

pub fn strings(sections: Str) -> List<StringId> {
  sections.words().list().flat_map(word => keyboard.read_section(word) else panic("a bad section"))
}

// The morning of a day of testing. Day 0 is 2027-02-01.
pub fn morning(day: Int) -> Moment { Moment.from_seconds(1_801_468_800) + 24h * day }

pub fn tone(cents: F64, stiffness: F64) -> Tone {
  Tone {
    pitch: overtones.Cents.from_float(cents, :half_even) else panic("a bad pitch"),
    stiffness: overtones.Coefficient.from_float(stiffness, :half_even)
      else panic("a bad stiffness"),
  }
}

fn typical_tone(note: Int, cents_off: F64) -> Tone {
  tone(tuned_cents(note) + cents_off, stiffness_of(note))
}

// A string that was struck on the first morning. Its pitch is from the table, not from a tuner's.
pub fn with_tone(name: Str, cents: F64, stiffness: F64) -> Track {
  var made = Track(keyboard.read_string(name) else panic("a bad name"), none)
  made.add_strike(morning(0), tone(cents, stiffness))
  made
}

// A typical string's track. Each strike is a time, and how many cents the string is out of tune.
pub fn track(string: StringId, strikes: [(Moment, F64)], retuned_at: Moment? = none) -> Track {
  var made = Track(string, retuned_at)
  for (at, cents) in strikes { made.add_strike(at, typical_tone(string.note, cents)) }
  made
}

// One such strike each morning.
pub fn daily(cents: [F64]) -> List<(Moment, F64)> {
  List.filled_by(cents.size, day => (morning(day), cents[day]))
}

// Typical strings that are all struck at once each morning, and are all equally out of tune.
pub fn in_step(sections: Str, daily_cents: [F64]) -> List<Track> {
  strings(sections).map(string => track(string, daily(daily_cents)))
}

// One string's turn in a sweep.
pub data Turn { string: StringId, day: Int, at: Moment }

// A typical grand that was swept from the bottom on that many mornings, at `pace` a string.
pub fn swept_grand(days: Size, cents_off: fn(Turn) -> F64, pace: Duration = 10s) -> List<Track> {
  var piano = List<Track>()
  for index, string in strings(grand) {
    turns = List.filled_by(days, day => Turn { string, day, at: morning(day) + pace * index })
    piano.push(track(string, turns.map(turn => (turn.at, cents_off(turn)))))
  }

  piano
}

// How far a grand has moved, if it moves at that rate from the start of its third sweep.
fn moved(cents_an_hour: F64, at: Moment) -> F64 {
  cents_an_hour * max(at - morning(2), 0s).float_seconds() / 3_600.0
}

// Such a grand, with one string struck again 58 minutes after that sweep began.
pub fn moving_grand(cents_an_hour: F64, struck_again: Str, slip: F64 = 0.0) -> List<Track> {
  var piano = swept_grand(3, turn => moved(cents_an_hour, turn.at))
  if edit piano.first_where(one => "{one.string}" == struck_again) is some(late) {
    at = morning(2) + 58m
    late.add_strike(at, typical_tone(late.string.note, moved(cents_an_hour, at) - slip))
  }

  piano
}
