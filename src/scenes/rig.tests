// A rig that lists, strikes and sweeps a piano whose serial is p1.
import ../fitting { Hertz }
import ../workshop { morning }
import ./server { send, sign_in }

pub const new_year = "2026-01-01T08:00:00Z"

// A strike of A4 with one stray, and what the server makes of it.
pub const a4_peaks = "60 440 880.923 1323.688 1769.209"
pub const a4_fit = "usable hz=440.00 cents=0.00 stiffness=0.00069995 partials=4 strays=1"

// Signs in the usual three clients, and lists p1.
pub fn list_piano(sections: Str) {
  sign_in(["rig", "inspector", "tuner"])
  expect send("rig", "PIANO p1 {sections}") == "OK strings={workshop.strings(sections).size}"
}

pub fn strike_request(string: Str, at: Moment, peaks: [Hertz]) -> Text {
  "STRIKE p1 {string} {at} {peaks.map(hz => hz.to_fixed(6)).join(" ")}"
}

pub fn strike(string: Str, at: Moment, peaks: [Hertz]) {
  expect send("rig", strike_request(string, at, peaks)).starts_with("OK usable")
}

// How a piano's strings sound when they're in tune.
pub type Tuning =
  | by_ear    // Typical strings, with the octaves stretched as a tuner would.
  | by_table  // Typical strings, at the pitch table's frequencies.
  | even      // Equally stiff ones at those frequencies. Every pair is within half its tolerance.

// What the rig hears of a string that's out of tune by that many cents.
pub fn Tuning.peaks(self, note: Int, cents_off: F64 = 0.0) -> List<Hertz> {
  match self {
    :by_ear => workshop.peaks(note, workshop.tuned_cents(note) + cents_off)
    :by_table => workshop.peaks(note, cents_off)
    :even => workshop.partials(note, cents_off, 0.0001, 10)
  }
}

// `pace` is the time from one string's strike to the next one's.
pub data Piano { sections: Text, tuning: Tuning, pace: Duration = 10s }

pub const grand = Piano { sections: workshop.grand, tuning: :by_ear }
pub const small = Piano { sections: "G4-A4:2", tuning: :by_table, pace: 0s }

// Strikes each string on that morning, from the bottom up. `cents_off` is given its name.
pub fn Piano.sweep(self, day: Int, cents_off: fn(Str) -> F64) {
  for index, string in workshop.strings(@sections) {
    peaks = @tuning.peaks(string.note, cents_off("{string}"))
    strike("{string}", morning(day) + @pace * index, peaks)
  }
}

// Lists the piano and sweeps it on two mornings, between which the loose sections fall.
pub fn Piano.let_fall(self, loose: Str, cents: F64) {
  names = workshop.strings(loose).map(string => "{string}")
  list_piano(@sections)
  @sweep(0, _ => 0.0)
  @sweep(1, name => if names.has(name) { -cents } else { 0.0 })
}
