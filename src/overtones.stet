// How a stiff string sounds. Its overtones are numbered as partials, of which the fundamental is
// the first. With stiffness B, partial n's frequency is proportional to n * sqrt(1 + B * n^2).
import ./keyboard { Note }

pub type Cents = Decimal(2)  // A cent is a hundredth of a semitone.

// How far a string's first partial is from equal temperament, where A4 is 440 Hz.
pub type Pitch = Cents where -max_pitch <= it <= max_pitch
pub const max_pitch: Cents = 200

// The inharmonicity coefficient B. Every piano string has some, unlike the hum of a power line.
pub type Coefficient = Decimal(8)
pub type Stiffness = Coefficient where 0.00001 <= it <= 0.05

pub data Tone { pitch: Pitch, stiffness: Stiffness }

pub fn Tone.partial_hz(self, note: Note, partial: Int) -> F64 {
  table_hz(note) * ratio_of(F64(@pitch)) * partial_ratio(partial, F64(@stiffness))
}

// How many times higher a partial is than the first.
pub fn partial_ratio(partial: Int, stiffness: F64) -> F64 {
  n = F64(partial)
  n * ((1.0 + stiffness * n * n) / (1.0 + stiffness)).sqrt()
}

// A note's frequency in a simple pitch table.
pub fn table_hz(note: Note) -> F64 { 440.0 * ratio_of(100.0 * F64(note - 69)) }

pub fn ratio_of(cents: F64) -> F64 { (cents / 1200.0).exp2() }

// Positive if `to_hz` is the higher.
pub fn cents_between(from_hz: F64, to_hz: F64) -> F64 { 1200.0 * (to_hz / from_hz).log2() }
