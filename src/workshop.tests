// A simulated piano for the tests. Its physics is written apart from the program's, on purpose.
import ./fitting { Hertz }

// A typical grand's stiffness, which is least in the upper bass and climbs through the treble.
pub fn stiffness_of(note: Int) -> F64 {
  (0.0926 * F64(note) - 13.64).exp() + (-0.0847 * F64(note) - 6.5).exp()
}

// The lowest `count` partials of a string whose first is `cents` away from the pitch table.
pub fn partials(note: Int, cents: F64, stiffness: F64, count: Size) -> List<Hertz> {
  first = 27.5 * F64(2).pow((F64(note - 21) + cents / 100.0) / 12.0)
  flexible = first / (1.0 + stiffness).sqrt()
  List.filled_by(count, index => {
    n = F64(index + 1)
    Hertz(n * flexible * (1.0 + stiffness * n.powi(2)).sqrt())
  })
}

// What a rig hears of a typical string: fewer partials, the higher the note.
pub fn peaks(note: Int, cents: F64) -> List<Hertz> {
  count = if note < 48 { 16 } else if note < 84 { 8 } else if note < 100 { 4 } else { 3 }
  partials(note, cents, stiffness_of(note), count)
}
