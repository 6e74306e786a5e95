// Finds every series of partials among a strike's peaks that a string of its note could have made.
// Whether a string did make one is for fitting.stet to decide.
//
// A rig doesn't say which peak is which partial. Some partials are missing, and some peaks are
// strays, which would drag a plain least-squares fit. So each pair of peaks that could be two low
// partials proposes a curve, which is grown into a series. The peaks have to be in ascending order.
import ./fitting { Hertz }
import ./keyboard { Note }
import ./lines { Line, Point }
import ./overtones { Cents, Coefficient, Pitch, Stiffness, Tone, cents_between }

const highest_partial = 32
const longest_gap = 2  // How many high partials in a row may be missing.
const growth_rounds = 3

// What to expect in one part of the keyboard. A measurement needs `needed` of the lowest `window`
// partials, which is over half, so that the note an octave above can't supply them. It's also at
// least three, since two peaks can be fitted exactly.
//
// A peak that's further than `tolerance_cents` from every partial is a stray. The treble's is the
// tightest, since its few partials are the easiest for noise to imitate.
pub table Register | needed: Int | window: Int | max_stiffness: F64 | tolerance_cents: F64 {
  bass             | 6           | 10          | 0.002              | 3.0
  middle           | 4           | 6           | 0.01               | 3.0
  treble           | 3           | 4           | 0.05               | 1.5
}

pub fn register_of(note: Note) -> Register {
  if note < 48 { :bass } else if note < 84 { :middle } else { :treble }
}

// A peak, taken as the partial of that number.
pub data Partial { number: Int, hz: F64 }

// Where a string's partials should be.
pub data Curve { first_hz: F64, stiffness: F64 }

// The peaks that lie on a curve, lowest first.
pub data Series { note: Note, curve: Curve, partials: List<Partial> }

pub fn find_all(note: Note, peaks: [Hertz]) -> List<Series> {
  guesses = possible_low_partials(note, peaks)
  var found = List<Series>()
  for low in guesses {
    for high in guesses {
      if low.number >= high.number { continue }
      seed = lines.least_squares(points_of([low, high]))
      if grow(note, seed, peaks) is some(grown) { found.push(grown) }
    }
  }

  found
}

// A series can bend to reach a stray far above the real partials. Starting again from the line that
// most of its partials agree on lets go of that one.
pub fn Series.regrown(self, peaks: [Hertz]) -> Series? {
  grow(@note, lines.repeated_median(points_of(@partials)), peaks)
}

pub fn fullest(choices: [Series]) -> Series? {
  choices.min_by(choice => (-choice.support(), choice.squared_error()))
}

// Lists each way that a peak could be one of the note's lowest partials.
fn possible_low_partials(note: Note, peaks: [Hertz]) -> List<Partial> {
  register = register_of(note)
  table_hz = overtones.table_hz(note)
  spread = overtones.ratio_of(F64(overtones.max_pitch))
  var guesses = List<Partial>()
  for number in 1..=register.window {
    lowest = table_hz / spread * F64(number)
    highest = table_hz * spread * overtones.partial_ratio(number, register.max_stiffness)
    for hz in peaks {
      if lowest <= hz <= highest { guesses.push(Partial { number, hz }) }
    }
  }

  guesses
}

// Each round fits the partials found so far, which predicts the others well enough to find more.
fn grow(note: Note, seed: Line, peaks: [Hertz]) -> Series? {
  var curve = try curve_of(note, seed), partials = List<Partial>()
  for _ in 0..growth_rounds {
    partials = curve.find_partials(note, peaks)
    if partials.size < 2 { return none }
    curve = try curve_of(note, lines.least_squares(points_of(partials)))
  }

  Series { note, curve, partials }
}

// For a stiff string, (hz / n)^2 is a straight line in n^2.
fn points_of(partials: [Partial]) -> List<Point> {
  partials.map(partial => {
    n = F64(partial.number)
    Point { x: n * n, y: (partial.hz / n).powi(2) }
  })
}

// Returns none unless a line through such points could be a string of this note.
fn curve_of(note: Note, line: Line) -> Curve? {
  Line { slope, intercept } = line
  if slope <= 0.0 or intercept <= 0.0 { return none }
  curve = Curve { first_hz: (intercept + slope).sqrt(), stiffness: slope / intercept }
  if curve.tone(note) is none { none } else { curve }
}

// Returns none if no string of this note sounds like that.
pub fn Curve.tone(self, note: Note) -> Tone? {
  if @stiffness > register_of(note).max_stiffness { return none }
  pitch = try Cents.from_float(@pitch(note), :half_even)
  stiffness = try Coefficient.from_float(@stiffness, :half_even)
  Tone { pitch: try Pitch.of(pitch), stiffness: try Stiffness.of(stiffness) }
}

// Gives each partial its nearest peak, if that's near enough.
pub fn Curve.find_partials(self, note: Note, peaks: [Hertz]) -> List<Partial> {
  var partials = List<Partial>()
  for number in 1..=highest_partial {
    // Once the series has died away, a lone peak further up is likelier to be a stray.
    missing = number - 1 - (partials.last()?.number else 0)
    if number > register_of(note).window and missing > longest_gap { break }

    predicted = @predicted_hz(number)
    next = peaks.partition_point(peak => peak < predicted)
    either_side = peaks[max(next - 1, 0)..].first_items(2)
    hz = either_side.min_by(peak => (peak - predicted).abs()) else break
    partial = Partial { number, hz }
    if @cents_from(partial) <= register_of(note).tolerance_cents { partials.push(partial) }
  }

  partials
}

pub fn Curve.pitch(self, note: Note) -> F64 { cents_between(overtones.table_hz(note), @first_hz) }

fn Curve.predicted_hz(self, number: Int) -> F64 {
  @first_hz * overtones.partial_ratio(number, @stiffness)
}

// How far the curve passes from that partial, on either side.
pub fn Curve.cents_from(self, partial: Partial) -> F64 {
  cents_between(@predicted_hz(partial.number), partial.hz).abs()
}

pub fn Series.register(self) -> Register { register_of(@note) }

pub fn Series.last_number(self) -> Int { @partials[@partials.size - 1].number }

pub fn Series.low_partials(self) -> List<Partial> {
  @partials.filter(partial => partial.number <= @register().window)
}

pub fn Series.has_enough(self) -> Bool { @low_partials().size >= @register().needed }

pub fn Series.heard_hz(self, number: Int) -> F64? {
  @partials.first_where(partial => partial.number == number)?.hz
}

pub fn Series.heard_or_predicted_hz(self, number: Int) -> F64 {
  @heard_hz(number) else @curve.predicted_hz(number)
}

// About how high a peak could be and still have carried the series on.
pub fn Series.reach_hz(self) -> F64 { @curve.predicted_hz(@last_number() + longest_gap + 1) }

// Each hole in a series counts against it, since a chance run of strays usually has some.
fn Series.support(self) -> Int {
  extent = @last_number() - @partials[0].number + 1
  holes = extent - @partials.size
  @partials.size - holes
}

fn Series.squared_error(self) -> F64 {
  @partials.sum(partial => @curve.cents_from(partial).powi(2))
}
