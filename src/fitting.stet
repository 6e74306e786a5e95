// Finds a string's pitch and stiffness among the peaks of one strike.
//
// A rig doesn't say which peak is which partial. Some partials are missing, and some peaks are
// strays, which would drag a plain least-squares fit. So each pair of peaks that could be two low
// partials proposes a string, and the proposal with the fullest series of partials wins, unless
// it's hum, distortion, phantoms or a lower key, or a second string could as well be the one that
// was struck.
import ./keyboard { Note }
import ./lines { Line, Point }
import ./overtones { Cents, Coefficient, Pitch, Stiffness, Tone, cents_between }

const highest_partial = 32
const longest_gap = 2  // How many high partials in a row may be missing.
const refinements = 3

const close_cents = 0.5    // Most of a string's own partials are this near its curve.
const rival_cents = 1.0    // A second string's partials are further from it than this.
const phantom_cents = 1.0  // A phantom is this near the sum of two partials.
const quarter_tone = 50.0

const hum_bases: List<F64> = [50.0, 60.0, 100.0, 120.0]  // Transformers hum at twice the mains.
const mains_cents = 10.0  // How far the mains may seem to be from its proper frequency.
const hum_spread_cents = 4.0  // How much a rig's errors may seem to stretch a hum.

const least_treble_stretch_cents = 3.0  // A usual C6 has stretched by 20 at its third partial.

pub type Hertz = F64 where 1.0 <= it <= 100_000.0

pub data Measurement { tone: Tone, partials: Size }

// What to expect in one part of the keyboard. A measurement needs `needed` of the lowest `window`
// partials, which is over half, so that the note an octave above can't supply them. It's also at
// least three, since two peaks can be fitted exactly.
//
// A peak that's further than `tolerance_cents` from every partial is a stray. The treble's is the
// tightest, since its few partials are the easiest for noise to imitate.
table Register | needed: Int | window: Int | max_stiffness: F64 | tolerance_cents: F64 {
  bass         | 6           | 10          | 0.002              | 3.0
  middle       | 4           | 6           | 0.01               | 3.0
  treble       | 3           | 4           | 0.05               | 1.5
}

fn register_of(note: Note) -> Register {
  if note < 48 { :bass } else if note < 84 { :middle } else { :treble }
}

data Partial { number: Int, hz: F64 }
data Curve { first_hz: F64, stiffness: F64 }
data Fit { curve: Curve, partials: List<Partial> }

// Returns none if the strike is unusable.
pub fn measure(note: Note, peaks: [Hertz]) -> Measurement? {
  var distinct_peaks = peaks.sorted_by(hz => hz)
  distinct_peaks.dedup()

  guesses = possible_low_partials(note, distinct_peaks)
  var fits = List<Fit>()
  for low in guesses {
    for high in guesses {
      if low.number >= high.number { continue }
      seed = lines.least_squares(points_of([low, high]))
      if grow_fit(note, seed, distinct_peaks) is some(fit) { fits.push(fit) }
    }
  }

  // A series that mixes partials with phantoms can stand between the fullest and the string's own.
  var winner = try fullest(fits.filter(fit => fit.has_enough(note)))
  for _ in 0..refinements {
    winner = fullest(fits.filter(fit => winner.is_phantom_of(note, fit))) else break
  }

  // If the string's own series is too short, or strays crowd it out, no other may take its place.
  if not winner.stands_out(note, distinct_peaks) { return none }

  // A proposal can win by bending to reach a stray far above the real partials. Starting again from
  // the line that most of its partials agree on lets go of that one.
  best = try grow_fit(note, lines.repeated_median(points_of(winner.partials)), distinct_peaks)
  if not best.stands_out(note, distinct_peaks) or best.is_lower_key(note, distinct_peaks) {
    return none
  }

  // The peaks don't say which of two strings was struck.
  if fits.any(fit => best.is_rivaled_by(note, fit)) { return none }

  Measurement { tone: try best.curve.tone(note), partials: best.partials.size }
}

fn fullest(fits: [Fit]) -> Fit? { fits.min_by(fit => (-fit.support(), fit.squared_error())) }

// Lists each way that a peak could be one of the note's lowest partials.
fn possible_low_partials(note: Note, peaks: [Hertz]) -> List<Partial> {
  register = register_of(note)
  table_hz = overtones.table_hz(note)
  spread = overtones.ratio_of(F64(overtones.max_pitch))
  var guesses = List<Partial>()
  for number in 1..=register.window {
    lowest = table_hz / spread * F64(number)
    highest = table_hz * spread * overtones.partial_ratio(number, register.max_stiffness)
    for hz in peaks {
      if lowest <= hz <= highest { guesses.push(Partial { number, hz }) }
    }
  }

  guesses
}

// Each round fits the partials found so far, which predicts the others well enough to find more.
// Returns none if that ends with hum or distortion.
fn grow_fit(note: Note, seed: Line, peaks: [Hertz]) -> Fit? {
  var curve = try curve_of(note, seed), partials = List<Partial>()
  for _ in 0..refinements {
    partials = curve.find_partials(note, peaks)
    if partials.size < 2 { return none }
    curve = try curve_of(note, lines.least_squares(points_of(partials)))
  }

  fit = Fit { curve, partials }
  if fit.is_hum(peaks) or fit.is_distortion(note) { none } else { fit }
}

// For a stiff string, (hz / n)^2 is a straight line in n^2.
fn points_of(partials: [Partial]) -> List<Point> {
  partials.map(partial => {
    n = F64(partial.number)
    Point { x: n * n, y: (partial.hz / n).powi(2) }
  })
}

// Returns none unless a line through such points could be a string of this note.
fn curve_of(note: Note, line: Line) -> Curve? {
  Line { slope, intercept } = line
  if slope <= 0.0 or intercept <= 0.0 { return none }
  curve = Curve { first_hz: (intercept + slope).sqrt(), stiffness: slope / intercept }
  if curve.tone(note) is none { none } else { curve }
}

// Returns none if no string of this note sounds like that.
fn Curve.tone(self, note: Note) -> Tone? {
  if @stiffness > register_of(note).max_stiffness { return none }
  pitch = try Cents.from_float(@pitch(note), :half_even)
  stiffness = try Coefficient.from_float(@stiffness, :half_even)
  Tone { pitch: try Pitch.of(pitch), stiffness: try Stiffness.of(stiffness) }
}

// Gives each partial its nearest peak, if that's near enough. The peaks are in ascending order.
fn Curve.find_partials(self, note: Note, peaks: [Hertz]) -> List<Partial> {
  var partials = List<Partial>()
  for number in 1..=highest_partial {
    // Once the series has died away, a lone peak further up is likelier to be a stray.
    missing = number - 1 - (partials.last()?.number else 0)
    if number > register_of(note).window and missing > longest_gap { break }

    predicted = @hz(number)
    next = peaks.partition_point(peak => peak < predicted)
    either_side = peaks[max(next - 1, 0)..].first_items(2)
    hz = either_side.min_by(peak => (peak - predicted).abs()) else break
    partial = Partial { number, hz }
    if @error_cents(partial).abs() <= register_of(note).tolerance_cents { partials.push(partial) }
  }

  partials
}

fn Curve.pitch(self, note: Note) -> F64 { cents_between(overtones.table_hz(note), @first_hz) }

fn Curve.hz(self, number: Int) -> F64 { @first_hz * overtones.partial_ratio(number, @stiffness) }

fn Curve.error_cents(self, partial: Partial) -> F64 {
  cents_between(@hz(partial.number), partial.hz)
}

fn Fit.last_number(self) -> Int { @partials[@partials.size - 1].number }

// Each hole in a series counts against it, since a chance run of strays usually has some.
fn Fit.support(self) -> Int {
  extent = @last_number() - @partials[0].number + 1
  holes = extent - @partials.size
  @partials.size - holes
}

fn Fit.squared_error(self) -> F64 {
  @partials.sum(partial => @curve.error_cents(partial).powi(2))
}

fn Fit.low_partials(self, note: Note) -> List<Partial> {
  @partials.filter(partial => partial.number <= register_of(note).window)
}

fn Fit.has_enough(self, note: Note) -> Bool { @low_partials(note).size >= register_of(note).needed }

// How many cents each partial is above its own multiple of that frequency.
fn Fit.offsets_from(self, hz: F64) -> List<F64> {
  @partials.map(partial => cents_between(hz * F64(partial.number), partial.hz))
}

fn are_within(offsets: [F64], spread: F64) -> Bool {
  offsets.all(one => offsets.all(other => one - other <= spread))
}

// A rig's errors can lend hum as much stiffness as a long bass string has, so it's known by its
// frequencies instead.
fn Fit.is_hum(self, peaks: [Hertz]) -> Bool {
  hum_bases.any(base => {
    step = (@curve.first_hz / base).round()
    if step == 0.0 { return false }
    offsets = @offsets_from(step * base)
    if not could_be_hum(offsets) { return false }
    if step == 1.0 { return true }

    // Every second or third harmonic, and so on, makes a series too. But so could a string that's
    // in tune, so it takes one of the harmonics in between to show that this is hum.
    reach = @curve.hz(@last_number() + longest_gap + 1)
    peaks.any(hz => {
      harmonic = (hz / base).round()
      hz < reach
        and harmonic % step != 0.0
        and could_be_hum(copy offsets + [cents_between(harmonic * base, hz)])
    })
  })
}

fn could_be_hum(offsets: [F64]) -> Bool {
  offsets.all(offset => offset.abs() <= mains_cents) and are_within(offsets, hum_spread_cents)
}

// A microphone adds peaks at whole multiples of a loud one. No treble string is that limp.
fn Fit.is_distortion(self, note: Note) -> Bool {
  register_of(note) is :treble
    and are_within(@offsets_from(@curve.first_hz), least_treble_stretch_cents)
}

// A string also sounds at the sums of its partials. Those phantoms make a limper series that shares
// its lowest partials, and can be the fuller of the two.
fn Fit.is_phantom_of(self, note: Note, source: Fit) -> Bool {
  // A few of this series' own partials can look stiffer than the whole, by the rig's errors.
  is_part = source.partials.all(partial => @partials.has(partial))
  if is_part and not source.has_enough(note) { return false }

  // A series that bends to reach a stray looks stiffer too, but it passes few of its peaks closely.
  close = source.partials.count(partial => source.curve.error_cents(partial).abs() <= close_cents)
  if 2 * close <= source.partials.size { return false }

  // Phantoms branch off from their source, which a flatter string of the same key doesn't.
  lowest = @partials[0]
  if not source.partials.has(lowest) and not source.has_phantom(note, lowest) { return false }

  tolerance = register_of(note).tolerance_cents
  apart = @partials.filter(partial => source.curve.error_cents(partial).abs() > tolerance)
  phantoms = apart.count(partial => source.has_phantom(note, partial))
  phantoms >= 2 and 2 * phantoms > apart.size
}

// Whether a peak is the sum of two partials whose numbers add up to its own, or is that multiple of
// the first.
fn Fit.has_phantom(self, note: Note, peak: Partial) -> Bool {
  // One stray can make a short series, so that only answers for the sums of what was heard.
  is_full = @has_enough(note)
  var sums = @partials.filter_map(partial => {
    number = peak.number - partial.number
    is_known = if is_full {
      1 <= number <= @last_number()
    } else {
      @partials.any(other => other.number == number)
    }

    if is_known { partial.hz + @hz(number) } else { none }
  })

  if is_full and peak.number > 1 { sums.push(@hz(1) * F64(peak.number)) }
  sums.any(hz => cents_between(hz, peak.hz).abs() <= phantom_cents)
}

// Where a partial was heard, or else where it should be.
fn Fit.hz(self, number: Int) -> F64 {
  @partials.first_where(partial => partial.number == number)?.hz else @curve.hz(number)
}

// Whether the other is a second string, which could as well be the one that was struck.
fn Fit.is_rivaled_by(self, note: Note, other: Fit) -> Bool {
  rest = Fit { ..other, partials: other.partials.filter(partial => not @partials.has(partial)) }
  apart = rest.low_partials(note).count(partial => @curve.error_cents(partial).abs() > rival_cents)
  if apart < register_of(note).needed or other.is_phantom_of(note, self) { return false }

  // Of two different keys, the winner has to be both the nearer to the note and the fuller. Of two
  // strings of one key, it has to be twice as full.
  further = other.curve.pitch(note).abs() - @curve.pitch(note).abs()
  if further.abs() > quarter_tone {
    further < 0.0 or rest.partials.size >= @partials.size
  } else {
    2 * rest.partials.size > @partials.size
  }
}

// Dense noise has a peak near any prediction, so the low partials also have to outnumber the strays
// that lie among them. Their own phantoms aren't noise, if those are too far off to pass for them.
fn Fit.stands_out(self, note: Note, peaks: [Hertz]) -> Bool {
  if not @has_enough(note) { return false }

  low = @low_partials(note)
  among = peaks.filter(hz => low[0].hz <= hz <= low[low.size - 1].hz)
  phantoms = among.count(hz => @has_clear_phantom(note, hz))
  low.size > among.size - low.size - phantoms
}

fn Fit.has_clear_phantom(self, note: Note, hz: F64) -> Bool {
  register = register_of(note)
  readings = List.filled_by(register.window, index => Partial { number: index + 1, hz })
  readings.all(peak => cents_between(@hz(peak.number), hz).abs() > register.tolerance_cents)
    and readings.any(peak => @has_phantom(note, peak))
}

// Every second partial of the key an octave below looks just like this note's series, and so does
// every third of the key a twelfth below. The others give it away, by filling half of the gaps.
fn Fit.is_lower_key(self, note: Note, peaks: [Hertz]) -> Bool {
  [2, 3].any(step => {
    stiffness = @curve.stiffness / F64(step * step)
    first_hz = @curve.first_hz / overtones.partial_ratio(step, stiffness)
    heard = Curve { first_hz, stiffness }.find_partials(note, peaks)
    others = heard.count(partial => partial.number % step != 0)
    gaps = (step - 1) * (heard.size - others)
    others >= max(step, gaps / 2)
  })
}
