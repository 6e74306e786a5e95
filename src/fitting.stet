// Measures a string's pitch and stiffness from the peaks of one strike.
//
// series.stet finds every series of partials that a string could have made. The fullest wins,
// unless it's hum, distortion, phantoms or a lower key, or a second string could as well be the one
// that was struck.
import ./keyboard { Note }
import ./overtones { Tone, cents_between }
import ./phantoms
import ./series { Curve, Series, fullest }

const max_steps_to_source = 3

const rival_cents = 1.0  // A second string's partials are further from it than this.
const quarter_tone = 50.0

const hum_bases: List<F64> = [50.0, 60.0, 100.0, 120.0]  // Transformers hum at twice the mains.
const mains_cents = 10.0  // How far the mains may seem to be from its proper frequency.
const hum_spread_cents = 4.0  // How much a rig's errors may seem to stretch a hum.

const least_treble_stretch_cents = 3.0  // A usual C6 has stretched by 20 at its third partial.

pub type Hertz = F64 where 1.0 <= it <= 100_000.0

pub data Measurement { tone: Tone, partials: Size }

// Returns none if the strike is unusable.
pub fn measure(note: Note, peaks: [Hertz]) -> Measurement? {
  var distinct_peaks = peaks.sorted_by(hz => hz)
  distinct_peaks.dedup()

  var fits = series.find_all(note, distinct_peaks)
  fits.retain(fit => not is_hum(fit, distinct_peaks) and not is_distortion(fit))

  // A series that mixes partials with phantoms can stand between the fullest and the string's own.
  var winner = try fullest(fits.filter(fit => fit.has_enough()))
  for _ in 0..max_steps_to_source {
    winner = fullest(fits.filter(fit => phantoms.is_source_of(fit, winner))) else break
  }

  // If the string's own series is too short, or strays crowd it out, no other may take its place.
  if not stands_out(winner, distinct_peaks) { return none }

  best = try winner.regrown(distinct_peaks)
  if is_hum(best, distinct_peaks) or is_distortion(best) { return none }
  if not stands_out(best, distinct_peaks) or is_lower_key(best, distinct_peaks) { return none }

  // The peaks don't say which of two strings was struck.
  if fits.any(fit => is_rivaled_by(best, fit)) { return none }

  Measurement { tone: try best.curve.tone(note), partials: best.partials.size }
}

// How many cents each partial is above its own multiple of that frequency.
fn offsets_from(fit: Series, hz: F64) -> List<F64> {
  fit.partials.map(partial => cents_between(hz * F64(partial.number), partial.hz))
}

fn are_within(offsets: [F64], spread: F64) -> Bool {
  offsets.all(one => offsets.all(other => one - other <= spread))
}

// A rig's errors can lend hum as much stiffness as a long bass string has, so it's known by its
// frequencies instead.
fn is_hum(fit: Series, peaks: [Hertz]) -> Bool {
  hum_bases.any(base => {
    step = (fit.curve.first_hz / base).round()
    if step == 0.0 { return false }
    offsets = offsets_from(fit, step * base)
    if not could_be_hum(offsets) { return false }
    if step == 1.0 { return true }

    // Every second or third harmonic, and so on, makes a series too. But so could a string that's
    // in tune, so it takes one of the harmonics in between to show that this is hum.
    reach = fit.reach_hz()
    peaks.any(hz => {
      harmonic = (hz / base).round()
      hz < reach
        and harmonic % step != 0.0
        and could_be_hum(copy offsets + [cents_between(harmonic * base, hz)])
    })
  })
}

fn could_be_hum(offsets: [F64]) -> Bool {
  offsets.all(offset => offset.abs() <= mains_cents) and are_within(offsets, hum_spread_cents)
}

// A microphone adds peaks at whole multiples of a loud one. No treble string is that limp.
fn is_distortion(fit: Series) -> Bool {
  fit.register() is :treble
    and are_within(offsets_from(fit, fit.curve.first_hz), least_treble_stretch_cents)
}

// Whether the other is a second string, which could as well be the one that was struck.
fn is_rivaled_by(fit: Series, other: Series) -> Bool {
  rest = Series {
    ..other,
    partials: other.partials.filter(partial => not fit.partials.has(partial)),
  }

  apart = rest.low_partials().count(partial => fit.curve.cents_from(partial) > rival_cents)
  if apart < fit.register().needed or phantoms.is_source_of(fit, other) { return false }

  // Of two different keys, the winner has to be both the nearer to the note and the fuller. Of two
  // strings of one key, it has to be twice as full.
  further = other.curve.pitch(fit.note).abs() - fit.curve.pitch(fit.note).abs()
  if further.abs() > quarter_tone {
    further < 0.0 or rest.partials.size >= fit.partials.size
  } else {
    2 * rest.partials.size > fit.partials.size
  }
}

// Dense noise has a peak near any prediction, so the low partials also have to outnumber the strays
// that lie among them. Their own phantoms aren't noise, if those are too far off to pass for them.
fn stands_out(fit: Series, peaks: [Hertz]) -> Bool {
  if not fit.has_enough() { return false }

  low = fit.low_partials()
  among = peaks.filter(hz => low[0].hz <= hz <= low[low.size - 1].hz)
  low.size > among.size - low.size - phantoms.count_among(fit, among)
}

// Every second partial of the key an octave below looks just like this note's series, and so does
// every third of the key a twelfth below. The others give it away, by filling half of the gaps.
fn is_lower_key(fit: Series, peaks: [Hertz]) -> Bool {
  [2, 3].any(step => {
    stiffness = fit.curve.stiffness / F64(step * step)
    first_hz = fit.curve.first_hz / overtones.partial_ratio(step, stiffness)
    heard = Curve { first_hz, stiffness }.find_partials(fit.note, peaks)
    others = heard.count(partial => partial.number % step != 0)
    gaps = (step - 1) * (heard.size - others)
    others >= max(step, gaps / 2)
  })
}
