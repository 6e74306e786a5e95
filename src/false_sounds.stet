// The ways that a series can be something other than the string that was struck, with a test for
// each. Phantoms take more working out, so they're in phantoms.stet.
import ./fitting { Hertz }
import ./overtones { cents_between }
import ./phantoms
import ./series { Curve, Series }

// Hum and distortion

const hum_bases: List<F64> = [50.0, 60.0, 100.0, 120.0]  // Transformers hum at twice the mains.
const mains_cents = 10.0  // How far the mains may seem to be from its proper frequency.
const hum_spread_cents = 4.0  // How much a rig's errors may seem to stretch a hum.
const least_treble_stretch_cents = 3.0  // A usual C6 has stretched by 20 at its third partial.

// Whether the rig made this series itself.
pub fn is_from_rig(suspect: Series, peaks: [Hertz]) -> Bool {
  hum_bases.any(base => is_plain_hum(suspect, base) or is_part_of_hum(suspect, base, peaks))
    or is_distortion(suspect)
}

// A rig's errors can lend hum as much stiffness as a long bass string has, so it's known by its
// frequencies instead.
fn is_plain_hum(suspect: Series, base: F64) -> Bool {
  nearest_harmonic(suspect.curve.first_hz, base) == 1.0
    and could_be_hum(offsets_from(suspect, base))
}

// Every second or third harmonic of a hum, and so on, makes a series too. But so could a string
// that's in tune, so it takes one of the harmonics in between to show that this is hum.
fn is_part_of_hum(suspect: Series, base: F64, peaks: [Hertz]) -> Bool {
  step = nearest_harmonic(suspect.curve.first_hz, base)
  if step < 2.0 { return false }
  offsets = offsets_from(suspect, step * base)
  if not could_be_hum(offsets) { return false }

  reach = suspect.reach_hz()
  peaks.any(hz => {
    harmonic = nearest_harmonic(hz, base)
    hz < reach
      and harmonic % step != 0.0
      and could_be_hum(copy offsets + [cents_between(harmonic * base, hz)])
  })
}

// A microphone adds peaks at whole multiples of a loud one. No treble string is that limp.
fn is_distortion(suspect: Series) -> Bool {
  suspect.register() is :treble
    and are_within(offsets_from(suspect, suspect.curve.first_hz), least_treble_stretch_cents)
}

fn nearest_harmonic(hz: F64, base: F64) -> F64 { (hz / base).round() }

// How many cents each partial is above its own multiple of that frequency.
fn offsets_from(suspect: Series, hz: F64) -> List<F64> {
  suspect.partials.map(partial => cents_between(hz * F64(partial.number), partial.hz))
}

fn could_be_hum(offsets: [F64]) -> Bool {
  offsets.all(offset => offset.abs() <= mains_cents) and are_within(offsets, hum_spread_cents)
}

fn are_within(offsets: [F64], spread: F64) -> Bool {
  offsets.all(one => offsets.all(other => one - other <= spread))
}

// Noise

// Dense noise has a peak near any prediction. So a series needs enough low partials, and they have
// to outnumber the strays that lie among them. Its own phantoms don't count as strays.
pub fn could_be_noise(suspect: Series, peaks: [Hertz]) -> Bool {
  if not suspect.has_enough() { return true }

  low = suspect.low_partials()
  among = peaks.filter(hz => low[0].hz <= hz <= low[low.size - 1].hz)
  strays = among.size - low.size - phantoms.count_among(suspect, among)
  strays >= low.size
}

// Another key, or another string

const rival_cents = 1.0  // A second string's partials are further from the curve than this.
const quarter_tone = 50.0

// Every `step`th partial of these keys looks just like this note's series. The partials in between
// give the key away, but it takes at least `least_between`, since a stray or two can land there.
table LowerKey | step: Int | least_between: Int {
  octave       | 2         | 2
  twelfth      | 3         | 3
}

// Some of a key's partials may be missing, so filling half of the gaps is enough.
pub fn is_lower_key(suspect: Series, peaks: [Hertz]) -> Bool {
  LowerKey.all.any(key => {
    stiffness = suspect.curve.stiffness / F64(key.step * key.step)
    first_hz = suspect.curve.first_hz / overtones.partial_ratio(key.step, stiffness)
    heard = Curve { first_hz, stiffness }.find_partials(suspect.note, peaks)
    between = heard.count(partial => partial.number % key.step != 0)
    gaps = (key.step - 1) * (heard.size - between)
    between >= key.least_between and between >= gaps / 2
  })
}

// Whether the other is a second string, which could as well be the one that was struck.
pub fn is_rivaled_by(winner: Series, other: Series) -> Bool {
  rest = Series {
    ..other,
    partials: other.partials.filter(partial => not winner.partials.has(partial)),
  }

  apart = rest.low_partials().count(partial => winner.curve.cents_from(partial) > rival_cents)
  if apart < winner.register().needed or phantoms.is_source_of(winner, other) { return false }

  // Of two different keys, the winner has to be both the nearer to the note and the fuller. Of two
  // strings of one key, it has to be twice as full.
  further = other.curve.pitch(other.note).abs() - winner.curve.pitch(winner.note).abs()
  if further.abs() > quarter_tone {
    further < 0.0 or rest.partials.size >= winner.partials.size
  } else {
    2 * rest.partials.size > winner.partials.size
  }
}
