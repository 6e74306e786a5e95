import random
import ./overtones { cents_between }
import ./series { register_of }
import ./workshop

type Key = Int where 21 <= it <= 108

fn expect_tone(found: Measurement?, cents: F64, stiffness: F64, within_cents: F64, within: F64) {
  expect found is not none
  tone = found?.tone else return
  expect (F64(tone.pitch) - cents).abs() <= within_cents
  expect (F64(tone.stiffness) / stiffness - 1.0).abs() <= within
}

fn shifted(hz: Hertz, cents: F64) -> Hertz { Hertz(hz * overtones.ratio_of(cents)) }

// Each peak is a little out, with that standard deviation in cents.
fn as_heard(peaks: [Hertz], error: F64, edit rng: random.Rng) -> List<Hertz> {
  peaks.map(hz => shifted(hz, error * rng.normal()))
}

// Clean strikes

test "a hand-worked A4 is recovered, without its hum and its rattle" {
  found = measure(69, [60.0, 440.0, 880.923, 1100.0, 1323.688, 1769.209, 2218.390])
  expect_tone(found, 0.0, 0.0007, 0.01, 0.001)
  expect found?.partials == 5
}

test "every key is recovered, even far out of tune" {
  note = Note(each(21..109))
  cents = each(-190.0, -7.5, 0.0, 45.0)
  found = measure(note, workshop.peaks(note, cents))
  expect_tone(found, cents, workshop.stiffness_of(note), 0.01, 0.001)
}

test "a clean strike is measured within a semitone, with as few partials as will do" {
  note = Note(each(48..109))
  stiffness = 0.5 * workshop.stiffness_of(note)
  for cents in -100..=100 {
    heard = workshop.partials(note, F64(cents), stiffness, register_of(note).needed)
    expect_tone(measure(note, heard), F64(cents), stiffness, 0.01, 0.001)
  }
}

test "a bass string is measured without its two lowest partials" {
  expect_tone(
    measure(21, workshop.partials(21, -12.0, 0.0003, 40)[2..]),
    -12.0,
    0.0003,
    0.01,
    0.001,
  )
}

test "the series is followed past the partials that the hammer's position silences" {
  series = workshop.partials(30, 5.0, 0.0002, 30)
  found = measure(30, series[..7] + series[8..15] + series[17..23] + series[24..])
  expect_tone(found, 5.0, 0.0002, 0.01, 0.001)
  expect found?.partials == 26
}

test "a little error in each peak makes little error in the fit" (key: Key, seed: u64) {
  var rng = random.new(seed)

  // These errors are bounded, unlike as_heard's, so that the fit's can be too, for every seed.
  heard = workshop.peaks(key, 4.0).map(hz => shifted(hz, 0.6 * rng.float() - 0.3))
  expect_tone(measure(key, heard), 4.0, workshop.stiffness_of(key), 0.5, 0.12)
}

test "too few partials are unusable" {
  expect measure(60, []) is none
  expect measure(30, workshop.peaks(30, 0.0)[..5]) is none
  expect measure(60, workshop.peaks(60, 0.0)[..3]) is none
  expect measure(100, workshop.peaks(100, 0.0)[..2]) is none
}

// Strays and noise

test "strays, repeats and the order of the peaks change nothing" (key: Key, seed: u64) {
  var rng = random.new(seed)
  real = workshop.peaks(key, 60.0 * rng.float() - 30.0)
  top = real[real.size - 1]
  var heard = real + [real[0]]
  for _ in 0..2 {
    stray = Hertz(20.0 + rng.float() * (top - 20.0))
    if real.all(hz => cents_between(hz, stray).abs() > 3.0) { heard.push(stray) }
  }

  rng.shuffle(edit heard)
  expect measure(key, heard) == measure(key, real)
}

test "any peaks at all get the same answer in either order" (note: Note, heard: List<Hertz>) {
  expect measure(note, heard) == measure(note, heard.reversed())
}

test "strays above the last partial don't bend a noisy fit toward themselves" {
  note = Note(each(30, 50, 69, 86, 101))
  var rng = random.new(2)
  for _ in 0..300 {
    real = as_heard(workshop.peaks(note, 0.0), 0.3, edit rng)
    top = real[real.size - 1]
    strays = List.filled_by(6, _ => Hertz(top * (1.01 + 3.0 * rng.float())))
    clean = measure(note, real) else continue
    found = measure(note, real + strays) else panic("the strays made it unusable")

    // A stray that lands where one of the next partials would be can't be told from that partial.
    next_partials = [1, 2, 3].map(step => clean.tone.partial_hz(note, real.size + step))
    if strays.any(stray => next_partials.any(hz => cents_between(hz, stray).abs() <= 6.0)) {
      expect (found.tone.pitch - clean.tone.pitch).abs() <= 1
    } else {
      expect found == clean
    }
  }
}

test "when strays crowd out a string's partials, they aren't measured in its place" {
  real: List<Hertz> = [2108.04, 4269.97, 6537.44, 8958.04]
  strays: List<Hertz> = [4375.92, 4444.86, 6690.61, 8096.03]
  expect measure(96, real)?.partials == 4
  expect measure(96, real + strays[1..]) == measure(96, real)
  expect measure(96, real + strays) is none
}

test "any number of strays leaves a measurement as it was, or makes the strike unusable" {
  count = each(4, 8, 16)

  // The treble's few partials are the easiest to imitate, so it gets the most tries.
  (lowest, highest, tries) = each((21, 108, 300), (84, 99, 3_000))
  var rng = random.new(5)
  for _ in 0..tries {
    note = Note(rng.between(lowest, highest))
    real = workshop.peaks(note, 60.0 * rng.float() - 30.0)
    strays = List
      .filled_by(count, _ => Hertz(20.0 + rng.float() * (real[real.size - 1] - 20.0)))
      .filter(stray => real.all(hz => cents_between(hz, stray).abs() > 3.0))
    found = measure(note, real + strays) else continue
    expect found == measure(note, real)
  }
}

test "two strays that line up with a real partial aren't another string" {
  real: List<Hertz> = [4145.43, 8603.35, 13650.53]
  expect measure(108, real)?.partials == 3
  expect measure(108, real + [4223.12, 13271.73]) == measure(108, real)
}

test "noise is taken for a string less than once in a hundred strikes" {
  note = Note(each(24, 45, 60, 80, 88, 104))
  count = each(8, 20, 64)
  var rng = random.new(1), accepted = 0
  top = min(12.0 * overtones.table_hz(note), 20_000.0)
  for _ in 0..500 {
    noise = List.filled_by(count, _ => Hertz(20.0 + rng.float() * top))
    if measure(note, noise) is not none { accepted += 1 }
  }

  expect accepted < 5
}

// Hum and distortion

test "hum isn't taken for the string that's nearest to it" {
  expect measure(35, workshop.hum(60.0, 20)) is none
}

test "hum is unusable even if the rig hears it a few hundredths of a hertz out" {
  expect measure(34, [59.99, 119.99, 179.99, 240.0, 300.03, 360.06]) is none
}

test "no hum is usable, whatever the mains, the note and the rig's errors" {
  base = each(50.0, 60.0, 100.0, 120.0)
  var rng = random.new(3)
  for _ in 0..2_000 {
    hum = workshop.hum(base * (0.996 + 0.008 * rng.float()), rng.between(4, 20))
    nearest = cents_between(440.0, base) / 100.0 + 69.5
    note = Note(nearest.to_int_clamped(12, 119) + rng.between(-2, 2))
    expect measure(note, as_heard(hum, 0.6 * rng.float(), edit rng)) is none
  }
}

test "no hum is usable at any of its harmonics, whichever others are missing" {
  base = each(50.0, 60.0, 100.0, 120.0)
  step = each(2, 3, 4, 5)
  var rng = random.new(7)
  for _ in 0..1_000 {
    hum = workshop.hum(base * (0.996 + 0.008 * rng.float()), 6 * step)
    share = rng.float()
    var heard = hum.filter(_ => rng.chance(share))

    // With none of the harmonics in between, it can't be told from a limp string.
    heard.push_unique(hum[step * rng.below(4) + rng.below(step - 1)])
    nearest = cents_between(440.0, hum[step - 1]) / 100.0 + 69.5
    note = Note(nearest.to_int_clamped(12, 119) + rng.between(-1, 1))
    expect measure(note, as_heard(heard, 0.6 * rng.float(), edit rng)) is none
  }
}

test "a string that has drifted to the very pitch of the mains is still measured" {
  (note, cents) = each((31, 35.0), (35, -49.4), (43, 35.0), (47, -49.4))
  found = measure(note, workshop.peaks(note, cents))
  expect_tone(found, cents, workshop.stiffness_of(note), 0.01, 0.001)
}

test "distortion changes nothing in the treble, even if too little else is heard" {
  count = each(1, 2, 3, 4)
  var rng = random.new(9)
  for _ in 0..1_000 {
    note = Note(rng.between(84, 108))
    stiffness = workshop.stiffness_of(note) * (0.5 + rng.float())
    series = workshop.partials(note, 60.0 * rng.float() - 30.0, stiffness, count)
    error = 0.4 * rng.float()
    real = as_heard(series, error, edit rng)
    multiples = as_heard(workshop.distortion(series[0], rng.between(2, 4)), error, edit rng)
    expect measure(note, real + multiples) == measure(note, real)
  }
}

// Phantoms

test "phantom partials at twice a real one's frequency are discarded" {
  real = workshop.partials(33, 0.0, 0.0003, 16)
  phantoms = real[2..8].map(hz => Hertz(2.0 * hz))
  expect measure(33, real + phantoms) == measure(33, real)
}

test "phantoms aren't measured in the string's place when the hammer silences a real partial" {
  series = workshop.partials(33, 0.0, 0.0001, 16)
  heard = series[..7] + series[8..] + workshop.adjacent_sums(series, 8, 16)
  expect_tone(measure(33, heard), 0.0, 0.0001, 0.01, 0.001)
}

test "a string's own partials are predicted, whichever phantoms are heard beside them" {
  var rng = random.new(4)
  for _ in 0..2_000 {
    note = Note(rng.between(21, 72))
    series = workshop.partials(note, 0.0, workshop.stiffness_of(note) * (0.5 + rng.float()), 24)
    var real = copy series[..rng.between(10, 24)]
    if rng.chance(0.7) { _ = real.remove(rng.between(6, 8)) }
    first = rng.between(6, 12)
    phantoms = workshop.adjacent_sums(series, first, rng.between(first, 24))
    found = measure(note, as_heard(real + phantoms, 0.15, edit rng))
      else panic("the phantoms made it unusable")

    // The intervals are checked at the lowest six, and the tightest allows each string a cent.
    for number in 1..=6 {
      expect cents_between(series[number - 1], found.tone.partial_hz(note, number)).abs() <= 1.0
    }
  }
}

type Phantoms = with_first | with_second | adjacent | multiples | all_of_those

fn Phantoms.of(self, series: [Hertz]) -> List<Hertz> {
  match self {
    :with_first => workshop.sums_with(series, 1)
    :with_second => workshop.sums_with(series, 2)
    :adjacent => workshop.adjacent_sums(series, 2, series.size + 2)
    :multiples => workshop.distortion(series[0], series.size + 1)
    :all_of_those => Phantoms.all[..4].flat_map(kind => kind.of(series)).sorted_by(hz => hz)
  }
}

// Draws a string, and returns that many of its partials and those phantoms that are clearly apart.
fn draw_with_phantoms(
  note: Note,
  count: Size,
  kind: Phantoms,
  edit rng: random.Rng,
) -> (List<Hertz>, List<Hertz>) {
  stiffness = workshop.stiffness_of(note) * (0.6 + 0.8 * rng.float())
  series = workshop.partials(note, 60.0 * rng.float() - 30.0, stiffness, 2 * count)
  var phantoms = kind.of(series[..count])
    .filter(phantom => series.all(hz => cents_between(hz, phantom).abs() > 4.5))
  phantoms.dedup()
  (as_heard(series[..count], 0.15, edit rng), as_heard(phantoms, 0.15, edit rng))
}

test "phantoms of any kind change nothing, if they're clearly apart from the partials" {
  kind = each(Phantoms.all)
  var rng = random.new(10)
  for _ in 0..500 {
    note = Note(rng.between(48, 83))
    (real, phantoms) = draw_with_phantoms(note, rng.between(4, 8), kind, edit rng)
    if phantoms.size < 2 { continue }
    rattle = Hertz(real[0] * 1.3)
    expect measure(note, real + phantoms + [rattle]) == measure(note, real)
  }
}

test "sums don't make a strike usable that has too few partials" {
  kind = each(Phantoms.with_first, :adjacent)
  var rng = random.new(11)
  for _ in 0..1_000 {
    note = Note(rng.between(48, 108))
    (real, phantoms) = draw_with_phantoms(note, register_of(note).needed - 1, kind, edit rng)

    // If the sums only carry on above the partials, the two can make one limp string's clean
    // strike.
    if phantoms.size < 2 or phantoms[0] > real[real.size - 1] { continue }
    expect measure(note, real + phantoms) is none
  }
}

// Other keys and other strings

test "a note an octave or a fifth away isn't taken for this one" {
  note = Note(each(33..97))
  expect measure(note, workshop.peaks(note + each(-12, -7, 7, 12), 0.0)) is none
}

test "no lower key is taken for this one, whichever two of its partials are missing" {
  semitones = each(5, 7, 12, 19, 24)
  var rng = random.new(8)
  for _ in 0..2_000 {
    key = rng.between(21, min(96, 108 - semitones))
    stiffness = workshop.stiffness_of(key) * (0.5 + rng.float())
    var heard = workshop.partials(key, 120.0 * rng.float() - 60.0, stiffness, rng.between(7, 16))
    for _ in 0..rng.between(0, 2) { _ = heard.remove(rng.below(heard.size)) }
    expect measure(Note(key + semitones), as_heard(heard, 0.15, edit rng)) is none
  }
}

test "the key below isn't measured in a string's place when it's still ringing" {
  struck = workshop.partials(64, 0.0, 0.00045, 7)
  expect measure(64, struck + workshop.partials(63, 0.0, 0.00041, 8)) is none
}

test "another string is never measured in the struck one's place" {
  semitones = each(-2, -1, 0, 1, 2)
  var rng = random.new(6)
  for _ in 0..600 {
    note = Note(rng.between(23, 106))
    cents = 60.0 * rng.float() - 30.0
    struck = as_heard(workshop.peaks(note, cents), 0.15, edit rng)
    real = struck[..struck.size - rng.below(struck.size / 4 + 1)]

    // A string of the same note only matters if their unison is rough.
    apart = (2.0 + 18.0 * rng.float()) * if rng.chance(0.5) { 1.0 } else { -1.0 }
    ringing = as_heard(workshop.peaks(note + semitones, cents + apart), 0.15, edit rng)
    found = measure(note, real + ringing[..rng.between(1, ringing.size)]) else continue
    expect (F64(found.tone.pitch) - cents).abs() <= 1.0
  }
}

test "a string is still measured if another is heard only half as fully" {
  note = Note(each(21..84))
  real = workshop.peaks(note, 0.0)
  faint = workshop.peaks(note, each(-100.0, -8.0, 8.0, 100.0))[..real.size / 2]
  expect_tone(measure(note, real + faint), 0.0, workshop.stiffness_of(note), 0.01, 0.001)
}
