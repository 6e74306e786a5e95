import ./workshop { morning, swept_grand, with_tone }

fn rough(piano: [Track]) -> List<Text> {
  predict(piano).filter_map(interval => {
    :rough(beat) = interval.sound else return none
    some("{interval.kind.name} {beat.lower} {beat.upper}")
  })
}

test "a piano that was tuned by ear is smooth, however far all of it has drifted" {
  drift = each(0.0, -40.0, 15.0)
  intervals = predict(swept_grand(1, _ => drift, pace: 0s))
  expect intervals.count(interval => interval.kind.title == "octave") == 88 - 12
  expect intervals.all(interval => interval.sound is :smooth(_))
}

test "a piano that was tuned to the pitch table has rough octaves at the top" {
  piano = swept_grand(1, turn => -workshop.tuned_cents(turn.string.note), pace: 0s)
  expect rough(piano).has("treble_octave C7.1 C8.1")
}

test "limp strings beat at the textbook's rates" {
  (kind, upper, rate) =
    each((Kind.third, "A3.1", 6.93), (Kind.fourth, "A#3.1", 0.79), (Kind.fifth, "C4.1", -0.59))
  beat = beat_between(kind, with_tone("F3.1", 0.0, 0.00001), with_tone(upper, 0.0, 0.000016))
    else panic("they were struck together")
  expect (beat.expected_rate - rate).abs() < 0.005
  expect (beat.rate - rate).abs() < 0.015
}

test "an octave of 440 and 880 Hz beats if the lower string is stiff" {
  beat = beat_between(:treble_octave, with_tone("A4.1", 0.0, 0.0007), with_tone("A5.1", 0.0, 0.002))
    else panic("they were struck together")
  expect (beat.rate - (880.0 - 880.923)).abs() < 0.001
}

test "one flat string is named in each of its note's intervals, and no other interval is rough" {
  piano = swept_grand(1, turn => if "{turn.string}" == "C4.2" { -10.0 } else { 0.0 }, pace: 0s)
  expect rough(piano) == [
    "middle_octave C3.1 C4.2",
    "fifth F3.1 C4.2",
    "fourth G3.1 C4.2",
    "third G#3.1 C4.2",
    "unison C4.1 C4.2",
    "third C4.2 E4.1",
    "fourth C4.2 F4.1",
    "fifth C4.2 G4.1",
    "middle_octave C4.2 C5.1",
  ]
}

test "a unison is rough once it's over two cents wide" {
  first = with_tone("A4.1", 0.0, 0.0007)
  expect rough([first, with_tone("A4.2", 2.0, 0.0007)]).is_empty()
  expect rough([first, with_tone("A4.2", 2.01, 0.0007)]) == ["unison A4.1 A4.2"]
}

test "bass strings of one pitch are rough if their stiffness differs" {
  pair = [with_tone("A1.1", 0.0, 0.0001), with_tone("A1.2", 0.0, 0.0003)]
  expect rough(pair) == ["bass_unison A1.1 A1.2"]
}

test "a unison is unchecked if one string is unmeasured, or was struck at another time" {
  strikes: List<(Moment, F64)> = if each(true, false) { [] } else { [(morning(0) + 61m, -9.0)] }
  third = workshop.track(StringId { note: 69, position: 3 }, strikes)
  unison = [with_tone("A4.1", 0.0, 0.0007), with_tone("A4.2", 0.0, 0.0007), third]
  expect predict(unison).map(interval => interval.sound) == [:unchecked]
}

test "a unison is unchecked, and not rough, if the whole piano could have moved that far" {
  cents = each(2.0, 2.01, 5.0, 5.01)
  (first, second) = (StringId { note: 69, position: 1 }, StringId { note: 69, position: 2 })
  sound = predict([
    workshop.track(first, [(morning(0), 0.0)]),
    workshop.track(second, [(morning(0) + each(-15m, 15m), cents * each(-1.0, 1.0))]),
  ])[0].sound
  expect (sound is :smooth(_)) == (cents <= 2.0)
  expect (sound is :rough(_)) == (cents > 5.0)
}

test "a pair of strings that's in doubt doesn't hide a rough one" {
  late = workshop.track(StringId { note: 69, position: 3 }, [(morning(0) + 1h, -9.0)])
  expect rough([with_tone("A4.1", 0.0, 0.0007), with_tone("A4.2", 3.0, 0.0007), late])
    == ["unison A4.1 A4.2"]
}

test "an interval keeps every pair that was compared, whether it's smooth, rough or in doubt" {
  late = workshop.track(StringId { note: 69, position: 3 }, [(morning(0) + 1h, -9.0)])
  unmeasured = workshop.track(StringId { note: 69, position: 4 }, [])
  cents = each(0.0, 3.0)
  unison = [with_tone("A4.1", 0.0, 0.0007), with_tone("A4.2", cents, 0.0007), late, unmeasured]
  expect predict(unison)[0].pairs.map(pair => "{pair.lower} {pair.upper} {pair.error}") == [
    "A4.1 A4.2 {cents.to_fixed(2)}",
    "A4.1 A4.3 -9.00",
    "A4.2 A4.3 {(-9.0 - cents).to_fixed(2)}",
  ]
}

test "each interval has the partials, the notes and the tolerance that README.md gives" {
  keys = workshop.strings("C0-B8:2").map(string => workshop.track(string, []))
  intervals = predict(keys)
  rows = Kind.all.map(kind => {
    names = intervals.filter(it => it.kind == kind).map(it => keyboard.note_name(it.lower))
    "{kind.title} {kind.semitones} {kind.partials.0}:{kind.partials.1}"
      + " {names[0]}-{names[names.size - 1]} {kind.tolerance}"
  })

  expect rows == [
    "unison 0 1:1 C0-B8 2.00",
    "unison 0 6:6 C0-B2 2.00",
    "third 4 5:4 F2-C4 6.00",
    "fourth 5 4:3 C3-B4 4.00",
    "fifth 7 3:2 C2-B4 4.00",
    "octave 12 6:3 C0-B2 6.00",
    "octave 12 4:2 C3-E4 4.00",
    "octave 12 2:1 F4-B7 6.00",
  ]
}

fn uneven_cents(string: StringId) -> F64 { F64(string.note % 5 - string.position) }

fn heard_hz(string: StringId, partial: Int) -> F64 {
  note = string.note
  cents = workshop.tuned_cents(note) + uneven_cents(string)
  workshop.partials(note, cents, workshop.stiffness_of(note), partial)[partial - 1]
}

test "every beat is the difference of two partials, as the workshop works them out" {
  for interval in predict(swept_grand(1, turn => uneven_cents(turn.string), pace: 0s)) {
    :smooth(beat) | :rough(beat) = interval.sound else panic("they were all struck together")
    lower_hz = heard_hz(beat.lower, interval.kind.partials.0)
    expect (beat.rate - (heard_hz(beat.upper, interval.kind.partials.1) - lower_hz)).abs()
      < lower_hz * 0.00001
  }
}

test "strings are compared if their strikes are an hour apart, and no more" {
  apart = each(1h, 1h + 1us)
  second =
    workshop.track(StringId { note: 69, position: 2 }, [(morning(0) + apart * each(-1, 1), 0.0)])
  sound = predict([with_tone("A4.1", 0.0, 0.0007), second])[0].sound
  expect (sound is :smooth(_)) == (apart == 1h)
}
