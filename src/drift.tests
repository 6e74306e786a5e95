import random
import ./keyboard { StringId }
import ./workshop { daily, in_step, morning, moving_grand, swept_grand }

const c4 = StringId { note: 60, position: 1 }
const steady: List<F64> = [0.0, 0.0, 0.0]

fn slipping(piano: [Track]) -> List<Text> {
  piano.filter(track => judge(track, piano) is :slipping(_)).map(track => "{track.string}")
}

test "loose strings are found, even at the ends, while the piano rises or falls" {
  loose: List<Text> = ["A0.1", "G4.1", "G4.2", "G4.3", "G#4.1", "C8.3"]
  rate = each(-8.0, 0.0, 5.0)
  piano = swept_grand(3, turn => {
    F64(turn.day) * if loose.has("{turn.string}") { rate - 1.5 } else { rate }
  })

  expect slipping(piano) == loose
}

test "three adjacent notes that fall together are all found" {
  fall = each(4.0, 30.0)
  piano = swept_grand(3, turn => {
    if turn.day > 0 and 84 <= turn.string.note <= 86 { -fall } else { 0.0 }
  })

  expect slipping(piano) == workshop.strings("C6-D6:3").map(string => "{string}")
}

type Key = Int where 21 <= it <= 108
type RunSize = Int where 1 <= it <= 6
type Hundredths = Int where 201 <= it <= 900

test "no run of up to six loose notes is cleared, and every other string is" (
  lowest: Key,
  size: RunSize,
  hundredths: Hundredths,
  weather: i8,
) {
  fall = F64(hundredths) / 100.0
  piano = swept_grand(3, turn => {
    is_loose = turn.day == 2 and lowest <= turn.string.note < lowest + size
    F64(weather) * F64(turn.day) / 4.0 - if is_loose { fall } else { 0.0 }
  })

  for track in piano {
    drift = judge(track, piano)
    is_loose = lowest <= track.string.note < lowest + size
    expect (drift is :holding(_)) == not is_loose

    // An octave is up to 38 strings, in which the piano may move 2.11 cents on each day.
    if is_loose and fall > 4.22 { expect drift is :slipping(_) }
  }
}

test "a string that holds while the piano falls isn't blamed, and nor are its neighbors" {
  piano = swept_grand(3, turn => if "{turn.string}" == "C4.1" { 0.0 } else { -6.0 * F64(turn.day) })
  expect slipping(piano).is_empty()
}

test "a bass section that falls as one isn't blamed, even at its edge" {
  piano = swept_grand(3, turn => if turn.string.note <= 46 { -4.0 * F64(turn.day) } else { 0.0 })
  expect slipping(piano).is_empty()
}

test "lurching weather blames nobody, whichever strings are missed or retuned" (seed: u64) {
  var rng = random.new(seed)
  weather = List.filled_by(10, _ => 80.0 * rng.float() - 40.0)
  piano = workshop.strings("C4-B4:2").map(string => {
    retuned_at = morning(0) + 8h * rng.between(-8, 9) + 4h
    var strikes = List<(Moment, F64)>()
    for sweep, cents in weather {
      at = morning(0) + 8h * sweep + 1m * rng.below(90)
      if rng.chance(0.8) {
        strikes.push((at, cents + if at < retuned_at { 25.0 } else { 0.0 }))
      }
    }

    workshop.track(string, strikes, retuned_at)
  })

  expect slipping(piano).is_empty()
}

test "a string is slipping once it falls over two cents further than its neighbors" {
  expect judge(workshop.track(c4, daily([0.0, -2.0])), in_step("D4:3", steady)) is :holding(_)
  expect judge(workshop.track(c4, daily([0.0, -2.01])), in_step("D4:3", steady)) is :slipping(_)
}

test "pulling a string up without recording it doesn't hide a later slip" {
  expect judge(workshop.track(c4, daily([-5.0, 0.0, -5.0])), in_step("D4:3", steady))
    == :slipping(Span { from: morning(1), to: morning(2), fall: 5, neighbors_fall: 0 })
}

test "a retuning isn't taken for drift, in a string or in its neighbors" {
  noon = morning(0) + 4h
  expect judge(workshop.track(c4, daily([20.0, 0.0, 0.0]), noon), in_step("D4:3", steady))
    == :holding(Span { from: morning(1), to: morning(2), fall: 0, neighbors_fall: 0 })

  raised =
    workshop.strings("D4:3").map(string => workshop.track(string, daily([-20.0, 0.0, 0.0]), noon))
  expect judge(workshop.track(c4, daily([0.0, 0.0, 0.0])), raised) is :holding(_)
}

test "a judgment takes two days, and three strings of other notes within an octave" {
  loose = workshop.track(c4, daily([0.0, -9.0]))
  expect judge(loose, in_step("C5:3", steady)) is :slipping(_)
  expect judge(loose, in_step(each("C5:2", "C#5:3", "C4:4"), steady)) == :unjudged

  later = morning(0) + each(30m, 30h)
  expect judge(workshop.track(c4, [(morning(0), 0.0), (later, -9.0)]), in_step("D4:3", steady))
    == :unjudged
}

test "a string that's struck again isn't blamed for what the whole piano did meanwhile" {
  piano = moving_grand(each(-4.0, -19.9, 19.9), each("A0.1", "F#1.1", "C8.3"))
  expect slipping(piano).is_empty()
}

test "a late strike's fall is in doubt, unless the piano couldn't have fallen so far" {
  expect judge(moving_grand(-4.0, "F#1.1")[10], moving_grand(-4.0, "")) == :unjudged
  expect slipping(moving_grand(-4.0, "F#1.1", slip: 20.0)) == ["F#1.1"]
}

test "the piano may move a cent for each three minutes between the strikes, at both ends" {
  (early, late) = each((0m, 15m), (-15m, 0m), (6m, -9m))
  fallen = each(2.0, 2.01, 5.0, 5.01)
  track = workshop.track(c4, [(morning(0) + early, 0.0), (morning(1) + late, -fallen)])
  drift = judge(track, in_step("D4:3", steady))
  expect (drift is :holding(_)) == (fallen <= 2.0)
  expect (drift is :slipping(_)) == (fallen > 5.0)
}

test "a fall that's in doubt doesn't hide a smaller one that isn't" {
  track = workshop.track(c4, [(morning(0) + 1h, 9.0), (morning(1), 3.0), (morning(2), 0.0)])
  expect judge(track, in_step("D4:3", steady))
    == :slipping(Span { from: morning(1), to: morning(2), fall: 3, neighbors_fall: 0 })
}

fn slipped_overnight(fall: Cents, neighbors_fall: Cents) -> Drift {
  :slipping(Span { from: morning(0), to: morning(1), fall, neighbors_fall })
}

test "a slip is shown beside the narrow circle, unless only the wide one finds it" {
  fall = each(1.0, 9.0)
  piano = in_step("A#3-B3:3 C#4-D4:3", [0.0, -fall]) + in_step("F#3-A3:3 D#4-F#4:3", [0.0, -0.5])
  expect judge(workshop.track(c4, daily([0.0, -9.0])), piano)
    == slipped_overnight(9, if fall == 1.0 { 1 } else { 0.5 })
}

test "the wide circle takes three notes" {
  loose = workshop.track(c4, daily([0.0, -9.0]))
  expect judge(loose, in_step("C#4:4", [0.0, -9.0]) + in_step("B4-C5:1", [0.0, 0.0]))
    == slipped_overnight(9, 0)
  expect judge(loose, in_step("C#4:4", [0.0, -9.0]) + in_step("C5-C#5:1", [0.0, 0.0]))
    is :holding(_)
  expect judge(workshop.track(c4, daily([0.0, 0.0])), in_step("C#4:3", [0.0, 0.0])) is :holding(_)
}

test "the wide circle has each note's lowest-numbered string that was struck both times" {
  var piano = in_step("C#4:4", [0.0, -9.0]) + in_step("E4:1", [0.0, 0.0])
  is_first_missed = each(false, true)
  for position, cents in [-9.0, -1.0, -9.0] {
    strikes = daily([0.0, cents])[Int(position == 0 and is_first_missed)..]
    piano.push(workshop.track(StringId { note: 62, position: position + 1 }, strikes))
  }

  drift = judge(workshop.track(c4, daily([0.0, -9.0])), piano.reversed())
  expect if is_first_missed { drift == slipped_overnight(9, 1) } else { drift is :holding(_) }
}

test "of two equally near notes, the lower has the last place in the wide circle" {
  // Six of the eleven nearer notes hold, so F3 or G4 decides.
  (f3, g4) = each((0.0, 9.0), (9.0, 0.0))
  piano = in_step("G4:3", [0.0, -g4])
    + in_step("C#4-F4:3", [0.0, -9.0])
    + in_step("F#3-B3:3", [0.0, 0.0])
    + in_step("F3:3", [0.0, -f3])
  expect (judge(workshop.track(c4, daily([0.0, -9.0])), piano) is :slipping(_)) == (f3 == 0.0)
}

test "the edge of a section that falls as one is blamed if a note beside it was missed" {
  section = each("C#4-C5:3", "D4-C5:3")
  piano = in_step("C3-B3:2", [0.0, 0.0]) + in_step(section, [0.0, -3.0])
  expect (judge(workshop.track(c4, daily([0.0, -3.0])), piano) is :slipping(_))
    == (section == "D4-C5:3")
}
