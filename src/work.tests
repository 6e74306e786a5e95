import random
import ./work_model
import ./workshop { morning }

// Equally stiff strings struck all at once. Each is at the table's pitch unless it's named.
fn even_piano(sections: Str, cents_off: [(Str, F64)]) -> List<Track> {
  workshop.strings(sections).map(string => {
    cents = cents_off.first_where(((name, _)) => name == "{string}")?.1 else 0.0
    workshop.with_tone("{string}", cents, 0.0001)
  })
}

fn moves_for(piano: [Track]) -> List<Text> {
  list_for(piano).moves.map((string, cents) => "{string} {cents}")
}

test "of two notes that disagree, the one nearer to E4 stays, and then the lower" {
  expect moves_for(even_piano("C3:1 C4:1", [("C4.1", 10.0)])) == ["C3.1 8.96"]
  expect moves_for(even_piano("F4:1 F5:1", [("F4.1", 10.0)])) == ["F5.1 10.26"]
  expect moves_for(even_piano("A#3:1 A#4:1", [("A#3.1", 10.0)])) == ["A#4.1 11.04"]
}

test "of two rough intervals that can't both be cured, the later is stuck" {
  var piano = even_piano("A2:2", [])
  piano[1].add_strike(morning(0) + 10s, workshop.tone(5.0, 0.0002))
  expect moves_for(piano) == ["A2.2 -5.00"]
  expect list_for(piano).stuck.map(interval => interval.kind) == [:bass_unison]
}

test "a string that's alone, unmeasured or struck at another time doesn't move" {
  var piano = even_piano("A4:4 C8:1", [("A4.2", 5.0), ("A4.3", 30.0), ("C8.1", -80.0)])
  piano[2].add_strike(morning(0) + 1m, none)
  piano[3].add_strike(morning(0) + 61m, workshop.tone(-30.0, 0.0001))
  expect moves_for(piano) == ["A4.2 -5.00"]
}

test "a pair that the piano's movement might explain is left as it is, even in a rough interval" {
  var piano = even_piano("A4:3", [("A4.2", 5.0)])
  piano[2].add_strike(morning(0) + 1h, workshop.tone(-9.0, 0.0001))
  expect moves_for(piano) == ["A4.2 -5.00"]
}

test "a piano that was tuned by ear needs no work, however far all of it has drifted" {
  drift = each(0.0, -40.0, 15.0)
  work = list_for(workshop.in_step(workshop.grand, [0.0, drift]))
  expect work == Work { repairs: [], moves: Moves(), stuck: [], unchecked: 0 }
}

// A few related notes, swept on two days. Some strings slip, are too stiff, are struck late or are
// unusable. Pitches come from a short list, so that trust is often tied.
fn any_piano(edit rng: random.Rng) -> List<Track> {
  lowest = [29, 41, 52, 58][rng.below(4)]
  var piano = List<Track>()
  for semitones in [0, 4, 5, 7, 9, 12, 16, 17, 19, 24] {
    note = Note(lowest + semitones)
    offset = [0.0, 0.0, 0.0, 2.5, -7.0, 12.01][rng.below(6)]
    for position in 1..=rng.below(5) {
      cents = offset + [0.0, 0.0, 0.0, 0.0, 1.5, -3.0, 5.0][rng.below(7)]
      stiffness = if rng.chance(0.1) { 0.0001 + 0.0003 * rng.float() } else { 0.0001 }
      late = if rng.chance(0.15) { [10m, 40m, 70m][rng.below(3)] } else { 0s }
      var track = Track(StringId { note, position }, none)
      fall = if rng.chance(0.1) { 6.0 } else { 0.0 }
      track.add_strike(morning(0), workshop.tone(cents + fall, stiffness))
      track.add_strike(morning(1) + late, workshop.tone(cents, stiffness))
      if rng.chance(0.05) { track.add_strike(morning(1) + 2h, none) }
      piano.push(track)
    }
  }

  piano
}

test "a work list is the slow model's" (seed: u64) {
  var rng = random.new(seed)
  piano = any_piano(edit rng)
  report = inspection.inspect(piano)
  slipping = report.slipping.map(slip => slip.string)
  expected = work_model.answer(piano, slipping)
  work = list_for(piano)
  expect work.repairs == slipping and work.unchecked == report.unchecked.size
  expect work.stuck.map(interval => (interval.kind, Int(interval.lower))) == expected.stuck
  expect piano.map(track => (work.moves.get(track.string) else 0).units) == expected.moves
  expect work.moves.keys().is_sorted() and not work.moves.values().has(0)
}

// The piano as it would have sounded, if those moves had been made before its latest strikes.
fn after_moves(piano: [Track], moves: Moves) -> List<Track> {
  piano.map(track => {
    var moved = Track(track.string, none)
    if track.latest is some(reading) {
      pitch = overtones.Pitch(reading.tone.pitch + (moves.get(track.string) else 0))
      moved.add_strike(reading.at, overtones.Tone { ..reading.tone, pitch })
    }

    moved
  })
}

test "once the moves are made, only pairs that were stuck are rough, and none is worse" (
  seed: u64,
) {
  var rng = random.new(seed)
  piano = any_piano(edit rng)
  work = list_for(piano)
  before = work_model.pairs_of(piano)
  for index, pair in work_model.pairs_of(after_moves(piano, work.moves)) {
    if not pair.is_rough { continue }
    expect work.stuck.any(interval => interval.kind == pair.kind and interval.lower == pair.note)
    expect before[index].is_rough and pair.error.abs() <= before[index].error.abs()
  }
}
