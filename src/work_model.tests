// A slow model of the work list, written from the rules. It shares the table of intervals with the
// program, and is told which strings are slipping.
import ./intervals { Kind }
import ./keyboard { StringId }
import ./tracks { Reading, Track }
import ./workshop

// Strings are numbered by their place in the piano, and amounts are in hundredths of a cent.
pub data Pair { kind: Kind, note: Int, lower: Size, upper: Size, error: Int, is_rough: Bool }

pub data Answer { moves: List<Int>, stuck: List<(Kind, Int)> }

fn partial_hz(track: Track, reading: Reading, partial: Int) -> F64 {
  tone = reading.tone
  workshop.partials(track.string.note, F64(tone.pitch), F64(tone.stiffness), partial)[partial - 1]
}

fn pair_of(kind: Kind, piano: [Track], lower: Size, upper: Size) -> Pair? {
  (low, high) = (piano[lower], piano[upper])
  note = low.string.note
  if high.string.note != note + kind.semitones or not kind.first <= note <= kind.last {
    return none
  }

  (first, second) = (try low.latest, try high.latest)
  apart = (first.at - second.at).abs()
  if apart > 1h { return none }

  ratio = partial_hz(high, second, kind.partials.1) / partial_hz(low, first, kind.partials.0)
  cents = 1200.0 * (ratio * F64(kind.partials.0) / F64(kind.partials.1)).log2()
    - 100.0 * F64(kind.semitones)
  error = (100.0 * cents).round().to_int() else panic("a bad error")
  is_rough = error.abs() > kind.tolerance.units and 3m * error.abs() > apart * 100
  Pair { kind, note, lower, upper, error, is_rough }
}

// In the order of their intervals.
pub fn pairs_of(piano: [Track]) -> List<Pair> {
  var pairs = List<Pair>()
  for upper in 0..piano.size {
    for lower in 0..upper {
      pairs += Kind.all.filter_map(kind => pair_of(kind, piano, lower, upper))
    }
  }

  pairs.sorted_by(pair => (pair.note, Int(pair.kind)))
}

// How far from zero a pair may end up, if those intervals are to be cured.
pub fn Pair.allowed(self, cured: [(Kind, Int)]) -> Int {
  half = @kind.tolerance.units / 2
  if @is_rough and cured.has((@kind, @note)) { half } else { max(half, @error.abs()) }
}

// Returns each string's greatest move, or its least if `sign` is -1, with those strings held still.
// It's none if the goals can't be met. A string that nothing holds back gets a million cents or so.
fn furthest(
  sign: Int,
  size: Size,
  pairs: [Pair],
  cured: [(Kind, Int)],
  still: [Size],
) -> List<Int>? {
  var moves = List.filled_by(size, string => if still.has(string) { 0 } else { 100_000_000 })
  for _ in 0..=size {
    earlier = copy moves
    for pair in pairs {
      (allowed, error) = (pair.allowed(cured), sign * pair.error)
      moves[pair.upper] = min(moves[pair.upper], moves[pair.lower] - error + allowed)
      moves[pair.lower] = min(moves[pair.lower], moves[pair.upper] + error + allowed)
    }

    if still.any(string => moves[string] != 0) { return none }
    if moves == earlier { return moves.map(move => sign * move) }
  }

  none
}

pub fn answer(piano: [Track], slipping: [StringId]) -> Answer {
  pairs = pairs_of(piano)
  var cured = List<(Kind, Int)>(), stuck = List<(Kind, Int)>()
  for pair in pairs.filter(pair => pair.is_rough) {
    interval = (pair.kind, pair.note)
    if cured.has(interval) or stuck.has(interval) { continue }
    can_cure = furthest(1, piano.size, pairs, cured + [interval], []) is not none
    if can_cure { cured.push(interval) } else { stuck.push(interval) }
  }

  by_trust = List.filled_by(piano.size, index => Size(index)).sorted_by(index => {
    string = piano[index].string
    own = pairs.filter(pair => pair.lower == index or pair.upper == index)
    is_slipping = slipping.has(string)
    place = ((string.note - 64).abs(), string.note)
    (is_slipping, own.count(pair => pair.is_rough), place, own.sum(pair => pair.error.abs()), index)
  })

  var still = List<Size>()
  for string in by_trust {
    if furthest(1, piano.size, pairs, cured, still + [string]) is not none { still.push(string) }
  }

  least = furthest(-1, piano.size, pairs, cured, still) else panic("the goals can be met")
  greatest = furthest(1, piano.size, pairs, cured, still) else panic("the goals can be met")
  Answer { moves: List.filled_by(piano.size, i => (least[i] + greatest[i]).floor_div(2)), stuck }
}
