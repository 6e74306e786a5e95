// How far strings can still be moved against each other, given the goals that have been set so far.
//
// A goal limits the difference of two strings' moves, and limits add up along a chain of strings.
// Keeping the tightest limit between every two strings shows at once whether a new goal can be met.
part leeway_terms, proofs/leeway

import ./keyboard { StringId }
import ./overtones { Cents }

// How far to raise each string. One that's left out stays put.
pub type Moves = Map<StringId, Cents>

// The error has to end up within `allowed` of zero. Raising the upper string adds to it, and
// raising the lower one takes away.
pub data Goal { lower: StringId, upper: StringId, error: Cents, allowed: Cents } where allowed >= 0

// `limits[a][b]` is the most by which string b's move may exceed string a's, or none if no chain of
// goals joins them.
pub type Leeway { pub readonly strings: List<StringId>, limits: List<List<Cents?>> }
  claim @strings.all_distinct(string => string)
  claim is_square(@limits, @strings.size) and is_tight(@limits, @strings.size)

pub fn Leeway.new(strings: List<StringId>) -> Leeway {
  require every j in 0..strings.size {
    every i in 0..j { strings[i] != strings[j] }
  }

  claim result.strings == strings
  claim every moves: Moves { result.allows(moves) }

  size = strings.size
  limits = List.filled_by(size, a => List.filled_by(size, b => first_limit(a, b)))
  Leeway { strings, limits }
}

fn first_limit(a: Int, b: Int) -> Cents? {
  if a == b { 0 } else { none }
}

// Returns false, and changes nothing, if no moves could meet the goal along with the earlier ones.
pub fn Leeway.add(edit self, goal: Goal) -> Bool {
  claim @strings == old @strings
  claim every moves: Moves {
    meets_all = (old self).allows(moves) and goal.is_met(moves)
    if result { @allows(moves) == meets_all } else { not meets_all }
  }

  claim result or identical(self, old self)

  (lower, upper) = (@index_of(goal.lower), @index_of(goal.upper))
  (widening, narrowing) = (goal.allowed - goal.error, goal.allowed + goal.error)
  if @limits[upper][lower] is some(limit) and limit + widening < 0 { return false }
  if @limits[lower][upper] is some(limit) and limit + narrowing < 0 { return false }

  @tighten(lower, upper, widening)
  @tighten(upper, lower, narrowing)
  true
}

// Adds all of the goals, or returns false and adds none.
pub fn Leeway.add_all(edit self, goals: [Goal]) -> Bool {
  claim @strings == old @strings
  claim every moves: Moves {
    meets_all = (old self).allows(moves) and every goal in goals { goal.is_met(moves) }
    if result { @allows(moves) == meets_all } else { not meets_all }
  }

  claim result or identical(self, old self)

  var trial = copy self
  for done, goal in goals {
    invariant every moves: Moves {
      trial.allows(moves)
        == (@allows(moves) and every earlier in goals[..done] { earlier.is_met(moves) })
    }

    if not trial.add(goal) { return false }
  }

  self = trial
  true
}

// With `anchor` held still, moves each string halfway between its least and its greatest move,
// rounded down. Goals have to join every string to the anchor.
pub fn Leeway.middle(self, anchor: StringId) -> Moves {
  claim @allows(result) and not result.has(anchor)
  claim every string, cents in result { @strings.has(string) and cents != 0 }

  still = @index_of(anchor)
  var moves = Moves()
  for index, string in @strings {
    invariant every moved, cents in moves { @strings[..index].has(moved) and cents != 0 }
    invariant every i in 0..index {
      is_halfway(@limits, still, i, move_of(moves, @strings[i]).units)
    }

    greatest = @limits[still][index] else panic("goals join every string to the anchor")
    least = -(@limits[index][still] else panic("goals join every string to the anchor"))
    cents = (least + greatest).div(2, :floor)
    if cents != 0 { moves[string] = cents }
  }

  moves
}

fn Leeway.index_of(self, string: StringId) -> Size {
  @strings.find(string) else panic("a goal's strings are on the piano's list")
}

// Lets `to`'s move exceed `from`'s by at most that much, and passes that on along every chain.
fn Leeway.tighten(edit self, from: Size, to: Size, most: Cents) {
  proved require from < @strings.size and to < @strings.size
  proved require if limit_of(@limits, to, from) is some(back) { back + most.units >= 0 }
  claim @strings == old @strings
  claim is_tightened(@limits, old @limits, @strings.size, from, to, most)
  claim every moves: Moves {
    @allows(moves)
      == ((old self).allows(moves) and gap(moves, @strings[from], @strings[to]) <= most.units)
  }

  spec before = @limits
  spec size = @strings.size
  onward = copy @limits[to]
  for done, edit row in @limits {
    invariant is_square(@limits, size)
    invariant every a in done..size { @limits[a] == before[a] }
    invariant every a in 0..done {
      every b in 0..size {
        limit_of(@limits, a, b) == tightened(before, from, to, most, a, b)
      }
    }

    reach = (row[from] else continue) + most

    // If this is no shortcut to `to`, it's none to any string beyond. That skips most of the work.
    if row[to] is some(limit) and limit <= reach { continue }
    for index, rest in onward {
      invariant every b in index..size { row[b] == before[done][b] }
      invariant every b in 0..index { row[b]?.units == tightened(before, from, to, most, done, b) }

      through = reach + (rest else continue)
      row[index] = min(row[index] else through, through)
    }
  }

  proof stays_tight(@limits, before, size, from, to, most)
}
