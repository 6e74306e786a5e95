// How far strings can still be moved against each other, given the goals that have been set so far.
//
// A goal limits the difference of two strings' moves, and limits add up along a chain of strings.
// Keeping the tightest limit between every two strings shows at once whether a new goal can be met.
import ./keyboard { StringId }
import ./overtones { Cents }

// How far to raise each string. One that's left out stays put.
pub type Moves = Map<StringId, Cents>

// The error has to end up within `allowed` of zero. Raising the upper string adds to it, and
// raising the lower one takes away.
pub data Goal { lower: StringId, upper: StringId, error: Cents, allowed: Cents } where allowed >= 0

// `limits[a][b]` is the most by which string b's move may exceed string a's, or none if no chain of
// goals joins them.
pub type Leeway { strings: List<StringId>, limits: List<List<Cents?>> }

pub fn Leeway.new(strings: List<StringId>) -> Leeway {
  size = strings.size
  limits = List.filled_by(size, a => List.filled_by(size, b => first_limit(a, b)))
  Leeway { strings, limits }
}

fn first_limit(a: Int, b: Int) -> Cents? {
  if a == b { 0 } else { none }
}

// Returns false, and changes nothing, if no moves could meet the goal along with the earlier ones.
pub fn Leeway.add(edit self, goal: Goal) -> Bool {
  (lower, upper) = (@index_of(goal.lower), @index_of(goal.upper))
  (widening, narrowing) = (goal.allowed - goal.error, goal.allowed + goal.error)
  if @limits[upper][lower] is some(limit) and limit + widening < 0 { return false }
  if @limits[lower][upper] is some(limit) and limit + narrowing < 0 { return false }

  @tighten(lower, upper, widening)
  @tighten(upper, lower, narrowing)
  true
}

// Adds all of the goals, or returns false and adds none.
pub fn Leeway.add_all(edit self, goals: [Goal]) -> Bool {
  var trial = copy self
  for goal in goals {
    if not trial.add(goal) { return false }
  }

  self = trial
  true
}

// With `anchor` held still, moves each string halfway between its least and its greatest move,
// rounded down. Goals have to join every string to the anchor.
pub fn Leeway.middle(self, anchor: StringId) -> Moves {
  still = @index_of(anchor)
  var moves = Moves()
  for index, string in @strings {
    greatest = @limits[still][index] else panic("goals join every string to the anchor")
    least = -(@limits[index][still] else panic("goals join every string to the anchor"))
    cents = (least + greatest).div(2, :floor)
    if cents != 0 { moves[string] = cents }
  }

  moves
}

fn Leeway.index_of(self, string: StringId) -> Size {
  @strings.find(string) else panic("a goal's strings are on the piano's list")
}

// Lets `to`'s move exceed `from`'s by at most that much, and passes that on along every chain.
fn Leeway.tighten(edit self, from: Size, to: Size, most: Cents) {
  onward = copy @limits[to]
  for edit row in @limits {
    reach = (row[from] else continue) + most

    // If this is no shortcut to `to`, it's none to any string beyond. That skips most of the work.
    if row[to] is some(limit) and limit <= reach { continue }
    for index, rest in onward {
      through = reach + (rest else continue)
      row[index] = min(row[index] else through, through)
    }
  }
}
