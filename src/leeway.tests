import random
import ./workshop

const unison = workshop.strings("A4:4")

// A goal between two of those strings, by their numbers, in hundredths of a cent.
fn goal(lower: Int, upper: Int, error: Int, allowed: Size) -> Goal {
  Goal {
    lower: unison[lower - 1],
    upper: unison[upper - 1],
    error: Cents.units(error),
    allowed: Cents.units(allowed),
  }
}

fn hundredths(moves: Moves) -> List<Int> { unison.map(string => (moves.get(string) else 0).units) }

test "limits add up along a chain, and a goal beyond them is refused" {
  var leeway = Leeway(unison)
  expect leeway.add_all([goal(1, 2, 0, 100), goal(3, 4, 0, 100), goal(2, 3, 0, 100)])
  sign = each(-1, 1)
  expect not leeway.add(goal(1, 4, 301 * sign, 0))
  expect leeway.add(goal(1, 4, 300 * sign, 0))
  expect hundredths(leeway.middle(unison[0])) == [0, -100 * sign, -200 * sign, -300 * sign]
}

test "goals that can't all be met are all left out" {
  var leeway = Leeway(unison)
  expect not leeway.add_all([goal(1, 2, 500, 100), goal(1, 2, 0, 100)])
  expect leeway == Leeway(unison)
}

test "a move that's between two hundredths is rounded down, and one of zero is left out" {
  var leeway = Leeway(unison)
  expect leeway.add_all([goal(1, 2, 100, 1), goal(1, 2, 101, 1), goal(1, 4, 0, 50)])
  expect leeway.add_all([goal(1, 3, -100, 1), goal(1, 3, -101, 1)])
  expect leeway.middle(unison[0]).map((string, cents) => "{string} {cents}")
    == ["A4.2 -1.01", "A4.3 1.00"]
}

fn is_met_by(tried: Goal, moves: [Int]) -> Bool {
  after = tried.error.units + moves[tried.upper.position - 1] - moves[tried.lower.position - 1]
  after.abs() <= tried.allowed.units
}

test "goals are refused, and moves are chosen, as by trying every move" (seed: u64) {
  var rng = random.new(seed), leeway = Leeway(unison), left = List<List<Int>>()
  for code in 0..13 * 13 * 13 {
    left.push([0, code % 13 - 6, code / 13 % 13 - 6, code / 169 - 6])
  }

  // The first three goals keep every move within those that are tried.
  var goals: List<Goal> = [goal(1, 2, 0, 6), goal(1, 3, 0, 6), goal(1, 4, 0, 6)]
  for _ in 0..8 {
    goals.push(goal(1 + rng.below(4), 1 + rng.below(4), rng.below(17) - 8, rng.below(5)))
  }

  for next in goals {
    meeting = left.filter(moves => is_met_by(next, moves))
    expect leeway.add(next) == not meeting.is_empty()
    if not meeting.is_empty() { left = meeting }
  }

  middle = hundredths(leeway.middle(unison[0]))
  expect left.has(middle)
  for index, move in middle {
    possible = left.map(moves => moves[index]).sorted()
    expect move == (possible[0] + possible[possible.size - 1]).floor_div(2)
  }
}
