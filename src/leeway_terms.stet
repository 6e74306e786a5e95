// The terms that the claims in leeway.stet use. Their amounts are in hundredths of a cent.
part of leeway

pub spec fn move_of(moves: Moves, string: StringId) -> Cents { moves.get(string) else 0 }

// How much further `to` is raised than `from`.
pub spec fn gap(moves: Moves, from: StringId, to: StringId) -> Int {
  move_of(moves, to).units - move_of(moves, from).units
}

pub spec fn Goal.is_met(self, moves: Moves) -> Bool {
  (@error.units + gap(moves, @lower, @upper)).abs() <= @allowed.units
}

// Those moves meet every goal that has been added.
pub spec fn Leeway.allows(self, moves: Moves) -> Bool {
  every a in 0..@strings.size {
    every b in 0..@strings.size {
      if limit_of(@limits, a, b) is some(limit) { gap(moves, @strings[a], @strings[b]) <= limit }
    }
  }
}

spec fn limit_of(limits: [List<Cents?>], a: Int, b: Int) -> Int? {
  (try (try limits.get(a)).get(b))?.units
}

spec fn is_square(limits: [List<Cents?>], size: Int) -> Bool {
  limits.size == size and every row in limits { row.size == size }
}

// No chain of limits is tighter than the limit between its ends, and none contradicts itself.
spec fn is_tight(limits: [List<Cents?>], size: Int) -> Bool {
  (every a in 0..size { limit_of(limits, a, a) == 0 }) and every a in 0..size {
    every b in 0..size {
      every c in 0..size {
        if limit_of(limits, a, b) is some(first) and limit_of(limits, b, c) is some(second) {
          limit_of(limits, a, c) is some(direct) and direct <= first + second
        }
      }
    }
  }
}

// The limit from a to b, once a chain can pass through a new limit from `from` to `to`.
spec fn tightened(limits: [List<Cents?>], from: Int, to: Int, most: Cents, a: Int, b: Int) -> Int? {
  direct = limit_of(limits, a, b)
  first = limit_of(limits, a, from) else return direct
  last = limit_of(limits, to, b) else return direct
  through = first + most.units + last
  min(direct else through, through)
}

spec fn is_tightened(
  after: [List<Cents?>],
  before: [List<Cents?>],
  size: Int,
  from: Int,
  to: Int,
  most: Cents,
) -> Bool {
  every a in 0..size {
    every b in 0..size {
      limit_of(after, a, b) == tightened(before, from, to, most, a, b)
    }
  }
}

spec fn is_halfway(limits: [List<Cents?>], anchor: Int, string: Int, move: Int) -> Bool {
  limit_of(limits, anchor, string) is some(up)
    and limit_of(limits, string, anchor) is some(down)
    and 2 * move <= up - down <= 2 * move + 1
}
