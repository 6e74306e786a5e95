// Two ways to fit a straight line. Both need at least two points, with no two at the same x.

pub data Point { x: F64, y: F64 }
pub data Line { slope: F64, intercept: F64 }

// The more precise, but one bad point can drag it anywhere.
pub fn least_squares(points: [Point]) -> Line {
  require points.size >= 2

  mean_x = points.sum(point => point.x) / F64(points.size)
  mean_y = points.sum(point => point.y) / F64(points.size)
  slope = points.sum(point => (point.x - mean_x) * (point.y - mean_y))
    / points.sum(point => (point.x - mean_x).powi(2))
  Line { slope, intercept: mean_y - slope * mean_x }
}

// Siegel's estimator, which ignores a minority of bad points.
pub fn repeated_median(points: [Point]) -> Line {
  require points.size >= 2

  slope = median(points.map(from => {
    others = points.filter(to => to.x != from.x)
    median(others.map(to => (to.y - from.y) / (to.x - from.x)))
  }))

  Line { slope, intercept: median(points.map(point => point.y - slope * point.x)) }
}

fn median(values: [F64]) -> F64 {
  ascending = values.sorted_by(value => value)
  (ascending[(values.size - 1) / 2] + ascending[values.size / 2]) / 2.0
}

test "both find an exact line, and the repeated median keeps it beside a bad point" {
  var points = [1.0, 4.0, 9.0].map(x => Point { x, y: 2.0 * x + 5.0 })
  expect least_squares(points[..2]) == Line { slope: 2.0, intercept: 5.0 }
  points.push(Point { x: 400.0, y: 0.0 })
  expect repeated_median(points) == Line { slope: 2.0, intercept: 5.0 }
}
