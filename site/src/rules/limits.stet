// Bends a move as little as possible, so that it keeps within some limits.
import math

// The move's effect on one measurement, which has this slope, has to be from `low` to `high`.
pub data Limit { slope: List<F64>, low: F64, high: F64 }

const max_rounds = 200

// This is Hildreth's method. Each limit in turn takes back its earlier push, and then pushes just
// hard enough to be met, until none has anything to change.
pub fn enforce(edit move: List<F64>, limits: [Limit]) {
  weights = limits.map(limit => max(math.dot(limit.slope, limit.slope), 1e-12))
  var pushes = List.filled(limits.size, 0.0)
  for _ in 0..max_rounds {
    var largest_change = 0.0
    for at, limit in limits {
      unpushed = math.dot(limit.slope, move) - pushes[at]
      change = max(limit.low, min(unpushed, limit.high)) - unpushed - pushes[at]
      for dial, slope in limit.slope { move[dial] += slope * change / weights[at] }
      pushes[at] += change
      largest_change = max(largest_change, change.abs())
    }

    if largest_change < 1e-5 { return }
  }
}

test "a move slides along the limit that stops it, and ignores one that it doesn't reach" {
  var move: List<F64> = [3.0, 1.0]
  enforce(edit move, [
    Limit { slope: [1.0, 0.0], low: -9.0, high: 2.5 },
    Limit { slope: [1.0, 1.0], low: 0.0, high: 2.0 },
  ])
  expect move[0].is_near(2.0, 1e-4) and move[1].is_near(0.0, 1e-4)
}
