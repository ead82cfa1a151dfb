import math
import random

test "each side weighs the exact sum of its rows, rounded once" (seed: u32) {
  var rng = random.new(seed)
  order = [3, 0, 4, 1]
  rows = List.filled_by(rng.below(60), _ => {
    ([3, 0, 4, 1, missing_bin][rng.below(5)], rng.float() * F64(10).powi(rng.between(-3, 3)))
  })

  var weights = [Weight {}; 256]
  for (bin, weight) in rows { weights[bin].add(weight) }

  (at, missing_goes_left) = (rng.below(4), rng.chance(0.5))
  var left = List<F64>(), right = List<F64>()
  for (bin, weight) in rows {
    is_left = if bin == missing_bin { missing_goes_left } else { order[..at + 1].has(bin) }
    if is_left { left.push(weight) } else { right.push(weight) }
  }

  expect Balance.new(weights, order).sides(at, missing_goes_left)
    == (math.exact_sum(left), math.exact_sum(right))
}

test "a weight that overflows is infinite, and not a NaN" {
  var weight = Weight {}
  for _ in 0..3 { weight.add(1e308) }
  expect weight.value() == F64.infinity()
}
