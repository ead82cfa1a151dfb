const anywhere = Bounds { low: -F64.infinity(), high: F64.infinity() }
const whole_steps = Options { learning_rate: 1.0, l2: 0.0 }

// Three rows that are each predicted 4 too low, under the squared loss.
const too_low = Totals { slope: -12.0, curvature: 3.0, row_count: 3 }

test "a whole step removes the error" {
  expect too_low.best_step(anywhere, whole_steps) == 4.0
  expect too_low.saving(4.0, whole_steps) == 24.0
}

test "l2, the learning rate and the bounds each shorten a step" {
  expect too_low.best_step(anywhere, Options { ..whole_steps, l2: 1.0 }) == 3.0
  expect too_low.best_step(anywhere, Options { ..whole_steps, learning_rate: 0.25 }) == 1.0
  expect too_low.best_step(Bounds { low: -1.0, high: 2.0 }, whole_steps) == 2.0
}

test "with no curvature, a step needs a bound" {
  flat = Totals { slope: 1.0, curvature: 0.0, row_count: 1 }
  expect flat.best_step(anywhere, whole_steps) fails :overflow
  expect flat.best_step(Bounds { low: -3.0, high: 3.0 }, whole_steps) == -3.0
  expect Totals {}.best_step(anywhere, whole_steps) == 0.0
}

test "rounding can't leave the rest of a group with a negative curvature" {
  whole = Totals { slope: 1.0, curvature: 0.3, row_count: 3 }
  part = Totals { slope: 0.0, curvature: 0.1 + 0.2, row_count: 2 }
  expect whole.minus(part) == Totals { slope: 1.0, curvature: 0.0, row_count: 1 }
}
