// Fits under losses that a caller writes. start.tests has those whose start is hard to find.

import boost { Example, Loss, Options, Positive, Slopes, Squared, fit_rounds, fit_table }
import random
import ./helpers { exact }
import ./tables { at, one_column, predictions_at, series }

// The model predicts the value that this part of the targets are under. It's made of straight
// lines, and is written as src/loss.stet says to.
data Quantile { part: F64, width: F64 }

fn Quantile.slope(self, error: F64) -> F64 {
  if error > 0.0 { 1.0 - @part } else { -@part }
}

Quantile is Loss {
  fn value(self, target: F64, prediction: F64) -> F64 {
    @slope(prediction - target) * (prediction - target)
  }

  fn slopes(self, target: F64, prediction: F64) -> Slopes {
    slope = @slope(prediction - target)
    Slopes { slope, curvature: slope.abs() / max((prediction - target).abs(), @width) }
  }
}

test "a prediction may be exactly on a target" {
  rows = List.filled_by(41, x => at(F64(x), -F64(x)))
  model = fit_rounds(one_column, rows, Quantile { part: 0.5, width: 0.1 }, 1)
  expect model.start == -20.0 and model.shares == [1.0]
}

fn total_loss(loss: Quantile, targets: [F64], prediction: F64) -> F64 {
  var total = 0.0
  for target in targets { total += loss.value(target, prediction) }
  total
}

test "each group gets its own quantile, at any scale and with any ties" (seed: u32) {
  var rng = random.new(seed)
  (scale, has_ties) = (F64(10).powi(rng.between(-9, 9)), rng.chance(0.5))
  loss = Quantile { part: 0.1 + 0.8 * rng.float(), width: 0.01 * scale }
  groups = List.filled_by(2, _ => {
    level = F64(rng.below(30))
    List.filled_by(30, _ => {
      target = level + 10.0 * rng.float()
      scale * if has_ties { target.floor() } else { target }
    })
  })

  var rows = List<Example>()
  for x, targets in groups {
    for target in targets { rows.push(at(F64(x), target)) }
  }

  model = fit_rounds(one_column, rows, loss, 150, Options { learning_rate: 1.0, l2: 0.0 })

  // The best constant for a group is one of its targets.
  for x, targets in groups {
    found = total_loss(loss, targets, model.predict([:number(F64(x))]))
    expect targets.all(rival => found <= 1.02 * total_loss(loss, targets, rival))
  }
}

data Absolute { furthest: Positive = F64.infinity() }

Absolute is Loss {
  fn value(self, target: F64, prediction: F64) -> F64 { (prediction - target).abs() }

  fn slopes(self, target: F64, prediction: F64) -> Slopes {
    Slopes { slope: (prediction - target).sign(), curvature: 0.0 }
  }

  fn max_step(self) -> Positive { @furthest }
}

test "a loss with no curvature at all is refused" {
  expect fit_rounds(one_column, series([1.0, 2.0, 9.0]), Absolute {}, 1, exact) fails :no_curvature
}

test "a loss with no curvature is accepted if it limits its steps, or has nothing to correct" {
  model = fit_rounds(one_column, series([1.0, 2.0, 9.0]), Absolute { furthest: 0.5 }, 1, exact)
  expect model.predict([:number(0.0)]) == 1.5 and model.predict([:number(2.0)]) == 2.5
  expect fit_rounds(one_column, series([2.0, 2.0]), Absolute {}, 1, exact).start == 2.0
}

// This is the squared loss, except for predictions over 100, which have `slopes`.
data Patched { slopes: Slopes }

Patched is Loss {
  fn value(self, target: F64, prediction: F64) -> F64 { Squared {}.value(target, prediction) }

  fn slopes(self, target: F64, prediction: F64) -> Slopes {
    if prediction > 100.0 { @slopes } else { Squared {}.slopes(target, prediction) }
  }
}

test "a loss that only breaks in a later round is an error too" {
  slopes = each(
    Slopes { slope: F64.nan(), curvature: 1.0 },
    Slopes { slope: 1.0, curvature: F64.infinity() },
    Slopes { slope: 1.0, curvature: -1.0 },
  )

  rows = series([-200.0, 200.0])
  expect fit_rounds(one_column, rows, Patched { slopes }, 1, exact) succeeds
  expect fit_rounds(one_column, rows, Patched { slopes }, 2, exact) fails :bad_slopes(1, _)
}

test "a loss may be a straight line at some of the rows" {
  loss = Patched { slopes: Slopes { slope: 1.0, curvature: 0.0 } }
  model = fit_rounds(one_column, series([-400.0, 400.0]), loss, 2, Options { ..exact, l2: 1.0 })

  // The first tree predicts -200 and 200. The second is one leaf, of -(200 + 1) / (1 + 0 + l2).
  expect model.predict([:number(1.0)]) == 200.0 - 100.5
}

// The linear-exponential loss, under which too high a prediction costs far more than too low a one.
data Linex {}

Linex is Loss {
  fn value(self, target: F64, prediction: F64) -> F64 {
    (prediction - target).exp() - (prediction - target) - 1.0
  }

  fn slopes(self, target: F64, prediction: F64) -> Slopes {
    growth = (prediction - target).exp()
    Slopes { slope: growth - 1.0, curvature: growth }
  }
}

test "a loss that only overflows far from the targets is fitted" {
  level = each(1000.0, 1100.0, -800.0)
  model = fit_rounds(one_column, series([level, level + 1.0]), Linex {}, 10, exact)
  expect (model.predict([:number(1.0)]) - (level + 1.0)).abs() < 1e-9
}

// Its curvature fades as a prediction rises past its target.
data Gamma { furthest: Positive = F64.infinity() }

Gamma is Loss {
  fn value(self, target: F64, prediction: F64) -> F64 { prediction + target * (-prediction).exp() }

  fn slopes(self, target: F64, prediction: F64) -> Slopes {
    curvature = target * (-prediction).exp()
    Slopes { slope: 1.0 - curvature, curvature }
  }

  fn max_step(self) -> Positive { @furthest }
}

test "a loss whose curvature fades keeps no trees unless it limits its steps" {
  rows = List.filled_by(1000, n => if n % 2 == 0 { at(0.0, 1.0) } else { at(1.0, 1000.0) })
  unlimited = fit_table(one_column, rows, Gamma {}).model
  expect unlimited.trees.is_empty()
  expect predictions_at(unlimited, [0.0, 1.0]).all(log => (log.exp() - 500.5).abs() <= 0.001)

  limited = fit_table(one_column, rows, Gamma { furthest: 3.0 }).model
  expect rows[..2].all(row => (limited.predict(row.cells).exp() - row.target).abs() <= 0.001)
}
