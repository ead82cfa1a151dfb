// Fits under a loss that's made of straight lines, and is written as src/loss.stet says to.

import boost { Example, Loss, Options, Slopes, fit_rounds }
import random
import ./tables { at, one_column }

// The model predicts the value that this part of the targets are under.
data Quantile { part: F64, width: F64 }

fn Quantile.slope(self, error: F64) -> F64 {
  if error > 0.0 { 1.0 - @part } else { -@part }
}

Quantile is Loss {
  fn value(self, target: F64, prediction: F64) -> F64 {
    @slope(prediction - target) * (prediction - target)
  }

  fn slopes(self, target: F64, prediction: F64) -> Slopes {
    slope = @slope(prediction - target)
    Slopes { slope, curvature: slope.abs() / max((prediction - target).abs(), @width) }
  }
}

test "a prediction may be exactly on a target" {
  rows = List.filled_by(41, x => at(F64(x), -F64(x)))
  model = fit_rounds(one_column, rows, Quantile { part: 0.5, width: 0.1 }, 1)
  expect model.start == -20.0 and model.shares == [1.0]
}

fn total_loss(loss: Quantile, targets: [F64], prediction: F64) -> F64 {
  var total = 0.0
  for target in targets { total += loss.value(target, prediction) }
  total
}

test "each group gets its own quantile, at any scale and with any ties" (seed: u32) {
  var rng = random.new(seed)
  (scale, has_ties) = (F64(10).powi(rng.between(-9, 9)), rng.chance(0.5))
  loss = Quantile { part: 0.1 + 0.8 * rng.float(), width: 0.01 * scale }
  groups = List.filled_by(2, _ => {
    level = F64(rng.below(30))
    List.filled_by(30, _ => {
      target = level + 10.0 * rng.float()
      scale * if has_ties { target.floor() } else { target }
    })
  })

  var rows = List<Example>()
  for x, targets in groups {
    for target in targets { rows.push(at(F64(x), target)) }
  }

  model = fit_rounds(one_column, rows, loss, 150, Options { learning_rate: 1.0, l2: 0.0 })

  // The best constant for a group is one of its targets.
  for x, targets in groups {
    found = total_loss(loss, targets, model.predict([:number(F64(x))]))
    expect targets.all(rival => found <= 1.02 * total_loss(loss, targets, rival))
  }
}
