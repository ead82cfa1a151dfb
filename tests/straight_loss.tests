// Fits under a loss that's made of straight lines, and is written as src/loss.stet says to.

import boost { Column, Example, Loss, Slopes, fit_rounds }

const one_column: List<Column> = [Column { name: "x" }]

// The model predicts the value that this part of the targets are under.
data Quantile { part: F64 }

fn Quantile.slope(self, error: F64) -> F64 {
  if error > 0.0 { 1.0 - @part } else { -@part }
}

Quantile is Loss {
  fn value(self, target: F64, prediction: F64) -> F64 {
    @slope(prediction - target) * (prediction - target)
  }

  fn slopes(self, target: F64, prediction: F64) -> Slopes {
    slope = @slope(prediction - target)
    Slopes { slope, curvature: slope / (prediction - target) }
  }
}

test "a prediction may be exactly on a target" {
  rows = List.filled_by(41, x => Example { cells: [:number(F64(x))], target: -F64(x) })
  model = fit_rounds(one_column, rows, Quantile { part: 0.5 }, 1)
  expect model.start == -20.0 and model.shares == [1.0]
}
