// What the training rows ask of the model, which is all of each counted Example but its cells.

import math
import parallel
import ./bad_row { BadRow }
import ./fit_error { FitError }
import ./loss { Loss, Slopes }
import ./rows { Example, is_counted, map_counted }

pub data Goals { targets: List<F64>, weights: PerRow, offsets: PerRow }

// A number for each row. Most tables have no weights or offsets, and mustn't be slowed by them.
pub type PerRow = same(F64) | varied(List<F64>)

pub fn Goals.new(training: [Example]) -> Goals {
  Goals {
    targets: map_counted(training, example => example.target),
    weights: per_row(training, 1.0, example => example.weight),
    offsets: per_row(training, 0.0, example => example.offset),
  }
}

inline fn per_row(examples: [Example], usual: F64, number_of: pure fn(Example) -> F64) -> PerRow {
  unusual =
    parallel.find_where(examples, example => is_counted(example) and number_of(example) != usual)
  if unusual is not none { :varied(map_counted(examples, number_of)) } else { :same(usual) }
}

pub inline fn PerRow.at(self, row: Size) -> F64 {
  match self {
    :same(number) => number
    :varied(numbers) => numbers[row]
  }
}

// This is the exact sum, rounded once.
pub fn Goals.total_weight(self) -> F64 {
  match @weights {
    :same(weight) => F64(@targets.size) * weight
    :varied(weights) => math.exact_sum(weights)
  }
}

// Returns the loss's slopes at the row, times its weight.
pub fn Goals.checked_slopes(self, loss: any Loss, row: Size, before_offset: F64) -> Slopes
    fails FitError | BadRow {
  prediction = before_offset + @offsets.at(row)
  slopes = loss.slopes(@targets[row], prediction)
  if not (slopes.slope.is_finite() and slopes.curvature.is_finite() and slopes.curvature >= 0.0) {
    fail BadRow {
      source: :training,
      number: :among_counted_training(row),
      flaw: :slopes(prediction),
    }
  }

  weight = @weights.at(row)
  (slope, curvature) = (weight * slopes.slope, weight * slopes.curvature)
  if not (slope.is_finite() and curvature.is_finite()) { fail :overflow }
  Slopes { slope, curvature }
}
