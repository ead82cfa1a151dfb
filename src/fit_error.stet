// The reasons that a model can't be fitted.

import ./rows { RowError }

pub type Source = training | held_out

// Rows are numbered from 0, like the lists that they're in. That includes the rows of weight 0.
pub type FitError =
  | bad_row(source: Source, row: Size, reason: RowError)
  | bad_target(source: Source, row: Size)
  | bad_weight(source: Source, row: Size, weight: F64)
  | bad_offset(source: Source, row: Size, offset: F64)
  | too_few_rows(needed: Int, found: Size)
  | too_little_weight(needed: F64, found: F64)
  | no_held_out_rows
  | bad_slopes(row: Size, prediction: F64)
  | bad_loss_value(row: Size, prediction: F64)
  | no_curvature
  | no_minimum
  | overflow

Source is Shown {
  fn text(self) -> Text {
    match self {
      :training => "training"
      :held_out => "held-out"
    }
  }
}

FitError is Shown {
  fn text(self) -> Text {
    match self {
      :bad_row(source, row, reason) => "{source} row {row}: {reason}"
      :bad_target(source, row) => "{source} row {row}: the loss can't take its target"
      :bad_weight(source, row, weight) =>
        "{source} row {row}: its weight is {weight}, but has to be finite, and 0 or more"
      :bad_offset(source, row, offset) =>
        "{source} row {row}: its offset is {offset}, but has to be finite"
      :too_few_rows(needed, found) => "min_leaf_rows is {needed}, but training has only {found}"
      :too_little_weight(needed, found) =>
        "min_leaf_weight is {needed}, but the training rows weigh only {found}"
      :no_held_out_rows => "there are no held-out rows to pick the best round by"
      :bad_slopes(row, prediction) => "training row {row}: the loss's slopes at {prediction} "
        + "aren't finite, or its curvature is negative"
      :bad_loss_value(row, prediction) =>
        "held-out row {row}: the loss at {prediction} isn't finite"
      :no_curvature => "the loss has no curvature at any row, so nothing says how far to step"
      :no_minimum => "no start is best, since the loss keeps falling however far the prediction "
        + "moves, as it can when the training targets are all 0, or all 1"
      :overflow =>
        "a sum or a step is too large for a float, so scale the targets or the weights, or raise l2"
    }
  }
}
