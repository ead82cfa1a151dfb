// The settings' defaults, and the ends of their ranges.

import boost { AtLeastTwo, Options, Squared, Stopping, fit_rounds, fit_table }
import random
import ./helpers { exact }
import ./losses { BuiltIn, fit_if_it_can_start }
import ./tables { columns, one_column, random_examples, randomly_marked_columns, series }

test "the default settings are those in the README" {
  expect Options {} == Options {
    learning_rate: 0.1,
    max_depth: 6,
    min_leaf_rows: 20,
    l2: 1.0,
    max_bins: 255,
    min_leaf_weight: 0.0,
  }

  expect Stopping {} == Stopping { max_rounds: 1000, patience: 20 }
}

test "a column is only split between its `max_bins` even bins" {
  rows = series(List.filled_by(13, x => F64(x)))
  model = fit_rounds(one_column, rows, Squared {}, 1, Options { ..exact, max_bins: 4 })
  steps = rows.map(row => model.predict(row.cells)).chunks_by(prediction => prediction)
  expect steps.map(step => step.size).sorted() == [3, 3, 3, 4]
}

test "the largest l2 leaves the model at its start" {
  options = Options { l2: F64.max_value(), min_leaf_rows: 1 }
  model = fit_rounds(one_column, series([0.0, 16.0]), Squared {}, 2, options)
  expect model.predict([:number(1.0)]) == 8.0
}

test "ordinary rows are fitted under any settings that are allowed" (options: Options, seed: u32) {
  var rng = random.new(seed)
  (marked, rows) = (randomly_marked_columns(edit rng), random_examples(edit rng, 20))

  // Too few rows or too little weight for one leaf are errors of their own.
  settings = Options {
    ..options,
    min_leaf_rows: min(options.min_leaf_rows, rows.size),
    min_leaf_weight: min(options.min_leaf_weight, F64(rows.size)),
  }

  for loss in BuiltIn.all {
    suited = loss.suited(rows)
    expect fit_if_it_can_start(suited, loss, () => {
      fit_rounds(marked, suited, loss, 2, settings)
    }) succeeds
  }
}

test "any settings that are allowed give a model, or the error that they call for" (
  options: Options,
  stopping: Stopping,
  hold_out_every: AtLeastTwo,
) {
  var rng = random.new(1)
  rows = random_examples(edit rng, 20)
  training_count = rows.size - rows.size / hold_out_every
  has_too_few = training_count < options.min_leaf_rows
  has_too_little = F64(training_count) < options.min_leaf_weight

  // With a tiny learning rate, every round could be a little better than the last.
  soon = Stopping { ..stopping, max_rounds: min(stopping.max_rounds, 3) }
  _ = fit_table(columns, rows, Squared {}, options, soon, hold_out_every) catch error {
    expect match error {
      :no_held_out_rows => training_count == rows.size
      :too_few_rows(needed, found) =>
        has_too_few and needed == options.min_leaf_rows and found == training_count
      :too_little_weight(needed, _) => has_too_little and needed == options.min_leaf_weight
      else => false
    }

    return
  }

  expect training_count < rows.size and not has_too_few and not has_too_little
}
