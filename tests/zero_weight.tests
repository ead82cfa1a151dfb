// Rows of weight 0, which are checked and are otherwise as if they weren't there.

import boost { Example, Loss, Options, Poisson, Slopes, Squared, Stopping, fit, fit_rounds }
import random
import ./helpers { exact_text, is_close, stump }
import ./losses { BuiltIn, fit_if_it_can_start }
import ./tables { at, maybe_adjusted, one_column, random_examples, randomly_marked_columns }

test "rows of weight 0 don't move a threshold, or count toward a leaf's rows" {
  rows = [at(1.0, 0.0, 3.0), at(1.0, 4.0), at(2.0, 10.0, 5.0)]
  padded = [at(1.2, 1000.0, 0.0), rows[0], rows[1], rows[2], at(2.0, 10.0, 0.0)]
  expect fit_rounds(one_column, padded, Squared {}, 1, stump)
    == fit_rounds(one_column, rows, Squared {}, 1, stump)

  model = fit_rounds(one_column, padded, Squared {}, 1, Options { ..stump, min_leaf_rows: 2 })
  expect model.trees[0] is :leaf(_) and is_close(model.predict([:number(1.0)]), 6.0)

  four = Options { ..stump, min_leaf_rows: 4 }
  expect fit_rounds(one_column, padded, Squared {}, 1, four) fails :too_few_rows(4, 3)
}

test "rows that all weigh 0 are the same as none" {
  (rows, weightless) = ([at(1.0, 0.0), at(2.0, 10.0)], [at(1.0, 0.0, 0.0), at(2.0, 4.0, -0.0)])
  expect fit(one_column, rows, weightless, Squared {}, stump) fails :no_held_out_rows
  expect fit(one_column, weightless, rows, Squared {}, stump) fails :too_few_rows(1, 0)
}

test "a row of weight 0 is checked like any other, even if it's alone" {
  good = [at(1.0, 0.0)]
  bad_cell = [at(F64.nan(), 0.0, 0.0)]
  expect fit(one_column, bad_cell, good, Poisson {}, stump) fails :bad_row(:training, 0, _)
  expect fit(one_column, good, bad_cell, Poisson {}, stump) fails :bad_row(:held_out, 0, _)

  bad_target = [at(1.0, -1.0, 0.0)]
  expect fit(one_column, bad_target, good, Poisson {}, stump) fails :bad_target(:training, 0)
  expect fit(one_column, good, bad_target, Poisson {}, stump) fails :bad_target(:held_out, 0)

  bad_offset = [at(1.0, 0.0, 0.0, F64.infinity())]
  expect fit(one_column, bad_offset, good, Poisson {}, stump) fails :bad_offset(:training, 0, _)
  expect fit(one_column, good, bad_offset, Poisson {}, stump) fails :bad_offset(:held_out, 0, _)
}

// This is the squared loss, but it breaks at predictions over 100, and panics at a target of 13.
data Fragile {}

Fragile is Loss {
  fn value(self, target: F64, prediction: F64) -> F64 {
    @slopes(target, prediction).slope.powi(2) / 2.0
  }

  fn slopes(self, target: F64, prediction: F64) -> Slopes {
    if target == 13.0 { panic("the loss was given a row of weight 0") }
    Slopes { slope: prediction - target, curvature: if prediction > 100.0 { -1.0 } else { 1.0 } }
  }
}

test "the loss never sees a row of weight 0, but errors number the rows as they were given" {
  (absent, good) = (at(0.0, 13.0, 0.0), at(0.0, 0.0))
  breaks_at_start = [absent, good, absent, at(1.0, 200.0, offset: 200.0), absent]
  expect fit_rounds(one_column, breaks_at_start, Fragile {}, 0, stump) fails :bad_slopes(3, _)

  breaks_later = [absent, at(0.0, -200.0), absent, at(1.0, 200.0), absent]
  expect fit_rounds(one_column, breaks_later, Fragile {}, 1, stump) succeeds
  expect fit_rounds(one_column, breaks_later, Fragile {}, 2, stump) fails :bad_slopes(3, _)
  expect fit(one_column, breaks_later, [good], Fragile {}, stump) fails :bad_slopes(3, _)

  too_far = [absent, good, absent, at(0.0, 1e200)]
  expect fit(one_column, [good], too_far, Fragile {}, stump) fails :bad_loss_value(3, _)
}

// The new rows have values and categories of their own, and offsets at which most losses overflow.
fn padded(edit rng: random.Rng, examples: [Example]) -> List<Example> {
  var rows = copy examples
  for extra in random_examples(edit rng, 1 + rng.below(min(examples.size, 200))) {
    var row = Example { ..extra, target: 1.0, weight: 0.0, offset: [0.0, 1e308][rng.below(2)] }
    if rng.chance(0.5) { row.cells[3] = :category("absent") }
    rows.insert(rng.below(rows.size + 1), row)
  }

  rows
}

fn expect_no_change(edit rng: random.Rng, examples: [Example], loss: any Loss) {
  (columns, stopping) = (randomly_marked_columns(edit rng), Stopping { max_rounds: 3 })
  options = Options {
    min_leaf_rows: 1 + rng.below(4),
    max_bins: [3, 255][rng.below(2)],
    min_leaf_weight: 0.3 * F64(rng.below(2)),
  }

  (training, held_out) = (examples[10..], examples[..10])
  (more_training, more_held_out) = (padded(edit rng, training), padded(edit rng, held_out))
  plain = fit_if_it_can_start(training, loss, () => {
    fit(columns, training, held_out, loss, options, stopping)
  })

  other = fit_if_it_can_start(training, loss, () => {
    fit(columns, more_training, more_held_out, loss, options, stopping)
  })

  expect other.map(exact_text) == plain.map(exact_text)
}

test "rows of weight 0 change nothing, to the last bit" (seed: u32) {
  var rng = random.new(seed)
  plain = random_examples(edit rng, 14 + rng.below(40))
  examples = maybe_adjusted(edit rng, plain)
  loss = BuiltIn.all[rng.below(4)]
  expect_no_change(edit rng, loss.suited(examples), loss)
}

test "the same holds of rows that are counted in several parts" {
  var rng = random.new(1)
  examples = random_examples(edit rng, 9000)
  expect_no_change(edit rng, examples, Squared {})
}
