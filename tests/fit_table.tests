// How `fit_table` divides its rows, and numbers them in errors.

import boost { Example, Fitted, Loss, Options, Slopes, Squared, Stopping, fit, fit_table }
import random
import ./helpers { are_close, error_of, exact_text, one_round, stump }
import ./losses { BuiltIn, fit_if_it_can_start }
import ./tables {
  at, maybe_adjusted, one_category, one_column, predictions_at, random_examples,
  randomly_marked_columns, sale, sale_columns,
}

const four_rows: List<Example> = [at(1.0, 0.0), at(1.0, 2.0), at(2.0, 10.0), at(2.0, 8.0)]

const seven_rows: List<Example> = [
  at(1.0, 0.0),
  at(1.0, 0.0),
  at(1.0, 0.0),
  at(3.0, 12.0),
  at(2.5, 10.0),
  at(3.0, 12.0),
  at(3.0, 12.0),
]

fn fit_stump(rows: [Example], hold_out_every: boost.AtLeastTwo) -> Fitted {
  fit_table(one_column, rows, Squared {}, stump, one_round, hold_out_every)
}

test "every second row, or every fourth, can be held out" {
  (hold_out_every, start, losses, predicted) =
    each((2, 5.0, [4.5, 2.0], [0.0, 10.0]), (4, 4.0, [8.0, 2.0], [1.0, 10.0]))

  fitted = fit_stump(four_rows, hold_out_every)
  expect are_close([fitted.model.start], [start]) and fitted.model.trees.size == 1
  expect are_close(fitted.held_out_losses, losses)
  expect are_close(predictions_at(fitted.model, [1.0, 2.0]), predicted)
}

test "every fifth row is held out by default" {
  fitted = fit_table(one_column, seven_rows, Squared {}, stump, one_round)
  expect are_close([fitted.model.start], [6.0])
  expect fitted.model.trees[0] is :split(split)
    and split.test == :at_most(2.0)
    and [split.left, split.right].all(side => side is :leaf(leaf) and leaf.row_count == 3)
  expect are_close(fitted.held_out_losses, [8.0, 2.0])
  expect are_close(predictions_at(fitted.model, [2.0, 2.1]), [0.0, 12.0])
}

test "the held-out rows pick the best round, with their weights and offsets" {
  (weight, offset, losses, tree_count) =
    each((1.0, 0.0, [6.5, 9.0], 0), (3.0, 0.0, [9.5, 4.5], 1), (1.0, -6.0, [12.5, 0.0], 1))

  rows = [at(1.0, 0.0), at(1.0, 0.0, weight), at(2.0, 10.0), at(2.0, 4.0, offset: offset)]
  fitted = fit_stump(rows, 2)
  expect are_close(fitted.held_out_losses, losses) and fitted.model.trees.size == tree_count
}

test "a pattern that repeats at a multiple of N rows is never learned" {
  rows = List.filled_by(2000, n => Example {
    cells: [:category("product {n % 10}")],
    target: 100.0 * F64(n % 10 + 1),
  })

  by_fifths = fit_table(one_category, rows, Squared {}).model
  expect by_fifths.trees.is_empty()
  expect rows[..10].all(row => (by_fifths.predict(row.cells) - 500.0).abs() <= 0.001)

  by_thirds = fit_table(one_category, rows, Squared {}, hold_out_every: 3).model
  expect rows[..10].all(row => (by_thirds.predict(row.cells) - row.target).abs() <= 0.001)
}

test "a table can be too short for either set" {
  expect fit_table(one_column, four_rows, Squared {}, stump, one_round) fails :no_held_out_rows
  expect fit_table(one_column, [], Squared {}, stump, one_round) fails :no_held_out_rows

  three = Options { ..stump, min_leaf_rows: 3 }
  expect fit_table(one_column, four_rows, Squared {}, three, one_round, 2) fails :too_few_rows(3, 2)
}

// This is the squared loss, but for a curvature of -1 at a target of 99, once a prediction is over
// `sound_up_to`.
data Flawed { sound_up_to: F64 = -F64.infinity() }

Flawed is Loss {
  fn value(self, target: F64, prediction: F64) -> F64 { Squared {}.value(target, prediction) }

  fn slopes(self, target: F64, prediction: F64) -> Slopes {
    is_flawed = target == 99.0 and prediction > @sound_up_to
    Slopes { slope: prediction - target, curvature: if is_flawed { -1.0 } else { 1.0 } }
  }
}

fn fit_with(place: Size, row: Example, loss: any Loss) -> Fitted {
  var rows = copy seven_rows
  rows[place] = row
  fit_table(one_column, rows, loss, stump, one_round)
}

test "an error names a row's set, and gives its place in the table" {
  nan = F64.nan()
  expect fit_with(5, at(nan, 12.0), Squared {}) fails :bad_row(:training, 5, :not_finite("x"))
  expect fit_with(4, at(nan, 10.0), Squared {}) fails :bad_row(:held_out, 4, :not_finite("x"))
  expect fit_with(4, at(2.5, 1e200), Squared {}) fails :bad_loss_value(4, _)
  expect fit_with(6, at(3.0, 99.0), Flawed {}) fails :bad_slopes(6, _)
}

const two_rounds = Stopping { max_rounds: 2 }

test "each kind of bad row is found at every place" {
  (n, place) = (each(2, 3, 7), each(0..8))
  (row, reason) = each(
    (Example { cells: [], target: 0.0 }, "expected 1 cell, not 0"),
    (at(1.0, F64.nan()), "the loss can't take its target"),
    (at(1.0, F64.nan(), 0.0), "the loss can't take its target"),
    (at(1.0, 0.0, -1.0), "its weight is -1, but has to be finite, and 0 or more"),
    (at(1.0, 0.0, offset: F64.infinity()), "its offset is {F64.infinity()}, but has to be finite"),
  )

  var rows = copy seven_rows
  rows.insert(place, row)
  set = if (place + 1) % n == 0 { "held-out" } else { "training" }
  expect error_of(() => fit_table(one_column, rows, Squared {}, stump, two_rounds, n))
    == "{set} row {place}: {reason}"
}

test "rows of weight 0 have places too" {
  (absent, good) = (at(1.0, 0.0, 0.0), at(1.0, 0.0))
  (trained_on, held_out, expected) = each(
    (at(F64.nan(), 0.0), good, "training row 5: the column"),
    (good, at(F64.nan(), 0.0), "held-out row 6: the column"),
    (good, at(1.0, 1e200), "held-out row 6: the loss at"),
    (at(2.0, 99.0), good, "training row 5: the loss's slopes at 99 "),
  )

  // The start is 49.5, so the slopes only break in the second round.
  rows = [absent, good, absent, good, absent, trained_on, held_out]
  loss = Flawed { sound_up_to: 60.0 }
  expect error_of(() => fit_table(one_column, rows, loss, stump, two_rounds, 2))
    .starts_with(expected)
}

test "a row of weight 0 doesn't help to make a table long enough" {
  var rows = copy seven_rows
  rows[each(0..7)] = at(1.0, 0.0, 0.0)
  expect fit_stump(rows, 7) fails :no_held_out_rows

  // `fit` says so before it checks the training rows.
  rows[0] = at(1.0, F64.nan(), 0.0)
  expect fit_stump(rows, 7) fails :no_held_out_rows
}

test "as in `fit`, a bad held-out row is reported before a bad training row" {
  expect fit_stump(List.filled(2, at(F64.nan(), 0.0)), 2) fails :bad_row(:held_out, 1, _)
}

// Returns the training rows and the held-out rows of a table that has no rows of weight 0.
fn by_hand(rows: [Example], n: Int) -> (List<Example>, List<Example>) {
  var training = List<Example>(), held_out = List<Example>()
  for group in rows.chunks(n) {
    training.extend(group.first_items(n - 1))
    if group.size == n { held_out.push(group[n - 1]) }
  }

  (training, held_out)
}

test "the README's sales are fitted just as if they were divided by hand" {
  set_time_limit(120s)
  n = each(2, 5, 7)
  columns = sale_columns(:increasing)
  sales = List.filled_by(1000, sale)
  (training, held_out) = by_hand(sales, n)
  expect exact_text(fit_table(columns, sales, Squared {}, hold_out_every: n))
    == exact_text(fit(columns, training, held_out, Squared {}))
}

test "any table is fitted as if by hand, and rows of weight 0 change nothing" (seed: u32) {
  var rng = random.new(seed)
  (loss, plain) = (each(BuiltIn.all), random_examples(edit rng, 40 + rng.below(30)))
  rows = loss.suited(maybe_adjusted(edit rng, plain))
  columns = randomly_marked_columns(edit rng)
  options = Options { learning_rate: 0.5, max_depth: 3, min_leaf_rows: 1 + rng.below(3) }
  stopping = Stopping { max_rounds: rng.below(6), patience: 1 + rng.below(3) }
  n = 2 + rng.below(8)
  (training, held_out) = by_hand(rows, n)
  fitted = fit_if_it_can_start(training, loss, () => {
    fit_table(columns, rows, loss, options, stopping, n)
  }) else return

  expected = exact_text(fit(columns, training, held_out, loss, options, stopping))
  expect exact_text(fitted) == expected

  var padded = copy rows
  for row in rows.first_items(1 + rng.below(20)) {
    padded.insert(rng.below(padded.size + 1), Example { ..row, weight: 0.0 })
  }

  expect exact_text(fit_table(columns, padded, loss, options, stopping, n)) == expected
}
