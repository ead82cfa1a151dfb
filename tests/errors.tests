// What a fit refuses, and what it then says. The errors that only come from held-out rows, weights,
// offsets, one table or a caller's loss are tested with those.

import boost { Example, FitError, Logistic, Options, Squared, fit, fit_rounds, fit_table }
import ./helpers { error_of, exact }
import ./tables { at, one_column, sale, sale_columns, series }

test "an error says where the trouble is" {
  (error, message) = each(
    (FitError.bad_row(:held_out, 3, :wrong_size(1, 2)), "held-out row 3: expected 1 cell, not 2"),
    (
      FitError.bad_row(:training, 0, :not_finite("x")),
      `training row 0: the column "x" has a NaN or an infinity`,
    ),
    (FitError.bad_target(:training, 7), "training row 7: the loss can't take its target"),
    (
      FitError.bad_weight(:training, 1, -1.0),
      "training row 1: its weight is -1, but has to be finite, and 0 or more",
    ),
    (
      FitError.bad_offset(:held_out, 0, F64.infinity()),
      "held-out row 0: its offset is Infinity, but has to be finite",
    ),
    (
      FitError.no_minimum,
      "no start is best, since the loss keeps falling however far the prediction moves, as it can "
        + "when the training targets are all 0, or all 1",
    ),
    (FitError.too_few_rows(20, 4), "min_leaf_rows is 20, but training has only 4"),
    (
      FitError.too_little_weight(5.0, 4.0),
      "min_leaf_weight is 5, but the training rows weigh only 4",
    ),
  )

  expect "{error}" == message
}

test "there have to be enough rows for one leaf" {
  expect fit_rounds(one_column, [], Squared {}, 1, exact) fails :too_few_rows(1, 0)
  expect fit_rounds(one_column, series([0.0; 19]), Squared {}, 1) fails :too_few_rows(20, 19)
  expect fit_rounds(one_column, series([0.0; 20]), Squared {}, 1) succeeds
}

test "a bad row comes before too few rows, unless the list itself is too short" {
  named_five = Example { cells: [:category("five")], target: 5.0 }
  (row_count, weight_of_1, row_5, expected) = each(
    (19, 1.0, named_five, "min_leaf_rows is 20, but training has only 19"),
    (19, 1.0, at(5.0, 5.0, -1.0), "min_leaf_rows is 20, but training has only 18"),
    (20, 0.0, at(5.0, 5.0), "min_leaf_rows is 20, but training has only 19"),
    (20, 0.0, named_five, `training row 5: the column "x" has the wrong kind of value`),
  )

  var rows = series(List.filled_by(row_count, place => F64(place)))
  rows[1].weight = weight_of_1
  rows[5] = row_5
  expect error_of(() => fit_rounds(one_column, rows, Squared {}, 1)) == expected
}

test "a huge minimum of rows per leaf gets the usual error" {
  least = each((1 << 56) + 1, Int.max_value())
  (columns, sales) = (sale_columns(:increasing), List.filled_by(1000, sale))
  options = Options { min_leaf_rows: least }
  opening = "min_leaf_rows is {least}, but training has only"
  expect error_of(() => fit_table(columns, sales, Squared {}, options)) == "{opening} 800"
  expect error_of(() => fit(columns, sales[..900], sales[900..], Squared {}, options))
    == "{opening} 900"

  expect error_of(() => fit_rounds(columns, sales, Squared {}, 1, options)) == "{opening} 1000"
}

test "a bad row is named" {
  var rows = series([0.0, 1.0])
  rows[1].cells[0] = :category("one")
  expect fit_rounds(one_column, rows, Squared {}, 1, exact) fails :bad_row(
    :training,
    1,
    :wrong_kind("x"),
  )
}

test "a target has to be finite, and to suit the loss" {
  expect fit_rounds(one_column, series([0.0, F64.nan()]), Squared {}, 1, exact) fails :bad_target(
    :training,
    1,
  )
  expect fit_rounds(one_column, series([-1.0, 1.0]), Logistic {}, 1, exact) fails :bad_target(
    :training,
    0,
  )
}
