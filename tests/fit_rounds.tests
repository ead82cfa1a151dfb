import boost {
  Cell, Example, Logistic, Loss, Options, Poisson, Positive, Slopes, Squared, Stopping, fit_rounds,
}
import ./helpers { exact }
import ./tables { one_column, series }

test "each tree corrects a part of the error that's left" {
  (rounds, expected) = each((0, 8.0), (1, 12.0), (2, 14.0), (3, 15.0))
  options = Options { ..exact, learning_rate: 0.5 }
  model = fit_rounds(one_column, series([0.0, 16.0]), Squared {}, rounds, options)
  expect model.trees.size == rounds and model.predict([:number(1.0)]) == expected
}

test "a column is only split between its `max_bins` even bins" {
  rows = series(List.filled_by(13, x => F64(x)))
  model = fit_rounds(one_column, rows, Squared {}, 1, Options { ..exact, max_bins: 4 })
  steps = rows.map(row => model.predict(row.cells)).chunks_by(prediction => prediction)
  expect steps.map(step => step.size).sorted() == [3, 3, 3, 4]
}

test "the default settings are those in the README" {
  expect Options {} == Options {
    learning_rate: 0.1,
    max_depth: 6,
    min_leaf_rows: 20,
    l2: 1.0,
    max_bins: 255,
    min_leaf_weight: 0.0,
  }

  expect Stopping {} == Stopping { max_rounds: 1000, patience: 20 }
}

test "a logistic model learns each group's rate" {
  rows = series([0.0, 0.0, 0.0, 1.0]) + series([0.0, 1.0, 1.0, 1.0]) + series([1.0]) + series([0.0])
  model = fit_rounds(one_column, rows, Logistic {}, 20, exact)
  expect (boost.probability(model.predict([:number(0.0)])) - 0.25).abs() < 1e-9
  expect (boost.probability(model.predict([:number(1.0)])) - 0.5).abs() < 1e-9
  expect boost.probability(model.predict([:number(3.0)])) > 0.999
}

test "one huge count doesn't make a Poisson model overflow" {
  rows = series(List.filled_by(1000, x => if x == 999 { 1e6 } else { 0.0 }))
  model = fit_rounds(one_column, rows, Poisson {}, 12, Options { ..exact, max_depth: 8 })
  expect model.trees.size == 12 and model.predict([:number(999.0)]).exp() < 1e7
}

// Returns how far the first tree moves the first row, whose target is unlike all the others.
fn first_step(loss: any Loss, first: F64, others: F64, learning_rate: F64) -> F64 {
  rows = series([first] + List.filled(99, others))
  model = fit_rounds(one_column, rows, loss, 1, Options { ..exact, learning_rate })
  [:split(split)] = model.trees[..] else panic("the first row is split off")
  :leaf(leaf) = split.left else panic("one row can't be split")
  leaf.value
}

// With no limit, each of these steps would be about 100 times the learning rate.
test "under Logistic and Poisson, a tree moves a prediction by at most 3 learning rates" {
  rate = each(1.0, 0.25, 0.1)
  expect first_step(Logistic {}, 1.0, 0.0, rate) == 3.0 * rate
  expect first_step(Logistic {}, 0.0, 1.0, rate) == -3.0 * rate
  expect first_step(Poisson {}, 50.0, 0.0, rate) == 3.0 * rate
}

test "with nothing to learn from, the model predicts the mean and no column has a share" {
  (columns, cells) = each((one_column, List<Cell>.filled(1, :missing)), ([], []))
  rows = [1.0, 3.0].map(target => Example { cells, target })
  model = fit_rounds(columns, rows, Squared {}, 2, exact)
  expect (model.predict(cells) - 2.0).abs() < 1e-15
  expect model.shares == List.filled(columns.size, 0.0)
}

test "there have to be enough rows for one leaf" {
  expect fit_rounds(one_column, [], Squared {}, 1, exact) fails :too_few_rows(1, 0)
  expect fit_rounds(one_column, series([0.0; 19]), Squared {}, 1) fails :too_few_rows(20, 19)
  expect fit_rounds(one_column, series([0.0; 20]), Squared {}, 1) succeeds
}

test "a bad row is named" {
  var rows = series([0.0, 1.0])
  rows[1].cells[0] = :category("one")
  expect fit_rounds(one_column, rows, Squared {}, 1, exact) fails :bad_row(
    :training,
    1,
    :wrong_kind("x"),
  )
}

test "a target has to be finite, and to suit the loss" {
  expect fit_rounds(one_column, series([0.0, F64.nan()]), Squared {}, 1, exact) fails :bad_target(
    :training,
    1,
  )
  expect fit_rounds(one_column, series([-1.0, 1.0]), Logistic {}, 1, exact) fails :bad_target(
    :training,
    0,
  )
}

data Absolute { furthest: Positive = F64.infinity() }

Absolute is Loss {
  fn value(self, target: F64, prediction: F64) -> F64 { (prediction - target).abs() }

  fn slopes(self, target: F64, prediction: F64) -> Slopes {
    Slopes { slope: (prediction - target).sign(), curvature: 0.0 }
  }

  fn max_step(self) -> Positive { @furthest }
}

test "a loss with no curvature at all is refused" {
  expect fit_rounds(one_column, series([1.0, 2.0, 9.0]), Absolute {}, 1, exact) fails :no_curvature
}

test "a loss with no curvature is accepted if it limits its steps, or has nothing to correct" {
  model = fit_rounds(one_column, series([1.0, 2.0, 9.0]), Absolute { furthest: 0.5 }, 1, exact)
  expect model.predict([:number(0.0)]) == 1.5 and model.predict([:number(2.0)]) == 2.5
  expect fit_rounds(one_column, series([2.0, 2.0]), Absolute {}, 1, exact).start == 2.0
}

// This is the squared loss, except for predictions over 100, which have `slopes`.
data Patched { slopes: Slopes }

Patched is Loss {
  fn value(self, target: F64, prediction: F64) -> F64 { Squared {}.value(target, prediction) }

  fn slopes(self, target: F64, prediction: F64) -> Slopes {
    if prediction > 100.0 { @slopes } else { Squared {}.slopes(target, prediction) }
  }
}

test "a loss that only breaks in a later round is an error too" {
  slopes = each(
    Slopes { slope: F64.nan(), curvature: 1.0 },
    Slopes { slope: 1.0, curvature: F64.infinity() },
    Slopes { slope: 1.0, curvature: -1.0 },
  )

  rows = series([-200.0, 200.0])
  expect fit_rounds(one_column, rows, Patched { slopes }, 1, exact) succeeds
  expect fit_rounds(one_column, rows, Patched { slopes }, 2, exact) fails :bad_slopes(1, _)
}

test "a loss may be a straight line at some of the rows" {
  loss = Patched { slopes: Slopes { slope: 1.0, curvature: 0.0 } }
  model = fit_rounds(one_column, series([-400.0, 400.0]), loss, 2, Options { ..exact, l2: 1.0 })

  // The first tree predicts -200 and 200. The second is one leaf, of -(200 + 1) / (1 + 0 + l2).
  expect model.predict([:number(1.0)]) == 200.0 - 100.5
}

test "gains that are finite one by one, but not in total, don't make a share NaN" {
  options = Options { ..exact, learning_rate: 0.5 }
  rows = series([-1.8e154, 1.8e154])
  expect fit_rounds(one_column, rows, Squared {}, 1, options).shares == [1.0]
  expect fit_rounds(one_column, rows, Squared {}, 2, options) fails :overflow
}

// The linear-exponential loss, under which too high a prediction costs far more than too low a one.
data Linex {}

Linex is Loss {
  fn value(self, target: F64, prediction: F64) -> F64 {
    (prediction - target).exp() - (prediction - target) - 1.0
  }

  fn slopes(self, target: F64, prediction: F64) -> Slopes {
    growth = (prediction - target).exp()
    Slopes { slope: growth - 1.0, curvature: growth }
  }
}

test "a loss that only overflows far from the targets is fitted" {
  level = each(1000.0, 1100.0, -800.0)
  model = fit_rounds(one_column, series([level, level + 1.0]), Linex {}, 10, exact)
  expect (model.predict([:number(1.0)]) - (level + 1.0)).abs() < 1e-9
}

test "the largest l2 leaves the model at its start" {
  options = Options { l2: F64.max_value(), min_leaf_rows: 1 }
  model = fit_rounds(one_column, series([0.0, 16.0]), Squared {}, 2, options)
  expect model.predict([:number(1.0)]) == 8.0
}
