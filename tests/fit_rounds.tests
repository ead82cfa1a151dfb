// What the trees learn under the package's losses, with no held-out rows.

import boost { Cell, Example, Logistic, Loss, Options, Poisson, Squared, fit_rounds }
import ./helpers { exact }
import ./tables { one_column, series }

test "each tree corrects a part of the error that's left" {
  (rounds, expected) = each((0, 8.0), (1, 12.0), (2, 14.0), (3, 15.0))
  options = Options { ..exact, learning_rate: 0.5 }
  model = fit_rounds(one_column, series([0.0, 16.0]), Squared {}, rounds, options)
  expect model.trees.size == rounds and model.predict([:number(1.0)]) == expected
}

test "a logistic model learns each group's rate" {
  rows = series([0.0, 0.0, 0.0, 1.0]) + series([0.0, 1.0, 1.0, 1.0]) + series([1.0]) + series([0.0])
  model = fit_rounds(one_column, rows, Logistic {}, 20, exact)
  expect (boost.probability(model.predict([:number(0.0)])) - 0.25).abs() < 1e-9
  expect (boost.probability(model.predict([:number(1.0)])) - 0.5).abs() < 1e-9
  expect boost.probability(model.predict([:number(3.0)])) > 0.999
}

test "one huge count doesn't make a Poisson model overflow" {
  rows = series(List.filled_by(1000, x => if x == 999 { 1e6 } else { 0.0 }))
  model = fit_rounds(one_column, rows, Poisson {}, 12, Options { ..exact, max_depth: 8 })
  expect model.trees.size == 12 and model.predict([:number(999.0)]).exp() < 1e7
}

// Returns how far the first tree moves the first row, whose target is unlike all the others.
fn first_step(loss: any Loss, first: F64, others: F64, learning_rate: F64) -> F64 {
  rows = series([first] + List.filled(99, others))
  model = fit_rounds(one_column, rows, loss, 1, Options { ..exact, learning_rate })
  [:split(split)] = model.trees[..] else panic("the first row is split off")
  :leaf(leaf) = split.left else panic("one row can't be split")
  leaf.value
}

// With no limit, each of these steps would be about 100 times the learning rate.
test "under Logistic and Poisson, a tree moves a prediction by at most 3 learning rates" {
  rate = each(1.0, 0.25, 0.1)
  expect first_step(Logistic {}, 1.0, 0.0, rate) == 3.0 * rate
  expect first_step(Logistic {}, 0.0, 1.0, rate) == -3.0 * rate
  expect first_step(Poisson {}, 50.0, 0.0, rate) == 3.0 * rate
}

test "with nothing to learn from, the model predicts the mean and no column has a share" {
  (columns, cells) = each((one_column, List<Cell>.filled(1, :missing)), ([], []))
  rows = [1.0, 3.0].map(target => Example { cells, target })
  model = fit_rounds(columns, rows, Squared {}, 2, exact)
  expect (model.predict(cells) - 2.0).abs() < 1e-15
  expect model.shares == List.filled(columns.size, 0.0)
}
