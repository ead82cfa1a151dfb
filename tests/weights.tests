// Rows with a weight over 0, and the least weight of a leaf.

import boost { Cell, Column, Example, Model, Options, Poisson, Squared, fit, fit_rounds }
import ./helpers { are_close, is_close, one_round, stump }
import ./tables { at, one_category, one_column, predictions_at }

// Whether those are the predictions for x = 1, 2 and so on.
fn predicts(model: Model, expected: [F64]) -> Bool {
  are_close(predictions_at(model, List.filled_by(expected.size, x => F64(x + 1))), expected)
}

const three_rows: List<Example> = [at(1.0, 0.0, 3.0), at(1.0, 4.0), at(2.0, 10.0, 5.0)]

test "the start and the leaves go by weight, and the row counts don't" {
  model = fit_rounds(one_column, three_rows, Squared {}, 1, stump)
  [:split(split)] = model.trees[..] else panic("the rows are split")
  expect is_close(model.start, 6.0) and split.test == :at_most(1.5)
  expect split.left is :leaf(left) and is_close(left.value, -5.0) and left.row_count == 2
  expect split.right is :leaf(right) and is_close(right.value, 4.0) and right.row_count == 1
  expect predicts(model, [1.0, 10.0])
}

test "neither the weights nor l2 are rescaled" {
  model = fit_rounds(one_column, three_rows, Squared {}, 1, Options { ..stump, l2: 1.0 })
  expect predicts(model, [2.0, 28.0 / 3.0])
}

test "with the years as the weight, a Poisson model learns claims per year" {
  sheet = [(1.0, 1.0, 0.5), (1.0, 2.0, 1.0), (2.0, 3.0, 0.25), (2.0, 3.0, 1.25)]
  rows = sheet.map(((x, claims, years)) => at(x, claims / years, years))
  model = fit_rounds(one_column, rows, Poisson {}, 20, stump)
  expect is_close(model.start, F64(3).ln()) and predicts(model, [F64(2).ln(), F64(4).ln()])
}

test "a held-out row's weight counts toward the best round" {
  (training, held_out) = ([at(1.0, 0.0), at(2.0, 10.0)], [at(1.0, 0.0, 3.0), at(2.0, 4.0)])
  fitted = fit(one_column, training, held_out, Squared {}, stump, one_round)
  expect fitted.held_out_losses == [9.5, 4.5] and fitted.model.trees.size == 1
}

test "bins and rare categories go by number of rows" {
  options = Options { ..stump, max_bins: 2 }
  numbers = [at(1.0, 0.0, 100.0), at(2.0, 9.0), at(3.0, 9.0), at(4.0, 9.0)]
  model = fit_rounds(one_column, numbers, Squared {}, 1, options)
  expect model.trees[0] is :split(split) and split.test == :at_most(2.5)

  common = Example { cells: [:category("common")], target: 0.0 }
  heavy = Example { cells: [:category("heavy")], target: 9.0, weight: 100.0 }
  by_kind = fit_rounds(one_category, [common, common, heavy], Squared {}, 1, options)
  expect by_kind.trees[0] is :split(cut) and cut.test == :one_of(Set.of([Text("common")]))
}

test "a missing value that training didn't see goes to the side with more weight" {
  model = fit_rounds(one_column, three_rows, Squared {}, 1, stump)
  expect is_close(model.predict([:missing]), 10.0)

  mirrored = [at(2.0, 0.0, 3.0), at(2.0, 4.0), at(1.0, 10.0, 5.0)]
  expect is_close(fit_rounds(one_column, mirrored, Squared {}, 1, stump).predict([:missing]), 10.0)
}

test "a new category goes there too, and takes the lower correction in a tie" {
  target = each(-9.0, 9.0)
  (weight, expected) = each((1.5, 0.0), (2.0, min(target, 0.0)), (2.5, target))
  pair = List.filled(2, Example { cells: [:category("pair")], target: 0.0 })
  single = Example { cells: [:category("single")], target, weight }
  model = fit_rounds(one_category, pair + [single], Squared {}, 1, stump)
  expect is_close(model.predict([each(Cell.category("new"), Cell.missing)]), expected)
}

test "sides with the same weights tie, in whatever order those are added" {
  // As floats, 0.1 + 0.2 + 0.3 is more than 0.3 + 0.2 + 0.1.
  left = [at(1.0, 0.0, 0.1), at(1.0, 0.0, 0.2), at(1.0, 0.0, 0.3)]
  right = [at(2.0, 9.0, 0.3), at(2.0, 9.0, 0.2), at(2.0, 9.0, 0.1)]
  model = fit_rounds(one_column, left[..] + right, Squared {}, 1, stump)
  expect is_close(model.predict([:missing]), 9.0)
}

test "a weight that's negative or isn't finite is an error that names its set and its row" {
  weight = each(-1.0, -5e-324, F64.nan(), F64.infinity(), -F64.infinity())
  (good, bad) = ([at(1.0, 0.0)], [at(1.0, 0.0, 0.0), at(2.0, 0.0, weight)])
  expect fit_rounds(one_column, bad, Squared {}, 1, stump) fails :bad_weight(:training, 1, _)
  expect fit(one_column, bad, good, Squared {}, stump) fails :bad_weight(:training, 1, _)
  expect fit(one_column, good, bad, Squared {}, stump) fails :bad_weight(:held_out, 1, _)
}

test "weights that overflow a product or a sum are an error, and the loss isn't blamed" {
  far_apart = [at(1.0, -1e10, 1e300), at(2.0, 1e10, 1e300)]
  expect fit_rounds(one_column, far_apart, Squared {}, 1, stump) fails :overflow
  expect fit(one_column, [at(1.0, 0.0)], far_apart, Squared {}, stump) fails :overflow

  // Only the curvature overflows here, which would leave every step at 0.
  expect fit_rounds(one_column, [at(1.0, 1e10, 1e300)], Poisson {}, 1, stump) fails :overflow

  // Only the total weight overflows here, which would leave every held-out loss at 0.
  heavy = [at(1.0, 0.1, 1e308), at(2.0, 0.1, 1e308)]
  expect fit(one_column, [at(1.0, 0.0)], heavy, Squared {}, stump) fails :overflow
  expect fit_rounds(one_column, heavy, Poisson {}, 1, stump) fails :overflow
}

fn fit_with_least(rows: [Example], min_leaf_weight: F64, options: Options = stump) -> Model {
  fit_rounds(one_column, rows, Squared {}, 1, Options { ..options, min_leaf_weight })
}

const light_outlier: List<Example> = [at(1.0, 100.0, 0.5), at(2.0, 0.0, 1.5), at(3.0, 0.0, 2.0)]

test "no split leaves a side with less than the least weight, and exactly that much is enough" {
  (least, expected) = each(
    (0.0, [100.0, 0.0, 0.0]),
    (2.0, [25.0, 25.0, 0.0]),
    (F64(2).nextafter(3.0), [12.5, 12.5, 12.5]),
    (2.5, [12.5, 12.5, 12.5]),
    (4.0, [12.5, 12.5, 12.5]),
  )

  expect predicts(fit_with_least(light_outlier, least), expected)
}

test "the least weight applies alongside the minimum rows" {
  model = fit_with_least(light_outlier, 2.0, Options { ..stump, min_leaf_rows: 2 })
  expect predicts(model, [12.5, 12.5, 12.5])
}

test "the training rows have to weigh enough for one leaf" {
  _ = fit_with_least(light_outlier, 5.0) catch error {
    expect error == :too_little_weight(5.0, 4.0)
    return
  }

  panic("4 was taken to be enough")
}

test "ten rows of 0.1 are enough for a least weight of 1" {
  (low, high) = (List.filled(10, at(1.0, 0.0, 0.1)), List.filled(10, at(2.0, 8.0, 0.1)))
  expect fit_with_least(low, 1.0) succeeds
  expect predicts(fit_with_least(low + high, 1.0), [0.0, 8.0])
}

test "a side that's too light isn't tried, even if its gain would overflow" {
  rows = [at(1.0, 0.0), at(2.0, 0.0), at(3.0, 1e308, 1e-300)]
  expect fit_with_least(rows, 0.0) fails :overflow
  expect fit_with_least(rows, 1.0) succeeds
}

test "heavy rows in the same bins don't hide what the light ones weigh" {
  // The first split parts off the heavy rows. A sum that has them is rounded to a multiple of 2.
  columns = [Column { name: "is heavy" }, Column { name: "x" }]
  heavy = [(1.0, 1.0, 0.0, 1e16), (1.0, 2.0, 0.0, 1e16)]
  light = List.filled(3, (0.0, 1.0, 10.0, 0.5)) + List.filled(3, (0.0, 2.0, 20.0, 0.5))
  rows = (light + heavy).map(((is_heavy, x, target, weight)) => Example {
    cells: [:number(is_heavy), :number(x)],
    target,
    weight,
  })

  (min_leaf_weight, expected) = each((1.5, 10.0), (1.75, 15.0))
  options = Options { ..stump, max_depth: 2, min_leaf_weight }
  model = fit_rounds(columns, rows, Squared {}, 1, options)
  expect is_close(model.predict(rows[0].cells), expected)
}
