// Checks fitted models by slow, plain code that has no bins or histograms, and that reads a model
// only as data.

import boost { Cell, Example, Huber, Loss, Model, Options, Slopes, Split, Squared, Tree }
import random
import ./tables { columns, random_examples }

data Row { cells: List<Cell>, slopes: Slopes }

fn goes_left(split: Split, cells: [Cell]) -> Bool {
  match (cells[split.column], split.test) {
    (:missing, _) => split.missing_goes_left
    (_, :present) => true
    (:number(number), :at_most(limit)) => number <= limit
    (:category(name), :one_of(names)) => names.has(name)
    else => panic("the test doesn't suit its column")
  }
}

fn leaf_value(tree: Tree, cells: [Cell]) -> F64 {
  match tree {
    :leaf(leaf) => leaf.value
    :split(split) =>
      leaf_value(if goes_left(split, cells) { split.left } else { split.right }, cells)
  }
}

// Returns the textbook's step, -G / (H + l2), and saving, G^2 / 2(H + l2), times the learning rate.
fn newton(rows: [Row], options: Options) -> (F64, F64) {
  var slope = 0.0, curvature = options.l2
  for row in rows {
    slope += row.slopes.slope
    curvature += row.slopes.curvature
  }

  step = -options.learning_rate * slope / curvature
  (step, -0.5 * step * slope)
}

fn gain_of(rows: [Row], options: Options, is_left: fn(Row) -> Bool) -> F64 {
  (left, right) = (rows.filter(is_left), rows.filter(row => not is_left(row)))
  if min(left.size, right.size) < options.min_leaf_rows { return 0.0 }
  newton(left, options).1 + newton(right, options).1 - newton(rows, options).1
}

// Tries every threshold, with the missing values on each side. It tries every set of categories
// too, in the case where putting them in order is known to find the best.
fn best_gain(rows: [Row], options: Options) -> F64 {
  var best = 0.0
  for column in 0..columns.size {
    var values = List<Cell>()
    for row in rows { _ = values.push_unique(row.cells[column]) }
    if columns[column].kind is not :categories {
      for value in values {
        :number(limit) = value else continue
        for missing_goes_left in [false, true] {
          best = max(best, gain_of(rows, options, row => {
            if row.cells[column] is :number(number) { number <= limit } else { missing_goes_left }
          }))
        }
      }
    } else if options.l2 == 0.0 and options.min_leaf_rows == 1 {
      for chosen in 0..(1 << values.size) {
        best = max(best, gain_of(rows, options, row => {
          ((chosen >> (values.find(row.cells[column]) else panic("it was listed"))) & 1) == 1
        }))
      }
    }
  }

  best
}

fn is_close(a: F64, b: F64) -> Bool { (a - b).abs() <= 1e-9 }

// Sends the rows down the tree, checks each node against those that arrive, and totals the gains.
fn audit_tree(tree: Tree, rows: [Row], levels_left: Int, options: Options, edit gains: [F64]) {
  has_a_bin_per_value = options.max_bins == 255
  gain = match tree {
    :leaf(leaf) => {
      expect rows.size >= options.min_leaf_rows and leaf.row_count == rows.size
      expect is_close(leaf.value, newton(rows, options).0)
      0.0
    }
    :split(split) => {
      expect levels_left > 0 and split.gain > 0.0
      expect is_close(split.gain, gain_of(rows, options, row => goes_left(split, row.cells)))
      gains[split.column] += split.gain
      left = rows.filter(row => goes_left(split, row.cells))
      right = rows.filter(row => not goes_left(split, row.cells))
      audit_tree(split.left, left, levels_left - 1, options, edit gains)
      audit_tree(split.right, right, levels_left - 1, options, edit gains)
      split.gain
    }
  }

  if levels_left > 0 and has_a_bin_per_value { expect best_gain(rows, options) <= gain + 1e-9 }
}

fn audit(model: Model, training: [Example], loss: any Loss, options: Options) {
  var predictions = List.filled(training.size, model.start), gains = List.filled(columns.size, 0.0)
  for tree in model.trees {
    rows = List.filled_by(training.size, at => {
      Row { cells: training[at].cells, slopes: loss.slopes(training[at].target, predictions[at]) }
    })

    audit_tree(tree, rows, options.max_depth, options, edit gains)
    for at, example in training { predictions[at] += leaf_value(tree, example.cells) }
  }

  expect training.map(example => model.predict(example.cells)) == predictions

  var total_gain = 0.0
  for gain in gains { total_gain += gain }
  for column, share in model.shares {
    expect is_close(share, if total_gain > 0.0 { gains[column] / total_gain } else { 0.0 })
  }
}

test "each leaf has enough rows and the right value, and each split is the best" (seed: u32) {
  var rng = random.new(seed)
  options = Options {
    learning_rate: [0.3, 1.0][rng.below(2)],
    max_depth: 1 + rng.below(4),
    min_leaf_rows: [1, 1, 3, 8][rng.below(4)],
    l2: [0.0, 2.0][rng.below(2)],
    max_bins: [2, 4, 255, 255][rng.below(4)],
  }

  training = random_examples(edit rng, 8 + rng.below(33))
  if rng.chance(0.5) {
    audit(
      boost.fit_rounds(columns, training, Squared {}, 3, options),
      training,
      Squared {},
      options,
    )
  } else {
    loss = Huber { width: 1.0 }
    audit(boost.fit_rounds(columns, training, loss, 3, options), training, loss, options)
  }
}

test "the same holds of deep trees on rows that are counted in several parts" {
  var rng = random.new(1)
  training = random_examples(edit rng, 10_000)
  options = Options { max_depth: 12, min_leaf_rows: 7, max_bins: 254 }
  audit(boost.fit_rounds(columns, training, Squared {}, 2, options), training, Squared {}, options)
}
