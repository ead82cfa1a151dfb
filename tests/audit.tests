// Checks fitted models by slow, plain code that has no bins or histograms, and that reads a model
// only as data.

import boost {
  Cell, Column, Example, Huber, Kind, Logistic, Loss, Model, Options, Poisson, Slopes, Split,
  Squared, Tree, fit_rounds,
}
import json
import math
import random
import ./helpers { is_close, leaves }
import ./losses { BuiltIn, fit_if_it_can_start }
import ./tables { columns, maybe_adjusted, random_examples, randomly_marked_columns }

data Row { cells: List<Cell>, weight: F64, slopes: Slopes }

// What a node has to keep to. Its leaves' values are from `low` to `high`.
data Rules {
  columns: List<Column>,
  options: Options,
  levels_left: Int,
  low: F64,
  high: F64,
  relative_slack: F64,
}

fn goes_left(split: Split, cells: [Cell]) -> Bool {
  match (cells[split.column], split.test) {
    (:missing, _) => split.missing_goes_left
    (_, :present) => true
    (:number(number), :at_most(limit)) => number <= limit
    (:category(name), :one_of(names)) => names.has(name)
    else => panic("the test doesn't suit its column")
  }
}

fn leaf_value(tree: Tree, cells: [Cell]) -> F64 {
  match tree {
    :leaf(leaf) => leaf.value
    :split(split) =>
      leaf_value(if goes_left(split, cells) { split.left } else { split.right }, cells)
  }
}

fn weight_of(rows: [Row]) -> F64 { math.exact_sum(rows.map(row => row.weight)) }

// Returns the textbook's step, -G / (H + l2) times the learning rate, or the nearest one that's
// allowed, and what it's estimated to save.
fn newton(rows: [Row], rules: Rules) -> (F64, F64) {
  var slope = 0.0, curvature = rules.options.l2
  for row in rows {
    slope += row.slopes.slope
    curvature += row.slopes.curvature
  }

  if slope == 0.0 and curvature == 0.0 { return (F64(0).clamp(rules.low, rules.high), 0.0) }
  rate = rules.options.learning_rate
  step = (-rate * slope / curvature).clamp(rules.low, rules.high)
  (step, -step * slope - 0.5 * step * step * curvature / rate)
}

// A split gains nothing if a side is too small, or if the sides' steps go against `kind`.
fn gain_of(rows: [Row], rules: Rules, kind: Kind, is_left: fn(Row) -> Bool) -> F64 {
  (left, right) = (rows.filter(is_left), rows.filter(row => not is_left(row)))
  if min(left.size, right.size) < rules.options.min_leaf_rows { return 0.0 }
  if min(weight_of(left), weight_of(right)) < rules.options.min_leaf_weight { return 0.0 }
  (left_step, left_saving) = newton(left, rules)
  (right_step, right_saving) = newton(right, rules)
  if kind is :increasing and left_step > right_step { return 0.0 }
  if kind is :decreasing and left_step < right_step { return 0.0 }
  left_saving + right_saving - newton(rows, rules).1
}

// Tries every threshold, with the missing values on each side. It tries every set of categories
// too, in the case where putting them in order is known to find the best.
fn best_gain(rows: [Row], rules: Rules) -> F64 {
  var best = 0.0
  for column in 0..rules.columns.size {
    kind = rules.columns[column].kind
    best = max(best, gain_of(rows, rules, :numbers, row => row.cells[column] is :missing))

    var values = List<Cell>()
    for row in rows { _ = values.push_unique(row.cells[column]) }
    if kind is not :categories {
      for value in values {
        :number(limit) = value else continue
        for missing_goes_left in [false, true] {
          best = max(best, gain_of(rows, rules, kind, row => {
            if row.cells[column] is :number(number) { number <= limit } else { missing_goes_left }
          }))
        }
      }
    } else if rules.options.l2 == 0.0
        and rules.options.min_leaf_rows == 1
        and rules.options.min_leaf_weight == 0.0 {
      for chosen in 0..(1 << values.size) {
        best = max(best, gain_of(rows, rules, kind, row => {
          ((chosen >> (values.find(row.cells[column]) else panic("it was listed"))) & 1) == 1
        }))
      }
    }
  }

  best
}

// Returns how much further off a step and a gain may be, where the numbers are too large to be
// right to 1e-9. That depends only on the node's own rows, however large those of other nodes are.
fn slack_for(rows: [Row], rules: Rules) -> (F64, F64) {
  if rules.relative_slack == 0.0 { return (0.0, 0.0) }
  var pull = 0.0, curvature = 0.0, most_saved = 0.0
  for row in rows {
    pull += row.slopes.slope.abs()
    curvature += row.slopes.curvature
    most_saved += row.slopes.slope.powi(2) / row.slopes.curvature
  }

  (rules.relative_slack * pull / curvature, rules.relative_slack * most_saved)
}

// Sends the rows down the tree, checks each node against those that arrive, and totals the gains.
fn audit_tree(tree: Tree, rows: [Row], rules: Rules, edit gains: [F64]) {
  (step_slack, gain_slack) = slack_for(rows, rules)
  gain = match tree {
    :leaf(leaf) => {
      expect rows.size >= rules.options.min_leaf_rows and leaf.row_count == rows.size
      expect weight_of(rows) >= rules.options.min_leaf_weight
      expect is_close(leaf.value, newton(rows, rules).0, step_slack)
      0.0
    }
    :split(split) => {
      audit_split(split, rows, rules, edit gains)
      split.gain
    }
  }

  has_a_bin_per_value = rules.options.max_bins == 255
  if rules.levels_left > 0 and has_a_bin_per_value {
    expect best_gain(rows, rules) <= gain + 1e-9 + gain_slack
  }
}

fn audit_split(split: Split, rows: [Row], rules: Rules, edit gains: [F64]) {
  // Only a threshold puts a one-way column's numbers on both sides.
  kind = if split.test is :at_most(_) { rules.columns[split.column].kind } else { Kind.numbers }
  expect rules.levels_left > 0 and split.gain > 0.0
  true_gain = gain_of(rows, rules, kind, row => goes_left(split, row.cells))
  expect is_close(split.gain, true_gain, slack_for(rows, rules).1)
  gains[split.column] += split.gain

  left = rows.filter(row => goes_left(split, row.cells))
  right = rows.filter(row => not goes_left(split, row.cells))
  if weight_of(left) != weight_of(right)
      and rows.all(row => row.cells[split.column] is not :missing) {
    expect split.missing_goes_left == (weight_of(left) > weight_of(right))
  }

  anywhere = Rules { ..rules, levels_left: rules.levels_left - 1 }
  var left_rules = copy anywhere, right_rules = copy anywhere

  // The larger side may go as far as the smaller one's step, and the smaller as far as its leaves.
  is_left_larger = weight_of(left) > weight_of(right)
  left_reach = if is_left_larger {
    List.filled(1, newton(right, rules).0)
  } else {
    leaves(split.right)
  }

  right_reach = if is_left_larger {
    leaves(split.left)
  } else {
    List.filled(1, newton(left, rules).0)
  }

  if kind is :increasing {
    for value in left_reach { left_rules.high = min(left_rules.high, value) }
    for value in right_reach { right_rules.low = max(right_rules.low, value) }
  } else if kind is :decreasing {
    for value in left_reach { left_rules.low = max(left_rules.low, value) }
    for value in right_reach { right_rules.high = min(right_rules.high, value) }
  }

  audit_tree(split.left, left, left_rules, edit gains)
  audit_tree(split.right, right, right_rules, edit gains)
}

fn row_of(example: Example, prediction: F64, loss: any Loss) -> Row {
  own = loss.slopes(example.target, prediction + example.offset)
  slopes = Slopes { slope: example.weight * own.slope, curvature: example.weight * own.curvature }
  Row { cells: example.cells, weight: example.weight, slopes }
}

// The total slope changes sign at the start.
fn audit_start(start: F64, training: [Example], loss: any Loss) {
  for side in [-1.0, 1.0] {
    nearby = start + side * 1e-9 * (1.0 + start.abs())
    slopes = training.map(example => row_of(example, nearby, loss).slopes.slope)
    expect side * math.exact_sum(slopes) >= 0.0
  }
}

fn fit_and_audit(
  marked: [Column],
  training: [Example],
  loss: any Loss,
  rounds: Size,
  options: Options,
  max_step: F64 = F64.infinity(),
  relative_slack: F64 = 0.0,
) {
  model = fit_if_it_can_start(training, loss, () => {
    fit_rounds(marked, training, loss, rounds, options)
  }) else return

  audit_start(model.start, training, loss)

  reach = max_step * options.learning_rate
  rules = Rules {
    columns: marked,
    options,
    levels_left: options.max_depth,
    low: -reach,
    high: reach,
    relative_slack,
  }

  var predictions = List.filled(training.size, model.start), gains = List.filled(marked.size, 0.0)
  for tree in model.trees {
    rows = List.filled_by(training.size, at => row_of(training[at], predictions[at], loss))
    audit_tree(tree, rows, rules, edit gains)
    for at, example in training { predictions[at] += leaf_value(tree, example.cells) }
  }

  loaded = json.decode<Model>(json.encode_deep(model))
  expect loaded == model
  expect training.map(example => model.predict(example.cells)) == predictions
  expect training.map(example => loaded.predict(example.cells)) == predictions

  var total_gain = 0.0
  for gain in gains { total_gain += gain }
  for column, share in model.shares {
    expect is_close(share, if total_gain > 0.0 { gains[column] / total_gain } else { 0.0 })
  }
}

fn small_table(edit rng: random.Rng) -> List<Example> {
  examples = random_examples(edit rng, 8 + rng.below(33))
  maybe_adjusted(edit rng, examples)
}

fn random_options(edit rng: random.Rng) -> Options {
  Options {
    learning_rate: [0.3, 1.0][rng.below(2)],
    max_depth: 1 + rng.below(4),
    min_leaf_rows: [1, 1, 3, 8][rng.below(4)],
    l2: [0.0, 2.0][rng.below(2)],
    max_bins: [2, 4, 255, 255][rng.below(4)],
  }
}

test "each leaf has enough rows and the right value, and each split is the best" (seed: u32) {
  var rng = random.new(seed)
  options = random_options(edit rng)
  training = small_table(edit rng)
  if rng.chance(0.5) {
    fit_and_audit(columns, training, Squared {}, 3, options)
  } else {
    fit_and_audit(columns, training, Huber { width: 1.0 }, 3, options)
  }
}

test "the same holds with one-way columns" (seed: u32) {
  var rng = random.new(seed)
  (marked, options) = (randomly_marked_columns(edit rng), random_options(edit rng))
  training = small_table(edit rng)
  if rng.chance(0.5) {
    fit_and_audit(marked, training, Squared {}, 3, options)
  } else {
    fit_and_audit(marked, training, Huber { width: 1.0 }, 3, options)
  }
}

test "the same holds under Logistic" (seed: u32) {
  var rng = random.new(seed)
  (marked, options) = (randomly_marked_columns(edit rng), random_options(edit rng))
  training = BuiltIn.logistic.suited(small_table(edit rng))
  fit_and_audit(marked, training, Logistic {}, 3, options, max_step: 3.0)
}

test "the same holds under Poisson" (seed: u32) {
  var rng = random.new(seed)
  (marked, options) = (randomly_marked_columns(edit rng), random_options(edit rng))
  training = BuiltIn.poisson.suited(small_table(edit rng))
  fit_and_audit(marked, training, Poisson {}, 3, options, max_step: 3.0)
}

test "the same holds with outliers of any size" (seed: u32) {
  var rng = random.new(seed)
  options = random_options(edit rng)
  var training = small_table(edit rng)
  for edit example in training {
    if rng.chance(0.2) { example.target *= F64(10).powi(rng.below(40)) }
  }

  fit_and_audit(columns, training, Huber { width: 1.0 }, 3, options, relative_slack: 1e-6)
}

// A squared loss under which the rows with targets over 3 count `weight` times.
data Lopsided { weight: F64 }

fn Lopsided.weight_of(self, target: F64) -> F64 {
  if target > 3.0 { @weight } else { 1.0 }
}

Lopsided is Loss {
  fn value(self, target: F64, prediction: F64) -> F64 {
    @weight_of(target) * Squared {}.value(target, prediction)
  }

  fn slopes(self, target: F64, prediction: F64) -> Slopes {
    Slopes { slope: @weight_of(target) * (prediction - target), curvature: @weight_of(target) }
  }
}

test "the same holds when some rows weigh far more than the others" (seed: u32) {
  var rng = random.new(seed)
  (options, loss) = (random_options(edit rng), Lopsided { weight: F64(10).powi(rng.below(30)) })
  training = small_table(edit rng)
  fit_and_audit(columns, training, loss, 3, options, relative_slack: 1e-6)
}

test "the same holds with a least weight for each leaf" (seed: u32) {
  var rng = random.new(seed)
  (marked, training) = (randomly_marked_columns(edit rng), small_table(edit rng))

  // Some leaves may have exactly this much.
  least = math.exact_sum(training[..1 + rng.below(6)].map(example => example.weight))
  options = Options { ..random_options(edit rng), min_leaf_weight: least }
  fit_and_audit(marked, training, Squared {}, 3, options)
}

test "the same holds with weights of any size" (seed: u32) {
  var rng = random.new(seed)
  var training = small_table(edit rng)
  heavy = F64(10).powi(rng.below(30))
  for edit example in training {
    if rng.chance(0.2) { example.weight *= heavy }
  }

  least = [0.0, training[0].weight + training[1].weight][rng.below(2)]
  options = Options { ..random_options(edit rng), min_leaf_weight: least }
  fit_and_audit(columns, training, Squared {}, 3, options, relative_slack: 1e-6)
}

test "the same holds of deep trees on rows that are counted in several parts" {
  var rng = random.new(1)
  training = random_examples(edit rng, 10_000)
  options = Options { max_depth: 12, min_leaf_rows: 7, max_bins: 254 }
  fit_and_audit(columns, training, Squared {}, 2, options)
}
