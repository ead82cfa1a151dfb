import boost {
  AtLeastTwo, Cell, Column, Example, FitError, Huber, Logistic, Model, Options, Squared, Stopping,
  Tree, fit, fit_rounds, fit_table,
}
import json
import random
import ./helpers { exact, stump }
import ./losses { BuiltIn, fit_if_it_can_start }
import ./tables { at, one_column, random_examples, randomly_marked_columns, series }

fn depth(tree: Tree) -> Int {
  if tree is :split(split) { 1 + max(depth(split.left), depth(split.right)) } else { 0 }
}

test "the deepest tree reads back from JSON" {
  // With alternating targets, each split takes just one row off an end.
  rows = List.filled_by(40, x => at(F64(x), F64(x % 2)))
  options = Options { ..exact, max_depth: 24 }
  model = fit_rounds(one_column, rows, Squared {}, 3, options)
  expect model.trees.any(tree => depth(tree) == 24)
  expect json.decode<Model>(json.encode_deep(model)) == model
}

test "a category that's new is treated as a rare one, and not as missing" {
  var rows = List<Example>()
  for n in 0..300 {
    rows.push(Example { cells: [:category("common")], target: 0.0 })
    rows.push(Example { cells: [:category("rare {n}")], target: 3.0 })
    rows.push(Example { cells: [:missing], target: 9.0 })
  }

  columns = [Column { name: "kind", kind: :categories }]
  model = fit_rounds(columns, rows, Squared {}, 1, Options { learning_rate: 1.0, l2: 0.0 })
  (cell, expected) =
    each((Cell.category("common"), 0.0), (Cell.category("new"), 3.0), (Cell.missing, 9.0))
  expect (model.predict([cell]) - expected).abs() < 1e-12
}

test "a new category isn't treated as missing, even if missing values are the larger side" {
  known = List.filled(2, Example { cells: [:category("known")], target: 0.0 })
  gaps = List.filled(6, Example { cells: [:missing], target: 8.0 })
  model =
    fit_rounds([Column { name: "kind", kind: :categories }], known + gaps, Squared {}, 1, exact)
  expect model.predict([:category("new")]) == 0.0
}

test "a logistic model survives targets that are all the same, or perfectly separated" {
  (low, high) = each((1e-12, 1e-12), (1.0 - 1e-12, 1.0 - 1e-12), (0.0, 1.0))
  rows = series([low, high])
  model = fit(one_column, rows, rows, Logistic {}, exact).model
  expect rows.all(row => (boost.probability(model.predict(row.cells)) - row.target).abs() < 1e-9)
}

test "huge outliers are split off from either end of a column" {
  ordinary = List.filled_by(100, x => at(F64(x), F64(x % 2)))
  outliers = List.filled(20, at(each(-1.0, 100.0), 1e17))
  options = Options { learning_rate: 1.0, l2: 0.0, max_depth: 1 }
  model = fit_rounds(one_column, ordinary + outliers, Huber { width: 1.0 }, 1, options)
  expect (model.predict(outliers[0].cells) / 1e17 - 1.0).abs() < 1e-12
  expect (model.predict(ordinary[0].cells) - 0.5).abs() < 1e-12
}

test "ordinary rows are fitted under any settings that are allowed" (options: Options, seed: u32) {
  var rng = random.new(seed)
  (columns, rows) = (randomly_marked_columns(edit rng), random_examples(edit rng, 20))

  // Too few rows or too little weight for one leaf are errors of their own.
  settings = Options {
    ..options,
    min_leaf_rows: min(options.min_leaf_rows, rows.size),
    min_leaf_weight: min(options.min_leaf_weight, F64(rows.size)),
  }

  for loss in BuiltIn.all {
    suited = loss.suited(rows)
    expect fit_if_it_can_start(suited, loss, () => {
      fit_rounds(columns, suited, loss, 2, settings)
    }) succeeds
  }
}

test "any settings that are allowed give a model, or the error that they call for" (
  options: Options,
  stopping: Stopping,
  hold_out_every: AtLeastTwo,
) {
  var rng = random.new(1)
  rows = random_examples(edit rng, 20)
  training_count = rows.size - rows.size / hold_out_every
  has_too_few = training_count < options.min_leaf_rows
  has_too_little = F64(training_count) < options.min_leaf_weight

  // With a tiny learning rate, every round could be a little better than the last.
  soon = Stopping { ..stopping, max_rounds: min(stopping.max_rounds, 3) }
  _ = fit_table(tables.columns, rows, Squared {}, options, soon, hold_out_every) catch error {
    expect match error {
      :no_held_out_rows => training_count == rows.size
      :too_few_rows(needed, found) =>
        has_too_few and needed == options.min_leaf_rows and found == training_count
      :too_little_weight(needed, _) => has_too_little and needed == options.min_leaf_weight
      else => false
    }

    return
  }

  expect training_count < rows.size and not has_too_few and not has_too_little
}

const wild = [0.0, -0.0, 5e-324, 1e-160, 1.0, -1.0, 1e17, 1e154, -1e154, 1e308, -1e308]

test "extreme numbers give a model that can be saved, or else an overflow" (seed: u32) {
  var rng = random.new(seed)
  targets = wild[..rng.between(1, wild.size)]
  rows = List.filled_by(rng.between(1, 12), _ => Example {
    cells: [if rng.chance(0.2) { Cell.missing } else { :number(wild[rng.below(wild.size)]) }],
    target: targets[rng.below(targets.size)],
  })

  columns = [Column { name: "x", kind: if rng.chance(0.5) { :increasing } else { :numbers } }]
  options = Options { learning_rate: 1.0, l2: F64(rng.below(2)), min_leaf_rows: 1 }
  model = fit_rounds(columns, rows, Squared {}, 3, options) catch error {
    expect error is :overflow | :bad_slopes(_, _) and rows.any(row => row.target.abs() >= 1e154)
    return
  }

  expect json.decode<Model>(json.encode_deep(model)) == model
  expect rows.all(row => model.predict(row.cells).is_finite())
}

test "extreme weights and offsets give a model that can be saved, or else an error" (seed: u32) {
  var rng = random.new(seed)
  (weights, offsets) = (wild[..rng.between(1, wild.size)], wild[..rng.between(1, wild.size)])
  rows = [Example { cells: [:missing], target: 1.0 }] + List.filled_by(rng.below(12), _ => Example {
    cells: [:number(F64(rng.below(4)))],
    target: F64(rng.below(4)),
    weight: weights[rng.below(weights.size)].abs(),
    offset: offsets[rng.below(offsets.size)],
  })

  options = Options {
    learning_rate: 1.0,
    l2: F64(rng.below(2)),
    min_leaf_rows: 1,
    min_leaf_weight: rows[rng.below(rows.size)].weight,
  }

  fitted = fit(one_column, rows, rows, Squared {}, options, Stopping {
    max_rounds: 3,
  }) catch error {
    expect error is :overflow | :bad_slopes(_, _) | :bad_loss_value(_, _)
    expect rows.any(row => row.weight > 0.0 and max(row.weight, row.offset.abs()) >= 1e154)
    return
  }

  expect json.decode<Model>(json.encode_deep(fitted.model)) == fitted.model
  expect fitted.held_out_losses.all(loss => loss.is_finite())
}

test "leaves that are finite one by one, but not in total, don't make a prediction infinite" {
  // Each column adds 1e308, and no training row has both.
  columns = [Column { name: "a" }, Column { name: "b" }]
  rows = [(0.0, 0.0), (0.0, 0.0), (0.0, 0.0), (1.0, 0.0), (0.0, 1.0)].map(((a, b)) => Example {
    cells: [:number(a), :number(b)],
    target: 1e308 * (a + b),
  })

  loss = Huber { width: 0.1 }
  expect fit_rounds(columns, rows, loss, 1, stump) succeeds
  expect fit_rounds(columns, rows, loss, 2, stump) fails :overflow
}

// The proof that they do covers total gains from 1e-50 to 1e50.
test "shares add up to 1, however large or small the gains are" {
  var rng = random.new(1)
  scale = each(1e-160, 1e-100, 1.0, 1e100, 1e150)
  rows = random_examples(edit rng, 100).map(row => Example { ..row, target: scale * row.target })
  model = fit_rounds(tables.columns, rows, Squared {}, 3, Options { min_leaf_rows: 2 })
  var total = 0.0
  for share in model.shares { total += share }
  expect (total - 1.0).abs() <= 1e-15 and model.shares.all(share => 0.0 < share < 1.0)
}

test "an error says where the trouble is" {
  (error, message) = each(
    (FitError.bad_row(:held_out, 3, :wrong_size(1, 2)), "held-out row 3: expected 1 cell, not 2"),
    (
      FitError.bad_row(:training, 0, :not_finite("x")),
      `training row 0: the column "x" has a NaN or an infinity`,
    ),
    (FitError.bad_target(:training, 7), "training row 7: the loss can't take its target"),
    (
      FitError.bad_weight(:training, 1, -1.0),
      "training row 1: its weight is -1, but has to be finite, and 0 or more",
    ),
    (
      FitError.bad_offset(:held_out, 0, F64.infinity()),
      "held-out row 0: its offset is Infinity, but has to be finite",
    ),
    (
      FitError.no_minimum,
      "no start is best, since the loss keeps falling however far the prediction moves, as it can "
        + "when the training targets are all 0, or all 1",
    ),
    (FitError.too_few_rows(20, 4), "min_leaf_rows is 20, but training has only 4"),
    (
      FitError.too_little_weight(5.0, 4.0),
      "min_leaf_weight is 5, but the training rows weigh only 4",
    ),
  )

  expect "{error}" == message
}
