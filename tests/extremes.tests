// Fits to rows whose numbers or trees are as large or as small as they can be.

import boost {
  Cell, Column, Example, Huber, Logistic, Model, Options, Squared, Stopping, Tree, fit, fit_rounds,
}
import json
import random
import ./helpers { exact, stump }
import ./tables { at, one_column, random_examples, series }

fn depth(tree: Tree) -> Int {
  if tree is :split(split) { 1 + max(depth(split.left), depth(split.right)) } else { 0 }
}

test "the deepest tree reads back from JSON" {
  // With alternating targets, each split takes just one row off an end.
  rows = List.filled_by(40, x => at(F64(x), F64(x % 2)))
  options = Options { ..exact, max_depth: 24 }
  model = fit_rounds(one_column, rows, Squared {}, 3, options)
  expect model.trees.any(tree => depth(tree) == 24)
  expect json.decode<Model>(json.encode_deep(model)) == model
}

test "a logistic model survives targets that are all the same, or perfectly separated" {
  (low, high) = each((1e-12, 1e-12), (1.0 - 1e-12, 1.0 - 1e-12), (0.0, 1.0))
  rows = series([low, high])
  model = fit(one_column, rows, rows, Logistic {}, exact).model
  expect rows.all(row => (boost.probability(model.predict(row.cells)) - row.target).abs() < 1e-9)
}

test "huge outliers are split off from either end of a column" {
  ordinary = List.filled_by(100, x => at(F64(x), F64(x % 2)))
  outliers = List.filled(20, at(each(-1.0, 100.0), 1e17))
  options = Options { learning_rate: 1.0, l2: 0.0, max_depth: 1 }
  model = fit_rounds(one_column, ordinary + outliers, Huber { width: 1.0 }, 1, options)
  expect (model.predict(outliers[0].cells) / 1e17 - 1.0).abs() < 1e-12
  expect (model.predict(ordinary[0].cells) - 0.5).abs() < 1e-12
}

const wild = [0.0, -0.0, 5e-324, 1e-160, 1.0, -1.0, 1e17, 1e154, -1e154, 1e308, -1e308]

test "extreme numbers give a model that can be saved, or else an overflow" (seed: u32) {
  var rng = random.new(seed)
  targets = wild[..rng.between(1, wild.size)]
  rows = List.filled_by(rng.between(1, 12), _ => Example {
    cells: [if rng.chance(0.2) { Cell.missing } else { :number(wild[rng.below(wild.size)]) }],
    target: targets[rng.below(targets.size)],
  })

  columns = [Column { name: "x", kind: if rng.chance(0.5) { :increasing } else { :numbers } }]
  options = Options { learning_rate: 1.0, l2: F64(rng.below(2)), min_leaf_rows: 1 }
  model = fit_rounds(columns, rows, Squared {}, 3, options) catch error {
    expect error is :overflow | :bad_slopes(_, _) and rows.any(row => row.target.abs() >= 1e154)
    return
  }

  expect json.decode<Model>(json.encode_deep(model)) == model
  expect rows.all(row => model.predict(row.cells).is_finite())
}

test "extreme weights and offsets give a model that can be saved, or else an error" (seed: u32) {
  var rng = random.new(seed)
  (weights, offsets) = (wild[..rng.between(1, wild.size)], wild[..rng.between(1, wild.size)])
  rows = [Example { cells: [:missing], target: 1.0 }] + List.filled_by(rng.below(12), _ => Example {
    cells: [:number(F64(rng.below(4)))],
    target: F64(rng.below(4)),
    weight: weights[rng.below(weights.size)].abs(),
    offset: offsets[rng.below(offsets.size)],
  })

  options = Options {
    learning_rate: 1.0,
    l2: F64(rng.below(2)),
    min_leaf_rows: 1,
    min_leaf_weight: rows[rng.below(rows.size)].weight,
  }

  fitted = fit(one_column, rows, rows, Squared {}, options, Stopping {
    max_rounds: 3,
  }) catch error {
    expect error is :overflow | :bad_slopes(_, _) | :bad_loss_value(_, _)
    expect rows.any(row => row.weight > 0.0 and max(row.weight, row.offset.abs()) >= 1e154)
    return
  }

  expect json.decode<Model>(json.encode_deep(fitted.model)) == fitted.model
  expect fitted.held_out_losses.all(loss => loss.is_finite())
}

test "leaves that are finite one by one, but not in total, don't make a prediction infinite" {
  // Each column adds 1e308, and no training row has both.
  columns = [Column { name: "a" }, Column { name: "b" }]
  rows = [(0.0, 0.0), (0.0, 0.0), (0.0, 0.0), (1.0, 0.0), (0.0, 1.0)].map(((a, b)) => Example {
    cells: [:number(a), :number(b)],
    target: 1e308 * (a + b),
  })

  loss = Huber { width: 0.1 }
  expect fit_rounds(columns, rows, loss, 1, stump) succeeds
  expect fit_rounds(columns, rows, loss, 2, stump) fails :overflow
}

// The proof that they do covers total gains from 1e-50 to 1e50.
test "shares add up to 1, however large or small the gains are" {
  var rng = random.new(1)
  scale = each(1e-160, 1e-100, 1.0, 1e100, 1e150)
  rows = random_examples(edit rng, 100).map(row => Example { ..row, target: scale * row.target })
  model = fit_rounds(tables.columns, rows, Squared {}, 3, Options { min_leaf_rows: 2 })
  var total = 0.0
  for share in model.shares { total += share }
  expect (total - 1.0).abs() <= 1e-15 and model.shares.all(share => 0.0 < share < 1.0)
}

test "gains that are finite one by one, but not in total, don't make a share NaN" {
  options = Options { ..exact, learning_rate: 0.5 }
  rows = series([-1.8e154, 1.8e154])
  expect fit_rounds(one_column, rows, Squared {}, 1, options).shares == [1.0]
  expect fit_rounds(one_column, rows, Squared {}, 2, options) fails :overflow
}
