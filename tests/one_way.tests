// Columns that are marked as increasing or decreasing.

import boost {
  Column, Example, Huber, Kind, Logistic, Loss, Model, Options, Poisson, Squared, Tree, fit_rounds,
  fit_table,
}
import json
import random
import ./helpers { is_within, leaves }
import ./losses { BuiltIn, fit_if_it_can_start }
import ./tables {
  columns, house, maybe_adjusted, random_examples, randomly_marked_columns, sale, sale_columns,
}

test "a prediction only moves the way that its column is marked" (seed: u32) {
  var rng = random.new(seed)
  marked = randomly_marked_columns(edit rng)
  options = Options {
    learning_rate: 0.7,
    min_leaf_rows: 1 + rng.below(3),
    max_bins: rng.between(2, 40),
  }

  model = fit_rounds(marked, random_examples(edit rng, 80), Squared {}, 4, options)
  expect json.decode<Model>(json.encode_deep(model)) == model

  for example in random_examples(edit rng, 10) {
    for at in 0..3 {
      sweep = List.filled_by(30, step => {
        var cells = copy example.cells
        cells[at] = :number(F64(step) / 4.0 - 0.5)
        model.predict(cells)
      })

      if marked[at].kind is :increasing { expect sweep.is_sorted() }
      if marked[at].kind is :decreasing { expect sweep.reversed().is_sorted() }
    }
  }
}

test "a one-way column still learns all that goes its way" {
  (kind, sign) = each((Kind.increasing, 1.0), (Kind.decreasing, -1.0))
  targets = [0.0, 1.0, 4.0, 9.0, 16.0, 25.0]
  rows = List.filled_by(6, x => Example { cells: [:number(F64(x))], target: sign * targets[x] })
  options = Options { learning_rate: 0.5, l2: 0.0, min_leaf_rows: 1 }
  model = fit_rounds([Column { name: "x", kind }], rows, Squared {}, 40, options)
  expect rows.all(row => (model.predict(row.cells) - row.target).abs() < 1e-6)
}

// Whether each threshold on the column has all the leaves of one side at or below the other's.
fn keeps_to(tree: Tree, column: Size, kind: Kind) -> Bool {
  :split(split) = tree else return true
  (low, high) = if kind is :increasing {
    (split.left, split.right)
  } else {
    (split.right, split.left)
  }

  is_in_order = leaves(low).all(below => leaves(high).all(above => below <= above))
  (is_in_order or split.column != column or split.test is not :at_most(_))
    and keeps_to(split.left, column, kind)
    and keeps_to(split.right, column, kind)
}

fn expect_true_marks_are_free(rows: [Example], loss: any Loss, options: Options) {
  unmarked = fit_if_it_can_start(rows, loss, () => { fit_rounds(columns, rows, loss, 1, options) })
    else return

  var marked = copy columns
  for at in 0..3 {
    for kind in [Kind.increasing, :decreasing] {
      if keeps_to(unmarked.trees[0], at, kind) { marked[at].kind = kind }
    }
  }

  model = fit_rounds(marked, rows, loss, 1, options)
  expect rows.all(row => (model.predict(row.cells) - unmarked.predict(row.cells)).abs() < 1e-9)
}

// With an `l2`, a side's step isn't the average of its leaves', so this is only nearly so.
test "a mark changes nothing in a tree that would have kept to it anyway" (seed: u32) {
  var rng = random.new(seed)
  plain = random_examples(edit rng, 60)
  rows = maybe_adjusted(edit rng, plain)
  options = Options { l2: 0.0, max_depth: 2 + rng.below(3), min_leaf_rows: 2 + rng.below(6) }
  for loss in BuiltIn.all { expect_true_marks_are_free(loss.suited(rows), loss, options) }
}

// The sales' targets are `high` for an area over 130 in Hove, and a tenth of that otherwise.
// Returns the predictions for 100 and 135 in Ely, and 135 in Hove.
fn predict_jump(count: Size, high: F64, loss: any Loss, kind: Kind = :increasing) -> List<F64> {
  sign = if kind is :decreasing { -1.0 } else { 1.0 }
  rows = List.filled_by(count, n => {
    [:number(area), :category(town)] = sale(n).cells[..] else panic("it's a house")
    target = if area > 130.0 and town == "Hove" { high } else { high / 10.0 }
    Example { cells: house(sign * area, town), target }
  })

  model = fit_table(sale_columns(kind), rows, loss).model
  [(100.0, "Ely"), (135.0, "Ely"), (135.0, "Hove")].map(
    ((area, town)) => model.predict(house(sign * area, town))
  )
}

fn jumps_only_in_hove(found: [F64], high: F64) -> Bool {
  found[..2].all(in_ely => is_within(0.02, in_ely, high / 10.0)) and is_within(0.02, found[2], high)
}

test "a one-way column's jump in one town isn't given to another" {
  kind = each(Kind.increasing, Kind.decreasing)
  expect jumps_only_in_hove(predict_jump(1000, 100.0, Squared {}, kind), 100.0)
}

test "a jump stays in its own town under Poisson" {
  means = predict_jump(10_000, 100.0, Poisson {}).map(log => log.exp())
  expect jumps_only_in_hove(means, 100.0)
}

test "a jump stays in its own town under Logistic" {
  chances = predict_jump(10_000, 0.5, Logistic {}).map(log_odds => boost.probability(log_odds))
  expect jumps_only_in_hove(chances, 0.5)
}

fn price_in_hove(loss: any Loss, kind: Kind) -> F64 {
  sign = if kind is :decreasing { -1.0 } else { 1.0 }
  var rows = List.filled_by(10_000, sale)
  for edit row in rows {
    if row.cells[0] is :number(area) { row.cells[0] = :number(sign * area) }
  }

  fit_table(sale_columns(kind), rows, loss).model.predict(house(sign * 100.0, "Hove"))
}

test "a true mark costs the sales little under Squared" {
  expect is_within(0.005, price_in_hove(Squared {}, each(:increasing, :decreasing)), 400.0)
}

test "a true mark costs the sales at most a tenth under a narrow Huber" {
  expect is_within(0.1, price_in_hove(Huber { width: 1.0 }, each(:increasing, :decreasing)), 400.0)
}
