// Laws that compare two calls, or follow from what a call claims. This file is only here for its
// proofs.

import ./boost { fit, fit_rounds, fit_table }
import ./src/booster { Booster, only_counted_rows_matter }
import ./src/division { rows_in, set_after, turn_after }
import ./src/fit_error { Source }
import ./src/held_out { mean_loss_of, row_losses }
import ./src/judge { beats, best_of_rounds, is_unchanged, row_losses_at, total_change }
import ./src/loss { Logistic, Loss, Poisson }
import ./src/model { Model, highest_sum, lowest_sum, sum_of_leaves }
import ./src/rows { Cell, Column, Example, counted }
import ./src/settings { AtLeastTwo, Options, Stopping }
import ./src/shares { gain_is_positive, shares_add_up, total_gain }
import ./src/sums { float_sum }
import ./src/tree { Tree, range_is_finite }

// With other held-out rows, a fit may keep more or fewer trees, but never different ones.
pub proof fn held_out_rows_change_no_tree(
  columns: [Column],
  training: [Example],
  held_out: [Example],
  other_held_out: [Example],
  loss: any Loss,
  options: Options,
  stopping: Stopping,
) {
  claim if fit(columns, training, held_out, loss, options, stopping) returns one
      and fit(columns, training, other_held_out, loss, options, stopping) returns other {
    identical(one.model.start, other.model.start)
      and every at in 0..min(one.model.trees.size, other.model.trees.size) {
        identical(one.model.trees[at], other.model.trees[at])
      }
  }
}

// Each loss that `fit` reports is that of a model with that many trees, and none that has more
// trees than the one that it returns beats that one.
pub proof fn no_later_round_beats_the_model(
  columns: [Column],
  training: [Example],
  held_out: [Example],
  loss: any Loss,
  options: Options,
  stopping: Stopping,
  round: Size,
) {
  claim if fit(columns, training, held_out, loss, options, stopping) returns fitted
      and round < fitted.held_out_losses.size
      and fit_rounds(columns, training, loss, round, options) returns rival {
    kept = row_losses(fitted.model.start, fitted.model.trees, counted(held_out), loss)
    identical(fitted.held_out_losses[round], mean_loss_of(rival.start, rival.trees, held_out, loss))
      and if round > fitted.model.trees.size {
        not beats(row_losses(rival.start, rival.trees, counted(held_out), loss), kept)
      }
  }

  if fit(columns, training, held_out, loss, options, stopping) returns fitted
      and Booster.new(columns, training, loss, options) returns first {
    best_round_keeps_the_lead(first, fitted.held_out_losses.size - 1, counted(held_out), loss)
  }
}

proof fn best_round_keeps_the_lead(first: Booster, last: Int, held_out: [Example], loss: any Loss) {
  spec best = best_of_rounds(first, last, held_out, loss)

  claim every later in best + 1..last + 1 {
    not beats(
      row_losses_at(first, later, held_out, loss),
      row_losses_at(first, best, held_out, loss),
    )
  }

  if last > 0 { best_round_keeps_the_lead(first, last - 1, held_out, loss) }
}

// If no row does worse, then a round wins just when some row does better, however large the losses
// of the others are.
pub proof fn no_loss_hides_a_gain(by_row: [F64], rival: [F64]) {
  require by_row.size == rival.size
  require every row, loss in by_row { is_unchanged(loss, rival[row]) or loss < rival[row] }

  claim beats(by_row, rival) == any row, loss in by_row { not is_unchanged(loss, rival[row]) }
  claim total_change(by_row, rival) <= 0.0

  if by_row.size > 0 {
    no_loss_hides_a_gain(by_row[..by_row.size - 1], rival[..rival.size - 1])
  }
}

// Two tables that differ only in their rows of weight 0 get the same model and the same losses.
pub proof fn rows_of_weight_0_change_no_fit(
  columns: [Column],
  training: [Example],
  other_training: [Example],
  held_out: [Example],
  other_held_out: [Example],
  loss: any Loss,
  options: Options,
  stopping: Stopping,
) {
  require identical(counted(training), counted(other_training))
  require identical(counted(held_out), counted(other_held_out))

  claim if fit(columns, training, held_out, loss, options, stopping) returns one
      and fit(columns, other_training, other_held_out, loss, options, stopping) returns other {
    identical(one, other)
  }

  only_counted_rows_matter(columns, training, other_training, loss, options)
}

pub proof fn rows_of_weight_0_change_no_refit(
  columns: [Column],
  training: [Example],
  other_training: [Example],
  loss: any Loss,
  rounds: Size,
  options: Options,
) {
  require identical(counted(training), counted(other_training))

  claim if fit_rounds(columns, training, loss, rounds, options) returns one
      and fit_rounds(columns, other_training, loss, rounds, options) returns other {
    identical(one, other)
  }

  only_counted_rows_matter(columns, training, other_training, loss, options)
}

// With no rows of weight 0, `fit_table` holds out the Nth row, the 2Nth and so on.
pub proof fn every_nth_row_is_held_out(examples: [Example], n: AtLeastTwo) {
  require every example in examples { example.weight != 0.0 }

  claim rows_in(:held_out, examples, n).size == examples.size / n
  claim every at, example in rows_in(:held_out, examples, n) {
    identical(example, examples[(at + 1) * n - 1])
  }

  if examples.size > 0 { every_nth_row_is_held_out(examples[..examples.size - 1], n) }
}

// A row that `fit_table` holds out isn't trained on, so another in its place changes no tree.
pub proof fn held_out_row_changes_no_tree_of_a_table(
  columns: [Column],
  examples: List<Example>,
  other_examples: List<Example>,
  loss: any Loss,
  options: Options,
  stopping: Stopping,
  n: AtLeastTwo,
) {
  require differ_only_where_held_out(examples, other_examples, n)

  claim if fit_table(columns, examples, loss, options, stopping, n) returns one
      and fit_table(columns, other_examples, loss, options, stopping, n) returns other {
    identical(one.model.start, other.model.start)
      and every at in 0..min(one.model.trees.size, other.model.trees.size) {
        identical(one.model.trees[at], other.model.trees[at])
      }
  }

  training_rows_are_the_same(examples, other_examples, n)
}

spec fn differ_only_where_held_out(examples: [Example], others: [Example], n: Int) -> Bool {
  examples.size == others.size and every place, example in examples {
    (example.weight != 0.0) == (others[place].weight != 0.0)
      and (set_after(examples[..place], n) is :held_out or identical(example, others[place]))
  }
}

proof fn training_rows_are_the_same(examples: [Example], others: [Example], n: AtLeastTwo) {
  require differ_only_where_held_out(examples, others, n)

  claim turn_after(examples) == turn_after(others)
  claim identical(rows_in(:training, examples, n), rows_in(:training, others, n))

  if examples.size > 0 {
    training_rows_are_the_same(examples[..examples.size - 1], others[..others.size - 1], n)
  }
}

pub proof fn rows_of_weight_0_change_no_fit_of_a_table(
  columns: [Column],
  examples: List<Example>,
  other_examples: List<Example>,
  loss: any Loss,
  options: Options,
  stopping: Stopping,
  n: AtLeastTwo,
) {
  require identical(without_weight_0(examples), without_weight_0(other_examples))

  claim if fit_table(columns, examples, loss, options, stopping, n) returns one
      and fit_table(columns, other_examples, loss, options, stopping, n) returns other {
    identical(one, other)
  }

  rows_of_weight_0_move_no_row(:training, examples, n)
  rows_of_weight_0_move_no_row(:training, other_examples, n)
  rows_of_weight_0_move_no_row(:held_out, examples, n)
  rows_of_weight_0_move_no_row(:held_out, other_examples, n)
  rows_of_weight_0_change_no_fit(
    columns,
    rows_in(:training, examples, n),
    rows_in(:training, other_examples, n),
    rows_in(:held_out, examples, n),
    rows_in(:held_out, other_examples, n),
    loss,
    options,
    stopping,
  )
}

spec fn without_weight_0(examples: [Example]) -> [Example] {
  examples.filter(example => example.weight != 0.0)
}

proof fn rows_of_weight_0_move_no_row(source: Source, examples: [Example], n: AtLeastTwo) {
  claim turn_after(examples) == turn_after(without_weight_0(examples))
  claim identical(
    counted(rows_in(source, examples, n)),
    counted(rows_in(source, without_weight_0(examples), n)),
  )

  if examples.size > 0 {
    rows_of_weight_0_move_no_row(source, examples[..examples.size - 1], n)
  }
}

// `fit` and `fit_rounds` claim that no leaf is larger than this times the learning rate.
pub proof fn log_losses_step_at_most_3() {
  claim Logistic {}.max_step() == 3.0 and Poisson {}.max_step() == 3.0
}

// A column gets no credit for a tree that was grown and then dropped, or for another's split.
pub proof fn only_kept_splits_have_shares(model: Model, column: Size) {
  require model.has_true_shares(), column < model.columns.size

  claim if model.shares[column] != 0.0 {
    any tree in model.trees { tree.splits_on(column) }
  }

  gain_is_positive(column, model.trees)
}

pub proof fn shares_add_up_to_one(model: Model) {
  require model.has_true_shares(), model.columns.size <= 1_000_000_000
  require 1e-50 <= total_gain(model.columns.size, model.trees) <= 1e50

  claim (float_sum(model.shares) - 1.0).abs() <= F64(model.columns.size) * 1e-14

  shares_add_up(model.shares, model.trees)
}

// This holds of every Model, whether it was fitted or loaded.
pub proof fn predictions_are_finite(model: Model, cells: [Cell], offset: F64) {
  claim if model.predict(cells, offset) returns prediction { prediction.is_finite() }

  // So with no offset, `predict` answers every row that fits the columns.
  claim (sum_of_leaves(model.start, model.trees, cells) + 0.0).is_finite()

  sum_is_in_range(model.start, model.trees, model.columns, cells)
}

proof fn sum_is_in_range(start: F64, trees: [Tree], columns: [Column], cells: [Cell]) {
  require start.is_finite(), every tree in trees { tree.suits(columns) }

  claim lowest_sum(start, trees) <= sum_of_leaves(start, trees, cells) <= highest_sum(start, trees)

  if trees.last() is some(last) {
    earlier = trees[..trees.size - 1]
    sum_is_in_range(start, earlier, columns, cells)
    leaf_is_in_range(last, columns, cells)
    range_is_finite(last, columns)
    (sum, leaf) = (sum_of_leaves(start, earlier, cells), last.leaf_value(cells))
    adding_keeps_order(lowest_sum(start, earlier), sum, last.lowest(), leaf)
    adding_keeps_order(sum, highest_sum(start, earlier), leaf, last.highest())
  }
}

// Whether two rows are the same, except that the second's number in `column` is at least as high.
spec fn is_raised(before: [Cell], after: [Cell], column: Int) -> Bool {
  before.size == after.size
    and 0 <= column < before.size
    and before[column] is :number(low)
    and after[column] is :number(high)
    and low <= high
    and every other in 0..before.size { other == column or identical(before[other], after[other]) }
}

// Raising a column marked as increasing never lowers a prediction, and raising one marked as
// decreasing never raises it. This holds of every Model, whether it was fitted or loaded.
pub proof fn predictions_go_one_way(
  model: Model,
  before: [Cell],
  after: [Cell],
  column: Size,
  offset: F64,
) {
  require column < model.columns.size, is_raised(before, after, column)

  claim if model.predict(before, offset) returns was and model.predict(after, offset) returns now {
    (if model.columns[column].kind is :increasing { was <= now })
      and if model.columns[column].kind is :decreasing { now <= was }
  }

  sums_go_one_way(model.start, model.trees, model.columns, before, after, column)
}

spec fn goes_one_way(column: Column, was: F64, now: F64) -> Bool {
  (if column.kind is :increasing { was <= now }) and if column.kind is :decreasing { now <= was }
}

proof fn sums_go_one_way(
  start: F64,
  trees: [Tree],
  columns: [Column],
  before: [Cell],
  after: [Cell],
  column: Size,
) {
  require column < columns.size, is_raised(before, after, column)
  require start.is_finite(), every tree in trees { tree.suits(columns) }

  claim goes_one_way(
    columns[column],
    sum_of_leaves(start, trees, before),
    sum_of_leaves(start, trees, after),
  )

  if trees.last() is some(last) {
    earlier = trees[..trees.size - 1]
    sums_go_one_way(start, earlier, columns, before, after, column)
    leaves_go_one_way(last, columns, before, after, column)
    leaf_is_in_range(last, columns, before)
    leaf_is_in_range(last, columns, after)
    (was, now) = (sum_of_leaves(start, earlier, before), sum_of_leaves(start, earlier, after))
    adding_keeps_order(was, now, last.leaf_value(before), last.leaf_value(after))
    adding_keeps_order(now, was, last.leaf_value(after), last.leaf_value(before))
  }
}

proof fn leaves_go_one_way(
  tree: Tree,
  columns: [Column],
  before: [Cell],
  after: [Cell],
  column: Size,
) {
  require column < columns.size, is_raised(before, after, column), tree.suits(columns)

  claim goes_one_way(columns[column], tree.leaf_value(before), tree.leaf_value(after))

  if tree is :split(split) {
    leaves_go_one_way(split.left, columns, before, after, column)
    leaves_go_one_way(split.right, columns, before, after, column)
    leaf_is_in_range(split.left, columns, before)
    leaf_is_in_range(split.right, columns, after)
  }
}

proof fn leaf_is_in_range(tree: Tree, columns: [Column], cells: [Cell]) {
  require tree.suits(columns)

  claim tree.leaf_value(cells).is_finite()
  claim tree.lowest() <= tree.leaf_value(cells) <= tree.highest()
}

// Rounding can make two sums equal, but can't swap them.
proof fn adding_keeps_order(a: F64, b: F64, x: F64, y: F64) {
  require x.is_finite(), y.is_finite()

  claim if a <= b and x <= y { a + x <= b + y }

  prove if a <= b { a + x <= b + x }
}
