// Grows one tree after another from the training rows. It's never given the held-out rows, and
// keeps no trace of any row of weight 0.

part proofs/booster

import parallel
import ./bad_row { BadRow }
import ./bins { BinnedColumn, bin_column }
import ./checks { check_training }
import ./fit_error { FitError }
import ./goals { Goals }
import ./grow { Grower }
import ./histograms { Entry }
import ./loss { Loss, Slopes }
import ./model { Model, assemble, predictions_of }
import ./rows { Column, Example, counted, row_fits }
import ./settings { Options }
import ./start { best_constant }
import ./totals { Bounds }
import ./tree { Tree }

// `predictions` has what `start` and the trees so far predict for each training row, before its
// offset.
pub type Booster {
  pub readonly grower: Grower,
  goals: Goals,
  predictions: List<F64>,
  pub readonly start: F64,
  pub readonly trees: List<Tree>,
}
  claim @start.is_finite() and @goals.targets.size == @grower.training.size
  claim identical(@predictions, predictions_of(@start, @trees, @grower.training))
  claim every tree in @trees { tree.counts(@grower.training) }
  claim every tree in @trees { tree.suits(@grower.columns) and tree.has_positive_gains() }
  claim every tree in @trees { tree.has_leaves_of(@grower.options.min_leaf_rows) }

pub fn Booster.new(
  columns: [Column],
  training: [Example],
  loss: any Loss,
  options: Options,
) -> Booster fails FitError | BadRow {
  claim if succeeds {
    result.trees.is_empty() and identical(result.grower.training, counted(training))
  }

  check_training(columns, training, loss, options)
  goals = Goals.new(training)
  (row_count, total_weight) = (goals.targets.size, goals.total_weight())
  if not total_weight.is_finite() { fail :overflow }
  if total_weight < options.min_leaf_weight {
    fail :too_little_weight(options.min_leaf_weight, total_weight)
  }

  start = best_constant(loss, goals)
  binned = bin_columns(columns, training, options)
  Booster {
    grower: Grower.new(
      columns,
      binned,
      row_count,
      goals.weights,
      options,
      proof_only(counted(training)),
    ),
    goals,
    predictions: List.filled(row_count, start),
    start,
    trees: [],
  }
}

fn bin_columns(columns: [Column], training: [Example], options: Options) -> List<BinnedColumn> {
  proved require every example in training { row_fits(columns, example.cells) }

  parallel.filled_by(
    columns.size,
    at => bin_column(training, at, columns[at].kind, options.max_bins),
  )
}

pub fn Booster.add_tree(edit self, loss: any Loss) fails FitError | BadRow {
  spec limit = loss.max_step() * (old @grower).options.learning_rate

  claim if succeeds { @trees.size == (old @trees).size + 1 }
  claim if succeeds and every tree in old @trees { tree.moves_at_most(limit) } {
    every tree in @trees { tree.moves_at_most(limit) }
  }

  var entries = parallel.filled_by(@goals.targets.size, row => {
    Entry { row, slopes: @goals.checked_slopes(loss, row, @predictions[row]) }
  })

  reach = loss.max_step() * @grower.options.learning_rate
  if not reach.is_finite() and is_straight(entries) { fail :no_curvature }

  // The entries start as every training row, in order.
  prove every row, entry in entries {
    entry.row == row and identical(@grower.example(row), @grower.training[row])
  }

  tree = @grower.grow(edit entries, Bounds { low: -reach, high: reach })
  _ = add_leaves(tree, entries, edit @predictions)

  // Going by the entries' order gives each row the leaf that a prediction would.
  prove every row, example in @grower.training {
    identical(@predictions[row], (old @predictions)[row] + tree.leaf_value(example.cells))
  }

  @trees.push(tree)
}

// Whether the slopes say which way to move, but not how far. The steps would then depend only on
// l2 and the number of rows, and make a poor model with no sign of trouble.
fn is_straight(entries: [Entry]) -> Bool {
  entries.all(entry => entry.slopes.curvature == 0.0)
    and entries.any(entry => entry.slopes.slope != 0.0)
}

// Adds each leaf's value to its rows, which lead `entries` in leaf order. Returns how many there
// were.
fn add_leaves(tree: Tree, entries: [Entry], edit predictions: [F64]) -> Size {
  proved require has_distinct_rows(entries) and tree.row_count() <= entries.size
  proved require every entry in entries { entry.row < predictions.size }

  claim result == tree.row_count()
  claim every at, entry in entries {
    identical(
      predictions[entry.row],
      if at < result {
        (old predictions)[entry.row] + tree.value_at(at)
      } else {
        (old predictions)[entry.row]
      },
    )
  }

  claim every row in 0..predictions.size {
    if every entry in entries { entry.row != row } {
      identical(predictions[row], (old predictions)[row])
    }
  }

  match tree {
    :leaf(leaf) => {
      for entry in entries[..leaf.row_count] { predictions[entry.row] += leaf.value }
      leaf.row_count
    }
    :split(split) => {
      left_count = add_leaves(split.left, entries, edit predictions)
      left_count + add_leaves(split.right, entries[left_count..], edit predictions)
    }
  }
}

// Returns the model that has only the first `tree_count` trees.
pub fn Booster.model(self, tree_count: Size) -> Model fails FitError {
  assemble(@grower.columns, @start, @trees[..tree_count])
}

// The rest of this file defines terms for claims.

// What holds of every fitted model, however many trees it has.
pub spec fn is_fitted_to(
  model: Model,
  columns: [Column],
  training: [Example],
  loss: any Loss,
  options: Options,
) -> Bool {
  model.columns == columns and model.has_true_shares() and every tree in model.trees {
    tree.counts(counted(training))
      and tree.has_leaves_of(options.min_leaf_rows)
      and tree.moves_at_most(loss.max_step() * options.learning_rate)
  }
}

// Whether the model's start and each of its trees are those that boosting from this one gives.
pub spec fn Booster.leads_to(self, model: Model, loss: any Loss) -> Bool {
  identical(model.start, @start) and @grows(model.trees, loss)
}

// Whether `later` is what this one becomes by adding trees, each of which keeps to the loss's
// limit.
pub spec fn Booster.becomes(self, later: Booster, loss: any Loss) -> Bool {
  identical(@after(later.trees.size, loss), some(later))
    and @grows(later.trees, loss)
    and every tree in later.trees {
      tree.moves_at_most(loss.max_step() * @grower.options.learning_rate)
    }
}

spec fn Booster.grows(self, trees: [Tree], loss: any Loss) -> Bool {
  every round, tree in trees { identical(some(tree), @tree_of_round(round, loss)) }
}

spec fn Booster.tree_of_round(self, round: Int, loss: any Loss) -> Tree? {
  (try @after(round + 1, loss)).trees.last()
}

pub spec fn Booster.after(self, rounds: Int, loss: any Loss) -> Booster? {
  if rounds <= 0 { self } else { (try @after(rounds - 1, loss)).with_tree(loss) }
}

fn Booster.with_tree(self, loss: any Loss) -> Booster? {
  var next = copy self
  next.add_tree(loss) catch _ { return none }
  next
}

spec fn has_distinct_rows(entries: [Entry]) -> Bool {
  every later in 0..entries.size {
    every at in 0..later { entries[at].row != entries[later].row }
  }
}
