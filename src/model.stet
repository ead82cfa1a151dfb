// A fitted model, which predicts a starting value plus one leaf of each tree.

import json { Json }
import ./fit_error { FitError }
import ./rows { Cell, Column, Example, RowError, check_row, row_fits }
import ./shares { are_shares_of, shares_of_gain }
import ./tree { Tree, range_is_finite }

// `shares` has each column's part of the trees' total gain. They add up to 1, or are all 0 if no
// tree has a split.
pub type Model {
  pub readonly columns: List<Column>,
  pub readonly start: F64,
  pub readonly trees: List<Tree>,
  pub readonly shares: List<F64>,
}
  claim @start.is_finite() and @shares.size == @columns.size
  claim every share in @shares { share.is_finite() }
  claim every tree in @trees { tree.suits(@columns) }
  claim lowest_sum(@start, @trees).is_finite() and highest_sum(@start, @trees).is_finite()

// A model as it's written in JSON or any other format, before it has been checked.
pub data Saved { columns: List<Column>, start: F64, trees: List<Tree>, shares: List<F64> }

pub Model is Json

pub Model is StandIn {
  fn stand_in(self) -> Saved {
    Saved { columns: @columns, start: @start, trees: @trees, shares: @shares }
  }

  rejection = "must have only finite numbers and sums, and trees and shares that suit its columns"

  fn from_stand_in(take saved: Saved) -> Model? {
    Saved { columns, start, trees, shares } = take saved
    if not start.is_finite() or shares.size != columns.size { return none }
    if not shares.all(share => share.is_finite()) { return none }
    if not can_predict(columns, start, trees) { return none }
    Model { columns, start, trees, shares }
  }
}

pub fn assemble(take columns: List<Column>, start: F64, take trees: List<Tree>) -> Model
    fails FitError {
  proved require start.is_finite()
  proved require every tree in trees { tree.suits(columns) and tree.has_positive_gains() }

  if not can_predict(columns, start, trees) { fail :overflow }
  shares = shares_of_gain(trees, columns.size)
  Model { columns, start, trees, shares }
}

// Whether the trees suit the columns, and no choice of a leaf from each adds up to an infinity.
fn can_predict(columns: [Column], start: F64, trees: [Tree]) -> Bool {
  proved require start.is_finite()

  claim result
    == ((every tree in trees { tree.suits(columns) })
      and lowest_sum(start, trees).is_finite()
      and highest_sum(start, trees).is_finite())

  var low = start, high = start
  for at, tree in trees {
    invariant low == lowest_sum(start, trees[..at]) and high == highest_sum(start, trees[..at])

    (lowest, highest) = tree.checked_range(columns) else return false
    proof range_is_finite(tree, columns)
    low += lowest
    high += highest
  }

  low.is_finite() and high.is_finite()
}

// Takes a cell for each of the model's columns, in their order. The offset is added last.
pub fn Model.predict(self, cells: [Cell], offset: F64 = 0.0) -> F64 fails RowError {
  spec sum = sum_of_leaves(@start, @trees, cells) + offset

  claim succeeds == (row_fits(@columns, cells) and offset.is_finite() and sum.is_finite())
  claim if succeeds { identical(result, sum) }

  check_row(@columns, cells)
  if not offset.is_finite() { fail :bad_offset }

  var prediction = @start
  for tree in @trees { prediction += tree.value_for(cells) }
  prediction += offset
  if not prediction.is_finite() { fail :overflow }

  prediction
}

pub spec fn sum_of_leaves(start: F64, trees: [Tree], cells: [Cell]) -> F64 {
  last = trees.last() else return start
  sum_of_leaves(start, trees[..trees.size - 1], cells) + last.leaf_value(cells)
}

pub spec fn predictions_of(start: F64, trees: [Tree], examples: [Example]) -> [F64] {
  examples.map(example => sum_of_leaves(start, trees, example.cells))
}

pub spec fn lowest_sum(start: F64, trees: [Tree]) -> F64 {
  last = trees.last() else return start
  lowest_sum(start, trees[..trees.size - 1]) + last.lowest()
}

pub spec fn highest_sum(start: F64, trees: [Tree]) -> F64 {
  last = trees.last() else return start
  highest_sum(start, trees[..trees.size - 1]) + last.highest()
}

// This holds of a fitted model. A loaded one has the gains and the shares that were written.
pub spec fn Model.has_true_shares(self) -> Bool {
  are_shares_of(@shares, @trees) and every tree in @trees { tree.has_positive_gains() }
}
