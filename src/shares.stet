// Works out each column's share of the improvement that some trees make.

part proofs/shares

import ./fit_error { FitError }
import ./sums { float_sum }
import ./tree { Tree }

pub fn shares_of_gain(trees: [Tree], column_count: Size) -> List<F64> fails FitError {
  proved require every tree in trees { tree.has_positive_gains() }

  claim if succeeds { result.size == column_count and are_shares_of(result, trees) }

  var gains = List.filled(column_count, 0.0), total = 0.0
  for tree in trees {
    invariant gains.size == column_count

    add_gains(tree, edit gains)
  }

  for at, gain in gains {
    invariant identical(total, float_sum(gains[..at]))

    total += gain
  }

  if not total.is_finite() { fail :overflow }
  prove identical(gains, range_list(0, column_count).map(column => gain_on(column, trees)))
  prove every column in 0..column_count { gain_on(column, trees) >= 0.0 } by {
    gain_is_positive(column, trees)
  }

  proof sum_is_at_least_each(gains)
  prove every gain in gains {
    if total > 0.0 { 0.0 <= gain / total <= 1.0 }
  } by {
    part_of_whole(gain, total)
  }

  if total > 0.0 { gains.map(gain => gain / total) } else { gains }
}

// Adds the gain of each split to its column's total.
fn add_gains(tree: Tree, edit totals: [F64]) {
  claim every column, total in totals {
    identical(total, plus_gain_on(column, tree, (old totals)[column]))
  }

  :split(split) = tree else return
  totals[split.column] += split.gain
  add_gains(split.left, edit totals)
  add_gains(split.right, edit totals)
}

// The rest of this file defines terms for claims.

// Whether each share is its column's part of the gain of these trees, and of no others.
pub spec fn are_shares_of(shares: [F64], trees: [Tree]) -> Bool {
  opaque
  total = total_gain(shares.size, trees)
  total.is_finite() and every column, share in shares {
    0.0 <= share <= 1.0
      and if total > 0.0 {
        identical(share, gain_on(column, trees) / total)
      } else {
        share == 0.0 and identical(share, gain_on(column, trees))
      }
  }
}

pub spec fn total_gain(column_count: Int, trees: [Tree]) -> F64 {
  float_sum(range_list(0, column_count).map(column => gain_on(column, trees)))
}

pub spec fn gain_on(column: Int, trees: [Tree]) -> F64 {
  last = trees.last() else return 0.0
  plus_gain_on(column, last, gain_on(column, trees[..trees.size - 1]))
}

spec fn plus_gain_on(column: Int, tree: Tree, before: F64) -> F64 {
  :split(split) = tree else return before
  with_own = if split.column == column { before + split.gain } else { before }
  plus_gain_on(column, split.right, plus_gain_on(column, split.left, with_own))
}
