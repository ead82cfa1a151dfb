// Keeps the held-out rows' predictions up to date as trees are added, and works out their losses.

import parallel
import ./bad_row { BadRow }
import ./fit_error { FitError }
import ./loss { Loss }
import ./model { predictions_of, sum_of_leaves }
import ./rows { Example, counted, is_counted }
import ./sums { float_sum }
import ./tree { Tree }

// `predictions` has what `start` and `trees` predict for each row, before its offset.
pub type HeldOut {
  pub readonly examples: [Example],
  weight: F64,
  predictions: List<F64>,
  pub readonly start: ProofOnly<F64>,
  pub readonly trees: ProofOnly<List<Tree>>,
}
  claim identical(@weight, total_weight(counted(@examples)))
  claim identical(@predictions, predictions_of(@start, @trees, @examples))

// One round's loss. `by_row` has the weight times the loss of each row that's counted.
pub data RoundLoss { mean: F64, by_row: List<F64> }

pub fn HeldOut.new(examples: [Example], start: F64) -> HeldOut {
  claim identical(result.examples, examples)
  claim identical(result.start, start) and result.trees.is_empty()

  var weight = 0.0
  for example in examples {
    if is_counted(example) { weight += example.weight }
  }

  predictions = List.filled(examples.size, start)
  HeldOut { examples, weight, predictions, start: proof_only(start), trees: proof_only([]) }
}

pub fn HeldOut.add_tree(edit self, tree: Tree) {
  claim identical(@examples, old @examples) and identical(@start, old @start)
  claim identical(@trees, old @trees + [tree])

  add_leaves(tree, @examples, edit @predictions)
  @trees = proof_only(@trees + [tree])
}

fn add_leaves(tree: Tree, examples: [Example], edit predictions: [F64]) {
  proved require predictions.size == examples.size

  claim every row, prediction in predictions {
    identical(prediction, (old predictions)[row] + tree.leaf_value(examples[row].cells))
  }

  predictions.parallel_each((row, edit prediction) => {
    prediction += tree.value_for(examples[row].cells)
  })
}

pub fn HeldOut.round_loss(self, loss: any Loss) -> RoundLoss fails FitError | BadRow {
  claim if succeeds {
    identical(result.mean, mean_loss_of(@start, @trees, @examples, loss))
      and identical(result.by_row, row_losses(@start, @trees, counted(@examples), loss))
  }

  values = parallel.filled_by(@examples.size, row => {
    example = @examples[row]
    if not is_counted(example) { return 0.0 }
    example.weight * loss.value(example.target, @predictions[row] + example.offset)
  })

  var total = 0.0, by_row = List<F64>()
  for row, value in values {
    invariant identical(by_row, row_losses(@start, @trees, counted(@examples[..row]), loss))
    invariant identical(total, float_sum(by_row))

    example = @examples[row]
    if not is_counted(example) { continue }
    if not value.is_finite() {
      // The loss isn't to blame if it only overflowed once it was weighted.
      prediction = @predictions[row] + example.offset
      if loss.value(example.target, prediction).is_finite() { fail :overflow }
      fail BadRow { source: :held_out, number: :among_all(row), flaw: :loss_value(prediction) }
    }

    total += value
    by_row.push(value)
  }

  mean = total / @weight
  if not (mean.is_finite() and @weight.is_finite()) { fail :overflow }
  RoundLoss { mean, by_row }
}

// The rest of this file defines terms for claims.

// The held-out rows' weighted mean loss, under what a model with this start and these trees
// predicts.
pub spec fn mean_loss_of(start: F64, trees: [Tree], held_out: [Example], loss: any Loss) -> F64 {
  opaque
  float_sum(row_losses(start, trees, counted(held_out), loss)) / total_weight(counted(held_out))
}

pub spec fn row_losses(start: F64, trees: [Tree], examples: [Example], loss: any Loss) -> [F64] {
  opaque
  examples.map(example => {
    prediction = sum_of_leaves(start, trees, example.cells) + example.offset
    example.weight * loss.value(example.target, prediction)
  })
}

spec fn total_weight(examples: [Example]) -> F64 {
  float_sum(examples.map(example => example.weight))
}
