// Scores each round on the held-out rows, and decides when to stop.

import parallel
import ./fit_error { FitError }
import ./loss { Loss }
import ./model { sum_of_leaves }
import ./options { AtLeastOne }
import ./rows { Example, counted, is_counted }
import ./sums { float_sum }
import ./tree { Tree }

// Training ends after `max_rounds`, or after `patience` rounds in a row with no new best.
pub data Stopping { max_rounds: Size = 1000, patience: AtLeastOne = 20 }

// The held-out loss after each round. Round 0 has no trees, so `best_round` is also a tree count.
pub type Scores { pub readonly losses: List<F64>, pub readonly best_round: Size }
  claim is_first_lowest(@losses, @best_round)

pub spec fn is_first_lowest(losses: [F64], round: Int) -> Bool {
  0 <= round < losses.size
    and (every other in 0..losses.size { losses[round] <= losses[other] })
    and every earlier in 0..round { losses[round] < losses[earlier] }
}

pub fn Scores.new(loss: F64) -> Scores {
  require loss.is_finite()

  Scores { losses: [loss], best_round: 0 }
}

pub fn Scores.add(edit self, loss: F64) {
  require loss.is_finite()

  if loss < @losses[@best_round] { @best_round = @losses.size }
  @losses.push(loss)
}

pub fn Scores.should_stop(self, stopping: Stopping) -> Bool {
  claim result == is_time_to_stop(@losses, stopping)

  last_round = @losses.size - 1
  last_round >= stopping.max_rounds or last_round - @best_round >= stopping.patience
}

// Brings the held-out rows' predictions up to date with one more tree.
pub fn apply_tree(tree: Tree, held_out: [Example], edit predictions: [F64]) {
  proved require predictions.size == held_out.size

  claim every row, prediction in predictions {
    identical(prediction, (old predictions)[row] + tree.leaf_value(held_out[row].cells))
  }

  predictions.parallel_each((row, edit prediction) => {
    prediction += tree.value_for(held_out[row].cells)
  })
}

// Returns the held-out rows' total weight.
pub fn weigh(held_out: [Example]) -> F64 {
  claim identical(result, total_weight(counted(held_out)))

  var weight = 0.0
  for row, example in held_out {
    invariant identical(weight, total_weight(counted(held_out[..row])))

    if is_counted(example) { weight += example.weight }
  }

  weight
}

// `predictions` are those of the model with this start and these trees, without the rows' offsets.
pub fn mean_loss(
  loss: any Loss,
  held_out: [Example],
  weight: F64,
  predictions: [F64],
  model: ProofOnly<(F64, List<Tree>)>,
) -> F64 fails FitError {
  proved require identical(predictions, predictions_of(model.0, model.1, held_out))
  proved require identical(weight, total_weight(counted(held_out)))

  claim if succeeds {
    identical(result, mean_loss_of(model.0, model.1, held_out, loss))
  }

  values = parallel.filled_by(held_out.size, row => {
    example = held_out[row]
    if not is_counted(example) { return 0.0 }
    example.weight * loss.value(example.target, predictions[row] + example.offset)
  })

  var total = 0.0
  for row, value in values {
    invariant identical(total, total_loss(model.0, model.1, counted(held_out[..row]), loss))

    // So adding 0 for a row that isn't counted changes no bit.
    invariant not identical(total, -0.0)

    if not value.is_finite() {
      // The loss isn't to blame if it only overflowed once it was weighted.
      prediction = predictions[row] + held_out[row].offset
      if loss.value(held_out[row].target, prediction).is_finite() { fail :overflow }
      fail :bad_loss_value(row, prediction)
    }

    proof one_more_loss(model.0, model.1, held_out[..row + 1], loss)
    total += value
  }

  mean = total / weight
  if not (mean.is_finite() and weight.is_finite()) { fail :overflow }
  mean
}

// The rest of this file defines terms for claims.

pub spec fn is_time_to_stop(losses: [F64], stopping: Stopping) -> Bool {
  opaque
  losses.size > stopping.max_rounds
    or any best in 0..losses.size - stopping.patience { is_first_lowest(losses, best) }
}

// Whether it wasn't time to stop at any round before the last.
pub spec fn never_overran(losses: [F64], stopping: Stopping) -> Bool {
  if losses.size <= 1 { return true }
  earlier = losses[..losses.size - 1]
  never_overran(earlier, stopping) and not is_time_to_stop(earlier, stopping)
}

// The held-out rows' weighted mean loss, under what a model with this start and these trees
// predicts.
pub spec fn mean_loss_of(start: F64, trees: [Tree], held_out: [Example], loss: any Loss) -> F64 {
  opaque
  total_loss(start, trees, counted(held_out), loss) / total_weight(counted(held_out))
}

pub spec fn predictions_of(start: F64, trees: [Tree], examples: [Example]) -> [F64] {
  examples.map(example => sum_of_leaves(start, trees, example.cells))
}

spec fn total_loss(start: F64, trees: [Tree], examples: [Example], loss: any Loss) -> F64 {
  float_sum(examples.map(example => {
    prediction = sum_of_leaves(start, trees, example.cells) + example.offset
    example.weight * loss.value(example.target, prediction)
  }))
}

pub spec fn total_weight(examples: [Example]) -> F64 {
  float_sum(examples.map(example => example.weight))
}

proof fn one_more_loss(start: F64, trees: [Tree], examples: [Example], loss: any Loss) {
  require examples.size > 0

  spec last = examples[examples.size - 1]
  spec before = total_loss(start, trees, counted(examples[..examples.size - 1]), loss)

  claim identical(
    total_loss(start, trees, counted(examples), loss),
    if last.weight > 0.0 {
      before
        + last.weight * loss.value(
          last.target,
          sum_of_leaves(start, trees, last.cells) + last.offset,
        )
    } else {
      before
    },
  )
}
