// Scores each round on the held-out rows, and decides when to stop.

import parallel
import ./fit_error { FitError }
import ./loss { Loss }
import ./model { sum_of_leaves }
import ./rows { Example, counted, is_counted }
import ./settings { Stopping }
import ./sums { float_sum }
import ./tree { Tree }

// One round's held-out loss. `by_row` has the weight times the loss of each row that's counted.
pub data Score { mean: F64, by_row: List<F64> }

// The mean held-out loss after each round. Round 0 has no trees, so `best_round` is also a tree
// count.
pub type Scores {
  pub readonly losses: List<F64>,
  pub readonly best_round: Size,
  pub readonly best_by_row: List<F64>,
}
  claim @best_round < @losses.size

// Working out a row's loss rounds it a few times, which can move it by up to about this part.
const loss_rounding = 1e-15

pub fn Scores.new(take score: Score) -> Scores {
  Scores { losses: [score.mean], best_round: 0, best_by_row: score.by_row }
}

pub fn Scores.add(edit self, take score: Score) {
  require score.by_row.size == @best_by_row.size

  @losses.push(score.mean)
  if is_better(score.by_row, @best_by_row) {
    @best_round = @losses.size - 1
    @best_by_row = score.by_row
  }
}

// This compares the rounds a row at a time, since one huge loss would swallow the others in a mean.
fn is_better(by_row: [F64], rival: [F64]) -> Bool {
  proved require by_row.size == rival.size

  claim result == beats(by_row, rival)

  var total = 0.0
  for row, loss in by_row {
    invariant identical(total, total_change(by_row[..row], rival[..row]))

    total += change(loss, rival[row])
  }

  total < 0.0
}

// A huge loss can jump by a rounding error that's more than all the other rows gain.
fn change(loss: F64, before: F64) -> F64 {
  if (loss - before).abs() <= loss_rounding * before.abs() { 0.0 } else { loss - before }
}

pub fn Scores.should_stop(self, stopping: Stopping) -> Bool {
  claim result == is_time_to_stop(@losses.size - 1, @best_round, stopping)

  last_round = @losses.size - 1
  last_round >= stopping.max_rounds or last_round - @best_round >= stopping.patience
}

// Brings the held-out rows' predictions up to date with one more tree.
pub fn apply_tree(tree: Tree, held_out: [Example], edit predictions: [F64]) {
  proved require predictions.size == held_out.size

  claim every row, prediction in predictions {
    identical(prediction, (old predictions)[row] + tree.leaf_value(held_out[row].cells))
  }

  predictions.parallel_each((row, edit prediction) => {
    prediction += tree.value_for(held_out[row].cells)
  })
}

// Returns the held-out rows' total weight.
pub fn weigh(held_out: [Example]) -> F64 {
  claim identical(result, total_weight(counted(held_out)))

  var weight = 0.0
  for row, example in held_out {
    invariant identical(weight, total_weight(counted(held_out[..row])))

    if is_counted(example) { weight += example.weight }
  }

  weight
}

// `predictions` are those of the model with this start and these trees, without the rows' offsets.
pub fn score(
  loss: any Loss,
  held_out: [Example],
  weight: F64,
  predictions: [F64],
  model: ProofOnly<(F64, List<Tree>)>,
) -> Score fails FitError {
  proved require identical(predictions, predictions_of(model.0, model.1, held_out))
  proved require identical(weight, total_weight(counted(held_out)))

  claim if succeeds {
    identical(result.mean, mean_loss_of(model.0, model.1, held_out, loss))
      and identical(result.by_row, row_losses(model.0, model.1, counted(held_out), loss))
  }

  values = parallel.filled_by(held_out.size, row => {
    example = held_out[row]
    if not is_counted(example) { return 0.0 }
    example.weight * loss.value(example.target, predictions[row] + example.offset)
  })

  var total = 0.0, by_row = List<F64>()
  for row, value in values {
    invariant identical(by_row, row_losses(model.0, model.1, counted(held_out[..row]), loss))
    invariant identical(total, float_sum(by_row))

    if not is_counted(held_out[row]) { continue }
    if not value.is_finite() {
      // The loss isn't to blame if it only overflowed once it was weighted.
      prediction = predictions[row] + held_out[row].offset
      if loss.value(held_out[row].target, prediction).is_finite() { fail :overflow }
      fail :bad_loss_value(row, prediction)
    }

    total += value
    by_row.push(value)
  }

  mean = total / weight
  if not (mean.is_finite() and weight.is_finite()) { fail :overflow }
  Score { mean, by_row }
}

// The rest of this file defines terms for claims.

pub spec fn is_time_to_stop(round: Int, best_round: Int, stopping: Stopping) -> Bool {
  round >= stopping.max_rounds or round >= best_round + stopping.patience
}

// Whether the changes in the rows' losses, from the rival round to this one, add up to a fall.
pub spec fn beats(by_row: [F64], rival: [F64]) -> Bool {
  opaque
  total_change(by_row, rival) < 0.0
}

pub spec fn total_change(by_row: [F64], rival: [F64]) -> F64 {
  loss = by_row.last() else return 0.0
  before = rival.last() else return 0.0
  total_change(by_row[..by_row.size - 1], rival[..rival.size - 1])
    + if is_unchanged(loss, before) { 0.0 } else { loss - before }
}

pub spec fn is_unchanged(loss: F64, before: F64) -> Bool {
  (loss - before).abs() <= 1e-15 * before.abs()
}

// The held-out rows' weighted mean loss, under what a model with this start and these trees
// predicts.
pub spec fn mean_loss_of(start: F64, trees: [Tree], held_out: [Example], loss: any Loss) -> F64 {
  opaque
  float_sum(row_losses(start, trees, counted(held_out), loss)) / total_weight(counted(held_out))
}

pub spec fn predictions_of(start: F64, trees: [Tree], examples: [Example]) -> [F64] {
  examples.map(example => sum_of_leaves(start, trees, example.cells))
}

pub spec fn row_losses(start: F64, trees: [Tree], examples: [Example], loss: any Loss) -> [F64] {
  opaque
  examples.map(example => {
    prediction = sum_of_leaves(start, trees, example.cells) + example.offset
    example.weight * loss.value(example.target, prediction)
  })
}

pub spec fn total_weight(examples: [Example]) -> F64 {
  float_sum(examples.map(example => example.weight))
}
