// Scores each round on the held-out rows, and decides when to stop.

import parallel
import ./fit_error { FitError }
import ./loss { Loss }
import ./options { AtLeastOne }
import ./rows { Example }
import ./start { parts_in_a_sum }
import ./tree { Tree }

// Training ends after `max_rounds`, or after `patience` rounds in a row with no new best.
pub data Stopping { max_rounds: Size = 1000, patience: AtLeastOne = 20 }

// The held-out loss after each round. Round 0 has no trees, so `best_round` is also a tree count.
pub type Scores { pub readonly losses: List<F64>, pub readonly best_round: Size }
  claim is_first_lowest(@losses, @best_round)

pub spec fn is_first_lowest(losses: [F64], round: Int) -> Bool {
  0 <= round < losses.size
    and (every other in 0..losses.size { losses[round] <= losses[other] })
    and every earlier in 0..round { losses[round] < losses[earlier] }
}

pub fn Scores.new(loss: F64) -> Scores {
  require loss.is_finite()

  Scores { losses: [loss], best_round: 0 }
}

pub fn Scores.add(edit self, loss: F64) {
  require loss.is_finite()

  if loss < @losses[@best_round] { @best_round = @losses.size }
  @losses.push(loss)
}

pub fn Scores.should_stop(self, stopping: Stopping) -> Bool {
  last_round = @losses.size - 1
  last_round >= stopping.max_rounds or last_round - @best_round >= stopping.patience
}

// Brings the held-out rows' predictions up to date with one more tree.
pub fn apply_tree(tree: Tree, held_out: [Example], edit predictions: [F64]) {
  predictions.parallel_each((row, edit prediction) => {
    prediction += tree.value_for(held_out[row].cells)
  })
}

pub fn mean_loss(loss: any Loss, held_out: [Example], predictions: [F64]) -> F64 fails FitError {
  total = parallel.fold(
    held_out.size,
    parts_in_a_sum,
    0.0,
    (edit sum, row) => {
      value = loss.value(held_out[row].target, predictions[row])
      if not value.is_finite() { fail FitError.bad_loss_value(row, predictions[row]) }
      sum += value
    },
    (edit sum, take later) => { sum += later },
  )

  if not total.is_finite() { fail :overflow }
  total / F64(held_out.size)
}
