// Judges each round by the held-out rows, and decides when to stop. It only reads the Booster, so
// those rows can't influence a tree.

import ./bad_row { BadRow }
import ./booster { Booster }
import ./fit_error { FitError }
import ./held_out { HeldOut, RoundLoss, mean_loss_of, row_losses }
import ./loss { Loss }
import ./rows { Example, counted }
import ./settings { Stopping }
import ./tree { Tree }

// `mean_losses` has an item for each round. Round 0 has no trees, so `best_round` is also a tree
// count.
pub type Judge {
  pub readonly first: ProofOnly<Booster>,
  pub readonly held_out: HeldOut,
  pub readonly stopping: Stopping,
  pub readonly mean_losses: List<F64>,
  pub readonly best_round: Size,
  best_by_row: List<F64>,
}
  claim @best_round < @mean_losses.size
  claim @best_by_row.size == counted(@held_out.examples).size

// Working out a row's loss rounds it a few times, which can move it by up to about this part.
const loss_rounding = 1e-15

// Judges round 0, from a Booster that has no trees yet.
pub fn Judge.new(examples: [Example], first: Booster, loss: any Loss, stopping: Stopping) -> Judge
    fails FitError | BadRow {
  from examples
  proved require first.trees.is_empty()

  claim if succeeds {
    result.is_for(first, examples, stopping) and result.has_seen(first, loss)
  }

  held_out = HeldOut.new(examples, first.start)
  RoundLoss { mean, by_row } = held_out.round_loss(loss)
  Judge {
    first: proof_only(first),
    held_out,
    stopping,
    mean_losses: [mean],
    best_round: 0,
    best_by_row: by_row,
  }
}

// Judges the round that added the Booster's last tree.
pub fn Judge.add_round(edit self, latest: Booster, loss: any Loss) fails FitError | BadRow {
  claim @is_for(old @first, (old @held_out).examples, old @stopping)
  claim if succeeds and (old self).is_ready_for(latest, loss) { @has_seen(latest, loss) }

  @held_out.add_tree(latest.trees[latest.trees.size - 1])
  RoundLoss { mean, by_row } = @held_out.round_loss(loss)
  @mean_losses.push(mean)
  if is_better(by_row, @best_by_row) {
    @best_round = @mean_losses.size - 1
    @best_by_row = by_row
  }
}

// This compares the rounds a row at a time, since one huge loss would swallow the others in a mean.
fn is_better(by_row: [F64], rival: [F64]) -> Bool {
  proved require by_row.size == rival.size

  claim result == beats(by_row, rival)

  var total = 0.0
  for row, loss in by_row {
    invariant identical(total, total_change(by_row[..row], rival[..row]))

    total += change(loss, rival[row])
  }

  total < 0.0
}

// A huge loss can jump by a rounding error that's more than all the other rows gain.
fn change(loss: F64, before: F64) -> F64 {
  if (loss - before).abs() <= loss_rounding * before.abs() { 0.0 } else { loss - before }
}

pub fn Judge.should_stop(self) -> Bool {
  claim result == is_time_to_stop(@mean_losses.size - 1, @best_round, @stopping)

  last_round = @mean_losses.size - 1
  last_round >= @stopping.max_rounds or last_round - @best_round >= @stopping.patience
}

// The rest of this file defines terms for claims. In them, `first` is a Booster with no trees, and
// a round is what it becomes with that many.

pub spec fn Judge.is_for(self, first: Booster, held_out: [Example], stopping: Stopping) -> Bool {
  identical(@first, first) and identical(@held_out.examples, held_out) and @stopping == stopping
}

// Whether it has judged each round up to the latest, and no more.
pub spec fn Judge.has_seen(self, latest: Booster, loss: any Loss) -> Bool {
  @has_predicted(latest.start, latest.trees) and @is_right(loss)
}

// Whether the latest round is the next one, and training was right to go on to it.
pub spec fn Judge.is_ready_for(self, latest: Booster, loss: any Loss) -> Bool {
  round = latest.trees.size
  round > 0
    and identical(@first.after(round, loss), some(latest))
    and @has_predicted(latest.start, latest.trees[..round - 1])
    and @is_right(loss)
    and not is_time_to_stop(round - 1, @best_round, @stopping)
}

spec fn Judge.has_predicted(self, start: F64, trees: [Tree]) -> Bool {
  identical(@held_out.start, start) and identical(@held_out.trees, trees)
}

// Whether its losses and its best round are the true ones, and no earlier round was one to stop at.
spec fn Judge.is_right(self, loss: any Loss) -> Bool {
  (examples, start, last_round) = (@held_out.examples, @held_out.start, @held_out.trees.size)
  (rows, best_trees) = (counted(examples), @held_out.trees.first_items(@best_round))
  @mean_losses.size == last_round + 1
    and are_mean_losses(@first, @mean_losses, examples, loss)
    and @best_round == best_of_rounds(@first, last_round, rows, loss)
    and identical(@best_by_row, row_losses_at(@first, @best_round, rows, loss))
    and identical(@best_by_row, row_losses(start, best_trees, rows, loss))
    and identical(@mean_losses[@best_round], mean_loss_of(start, best_trees, examples, loss))
    and every round in 0..last_round { not stops_at(@first, round, rows, loss, @stopping) }
}

// Whether each of the losses is that of the held-out rows after that many rounds.
pub spec fn are_mean_losses(
  first: Booster,
  losses: [F64],
  held_out: [Example],
  loss: any Loss,
) -> Bool {
  every round, reported in losses {
    first.after(round, loss) is some(later)
      and identical(reported, mean_loss_of(later.start, later.trees, held_out, loss))
  }
}

// The best of the rounds up to `last`. A round takes the lead only by beating the one that has it.
pub spec fn best_of_rounds(first: Booster, last: Int, held_out: [Example], loss: any Loss) -> Int {
  claim 0 <= result <= max(last, 0)

  if last <= 0 { return 0 }
  best = best_of_rounds(first, last - 1, held_out, loss)
  rival = row_losses_at(first, best, held_out, loss)
  if beats(row_losses_at(first, last, held_out, loss), rival) { last } else { best }
}

pub spec fn row_losses_at(
  first: Booster,
  round: Int,
  held_out: [Example],
  loss: any Loss,
) -> [F64] {
  later = first.after(round, loss) else return []
  row_losses(later.start, later.trees, held_out, loss)
}

pub spec fn stops_at(
  first: Booster,
  round: Int,
  held_out: [Example],
  loss: any Loss,
  stopping: Stopping,
) -> Bool {
  is_time_to_stop(round, best_of_rounds(first, round, held_out, loss), stopping)
}

spec fn is_time_to_stop(round: Int, best_round: Int, stopping: Stopping) -> Bool {
  round >= stopping.max_rounds or round >= best_round + stopping.patience
}

// Whether the changes in the rows' losses, from the rival round to this one, add up to a fall.
pub spec fn beats(by_row: [F64], rival: [F64]) -> Bool {
  opaque
  total_change(by_row, rival) < 0.0
}

pub spec fn total_change(by_row: [F64], rival: [F64]) -> F64 {
  loss = by_row.last() else return 0.0
  before = rival.last() else return 0.0
  total_change(by_row[..by_row.size - 1], rival[..rival.size - 1])
    + if is_unchanged(loss, before) { 0.0 } else { loss - before }
}

pub spec fn is_unchanged(loss: F64, before: F64) -> Bool {
  (loss - before).abs() <= 1e-15 * before.abs()
}
