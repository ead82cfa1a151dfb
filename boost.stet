// Boosted regression trees: predicts a number from a row of numbers and categories.

pub module

import ./src/bad_row { BadRow }
import ./src/booster { Booster, is_fitted_to }
import ./src/checks { check_held_out }
import ./src/division { divide, rows_in }
import ./src/fit_error
import ./src/held_out { mean_loss_of, row_losses }
import ./src/judge { Judge, are_mean_losses, best_of_rounds, row_losses_at, stops_at }
import ./src/loss as losses
import ./src/model
import ./src/rows { counted }
import ./src/settings
import ./src/tree

// The table.
pub type Column = rows.Column
pub type Kind = rows.Kind
pub type Cell = rows.Cell
pub type Example = rows.Example

// Losses.
pub trait Loss = losses.Loss
pub type Slopes = losses.Slopes
pub type Positive = losses.Positive
pub type Squared = losses.Squared
pub type Huber = losses.Huber
pub type Logistic = losses.Logistic
pub type Poisson = losses.Poisson

// Settings.
pub type Options = settings.Options
pub type Stopping = settings.Stopping
pub type AtLeastOne = settings.AtLeastOne
pub type AtLeastTwo = settings.AtLeastTwo
pub type BinCount = settings.BinCount

// The model.
pub type Model = model.Model
pub type Tree = tree.Tree
pub type Leaf = tree.Leaf
pub type Split = tree.Split
pub type Test = tree.Test

// Failures.
pub type FitError = fit_error.FitError
pub type Source = fit_error.Source
pub type RowError = rows.RowError

// `held_out_losses` has the weighted mean loss before any tree, and after each round that was
// tried. If one row's loss is huge, these may be too coarse to show which round was best.
pub data Fitted { model: Model, held_out_losses: List<F64> }

// Grows trees on the training rows until the held-out rows stop improving, and keeps those up to
// the best round.
pub fn fit(
  columns: [Column],
  training: [Example],
  held_out: [Example],
  loss: any Loss,
  options: Options = Options {},
  stopping: Stopping = Stopping {},
) -> Fitted fails FitError {
  spec first = Booster.new(columns, training, loss, options)
  spec rows = counted(held_out)
  spec kept = result.model
  spec losses = result.held_out_losses

  claim if succeeds {
    first returns _ and is_fitted_to(kept, columns, training, loss, options)
  }

  // The held-out rows have no part in what's kept, but only in how much of it.
  claim if succeeds { first.leads_to(kept, loss) }

  // It keeps the trees of the best round, and stops at the first round that it should.
  claim if succeeds {
    kept.trees.size == best_of_rounds(first, losses.size - 1, rows, loss)
  }

  claim if succeeds {
    losses.size > 0 and every round in 0..losses.size {
      stops_at(first, round, rows, loss, stopping) == (round == losses.size - 1)
    }
  }

  // The losses are those of the model's own predictions, and of the rounds that weren't kept.
  claim if succeeds { are_mean_losses(first, losses, held_out, loss) }
  claim if succeeds {
    identical(losses[kept.trees.size], mean_loss_of(kept.start, kept.trees, held_out, loss))
      and identical(
        row_losses_at(first, kept.trees.size, rows, loss),
        row_losses(kept.start, kept.trees, rows, loss),
      )
  }

  fit_sets(columns, training, held_out, loss, options, stopping) catch BadRow(bad) {
    fail bad.error(training)
  }
}

// Fits as `fit` does, with every Nth row of one table held out, and the rest as training rows. Rows
// of weight 0 aren't counted, and an error gives a row's place in the table. The table is copied
// only if the caller goes on using it.
pub fn fit_table(
  columns: [Column],
  take examples: List<Example>,
  loss: any Loss,
  options: Options = Options {},
  stopping: Stopping = Stopping {},
  hold_out_every: AtLeastTwo = 5,
) -> Fitted fails FitError {
  spec training = rows_in(:training, old examples, hold_out_every)
  spec held_out = rows_in(:held_out, old examples, hold_out_every)

  claim if succeeds {
    fit(columns, training, held_out, loss, options, stopping) returns by_hand
      and identical(result, by_hand)
  }

  claim if fails {
    not (fit(columns, training, held_out, loss, options, stopping) returns _)
  }

  sets = divide(examples, hold_out_every)
  fit_sets(
    columns, sets.training.rows, sets.held_out.rows, loss, options, stopping,
  ) catch BadRow(bad) {
    fail bad.error(sets.training.rows, sets.places_of(bad.source))
  }
}

// Grows exactly `rounds` trees, as when refitting on all the rows once `fit` has found how many.
pub fn fit_rounds(
  columns: [Column],
  training: [Example],
  loss: any Loss,
  rounds: Size,
  options: Options = Options {},
) -> Model fails FitError {
  spec first = Booster.new(columns, training, loss, options)

  claim if succeeds {
    first returns _ and is_fitted_to(result, columns, training, loss, options)
  }

  claim if succeeds { result.trees.size == rounds }
  claim if succeeds {
    first.after(rounds, loss) is some(last)
      and identical(result.start, last.start)
      and identical(result.trees, last.trees)
  }

  {
    var booster = Booster.new(columns, training, loss, options)
    for round in 0..rounds {
      invariant booster.trees.size == round and first.becomes(booster, loss)

      booster.add_tree(loss)
    }

    booster.model(rounds)
  } catch BadRow(bad) {
    fail bad.error(training)
  }
}

// Does the work of `fit` and `fit_table`, which each number a bad row in their own way.
fn fit_sets(
  columns: [Column],
  training: [Example],
  held_out: [Example],
  loss: any Loss,
  options: Options,
  stopping: Stopping,
) -> Fitted fails FitError | BadRow {
  check_held_out(columns, held_out, loss)
  var booster = Booster.new(columns, training, loss, options)
  spec first = booster
  var judge = Judge.new(held_out, booster, loss, stopping)
  while not judge.should_stop() {
    invariant first.becomes(booster, loss)
    invariant judge.is_for(first, held_out, stopping) and judge.has_seen(booster, loss)

    booster.add_tree(loss)
    judge.add_round(booster, loss)
  }

  Fitted { model: booster.model(judge.best_round), held_out_losses: judge.mean_losses }
}

// Turns a prediction of a model that was fitted under Logistic into a probability.
pub fn probability(log_odds: F64) -> F64 { losses.probability(log_odds) }
