// Boosted regression trees: predicts a number from a row of numbers and categories.

pub module

import ./src/booster { Booster, renumbered }
import ./src/checks { check_held_out }
import ./src/division { divide, rows_in }
import ./src/fit_error
import ./src/loss as losses
import ./src/model
import ./src/rows { counted }
import ./src/settings
import ./src/stopping as early_stopping {
  Scores, apply_tree, mean_loss_of, predictions_of, row_losses, score, weigh,
}
import ./src/tree

// The table.
pub type Column = rows.Column
pub type Kind = rows.Kind
pub type Cell = rows.Cell
pub type Example = rows.Example

// Losses.
pub trait Loss = losses.Loss
pub type Slopes = losses.Slopes
pub type Positive = losses.Positive
pub type Squared = losses.Squared
pub type Huber = losses.Huber
pub type Logistic = losses.Logistic
pub type Poisson = losses.Poisson

// Settings.
pub type Options = settings.Options
pub type Stopping = settings.Stopping
pub type AtLeastOne = settings.AtLeastOne
pub type AtLeastTwo = settings.AtLeastTwo
pub type BinCount = settings.BinCount

// The model.
pub type Model = model.Model
pub type Tree = tree.Tree
pub type Leaf = tree.Leaf
pub type Split = tree.Split
pub type Test = tree.Test

// Failures.
pub type FitError = fit_error.FitError
pub type Source = fit_error.Source
pub type RowError = rows.RowError

// `held_out_losses` has the weighted mean loss before any tree, and after each round that was
// tried. If one row's loss is huge, these may be too coarse to show which round was best.
pub data Fitted { model: Model, held_out_losses: List<F64> }

// Grows trees on the training rows until the held-out rows stop improving, and keeps those up to
// the best round.
pub fn fit(
  columns: [Column],
  training: [Example],
  held_out: [Example],
  loss: any Loss,
  options: Options = Options {},
  stopping: Stopping = Stopping {},
) -> Fitted fails FitError {
  // It keeps the trees of the best round, and stops at the first round that it should.
  claim if succeeds {
    result.model.trees.size == Booster.new(columns, training, loss, options)
      .best_round(result.held_out_losses.size - 1, counted(held_out), loss)
  }

  claim if succeeds {
    result.held_out_losses.size > 0 and every round in 0..result.held_out_losses.size {
      Booster.new(columns, training, loss, options)
          .stops_at(round, counted(held_out), loss, stopping)
        == (round == result.held_out_losses.size - 1)
    }
  }

  // The losses are those of the model's own predictions, and of the rounds that weren't kept.
  claim if succeeds {
    identical(
      result.held_out_losses[result.model.trees.size],
      mean_loss_of(result.model.start, result.model.trees, held_out, loss),
    )
  }

  claim if succeeds {
    identical(
      Booster.new(columns, training, loss, options)
        .losses_at(result.model.trees.size, counted(held_out), loss),
      row_losses(result.model.start, result.model.trees, counted(held_out), loss),
    )
  }

  claim if succeeds {
    Booster.new(columns, training, loss, options).scores(result.held_out_losses, held_out, loss)
  }

  claim if succeeds { Booster.new(columns, training, loss, options) returns _ }
  claim if succeeds { result.model.columns == columns }
  claim if succeeds {
    every tree in result.model.trees {
      tree.counts(counted(training)) and tree.has_leaves_of(options.min_leaf_rows)
    }
  }

  claim if succeeds {
    every tree in result.model.trees { tree.moves_at_most(loss.max_step() * options.learning_rate) }
  }

  claim if succeeds { result.model.has_true_shares() }

  // The held-out rows have no part in what's kept, but only in how much of it.
  claim if succeeds {
    Booster.new(columns, training, loss, options).leads_to(result.model, loss)
  }

  check_held_out(columns, held_out, loss)
  weight = weigh(held_out)

  var booster = Booster.new(columns, training, loss, options)
  spec first = booster
  var predictions = List.filled(held_out.size, booster.start)
  prove identical(predictions, predictions_of(booster.start, booster.trees, held_out))
  var scores = Scores.new(
    score(loss, held_out, weight, predictions, proof_only((booster.start, booster.trees)))
  )
  while not scores.should_stop(stopping) {
    invariant identical(first.after(booster.trees.size, loss), some(booster))
    invariant first.grows(booster.trees, loss)
    invariant every tree in booster.trees {
      tree.moves_at_most(loss.max_step() * options.learning_rate)
    }

    invariant scores.losses.size == booster.trees.size + 1
    invariant scores.best_round == first.best_round(booster.trees.size, counted(held_out), loss)
    invariant identical(
      scores.best_by_row,
      first.losses_at(scores.best_round, counted(held_out), loss),
    )
    invariant identical(
      scores.best_by_row,
      row_losses(booster.start, booster.trees[..scores.best_round], counted(held_out), loss),
    )
    invariant every round in 0..booster.trees.size {
      not first.stops_at(round, counted(held_out), loss, stopping)
    }

    invariant identical(predictions, predictions_of(booster.start, booster.trees, held_out))
    invariant first.scores(scores.losses, held_out, loss)
    invariant identical(
      scores.losses[scores.best_round],
      mean_loss_of(booster.start, booster.trees[..scores.best_round], held_out, loss),
    )

    booster.add_tree(loss) catch error { fail renumbered(error, training) }
    apply_tree(booster.trees[booster.trees.size - 1], held_out, edit predictions)
    prove identical(predictions, predictions_of(booster.start, booster.trees, held_out))
    scores.add(
      score(loss, held_out, weight, predictions, proof_only((booster.start, booster.trees)))
    )
  }

  Fitted { model: booster.model(scores.best_round), held_out_losses: scores.losses }
}

// Calls `fit` with every Nth row of one table held out, and the rest as the training rows. Rows of
// weight 0 aren't counted, and an error gives a row's place in the table. The table is copied only
// if the caller goes on using it.
pub fn fit_table(
  columns: [Column],
  take examples: List<Example>,
  loss: any Loss,
  options: Options = Options {},
  stopping: Stopping = Stopping {},
  hold_out_every: AtLeastTwo = 5,
) -> Fitted fails FitError {
  spec training = rows_in(:training, old examples, hold_out_every)
  spec held_out = rows_in(:held_out, old examples, hold_out_every)

  claim if succeeds {
    fit(columns, training, held_out, loss, options, stopping) returns by_hand
      and identical(result, by_hand)
  }

  claim if fails {
    not (fit(columns, training, held_out, loss, options, stopping) returns _)
  }

  sets = divide(examples, hold_out_every)
  fit(columns, sets.training.rows, sets.held_out.rows, loss, options, stopping) catch error {
    fail sets.placed(error)
  }
}

// Grows exactly `rounds` trees, as when refitting on all the rows once `fit` has found how many.
pub fn fit_rounds(
  columns: [Column],
  training: [Example],
  loss: any Loss,
  rounds: Size,
  options: Options = Options {},
) -> Model fails FitError {
  claim if succeeds { Booster.new(columns, training, loss, options) returns _ }
  claim if succeeds { result.columns == columns and result.trees.size == rounds }
  claim if succeeds {
    every tree in result.trees {
      tree.counts(counted(training)) and tree.has_leaves_of(options.min_leaf_rows)
    }
  }

  claim if succeeds {
    every tree in result.trees { tree.moves_at_most(loss.max_step() * options.learning_rate) }
  }

  claim if succeeds { result.has_true_shares() }
  claim if succeeds {
    Booster.new(columns, training, loss, options).after(rounds, loss) is some(last)
      and identical(result.start, last.start)
      and identical(result.trees, last.trees)
  }

  var booster = Booster.new(columns, training, loss, options)
  spec first = booster
  for round in 0..rounds {
    invariant identical(first.after(round, loss), some(booster))
    invariant every tree in booster.trees {
      tree.moves_at_most(loss.max_step() * options.learning_rate)
    }

    booster.add_tree(loss) catch error { fail renumbered(error, training) }
  }

  booster.model(rounds)
}

// Turns a prediction of a model that was fitted under Logistic into a probability.
pub fn probability(log_odds: F64) -> F64 { losses.probability(log_odds) }
