// Boosted regression trees: predicts a number from a row of numbers and categories.

pub module

import ./src/booster { Booster }
import ./src/fit_error
import ./src/loss as losses
import ./src/model
import ./src/options as settings
import ./src/rows
import ./src/tree
import ./src/bins

pub type BinCount = bins.BinCount

pub type AtLeastOne = settings.AtLeastOne

pub type Column = rows.Column
pub type Kind = rows.Kind
pub type Cell = rows.Cell
pub type Example = rows.Example
pub type RowError = rows.RowError

pub type Model = model.Model
pub type Tree = tree.Tree
pub type Leaf = tree.Leaf
pub type Split = tree.Split
pub type Test = tree.Test

pub trait Loss = losses.Loss
pub type Slopes = losses.Slopes
pub type Positive = losses.Positive
pub type Squared = losses.Squared
pub type Huber = losses.Huber
pub type Logistic = losses.Logistic
pub type Poisson = losses.Poisson

pub type Options = settings.Options
pub type FitError = fit_error.FitError
pub type Source = fit_error.Source

// Grows exactly `rounds` trees.
pub fn fit_rounds(
  columns: [Column],
  training: [Example],
  loss: any Loss,
  rounds: Size,
  options: Options = Options {},
) -> Model fails FitError {
  var booster = Booster.new(columns, training, loss, options)
  for _ in 0..rounds { booster.add_tree(loss) }
  booster.model(rounds)
}

// Turns a prediction of a model that was fitted under Logistic into a probability.
pub fn probability(log_odds: F64) -> F64 { losses.probability(log_odds) }
