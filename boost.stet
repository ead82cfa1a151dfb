// Boosted regression trees: predicts a number from a row of numbers and categories.

pub module

import ./src/loss as losses
import ./src/model
import ./src/rows
import ./src/tree

pub type Column = rows.Column
pub type Kind = rows.Kind
pub type Cell = rows.Cell
pub type Example = rows.Example
pub type RowError = rows.RowError

pub type Model = model.Model
pub type Tree = tree.Tree
pub type Leaf = tree.Leaf
pub type Split = tree.Split
pub type Test = tree.Test

pub trait Loss = losses.Loss
pub type Slopes = losses.Slopes
pub type Squared = losses.Squared
pub type Huber = losses.Huber
pub type Logistic = losses.Logistic
pub type Poisson = losses.Poisson

// Turns a prediction of a model that was fitted under Logistic into a probability.
pub fn probability(log_odds: F64) -> F64 { losses.probability(log_odds) }
