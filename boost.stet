// Boosted regression trees: predicts a number from a row of numbers and categories.

pub module

import ./src/model
import ./src/rows
import ./src/tree

pub type Column = rows.Column
pub type Kind = rows.Kind
pub type Cell = rows.Cell
pub type Example = rows.Example
pub type RowError = rows.RowError

pub type Model = model.Model
pub type Tree = tree.Tree
pub type Leaf = tree.Leaf
pub type Split = tree.Split
pub type Test = tree.Test
