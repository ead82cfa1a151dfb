// Boosted regression trees: predicts a number from a row of numbers and categories.

pub module

import ./src/rows

pub type Column = rows.Column
pub type Kind = rows.Kind
pub type Cell = rows.Cell
pub type Example = rows.Example
pub type RowError = rows.RowError
