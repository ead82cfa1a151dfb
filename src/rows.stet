// The table that a caller gives: its columns, its cells, and the check that a row fits them.

// `increasing` and `decreasing` columns hold numbers, and say which way a prediction may move as
// their number rises.
pub type Kind = numbers | increasing | decreasing | categories

pub data Column { name: Text, kind: Kind = :numbers }

pub type Cell = number(F64) | category(Text) | missing

// A row, and the value that should be predicted for it once `offset` is added to the model's part.
// `weight` multiplies the row's loss.
pub data Example { cells: List<Cell>, target: F64, weight: F64 = 1.0, offset: F64 = 0.0 }

// A row of weight 0 is checked, and is otherwise as if it weren't there.
pub fn is_counted(example: Example) -> Bool { example.weight > 0.0 }

pub spec fn counted(examples: [Example]) -> [Example] {
  examples.filter(example => example.weight > 0.0)
}

// Filtering the examples first would copy their cells, which are most of a fit's memory.
pub inline fn map_counted<T>(examples: [Example], f: pure fn(Example) -> T) -> List<T> {
  claim identical(result, counted(examples).map(f))

  var results = List<T>()
  results.reserve(examples.size)
  for example in examples {
    if is_counted(example) { results.push(f(example)) }
  }

  results
}

// Only predicting fails with the last two.
pub type RowError =
  | wrong_size(expected: Size, found: Size)
  | wrong_kind(column: Text)
  | not_finite(column: Text)
  | bad_offset
  | overflow

RowError is Shown {
  fn text(self) -> Text {
    match self {
      :wrong_size(expected, found) => "expected {expected.with_noun("cell", "cells")}, not {found}"
      :wrong_kind(column) => "the column \"{column}\" has the wrong kind of value"
      :not_finite(column) => "the column \"{column}\" has a NaN or an infinity"
      :bad_offset => "the offset is a NaN or an infinity"
      :overflow => "the prediction is too large for a float once the offset is added"
    }
  }
}

pub spec fn row_fits(columns: [Column], cells: [Cell]) -> Bool {
  cells.size == columns.size and every at, cell in cells { cell.fits(columns[at].kind) }
}

pub spec fn Cell.fits(self, kind: Kind) -> Bool {
  match self {
    :number(number) => kind is not :categories and number.is_finite()
    :category(_) => kind is :categories
    :missing => true
  }
}

pub fn check_row(columns: [Column], cells: [Cell]) fails RowError {
  claim succeeds == row_fits(columns, cells)

  if cells.size != columns.size { fail :wrong_size(columns.size, cells.size) }
  for at, column in columns {
    match cells[at] {
      :number(number) => {
        if column.kind is :categories { fail :wrong_kind(column.name) }

        // A NaN isn't read as missing, since that would hide the slip that made it.
        if not number.is_finite() { fail :not_finite(column.name) }
      }
      :category(_) => if column.kind is not :categories { fail :wrong_kind(column.name) }
      :missing => {}
    }
  }
}
