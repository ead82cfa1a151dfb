// A row that stops a fit, until it's given the number that the caller knows it by.
//
// Only the public function that was called can tell what that number is. So the code below it fails
// with a BadRow, and never with a FitError that names a row. No public function may fail with a
// BadRow, so the compiler sees to it that each one is numbered.

import ./fit_error { FitError, Source }
import ./rows { Example, RowError, is_counted }

pub data BadRow { source: Source, number: RowNumber, flaw: Flaw }

// A row's number in its set. A Booster keeps no trace of the rows of weight 0, so it can only
// number a training row among those that are counted.
pub type RowNumber = among_all(Size) | among_counted_training(Size)

pub type Flaw =
  | cells(reason: RowError)
  | target
  | weight(weight: F64)
  | offset(offset: F64)
  | slopes(prediction: F64)
  | loss_value(prediction: F64)

// If the caller gave one table, `places` has the place in it of each row of this one's set.
pub fn BadRow.error(self, training: [Example], places: [Size]? = none) -> FitError {
  in_set = match @number {
    :among_all(row) => row
    :among_counted_training(row) => counted_rows(training)[row]
  }

  row = if places is some(in_table) { in_table[in_set] } else { in_set }
  match @flaw {
    :cells(reason) => :bad_row(@source, row, reason)
    :target => :bad_target(@source, row)
    :weight(weight) => :bad_weight(@source, row, weight)
    :offset(offset) => :bad_offset(@source, row, offset)
    :slopes(prediction) => :bad_slopes(row, prediction)
    :loss_value(prediction) => :bad_loss_value(row, prediction)
  }
}

fn counted_rows(examples: [Example]) -> List<Size> {
  var rows = List<Size>()
  for row, example in examples {
    if is_counted(example) { rows.push(row) }
  }

  rows
}
