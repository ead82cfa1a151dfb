// Checks the rows that a caller gives, before anything is fitted to them.

import ./bad_row { BadRow, Flaw }
import ./fit_error { FitError, Source }
import ./loss { Loss }
import ./rows { Column, Example, check_row, is_counted, row_fits }
import ./settings { Options }

// Even a tree with no splits has a leaf to fill, so there have to be enough rows for one.
pub fn check_training(columns: [Column], training: [Example], loss: any Loss, options: Options)
    fails FitError | BadRow {
  claim if succeeds {
    every example in training { row_fits(columns, example.cells) }
  }

  (needed, found) = (options.min_leaf_rows, training.count(is_counted))

  // A list that's too short is refused for that, whatever is in its rows. In a longer one, a bad
  // row comes first, since a bad weight may be why too few are counted.
  if training.size < needed { fail :too_few_rows(needed, found) }
  check_examples(columns, training, :training, loss)
  if found < needed { fail :too_few_rows(needed, found) }
}

pub fn check_held_out(columns: [Column], held_out: [Example], loss: any Loss)
    fails FitError | BadRow {
  check_examples(columns, held_out, :held_out, loss)
  if not held_out.any(is_counted) { fail :no_held_out_rows }
}

fn check_examples(columns: [Column], examples: [Example], source: Source, loss: any Loss)
    fails BadRow {
  claim if succeeds {
    every example in examples { row_fits(columns, example.cells) }
  }

  for row, example in examples {
    if flaw_in(example, columns, loss) is some(flaw) {
      fail BadRow { source, number: :among_all(row), flaw }
    }
  }
}

fn flaw_in(example: Example, columns: [Column], loss: any Loss) -> Flaw? {
  check_row(columns, example.cells) catch reason { return :cells(reason) }
  if not example.target.is_finite() or not loss.accepts(example.target) { return :target }
  if not (0.0 <= example.weight < F64.infinity()) { return :weight(example.weight) }
  if not example.offset.is_finite() { return :offset(example.offset) }
  none
}
