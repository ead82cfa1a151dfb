// Which categories are told apart, and where the others go.

import boost { Cell, Column, Example, Options, Squared, fit_rounds }
import ./helpers { exact }

test "a category that's new is treated as a rare one, and not as missing" {
  var rows = List<Example>()
  for n in 0..300 {
    rows.push(Example { cells: [:category("common")], target: 0.0 })
    rows.push(Example { cells: [:category("rare {n}")], target: 3.0 })
    rows.push(Example { cells: [:missing], target: 9.0 })
  }

  columns = [Column { name: "kind", kind: :categories }]
  model = fit_rounds(columns, rows, Squared {}, 1, Options { learning_rate: 1.0, l2: 0.0 })
  (cell, expected) =
    each((Cell.category("common"), 0.0), (Cell.category("new"), 3.0), (Cell.missing, 9.0))
  expect (model.predict([cell]) - expected).abs() < 1e-12
}

test "a new category isn't treated as missing, even if missing values are the larger side" {
  known = List.filled(2, Example { cells: [:category("known")], target: 0.0 })
  gaps = List.filled(6, Example { cells: [:missing], target: 8.0 })
  model =
    fit_rounds([Column { name: "kind", kind: :categories }], known + gaps, Squared {}, 1, exact)
  expect model.predict([:category("new")]) == 0.0
}
