// Which categories are told apart, and where the others go.

import boost { Cell, Example, Options, Squared, fit_rounds }
import ./helpers { are_close, exact }
import ./tables { one_category }

test "a category that's new is treated as a rare one, and not as missing" {
  var rows = List<Example>()
  for n in 0..300 {
    rows.push(Example { cells: [:category("common")], target: 0.0 })
    rows.push(Example { cells: [:category("rare {n}")], target: 3.0 })
    rows.push(Example { cells: [:missing], target: 9.0 })
  }

  model = fit_rounds(one_category, rows, Squared {}, 1, Options { learning_rate: 1.0, l2: 0.0 })
  (cell, expected) =
    each((Cell.category("common"), 0.0), (Cell.category("new"), 3.0), (Cell.missing, 9.0))
  expect (model.predict([cell]) - expected).abs() < 1e-12
}

test "a new category isn't treated as missing, even if missing values are the larger side" {
  known = List.filled(2, Example { cells: [:category("known")], target: 0.0 })
  gaps = List.filled(6, Example { cells: [:missing], target: 8.0 })
  model = fit_rounds(one_category, known + gaps, Squared {}, 1, exact)
  expect model.predict([:category("new")]) == 0.0
}

test "only 254 categories are told apart, however many rows the others have" {
  rows = List.filled_by(6000, n => Example {
    cells: [:category("z{(n % 300).zero_pad(3)}")],
    target: F64(n % 300),
  })

  options = Options { learning_rate: 1.0, l2: 0.0, max_depth: 24 }
  model = fit_rounds(one_category, rows, Squared {}, 1, options)
  found = ["z000", "z253", "z254", "z299", "new"].map(name => model.predict([:category(name)]))
  expect are_close(found, [0.0, 253.0, 276.5, 276.5, 276.5])
}
