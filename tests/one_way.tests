import boost { Column, Example, Kind, Model, Options, Squared, fit_rounds }
import json
import random
import ./tables { random_examples, randomly_marked_columns }

test "a prediction only moves the way that its column is marked" (seed: u32) {
  var rng = random.new(seed)
  marked = randomly_marked_columns(edit rng)
  options = Options {
    learning_rate: 0.7,
    min_leaf_rows: 1 + rng.below(3),
    max_bins: rng.between(2, 40),
  }

  model = fit_rounds(marked, random_examples(edit rng, 80), Squared {}, 4, options)
  expect json.decode<Model>(json.encode_deep(model)) == model

  for example in random_examples(edit rng, 10) {
    for at in 0..3 {
      sweep = List.filled_by(30, step => {
        var cells = copy example.cells
        cells[at] = :number(F64(step) / 4.0 - 0.5)
        model.predict(cells)
      })

      if marked[at].kind is :increasing { expect sweep.is_sorted() }
      if marked[at].kind is :decreasing { expect sweep.reversed().is_sorted() }
    }
  }
}

test "a one-way column still learns all that goes its way" {
  (kind, sign) = each((Kind.increasing, 1.0), (Kind.decreasing, -1.0))
  targets = [0.0, 1.0, 4.0, 9.0, 16.0, 25.0]
  rows = List.filled_by(6, x => Example { cells: [:number(F64(x))], target: sign * targets[x] })
  options = Options { learning_rate: 0.5, l2: 0.0, min_leaf_rows: 1 }
  model = fit_rounds([Column { name: "x", kind }], rows, Squared {}, 40, options)
  expect rows.all(row => (model.predict(row.cells) - row.target).abs() < 1e-6)
}
