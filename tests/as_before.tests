// The answers here were recorded from earlier versions of the package. No table has a one-way
// column, since those are no longer fitted as they were.

import boost { Column, Example, Loss, Model, Options, Squared, Stopping, fit, fit_rounds }
import codec
import json
import random
import sha256
import ./losses { BuiltIn }
import ./tables { columns, maybe_adjusted, random_examples }

fn short_hash(text: Str) -> Text { codec.hex(sha256.sha256(text)[..6]) }

// Fits the rows with the first 100 held out, and hashes the model and the held-out losses. This is
// the text that was recorded, so it can't be `exact_text`.
fn fingerprint(rows: [Example], loss: any Loss, options: Options, stopping: Stopping) -> Text {
  fitted = fit(columns, rows[100..], rows[..100], loss, options, stopping)
  short_hash("{json.encode_deep(fitted.model)} {fitted.held_out_losses}")
}

fn after_five_rounds(edit rng: random.Rng, examples: [Example], loss: any Loss) -> Text {
  options = Options { learning_rate: 0.3, min_leaf_rows: 2, l2: F64(rng.below(2)) }
  fingerprint(examples, loss, options, Stopping { max_rounds: 5 })
}

test "rows with no weight or offset are fitted as they always were, to the last bit" {
  (row_count, expected) = each(
    (200, "8e0c296b7d9b 23714ebf48fe 79c08129aad7 5939a7769ff0"),
    (9000, "5d82e03c4c71 e07eaaf93698 e6c1276ac224 f7295c47f912"),
  )

  var rng = random.new(1)
  examples = random_examples(edit rng, row_count)
  found = BuiltIn.all.map(loss => after_five_rounds(edit rng, loss.suited(examples), loss))
  expect found.join(" ") == expected
}

fn after_stopping_early(edit rng: random.Rng, examples: [Example], loss: any Loss) -> Text {
  rows = maybe_adjusted(edit rng, examples)
  options = Options {
    learning_rate: 0.7,
    min_leaf_rows: 2,
    l2: F64(rng.below(2)),
    max_bins: [5, 255][rng.below(2)],
    min_leaf_weight: F64(rng.below(2)),
  }

  fingerprint(rows, loss, options, Stopping { patience: 2 })
}

test "fits with weights, other settings and early stopping are as they always were too" {
  (row_count, expected) = each(
    (200, "d13d0b63d605 96bf13cc711a 82670d1c72e4 a4a1fda5e3f7"),
    (500, "aab482d7aedc b06d21c3e47e 74016215cb6c ce2eec0dc79e"),
    (9000, "c4e97c64ff7d 540e22509949 28cab98d0962 7d5c33dccb7a"),
  )

  var rng = random.new(1)
  examples = random_examples(edit rng, row_count)
  found = BuiltIn.all.map(loss => after_stopping_early(edit rng, loss.suited(examples), loss))
  expect found.join(" ") == expected
}

test "a wide table of unlike columns is fitted as it always was too" {
  (row_count, expected) = each((300, "e72ad0e09e39"), (4500, "8c33e02ba087"))
  var rng = random.new(1)

  // This puts 35 tables side by side, and adds up their targets.
  var wide_columns = List<Column>()
  var rows = List.filled(row_count, Example { cells: [], target: 0.0 })
  for _ in 0..35 {
    wide_columns.extend(columns)
    for at, more in random_examples(edit rng, row_count) {
      rows[at].cells.extend(more.cells)
      rows[at].target += more.target
    }
  }

  model = fit_rounds(wide_columns, rows, Squared {}, 3)
  expect short_hash(json.encode_deep(model)) == expected
}

test "a model that was saved then loads, predicts the same, and is saved in the same form" {
  saved = `{"columns":[{"name":"x","kind":"numbers"}],"start":8,"trees":[{"split":{"column":0,`
    + `"test":{"at_most":0.5},"missing_goes_left":false,"gain":3.2,`
    + `"left":{"leaf":{"value":-0.4,"row_count":1}},"right":{"leaf":{"value":0.4,"row_count":1}}}}],`
    + `"shares":[1]}`
  model = json.decode<Model>(saved)
  expect model.predict([:number(0.0)]) == 7.6 and model.predict([:missing]) == 8.4
  expect json.encode_deep(model) == saved
}
