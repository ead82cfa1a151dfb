// Times a fit on a large made-up table, and fails if the model is poor. Its first argument is the
// number of training rows. A second is the least leaf weight, and gives the rows weights and
// offsets. With ONE_TABLE set, the same rows go to `fit_table`, which should give the same loss.

import boost { Cell, Column, Example, Kind, Options, Squared, Stopping }
import math { pi }
import random

const number_columns = 18
const rounds = 100

// The noise alone costs 0.5, and predicting the mean costs about 14.
const good_loss = 0.8

fn columns() -> List<Column> {
  numbers = List.filled_by(number_columns, at => {
    Column { name: "x{at}", kind: if at == 3 { Kind.increasing } else { :numbers } }
  })

  numbers + [Column { name: "shop", kind: :categories }, Column { name: "town", kind: :categories }]
}

// Friedman's first test function, with a category that matters and many columns that don't.
fn example(edit rng: random.Rng) -> Example {
  x = List.filled_by(number_columns, _ => rng.float())
  shop = rng.below(40)
  target = 10.0 * (pi * x[0] * x[1]).sin() + 20.0 * (x[2] - 0.5).powi(2) + 10.0 * x[3] + 5.0 * x[4]
  var cells = List<Cell>()
  cells.reserve(number_columns + 2)
  for at, number in x {
    cells.push(if at > 4 and rng.chance(0.1) { :missing } else { :number(number) })
  }

  cells.push(:category("shop {shop}"))
  cells.push(:category("town {rng.below(1000)}"))
  Example { cells, target: target + F64(shop % 7) + rng.normal() }
}

// A tenth of the rows weigh 0.
fn adjust(edit rng: random.Rng, edit examples: [Example]) {
  for edit row in examples {
    row.weight = if rng.chance(0.1) { 0.0 } else { 2.0 * rng.float() }
    row.offset = 10.0 * rng.normal()
    row.target += row.offset
  }
}

// Puts a held-out row after every five training rows, so holding out every sixth undoes this.
fn interleave(take training: List<Example>, held_out: [Example]) -> List<Example> {
  var examples = List<Example>()
  for at, row in take training {
    examples.push(row)
    if at % 5 == 4 { examples.push(held_out[at / 5]) }
  }

  examples
}

fn main() -> u8 {
  row_count = Env.args().first().map(arg => arg.to_int() else 0) else 1_000_000
  least_weight = Env.args().get(1).map(arg => arg.to_float() else -1.0)
  min_leaf_weight = least_weight else 0.0
  if row_count < 5 or not (0.0 <= min_leaf_weight <= F64.max_value()) {
    Log.line("usage: bench [ROWS [LEAST_WEIGHT]]")
    return 2
  }

  var rng = random.new(1)
  var training = List.filled_by(row_count, _ => example(edit rng))
  var held_out = List.filled_by(row_count / 5, _ => example(edit rng))
  if least_weight is not none {
    adjust(edit rng, edit training)
    adjust(edit rng, edit held_out)
  }

  started = Clock.monotonic()
  (options, stopping) = (Options { min_leaf_weight }, Stopping { max_rounds: rounds })
  fitted = if Env.get("ONE_TABLE") is none {
    boost.fit(columns(), training, held_out, Squared {}, options, stopping)
  } else {
    boost.fit_table(columns(), interleave(training, held_out), Squared {}, options, stopping, 6)
  }

  model = fitted.model
  Console.print(
    "fitted {model.trees.size} trees to {row_count} rows in {Clock.monotonic() - started}"
  )

  predicting = Clock.monotonic()
  var total = 0.0
  for row in held_out {
    total += 0.5 * (model.predict(row.cells, row.offset) - row.target).powi(2)
  }

  loss = total / F64(held_out.size)
  Console.print("predicted {held_out.size} rows in {Clock.monotonic() - predicting}")
  Console.print("held-out loss: {loss}")
  if loss < good_loss { 0 } else { 1 }
}
