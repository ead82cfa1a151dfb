// Learns house prices from made-up sales, under a loss of its own, and values a few houses.

import boost { Cell, Column, Example, Loss, Model, Options, Slopes }
import json
import random

const columns: List<Column> = [
  Column { name: "area", kind: :increasing },
  Column { name: "age", kind: :decreasing },
  Column { name: "town", kind: :categories },
  Column { name: "door number" },
]

// A squared loss under which a price that's too high costs more than one that's too low.
data Cautious { overpricing_weight: F64 }

fn Cautious.weight(self, error: F64) -> F64 {
  if error > 0.0 { @overpricing_weight } else { 1.0 }
}

Cautious is Loss {
  fn value(self, target: F64, prediction: F64) -> F64 {
    error = prediction - target
    0.5 * @weight(error) * error * error
  }

  fn slopes(self, target: F64, prediction: F64) -> Slopes {
    error = prediction - target
    Slopes { slope: @weight(error) * error, curvature: @weight(error) }
  }
}

fn house(area: F64, age: F64?, town: Str, door_number: F64) -> List<Cell> {
  age_cell: Cell = if age is some(years) { :number(years) } else { :missing }
  [:number(area), age_cell, :category(town), :number(door_number)]
}

// Prices are in thousands. Sellers of the oldest houses tend to leave the age out.
fn sale(edit rng: random.Rng) -> Example {
  (town, rate) = [("Ely", 3.0), ("Hove", 4.5), ("Rye", 3.5)][rng.below(3)]
  (area, age) = (40.0 + 120.0 * rng.float(), 100.0 * rng.float())
  stated_age = if age > 70.0 and rng.chance(0.5) { none } else { some(age) }
  Example {
    cells: house(area, stated_age, town, F64(rng.between(1, 99))),
    target: area * rate - age + 15.0 * rng.normal(),
  }
}

fn main() {
  var rng = random.new(1)
  training = List.filled_by(2000, _ => sale(edit rng))
  held_out = List.filled_by(500, _ => sale(edit rng))

  loss = Cautious { overpricing_weight: 3.0 }
  fitted = boost.fit(columns, training, held_out, loss, Options { max_depth: 3 })
  Console.print("Kept {fitted.model.trees.size} of {fitted.held_out_losses.size - 1} trees.")
  for at, column in columns {
    Console.print(
      "{column.name.pad_end(12)} {(100.0 * fitted.model.shares[at]).to_fixed(1).pad_start(4)}%"
    )
  }

  // A model is plain data, so another program can load it and predict.
  saved = json.encode_deep(fitted.model)
  model = json.decode<Model>(saved)
  for (label, cells) in [
    ("80 m2 in Ely, 10 years old", house(80.0, 10.0, "Ely", 7.0)),
    ("80 m2 in Ely, age not given", house(80.0, none, "Ely", 7.0)),
    ("120 m2 in Hove, 10 years old", house(120.0, 10.0, "Hove", 7.0)),
  ] {
    Console.print("{label}: {model.predict(cells).to_fixed(0)},000")
  }
}
