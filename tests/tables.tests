// Makes the tests' rows: tables of one column, small and noisy ones with many ties, gaps and rare
// categories, and the README's sales.

import boost { Cell, Column, Example, Kind, Model }
import random

pub const one_column: List<Column> = [Column { name: "x" }]
pub const one_category: List<Column> = [Column { name: "kind", kind: :categories }]

// A row for `one_column`.
pub fn at(x: F64, target: F64, weight: F64 = 1.0, offset: F64 = 0.0) -> Example {
  Example { cells: [:number(x)], target, weight, offset }
}

// The rows have x = 0, 1, 2 and so on.
pub fn series(targets: [F64]) -> List<Example> {
  List.filled_by(targets.size, x => at(F64(x), targets[x]))
}

// What a model of `one_column` predicts for each x.
pub fn predictions_at(model: Model, xs: [F64]) -> List<F64> {
  xs.map(x => model.predict([:number(x)]))
}

pub const columns: List<Column> = [
  Column { name: "coarse" },
  Column { name: "fine" },
  Column { name: "wavy" },
  Column { name: "group", kind: :categories },
]

// The targets don't keep to the ways that this picks, so trees are always tempted to break them.
pub fn randomly_marked_columns(edit rng: random.Rng) -> List<Column> {
  var marked = copy columns
  for edit column in marked[..3] {
    column.kind = [Kind.numbers, :increasing, :decreasing][rng.below(3)]
  }

  marked
}

const group_effects = [0.0, 3.0, -2.0, 1.0, 5.0]

pub fn random_examples(edit rng: random.Rng, count: Size) -> List<Example> {
  List.filled_by(count, _ => {
    (coarse, fine, wavy) = (F64(rng.below(5)), 4.0 * rng.float(), 6.0 * rng.float())
    group = min(rng.below(5), rng.below(5))
    var cells: List<Cell> = [:number(coarse), :number(fine), :number(wavy), :category("g{group}")]
    var target = coarse - fine + 2.0 * (wavy + coarse * fine).sin() + group_effects[group]
    for at, edit cell in cells {
      if rng.chance(0.15) {
        cell = :missing
        target += F64(at) - 1.5
      }
    }

    Example { cells, target: target + rng.normal() }
  })
}

// Gives the rows weights and offsets, in half of all calls.
pub fn maybe_adjusted(edit rng: random.Rng, examples: [Example]) -> List<Example> {
  if rng.chance(0.5) { return copy examples }
  examples.map(example => Example {
    ..example,
    weight: [0.1, 1.0 / 12.0, 1.0, 3.0, 0.05 + 2.0 * rng.float()][rng.below(5)],
    offset: rng.normal(),
  })
}

pub fn sale_columns(area_kind: Kind) -> List<Column> {
  [Column { name: "area", kind: area_kind }, Column { name: "town", kind: :categories }]
}

pub fn house(area: F64, town: Str) -> List<Cell> { [:number(area), :category(town)] }

pub fn sale(n: Int) -> Example {
  area = F64(40 + n * 7 % 101)
  (town, rate) = if n % 3 == 0 { ("Hove", 4.0) } else { ("Ely", 3.0) }
  Example { cells: house(area, town), target: area * rate }
}
