// Tables of many columns.

import boost { Cell, Column, Example, Kind, Options, Squared, fit_rounds }
import random
import sim
import ./helpers { is_close, stump }

// Memory that's asked for is also cleared and searched, so this stands in for time too.
test "a fit asks for memory in proportion to its cells, whatever the table's shape" (seed: u32) {
  var rng = random.new(seed)
  (row_count, value_count) = (rng.between(100, 300), rng.between(1, 4))
  columns = List.filled_by(rng.between(10, 80), at => Column {
    name: "x{at}",
    kind: Kind.all[rng.below(4)],
  })

  rows = List.filled_by(row_count, _ => Example {
    cells: columns.map(column => {
      if rng.chance(0.1) { return Cell.missing }
      value = rng.below(value_count)
      if column.kind is :categories { :category("{value}") } else { :number(F64(value)) }
    }),
    target: rng.normal(),
    weight: 1.0 + rng.float(),
  })

  (options, rounds) = (Options { min_leaf_weight: F64(rng.below(2)) }, 3)
  bytes = sim.bytes_allocated(() => { _ = fit_rounds(columns, rows, Squared {}, rounds, options) })
  expect bytes / (rounds * row_count * columns.size) <= 100
}

test "the last of many columns of many bins is split in the right place" {
  columns = List.filled_by(300, at => Column { name: "x{at}" })
  rows = List.filled_by(255, n => Example {
    cells: List.filled(299, Cell.number(F64(7 * n % 255))) + [Cell.number(F64(n))],
    target: if n >= 100 { 10.0 } else { 0.0 },
  })

  model = fit_rounds(columns, rows, Squared {}, 1, stump)
  [:split(split)] = model.trees[..] else panic("the rows are split")
  expect split.column == 299 and split.test == :at_most(99.5) and model.shares[299] == 1.0
  expect split.left is :leaf(left) and left.row_count == 100
  expect split.right is :leaf(right) and right.row_count == 155
  expect rows.all(row => is_close(model.predict(row.cells), row.target))
}
