// Tables of many columns.

import boost { Cell, Column, Example, Kind, Options, Squared, fit_rounds }
import random
import sim

// Memory that's asked for is also cleared and searched, so this stands in for time too.
test "a fit asks for memory in proportion to its cells, whatever the table's shape" (seed: u32) {
  var rng = random.new(seed)
  (row_count, value_count) = (rng.between(100, 300), rng.between(1, 4))
  columns = List.filled_by(rng.between(10, 80), at => Column {
    name: "x{at}",
    kind: Kind.all[rng.below(4)],
  })

  rows = List.filled_by(row_count, _ => Example {
    cells: columns.map(column => {
      if rng.chance(0.1) { return Cell.missing }
      value = rng.below(value_count)
      if column.kind is :categories { :category("{value}") } else { :number(F64(value)) }
    }),
    target: rng.normal(),
    weight: 1.0 + rng.float(),
  })

  (options, rounds) = (Options { min_leaf_weight: F64(rng.below(2)) }, 3)
  bytes = sim.bytes_allocated(() => { _ = fit_rounds(columns, rows, Squared {}, rounds, options) })
  expect bytes / (rounds * row_count * columns.size) <= 100
}
