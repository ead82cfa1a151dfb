// Divides one table into training rows and held-out rows.

import ./fit_error { Source }
import ./rows { Example }
import ./settings { AtLeastTwo }

// Some of a table's rows, and the place that each has in the table.
pub data Part { rows: List<Example> = [], places: List<Size> = [] }

pub data Division { training: Part, held_out: Part }

// It takes the table so as to move the rows, since their cells are most of a fit's memory.
pub fn divide(take examples: List<Example>, hold_out_every: AtLeastTwo) -> Division {
  claim result.training.is_from(:training, old examples, hold_out_every)
  claim result.held_out.is_from(:held_out, old examples, hold_out_every)

  // No row is in both sets, and none is lost.
  claim every place in result.training.places { not result.held_out.places.has(place) }
  claim result.training.rows.size + result.held_out.rows.size == (old examples).size

  var training = Part {}, held_out = Part {}, turn = 1
  for place, example in take examples {
    invariant turn == turn_after((old examples)[..place])

    edit chosen = if turn % hold_out_every == 0 { held_out } else { training }

    // A row of weight 0 doesn't use up a turn, or it would move later rows to the other set. One
    // with a bad weight does, though `is_counted` is false of it.
    if example.weight != 0.0 { turn += 1 }
    chosen.rows.push(example)
    chosen.places.push(place)
  }

  Division { training, held_out }
}

pub fn Division.places_of(self, source: Source) -> [Size] {
  match source {
    :training => @training.places
    :held_out => @held_out.places
  }
}

// The rest of this file defines terms for claims.

// The number that the next row has, counting from 1 and skipping rows of weight 0.
pub spec fn turn_after(earlier: [Example]) -> Int {
  earlier.count(example => example.weight != 0.0) + 1
}

pub spec fn set_after(earlier: [Example], hold_out_every: Int) -> Source {
  if hold_out_every >= 2 and turn_after(earlier) % hold_out_every == 0 {
    :held_out
  } else {
    :training
  }
}

// The rows of the table that belong in one set, in order.
pub spec fn rows_in(source: Source, examples: [Example], hold_out_every: Int) -> [Example] {
  claim result.size <= examples.size

  last = examples.last() else return []
  earlier = examples[..examples.size - 1]
  before = rows_in(source, earlier, hold_out_every)
  if set_after(earlier, hold_out_every) == source { before + [last] } else { before }
}

spec fn Part.is_from(self, source: Source, examples: [Example], hold_out_every: Int) -> Bool {
  identical(@rows, rows_in(source, examples, hold_out_every))
    and @places.size == @rows.size
    and every row, place in @places {
      place < examples.size
        and identical(@rows[row], examples[place])
        and set_after(examples[..place], hold_out_every) == source
    }
}
