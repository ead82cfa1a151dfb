// Divides one table into training rows and held-out rows.

import ./rows { Example }

pub type AtLeastTwo = Int where it >= 2

// Some of a table's rows, and the place that each has in the table.
pub data Part { rows: List<Example> = [], places: List<Size> = [] }

pub data Division { training: Part, held_out: Part }

// It takes the table so as to move the rows, since their cells are most of a fit's memory.
pub fn divide(take examples: List<Example>, hold_out_every: AtLeastTwo) -> Division {
  var training = Part {}, held_out = Part {}, turn = 1
  for place, example in take examples {
    edit chosen = if turn % hold_out_every == 0 { held_out } else { training }

    // A row of weight 0 doesn't use up a turn, or it would move later rows to the other set. One
    // with a bad weight does, though `is_counted` is false of it.
    if example.weight != 0.0 { turn += 1 }
    chosen.rows.push(example)
    chosen.places.push(place)
  }

  Division { training, held_out }
}
