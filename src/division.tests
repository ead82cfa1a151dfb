// Each row's target is its place.
fn weighing(weights: [F64]) -> List<Example> {
  List.filled_by(weights.size, at => Example { cells: [], target: F64(at), weight: weights[at] })
}

// Returns the places of the training rows and the held-out rows.
fn places(weights: [F64], hold_out_every: AtLeastTwo) -> (List<Size>, List<Size>) {
  Division { training, held_out } = divide(weighing(weights), hold_out_every)
  for set in [training, held_out] {
    expect set.rows.map(row => row.target) == set.places.map(place => F64(place))
  }

  (training.places, held_out.places)
}

test "every Nth row is held out, and both sets keep their order" {
  expect places([1.0; 11], 5) == ([0, 1, 2, 3, 5, 6, 7, 8, 10], [4, 9])
  expect places([1.0; 4], 2) == ([0, 2], [1, 3])
  expect places([1.0; 4], 4) == ([0, 1, 2], [3])
}

test "a table of fewer than N rows has none held out" {
  expect places([1.0; 4], each(5, Int.max_value())) == ([0, 1, 2, 3], [])
  expect places([], 2) == ([], [])
}

test "a row of weight 0 doesn't use up a turn" {
  expect places([0.0, 1.0, -0.0, 0.0, 1.0, 1.0, 1.0], 2) == ([0, 1, 5], [2, 3, 4, 6])
}

test "a row of any other weight does, even a bad one" {
  weight = each(5e-324, 3.0, -1.0, F64.nan(), F64.infinity())
  expect places([weight; 4], 2) == ([0, 2], [1, 3])
}
