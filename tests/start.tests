// Fits whose starting value is hard to find, or doesn't exist.

import boost {
  Column, Example, Logistic, Loss, Options, Poisson, Slopes, Squared, Stopping, fit_rounds,
  fit_table,
}
import random
import ./helpers { is_within }
import ./tables { house, one_column, sale, sale_columns, series }

// Tukey's biweight, which is flat for errors beyond the cutoff.
data Tukey { cutoff: F64 }

fn Tukey.room(self, error: F64) -> F64 { 1.0 - min((error / @cutoff).powi(2), 1.0) }

Tukey is Loss {
  fn value(self, target: F64, prediction: F64) -> F64 {
    @cutoff * @cutoff / 6.0 * (1.0 - @room(prediction - target).powi(3))
  }

  fn slopes(self, target: F64, prediction: F64) -> Slopes {
    curvature = @room(prediction - target).powi(2)
    Slopes { slope: (prediction - target) * curvature, curvature }
  }
}

// This is never quite flat.
data Cauchy { width: F64 }

Cauchy is Loss {
  fn value(self, target: F64, prediction: F64) -> F64 {
    @width * @width * (1.0 + ((prediction - target) / @width).powi(2)).ln() / 2.0
  }

  fn slopes(self, target: F64, prediction: F64) -> Slopes {
    curvature = 1.0 / (1.0 + ((prediction - target) / @width).powi(2))
    Slopes { slope: (prediction - target) * curvature, curvature }
  }
}

fn shifted_sales(shift: F64) -> List<Example> {
  List.filled_by(1000, sale).map(row => Example { ..row, target: row.target + shift })
}

test "a loss that levels off fits the sales, wherever their targets are" {
  shift = each(0.0, 1000.0, -1000.0, -300.0)
  model = fit_table(sale_columns(:numbers), shifted_sales(shift), Tukey { cutoff: 100.0 }).model
  expect (model.predict(house(100.0, "Hove")) - (400.0 + shift)).abs() <= 4.0
}

test "a few targets of 0 don't hold the model at 0" {
  var sales = List.filled_by(1000, sale)
  for place in 0..=931 by 19 { sales[place].target = 0.0 }
  model = fit_table(sale_columns(:numbers), sales, Cauchy { width: 1.0 }, Options { l2: 0.0 }).model
  expect is_within(0.03, model.predict(house(100.0, "Hove")), 400.0)
}

fn start_of(rows: [Example], loss: any Loss) -> F64 {
  fit_rounds([], rows, loss, 0, Options { min_leaf_rows: 1 }).start
}

test "if most of the weight is in one cluster, that's where the start is" (seed: u32) {
  var rng = random.new(seed)
  width = F64(10).powi(rng.between(-6, 6))
  level = rng.normal() * width * F64(10).powi(rng.below(7))
  offset_scale = [0.0, level][rng.below(2)]
  var rows = List.filled_by(rng.between(1, 30), _ => {
    offset = offset_scale * rng.normal()
    target = offset + level + width * (rng.float() - 0.5) / 2.0
    Example { cells: [], target, offset, weight: 1.0 + rng.float() }
  })

  // There may be more of these, but they weigh at most a quarter as much.
  (stray_count, stray_weight) = (rng.below(60), F64(rows.size) / 240.0)
  stray_level = [0.0, level * rng.normal()][rng.below(2)]
  for _ in 0..stray_count {
    target = stray_level + [0.0, 0.0, level * rng.normal()][rng.below(3)]
    rows.insert(rng.below(rows.size + 1), Example { cells: [], target, weight: stray_weight })
  }

  expect (start_of(rows, Tukey { cutoff: width }) - level).abs() <= width
  expect (start_of(rows, Cauchy { width }) - level).abs() <= width
}

fn weighing(target: F64, weight: F64) -> Example { Example { cells: [], target, weight } }

test "the median is only the start if it's clearly better" {
  (weight, expected) = each((1.05, 0.0), (1.2, 10.0))
  expect start_of([weighing(0.0, 1.0), weighing(10.0, weight)], Tukey { cutoff: 1.0 }) == expected
}

test "the lower target wins a tie for the median, in either order" {
  (weight, expected) = each((1.0, 10.0), (1.2, 20.0))
  (lower, higher) = (weighing(10.0, 1.0), weighing(20.0, weight))
  expect start_of(each([lower, higher], [higher, lower]), Tukey { cutoff: 1.0 }) == expected
}

fn start_of_sales(shift: F64, loss: any Loss) -> F64 {
  fit_table(sale_columns(:numbers), shifted_sales(shift), loss, stopping: Stopping {
    max_rounds: 0,
  }).model.start
}

// These are from the search alone. Under Cauchy, the median would be very slightly better.
test "a start that's already sensible is kept" {
  expect [
    start_of_sales(-300.0, Tukey { cutoff: 100.0 }),
    start_of_sales(0.0, Cauchy { width: 1.0 }),
  ] == [37.439380209685034, 320.24086901827263]
}

const place_column: List<Column> = [Column { name: "place" }]

// Rows 4 and 9 are held out.
fn events_at(places: [Int]) -> List<Example> {
  List.filled_by(500, place => Example {
    cells: [:number(F64(place))],
    target: if places.has(place) { 1.0 } else { 0.0 },
  })
}

test "with no events to learn from, a fit fails" {
  rows = events_at([4, 9])
  weightless = List.filled(each(0, 1), Example { cells: [:number(0.0)], target: 1.0, weight: 0.0 })
  expect fit_table(place_column, weightless + rows, Logistic {}) fails :no_minimum
  expect fit_table(place_column, weightless + rows, Poisson {}) fails :no_minimum

  swapped = rows.map(row => Example { ..row, target: 1.0 - row.target })
  expect fit_table(place_column, swapped, Logistic {}) fails :no_minimum
}

test "one event is enough" {
  rows = events_at([3, 4, 9])
  expect is_within(1e-12, fit_table(place_column, rows, Logistic {}).model.start, -F64(399).ln())
  expect is_within(1e-12, fit_table(place_column, rows, Poisson {}).model.start, -F64(400).ln())
}

fn fails_to_start(rows: [Example], loss: any Loss) -> Bool {
  _ = start_of(rows, loss) catch :no_minimum { return true }
  false
}

test "there's no start just when every target that counts is at one end of its range" (seed: u32) {
  var rng = random.new(seed)
  (usual, offset) = (F64(rng.below(2)), [0.0, 40.0, -40.0, 800.0, -800.0][rng.below(5)])
  rows = List.filled_by(rng.between(1, 6), at => Example {
    cells: [],
    target: if rng.chance(0.7) { usual } else { [0.0, 1e-9, 0.5, 1.0][rng.below(4)] },
    weight: if at > 0 and rng.chance(0.3) { 0.0 } else { F64(10).powi(rng.between(-9, 9)) },
    offset: offset + rng.normal(),
  })

  targets = rows.filter(row => row.weight > 0.0).map(row => row.target)
  (are_all_0, are_all_1) =
    (targets.all(target => target == 0.0), targets.all(target => target == 1.0))
  expect fails_to_start(rows, Logistic {}) == (are_all_0 or are_all_1)
  expect fails_to_start(rows, Poisson {}) == are_all_0
  expect not fails_to_start(rows, Squared {})
}

// A caller's own Poisson loss, which doesn't say that a target of 0 has no minimum.
data Counts {}

Counts is Loss {
  fn value(self, target: F64, prediction: F64) -> F64 { prediction.exp() - target * prediction }

  fn slopes(self, target: F64, prediction: F64) -> Slopes {
    Slopes { slope: prediction.exp() - target, curvature: prediction.exp() }
  }
}

// This one does.
data CarefulCounts {}

CarefulCounts is Loss {
  fn value(self, target: F64, prediction: F64) -> F64 { Counts {}.value(target, prediction) }
  fn slopes(self, target: F64, prediction: F64) -> Slopes { Counts {}.slopes(target, prediction) }
  fn has_minimum(self, target: F64) -> Bool { target != 0.0 }
}

test "a caller's loss with no minimum fails if it says so, or else starts where its slopes fade" {
  rows = series([0.0; 20])
  expect fit_rounds(one_column, rows, CarefulCounts {}, 0) fails :no_minimum
  expect -746.0 < fit_rounds(one_column, rows, Counts {}, 0).start < -745.0
}
