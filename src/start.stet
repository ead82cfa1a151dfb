// Finds the best prediction that ignores the columns, which is where boosting starts.

import parallel
import ./fit_error { FitError }
import ./goals { Goals }
import ./loss { Loss, Slopes }

// A sum of floats depends on how it's divided, so this doesn't follow the number of cores.
pub const parts_in_a_sum = 16

// Returns the prediction at which the rows' weighted slopes cancel out. It bisects, since Newton's
// method can run away on a loss whose curvature fades.
//
// The search tries predictions that are far from the targets, where a sound loss may overflow. So
// it goes only by the sign of the total slope, and the slopes are checked where it ends.
pub fn best_constant(loss: any Loss, goals: Goals) -> F64 fails FitError {
  claim if succeeds { result.is_finite() }

  slope_at_zero = total_slope(loss, goals, 0.0)
  if slope_at_zero == 0.0 or slope_at_zero.is_nan() {
    check_slopes_at(loss, goals, 0.0)
    return 0.0
  }

  // The minimum is in this direction from 0, at a distance of over `near` and at most `far`.
  downhill = if slope_at_zero < 0.0 { 1.0 } else { -1.0 }
  var near = 0.0, far = 1.0
  while downhill * total_slope(loss, goals, downhill * far) < 0.0 {
    if far == F64.max_value() {
      check_slopes_at(loss, goals, downhill * far)
      fail :no_minimum
    }

    (near, far) = (far, min(2.0 * far, F64.max_value()))
  }

  // Positive floats are in the order of their bits, so this takes under 64 steps at any scale.
  loop {
    invariant near.is_finite() and far.is_finite()

    middle = F64.from_bits(near.bits() + (far.bits() - near.bits()) / 2)
    if not (near < middle < far) { break }
    is_short = downhill * total_slope(loss, goals, downhill * middle) < 0.0
    if is_short { near = middle } else { far = middle }
  }

  check_slopes_at(loss, goals, downhill * far)
  check_slopes_at(loss, goals, downhill * near)
  downhill * far
}

fn total_slope(loss: any Loss, goals: Goals, prediction: F64) -> F64 {
  parallel.fold(
    goals.targets.size,
    parts_in_a_sum,
    0.0,
    (edit sum, row) => {
      slopes = loss.slopes(goals.targets[row], prediction + goals.offsets.at(row))
      sum += goals.weights.at(row) * slopes.slope
    },
    (edit sum, take later) => { sum += later },
  )
}

fn check_slopes_at(loss: any Loss, goals: Goals, prediction: F64) fails FitError {
  total = parallel.fold(
    goals.targets.size,
    parts_in_a_sum,
    0.0,
    (edit sum, row) => { sum += checked_slopes(loss, goals, row, prediction).slope },
    (edit sum, take later) => { sum += later },
  )

  if not total.is_finite() { fail :overflow }
}

// Returns the loss's slopes at the row, times its weight.
pub fn checked_slopes(loss: any Loss, goals: Goals, row: Size, before_offset: F64) -> Slopes
    fails FitError {
  prediction = before_offset + goals.offsets.at(row)
  slopes = loss.slopes(goals.targets[row], prediction)
  if not (slopes.slope.is_finite() and slopes.curvature.is_finite() and slopes.curvature >= 0.0) {
    fail :bad_slopes(row, prediction)
  }

  weight = goals.weights.at(row)
  (slope, curvature) = (weight * slopes.slope, weight * slopes.curvature)
  if not (slope.is_finite() and curvature.is_finite()) { fail :overflow }
  Slopes { slope, curvature }
}
