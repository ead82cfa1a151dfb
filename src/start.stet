// Finds the best prediction that ignores the columns, which is where boosting starts.

import parallel
import ./bad_row { BadRow }
import ./fit_error { FitError }
import ./goals { Goals }
import ./loss { Loss }
import ./sums { parts_in_a_sum }

// To replace the balance point, the median has to gain this many times what it loses. A loss that
// levels off has many shallow dips among the targets, and any of those will do.
const clear_lead = 1.1

// Returns the balance point, unless the loss has leveled off there and the median is clearly
// better. A convex loss never levels off, so its `value` isn't needed here.
pub fn best_constant(loss: any Loss, goals: Goals) -> F64 fails FitError | BadRow {
  claim if succeeds { result.is_finite() }

  first = goals.targets[0]
  if not loss.has_minimum(first) and goals.targets.all(other => other == first) { fail :no_minimum }

  balance = balance_point(loss, goals)
  row = median_row(goals)
  (target, offset) = (goals.targets[row], goals.offsets.at(row))
  median = target - offset
  if median.is_finite()
      and has_leveled_off(loss, target, balance + offset)
      and is_clearly_better(loss, goals, median, balance) {
    check_slopes_at(loss, goals, median)
    return median
  }

  balance
}

// Returns the row that's halfway through the weight, in order of target less offset.
fn median_row(goals: Goals) -> Size {
  var ranked =
    List.filled_by(goals.targets.size, row => (goals.targets[row] - goals.offsets.at(row), row))
  parallel.sort_by(edit ranked, pair => pair.0)

  var at = 0, weight_left = goals.total_weight() / 2.0
  loop {
    row = ranked[at].1
    weight_left -= goals.weights.at(row)
    at += 1
    if weight_left <= 0.0 or at == ranked.size { return row }
  }
}

// Whether the target pulls on some nearer prediction over twice as hard as it does on this one.
fn has_leveled_off(loss: any Loss, target: F64, prediction: F64) -> Bool {
  var error = prediction - target
  side = error.sign()
  pull = max(side * loss.slopes(target, prediction).slope, 0.0)
  while error.is_finite() and target + error != target {
    error /= 2.0
    if side * loss.slopes(target, target + error).slope > 2.0 * pull { return true }
  }

  false
}

fn is_clearly_better(loss: any Loss, goals: Goals, prediction: F64, rival: F64) -> Bool {
  var gained = 0.0, lost = 0.0
  for row, target in goals.targets {
    offset = goals.offsets.at(row)
    change = goals.weights.at(row)
      * (loss.value(target, prediction + offset) - loss.value(target, rival + offset))
    if change < 0.0 { gained -= change } else { lost += change }
  }

  gained > clear_lead * lost
}

// Returns a prediction at which the rows' weighted slopes cancel out. It bisects, since Newton's
// method can run away on a loss whose curvature fades.
//
// The search tries predictions that are far from the targets, where a sound loss may overflow. So
// it goes only by the sign of the total slope, and the slopes are checked where it ends.
fn balance_point(loss: any Loss, goals: Goals) -> F64 fails FitError | BadRow {
  claim if succeeds { result.is_finite() }

  slope_at_zero = total_slope(loss, goals, 0.0)
  if slope_at_zero == 0.0 or slope_at_zero.is_nan() {
    check_slopes_at(loss, goals, 0.0)
    return 0.0
  }

  // The minimum is in this direction from 0, at a distance of over `near` and at most `far`.
  downhill = if slope_at_zero < 0.0 { 1.0 } else { -1.0 }
  var near = 0.0, far = 1.0
  while downhill * total_slope(loss, goals, downhill * far) < 0.0 {
    if far == F64.max_value() {
      check_slopes_at(loss, goals, downhill * far)
      fail :no_minimum
    }

    (near, far) = (far, min(2.0 * far, F64.max_value()))
  }

  // Positive floats are in the order of their bits, so this takes under 64 steps at any scale.
  loop {
    invariant near.is_finite() and far.is_finite()

    middle = F64.from_bits(near.bits() + (far.bits() - near.bits()) / 2)
    if not (near < middle < far) { break }
    is_short = downhill * total_slope(loss, goals, downhill * middle) < 0.0
    if is_short { near = middle } else { far = middle }
  }

  check_slopes_at(loss, goals, downhill * far)
  check_slopes_at(loss, goals, downhill * near)
  downhill * far
}

fn total_slope(loss: any Loss, goals: Goals, prediction: F64) -> F64 {
  parallel.fold(
    goals.targets.size,
    parts_in_a_sum,
    0.0,
    (edit sum, row) => {
      slopes = loss.slopes(goals.targets[row], prediction + goals.offsets.at(row))
      sum += goals.weights.at(row) * slopes.slope
    },
    (edit sum, take later) => { sum += later },
  )
}

fn check_slopes_at(loss: any Loss, goals: Goals, prediction: F64) fails FitError | BadRow {
  total = parallel.fold(
    goals.targets.size,
    parts_in_a_sum,
    0.0,
    (edit sum, row) => { sum += goals.checked_slopes(loss, row, prediction).slope },
    (edit sum, take later) => { sum += later },
  )

  if not total.is_finite() { fail :overflow }
}
