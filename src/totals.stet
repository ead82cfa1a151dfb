// The summed slopes of a group of rows, and the leaf value that they call for.

import ./fit_error { FitError }
import ./loss { Slopes }
import ./settings { Options }

pub data Totals { slope: F64 = 0.0, curvature: F64 = 0.0, row_count: Int = 0 }

// The values that a leaf may take. Either end may be infinite.
pub data Bounds { low: F64, high: F64 } where low <= high

// These two return the part of the bounds that's on one side of a limit.
pub fn Bounds.at_most(self, limit: F64) -> Bounds { Bounds { low: @low, high: min(@high, limit) } }
pub fn Bounds.at_least(self, limit: F64) -> Bounds { Bounds { low: max(@low, limit), high: @high } }

pub fn Totals.add_row(edit self, slopes: Slopes) {
  @slope += slopes.slope
  @curvature += slopes.curvature
  @row_count += 1
}

pub fn Totals.plus(self, other: Totals) -> Totals {
  Totals {
    slope: @slope + other.slope,
    curvature: @curvature + other.curvature,
    row_count: @row_count + other.row_count,
  }
}

pub fn Totals.minus(self, part: Totals) -> Totals {
  Totals {
    slope: @slope - part.slope,
    curvature: max(@curvature - part.curvature, 0.0),  // Rounding could take it below 0.
    row_count: @row_count - part.row_count,
  }
}

// Moving these rows by `step` is taken to change the loss by slope * step + stiffness * step^2 / 2.
fn Totals.stiffness(self, options: Options) -> F64 { @curvature + options.l2 }

pub fn Totals.unbounded_step(self, options: Options) -> F64 {
  if @slope == 0.0 { 0.0 } else { -@slope * options.learning_rate / @stiffness(options) }
}

pub fn Totals.best_step(self, bounds: Bounds, options: Options) -> F64 fails FitError {
  claim if succeeds { result.is_finite() and bounds.low <= result <= bounds.high }

  step = @unbounded_step(options).clamp(bounds.low, bounds.high)
  if not step.is_finite() { fail :overflow }
  step
}

// How much the whole step, before the learning rate shortened it, is estimated to lower these rows'
// loss, times that rate.
pub fn Totals.saving(self, step: F64, options: Options) -> F64 {
  whole_step = step / options.learning_rate
  -step * (@slope + 0.5 * @stiffness(options) * whole_step)
}
