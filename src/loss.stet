// What a loss has to provide, and the common ones.

// The first and second derivatives of a loss, with respect to the prediction.
pub data Slopes { slope: F64, curvature: F64 }

pub type Positive = F64 where it > 0.0

pub trait Loss {
  // What a prediction costs. The held-out rows' costs pick the best round. If the loss levels off
  // for large errors, the training rows' costs also pick between two starts.
  pure value(self, target: F64, prediction: F64) -> F64

  // Both have to be finite, and the curvature can't be negative. Where the loss is a straight line,
  // give `slope.abs() / max((prediction - target).abs(), width)` as its curvature, as Huber does.
  // `width` is an error too small to matter, and over 0, since a prediction may equal a target.
  // That curvature is tiny when errors are large, so set `l2` to 0, or it will stunt each step.
  //
  // The search for a starting value also tries predictions far from the targets, beginning with 0.
  // There the slope may be infinite, as long as it has the right sign.
  pure slopes(self, target: F64, prediction: F64) -> Slopes

  // Whether the loss makes sense for a target, which is already known to be finite.
  pure accepts(self, _target: F64) -> Bool { true }

  // Whether some prediction is best for a target that it accepts. If the loss just keeps falling,
  // its slopes can't show that, since they round to 0 as they fade.
  pure has_minimum(self, _target: F64) -> Bool { true }

  // The furthest that one tree may move a prediction, before the learning rate is applied. A loss
  // whose curvature fades away needs one, since a step is the slope divided by the curvature.
  pure max_step(self) -> Positive { F64.infinity() }
}

// Half the squared error. The model predicts the mean.
pub data Squared {}

pub Squared is Loss {
  fn value(self, target: F64, prediction: F64) -> F64 {
    error = prediction - target
    0.5 * error * error
  }

  fn slopes(self, target: F64, prediction: F64) -> Slopes {
    Slopes { slope: prediction - target, curvature: 1.0 }
  }
}

// Like Squared for errors up to `width`, and a straight line beyond that, so outliers pull less.
pub data Huber { width: Positive }

pub Huber is Loss {
  fn value(self, target: F64, prediction: F64) -> F64 {
    distance = (prediction - target).abs()
    if distance <= @width { 0.5 * distance * distance } else { @width * (distance - 0.5 * @width) }
  }

  fn slopes(self, target: F64, prediction: F64) -> Slopes {
    error = prediction - target
    if error.abs() <= @width { return Slopes { slope: error, curvature: 1.0 } }
    Slopes { slope: @width.copysign(error), curvature: @width / error.abs() }
  }
}

// For targets from 0 to 1, such as no and yes. The model predicts the log of the odds.
pub data Logistic {}

pub Logistic is Loss {
  // This is ln(1 + e^prediction) - target * prediction, in a form that can't overflow.
  fn value(self, target: F64, prediction: F64) -> F64 {
    max(prediction, 0.0) - target * prediction + (-prediction.abs()).exp().log1p()
  }

  fn slopes(self, target: F64, prediction: F64) -> Slopes {
    chance = probability(prediction)
    Slopes { slope: chance - target, curvature: chance * (1.0 - chance) }
  }

  fn accepts(self, target: F64) -> Bool { 0.0 <= target <= 1.0 }

  fn has_minimum(self, target: F64) -> Bool { 0.0 < target < 1.0 }

  fn max_step(self) -> Positive { max_log_step }
}

// For counts. The model predicts the log of the mean.
pub data Poisson {}

pub Poisson is Loss {
  fn value(self, target: F64, prediction: F64) -> F64 { prediction.exp() - target * prediction }

  fn slopes(self, target: F64, prediction: F64) -> Slopes {
    mean = prediction.exp()
    Slopes { slope: mean - target, curvature: mean }
  }

  fn accepts(self, target: F64) -> Bool { target >= 0.0 }

  fn has_minimum(self, target: F64) -> Bool { target > 0.0 }

  fn max_step(self) -> Positive { max_log_step }
}

// One tree may multiply the odds or the mean by about 20.
const max_log_step = 3.0

pub fn probability(log_odds: F64) -> F64 { 1.0 / (1.0 + (-log_odds).exp()) }
