const nudge = 1e-5

fn has_true_slope(loss: any Loss, target: F64, prediction: F64) -> Bool {
  rise = loss.value(target, prediction + nudge) - loss.value(target, prediction - nudge)
  (rise / (2.0 * nudge) - loss.slopes(target, prediction).slope).abs() < 1e-6
}

fn has_true_curvature(loss: any Loss, target: F64, prediction: F64) -> Bool {
  after = loss.slopes(target, prediction + nudge)
  before = loss.slopes(target, prediction - nudge)
  rise = after.slope - before.slope
  (rise / (2.0 * nudge) - loss.slopes(target, prediction).curvature).abs() < 1e-6
}

test "each loss's slopes are the derivatives of its value" {
  target = each(0.0, 0.25, 1.0)
  prediction = each(-4.0, -0.3, 0.0, 0.6, 3.0)
  expect has_true_slope(Squared {}, target, prediction)
  expect has_true_slope(Huber { width: 1.5 }, target, prediction)
  expect has_true_slope(Logistic {}, target, prediction)
  expect has_true_slope(Poisson {}, target, prediction)
  expect has_true_curvature(Squared {}, target, prediction)
  expect has_true_curvature(Logistic {}, target, prediction)
  expect has_true_curvature(Poisson {}, target, prediction)
}

test "each loss has its textbook value" {
  expect Squared {}.value(1.0, 4.0) == 4.5
  expect Huber { width: 2.0 }.value(1.0, 2.0) == 0.5
    and Huber { width: 2.0 }.value(1.0, -4.0) == 8.0
  expect (Logistic {}.value(1.0, F64(3).ln()) + F64(0.75).ln()).abs() < 1e-15
  expect Poisson {}.value(2.0, 0.0) == 1.0
}

test "a full step on Huber's slopes lands on the target" {
  prediction = each(-6.0, 1.0, 2.5, 10.0)
  slopes = Huber { width: 1.0 }.slopes(2.0, prediction)
  expect prediction - slopes.slope / slopes.curvature == 2.0
}

test "the logistic loss stays finite when it's very sure" {
  expect Logistic {}.value(0.0, 5000.0) == 5000.0 and Logistic {}.value(0.0, -5000.0) == 0.0
  expect Logistic {}.slopes(1.0, -5000.0) == Slopes { slope: -1.0, curvature: 0.0 }
}

test "a loss refuses targets that it has no meaning for" {
  expect Logistic {}.accepts(0.0) and Logistic {}.accepts(1.0)
  expect not Logistic {}.accepts(-1.0) and not Logistic {}.accepts(2.0)
  expect Poisson {}.accepts(0.0) and not Poisson {}.accepts(-0.5)
}
