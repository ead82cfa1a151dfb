import ./loss { Huber, Logistic, Poisson, Squared }

test "the squared loss starts at the mean, at any scale" {
  mean = each(0.0, 3.0, -3.0, 1e-200, -1e200)
  start = best_constant(Squared {}, [0.0, 0.5 * mean, 2.5 * mean])
  expect (start - mean).abs() <= 1e-15 * mean.abs()
}

test "a minimum beyond the largest power of two is found" {
  target = each(1e308, F64.min_value())
  expect best_constant(Squared {}, [target]) == target
}

test "the other losses start at their own best constants" {
  expect (best_constant(Logistic {}, [1.0, 0.0, 0.0, 0.0]) - F64(1.0 / 3.0).ln()).abs() < 1e-12
  expect (best_constant(Poisson {}, [0.0, 2000.0]) - F64(1000).ln()).abs() < 1e-12
  expect (best_constant(Huber { width: 1.0 }, [1.0, 2.0, 1e9]) - 2.0).abs() < 1e-12
}

test "targets that are all no or all yes still have a finite start" {
  expect -1000.0 < best_constant(Logistic {}, [0.0, 0.0]) < -30.0
  expect 30.0 < best_constant(Logistic {}, [1.0, 1.0]) < 1000.0
}

data Fixed { slopes: Slopes }

Fixed is Loss {
  fn value(self, _target: F64, prediction: F64) -> F64 { @slopes.slope * prediction }
  fn slopes(self, _target: F64, _prediction: F64) -> Slopes { @slopes }
}

test "a loss with no minimum is refused" {
  loss = Fixed { slopes: Slopes { slope: each(-1.0, 1.0), curvature: 1.0 } }
  expect best_constant(loss, [0.0]) fails :no_minimum
}

test "slopes that aren't finite, or that curve down, are refused" {
  slopes = each(
    Slopes { slope: F64.nan(), curvature: 1.0 },
    Slopes { slope: 1.0, curvature: F64.infinity() },
    Slopes { slope: 1.0, curvature: -1.0 },
  )

  expect best_constant(Fixed { slopes }, [0.0]) fails :bad_slopes(0, _)
}

test "a total that overflows is refused" {
  expect best_constant(Squared {}, [1e308, 1e308]) fails :overflow
}
