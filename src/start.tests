import random
import ./loss { Huber, Logistic, Poisson, Slopes, Squared }

fn start_of(loss: any Loss, targets: [F64]) -> F64 {
  best_constant(loss, Goals { targets, weights: :same(1.0), offsets: :same(0.0) })
}

test "the squared loss starts at the mean, at any scale" {
  mean = each(0.0, 3.0, -3.0, 1e-200, -1e200)
  start = start_of(Squared {}, [0.0, 0.5 * mean, 2.5 * mean])
  expect (start - mean).abs() <= 1e-15 * mean.abs()
}

test "a minimum beyond the largest power of two is found" {
  target = each(1e308, F64.min_value())
  expect start_of(Squared {}, [target]) == target
}

test "the other losses start at their own best constants" {
  expect (start_of(Logistic {}, [1.0, 0.0, 0.0, 0.0]) - F64(1.0 / 3.0).ln()).abs() < 1e-12
  expect (start_of(Poisson {}, [0.0, 2000.0]) - F64(1000).ln()).abs() < 1e-12
  expect (start_of(Huber { width: 1.0 }, [1.0, 2.0, 1e9]) - 2.0).abs() < 1e-12
}

test "targets that are all no or all yes have no start" {
  expect start_of(Logistic {}, [0.0, -0.0]) fails :no_minimum
  expect start_of(Logistic {}, [1.0, 1.0]) fails :no_minimum
}

// A loss that grows exponentially for predictions that are over the target, under it, or both. It
// overflows once such an error is more than about 700 / rate.
data Steep { rate: F64, over: Bool, under: Bool }

Steep is Loss {
  fn value(self, _target: F64, _prediction: F64) -> F64 { panic("the start needs only slopes") }

  fn slopes(self, target: F64, prediction: F64) -> Slopes {
    var slope = 0.0, curvature = 0.0
    for (is_used, rate) in [(@over, @rate), (@under, -@rate)] {
      if not is_used { continue }
      growth = (rate * (prediction - target)).exp()
      slope += rate * (growth - 1.0)
      curvature += rate * rate * growth
    }

    Slopes { slope, curvature }
  }
}

test "the slopes cancel out at the start, however steep the loss or far off the targets" (
  seed: u32,
) {
  var rng = random.new(seed)
  (over, under) = each((true, false), (false, true), (true, true))
  loss = Steep { rate: F64(10).pow(6.0 * rng.float() - 3.0), over, under }
  level = rng.normal() * F64(10).pow(7.0 * rng.float()) / loss.rate
  targets = List.filled_by(rng.between(1, 40), _ => level + rng.normal() / loss.rate)

  start = start_of(loss, targets)
  var total = 0.0
  for target in targets { total += loss.slopes(target, start).slope }
  expect (total / loss.rate).abs() < 1e-5
}

data Fixed { slopes: Slopes }

Fixed is Loss {
  fn value(self, _target: F64, prediction: F64) -> F64 { @slopes.slope * prediction }
  fn slopes(self, _target: F64, _prediction: F64) -> Slopes { @slopes }
}

test "a loss with no minimum is refused" {
  loss = Fixed { slopes: Slopes { slope: each(-1.0, 1.0), curvature: 1.0 } }
  expect start_of(loss, [0.0]) fails :no_minimum
}

test "slopes that aren't finite, or that curve down, are refused" {
  slopes = each(
    Slopes { slope: F64.nan(), curvature: 1.0 },
    Slopes { slope: 1.0, curvature: F64.infinity() },
    Slopes { slope: 1.0, curvature: -1.0 },
  )

  expect start_of(Fixed { slopes }, [0.0]) fails BadRow {
    number: :among_counted_training(0),
    flaw: :slopes(_),
    ..,
  }
}

test "a total that overflows is refused, unless that's only on the way to the start" {
  expect start_of(Squared {}, [1e308, 1e308, -1e308, -1e308]) fails :overflow
  expect start_of(Squared {}, [1e308, 1e308]) == 1e308
}
