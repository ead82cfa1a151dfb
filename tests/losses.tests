// Lets a test run under each of the package's losses, as in `loss = each(BuiltIn.all)`.

import boost { Example, FitError, Huber, Logistic, Loss, Poisson, Positive, Slopes, Squared }

pub type BuiltIn = squared | huber | logistic | poisson

const huber = Huber { width: 1.0 }

// This has to pass on every member of Loss, even those that have a default.
pub BuiltIn is Loss {
  fn value(self, target: F64, prediction: F64) -> F64 {
    match self {
      :squared => Squared {}.value(target, prediction)
      :huber => huber.value(target, prediction)
      :logistic => Logistic {}.value(target, prediction)
      :poisson => Poisson {}.value(target, prediction)
    }
  }

  fn slopes(self, target: F64, prediction: F64) -> Slopes {
    match self {
      :squared => Squared {}.slopes(target, prediction)
      :huber => huber.slopes(target, prediction)
      :logistic => Logistic {}.slopes(target, prediction)
      :poisson => Poisson {}.slopes(target, prediction)
    }
  }

  fn accepts(self, target: F64) -> Bool {
    match self {
      :squared => Squared {}.accepts(target)
      :huber => huber.accepts(target)
      :logistic => Logistic {}.accepts(target)
      :poisson => Poisson {}.accepts(target)
    }
  }

  fn has_minimum(self, target: F64) -> Bool {
    match self {
      :squared => Squared {}.has_minimum(target)
      :huber => huber.has_minimum(target)
      :logistic => Logistic {}.has_minimum(target)
      :poisson => Poisson {}.has_minimum(target)
    }
  }

  fn max_step(self) -> Positive {
    match self {
      :squared => Squared {}.max_step()
      :huber => huber.max_step()
      :logistic => Logistic {}.max_step()
      :poisson => Poisson {}.max_step()
    }
  }
}

// Turns the targets into ones that the loss accepts: yes or no for Logistic, and counts for
// Poisson.
pub fn BuiltIn.suited(self, examples: [Example]) -> List<Example> {
  examples.map(example => Example {
    ..example,
    target: match self {
      :squared | :huber => example.target
      :logistic => if example.target > 3.0 { 1.0 } else { 0.0 }
      :poisson => (example.target / 2.0).exp().floor()
    },
  })
}

// Random targets can happen to be all no, all yes or all counts of 0. Then the fit has to fail with
// `no_minimum`, and this returns none. Otherwise it has to succeed.
pub fn fit_if_it_can_start<T>(
  training: [Example],
  loss: any Loss,
  fit_rows: fn() -> T fails FitError,
) -> T? {
  first = training[0].target
  if loss.has_minimum(first) or training.any(example => example.target != first) {
    return fit_rows()
  }

  expect fit_rows() fails :no_minimum
  none
}
