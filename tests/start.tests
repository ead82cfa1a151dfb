// Fits whose starting value is hard to find, or doesn't exist.

import boost { Example, Loss, Options, Slopes, fit_table }
import ./tables { house, is_within, sale, sale_columns }

// Tukey's biweight, which is flat for errors beyond the cutoff.
data Tukey { cutoff: F64 }

fn Tukey.room(self, error: F64) -> F64 { 1.0 - min((error / @cutoff).powi(2), 1.0) }

Tukey is Loss {
  fn value(self, target: F64, prediction: F64) -> F64 {
    @cutoff * @cutoff / 6.0 * (1.0 - @room(prediction - target).powi(3))
  }

  fn slopes(self, target: F64, prediction: F64) -> Slopes {
    curvature = @room(prediction - target).powi(2)
    Slopes { slope: (prediction - target) * curvature, curvature }
  }
}

// This is never quite flat.
data Cauchy { width: F64 }

Cauchy is Loss {
  fn value(self, target: F64, prediction: F64) -> F64 {
    @width * @width * (1.0 + ((prediction - target) / @width).powi(2)).ln() / 2.0
  }

  fn slopes(self, target: F64, prediction: F64) -> Slopes {
    curvature = 1.0 / (1.0 + ((prediction - target) / @width).powi(2))
    Slopes { slope: (prediction - target) * curvature, curvature }
  }
}

fn shifted_sales(shift: F64) -> List<Example> {
  List.filled_by(1000, sale).map(row => Example { ..row, target: row.target + shift })
}

test "a loss that levels off fits the sales, wherever their targets are" {
  shift = each(0.0, 1000.0, -1000.0, -300.0)
  model = fit_table(sale_columns(:numbers), shifted_sales(shift), Tukey { cutoff: 100.0 }).model
  expect (model.predict(house(100.0, "Hove")) - (400.0 + shift)).abs() <= 4.0
}

test "a few targets of 0 don't hold the model at 0" {
  var sales = List.filled_by(1000, sale)
  for place in 0..=931 by 19 { sales[place].target = 0.0 }
  model = fit_table(sale_columns(:numbers), sales, Cauchy { width: 1.0 }, Options { l2: 0.0 }).model
  expect is_within(0.03, model.predict(house(100.0, "Hove")), 400.0)
}
