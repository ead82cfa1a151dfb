// Rows with an offset.

import boost { Column, Poisson, Squared, Stopping, fit, fit_rounds }
import ./helpers { is_close, stump }
import ./tables { at, one_column }

test "with the log of the years as the offset, a Poisson model learns claims per year" {
  rows = [(1.0, 1.0, 0.5), (1.0, 2.0, 1.0), (2.0, 3.0, 0.25), (2.0, 3.0, 1.25)].map(
    ((x, claims, years)) => at(x, claims, offset: years.ln())
  )
  model = fit_rounds(one_column, rows, Poisson {}, 20, stump)
  expect is_close(model.start, F64(3).ln())
  expect is_close(model.predict([:number(1.0)]), F64(2).ln())
  expect is_close(model.predict([:number(2.0)]), F64(4).ln())
  expect is_close(model.predict([:number(2.0)], offset: F64(0.25).ln()), 0.0)
}

test "a held-out row's offset counts toward the best round" {
  (offset, losses, tree_count) = each((0.0, [6.5, 9.0], 0), (-6.0, [12.5, 0.0], 1))
  (training, held_out) =
    ([at(1.0, 0.0), at(2.0, 10.0)], [at(1.0, 0.0), at(2.0, 4.0, offset: offset)])
  fitted = fit(one_column, training, held_out, Squared {}, stump, Stopping { max_rounds: 1 })
  expect fitted.held_out_losses == losses and fitted.model.trees.size == tree_count
}

test "a one-way column orders the model's own predictions, without the offsets" {
  rows = [at(1.0, 0.0, offset: -10.0), at(2.0, 5.0)]
  model = fit_rounds([Column { name: "x", kind: :increasing }], rows, Squared {}, 1, stump)
  expect model.start == 7.5 and model.trees[0] is :leaf(_)
  expect model.predict([:number(each(1.0, 2.0))]) == 7.5
  expect model.predict([:number(1.0)], offset: -10.0) == -2.5
}

test "the start makes up for offsets at which the loss overflows" {
  offset = each(800.0, -800.0)
  rows = [at(1.0, 1.0, offset: offset), at(2.0, 3.0, offset: offset)]
  model = fit_rounds(one_column, rows, Poisson {}, 0, stump)
  expect is_close(model.start + offset, F64(2).ln())
}

test "an offset that isn't finite is an error that names its set and its row" {
  offset = each(F64.nan(), F64.infinity(), -F64.infinity())
  (good, bad) = (at(1.0, 0.0), at(2.0, 0.0, offset: offset))
  expect fit_rounds(one_column, [good, bad], Squared {}, 1, stump) fails :bad_offset(
    :training,
    1,
    _,
  )
  expect fit(one_column, [good, bad], [good], Squared {}, stump) fails :bad_offset(:training, 1, _)
  expect fit(one_column, [good], [bad, good], Squared {}, stump) fails :bad_offset(:held_out, 0, _)
}

test "a held-out loss that isn't finite is reported at the prediction with its offset" {
  far_off = at(1.0, 0.0, offset: 1e200)
  _ = fit(one_column, [at(1.0, 0.0)], [far_off], Squared {}, stump) catch error {
    expect error == :bad_loss_value(0, 1e200)
    return
  }

  panic("the loss was taken to be finite")
}
