// How `fit` uses its held-out rows: to pick the best round, and to stop.

import boost {
  Example, Huber, Loss, Model, Options, Poisson, Squared, Stopping, fit, fit_rounds, fit_table,
}
import random
import ./helpers { exact, is_within }
import ./losses { BuiltIn, fit_if_it_can_start }
import ./tables {
  at, columns, house, maybe_adjusted, one_column, random_examples, randomly_marked_columns, sale,
  sale_columns,
}

// These overfit a small table within a few rounds.
const eager = Options { learning_rate: 0.5, max_depth: 3, min_leaf_rows: 2 }

fn mean_loss(model: Model, examples: [Example], loss: any Loss) -> F64 {
  var total = 0.0, weight = 0.0
  for example in examples {
    total += example.weight
      * loss.value(example.target, model.predict(example.cells, example.offset))
    weight += example.weight
  }

  total / weight
}

test "the model is the one from the best round, as grown with no held-out rows" (seed: u32) {
  var rng = random.new(seed)
  (loss, plain) = (each(BuiltIn.all), random_examples(edit rng, 41 + rng.below(30)))
  examples = loss.suited(maybe_adjusted(edit rng, plain))
  marked = if rng.chance(0.5) { columns } else { randomly_marked_columns(edit rng) }
  (training, held_out) = (examples[..40], examples[40..])
  stopping = Stopping { max_rounds: rng.below(10), patience: 1 + rng.below(4) }
  fitted = fit_if_it_can_start(training, loss, () => {
    fit(marked, training, held_out, loss, eager, stopping)
  }) else return

  var best = 0
  for round, reported in fitted.held_out_losses {
    model = fit_rounds(marked, training, loss, round, eager)
    expect reported == mean_loss(model, held_out, loss)
    if reported < fitted.held_out_losses[best] { best = round }
    is_time_to_stop = round == stopping.max_rounds or round - best == stopping.patience
    expect is_time_to_stop == (round == fitted.held_out_losses.size - 1)
  }

  expect fitted.model == fit_rounds(marked, training, loss, best, eager)
}

const halves = Options { ..exact, learning_rate: 0.5 }

// At x = 1, round after round predicts 8, 12, 14, 15, 15.5 and so on.
fn fit_two_rows(held_out: [Example]) -> boost.Fitted {
  fit(one_column, [at(0.0, 0.0), at(1.0, 16.0)], held_out, Squared {}, halves, Stopping {
    patience: 2,
  })
}

test "the earlier of two equal rounds is kept" {
  fitted = fit_two_rows([at(1.0, 13.0)])
  expect fitted.held_out_losses == [12.5, 0.5, 0.5, 2.0] and fitted.model.trees.size == 1
}

test "if no tree helps, none is kept and no column has a share" {
  model = fit_two_rows([at(1.0, 0.0)]).model
  expect model.trees.is_empty() and model.shares == [0.0] and model.start == 8.0
}

test "held-out values don't move a threshold" {
  model = fit_two_rows([at(0.6, 14.0), at(0.7, 14.0), at(99.0, 14.0)]).model
  expect model.trees.size == 2
  expect model.trees.all(tree => tree is :split(split) and split.test == :at_most(0.5))
}

test "held-out rows are required, and are checked like training rows" {
  expect fit_two_rows([]) fails :no_held_out_rows
  expect fit_two_rows([at(0.0, 0.0), at(F64.nan(), 0.0)]) fails :bad_row(
    :held_out,
    1,
    :not_finite("x"),
  )
  expect fit_two_rows([at(0.0, F64.infinity())]) fails :bad_target(:held_out, 0)
  expect fit(one_column, [at(0.0, 1.0)], [at(0.0, -1.0)], Poisson {}, halves) fails :bad_target(
    :held_out,
    0,
  )
}

test "a held-out loss that isn't finite is an error" {
  expect fit_two_rows([at(0.0, 0.0), at(0.0, 1e200)]) fails :bad_loss_value(1, _)
  expect fit_two_rows(List.filled(8, at(0.0, 1e154))) fails :overflow
}

test "a fill value in a held-out row doesn't hide what the other rows gain" {
  (count, fill) = each((1, 1e18), (1, 1e20), (1, 3.4e38), (3, 1e20))
  var sales = List.filled_by(1000, sale)
  for place in [4, 9, 14][..count] { sales[place].target = fill }
  model = fit_table(sale_columns(:numbers), sales, Huber { width: 10.0 }).model
  expect is_within(0.01, model.predict(house(100.0, "Hove")), 400.0)
}

fn expect_huge_rows_change_nothing(edit rng: random.Rng, least_digits: Int, loss: any Loss) {
  plain = random_examples(edit rng, 60)
  examples = maybe_adjusted(edit rng, plain)
  (training, held_out) = (examples[..40], examples[40..])

  // The smallest of these have losses that jump by a rounding error as their predictions move.
  var with_huge = copy held_out
  for row in training[..1 + rng.below(4)] {
    digits = least_digits + rng.below([1, 130][rng.below(2)])
    huge = (1.0 + rng.float()) * F64(10).powi(digits) * [-1.0, 1.0][rng.below(2)]
    far_off = if rng.chance(0.5) {
      Example { ..row, target: huge }
    } else {
      Example { ..row, offset: huge }
    }

    with_huge.insert(rng.below(with_huge.size + 1), far_off)
  }

  stopping = Stopping { max_rounds: 12, patience: 1 + rng.below(3) }
  expected = fit(columns, training, held_out, loss, eager, stopping)
  found = fit(columns, training, with_huge, loss, eager, stopping)
  expect found.model == expected.model
  expect found.held_out_losses.size == expected.held_out_losses.size
}

test "rows that are too far off for a tree to matter change neither the best round nor the last" (
  seed: u32,
) {
  var rng = random.new(seed)
  expect_huge_rows_change_nothing(edit rng, 17, Huber { width: 0.5 + rng.float() })
  expect_huge_rows_change_nothing(edit rng, 18, Squared {})
}

test "a loss that's only huge at first doesn't hide what the last rounds gain" {
  fitted = fit_two_rows([at(1.0, 16.0)])
  expect fitted.model.trees.size > 45
  expect fitted.held_out_losses.find_min_by(loss => loss) == fitted.model.trees.size
}
