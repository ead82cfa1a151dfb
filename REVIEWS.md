# Reviews

## 2027-01-09, at b900754
Four bugs. None breaks a claim. Below, "the sales" are the rows and columns of the README's first
example, and every setting is the default unless it's named.

### What was tried
All of it was through a separate program that adds the package.
- 10,000 random tables under the four losses, with ties, missing values, extreme floats, odd names,
  weights, offsets and bad rows. `fit_table` matched `fit` on sets made by hand, errors and their
  places included, and the kept trees matched `fit_rounds`'. A separate walk of the trees confirmed
  the row counts, the least weight, the larger sides and the leaves that no one-way split bounds.
  Every model read back from JSON and predicted the same, to the last bit.
- Tables built from a known answer, with one thing changed at a time: the loss, a column's kind, the
  targets' scale, an outlier's place or a setting.
- Times on a million rows with seven patterns of ties, depth 24, 100,000 rounds and wide tables.
- No columns, the largest whole-number settings, and a saved model cut short at every byte.

### Bugs, worst first
**1. Under `Huber`, marking a column as increasing when it truly is can leave predictions 15% out.**
- Input: the first example with `List.filled_by(10_000, sale)` and `Huber { width: 1.0 }`.
- Right: about 400 for an area of 100 in Hove. The table has no noise, has that very row many times,
  and rises with the area in both towns, so the mark rules out nothing that the answer needs. With
  the area as `:numbers`, the same call predicts 400.00, and fits every row to 1e-5.
- Seen: 343.65, from 145 trees, and no error. Rows are out by 5.9 on average, and by up to 60.
- 100,000 rows give 340.33. The README's own 1,000, with an `l2` of 0, give 341.04, and 5,000 rounds
  of `fit_rounds` on them still give 344. `Squared` gives 404.51 on those rows, but is out by up to
  47 with a learning rate of 1 (under 5 as `:numbers`).

**2. Under `Huber`, one huge target in a held-out row gives a model with no trees, and no error.**
- Input: the 1,000 sales with `sales[4].target = 1e20`, as a fill value for "unknown" might be,
  given to `fit_table` under `Huber { width: 10.0 }`.
- Right: 69 trees, and 394 for an area of 100 in Hove, as with a target of 1e9. That far out, the
  outlier's size adds the same amount to every round's loss, so it can't change which round is best
  (rule 3). `Huber` is the loss for outliers, and the same 1e20 in `sales[3]`, a training row, does
  no harm.
- Seen: 21 held-out losses of exactly 5e18, no trees, shares of 0, and 295.72 for every house. The
  largest Int and the largest F32 do the same. 1e18 keeps 15 trees, and predicts 357.

**3. A wide table takes minutes and gigabytes.**
- Input: 1,000 rows of 20,000 number columns, each a random 0 or 1, as for the words in 1,000
  documents. The target is `10 * x[0] + 5 * x[1] * x[2]` plus normal noise. `fit_table`, `Squared`.
- Right: seconds. Each column has one place to split, and as many cells in the shape of a million
  rows of 20 columns take 7 seconds for 85 rounds.
- Seen: 214 seconds for 130 rounds on four cores, and 4.3 GB. 200 rows of 20,000 uniform numbers
  took 89 seconds.

**4. A `min_leaf_rows` over 2^56 panics inside the fit.** It's minor, since few would pass one.
- Input: the 1,000 sales, with `min_leaf_rows` at the largest Int. `Options` accepts it.
- Right: the error "min_leaf_rows is …, but training has only 800", as NOTES.md says and as 2^56
  gets.
- Seen: the program stops with "not a valid Size".

### Gaps for the owner to decide
Each was tried, and gives a poor model with no error.
- **Not counting rows of weight 0 (the open question in NOTES.md) can make a pattern repeat every N
  rows.** Take 1,400 daily rows, with the weekday as a category, a target of 100 for Monday up to
  500 for Friday, and weekends at weight 0. `fit_table` holds out every Friday and nothing else,
  keeps no trees, and predicts 250 for every day. The ticket's "the 5th, the 10th, the 15th" would
  spread over all the days, but break rule 8.
- **The README warns of a pattern that repeats every N rows, but a multiple of N is as bad.** With
  10 products listed in turn, and targets of 100 to 1,000, no tree is kept and each is predicted at
  500. So it goes with 20 products, while 7 or 12 are fitted exactly.
- **A row that's in the table twice can be both trained on and held out.** 1,000 rows of pure noise,
  each listed twice in a row, keep all 1,000 trees and report a held-out loss of 0.01. On fresh rows
  it's 0.69, against 0.50 if each is listed once. Rule 11 holds of places, and the advice on
  dividing by hand doesn't mention repeated rows.
- **Only 254 categories are told apart, however many rows the others have.** With 1,000 postcodes of
  50 rows each, and targets of 0 to 999, the last 746 by name are all predicted at 626.5. NOTES.md
  has the rule, but the README only speaks of "rare categories".

The gaps that the owner has already settled, a fixed `l2` and one cut of the categories, behave as
they're described.

## 2027-01-09, second review, at 7c50fde
One new bug, and a wider case of bug 1 above. Neither breaks a claim. The code hasn't changed since
the review above, so its four bugs are still open, and weren't tried again. "The sales" and the
defaults are as above.

### What was tried
All of it was through a separate program that adds the package. Nothing went wrong but what's listed
below.
- A caller's own losses: quantile at five levels and five widths, Gamma, relative error, log-cosh,
  Tukey's biweight, Cauchy, and one whose slope has the wrong sign.
- Seven known shapes, with and without an increasing column, under `Squared`, `Poisson` and
  `Logistic`. Also shares with a known answer, targets that are mostly 0 or all alike, and the
  README's two ways of giving claims per year.
- 3,000 random tables, each fitted again with its targets and weights scaled by up to 2^±200, its
  numbers stretched, its categories renamed and two useless columns added. Every training row's
  prediction matched, to the last bit.
- A million randomly damaged copies of a saved model. None panicked, and the 90,939 that loaded kept
  their one-way column in order. A tree a million levels deep is refused, and models of up to 1.7 GB
  read back the same.
- 64 fits at once on threads, 8 in tasks and one in `tasks.isolated`, which all gave the same model.
- Times for category columns, names of 2,000 bytes, and two million rows with five patterns of ties.

### Bugs, worst first
**1. Under a caller's loss that levels off for large errors, the model can predict 0 for every row,
with no error.**
- Input: the first example, under Tukey's biweight with a cutoff of 100. With
  `e = prediction - target` and `u = min((e / 100)^2, 1)`, its value is
  `100^2 / 6 * (1 - (1 - u)^3)`, its slope is `e * (1 - u)^2`, and its curvature is `(1 - u)^2`.
  That's the slope divided by the error, as `Huber`'s is, and it's finite and never negative, as
  `Loss` asks.
- Right: about 400 for an area of 100 in Hove, or else an error that the loss can't be used. The
  loss depends only on the error, so moving all the targets should only move the model. With 300
  taken off each, the same call keeps 82 trees and predicts 99.91, for a held-out loss of 1.08.
- Seen: a start of 0, no trees, and 0 for every house, though the targets run from 120 to 560. The
  held-out loss is 1666.67, the highest that this loss can give. `fit_rounds` with 1,000 rounds
  predicts 0 too.
- A few targets of 0 can do the same to a loss that never quite levels off. Set
  `sales[19 * i].target` to 0 for i from 0 to 49, and use an `l2` of 0 and the Cauchy loss: a value
  of `ln(1 + e^2) / 2`, a slope of `e / (1 + e^2)` and a curvature of `1 / (1 + e^2)`. Every house
  is predicted at 0.07.
- The slopes do cancel out at those starts, which is all that NOTES.md promises. But the spec says
  "the user's loss", and nothing warns that these won't work.

**2. Bug 1 above doesn't need `Huber`. With `Squared` and the defaults, marking a truly increasing
column leaves predictions 70% out.**
- Input: the first example, with a target of 100 for an area over 130 in Hove, and 10 for all other
  sales.
- Right: 10 for an area of 135 in Ely, as for every sale there. The table has no noise, and never
  falls as the area rises. With the area as `:numbers`, the same call predicts 10.00.
- Seen: 16.91, and 9.22 for an area of 100, so the model shows a jump in Ely that no row has. 10,000
  sales give 17.07, and 5,000 rounds of `fit_rounds` give 17.11.
- On the 10,000, `Poisson` predicts 14.85 for 10. With the targets divided by 200, `Logistic`
  predicts 0.076 for 0.05. Both are right with the area as `:numbers`.
- The README now says that a one-way column "can cost accuracy", and the spec sets no bar for it. So
  calling this much a bug is my judgment.

### Gaps for the owner to decide
Each was tried. The first five mislead with no error.
- **A rare value at a column's end can't be split off, however many rows it has.** In a million rows
  with x uniform from 0 to 1 and a target of 0, give every 1,001st an x of -999 and a target of
  1,000. That's 800 training rows, but -999 and 0.001 are both predicted at 255. It follows from the
  rule that bins are even, and `max_bins` can't be raised.
- **The README's advice to set `l2` to 0 for `Huber` lets outliers back in, if leaves may be tiny.**
  Take 10,000 rows of three uniform columns, with a target of `100 * (a + b)` plus normal noise, but
  of 1e9 in a random 5%, under `Huber { width: 10.0 }`. With `min_leaf_rows` of 1, four tables of
  five kept no trees. With 2, two tables gave the unrelated column a share over 0.999. All were
  fitted well with 5, or with the default `l2`.
- **Under `Huber`, two columns that matter equally get shares of about 0.63 and 0.37.** That's with
  the same target, no outliers and a width of 1, on 10,000 rows or 200,000. Which column is ahead
  changes with the sample. `Squared` gives 0.50 each, give or take 0.02.
- **A caller's loss that needs a `max_step` and has none can keep no trees.** Under the Gamma loss,
  `prediction + target * exp(-prediction)`, 500 rows at 1 and 500 at 1,000, which one column tells
  apart, are all predicted at 500.5. A `max_step` of 3 fits them exactly. src/loss.stet warns of
  this, but the README only points there for a loss with no curvature.
- **Two columns that matter only together can be missed.** With a target of 100 where two 0/1
  columns differ, 0 where they agree, and 250 rows of each pair, no tree is kept and all are
  predicted at 50. That's usual for such trees, but the README doesn't say so.
- **A slope with the wrong sign gets an error that points elsewhere.** For the squared loss with
  `target - prediction`, an easy slip, it says to "scale the targets or the weights, or raise l2".
- **A model can't be saved in Stet's own binary format.** `bytes.encode_deep_to(model, …)` doesn't
  compile, and the error asks for a line in this package. The README only promises JSON.
