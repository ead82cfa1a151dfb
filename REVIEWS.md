# Reviews

## 2027-01-09, at b900754
Four bugs. None breaks a claim. Below, "the sales" are the rows and columns of the README's first
example, and every setting is the default unless it's named.

### What was tried
All of it was through a separate program that adds the package.
- 10,000 random tables under the four losses, with ties, missing values, extreme floats, odd names,
  weights, offsets and bad rows. `fit_table` matched `fit` on sets made by hand, errors and their
  places included, and the kept trees matched `fit_rounds`'. A separate walk of the trees confirmed
  the row counts, the least weight, the larger sides and the leaves that no one-way split bounds.
  Every model read back from JSON and predicted the same, to the last bit.
- Tables built from a known answer, with one thing changed at a time: the loss, a column's kind, the
  targets' scale, an outlier's place or a setting.
- Times on a million rows with seven patterns of ties, depth 24, 100,000 rounds and wide tables.
- No columns, the largest whole-number settings, and a saved model cut short at every byte.

### Bugs, worst first
**1. Under `Huber`, marking a column as increasing when it truly is can leave predictions 15% out.**
- Input: the first example with `List.filled_by(10_000, sale)` and `Huber { width: 1.0 }`.
- Right: about 400 for an area of 100 in Hove. The table has no noise, has that very row many times,
  and rises with the area in both towns, so the mark rules out nothing that the answer needs. With
  the area as `:numbers`, the same call predicts 400.00, and fits every row to 1e-5.
- Seen: 343.65, from 145 trees, and no error. Rows are out by 5.9 on average, and by up to 60.
- 100,000 rows give 340.33. The README's own 1,000, with an `l2` of 0, give 341.04, and 5,000 rounds
  of `fit_rounds` on them still give 344. `Squared` gives 404.51 on those rows, but is out by up to
  47 with a learning rate of 1 (under 5 as `:numbers`).

**2. Under `Huber`, one huge target in a held-out row gives a model with no trees, and no error.**
- Input: the 1,000 sales with `sales[4].target = 1e20`, as a fill value for "unknown" might be,
  given to `fit_table` under `Huber { width: 10.0 }`.
- Right: 69 trees, and 394 for an area of 100 in Hove, as with a target of 1e9. That far out, the
  outlier's size adds the same amount to every round's loss, so it can't change which round is best
  (rule 3). `Huber` is the loss for outliers, and the same 1e20 in `sales[3]`, a training row, does
  no harm.
- Seen: 21 held-out losses of exactly 5e18, no trees, shares of 0, and 295.72 for every house. The
  largest Int and the largest F32 do the same. 1e18 keeps 15 trees, and predicts 357.

**3. A wide table takes minutes and gigabytes.**
- Input: 1,000 rows of 20,000 number columns, each a random 0 or 1, as for the words in 1,000
  documents. The target is `10 * x[0] + 5 * x[1] * x[2]` plus normal noise. `fit_table`, `Squared`.
- Right: seconds. Each column has one place to split, and as many cells in the shape of a million
  rows of 20 columns take 7 seconds for 85 rounds.
- Seen: 214 seconds for 130 rounds on four cores, and 4.3 GB. 200 rows of 20,000 uniform numbers
  took 89 seconds.

**4. A `min_leaf_rows` over 2^56 panics inside the fit.** It's minor, since few would pass one.
- Input: the 1,000 sales, with `min_leaf_rows` at the largest Int. `Options` accepts it.
- Right: the error "min_leaf_rows is …, but training has only 800", as NOTES.md says and as 2^56
  gets.
- Seen: the program stops with "not a valid Size".

### Gaps for the owner to decide
Each was tried, and gives a poor model with no error.
- **Not counting rows of weight 0 (the open question in NOTES.md) can make a pattern repeat every N
  rows.** Take 1,400 daily rows, with the weekday as a category, a target of 100 for Monday up to
  500 for Friday, and weekends at weight 0. `fit_table` holds out every Friday and nothing else,
  keeps no trees, and predicts 250 for every day. The ticket's "the 5th, the 10th, the 15th" would
  spread over all the days, but break rule 8.
- **The README warns of a pattern that repeats every N rows, but a multiple of N is as bad.** With
  10 products listed in turn, and targets of 100 to 1,000, no tree is kept and each is predicted at
  500. So it goes with 20 products, while 7 or 12 are fitted exactly.
- **A row that's in the table twice can be both trained on and held out.** 1,000 rows of pure noise,
  each listed twice in a row, keep all 1,000 trees and report a held-out loss of 0.01. On fresh rows
  it's 0.69, against 0.50 if each is listed once. Rule 11 holds of places, and the advice on
  dividing by hand doesn't mention repeated rows.
- **Only 254 categories are told apart, however many rows the others have.** With 1,000 postcodes of
  50 rows each, and targets of 0 to 999, the last 746 by name are all predicted at 626.5. NOTES.md
  has the rule, but the README only speaks of "rare categories".

The gaps that the owner has already settled, a fixed `l2` and one cut of the categories, behave as
they're described.
