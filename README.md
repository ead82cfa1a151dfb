# boost

This Stet package learns to predict a number from a table, so that nobody has to write a formula.
You give it rows of numbers and categories, the target for each row, and a loss that says what a
wrong prediction costs. It grows one shallow decision tree after another, and each corrects the
errors left so far. It holds some rows out of that training, and stops once they stop improving. You
get back a model as plain data, with each column's share of the improvement.

## Fit and predict
Add the package to a program with `stet add PATH/TO/boost local/boost`. This program learns house
prices from 1,000 made-up sales, and then prices a house.

```stet
import local/boost { Column, Example, Squared }

fn sale(n: Int) -> Example {
  area = F64(40 + n * 7 % 101)
  (town, rate) = if n % 3 == 0 { ("Hove", 4.0) } else { ("Ely", 3.0) }
  Example { cells: [:number(area), :category(town)], target: area * rate }
}

fn main() {
  columns = [Column { name: "area", kind: :increasing }, Column { name: "town", kind: :categories }]
  sales = List.filled_by(1000, sale)
  model = boost.fit_table(columns, sales, Squared {}).model

  Console.print(model.predict([:number(100.0), :category("Hove")]).to_fixed(0))  // 400
  Console.print("area's share is {model.shares[0].to_fixed(2)}")  // 0.82
}
```

`fit_table` holds out the 5th row, the 10th and so on, and trains on the rest. The model keeps the
trees up to the round that did best on the held-out rows. It isn't refitted on the whole table
afterward. Before you rely on a model, look through [the limits](#limits-and-what-to-do-about-them).

demo/main.stet is a longer example, with missing values, a loss of its own and a saved model.

### The calls
| Call | What it does |
|-|-|
| `fit_table(columns, examples, loss, options, stopping, hold_out_every)` | Holds out every Nth row. Returns the `model` of the best held-out round, and every round's `held_out_losses`. The last three arguments are optional. |
| `fit(columns, training, held_out, loss, options, stopping)` | Does the same for rows that you've divided yourself. The last two arguments are optional. |
| `fit_rounds(columns, training, loss, rounds, options)` | Returns a model of exactly that many trees, as when refitting on all your rows. The last argument is optional. |
| `model.predict(cells, offset)` | Returns `model.start` plus a leaf from each of `model.trees`, plus the optional `offset`. It fails if that sum isn't finite. |
| `model.shares` | Has each column's part of the kept trees' estimated gain in training loss. They add up to 1, or are all 0 if nothing was split. |
| `json.encode_deep(model)`, `json.decode<Model>(text)` | Saves and loads a model. |

### Columns and rows
A column's `kind` is `:numbers` (the default), `:categories`, `:increasing` or `:decreasing`. The
last two are one-way columns of numbers. Raising the number in an increasing column never lowers a
prediction, and raising it in a decreasing column never raises one.

A cell is `:number(x)`, `:category(name)` or `:missing`, and each split learns which way missing
values should go. A NaN, an infinity or a cell of the wrong kind is an error that names its column.

An error about a row says whether it's a training row or a held-out one. It gives the row's place in
the list that you passed, counting from 0, and `fit_table` gives its place in the whole table.

### Losses
| Loss | For | The model predicts |
|-|-|-|
| `Squared {}` | Any numbers | The mean |
| `Huber { width }` | Numbers with outliers | A center that errors over `width` pull on less |
| `Logistic {}` | Targets from 0 to 1 | The log of the odds, which `boost.probability` converts |
| `Poisson {}` | Counts | The log of the mean, which `.exp()` converts |

To use a loss of your own, give a type the trait `Loss`, with its `value` and its `slopes` (the
first and second derivatives) at a target and a prediction. src/loss.stet describes each member.

### Settings
| Setting | Default | Meaning |
|-|-|-|
| `Options.learning_rate` | 0.1 | The part of each tree's correction that's applied, over 0 and up to 1 |
| `Options.max_depth` | 6 | The most splits from a root to a leaf, 1 to 24 |
| `Options.min_leaf_rows` | 20 | The fewest training rows in a leaf |
| `Options.min_leaf_weight` | 0 | The least total weight of the training rows in a leaf |
| `Options.l2` | 1 | Added to each leaf's curvature, to pull small leaves toward 0 |
| `Options.max_bins` | 255 | The most bins for a column's values, 2 to 255 |
| `Stopping.max_rounds` | 1000 | The most trees to try |
| `Stopping.patience` | 20 | How many rounds in a row may fail to beat the best |
| `hold_out_every` | 5 | The N of every Nth row that `fit_table` holds out, 2 or more |

### Weights and offsets
Any training or held-out row can have a `weight` (default 1), which multiplies its loss, and an
`offset` (default 0), which is added to the model's prediction for it. They work under every loss.
This program learns claims per year from policies that were covered for parts of a year.

```stet
import local/boost { Column, Example, Poisson }

// A tenth of all policies have a claim, but drivers under 25 are only covered for 3 months.
fn policy(n: Int) -> Example {
  age = 18 + n % 40
  years = if age < 25 { 0.25 } else { 1.0 }
  claims = if n / 40 % 10 == 0 { 1.0 } else { 0.0 }

  // A Poisson model predicts a log, so this offset multiplies the yearly rate by the years.
  Example { cells: [:number(F64(age))], target: claims, offset: years.ln() }
}

fn main() {
  policies = List.filled_by(10_000, policy)
  model = boost.fit([Column { name: "age" }], policies[..8000], policies[8000..], Poisson {}).model

  for age in [20.0, 40.0] {
    per_year = model.predict([:number(age)]).exp()
    Console.print("{per_year.to_fixed(2)} claims a year at {age}")  // 0.40 at 20, and 0.10 at 40
  }

  half_year = model.predict([:number(20.0)], offset: F64(0.5).ln()).exp()
  Console.print("{half_year.to_fixed(2)} claims in half a year at 20")  // 0.20
}
```

Rows with `target: claims / years, weight: years` and no offset give the same rates. To correct a
formula that you already have, make its answer each row's offset. The model doesn't keep offsets, so
pass one to `predict` too.

A row of weight 0 is checked, and is otherwise as if it weren't there. `fit_table` doesn't count it
on the way to the Nth row, so adding one moves no other row between the sets. A negative weight, or
a weight or an offset that isn't finite, is an error that names its row.

### Time and memory
On four cores, bench/main.stet fits 100 trees to a million rows of 20 columns in about 7 seconds and
900 MB, most of which is the rows themselves. A prediction from that model takes about 10 µs.
Weights and offsets add about 15% to that fit, and a `min_leaf_weight` over 0 about doubles it.

A wide table costs little more than a tall one with as many cells, if its columns have few values.
bench/shapes.stet fits 100 trees to 1,000 rows of 20,000 columns of 0s and 1s in about 5 seconds and
600 MB.

## Limits, and what to do about them
Most of these give a poor model and no error.

### Holding out rows
- **Rows in order of time would be judged by a model that has seen their future.** Divide them by
  hand, with the latest held out, and call `fit`.
- **A pattern that repeats every N rows, or at a multiple of N, is held out unevenly.** Some kinds
  of row are then always held out, and never trained on. If a table lists 10 products in turn,
  `fit_table` can keep no trees. The same goes for a pattern that repeats every N rows once those of
  weight 0 are skipped, such as daily rows whose weekends weigh 0. Divide such rows by hand.
- **A row that's listed twice can be both trained on and held out.** The model then overfits, and
  its held-out losses look too good. Divide the rows by hand, and keep each row's copies in one set.
- **One held-out outlier can pick the best round.** Under `Squared` it can outweigh all the other
  rows, so use `Huber` if there may be outliers.
- **A huge held-out target, such as a fill value of 1e20, makes `held_out_losses` too coarse to show
  the best round.** Read that round from `model.trees.size`. The fit isn't misled, since it compares
  rounds [a row at a time](#which-round-is-best).

### Columns
- **At most 254 categories are told apart, however many rows the others have.** Those are the
  commonest, and there are fewer if you lower `max_bins`. The rest share one prediction. Put the
  categories in larger groups yourself, or add columns of numbers that describe them.
- **A rare value at a column's end, such as -999, shares a bin with its neighbors.** Bins hold about
  equal numbers of rows, so no split can part it from them. If it stands for "unknown", make it
  `:missing`. Otherwise add a column that marks those rows.
- **Two columns that matter only together can be missed.** A split is only made if it gains
  something by itself. So if the target depends only on whether two columns differ, no tree may be
  kept. Add a column that combines them.
- **A one-way mark can cost accuracy, even when the data goes its way.** To see what it costs on
  your rows, compare the held-out losses with and without it. A split on such a column keeps every
  leaf of one side at or below every leaf of the other, even leaves for different towns, and no
  later tree can take back a rise that was too large. That matters if groups of rows are at
  different levels, or rise at different rates:
  - On 10,000 of the sales above, an area of 100 in Hove should be 400. `Squared` gives 400, but
    `Huber { width: 1.0 }` gives 370, and is up to 12% out on other rows. Unmarked, both give 400.
  - If Hove jumps from 13 to 100 at some area while Ely stays at 10, Ely is given a jump to about
    12. It gets none if Hove jumps from 10.

### Weights
- **Weights that add up to 1 are swamped by `l2`.** Neither they nor `l2` are rescaled, so the
  default `l2` would be as large as the whole table's weight. Keep the weights near 1 on average, or
  scale `l2` with them.
- **A few light rows can make a leaf.** `min_leaf_rows`, leaves' row counts, bins and rare
  categories go by number of rows, and not by weight. Set `min_leaf_weight` to prevent such leaves.

### Losses and starting values
- **Under a loss with very little curvature, each tree barely moves.** That's so of `Huber` when
  most errors are thousands of times its `width`, and of `Poisson` on tiny rates. The only sign is a
  poor fit that uses all of `max_rounds`. Set `l2` to 0.
- **`Huber` with an `l2` of 0 lets outliers back in if leaves may have only a row or two.** Keep
  `min_leaf_rows` at 5 or more, or keep the default `l2`.
- **Under `Huber`, the shares are rough.** Two columns that matter equally can get 0.63 and 0.37, so
  don't rank columns by such a difference. On rows with no outliers, `Squared` gives truer shares.
- **A loss of your own whose curvature fades may keep no trees without a `max_step`.** The Gamma
  loss is one. Give it a `max_step`, such as the 3 that `Logistic` and `Poisson` have. src/loss.stet
  also says what to do if a loss has no curvature at all.
- **Under a loss that levels off, such as Tukey's biweight or Cauchy's, only two starts are tried.**
  One is a constant at which the training rows' slopes cancel out, as under any loss. The other is
  the weighted median of the targets less their offsets, which is used if it's clearly better. If
  the targets are in several distant clusters, the start may not be in the best one, and the trees
  may never reach rows where the loss is flat. Widen the loss, or give each row a rough prediction
  as its offset.
- **No start is best if every training target is 0 under `Logistic` or `Poisson`, or 1 under
  `Logistic`.** The fit then fails with `no_minimum`. If events are rare, check that they aren't all
  held out. A loss of your own that has such targets should say so in `has_minimum`, or it starts
  where its slopes round to 0.

### Large tables and saved models
- **`fit_table` copies the table if you go on using it,** which takes as much memory again. Make the
  call your last use of the table.
- **Many columns of many values are slow,** since each node tries every bin of every column. Lower
  `max_bins`.
- **A model is saved as JSON, and not in Stet's binary format.** To keep one in a binary file, store
  the text from `json.encode_deep`.

## Which round is best
Each round is compared with the best so far by adding up the change in each held-out row's weighted
loss, and it becomes the best if that total is a fall. A change of at most one part in 1e15 of that
row's loss is taken to be rounding, and left out. So a row whose loss is huge in every round doesn't
hide what the other rows gain, and the best round needn't have the lowest of `held_out_losses`.

## What's proved
Stet proves the rules below for every call that returns, and for the floats that it really computes.
That a fit does return, and doesn't fail on good rows or on rows of weight 0, is only tested.
Nothing here says that a model predicts well: a one-way column is proved to go its way, but can cost
accuracy even when the data goes that way too.

These hold of every model, fitted or loaded:
- Raising a number in an increasing column never lowers a prediction, and raising one in a
  decreasing column never raises it, as long as the offset stays the same.
- `predict` answers with the start, plus the leaf of each tree that the row's cells lead to, plus
  the offset. It refuses exactly those rows that don't fit the model's columns, or whose offset or
  sum isn't finite. With no offset, the sum always is.
- Its predictions, start, leaves, thresholds, gains and shares are finite, and each split's test is
  for its column's kind. For predictions, that's because each model is checked as it's made, and
  refused if its leaves could add up to an infinity. A sum with an offset is checked on every call.

These hold of a fitted model:
- Adding or removing rows of weight 0 changes nothing in the model or the held-out losses, to the
  last bit. That holds of training rows, held-out rows and the one table of `fit_table`.
- Each leaf's `row_count` is the number of training rows of weight over 0 that a prediction sends
  there.
- The prediction that fitting keeps for each training row, before its offset, is exactly what the
  start and the trees so far give it.
- Each of `held_out_losses` is the held-out rows' sum of weight times loss, divided by the sum of
  their weights, under that round's predictions with their offsets added.
- `fit` stops at the first round that `Stopping` says to, and keeps exactly the trees up to the best
  round: the last that beat the best before it, [a row at a time](#which-round-is-best). A round in
  which some row does better and none does worse, rounding aside, always wins that comparison,
  however large the other rows' losses are.
- Held-out rows never influence a split. With other held-out rows, a fit may keep more or fewer
  trees, but its start and each tree that both fits keep are identical.
- Each share is its column's part of the gains that the kept trees record. It's from 0 to 1, and is
  0 if no kept tree splits on that column. The shares add up to 1, within 1e-14 for each column, if
  the total gain is from 1e-50 to 1e50 and there are at most a billion columns.
- No leaf is further from 0 than the loss's `max_step` times the learning rate. That step is 3 for
  `Logistic` and `Poisson`.

These hold of a fit from one table:
- Each row goes in exactly one of the two sets, and both keep the table's order. The held-out rows
  are every Nth, not counting rows of weight 0. Rows go by their place, so if the table lists one
  twice, a copy can land in each set and make the held-out losses look too good.
- The model and the held-out losses are those that `fit` gives for those two sets, to the last bit,
  and it fails only if `fit` would. Which error it gives, and the row's place in it, are only
  tested.
- Changing a held-out row can change how many trees are kept, but never the start or a tree. The
  exception is changing its weight to or from 0, which moves later rows between the sets.

The proofs about fitting are checked with a stand-in for any loss, built in or your own. They don't
say that a loss's value and slopes are right.

## What's checked at run time
- Every leaf holds at least `min_leaf_rows` training rows. The search only picks such splits, and
  each node's rows are counted again as it's grown, so a slip would be a panic.
- Every leaf holds at least `min_leaf_weight`. Each leaf's own rows are weighed again in the same
  way, with one part in 1e12 allowed for rounding.

## What's only tested
- Each leaf has the right value, and each split the right gain. A plain version sends the training
  rows down each fitted tree and works them out, under all four losses, with weights, offsets,
  one-way columns and huge outliers. Where each value has its own bin, it confirms that no threshold
  would have gained more. It confirms the same of each grouping of categories only for `l2` of 0,
  `min_leaf_rows` of 1 and no `min_leaf_weight`. With other settings, the search can miss the best
  grouping.
- On ordinary rows, the best round is the first with the lowest of `held_out_losses`. Adding
  held-out rows with huge targets or offsets changes neither it nor the last round.
- With `l2` of 0, marking a column as one-way changes no tree that already keeps to the mark.
- Fits with no one-way column match those recorded from earlier versions to the last bit, under all
  four losses.
- A wide table's time and memory go by its number of cells.
- Bins are as even as ties allow. That's compared with a plain search of all the cuts.
- The shares add up to 1 when the total gain is outside the range above.
- Ties between splits, new categories and unseen missing values go the ways that NOTES.md says.
- The starting value, the losses' values and slopes, and the errors and their row numbers are right.
- A saved model reads back the same, and the number of cores doesn't change a fit's held-out loss.
- A program that adds the package can be released. test/importer.sh releases the first example above
  and runs both, and slow/importer.sh releases every function under every loss.
