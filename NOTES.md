# Notes

## Open questions
- **Is a loss only its slopes?** SPEC.md has the user supply "the slopes of a loss function", but
  slopes can't say which held-out round is best. So a loss gives its value too, and "slopes" is read
  as the first and second derivatives.
- **What is raising a missing value?** A missing value has no place in the order, so the rule about
  increasing columns only compares two numbers. Filling in a gap may move a prediction either way.
- **Which round is best in a tie?** The earliest. Round 0, which has no trees, counts as a round.
- **Should `l2` follow the targets' scale?** It's a fixed amount of curvature, so the default can
  swamp a loss whose curvature is tiny, with no error. With 1000 targets spread over a million,
  `Huber { width: 1.0 }` uses all 1000 rounds and ends 12 times worse than with `l2: 0.0`. `Poisson`
  on rates near 1e-5 is as slow. The README warns of it. Scaling `l2` by the rows' mean curvature
  would cure it, but change every fit that isn't under `Squared`.
- **Should a split try more groupings of categories?** It puts them in order of the correction that
  they need, and cuts that order once. So if the categories at both ends are too small for a leaf,
  it can miss a grouping that joins them. With 15 rows at 100, 1000 at 0 and 15 at -1, the defaults
  find no split. Trying more would be slower, and would put unlike categories in one leaf.
- **Should loading check a model's shares?** A file that was edited can have a share of -7, or the
  shares of trees that were removed. No prediction depends on them. Working them out again from the
  gains would catch that, but refuse a file whose numbers another tool has rounded.

## Rules that must always hold
1. Every leaf holds at least the minimum number of training rows.
2. Raising a column marked as increasing never lowers a prediction, not even by a rounding error.
   Raising one marked as decreasing never raises it.
3. The model keeps exactly the trees up to its best held-out round.
4. Held-out rows never influence a split, or anything else in a tree.
5. A prediction sends a row to the leaves that training sent it to, before and after the model is
   saved.
6. A fitted model's shares of the improvement add up to 1, and count only the trees that were kept.
7. Bad rows or a broken loss get an error, and never a model that has a NaN or an infinity in it,
   or that can predict one.

## Other rules
- The model starts from the constant at which the training rows' slopes cancel out. A loss may
  overflow at other constants, but its slopes at 0 can't add up to a NaN.
- A threshold is halfway between two neighboring training values, and a number equal to it goes
  left.
- If a column has more distinct values than bins, every bin is used, and they're as even as its ties
  allow: no other cuts give the squares of their sizes a lower sum. So with no ties, their sizes
  differ by at most 1.
- Only a column's `max_bins - 1` commonest categories are told apart, with ties going by name. The
  rest are one group of rare ones. Names are compared byte for byte.
- A category that a split didn't see in training goes with the rare ones, or with the larger side
  if the split saw no rare ones. It isn't treated as missing, so a split that only parts missing
  values from the rest sends it with the rest.
- If a split saw no missing values in training, they go to its larger side. If the sides are the
  same size, or suit the missing values equally well, they go with the higher numbers, or with the
  categories that need the lower correction.
- Of two splits whose gains come out equal, the earlier column wins, and then the lower threshold.
  Of several thresholds that divide a node's rows in the same way, the middle one is used.
- A round that finds no split still adds a tree, which is a single leaf.
- Under `Logistic` and `Poisson`, one tree moves a prediction by at most 3 times the learning rate.
- Fitting fails with fewer training rows than `min_leaf_rows`, and `fit` fails with no held-out rows.
- Fitting fails if a loss is a straight line at every training row, unless it gives a `max_step`.
- A model is refused, fitted or loaded, if its start and its trees' highest leaves add up to an
  infinity, or their lowest do, even if no row could reach all of those leaves.
- A setting outside its range is the caller's bug, and panics where the setting is made.
- A saved model is refused if it has a NaN or an infinity, or a split that's on a column that it
  lacks, has a test for the wrong kind of column, or goes against a one-way column. Otherwise its
  shares, gains and row counts are taken as they're written.
