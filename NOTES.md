# Notes

## Open questions
None.

## Rules that must always hold
1. Every leaf holds at least the minimum number of training rows, and at least the least weight, but
   for rounding in adding up its own rows.
2. Raising a column marked as increasing never lowers a prediction, not even by a rounding error.
   Raising one marked as decreasing never raises it. A missing value is outside that order, so
   filling in a gap may move a prediction either way.
3. The model keeps exactly the trees up to its best held-out round, with rounds compared a row at a
   time as README.md says. The earliest wins a tie, and round 0, which has no trees, counts as a
   round. A row whose loss is huge in every round doesn't hide what the others gain, in picking that
   round or in stopping.
4. Held-out rows never influence a split, or anything else in a tree.
5. A prediction sends a row to the leaves that training sent it to, before and after the model is
   saved. Wherever fitting uses a row's prediction, that's the model's, with its offset added last.
6. A fitted model's shares of the improvement add up to 1, and count only the trees that were kept.
7. Bad rows or a broken loss get an error, and never a model that has a NaN or an infinity in it,
   or that can predict one. Predicting fails if the offset, or the sum with it, isn't finite.
8. A row of weight 0 is checked for bad cells, target and offset, and errors number the rows as the
   caller gave them. Otherwise, adding such rows to the training rows, the held-out rows or the one
   table changes nothing in the model or the held-out losses, to the last bit.
9. A fit from one table puts each row in just one set, and is then what `fit` would be on those two
   sets: the same model and held-out losses to the last bit, or the same error, with the row's place
   in the table.

## Other rules

### The start
- The model starts from a constant at which the training rows' weighted slopes cancel out, given
  their offsets. A loss may overflow at other constants, but its slopes at 0 can't add up to a NaN.
- It starts from the weighted median of target less offset instead, if two things hold. The median
  row pulls over twice as hard on some prediction between the two as on that constant. And the
  training rows that do better at the median gain over 1.1 times what the others lose. The lower
  value wins a tie for the median.

### Bins
- A threshold is halfway between two neighboring training values, and a number equal to it goes
  left.
- If a column has more distinct values than bins, every bin is used, and they're as even as its ties
  allow: no other cuts give the squares of their sizes a lower sum. So with no ties, their sizes
  differ by at most 1.
- Only a column's `max_bins - 1` commonest categories get a bin each, with ties going by name. The
  rest are one group of rare ones. Names are compared byte for byte.

### Splits
- A split puts categories in order of the correction that they need, and cuts that order once. So it
  can miss a grouping that joins the two ends, if each is too small for a leaf.
- Of two splits whose gains come out equal, the earlier column wins, and then the lower threshold.
  Of several thresholds that divide a node's rows in the same way, the middle one is used.
- A side's weight makes up for the rounding in its sum, so ten rows of 0.1 weigh 1. Exactly
  `min_leaf_weight` is enough. A split's larger side is the one with more weight.
- At a threshold on a one-way column, the larger side is grown first, or the higher numbers in a
  tie. Its leaves may go as far as the value that the other side would have as one leaf. The other
  side's leaves may then go as far as the nearest of them.
- A category that a split didn't see in training goes with the rare ones, or with the larger side
  if the split saw no rare ones. It isn't treated as missing, so a split that only parts missing
  values from the rest sends it with the rest.
- If a split saw no missing values in training, they go to its larger side. If the sides weigh the
  same, or suit the missing values equally well, they go with the higher numbers, or with the
  categories that need the lower correction.
- A round that finds no split still adds a tree, which is a single leaf.

### Errors
- `fit` checks the held-out rows first, and fails if there are none or they all weigh 0. So in one
  table, a bad held-out row is reported before a bad training row, even one that's earlier.
- In one table, a row of weight 0 is checked in the set that it would be in if it weighed more. A
  row with a bad weight is counted on the way to the Nth.
- Fitting fails with fewer training rows than `min_leaf_rows`, or less training weight than
  `min_leaf_weight`. A bad training row is reported first, unless the list is too short even with
  its rows of weight 0.
- Fitting fails with the error for an overflow if a set's weights add up to an infinity, or a weight
  times a loss, a slope or a curvature is one.
- Fitting fails if a loss is a straight line at every training row, unless it gives a `max_step`.
- A model is refused, fitted or loaded, if its start and its trees' highest leaves add up to an
  infinity, or their lowest do, even if no row could reach all of those leaves.
- A saved model is refused if it has a NaN or an infinity, or a split that's on a column that it
  lacks, has a test for the wrong kind of column, or goes against a one-way column. Otherwise its
  shares, gains and row counts are taken as they're written.
- The error types may gain cases, so a caller's `match` on one should have an `else`.
- A setting outside its range is the caller's bug, and panics where the setting is made.
