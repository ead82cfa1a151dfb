# Notes

## Open questions
- **Is a loss only its slopes?** SPEC.md has the user supply "the slopes of a loss function", but
  slopes can't say which held-out round is best. So a loss gives its value too, and "slopes" is read
  as the first and second derivatives.
- **What is raising a missing value?** A missing value has no place in the order, so the rule about
  increasing columns only compares two numbers. Filling in a gap may move a prediction either way.
- **Which round is best in a tie?** The earliest. Round 0, which has no trees, counts as a round.

## Rules that must always hold
1. Every leaf holds at least the minimum number of training rows.
2. Raising a column marked as increasing never lowers a prediction, not even by a rounding error.
   Raising one marked as decreasing never raises it.
3. The model keeps exactly the trees up to its best held-out round.
4. Held-out rows never influence a split, or anything else in a tree.
5. A prediction sends a row to the leaves that training sent it to, before and after the model is
   saved.
6. The columns' shares of the improvement add up to 1, and count only the trees that were kept.
7. Bad rows or a broken loss get an error, and never a model that has a NaN or an infinity in it.
