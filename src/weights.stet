// Adds up the weights on each side of a split.
//
// These aren't part of a histogram's totals. That would slow the fits that have no weights, and a
// histogram that's found by subtraction would lose light rows in the rounding of heavy ones.

import ./bins { missing_bin }

// A sum that keeps what rounding drops from it. So ten rows of 0.1 weigh 1, and two sides with the
// same weights tie, however those are spread over the bins.
pub data Weight { sum: F64 = 0.0, dropped: F64 = 0.0 }

// This is Knuth's two-sum.
pub fn Weight.add(edit self, weight: F64) {
  sum = @sum + weight
  added = sum - @sum
  @dropped += (@sum - (sum - added)) + (weight - added)
  @sum = sum
}

fn Weight.plus(self, other: Weight) -> Weight {
  var both = Weight { sum: @sum, dropped: @dropped + other.dropped }
  both.add(other.sum)
  both
}

// Once the sum has overflowed, `dropped` is a NaN.
pub fn Weight.value(self) -> F64 {
  if @sum.is_finite() { @sum + @dropped } else { @sum }
}

// The weight of a node's rows in each bin of one column.
pub type BinWeights = [Weight; 256]

// The weight on each side of every place in an order of bins.
pub type Balance { up_to: List<Weight>, beyond: List<Weight>, missing: Weight }

pub fn Balance.new(weights: BinWeights, order: [Int]) -> Balance {
  var up_to = order.map(bin => weights[bin]), beyond = List.filled(order.size, Weight {})
  for at in reverse 1..order.size { beyond[at - 1] = beyond[at].plus(up_to[at]) }
  for at in 1..order.size { up_to[at] = up_to[at - 1].plus(up_to[at]) }
  Balance { up_to, beyond, missing: weights[missing_bin] }
}

// Returns the left and right sides' weights, if the bins up to and including `at` go left.
pub fn Balance.sides(self, at: Size, missing_goes_left: Bool) -> (F64, F64) {
  if missing_goes_left {
    (@up_to[at].plus(@missing).value(), @beyond[at].value())
  } else {
    (@up_to[at].value(), @beyond[at].plus(@missing).value())
  }
}

pub fn Balance.lighter(self, at: Size, missing_goes_left: Bool) -> F64 {
  (left, right) = @sides(at, missing_goes_left)
  min(left, right)
}
