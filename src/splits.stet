// Finds the best way to divide a node's rows by one column, from the totals of that column's bins.

import ./bins { Scale, missing_bin }
import ./fit_error { FitError }
import ./histograms { Histogram }
import ./rows { Cell, Kind }
import ./settings { Options }
import ./totals { Bounds, Totals }
import ./tree { Test }
import ./weights { Balance, BinWeights }

pub type Side = left | right

pub fn Side.other(self) -> Side {
  if self is :left { :right } else { :left }
}

// `goes_left` says of each bin what `test` says of the values in it. Only a threshold on a one-way
// column has a `ranking`, since no other test puts that column's numbers on both sides.
pub data Choice { gain: F64, test: Test, goes_left: [Bool; 256], ranking: Ranking? = none }

// All the leaves of the `lower` side have to be at or below all those of the other. `smaller_step`
// is the best step, as one leaf, for the side that isn't the `larger`.
pub data Ranking { lower: Side, larger: Side, smaller_step: F64 }

// A way to divide a list of bins: the first `bin_count` go left. Each step is the best for that
// side as one leaf. The search makes many of these, so they hold only what it has at hand.
pub data Cut {
  gain: F64,
  bin_count: Size,
  missing_goes_left: Bool,
  left_step: F64,
  right_step: F64,
}

// A column's best cut, and the bins that it divides. It has a `heavier` side only if the search had
// to weigh them. A wide table makes many of these, and only the winning column's becomes a Choice,
// which is far larger.
pub data Proposal { cut: Cut, order: List<Int>, has_missing: Bool, heavier: Side? }

// A gain is the difference of two savings, so one that's this small a part of them is rounding.
const rounding_noise = 1e-12

// Returns none if no split gains anything and leaves enough rows and weight on both sides. It only
// needs `weights` if there's a least weight.
pub fn best_proposal(
  histogram: Histogram,
  weights: read BinWeights?,
  kind: Kind,
  scale: Scale,
  bounds: Bounds,
  options: Options,
) -> Proposal? fails FitError {
  require histogram.bins.size == scale.bin_count()
  require weights is not none or options.min_leaf_weight == 0.0

  claim if succeeds and result is some(proposal) { 0.0 < proposal.cut.gain < F64.infinity() }

  var order = List<Int>()
  for bin, totals in histogram.bins {
    if totals.row_count > 0 { order.push(bin) }
  }

  // Categories have no order of their own, so those that need like corrections are put together.
  if scale is :names(_) {
    order.sort_by(bin => -histogram.bins[bin].unbounded_step(options))
  }

  balance = weights.map(by_bin => Balance.new(by_bin, order))
  cut = try best_cut(histogram, balance, kind, order, bounds, options)
  heavier = balance.map(weighed => cut.heavier_side(weighed))
  Proposal { cut, order, has_missing: histogram.missing.row_count > 0, heavier }
}

// Returns the side with more weight, or the right in a tie. `weights_by_bin` takes a pass over the
// rows, so it's only called if the search didn't weigh them. It gives none if they all weigh the
// same.
pub fn Proposal.larger_side(
  self,
  histogram: Histogram,
  weights_by_bin: fn() -> BinWeights?,
) -> Side {
  if @heavier is some(side) { return side }
  by_bin = weights_by_bin() else return @fuller_side(histogram)
  @cut.heavier_side(Balance.new(by_bin, @order))
}

fn Cut.heavier_side(self, balance: Balance) -> Side {
  (left, right) = balance.sides(@bin_count - 1, @missing_goes_left)
  if left > right { :left } else { :right }
}

// Returns the side with more rows.
fn Proposal.fuller_side(self, histogram: Histogram) -> Side {
  var left = @order[..@cut.bin_count].sum(bin => histogram.bins[bin].row_count)
  var right = @order[@cut.bin_count..].sum(bin => histogram.bins[bin].row_count)
  missing = histogram.missing.row_count
  if @cut.missing_goes_left { left += missing } else { right += missing }
  if left > right { :left } else { :right }
}

pub fn Proposal.choice(self, larger: Side, kind: Kind, scale: Scale) -> Choice {
  proved require scale.suits(kind)

  claim identical(result.gain, @cut.gain) and result.is_ranked_for(kind)
  claim result.test.suits(kind) and result.routes_like_its_test(scale)

  if @cut.bin_count == @order.size { return by_presence(@cut) }

  // If no row here has a missing value, a later one does best to follow the majority.
  missing_goes_left = if @has_missing { @cut.missing_goes_left } else { larger is :left }
  match scale {
    :limits(limits) => Choice {
      ..by_limit(@cut, @order, limits, missing_goes_left),
      ranking: @cut.ranking(kind, larger),
    }
    :names(names) => by_names(@cut, @order, names, missing_goes_left, larger)
  }
}

fn Cut.ranking(self, kind: Kind, larger: Side) -> Ranking? {
  lower: Side = match kind {
    :increasing => :left
    :decreasing => :right
    :numbers | :categories => return none
  }

  Ranking { lower, larger, smaller_step: if larger is :left { @right_step } else { @left_step } }
}

// Tries each place in `order`, with the missing values on each side. The first wins a tie.
// Without `inline`, a fit to a small table takes about a tenth longer.
inline fn best_cut(
  histogram: Histogram,
  balance: Balance?,
  kind: Kind,
  order: [Int],
  bounds: Bounds,
  options: Options,
) -> Cut? fails FitError {
  claim if succeeds and result is some(cut) { 0.0 < cut.gain < F64.infinity() }

  Histogram { bins, missing } = histogram
  var all = missing
  for bin in order { all = all.plus(bins[bin]) }
  unsplit_saving = all.saving(all.best_step(bounds, options), options)

  // What's beyond each place is added up too. Taking the rest from `all` would leave only rounding
  // error, if those rows have far less curvature than the others.
  var beyond = List.filled(order.size, Totals {})
  for at in reverse 1..order.size { beyond[at - 1] = beyond[at].plus(bins[order[at]]) }

  var best: Cut? = none, passed = Totals {}
  for at, bin in order {
    passed = passed.plus(bins[bin])
    for missing_goes_left in [false, true] {
      if missing_goes_left and missing.row_count == 0 { continue }
      left = if missing_goes_left { passed.plus(missing) } else { passed }
      right = if missing_goes_left { beyond[at] } else { beyond[at].plus(missing) }
      if min(left.row_count, right.row_count) < options.min_leaf_rows { continue }
      if balance is some(weighed)
          and weighed.lighter(at, missing_goes_left) < options.min_leaf_weight {
        continue
      }

      left_step = left.best_step(bounds, options)
      right_step = right.best_step(bounds, options)

      // The last place only parts the numbers from the missing values, which may go either way.
      if at + 1 < order.size and goes_against(kind, left_step, right_step) { continue }

      saving = left.saving(left_step, options) + right.saving(right_step, options)
      gain = saving - unsplit_saving
      if not gain.is_finite() { fail :overflow }
      if gain > rounding_noise * saving.abs() and gain > (best?.gain else 0.0) {
        best = Cut { gain, bin_count: at + 1, missing_goes_left, left_step, right_step }
      }
    }
  }

  best
}

fn goes_against(kind: Kind, left_step: F64, right_step: F64) -> Bool {
  match kind {
    :increasing => left_step > right_step
    :decreasing => left_step < right_step
    :numbers | :categories => false
  }
}

fn by_presence(cut: Cut) -> Choice {
  var goes_left = [true; 256]
  goes_left[missing_bin] = false
  Choice { gain: cut.gain, test: :present, goes_left }
}

fn by_limit(cut: Cut, order: [Int], limits: [F64], missing_goes_left: Bool) -> Choice {
  proved require limits.size < missing_bin

  claim identical(result.gain, cut.gain)
  claim result.test is :at_most(limit) and any other in limits { identical(other, limit) }
  claim result.routes_like_its_test(:limits(limits))

  // Any bins between the two sides are empty in this node, so each side gets half of them.
  last_left = (order[cut.bin_count - 1] + order[cut.bin_count] - 1) / 2
  var goes_left = [false; 256]
  goes_left[..last_left + 1].fill(true)
  goes_left[missing_bin] = missing_goes_left
  Choice { gain: cut.gain, test: :at_most(limits[last_left]), goes_left }
}

// A category that the test doesn't name should join the rare ones, or the majority if this node has
// no rare ones. So the test names the cut's other side, which becomes the split's left.
fn by_names(
  cut: Cut,
  order: [Int],
  names: [Text],
  missing_goes_left: Bool,
  larger: Side,
) -> Choice {
  proved require names.size < missing_bin

  claim identical(result.gain, cut.gain) and result.test is :one_of(_)
  claim result.routes_like_its_test(:names(names))

  rare_bin = names.size
  rare_side = order.find(rare_bin).map(at => if at < cut.bin_count { Side.left } else { :right })
  named_side = (rare_side else larger).other()
  named = if named_side is :left { order[..cut.bin_count] } else { order[cut.bin_count..] }

  var goes_left = [false; 256]
  for at, bin in named {
    invariant every other in 0..256 { goes_left[other] == named[..at].has(other) }

    goes_left[bin] = true
  }

  goes_left[missing_bin] = missing_goes_left == (named_side is :left)
  Choice { gain: cut.gain, test: :one_of(Set.of(named.map(bin => names[bin]))), goes_left }
}

// The rest of this file defines terms for claims.

// Whether a threshold on a one-way column says which of its sides has to be the lower.
pub spec fn Choice.is_ranked_for(self, kind: Kind) -> Bool {
  if @test is :at_most(_) {
    (if kind is :increasing { @ranking?.lower is :left })
      and if kind is :decreasing { @ranking?.lower is :right }
  }
}

// Whether training, which goes by a cell's bin, sends it the same way as a prediction does.
pub spec fn Choice.routes_like_its_test(self, scale: Scale) -> Bool {
  every bin in 0..256 {
    every cell: Cell {
      if cell is not :missing and scale.is_bin_of(bin, cell) {
        @goes_left[bin] == @test.passes(cell)
      }
    }
  }
}
