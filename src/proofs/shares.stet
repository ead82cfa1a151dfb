part of shares

pub proof fn gain_is_positive(column: Int, trees: [Tree]) {
  require every tree in trees { tree.has_positive_gains() }

  claim gain_on(column, trees) >= 0.0
  claim (gain_on(column, trees) > 0.0) == any tree in trees { tree.splits_on(column) }

  if trees.last() is some(last) {
    earlier = trees[..trees.size - 1]
    gain_is_positive(column, earlier)
    tree_adds_gain(column, last, gain_on(column, earlier))
  }
}

proof fn tree_adds_gain(column: Int, tree: Tree, before: F64) {
  require tree.has_positive_gains(), before >= 0.0

  claim plus_gain_on(column, tree, before) >= 0.0
  claim (plus_gain_on(column, tree, before) > 0.0) == (before > 0.0 or tree.splits_on(column))

  if tree is :split(split) {
    with_own = if split.column == column { before + split.gain } else { before }
    tree_adds_gain(column, split.left, with_own)
    tree_adds_gain(column, split.right, plus_gain_on(column, split.left, with_own))
  }
}

proof fn sum_is_at_least_each(numbers: [F64]) {
  require every number in numbers { number >= 0.0 }

  claim float_sum(numbers) >= 0.0 and every number in numbers { number <= float_sum(numbers) }

  if numbers.last() is some(last) {
    earlier = numbers[..numbers.size - 1]
    sum_is_at_least_each(earlier)
    prove float_sum(earlier) <= float_sum(earlier) + last
  }
}

proof fn part_of_whole(part: F64, whole: F64) {
  claim if 0.0 <= part <= whole and whole > 0.0 and whole.is_finite() { 0.0 <= part / whole <= 1.0 }
}

// The prover only follows rounding between about 1e-60 and 1e60.
pub proof fn shares_add_up(shares: [F64], trees: [Tree]) {
  require are_shares_of(shares, trees), every tree in trees { tree.has_positive_gains() }
  require 1e-50 <= total_gain(shares.size, trees) <= 1e50, shares.size <= 1_000_000_000

  claim (float_sum(shares) - 1.0).abs() <= F64(shares.size) * 1e-14

  gains = range_list(0, shares.size).map(column => gain_on(column, trees))
  prove every column in 0..shares.size { gain_on(column, trees) >= 0.0 } by {
    gain_is_positive(column, trees)
  }

  parts_add_up(shares, gains, float_sum(gains))
  whole_of_itself(float_sum(gains))
}

proof fn parts_add_up(shares: [F64], gains: [F64], total: F64) {
  require shares.size == gains.size <= 1_000_000_000,
    1e-50 <= total <= 1e50,
    float_sum(gains) <= total
  require every at, gain in gains { gain >= 0.0 and identical(shares[at], gain / total) }

  claim (float_sum(shares) - float_sum(gains) / total).abs() <= tolerance(shares.size)

  if gains.last() is some(gain) {
    count = gains.size - 1
    (sum, before) = (float_sum(shares[..count]), float_sum(gains[..count]))
    sum_is_at_least_each(gains)
    prove before <= before + gain
    parts_add_up(shares[..count], gains[..count], total)
    room_for_rounding(count)
    one_more_part(sum, before, gain, total, tolerance(count))
    prove identical(float_sum(shares), sum + gain / total)
  }
}

proof fn one_more_part(sum: F64, before: F64, gain: F64, total: F64, error: F64) {
  require 0.0 <= before <= total, 0.0 <= gain <= total, before + gain <= total
  require 1e-50 <= total <= 1e50, 0.0 <= error <= 1.0, (sum - before / total).abs() <= error

  claim (sum + gain / total - (before + gain) / total).abs() <= error + 4e-15
}

proof fn room_for_rounding(count: Int) {
  require 0 <= count <= 1_000_000_000

  claim 0.0 <= tolerance(count) <= 1.0 and tolerance(count) + 4e-15 <= tolerance(count + 1)
}

proof fn whole_of_itself(whole: F64) {
  require 1e-50 <= whole <= 1e50

  claim whole / whole == 1.0
}

spec fn tolerance(count: Int) -> F64 { F64(count) * 1e-14 }
