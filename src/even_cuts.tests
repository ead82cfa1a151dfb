import random

// Each item of `ties` says how many times the next distinct number is repeated.
fn sizes_of_bins(ties: [Int], bin_count: Size) -> List<Int> {
  var sorted = List<F64>()
  for number, count in ties { sorted.grow_by(count, F64(number)) }
  cuts = even_cuts(sorted, bin_count)
  expect cuts.all(cut => sorted[cut - 1] < sorted[cut])
  edges = [0] + cuts + [sorted.size]
  List.filled_by(cuts.size + 1, bin => edges[bin + 1] - edges[bin])
}

// Tries each size of the last bin, after the best way to make the bins before it.
fn lowest_sum_of_squares(ties: [Int], bin_count: Size) -> Int {
  var lowest = List.filled_by(ties.size + 1, end => ties[..end].sum().pow(2))
  for _ in 1..bin_count {
    for end in reverse 0..lowest.size {
      for start in 0..end {
        lowest[end] = min(lowest[end], lowest[start] + ties[start..end].sum().pow(2))
      }
    }
  }

  lowest[ties.size]
}

fn expect_most_even(ties: [Int], bin_count: Size) {
  sizes = sizes_of_bins(ties, bin_count)
  expect sizes.size == min(ties.size, bin_count) and sizes.all(size => size > 0)
  expect sizes.sum(size => size * size) == lowest_sum_of_squares(ties, bin_count)
}

test "with no ties, every bin is used and their sizes differ by at most 1" {
  (count, bin_count) = each((13, 4), (256, 255), (300, 255), (509, 255), (511, 255), (10_000, 255))
  sizes = sizes_of_bins(List.filled(count, 1), bin_count)
  smaller = count / bin_count
  expect sizes.size == bin_count and sizes.all(size => smaller <= size <= smaller + 1)
}

test "the numbers on each side of a common one are divided evenly" {
  sizes = sizes_of_bins(List.filled(13, 1) + [1000] + List.filled(4, 1), 6)
  expect sizes[..4].sorted() == [3, 3, 3, 4] and sizes[4..] == [1000, 4]
}

test "no other cuts are more even, in any small column" {
  for distinct in 1..=7 {
    for choice in 0..Int(3).pow(distinct) {
      ties = List.filled_by(distinct, at => 1 + choice / Int(3).pow(at) % 3)
      for bin_count in 2..=distinct + 1 { expect_most_even(ties, bin_count) }
    }
  }
}

test "no other cuts are more even, whatever the ties" (seed: u32) {
  var rng = random.new(seed)
  (chance, most) = (rng.float(), [2, 5, 300][rng.below(3)])
  ties = List.filled_by(rng.between(1, 40), _ => {
    if rng.chance(chance) { rng.between(1, most) } else { 1 }
  })

  expect_most_even(ties, rng.between(2, ties.size + 1))
}
