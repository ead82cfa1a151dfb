// What sums of floats have in common.

// A sum of floats depends on how it's divided, so this doesn't follow the number of cores.
pub const parts_in_a_sum = 16

// A term for claims. It adds the numbers from first to last, rounding as it goes.
pub spec fn float_sum(numbers: [F64]) -> F64 {
  last = numbers.last() else return 0.0
  float_sum(numbers[..numbers.size - 1]) + last
}
