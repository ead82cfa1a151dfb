// A term for claims about totals.

// Adds the numbers from first to last, rounding as it goes.
pub spec fn float_sum(numbers: [F64]) -> F64 {
  last = numbers.last() else return 0.0
  float_sum(numbers[..numbers.size - 1]) + last
}
