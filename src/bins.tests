fn binned(numbers: [F64], max_bins: BinCount) -> BinnedColumn {
  bin_numbers(numbers.map(number => some(number)), max_bins)
}

fn bin_sizes(column: BinnedColumn) -> List<Int> {
  :limits(limits) = column.scale else panic("a column of numbers has limits")
  List.filled_by(limits.size + 1, bin => column.bins.count(each => each == bin))
}

test "a few values get a bin each, with limits halfway between them" {
  cells: List<Cell> = [:number(5.0), :missing, :number(1.0), :number(2.0), :number(5.0)]
  column = bin_column(cells.map(cell => Example { cells: [cell], target: 0.0 }), 0, :numbers, 3)
  expect column == BinnedColumn { scale: :limits([1.5, 3.5]), bins: [2, 255, 0, 1, 2] }
}

test "many values are divided evenly, however skewed they are" {
  expect bin_sizes(binned(List.filled_by(100, i => F64(i).exp()), 4)) == [25, 25, 25, 25]
}

test "one common value takes only one bin" {
  expect bin_sizes(binned(List.filled_by(1000, i => F64(min(i, 30))), 4)) == [10, 10, 10, 970]
}

test "neighboring and extreme floats are told apart, and the two zeros aren't" {
  next = F64(1).nextafter(2.0)
  numbers = [F64.min_value(), -0.0, 0.0, 5e-324, 1.0, next, next.nextafter(2.0), F64.max_value()]
  expect binned(numbers, 255).bins == [0, 1, 1, 2, 3, 4, 5, 6]
}

test "a column with no values has no limits" {
  expect bin_numbers([none, none], 255) == BinnedColumn { scale: :limits([]), bins: [255, 255] }
}

test "a number's bin agrees with every limit" (values: List<i8>, max_bins: BinCount) {
  column = binned(values.map(value => F64(value)), max_bins)
  :limits(limits) = column.scale else panic("a column of numbers has limits")
  expect limits.size + 1 == Set.of(values).size.clamp(1, max_bins)
  for row, value in values {
    for bin, limit in limits { expect (column.bins[row] <= bin) == (F64(value) <= limit) }
  }
}

test "rare categories share the last bin, apart from missing values" {
  column = bin_names(["d", "c", none, "b", "c", "a"], 3)
  expect column == BinnedColumn { scale: :names(["c", "a"]), bins: [2, 0, 255, 2, 0, 1] }
}

test "a limit is halfway even if the two numbers' sum overflows" {
  huge = F64(2).powi(1022)
  expect binned([2.0 * huge, 3.0 * huge], 2).scale == :limits([2.5 * huge])
}
