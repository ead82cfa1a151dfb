// Reduces each training cell to one byte, its bin. Splits fall only between bins.

import sorted/numbers { sort_floats }
import ./even_cuts { even_cuts }
import ./rows { Cell, Example, Kind }

// A bin's number is a byte, and the last one is kept for missing values.
pub const missing_bin = 255

pub type BinCount = Int where 2 <= it <= missing_bin

// A number is in the bin of the first limit that it doesn't exceed, and a category is in the bin of
// its name. In both cases, one more bin has the values that are left.
pub type Scale = limits(List<F64>) | names(List<Text>)

// `bins` has an item for each training row.
pub data BinnedColumn { scale: Scale, bins: List<u8> }

pub fn bin_column(
  examples: [Example],
  column: Size,
  kind: Kind,
  max_bins: BinCount,
) -> BinnedColumn {
  proved require every example in examples {
    column < example.cells.size and example.cells[column].fits(kind)
  }

  claim result.scale.suits(kind)

  match kind {
    :numbers | :increasing | :decreasing =>
      bin_numbers(examples.map(example => number_in(example.cells[column])), max_bins)
    :categories => bin_names(examples.map(example => name_in(example.cells[column])), max_bins)
  }
}

fn number_in(cell: Cell) -> F64? {
  if cell is :number(number) { number } else { none }
}

fn name_in(cell: Cell) -> Str? {
  if cell is :category(name) { name } else { none }
}

fn bin_numbers(numbers: [F64?], max_bins: BinCount) -> BinnedColumn {
  proved require every cell in numbers {
    if cell is some(number) { number.is_finite() }
  }

  claim result.scale.suits(:numbers)

  var sorted = numbers.filter_map(number => number)
  sort_floats(edit sorted)
  limits = even_cuts(sorted, max_bins).map(cut => limit_between(sorted[cut - 1], sorted[cut]))
  bins = numbers.map(cell => {
    number = cell else return u8(missing_bin)
    u8(limits.partition_point(limit => limit < number))
  })

  BinnedColumn { scale: :limits(limits), bins }
}

// Returns the midpoint, unless the two are so close that it rounds to one on the wrong side.
fn limit_between(below: F64, above: F64) -> F64 {
  require below < above

  claim below <= result < above

  middle = below / 2.0 + above / 2.0
  if below <= middle < above { middle } else { below }
}

// The commonest categories get a bin each, and any others share the last.
fn bin_names(cells: [Str?], max_bins: BinCount) -> BinnedColumn {
  claim result.scale is :names(_)

  var counts = Map<Text, Int>()
  for cell in cells {
    if cell is some(name) { counts.increment(name) }
  }

  ranked = counts.entry_list().sorted_by(entry => (-entry.value, entry.key[..]))
  names = ranked.first_items(max_bins - 1).map(entry => entry.key)
  var bin_of = Map<Text, u8>()
  for bin, name in names { bin_of[name] = u8(bin) }

  bins = cells.map(cell => {
    name = cell else return u8(missing_bin)
    bin_of.get(name) else u8(names.size)
  })

  BinnedColumn { scale: :names(names), bins }
}

// The rest of this file defines terms for claims.

pub spec fn Scale.suits(self, kind: Kind) -> Bool {
  match self {
    :limits(limits) => kind is not :categories and every limit in limits { limit.is_finite() }
    :names(_) => kind is :categories
  }
}
