// Reduces each training cell to one byte, its bin. Splits fall only between bins.

import sorted/numbers { sort_floats }
import ./even_cuts { even_cuts }
import ./rows { Cell, Example, Kind, counted, map_counted }
import ./settings { BinCount }

// A bin's number is a byte, and the last one is kept for missing values.
pub const missing_bin = 255

// A number is in the bin of the first limit that it doesn't exceed, and a category is in the bin of
// its name. In both cases, one more bin has the values that are left.
pub type Scale = limits(List<F64>) | names(List<Text>)

// `bins` has an item for each training row that's counted.
pub data BinnedColumn { scale: Scale, bins: List<u8> }

// The bins that hold values are numbered from 0. This leaves out `missing_bin`.
pub fn Scale.bin_count(self) -> Size {
  match self {
    :limits(limits) => limits.size + 1
    :names(names) => names.size + 1
  }
}

pub fn bin_column(
  examples: [Example],
  column: Size,
  kind: Kind,
  max_bins: BinCount,
) -> BinnedColumn {
  proved require every example in examples {
    column < example.cells.size and example.cells[column].fits(kind)
  }

  claim result.scale.suits(kind) and result.describes(counted(examples), column)

  match kind {
    :numbers | :increasing | :decreasing =>
      bin_numbers(map_counted(examples, example => number_in(example.cells[column])), max_bins)
    :categories =>
      bin_names(map_counted(examples, example => name_in(example.cells[column])), max_bins)
  }
}

fn number_in(cell: Cell) -> F64? {
  if cell is :number(number) { number } else { none }
}

fn name_in(cell: Cell) -> Str? {
  if cell is :category(name) { name } else { none }
}

fn bin_numbers(numbers: [F64?], max_bins: BinCount) -> BinnedColumn {
  proved require every cell in numbers {
    if cell is some(number) { number.is_finite() }
  }

  claim result.scale.suits(:numbers) and result.bins.size == numbers.size
  claim result.scale is :limits(limits) and every row, cell in numbers {
    if cell is some(number) {
      is_bin_of_number(result.bins[row], number, limits)
    } else {
      result.bins[row] == missing_bin
    }
  }

  var sorted = numbers.filter_map(number => number)
  sort_floats(edit sorted)
  limits = even_cuts(sorted, max_bins).map(cut => limit_between(sorted[cut - 1], sorted[cut]))
  prove every later in 0..limits.size {
    every at in 0..=later { limits[at] <= limits[later] }
  }

  bins = numbers.map(cell => {
    number = cell else return u8(missing_bin)
    u8(limits.partition_point(limit => limit < number))
  })

  BinnedColumn { scale: :limits(limits), bins }
}

// Returns the midpoint, unless the two are so close that it rounds to one on the wrong side.
fn limit_between(below: F64, above: F64) -> F64 {
  require below < above

  claim below <= result < above

  middle = below / 2.0 + above / 2.0
  if below <= middle < above { middle } else { below }
}

// The commonest categories get a bin each, and any others share the last.
fn bin_names(cells: [Str?], max_bins: BinCount) -> BinnedColumn {
  claim result.scale.suits(:categories) and result.bins.size == cells.size
  claim result.scale is :names(names) and every row, cell in cells {
    if cell is some(name) {
      is_bin_of_name(result.bins[row], name, names)
    } else {
      result.bins[row] == missing_bin
    }
  }

  var counts = Map<Text, Int>()
  for cell in cells {
    if cell is some(name) { counts.increment(name) }
  }

  ranked = counts.entry_list().sorted_by(entry => (-entry.value, entry.key[..]))
  names = ranked.first_items(max_bins - 1).map(entry => entry.key)
  prove every later in 0..names.size {
    every at in 0..later { names[at] != names[later] }
  }

  var bin_of = Map<Text, u8>()
  for bin, name in names {
    invariant every at in 0..bin { bin_of.get(names[at]) is some(found) and found == at }
    invariant every key, found in bin_of { found < bin and names[found] == key }

    bin_of[name] = u8(bin)
  }

  bins = cells.map(cell => {
    name = cell else return u8(missing_bin)
    bin_of.get(name) else u8(names.size)
  })

  BinnedColumn { scale: :names(names), bins }
}

// The rest of this file defines terms for claims.

pub spec fn Scale.suits(self, kind: Kind) -> Bool {
  match self {
    :limits(limits) => kind is not :categories
      and limits.size < missing_bin
      and every limit in limits { limit.is_finite() }
    :names(names) => kind is :categories and names.size < missing_bin
  }
}

// Whether each example's cell in `column` belongs in the bin that it was given.
pub spec fn BinnedColumn.describes(self, examples: [Example], column: Int) -> Bool {
  @bins.size == examples.size and every row, example in examples {
    @scale.is_bin_of(@bins[row], example.cells.get(column) else :missing)
  }
}

pub spec fn Scale.is_bin_of(self, bin: Int, cell: Cell) -> Bool {
  match cell {
    :number(number) => self is :limits(limits) and is_bin_of_number(bin, number, limits)
    :category(name) => self is :names(names) and is_bin_of_name(bin, name, names)
    :missing => bin == missing_bin
  }
}

spec fn is_bin_of_number(bin: Int, number: F64, limits: [F64]) -> Bool {
  bin != missing_bin and every at, limit in limits { (bin <= at) == (number <= limit) }
}

spec fn is_bin_of_name(bin: Int, name: Str, names: [Text]) -> Bool {
  bin != missing_bin and every at, other in names { (bin == at) == (name == other) }
}
