// Grows one tree from the binned training rows and their slopes.

import parallel
import ./bins { BinnedColumn, missing_bin }
import ./fit_error { FitError }
import ./loss { Slopes }
import ./options { Options }
import ./rows { Column, Kind }
import ./splits { Choice, Histogram, best_choice }
import ./totals { Bounds, Totals }
import ./tree { Leaf, Split, Tree }

// A training row's number, and its slopes in this round.
pub data Entry { row: Size, slopes: Slopes }

pub data Grower { columns: List<Column>, binned: List<BinnedColumn>, options: Options }

// Leaves the entries grouped by leaf, from left to right.
pub fn Grower.grow(self, edit entries: [Entry], bounds: Bounds) -> Tree fails FitError {
  @grow_node(edit entries, @histograms_of(entries), bounds, @options.max_depth)
}

// `histograms` has one for each column, unless there are no levels left.
fn Grower.grow_node(
  self,
  edit entries: [Entry],
  take histograms: List<Histogram>,
  bounds: Bounds,
  levels_left: Size,
) -> Tree fails FitError {
  // The search counted each side's rows in a histogram. This checks the rows that really arrived.
  require entries.size >= @options.min_leaf_rows

  if levels_left == 0 { return @leaf(entries, bounds) }
  (column, choice) = @best_split(histograms, bounds) else return @leaf(entries, bounds)
  middle = partition(edit entries, @binned[column].bins, choice.goes_left)
  (left_histograms, right_histograms) = if levels_left == 1 {
    (List<Histogram>(), List<Histogram>())
  } else {
    @divide(histograms, entries[..middle], entries[middle..])
  }

  (left_bounds, right_bounds) = side_bounds(@columns[column].kind, choice, bounds)
  :split(Split {
    column,
    test: choice.test,
    missing_goes_left: choice.goes_left[missing_bin],
    gain: choice.gain,
    left: @grow_node(edit entries[..middle], left_histograms, left_bounds, levels_left - 1),
    right: @grow_node(edit entries[middle..], right_histograms, right_bounds, levels_left - 1),
  })
}

// Putting the two sides' own values in order isn't enough on a one-way column, since later splits
// could make them overlap. So all the leaves of each side are kept to their side of the pivot.
fn side_bounds(kind: Kind, choice: Choice, bounds: Bounds) -> (Bounds, Bounds) {
  if choice.test is not :at_most(_) { return (bounds, bounds) }

  // Halving the smallest floats can round the pivot out of bounds.
  pivot = choice.pivot.clamp(bounds.low, bounds.high)
  (below, above) =
    (Bounds { low: bounds.low, high: pivot }, Bounds { low: pivot, high: bounds.high })
  match kind {
    :increasing => (below, above)
    :decreasing => (above, below)
    :numbers | :categories => (bounds, bounds)
  }
}

fn Grower.leaf(self, entries: [Entry], bounds: Bounds) -> Tree fails FitError {
  var totals = Totals {}
  for entry in entries { totals.add_row(entry.slopes) }
  :leaf(Leaf { value: totals.best_step(bounds, @options), row_count: entries.size })
}

// Returns the column with the most to gain, and how to split it. The first wins a tie.
fn Grower.best_split(self, histograms: [Histogram], bounds: Bounds) -> (Size, Choice)?
    fails FitError {
  choices = parallel.filled_by(@columns.size, column => {
    best_choice(histograms[column], @columns[column].kind, @binned[column].scale, bounds, @options)
  })

  column = try choices.find_max_by(choice => choice?.gain else 0.0)
  (column, try choices[column])
}

// Returns the two sides' histograms. Only the smaller side is counted, and the other is the rest.
fn Grower.divide(
  self,
  take whole: List<Histogram>,
  left: [Entry],
  right: [Entry],
) -> (List<Histogram>, List<Histogram>) {
  is_left_smaller = left.size < right.size
  smaller = @histograms_of(if is_left_smaller { left } else { right })
  for column, edit histogram in whole {
    for bin, edit totals in histogram { totals = totals.minus(smaller[column][bin]) }
  }

  if is_left_smaller { (smaller, whole) } else { (whole, smaller) }
}

fn Grower.histograms_of(self, entries: [Entry]) -> List<Histogram> {
  parallel.map(@binned, column => histogram_of(entries, column.bins))
}

fn histogram_of(entries: [Entry], bins: [u8]) -> Histogram {
  var histogram = [Totals {}; 256]
  for entry in entries { histogram[bins[entry.row]].add_row(entry.slopes) }
  histogram
}

// Moves the entries that go left to the front, and returns how many there are. Each side stays in
// the order of its rows, so that reading their bins only moves forward through memory.
fn partition(edit entries: [Entry], bins: [u8], goes_left: [Bool; 256]) -> Size {
  var right = List<Entry>(), left_count = 0
  for at in 0..entries.size {
    entry = entries[at]
    if goes_left[bins[entry.row]] {
      entries[left_count] = entry
      left_count += 1
    } else {
      right.push(entry)
    }
  }

  entries[left_count..].copy_from(right)
  left_count
}
