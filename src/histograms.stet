// Adds up the slopes of a node's rows in each bin of each column.

import parallel
import ./bins { BinnedColumn, Scale, missing_bin }
import ./loss { Slopes }
import ./sums { parts_in_a_sum }
import ./totals { Totals }

// A training row's number, and its weighted slopes in this round.
pub data Entry { row: Size, slopes: Slopes }

// The totals of a node's rows in each of one column's bins, and of those whose value is missing.
pub data Histogram { bins: [Totals], missing: Totals }

// Every column's histogram, end to end. Each has only the slots that its scale needs, since a wide
// table's columns often have just two bins. Only this module knows which slot is which.
pub type Histograms = List<Totals>

// Fewer rows than this aren't worth a set of histograms of their own.
const min_part_size = 4096
const prefetch_distance = 16
const slots_in_a_task = 1024

// Columns are counted in bands of this many, so that a table with few rows can use every core too.
// A band's slots have to be few enough for a u16.
const band_width = 64

// `slots_by_row` has each cell's place among the band's slots, a row at a time.
data Band { width: Size, slots_by_row: List<u16> }

// `starts` has where each column's histogram begins, and `band_starts` where each band's do. Both
// end with the number of slots.
pub type Counter { bands: List<Band>, starts: List<Size>, band_starts: List<Int> }

pub fn Counter.new(binned: [BinnedColumn], row_count: Size) -> Counter {
  var starts: List<Size> = [0]
  for at, column in binned { starts.push(starts[at] + slot_count(column.scale)) }

  bands = parallel.map(binned.chunks(band_width).list(), columns => Band.new(columns, row_count))
  band_starts =
    List.filled_by(bands.size + 1, band => Int(starts[min(band * band_width, binned.size)]))
  Counter { bands, starts, band_starts }
}

fn Band.new(columns: [BinnedColumn], row_count: Size) -> Band {
  var slots_by_row = List<u16>()
  slots_by_row.reserve(row_count * columns.size)
  for row in 0..row_count {
    var start = 0
    for column in columns {
      slots_by_row.push(u16(start + slot_of(column.bins[row], column.scale)))
      start += slot_count(column.scale)
    }
  }

  Band { width: columns.size, slots_by_row }
}

// A column has a slot for each bin of values, and then one for `missing_bin`.
fn slot_count(scale: Scale) -> Size { scale.bin_count() + 1 }

fn slot_of(bin: Size, scale: Scale) -> Size {
  if bin == missing_bin { scale.bin_count() } else { bin }
}

pub fn Counter.histogram(self, histograms: [Totals], column: Size) -> Histogram {
  last_slot = @starts[column + 1] - 1
  Histogram { bins: histograms[@starts[column]..last_slot], missing: histograms[last_slot] }
}

// The number of parts depends only on the rows, so the sums are the same on any number of cores.
pub fn Counter.count(self, entries: [Entry]) -> Histograms {
  part_size = max(entries.size.ceil_div(parts_in_a_sum), min_part_size)
  var parts = parallel.map(entries.chunks(part_size).list(), part => @count_part(part))
  var histograms = parts.remove(0)
  histograms.parallel_chunks(slots_in_a_task, (start, edit chunk) => {
    for part in parts {
      for at, edit totals in chunk { totals = totals.plus(part[start + at]) }
    }
  })

  histograms
}

fn Counter.count_part(self, entries: [Entry]) -> Histograms {
  var histograms = List.filled(@starts[@starts.size - 1], Totals {})
  parallel.parts(
    edit histograms,
    @band_starts,
    (band, edit totals) => @bands[band].count(entries, edit totals),
  )
  histograms
}

fn Band.count(self, entries: [Entry], edit totals: [Totals]) {
  (width, slots_by_row) = (@width, @slots_by_row[..])
  for at, entry in entries {
    if entries.get(at + prefetch_distance) is some(later) {
      slots_by_row.prefetch(later.row * width)
      slots_by_row.prefetch(later.row * width + width - 1)
    }

    slopes = entry.slopes
    for slot in slots_by_row[entry.row * width..][..width] { totals[slot].add_row(slopes) }
  }
}

// Returns the two sides' histograms. Only the smaller side is counted, and the other is the rest.
pub fn Counter.divide(
  self,
  whole: [Totals],
  left: [Entry],
  right: [Entry],
) -> (Histograms, Histograms) {
  is_left_smaller = left.size < right.size
  smaller = @count(if is_left_smaller { left } else { right })
  larger = List.filled_by(whole.size, at => whole[at].minus(smaller[at]))
  if is_left_smaller { (smaller, larger) } else { (larger, smaller) }
}
