part of booster

proof fn each_row_is_kept_once(entries: [Entry], in_row_order: [Entry]) {
  require is_permutation(entries, in_row_order),
    every row, entry in in_row_order { entry.row == row }

  claim has_distinct_rows(entries) and every entry in entries { entry.row < entries.size }
  claim every row in 0..entries.size {
    any entry in entries { entry.row == row }
  }
}

pub proof fn only_counted_rows_matter(
  columns: [Column],
  training: [Example],
  other_training: [Example],
  loss: any Loss,
  options: Options,
) {
  require identical(counted(training), counted(other_training))

  claim if Booster.new(columns, training, loss, options) returns one
      and Booster.new(columns, other_training, loss, options) returns other {
    identical(one, other)
  }

  if (every example in training { row_fits(columns, example.cells) })
      and every example in other_training { row_fits(columns, example.cells) } {
    only_counted_rows_fill_bins(columns, training, other_training, options)
  }
}

proof fn only_counted_rows_fill_bins(
  columns: [Column],
  training: [Example],
  other_training: [Example],
  options: Options,
) {
  require identical(counted(training), counted(other_training))
  require every example in training { row_fits(columns, example.cells) }
  require every example in other_training { row_fits(columns, example.cells) }

  claim if bin_columns(columns, training, options) returns one
      and bin_columns(columns, other_training, options) returns other {
    identical(one, other)
  }

  prove every at, column in columns {
    if bin_column(training, at, column.kind, options.max_bins) returns one
        and bin_column(other_training, at, column.kind, options.max_bins) returns other {
      identical(one, other)
    }
  } by {
    only_counted_rows_are_binned(training, other_training, at, column.kind, options.max_bins)
  }
}
