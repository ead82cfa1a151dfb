part of booster

// A Booster keeps no trace of the rows of weight 0.
pub proof fn only_counted_rows_matter(
  columns: [Column],
  training: [Example],
  other_training: [Example],
  loss: any Loss,
  options: Options,
) {
  require identical(counted(training), counted(other_training))

  claim if Booster.new(columns, training, loss, options) returns one
      and Booster.new(columns, other_training, loss, options) returns other {
    identical(one, other)
  }

  if (every example in training { row_fits(columns, example.cells) })
      and every example in other_training { row_fits(columns, example.cells) } {
    only_counted_rows_fill_bins(columns, training, other_training, options)
  }
}

proof fn only_counted_rows_fill_bins(
  columns: [Column],
  training: [Example],
  other_training: [Example],
  options: Options,
) {
  require identical(counted(training), counted(other_training))
  require every example in training { row_fits(columns, example.cells) }
  require every example in other_training { row_fits(columns, example.cells) }

  claim if bin_columns(columns, training, options) returns one
      and bin_columns(columns, other_training, options) returns other {
    identical(one, other)
  }
}
