part of booster

proof fn each_row_is_kept_once(entries: [Entry], in_row_order: [Entry]) {
  require is_permutation(entries, in_row_order),
    every row, entry in in_row_order { entry.row == row }

  claim has_distinct_rows(entries) and every entry in entries { entry.row < entries.size }
  claim every row in 0..entries.size {
    any entry in entries { entry.row == row }
  }
}
