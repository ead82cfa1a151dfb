part of grow

proof fn sides_are_the_splits(
  grower: Grower,
  split: Split,
  entries: [Entry],
  goes_left: [Bool; 256],
) {
  require split.column < grower.binned.size
  require every entry in entries {
    goes_left[grower.binned[split.column].bins.get(entry.row) else 0]
      == split.is_left(grower.example(entry.row).cells)
  }

  spec bins = grower.binned[split.column].bins

  claim identical(
    grower.examples_of(side_of(entries, bins, goes_left, true)),
    grower.examples_of(entries).filter(example => split.is_left(example.cells)),
  )
  claim identical(
    grower.examples_of(side_of(entries, bins, goes_left, false)),
    grower.examples_of(entries).filter(example => not split.is_left(example.cells)),
  )

  if entries.size > 0 {
    sides_are_the_splits(grower, split, entries[..entries.size - 1], goes_left)
  }
}

proof fn sides_lose_nothing(entries: [Entry], bins: [u8], goes_left: [Bool; 256]) {
  claim is_permutation(
    side_of(entries, bins, goes_left, true) + side_of(entries, bins, goes_left, false),
    entries,
  )
}
