import ./loss { Slopes }
import ./rows { Kind }

const anywhere = Bounds { low: -F64.infinity(), high: F64.infinity() }

// Four rows, which have each combination of two columns' two values.
fn grower(max_depth: Int, min_leaf_rows: Int, kind: Kind = :numbers) -> Grower {
  Grower.new(
    [Column { name: "a" }, Column { name: "b", kind }],
    [
      BinnedColumn { scale: :limits([0.5]), bins: [0, 1, 0, 1] },
      BinnedColumn { scale: :limits([0.5]), bins: [1, 1, 0, 0] },
    ],
    4,
    :same(1.0),
    Options { learning_rate: 1.0, l2: 0.0, max_depth, min_leaf_rows },
    proof_only([]),
  )
}

fn entries_for(targets: [F64]) -> List<Entry> {
  List.filled_by(targets.size, row => Entry {
    row,
    slopes: Slopes { slope: -targets[row], curvature: 1.0 },
  })
}

fn sketch(tree: Tree) -> Text {
  match tree {
    :leaf(leaf) => "{leaf.value}x{leaf.row_count}"
    :split(split) => "(column {split.column}: {sketch(split.left)} {sketch(split.right)})"
  }
}

test "the column with the most to gain is split first, and the rows end up in leaf order" {
  var entries = entries_for([10.0, 12.0, 0.0, 2.0])
  tree = grower(2, 1).grow(edit entries, anywhere)
  expect sketch(tree) == "(column 1: (column 0: 0x1 2x1) (column 0: 10x1 12x1))"
  expect entries.map(entry => entry.row) == [2, 3, 0, 1]
}

test "growth stops at the depth limit, or where a leaf would be too small" {
  var entries = entries_for([10.0, 12.0, 0.0, 2.0])
  tree = each(grower(1, 1), grower(6, 2)).grow(edit entries, anywhere)
  expect sketch(tree) == "(column 1: 1x2 11x2)"
}

test "a side with nothing to gain stays a leaf" {
  var entries = entries_for([10.0, 12.0, 1.0, 1.0])
  expect sketch(grower(6, 1).grow(edit entries, anywhere))
    == "(column 1: 1x2 (column 0: 10x1 12x1))"
}

test "leaves stay within the bounds" {
  var entries = entries_for([10.0, 12.0, -9.0, -7.0])
  tree = grower(6, 1).grow(edit entries, Bounds { low: -1.0, high: 3.0 })
  expect sketch(tree) == "(column 1: -1x2 3x2)"
}

test "later splits can't undo the order of a one-way column's sides" {
  var entries = entries_for([8.0, 10.0, 9.0, -7.0])
  tree = grower(2, 1, :increasing).grow(edit entries, anywhere)
  expect sketch(tree) == "(column 1: (column 0: 8x1 -7x1) (column 0: 8x1 10x1))"
}

test "the earlier of two equally good columns wins" {
  var entries = entries_for([1.0, 2.0, 0.0, 1.0])
  expect sketch(grower(1, 1).grow(edit entries, anywhere)) == "(column 0: 0.5x2 1.5x2)"
}
