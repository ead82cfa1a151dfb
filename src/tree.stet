// One decision tree, and the way that a row goes through it.

import ./rows { Cell, Column, Example, Kind }

pub type Tree = leaf(Leaf) | split(Split)

// `value` is added to the prediction of a row that ends here, as `row_count` training rows did.
pub data Leaf { value: F64, row_count: Size }

// A row goes left if its cell in `column` passes the test. `gain` is how much the split was
// estimated to lower the training loss with whole steps, times the learning rate.
pub data Split {
  column: Size,
  test: Test,
  missing_goes_left: Bool,
  gain: F64,
  left: Tree,
  right: Tree,
}

// Every value passes `:present`, so such a split only asks whether the cell is missing.
pub type Test = at_most(F64) | one_of(Set<Text>) | present

pub fn Split.sends_left(self, cell: Cell) -> Bool {
  claim result == if cell is :missing { @missing_goes_left } else { @test.passes(cell) }

  if cell is :missing { return @missing_goes_left }
  match @test {
    :at_most(limit) => cell is :number(number) and number <= limit
    :one_of(names) => cell is :category(name) and names.has(name)
    :present => true
  }
}

internal fn Tree.value_for(self, cells: [Cell]) -> F64 {
  claim identical(result, @leaf_value(cells))

  match self {
    :leaf(leaf) => leaf.value
    :split(split) => if split.sends_left(cells[split.column]) {
      split.left.value_for(cells)
    } else {
      split.right.value_for(cells)
    }
  }
}

fn Test.is_for(self, kind: Kind) -> Bool {
  match self {
    :at_most(limit) => limit.is_finite() and kind is not :categories
    :one_of(_) => kind is :categories
    :present => true
  }
}

// Returns the lowest and highest leaf values, or none if the tree doesn't suit the columns.
internal fn Tree.checked_range(self, columns: [Column]) -> (F64, F64)? {
  claim (result is not none) == @suits(columns)
  claim if result is some((low, high)) { low == @lowest() and high == @highest() }

  match self {
    :leaf(leaf) => if leaf.value.is_finite() { (leaf.value, leaf.value) } else { none }
    :split(split) => {
      column = try columns.get(split.column)
      if not split.gain.is_finite() or not split.test.is_for(column.kind) { return none }
      (left_low, left_high) = try split.left.checked_range(columns)
      (right_low, right_high) = try split.right.checked_range(columns)
      if split.test is :at_most(_) {
        if column.kind is :increasing and left_high > right_low { return none }
        if column.kind is :decreasing and right_high > left_low { return none }
      }

      (min(left_low, right_low), max(left_high, right_high))
    }
  }
}

// The rest of this file defines terms for claims.

pub spec fn Test.passes(self, cell: Cell) -> Bool {
  match (self, cell) {
    (:at_most(limit), :number(number)) => number <= limit
    (:one_of(names), :category(name)) => names.has(name)
    else => self is :present and cell is not :missing
  }
}

pub spec fn Split.is_left(self, cells: [Cell]) -> Bool {
  cell = cells.get(@column) else :missing
  if cell is :missing { @missing_goes_left } else { @test.passes(cell) }
}

pub spec fn Tree.leaf_value(self, cells: [Cell]) -> F64 {
  match self {
    :leaf(leaf) => leaf.value
    :split(split) => if split.is_left(cells) {
      split.left.leaf_value(cells)
    } else {
      split.right.leaf_value(cells)
    }
  }
}

// Whether each leaf, gain and threshold is finite, each split's test is of its column's kind, and
// each threshold on a one-way column has all the leaves of one side at or below those of the other.
pub spec fn Tree.suits(self, columns: [Column]) -> Bool {
  match self {
    :leaf(leaf) => leaf.value.is_finite()
    :split(split) => split.column < columns.size
      and split.gain.is_finite()
      and split.test.suits(columns[split.column].kind)
      and split.goes_the_way_of(columns[split.column].kind)
      and split.left.suits(columns)
      and split.right.suits(columns)
  }
}

pub spec fn Test.suits(self, kind: Kind) -> Bool {
  (if self is :at_most(limit) {
    limit.is_finite() and kind is :numbers | :increasing | :decreasing
  }) and if self is :one_of(_) { kind is :categories }
}

spec fn Split.goes_the_way_of(self, kind: Kind) -> Bool {
  if @test is not :at_most(_) { return true }
  match kind {
    :increasing => @left.highest() <= @right.lowest()
    :decreasing => @right.highest() <= @left.lowest()
    :numbers | :categories => true
  }
}

pub spec fn Tree.lowest(self) -> F64 {
  match self {
    :leaf(leaf) => leaf.value
    :split(split) => min(split.left.lowest(), split.right.lowest())
  }
}

pub spec fn Tree.highest(self) -> F64 {
  match self {
    :leaf(leaf) => leaf.value
    :split(split) => max(split.left.highest(), split.right.highest())
  }
}

pub proof fn range_is_finite(tree: Tree, columns: [Column]) {
  require tree.suits(columns)

  claim tree.lowest().is_finite() and tree.highest().is_finite()
}

pub spec fn Tree.has_leaves_of(self, min_rows: Int) -> Bool {
  match self {
    :leaf(leaf) => leaf.row_count >= min_rows
    :split(split) => split.left.has_leaves_of(min_rows) and split.right.has_leaves_of(min_rows)
  }
}

// Whether each leaf's `row_count` is the number of these examples that a prediction sends to it.
pub spec fn Tree.counts(self, examples: [Example]) -> Bool {
  opaque
  match self {
    :leaf(leaf) => leaf.row_count == examples.size
    :split(split) => split.left.counts(examples.filter(example => split.is_left(example.cells)))
      and split.right.counts(examples.filter(example => not split.is_left(example.cells)))
  }
}

pub spec fn Tree.row_count(self) -> Int {
  claim result >= 0

  match self {
    :leaf(leaf) => leaf.row_count
    :split(split) => split.left.row_count() + split.right.row_count()
  }
}

// The value of the leaf that has the row at this position, if the rows are in their leaves' order.
pub spec fn Tree.value_at(self, position: Int) -> F64 {
  match self {
    :leaf(leaf) => leaf.value
    :split(split) => if position < split.left.row_count() {
      split.left.value_at(position)
    } else {
      split.right.value_at(position - split.left.row_count())
    }
  }
}

pub spec fn Tree.has_positive_gains(self) -> Bool {
  :split(split) = self else return true
  split.gain > 0.0 and split.left.has_positive_gains() and split.right.has_positive_gains()
}

pub spec fn Tree.splits_on(self, column: Int) -> Bool {
  :split(split) = self else return false
  split.column == column or split.left.splits_on(column) or split.right.splits_on(column)
}

pub spec fn Tree.moves_at_most(self, reach: F64) -> Bool {
  -reach <= @lowest() and @highest() <= reach
}
