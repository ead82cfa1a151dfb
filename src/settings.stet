// Every setting that a caller can give a fit.

pub type AtLeastOne = Int where it >= 1
pub type AtLeastTwo = Int where it >= 2

// A bin's number is a byte, and one is kept for missing values.
pub type BinCount = Int where 2 <= it <= 255

// The settings that shape each tree.
pub data Options {
  // The part of each tree's correction that's applied. Less needs more trees, and overfits less.
  learning_rate: F64 where 0.0 < it <= 1.0 = 0.1,

  // The most splits between a tree's root and a leaf. The limit keeps a model readable as JSON.
  max_depth: Int where 1 <= it <= 24 = 6,

  min_leaf_rows: AtLeastOne = 20,

  // Added to each leaf's total curvature, which pulls the values of small leaves toward 0.
  l2: F64 where 0.0 <= it <= F64.max_value() = 1.0,

  // The most bins for a column's values. Missing values get one more.
  max_bins: BinCount = 255,

  // The least total weight of a leaf's training rows. It applies alongside `min_leaf_rows`.
  min_leaf_weight: F64 where 0.0 <= it <= F64.max_value() = 0.0,
}

// Training ends after `max_rounds`, or after `patience` rounds in a row with no new best.
pub data Stopping { max_rounds: Size = 1000, patience: AtLeastOne = 20 }
