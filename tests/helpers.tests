// Settings and comparisons that the tests share. tables.tests makes their rows.

import boost { FitError, Fitted, Options, Stopping, Tree }
import json

// With these, each leaf corrects all of its rows' error under Squared.
pub const exact = Options { learning_rate: 1.0, l2: 0.0, min_leaf_rows: 1 }
pub const stump = Options { ..exact, max_depth: 1 }

pub const one_round = Stopping { max_rounds: 1 }

pub fn is_close(found: F64, expected: F64, slack: F64 = 0.0) -> Bool {
  (found - expected).abs() <= 1e-9 + slack
}

pub fn are_close(found: [F64], expected: [F64]) -> Bool {
  found.size == expected.size and every at, number in found { is_close(number, expected[at]) }
}

pub fn is_within(part: F64, found: F64, expected: F64) -> Bool {
  (found - expected).abs() <= part * expected.abs()
}

// Unlike `==`, comparing these tells 0 from -0.
pub fn exact_text(fitted: Fitted) -> Text {
  "{json.encode_deep(fitted.model)} {fitted.held_out_losses.map(loss => loss.bits())}"
}

// Returns the message that the call fails with.
pub fn error_of<T>(call: fn() -> T fails FitError) -> Text {
  _ = call() catch error { return "{error}" }
  "no error"
}

pub fn leaves(tree: Tree) -> List<F64> {
  match tree {
    :leaf(leaf) => [leaf.value]
    :split(split) => leaves(split.left) + leaves(split.right)
  }
}
