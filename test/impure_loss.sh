#!/bin/sh
# Checks that no member of a caller's loss can use a port. The proofs take a loss to give the same
# answer each time, and one that kept what it saw could carry held-out targets into a tree.
set -e
mkdir -p tmp
trap 'rm -f tmp/impure_loss.*' EXIT

# Each argument is a number for one member to use.
check_loss() {
  cat > tmp/impure_loss.stet <<STET
import boost { Loss, Positive, Slopes }

data Mine {}

Mine is Loss {
  fn value(self, _target: F64, _prediction: F64) -> F64 { $1 }
  fn slopes(self, _target: F64, _prediction: F64) -> Slopes { Slopes { slope: $2, curvature: 1.0 } }
  fn accepts(self, target: F64) -> Bool { target < $3 }
  fn max_step(self) -> Positive { 1.0 + $4 }
  fn has_minimum(self, target: F64) -> Bool { target < $5 }
}

fn main() { _ = boost.fit_rounds([], [], Mine {}, 1) }
STET
  stet check tmp/impure_loss.stet > tmp/impure_loss.log 2>&1
}

expect_refused() {
  if check_loss "$@" || ! grep -q effect-not-allowed tmp/impure_loss.log; then
    echo "this loss wasn't refused for using a port:"
    cat tmp/impure_loss.stet tmp/impure_loss.log
    exit 1
  fi
}

drawn='F64(Random.below(2))'
check_loss 1.0 1.0 1.0 1.0 1.0
expect_refused "$drawn" 1.0 1.0 1.0 1.0
expect_refused 1.0 "$drawn" 1.0 1.0 1.0
expect_refused 1.0 1.0 "$drawn" 1.0 1.0
expect_refused 1.0 1.0 1.0 "$drawn" 1.0
expect_refused 1.0 1.0 1.0 1.0 "$drawn"
