#!/bin/sh
# Like test/importer.sh, but the program calls every function under every loss, since a release only
# proves the code that's reached. Run it from the project's top.
set -e

package=$PWD
program=$(mktemp -d)
trap 'rm -rf "$program"' EXIT
cd "$program"
stet new . tool empty
stet add "$package" local/boost

cat > src/main.stet <<'STET'
import json
import local/boost { Column, Example, Huber, Logistic, Loss, Model, Poisson, Slopes, Squared }

data Doubled {}

Doubled is Loss {
  fn value(self, target: F64, prediction: F64) -> F64 { (prediction - target).powi(2) }

  fn slopes(self, target: F64, prediction: F64) -> Slopes {
    Slopes { slope: 2.0 * (prediction - target), curvature: 2.0 }
  }
}

// Predicts for x = 1, where three targets in four are 1 and the rest are 0.
fn predict_under(loss: any Loss) -> F64 {
  columns = [Column { name: "x", kind: :increasing }]
  rows = List.filled_by(80, n => Example {
    cells: [:number(F64(n / 40))],
    target: if n % 4 <= 2 * (n / 40) { 1.0 } else { 0.0 },
  })

  rounds = boost.fit(columns, rows, rows, loss).model.trees.size
  _ = boost.fit_table(columns, rows, loss)
  saved = json.encode_deep(boost.fit_rounds(columns, rows, loss, rounds))
  json.decode<Model>(saved).predict([:number(1.0)])
}

fn main() {
  Console.print(predict_under(Squared {}).to_fixed(2))
  Console.print(predict_under(Huber { width: 1.0 }).to_fixed(2))
  Console.print(boost.probability(predict_under(Logistic {})).to_fixed(2))
  Console.print(predict_under(Poisson {}).exp().to_fixed(2))
  Console.print(predict_under(Doubled {}).to_fixed(2))
}
STET
stet release
test "$(out/main | tr "\n" " ")" = "0.75 0.75 0.75 0.75 0.75 "
