import ./tree { Leaf, Split, Test }

fn leaf(value: F64) -> Tree { :leaf(Leaf { value, row_count: 1 }) }

fn stump(column: Size, take test: Test, missing_goes_left: Bool, gain: F64, step: F64) -> Tree {
  :split(Split { column, test, missing_goes_left, gain, left: leaf(-step), right: leaf(step) })
}

fn sample() -> Model {
  assemble([Column { name: "area" }, Column { name: "town", kind: :categories }], 1000.0, [
    stump(0, :at_most(50.0), true, 4.0, 100.0),
    stump(1, :one_of(Set.of(["Ely", "Rye"].map(name => Text(name)))), false, 2.0, 10.0),
    stump(0, :present, false, 2.0, 1.0),
  ])
}

test "a prediction is the start plus a leaf of each tree" {
  expect sample().predict([:number(50.0), :category("Rye")]) == 889.0
  expect sample().predict([:number(50.5), :category("Hove")]) == 1109.0
}

test "a missing value goes the way that each split says" {
  expect sample().predict([:missing, :missing]) == 911.0
}

test "a row that doesn't fit the columns is refused" {
  expect sample().predict([:missing]) fails :wrong_size(2, 1)
}

test "an offset is added last" {
  expect sample().predict([:missing, :missing], offset: -11.5) == 899.5

  // If it were added first, the leaf would survive.
  expect assemble([], 1e17, [leaf(1.0)]).predict([], offset: -1e17) == 0.0
}

test "an offset has to be finite, and so does the prediction with it" {
  offset = each(F64.nan(), F64.infinity(), -F64.infinity())
  expect sample().predict([:missing, :missing], offset) fails :bad_offset

  huge = each(1e308, -1e308)
  expect assemble([], huge, []).predict([], offset: huge) fails :overflow
  expect assemble([], huge, []).predict([], offset: -huge) == 0.0
}

test "shares are in proportion to the gains" {
  expect sample().shares == [0.75, 0.25]
  expect assemble([Column { name: "area" }], 0.0, [leaf(1.0)]).shares == [0.0]
}

test "a model reads back from JSON as it was" {
  expect json.decode<Model>(json.encode_deep(sample())) == sample()
}

test "a saved model that splits on a column that it doesn't have is refused" {
  damaged = json.encode_deep(sample()).replace(`"column":1`, `"column":2`)
  expect json.decode<Model>(damaged) fails json.Error { .. }
}

test "a saved model that goes against a one-way column is refused" {
  saved = json.encode_deep(sample())
  expect json.decode<Model>(saved.replace(`"numbers"`, `"increasing"`)) succeeds
  expect json.decode<Model>(saved.replace(`"numbers"`, `"decreasing"`)) fails json.Error { .. }
}

test "a saved model that falls along an increasing column is refused" {
  falling = assemble([Column { name: "area" }], 0.0, [stump(0, :at_most(5.0), true, 1.0, -1.0)])
  damaged = json.encode_deep(falling).replace(`"numbers"`, `"increasing"`)
  expect json.decode<Model>(damaged) fails json.Error { .. }
}

test "a saved model needs a share for each column" {
  damaged = json.encode_deep(sample()).replace("[0.75,0.25]", "[1]")
  expect json.decode<Model>(damaged) fails json.Error { .. }
}

test "a saved model with a NaN or an infinity anywhere in it is refused" {
  (before, number) = each(
    (`"start":`, "1000"),
    (`"at_most":`, "50"),
    (`"gain":`, "4"),
    (`"value":`, "100"),
    (`"shares":[`, "0.75"),
  )

  saved = json.encode_deep(sample())
  expect json.decode<Model>(saved.replace(before + number, before + "7")) != sample()
  damaged = saved.replace(before + number, before + each(`"NaN"`, `"Infinity"`, `"-Infinity"`))
  expect json.decode<Model>(damaged) fails json.Error { .. }
}

test "a saved model with a test for the wrong kind of column is refused" {
  (kind, wrong_kind) = each(
    (`"numbers"`, `"categories"`),
    (`"categories"`, `"numbers"`),
    (`"categories"`, `"increasing"`),
    (`"categories"`, `"decreasing"`),
  )

  damaged = json.encode_deep(sample()).replace(kind, wrong_kind)
  expect json.decode<Model>(damaged) fails json.Error { .. }
}

test "a saved model whose leaves could add up to an infinity is refused" {
  huge = each("1e308", "-1e308")
  saved = json.encode_deep(sample()).replace(`"start":1000`, `"start":` + huge)
  expect json.decode<Model>(saved) succeeds
  damaged = saved.replace(`"value":100,`, `"value":` + huge + ",")
  expect json.decode<Model>(damaged) fails json.Error { .. }
}
