import ./loss { Slopes }

const anywhere = Bounds { low: -F64.infinity(), high: F64.infinity() }
const exact = Options { learning_rate: 1.0, l2: 0.0, min_leaf_rows: 1 }
const five_bins = Scale.limits([10.0, 20.0, 30.0, 40.0])
const colors = Scale.names(["red", "green", "blue"])

// Each row is a bin and a slope.
fn choose(
  rows: [(Int, F64)],
  scale: Scale,
  options: Options = exact,
  kind: Kind = :numbers,
) -> Choice? {
  var by_bin = [Totals {}; 256]
  for (bin, slope) in rows { by_bin[bin].add_row(Slopes { slope, curvature: 1.0 }) }
  histogram = Histogram { bins: by_bin[..scale.bin_count()], missing: by_bin[missing_bin] }

  column_kind = if scale is :names(_) { Kind.categories } else { kind }
  proposal = try best_proposal(histogram, none, column_kind, scale, anywhere, options)
  proposal.choice(proposal.larger_side(histogram, () => none), column_kind, scale)
}

fn missing_goes_left(choice: Choice?) -> Bool? { choice.map(found => found.goes_left[missing_bin]) }

fn one_of(names: [Text]) -> Test { :one_of(Set.of(names)) }

test "numbers are cut where the slopes change" {
  choice = choose([(0, -1.0), (1, -1.0), (2, 1.0), (3, 1.0)], five_bins) else panic("no split")
  expect choice.test == :at_most(20.0) and choice.gain == 2.0
  expect choice.goes_left[..5] == [true, true, false, false, false]
}

test "a cut across empty bins is in the middle of them" {
  expect choose([(0, -1.0), (4, 1.0)], five_bins)?.test == :at_most(20.0)
}

test "a better cut is passed over if it leaves too few rows" {
  rows = [(0, -9.0), (1, 1.0), (2, 1.0), (3, 1.0)]
  expect choose(rows, five_bins)?.test == :at_most(10.0)
  expect choose(rows, five_bins, Options { ..exact, min_leaf_rows: 2 })?.test == :at_most(20.0)
  expect choose(rows, five_bins, Options { ..exact, min_leaf_rows: 3 }) is none
}

test "rows that need the same correction aren't split" {
  expect choose([(0, 0.1), (1, 0.1), (2, 0.1), (3, 0.1), (missing_bin, 0.1)], five_bins) is none
}

test "missing values join the side that they resemble" {
  slope = each(-1.0, 1.0)
  expect missing_goes_left(choose([(0, -1.0), (1, 1.0), (missing_bin, slope)], five_bins))
    == (slope < 0.0)
}

test "missing values that are unlike the rest get a side to themselves" {
  expect choose([(0, 1.0), (1, 1.0), (missing_bin, -5.0)], each(five_bins, colors))?.test
    == :present
}

test "where training had no missing values, they follow the majority" {
  expect missing_goes_left(choose([(0, -1.0), (0, -1.0), (1, 1.0)], five_bins)) == true
  expect missing_goes_left(choose([(0, -1.0), (1, 1.0), (1, 1.0)], five_bins)) == false
}

test "categories are grouped by their slopes, and the smaller group is named" {
  slope = each(-1.0, 1.0)
  expect choose([(0, slope), (1, -slope), (2, slope)], colors)?.test == one_of(["green"])
}

test "the group that has the rare categories is never the named one" {
  slope = each(-1.0, 1.0)
  choice = choose([(0, slope), (1, slope), (2, slope), (3, -slope), (missing_bin, slope)], colors)
  expect choice?.test == one_of(["red", "green", "blue"]) and missing_goes_left(choice) == true
}

test "a gain that overflows is an error, and not a split to pass over" {
  expect choose([(0, -1e200), (1, 1e200)], five_bins) fails :overflow
}

test "a one-way column takes the best cut that goes its way" {
  rows = [(0, -3.0), (1, 3.0), (2, -2.0)]
  expect choose(rows, five_bins, kind: :increasing)?.test == :at_most(20.0)
  expect choose(rows, five_bins, kind: :decreasing)?.test == :at_most(10.0)
  expect choose(rows[..2], five_bins, kind: :increasing) is none
}

test "a one-way column's missing values may be above or below all of its numbers" {
  rows = [(0, 0.0), (missing_bin, each(-5.0, 5.0))]
  expect choose(rows, five_bins, kind: each(:increasing, :decreasing))?.test == :present
}

test "the lower of two equally good thresholds wins" {
  rows = [(0, -1.0), (1, 0.0), (2, 1.0)]
  expect choose(rows, five_bins, kind: each(:numbers, :decreasing))?.test == :at_most(10.0)
}

test "missing values go right if the two sides suit them equally" {
  expect missing_goes_left(choose([(0, -1.0), (1, 1.0), (missing_bin, 0.0)], five_bins)) == false
  expect missing_goes_left(choose([(0, -1.0), (1, 1.0)], five_bins)) == false
}

test "if two sides of categories suit missing values equally, they take the lower correction" {
  // The rare categories are never named, so the named side is the lower one in only one case.
  slope = each(-1.0, 1.0)
  rows = [(0, slope), (3, -slope)]
  choice = choose(each(rows, rows + [(missing_bin, 0.0)]), colors)
  expect choice?.test == one_of(["red"]) and missing_goes_left(choice) == (slope > 0.0)
}
