// Grows one tree from the binned training rows and their slopes.

part proofs/grow

import parallel
import ./bins { BinnedColumn, missing_bin }
import ./fit_error { FitError }
import ./goals { PerRow }
import ./histograms { Counter, Entry, Histograms }
import ./rows { Column, Example }
import ./settings { Options }
import ./splits { Choice, Proposal, Ranking, Side, best_proposal }
import ./totals { Bounds, Totals }
import ./tree { Leaf, Split, Tree }
import ./weights { BinWeights, Weight }

// A float has about 16 digits, so a part that's a billionth of a sum can be got back to about 7.
const max_curvature_spread = 1e9

// Two Weights of the same rows differ by less than this part, for up to billions of rows.
const weight_rounding = 1e-12

// `counter` has the same bins as `binned`, a row at a time. Counting reads all of a row's bins, and
// partitioning reads one column's.
pub type Grower {
  pub readonly columns: List<Column>,
  binned: List<BinnedColumn>,
  counter: Counter,
  weights: PerRow,
  pub readonly options: Options,
  pub readonly training: ProofOnly<List<Example>>,
}
  claim are_bins_of(@binned, @columns, @training)

pub spec fn are_bins_of(binned: [BinnedColumn], columns: [Column], training: [Example]) -> Bool {
  opaque
  binned.size == columns.size and every at, column in columns {
    binned[at].scale.suits(column.kind) and binned[at].describes(training, at)
  }
}

pub fn Grower.new(
  columns: [Column],
  take binned: List<BinnedColumn>,
  row_count: Size,
  take weights: PerRow,
  options: Options,
  training: ProofOnly<List<Example>>,
) -> Grower {
  proved require are_bins_of(binned, columns, training)

  counter = Counter.new(binned, row_count)
  Grower { columns, binned, counter, weights, options, training }
}

// A node that has yet to be grown. It has a histogram for each column, unless no levels are left.
data Bud { histograms: Histograms, can_subtract: Bool, levels_left: Size }

// The two sides of a split. The left one has the node's first `middle` entries.
data Fork { middle: Size, left: Bud, right: Bud }

// Leaves the entries grouped by leaf, from left to right.
pub fn Grower.grow(self, edit entries: [Entry], bounds: Bounds) -> Tree fails FitError {
  claim if succeeds {
    @is_sound(result, bounds) and @is_grown_from(result, old entries, entries)
  }

  var spare = copy entries
  root = Bud {
    histograms: @counter.count(entries),
    can_subtract: @can_subtract(entries),
    levels_left: @options.max_depth,
  }

  @grow_node(root, bounds, edit entries, edit spare)
}

// `spare` is scratch space of the same size as `entries`.
fn Grower.grow_node(
  self,
  bud: Bud,
  bounds: Bounds,
  edit entries: [Entry],
  edit spare: [Entry],
) -> Tree fails FitError {
  // The search counted each side's rows in a histogram. This checks the rows that really arrived.
  require entries.size >= @options.min_leaf_rows

  claim if succeeds {
    @is_sound(result, bounds) and @is_grown_from(result, old entries, entries)
  }

  decreases (bud.levels_left, 0)

  if bud.levels_left == 0 { return @leaf(entries, bounds) }
  (column, choice) = @best_split(entries, bud.histograms, bounds) else return @leaf(entries, bounds)
  middle = partition(edit entries, edit spare, @binned[column].bins, choice.goes_left)
  spec parted = entries
  fork = @fork(bud, entries, middle)

  // allow(deep-input): each level lowers `levels_left`, which starts at `max_depth`.
  (left, right) = if choice.ranking is some(ranking) {
    @grow_in_turn(fork, ranking, bounds, edit entries, edit spare)
  } else {
    @grow_together(
      fork,
      bounds,
      edit entries[..middle],
      edit spare[..middle],
      edit entries[middle..],
      edit spare[middle..],
    )
  }

  prove is_permutation(entries[..middle], parted[..middle])
  prove is_permutation(entries[middle..], parted[middle..])
  prove is_permutation(entries, parted)
  missing_goes_left = choice.goes_left[missing_bin]
  spec goes_left = choice.goes_left
  split = Split { column, test: choice.test, missing_goes_left, gain: choice.gain, left, right }
  proof sides_are_the_splits(self, split, old entries, goes_left)
  prove every entry in entries[..middle] { split.is_left(@example(entry.row).cells) }
  prove every entry in entries[middle..] { not split.is_left(@example(entry.row).cells) }
  :split(split)
}

fn Grower.fork(self, bud: Bud, entries: [Entry], middle: Size) -> Fork {
  claim result.middle == middle
  claim result.left.levels_left < bud.levels_left and result.right.levels_left < bud.levels_left

  (can_subtract, levels_left) = (bud.can_subtract, bud.levels_left - 1)
  (left, right) = if levels_left == 0 {
    (List<Totals>(), List<Totals>())
  } else if can_subtract {
    @counter.divide(bud.histograms, entries[..middle], entries[middle..])
  } else {
    (@counter.count(entries[..middle]), @counter.count(entries[middle..]))
  }

  Fork {
    middle,
    left: Bud { histograms: left, can_subtract, levels_left },
    right: Bud { histograms: right, can_subtract, levels_left },
  }
}

// The halves are parameters, since two closures can't both capture `entries`.
fn Grower.grow_together(
  self,
  fork: Fork,
  bounds: Bounds,
  edit left_entries: [Entry],
  edit left_spare: [Entry],
  edit right_entries: [Entry],
  edit right_spare: [Entry],
) -> (Tree, Tree) fails FitError {
  claim if succeeds { @is_sound(result.0, bounds) and @is_sound(result.1, bounds) }
  claim if succeeds { @is_grown_from(result.0, old left_entries, left_entries) }
  claim if succeeds { @is_grown_from(result.1, old right_entries, right_entries) }

  decreases (max(fork.left.levels_left, fork.right.levels_left), 1)

  parallel.both_complete(
    () => @grow_node(fork.left, bounds, edit left_entries, edit left_spare),
    () => @grow_node(fork.right, bounds, edit right_entries, edit right_spare),
  )
}

// All the leaves of one side have to be at or below all those of the other. So the larger side is
// grown first, as far as the smaller one's step, and the smaller gets the room that's left. A limit
// halfway between them would part leaves that should be level, and no later tree could take that
// jump back.
fn Grower.grow_in_turn(
  self,
  fork: Fork,
  ranking: Ranking,
  bounds: Bounds,
  edit entries: [Entry],
  edit spare: [Entry],
) -> (Tree, Tree) fails FitError {
  claim if succeeds { @is_sound(result.0, bounds) and @is_sound(result.1, bounds) }
  claim if succeeds {
    @is_grown_from(result.0, fork.part(:left, old entries), fork.part(:left, entries))
      and @is_grown_from(result.1, fork.part(:right, old entries), fork.part(:right, entries))
  }

  claim if succeeds and ranking.lower is :left { result.0.highest() <= result.1.lowest() }
  claim if succeeds and ranking.lower is :right { result.1.highest() <= result.0.lowest() }

  decreases (max(fork.left.levels_left, fork.right.levels_left), 2)

  (is_larger_lower, step) = (ranking.larger == ranking.lower, ranking.smaller_step)
  room = if is_larger_lower { bounds.at_most(step) } else { bounds.at_least(step) }
  larger = @grow_side(fork, ranking.larger, room, edit entries, edit spare)

  (lowest, highest) = larger.checked_range(@columns) else panic("a grown tree suits its columns")
  rest = if is_larger_lower { bounds.at_least(highest) } else { bounds.at_most(lowest) }
  smaller = @grow_side(fork, ranking.larger.other(), rest, edit entries, edit spare)
  if ranking.larger is :left { (larger, smaller) } else { (smaller, larger) }
}

fn Grower.grow_side(
  self,
  fork: Fork,
  side: Side,
  bounds: Bounds,
  edit entries: [Entry],
  edit spare: [Entry],
) -> Tree fails FitError {
  spec before = old entries

  claim if succeeds {
    fork.middle <= entries.size
      and @is_sound(result, bounds)
      and @is_grown_from(result, fork.part(side, before), fork.part(side, entries))
      and identical(fork.part(side.other(), entries), fork.part(side.other(), before))
  }

  decreases (max(fork.left.levels_left, fork.right.levels_left), 1)

  middle = fork.middle
  match side {
    :left => @grow_node(fork.left, bounds, edit entries[..middle], edit spare[..middle])
    :right => @grow_node(fork.right, bounds, edit entries[middle..], edit spare[middle..])
  }
}

fn Grower.leaf(self, entries: [Entry], bounds: Bounds) -> Tree fails FitError {
  // The search weighed each side a bin at a time. This checks the rows that really arrived.
  require @options.min_leaf_weight == 0.0
    or @weight_of(entries) >= @options.min_leaf_weight * (1.0 - weight_rounding)

  var totals = Totals {}
  for entry in entries { totals.add_row(entry.slopes) }
  :leaf(Leaf { value: totals.best_step(bounds, @options), row_count: entries.size })
}

// Returns the column with the most to gain, and how to split it. The first wins a tie.
fn Grower.best_split(
  self,
  entries: [Entry],
  histograms: [Totals],
  bounds: Bounds,
) -> (Size, Choice)? fails FitError {
  claim if succeeds and result is some((column, choice)) {
    column < @columns.size
      and 0.0 < choice.gain < F64.infinity()
      and choice.test.suits(@columns[column].kind)
      and choice.is_ranked_for(@columns[column].kind)
      and choice.routes_like_its_test(@binned[column].scale)
  }

  // Weighing a column takes a pass over the rows. With no least weight, only the winner needs it,
  // to find its larger side.
  has_least_weight = @options.min_leaf_weight > 0.0
  proposals = parallel.filled_by(@columns.size, column => {
    if has_least_weight {
      @propose(column, histograms, @weights_by_bin(entries, column), bounds)
    } else {
      @propose(column, histograms, none, bounds)
    }
  })

  prove every found in proposals {
    if found is some(proposal) { 0.0 < proposal.cut.gain < F64.infinity() }
  }

  column = try proposals.find_max_by(proposal => proposal?.cut.gain else 0.0)
  best = try proposals[column]
  larger = best.larger_side(@counter.histogram(histograms, column), () => {
    if @weights is :varied(_) { @weights_by_bin(entries, column) } else { none }
  })

  (column, best.choice(larger, @columns[column].kind, @binned[column].scale))
}

fn Grower.propose(
  self,
  column: Size,
  histograms: [Totals],
  weights: read BinWeights?,
  bounds: Bounds,
) -> Proposal? fails FitError {
  histogram = @counter.histogram(histograms, column)
  best_proposal(histogram, weights, @columns[column].kind, @binned[column].scale, bounds, @options)
}

fn Grower.weight_of(self, entries: [Entry]) -> F64 {
  var weight = Weight {}
  for entry in entries { weight.add(@weights.at(entry.row)) }
  weight.value()
}

fn Grower.weights_by_bin(self, entries: [Entry], column: Size) -> BinWeights {
  bins = @binned[column].bins
  var by_bin = [Weight {}; 256]
  for entry in entries { by_bin[bins[entry.row]].add(@weights.at(entry.row)) }
  by_bin
}

// Whether the totals of any of these rows can be found by taking the others' from the whole. A row
// with very little curvature is lost in the whole's rounding, which matters unless l2 outweighs it.
fn Grower.can_subtract(self, entries: [Entry]) -> Bool {
  var total = 0.0, least = F64.infinity()
  for entry in entries {
    total += entry.slopes.curvature
    if entry.slopes.curvature < least { least = entry.slopes.curvature }
  }

  total <= max_curvature_spread * (least + @options.l2)
}

// Moves the entries that go left to the front, and returns how many there are. Each side stays in
// the order of its rows, so that reading their bins only moves forward through memory.
fn partition(
  edit entries: [Entry],
  edit spare: [Entry],
  bins: [u8],
  goes_left: [Bool; 256],
) -> Size {
  spec before = old entries

  claim every entry in before { entry.row < bins.size }
  claim result <= entries.size and is_permutation(entries, before)
  claim identical(entries[..result], side_of(before, bins, goes_left, true))
  claim identical(entries[result..], side_of(before, bins, goes_left, false))

  var left_count = 0

  // Writing each entry to both sides saves a branch that can't be predicted.
  for at in 0..entries.size {
    invariant left_count <= at and at - left_count <= spare.size
    invariant every entry in before[..at] { entry.row < bins.size }
    invariant identical(entries[at..], before[at..])
    invariant identical(entries[..left_count], side_of(before[..at], bins, goes_left, true))
    invariant identical(spare[..at - left_count], side_of(before[..at], bins, goes_left, false))

    entry = entries[at]
    entries[left_count] = entry
    spare[at - left_count] = entry
    left_count += Int(goes_left[bins[entry.row]])
  }

  entries[left_count..].copy_from(spare[..entries.size - left_count])
  prove identical(
    entries,
    side_of(before, bins, goes_left, true) + side_of(before, bins, goes_left, false),
  )
  proof sides_lose_nothing(before, bins, goes_left)
  left_count
}

// The rest of this file defines terms for claims.

pub spec fn Grower.is_sound(self, tree: Tree, bounds: Bounds) -> Bool {
  tree.suits(@columns)
    and tree.has_leaves_of(@options.min_leaf_rows)
    and tree.has_positive_gains()
    and bounds.low <= tree.lowest()
    and tree.highest() <= bounds.high
}

// Whether the tree's leaves count the entries' rows, and growing it only put those in leaf order.
pub spec fn Grower.is_grown_from(self, tree: Tree, before: [Entry], after: [Entry]) -> Bool {
  tree.counts(@examples_of(before))
    and is_permutation(after, before)
    and @is_in_leaf_order(after, tree)
}

spec fn Fork.part(self, side: Side, entries: [Entry]) -> [Entry] {
  middle = min(@middle, entries.size)
  if side is :left { entries[..middle] } else { entries[middle..] }
}

pub spec fn Grower.example(self, row: Int) -> Example {
  @training.get(row) else Example { cells: [], target: 0.0 }
}

pub spec fn Grower.examples_of(self, entries: [Entry]) -> [Example] {
  entries.map(entry => @example(entry.row))
}

// Whether the entries at each leaf's positions are ones that a prediction gives that leaf's value.
pub spec fn Grower.is_in_leaf_order(self, entries: [Entry], tree: Tree) -> Bool {
  entries.size == tree.row_count() and every at, entry in entries {
    identical(tree.value_at(at), tree.leaf_value(@example(entry.row).cells))
  }
}

spec fn side_of(entries: [Entry], bins: [u8], goes_left: [Bool; 256], is_left: Bool) -> [Entry] {
  entries.filter(entry => goes_left[bins.get(entry.row) else 0] == is_left)
}
