// Divides sorted numbers into bins that are as even as their ties allow, which is to say that the
// squares of the bins' sizes have the lowest possible sum.
//
// That's slow to search for with a fixed number of bins, but takes one pass if there may be any
// number, and each has a price. So this looks for the price at which the right number is bought.

// The positions at which bins begin, and then the one at which the last bin ends.
type Edges = List<Int>

// Returns where each bin but the first begins. Equal numbers stay together, and there are
// `bin_count` bins, unless there are fewer distinct numbers than that.
pub fn even_cuts(sorted: [F64], bin_count: Size) -> List<Int> {
  require bin_count > 0

  claim result.size < bin_count and is_rising(result)

  var allowed: Edges = [0]
  for at in 1..sorted.size {
    if sorted[at - 1] < sorted[at] { allowed.push(at) }
  }

  allowed.push(sorted.size)
  edges = if allowed.size <= bin_count + 1 { allowed } else { most_even(allowed, bin_count + 1) }
  copy edges[1..edges.size - 1]
}

// Picks `count` of the allowed edges.
fn most_even(allowed: [Int], count: Size) -> Edges {
  proved require count >= 2 and is_rising(allowed) and every edge in allowed { edge >= 0 }

  claim result.size == count and is_rising(result)

  total = allowed[allowed.size - 1]

  // Each is the most even choice of its size. With no ties, the first price is the right one.
  var few: Edges = [0, total], many: Edges = copy allowed
  var price = total * total / ((count - 1) * (count - 1))
  while few.size < count {
    found = cheapest(allowed, price)
    if found.size <= count { few = found } else { many = found }

    // If the two cost the same at this price, so does the best choice of each size between them.
    break_even = (sum_of_squares(few) - sum_of_squares(many)) / (many.size - few.size)
    if break_even == price and few.size < count { return spliced(few, many, count) }
    price = break_even
  }

  few
}

fn sum_of_squares(edges: [Int]) -> Int {
  var sum = 0
  for at in 1..edges.size { sum += (edges[at] - edges[at - 1]).pow(2) }
  sum
}

// A bin may start at the allowed edge `index`, once the bins before it have been paid for. That's
// the best start so far for any bin that ends after `best_after`.
data Start { index: Size, cost_before: Int, best_after: Int }

// Returns the edges that cost least, if a bin costs `price` plus the square of its size. In a tie,
// it returns the fewest.
fn cheapest(allowed: [Int], price: Int) -> Edges {
  proved require is_rising(allowed) and every edge in allowed { edge >= 0 }

  claim is_rising(result)

  var starts = Deque.of([Start { index: 0, cost_before: 0, best_after: 0 }])
  var previous = List.filled(allowed.size, 0)
  for index in 1..allowed.size {
    invariant every start in starts { start.index < index }
    invariant every at in 1..previous.size { 0 <= previous[at] < at }

    edge = allowed[index]
    while starts.size > 1 and starts[1].best_after < edge { starts.pop_front() }
    best = starts[0]
    previous[index] = best.index
    cost_before = best.cost_before + price + (edge - allowed[best.index]).pow(2)

    // A later start is better than an earlier one for all the ends past some point. So one that's
    // overtaken before it has taken the lead is never the best.
    loop {
      invariant every start in starts { start.index < index }

      rival = starts[starts.size - 1]
      gap = edge - allowed[rival.index]
      best_after = allowed[rival.index] + (cost_before - rival.cost_before + gap * gap) / (2 * gap)
      if starts.size == 1 or best_after > rival.best_after {
        starts.push_back(Start { index, cost_before, best_after })
        break
      }

      starts.pop_back()
    }
  }

  var edges: Edges = [], index = allowed.size - 1
  while index > 0 {
    invariant index < allowed.size and every at in 0..edges.size {
      (if index >= 0 { allowed[index] <= edges[at] })
        and every later in at..edges.size { edges[later] <= edges[at] }
    }

    edges.push(allowed[index])
    index = previous[index]
  }

  [0] + edges.reversed()
}

// Returns `count` edges: the first of `many`, and then the last of `few`. If it changes over where
// a bin of `many` lies inside one of `few`, that costs no more than either of them.
fn spliced(few: [Int], many: [Int], count: Size) -> Edges {
  proved require is_rising(few) and is_rising(many) and few.size <= count

  claim result.size == count and is_rising(result)

  extra = count - few.size
  var at = 1
  while many[at + extra] > few[at] { at += 1 }
  many[..at + extra] + few[at..]
}

pub spec fn is_rising(edges: [Int]) -> Bool {
  every later in 0..edges.size {
    every at in 0..later { edges[at] <= edges[later] }
  }
}
