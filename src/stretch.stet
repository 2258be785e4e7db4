// Compares how many values a fit expects in a stretch with how many were seen there.
//
// A range that's partly in a stretch is split in the fit's own proportions. So a fit is only said
// to miss where the data contradicts it, and never because of a guess at where a range's values
// were.
import ./formula { Formula }
import ./probability { ln_probability }
import ./sample { Sample }
import ./special { ln_sum, ln_zero }

// For a discrete family, it's the counts from `low` to `high`, including both. Either end may be
// infinite. `observed` isn't whole if a range had to be split.
pub data Stretch { low: F64, high: F64, observed: F64, expected: F64 }

// One fit beside the data.
pub type Comparison {
  formula: Formula,
  pub readonly sample: read Sample,
  // How many values were below each of the sample's edges, and how many were exactly on it.
  below: List<F64>,
  on: List<F64>,
}

pub fn Comparison.new(formula: Formula, sample: Sample) -> Comparison {
  edges = sample.edges
  var on = List.filled(edges.size, 0.0), unsplit = List.filled(edges.size - 1, 0.0)
  var weights = RunSums.new(edges.size - 1), start = 0
  for span in sample.spans {
    start += edges[start..].find(span.low)
      else panic("the spans are in order, and their ends are edges")
    if span.is_point() {
      on[start] += span.count
    } else if span.high == edges[start + 1] {
      unsplit[start] += span.count
    } else {
      // Each part of the range gets this weight times its own probability.
      end = edges.partition_point(edge => edge < span.high)
      weights.add(start, end, span.count.ln() - ln_probability(formula, span.low, span.high))
    }
  }

  var below: List<F64> = [0.0]
  for at, ln_weight in weights.totals() {
    split = if ln_weight == ln_zero {
      0.0
    } else {
      (ln_weight + ln_probability(formula, edges[at], edges[at + 1])).exp()
    }

    below.push(below[at] + on[at] + unsplit[at] + split)
  }

  Comparison { formula, sample, below, on }
}

// A place on the number line, with how many values were seen before it, and how many were expected.
pub data Cut { position: F64, observed: F64, expected: F64 }

fn Comparison.cut(self, position: F64, observed: F64) -> Cut {
  Cut { position, observed, expected: @sample.size * @formula.tails(position).ln_below.exp() }
}

// Returns the cut that's just below this number.
pub fn Comparison.cut_below(self, x: F64) -> Cut {
  next = @sample.edges.partition_point(edge => edge < x)
  if @sample.edges[next] == x { return @cut(x, @below[next]) }

  previous = @sample.edges[next - 1]
  passed = @below[next - 1] + @on[next - 1]
  ln_part = ln_probability(@formula, previous, x)
  if ln_part == ln_zero or passed == @below[next] { return @cut(x, passed) }

  fraction = (ln_part - ln_probability(@formula, previous, @sample.edges[next])).exp()
  @cut(x, passed + (@below[next] - passed) * fraction)
}

// Returns the cut that's just above this number.
pub fn Comparison.cut_above(self, x: F64) -> Cut {
  next = @sample.edges.partition_point(edge => edge < x)
  if @sample.edges[next] == x { @cut(x, @below[next] + @on[next]) } else { @cut_below(x) }
}

pub fn Comparison.stretch(self, start: Cut, end: Cut) -> Stretch {
  (low, high) = match @sample.kind {
    :continuous => (start.position, end.position)
    :discrete => (max(start.position, @formula.origin), end.position - 1.0)
  }

  // Subtracting the cuts' expected counts would lose a small one in the upper tail.
  share = if start.position == end.position {
    0.0
  } else {
    ln_probability(@formula, start.position, end.position).exp()
  }

  Stretch { low, high, observed: end.observed - start.observed, expected: @sample.size * share }
}

fn Cut.surplus(self) -> F64 { @observed - @expected }

// Returns the cuts with the lowest and the highest surplus. Those are at edges, since between two
// edges the surplus only moves one way.
fn Comparison.extremes(self, first: Cut) -> (Cut, Cut) {
  // No edge is overlooked, however many there are. The outer two are infinite.
  claim every at in 1..@sample.edges.size - 1 { @is_within(at, result.0, result.1) }

  var highest = first, lowest = first
  for at in 1..@sample.edges.size - 1 {
    invariant every done in 1..at { @is_within(done, lowest, highest) }

    under = @cut(@sample.edges[at], @below[at])
    over = Cut { ..under, observed: under.observed + @on[at] }
    if under.surplus() < lowest.surplus() { lowest = under }
    if over.surplus() > highest.surplus() { highest = over }
  }

  (lowest, highest)
}

// The surplus isn't lower just below this edge, and isn't higher just above it.
spec fn Comparison.is_within(self, at: Int, lowest: Cut, highest: Cut) -> Bool {
  if not (0 <= at < min(@sample.edges.size, min(@below.size, @on.size))) { return false }

  expected = @cut(@sample.edges[at], @below[at]).expected
  not (@below[at] - expected < lowest.observed - lowest.expected)
    and not (@below[at] + @on[at] - expected > highest.observed - highest.expected)
}

// Returns the stretch whose observed and expected counts differ the most, as in Kuiper's test. It
// joins the cuts with the highest and the lowest surplus.
pub fn Comparison.worst_stretch(self) -> Stretch {
  first = @cut(-F64.infinity(), 0.0)
  last = @cut(F64.infinity(), @below[@below.size - 1])
  (lowest, highest) = @extremes(first)

  // Of two cuts beside one exact value, the one below it comes first.
  (start, end) = if lowest.position <= highest.position {
    (lowest, highest)
  } else {
    (highest, lowest)
  }

  if start != first { return @stretch(start, end) }

  // All that's below a place is off by just as much as all that's above it. "Too many zeros" says
  // more than "too few of everything else", so this picks the side that has fewer values.
  is_lesser_below = end != first and end.observed + end.expected <= @sample.size
  if is_lesser_below { @stretch(first, end) } else { @stretch(end, last) }
}

// Adds numbers to runs of a list, in logarithms. A running total that's added to where a run
// starts, and subtracted from where it ends, would lose the small numbers, so this is a segment
// tree.
type RunSums { nodes: List<F64> }

fn RunSums.new(size: Size) -> RunSums { RunSums { nodes: List.filled(2 * size, ln_zero) } }

fn RunSums.add(edit self, start: Int, end: Int, ln_amount: F64) {
  var low = start + @nodes.size / 2, high = end + @nodes.size / 2
  while low < high {
    decreases high - low

    if low % 2 == 1 { @nodes[low] = ln_sum(@nodes[low], ln_amount) }
    if high % 2 == 1 { @nodes[high - 1] = ln_sum(@nodes[high - 1], ln_amount) }
    (low, high) = ((low + 1) / 2, high / 2)
  }
}

fn RunSums.totals(self) -> List<F64> {
  var nodes = copy @nodes
  for at in 2..nodes.size { nodes[at] = ln_sum(nodes[at], nodes[at / 2]) }
  nodes.split_off(nodes.size / 2)
}
