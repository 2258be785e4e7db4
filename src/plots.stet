// Points for drawing a fit against the data.
import ./distribution { Distribution, formula_of }
import ./empirical { Empirical }
import ./formula { Formula }
import ./numbers { Share }
import ./sample { Sample }
import ./slack
import ./span { Span }
import ./stretch { Comparison, Stretch }
import ./whole

pub type PointCount = Int where it >= 2

// Each bar that's aimed for takes time, even if the data only leaves room for a few.
pub type BarCount = Int where 1 <= it <= 10_000

// The shares of the data and of the fit that are at or below `value`, or for a bin's edge, below
// it.
pub data CumulativePoint { value: F64, observed: F64, fitted: F64 }

// The values that have `share` of the data, and of the fit, below them.
pub data QuantilePoint { share: F64, observed: F64, fitted: F64 }

// Each list is in ascending order. No point is inside a range that's kept whole, since the data
// doesn't say where its values are. README.md says which ranges those are.
pub data Plots {
  // Draw both shares against the value, or for a P-P plot, against each other.
  cumulative: List<CumulativePoint>,
  // For a Q-Q plot, draw the two values against each other.
  quantiles: List<QuantilePoint>,
  // A bar is widened or narrowed so as not to cut a bin that overlaps nothing else, so divide its
  // counts by its width.
  histogram: List<Stretch>,
}

// What every family is drawn against. The histogram's bars follow the cells of `estimate`, and the
// other plots have a point for each cell of `merged`.
pub type Observed { estimate: Empirical, merged: Empirical }

pub fn Observed.new(sample: Sample) -> Observed {
  estimate = Empirical.new(sample)
  Observed { merged: whole.merge_cells(estimate, sample), estimate }
}

pub fn plots_of(
  distribution: Distribution,
  observed: Observed,
  comparison: Comparison,
  max_points: PointCount,
  bars: BarCount,
) -> Plots {
  formula = formula_of(distribution)
  shown = evenly_spaced(observed.merged.cells.size, max_points)
  Plots {
    cumulative: shown.filter_map(at => cumulative_point(formula, observed.merged, at)),
    quantiles: shown.filter_map(at => quantile_point(distribution, observed.merged, at)),
    histogram: histogram(distribution, observed.estimate, comparison, bars),
  }
}

// Picks up to `limit` of the indexes below `size`, including the first and the last.
fn evenly_spaced(size: Size, limit: PointCount) -> List<Int> {
  if size <= limit { return List.filled_by(size, at => at) }
  List.filled_by(limit, at => Int(i128(at) * (size - 1) / (limit - 1)))
}

fn last_value(cell: Span, empirical: Empirical) -> F64? {
  if not cell.high.is_finite() { return none }
  if empirical.kind == :discrete { cell.high - 1.0 } else { cell.high }
}

fn cumulative_point(formula: Formula, empirical: Empirical, at: Int) -> CumulativePoint? {
  cell = empirical.cells[at]
  CumulativePoint {
    value: try last_value(cell, empirical),
    observed: empirical.before[at + 1] / empirical.size,
    fitted: formula.tails(cell.high).ln_below.exp(),
  }
}

// A single value stands at the middle of its share, as in Hazen's (i - 1/2) / n. A range's top has
// all of its share below it.
fn quantile_point(distribution: Distribution, empirical: Empirical, at: Int) -> QuantilePoint? {
  cell = empirical.cells[at]
  observed = try last_value(cell, empirical)
  below = if observed == cell.low {
    empirical.before[at] + cell.count / 2.0
  } else {
    empirical.before[at + 1]
  }

  share = try Share.of(below / empirical.size)
  QuantilePoint { share, observed, fitted: distribution.quantile(share) }
}

// Divides the cells' finite extent into equal bars. Ranges that reach beyond it get one more on
// each side. No bar reaches below a minimum.
fn histogram(
  distribution: Distribution,
  empirical: Empirical,
  comparison: Comparison,
  bars: BarCount,
) -> List<Stretch> {
  (first, last) = (empirical.cells[0], empirical.cells[empirical.cells.size - 1])
  var low = if first.low.is_finite() { first.low } else { first.high }
  if distribution.minimum() is some(minimum) { low = max(low, minimum) }
  high = if last.high.is_finite() { last.high } else { last.low }
  spans = comparison.sample.spans
  bottom = max(spans[0].low, distribution.family().bottom(distribution.minimum()))
  top = spans.max_by(span => span.high)?.high else panic("a sample isn't empty")

  var stretches = List<Stretch>(), start = comparison.cut_below(bottom)
  for bar in 0..=bars {
    fraction = F64(bar) / F64(bars)
    target = match empirical.kind {
      :continuous => low * (1.0 - fraction) + high * fraction
      :discrete => low + F64(bar) * ((high - low) / F64(bars)).ceil()
    }

    // Near 0, a target is the difference of two larger numbers, and has their rounding error.
    magnitude = max(low.abs() * (1.0 - fraction), high.abs() * fraction)
    edge = outside_cells(empirical, min(target, high), slack.of_number(magnitude, empirical.kind))
    least_width = slack.of_number(edge, empirical.kind)
    if not (start.position + least_width < edge < top - least_width) { continue }

    end = comparison.cut_below(edge)
    stretches.push(comparison.stretch(start, end))
    start = end
  }

  stretches.push(comparison.stretch(start, comparison.cut_above(top)))
  stretches
}

// A target that's inside a cell, or within `reach` of it, moves to the cell's nearer end.
fn outside_cells(empirical: Empirical, target: F64, reach: F64) -> F64 {
  begun = empirical.cells.partition_point(cell => cell.low < target + reach)
  cell = empirical.cells.get(begun - 1) else return target
  if target >= cell.high + reach { return target }
  if target - cell.low < cell.high - target { cell.low } else { cell.high }
}
