import random
import ../tests/support/helpers { agrees, draw, exactly, seen, typical }
import ./observation { Observation }

fn plot(
  distribution: Distribution,
  observations: [Observation],
  max_points: PointCount = 100,
  bars: BarCount = 10,
) -> Plots {
  sample = Sample.new(observations, distribution.family().kind())
  comparison = Comparison.new(formula_of(distribution), sample)
  plots_of(distribution, Observed.new(sample), comparison, max_points, bars)
}

fn bars_of(plots: Plots) -> List<(F64, F64, F64)> {
  plots.histogram.map(bar => (bar.low, bar.high, bar.observed))
}

test "exact values are plotted at their usual positions" {
  plots = plot(:exponential(2.0), exactly([5.0, 1.0, 3.0, 3.0]), bars: 2)
  expect plots.cumulative.map(point => (point.value, point.observed))
    == [(1.0, 0.25), (3.0, 0.75), (5.0, 1.0)]
  expect plots.quantiles.map(point => (point.observed, point.share))
    == [(1.0, 0.125), (3.0, 0.5), (5.0, 0.875)]
  expect bars_of(plots) == [(1.0, 3.0, 1.0), (3.0, 5.0, 3.0)]
  expect agrees(plots.cumulative[0].fitted, 1.0 - F64(-0.5).exp(), 1e-14)
  expect agrees(plots.quantiles[1].fitted, 2.0 * F64(2).ln(), 1e-14)
  expect agrees(plots.histogram[0].expected, 4.0 * (F64(-0.5).exp() - F64(-1.5).exp()), 1e-14)
}

test "bins are plotted only at their edges" {
  bins = [
    seen(:at_most(1.0), 2),
    seen(:bin(1.0, 4.0), 5),
    seen(:bin(4.0, 5.0), 2),
    seen(:at_least(5.0)),
  ]
  plots = plot(:normal(3.0, 2.0), bins)
  expected = [(1.0, 0.2), (4.0, 0.7), (5.0, 0.9)]
  expect plots.cumulative.map(point => (point.value, point.observed)) == expected
  expect plots.quantiles.map(point => (point.observed, point.share)) == expected
  expect bars_of(plots)
    == [(-F64.infinity(), 1.0, 2.0), (1.0, 4.0, 5.0), (4.0, 5.0, 2.0), (5.0, F64.infinity(), 1.0)]
}

test "a few counts get a bar each, even one that wasn't seen" {
  poisson = Distribution.poisson(2.0)
  plots = plot(poisson, exactly([1.0, 1.0, 2.0, 4.0]))
  expect bars_of(plots) == [(1.0, 1.0, 2.0), (2.0, 2.0, 1.0), (3.0, 3.0, 0.0), (4.0, 4.0, 1.0)]
  expect agrees(plots.histogram[2].expected, 4.0 * poisson.density(3.0), 1e-13)
  expect plots.cumulative[1]
    == CumulativePoint { value: 2.0, observed: 0.75, fitted: poisson.cumulative(2.0) }
}

test "a large sample from the distribution itself plots close to it, in few points" {
  distribution = each(typical)
  var rng = random.new(5)
  values = draw(distribution, 2000, edit rng)
  plots = plot(distribution, exactly(values), max_points: 12)
  expect plots.cumulative.size == 12 and plots.quantiles.size == 12
  expect plots.cumulative[0].value == values.min() and plots.cumulative[11].value == values.max()
  expect plots.cumulative.all(point => point.observed.is_near(point.fitted, 0.04))
  expect plots.histogram.size <= 10 and plots.histogram.sum(bar => bar.observed) == 2000.0
  expect plots.histogram.all(
    bar => bar.observed.is_near(bar.expected, 4.0 * bar.expected.sqrt() + 2.0)
  )
}

test "a histogram starts where its family does" {
  bins = [seen(:rounded(0.0, 1.0)), seen(:rounded(1.0, 1.0))]
  expect bars_of(plot(:exponential(1.0), bins)) == [(0.0, 0.5, 1.0), (0.5, 1.5, 1.0)]
}

test "there's no bar between two rounded neighbors" {
  // 2.6 + 0.05 is a hair below 2.7 - 0.05.
  bins = [seen(:rounded(2.6, 0.1)), seen(:rounded(2.7, 0.1))]
  expect plot(:normal(2.65, 0.1), bins).histogram.map(bar => bar.observed) == [1.0, 1.0]
}

test "an exact value on a bar's edge is in the bar above it" {
  values = exactly(List.filled_by(21, n => F64(n + 1) / 10.0))
  expect plot(:normal(1.0, 1.0), values, bars: 20).histogram.map(bar => bar.observed)
    == List.filled(19, 1.0) + [2.0]
}

test "values on a grid get a bar for each step, in any unit" (seed: u32) {
  var rng = random.new(seed)
  per_unit = each(1.0, 10.0, 60.0, 1000.0)
  first = rng.below([40, 100_000][rng.below(2)]) - 20
  steps = 2 + rng.below(30)
  grid = List.filled_by(steps + 1, n => F64(first + n) / per_unit)
  curve = Distribution.normal(grid[1], 10.0 / per_unit)

  // However many bars are asked for, no bin is cut.
  bins = grid.map(x => seen(:rounded(x, 1.0 / per_unit)))
  binned = plot(curve, bins, bars: 2 * steps + rng.below(50)).histogram
  expect binned.map(bar => bar.observed.round_to(6)) == List.filled(steps + 1, 1.0)

  // The last bar has both of its ends.
  expect plot(curve, exactly(grid), bars: steps).histogram.map(bar => bar.observed)
    == List.filled(steps - 1, 1.0) + [2.0]

  // Bins that nothing fell in leave gaps, which mustn't end a hair from the next bin.
  sparse = [bins[0]][..] + bins[1..steps].filter(_ => rng.below(2) == 0) + [bins[steps]]
  widths =
    plot(curve, sparse, bars: 2 * (steps + 1)).histogram.map(bar => (bar.high - bar.low) * per_unit)
  expect widths.all(width => width > 0.49)
}
