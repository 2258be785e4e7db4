// The cumulative and Q-Q plots of coarse records that are mixed with finer ones.
import ../distfit { Family, Observation, Options, Plots, exact, histogram, rounded }
import ./support/helpers { seen }
import ./support/points { cumulative, expect_points, quantiles }

fn plot(family: Family, observations: [Observation], options: Options = Options {}) -> Plots {
  distfit.fit(observations, [family], options).ranking[0].plots
}

// An exponential with a mean of 1 fits these almost perfectly.
fn durations() -> List<Observation> { histogram([0.0, 1.0, 2.0, F64.infinity()], [632, 233, 135]) }

test "one timed value doesn't make a good fit to a histogram plot as a bad one" {
  plots = plot(:exponential, durations() + exact([0.05]))
  expect_points(cumulative(plots), [(1.0, 633.0 / 1001.0), (2.0, 866.0 / 1001.0)])
  expect plots.cumulative.map(point => point.fitted.round_to(4)) == [0.6327, 0.8651]
  expect quantiles(plots) == cumulative(plots)
}

test "a large bin is kept whole until 100 values cut it" {
  cut = durations() + [seen(:exact(0.25), 50), seen(:exact(0.75), 49)]
  expect_points(cumulative(plot(:exponential, cut)), [(1.0, 731.0 / 1099.0), (2.0, 964.0 / 1099.0)])
  expect_points(cumulative(plot(:exponential, cut + exact([0.75]))), [
    (0.25, 366.0 / 1100.0),
    (0.75, 732.0 / 1100.0),
    (2.0, 965.0 / 1100.0),
  ])
}

test "a small bin is kept whole until as many values cut it as it holds" {
  cut = histogram([0.0, 2.0, 4.0], [3, 4]) + exact([0.5, 1.0])
  expect_points(cumulative(plot(:exponential, cut)), [(2.0, 5.0 / 9.0), (4.0, 1.0)])
  expect_points(cumulative(plot(:exponential, cut + exact([1.5]))), [
    (0.5, 0.2),
    (1.0, 0.4),
    (1.5, 0.6),
    (4.0, 1.0),
  ])
}

test "separate observations of a range are kept whole together" {
  coarse = rounded(List.filled(6, 5.0) + List.filled(3, 10.0), 5.0)
  expect_points(cumulative(plot(:normal, coarse + rounded([3.0], 1.0))), [(7.5, 0.7), (12.5, 1.0)])
}

test "a fine range across an edge leaves both bins whole" {
  cut = histogram([0.0, 2.0, 4.0, 8.0], [4, 4, 1]) + rounded([2.0], 0.1)
  expect_points(cumulative(plot(:exponential, cut)), [(2.0, 0.45), (4.0, 0.9), (8.0, 1.0)])
}

test "a range of counts that's kept whole is drawn at its last count" {
  plots = plot(:geometric, histogram([0.0, 5.0, 10.0], [6, 3]) + exact([0.0]))
  expect_points(cumulative(plots), [(4.0, 0.7), (9.0, 1.0)])
  expect_points(quantiles(plots), [(4.0, 0.7)])
}

test "a range with an infinite end isn't kept whole" {
  censored = exact([1.0, 3.0, 4.0]) + [seen(:at_least(2.0), 7)]
  expect_points(cumulative(plot(:exponential, censored)), [(1.0, 0.1), (3.0, 0.55), (4.0, 1.0)])
}

test "of two ranges that are kept whole, one inside the other, only the outer is drawn" {
  nested = [seen(:bin(0.0, 4.0), 9), seen(:bin(1.0, 2.0), 5), seen(:bin(4.0, 6.0), 5)]
  expect_points(cumulative(plot(:exponential, nested + exact([1.5]))), [(4.0, 0.75), (6.0, 1.0)])
}

test "an exact value on a range's end keeps its own point, whatever its last digit is" {
  // This range ends a hair above 0.15.
  values = [seen(:rounded(0.1, 0.1), 2)] + exact([0.05, 0.1, 0.15])
  points = cumulative(plot(:exponential, values))
  expect_points(points, [(0.05, 0.2), (0.15, 0.8), (0.15, 1.0)])
  expect points.is_sorted()
}

test "ranges that are the same but for rounding are kept whole together" {
  // The rounded value starts a hair above 0.15.
  same = [seen(:rounded(0.2, 0.1), 2), seen(:bin(0.15, 0.25), 2)]
  values = same[..] + [seen(:exact(0.2), 3), seen(:exact(1.0))]
  expect_points(cumulative(plot(:exponential, values)), [(0.25, 0.875), (1.0, 1.0)])
}

test "exact values that differ in their last digit have a point each" {
  values = exact([0.3, 0.30000000000000004])
  expect cumulative(plot(:exponential, values)) == [(0.3, 0.5), (0.30000000000000004, 1.0)]
}

test "counts that are at most 4 are the range from 0 to 4" {
  values = [seen(:at_most(4.0), 6), seen(:bin(5.0, 10.0), 3)] + exact([0.0])
  expect_points(cumulative(plot(:geometric, values)), [(4.0, 0.7), (9.0, 1.0)])
}

test "a range's first and last counts are inside it, however large they are" {
  values = histogram([1e15, 2e15, 3e15], [6, 3]) + exact([each(1e15, 2e15 - 1.0)])
  expect_points(cumulative(plot(:geometric, values)), [(2e15 - 1.0, 0.7), (3e15 - 1.0, 1.0)])
}

test "a range that's kept whole takes only one of a plot's points" {
  values = histogram([0.0, 1.0, 2.0, 3.0], [9, 5, 3]) + exact([0.2, 0.4, 0.6, 0.8])
  for (limit, expected) in [(3, [1.0, 2.0, 3.0].list()), (2, [1.0, 3.0].list())] {
    plots = plot(:exponential, values, Options { plot_points: limit })
    expect plots.cumulative.map(point => point.value) == expected
  }
}
