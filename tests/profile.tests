// Checks estimates and intervals by a plain search of the textbook's likelihood.
import ../distfit { Family, Options }
import ./support/helpers { seen }
import ./support/samples { Form, few_points }
import ./support/slow_search {
  Level, expect_intervals, level_50, level_80, level_95, level_99_9, level_for,
}

test "an estimate is the peak, and its interval ends where the likelihood has dropped enough" (
  seed: u32,
  form: Form,
) {
  set_time_limit(120s)
  drawn = samples.generate(form, seed)
  Level { confidence, cutoff } = level_for(seed)
  options = Options { ..few_points, confidence }
  for fit in distfit.fit(
    drawn.observations,
    drawn.truth.family().kind().families(),
    options,
  ).ranking {
    expect_intervals(fit, drawn.observations, cutoff)
  }
}

test "with a known minimum, an estimate is the peak, and its interval ends at the right drop" (
  seed: u32,
  form: Form,
) {
  set_time_limit(120s)
  drawn = samples.generate(form, seed)
  kind = drawn.truth.family().kind()
  Level { confidence, cutoff } = level_for(seed)
  minimum = samples.minimum_under(drawn.observations, kind, seed)
  options = Options { ..few_points, confidence, minimum: :known(minimum) }
  for fit in distfit.fit(drawn.observations, kind.families(), options).ranking {
    expect_intervals(fit, drawn.observations, cutoff)
  }
}

test "a negative binomial's intervals are right however rare its tail is" (seed: u32) {
  set_time_limit(120s)
  bins = samples.rare_tail(seed)
  Level { confidence, cutoff } = level_for(seed)
  for fit in distfit.fit(bins, [:negative_binomial], Options { ..few_points, confidence }).ranking {
    expect_intervals(fit, bins, cutoff)
  }
}

fn expect_intervals_of(family: Family, edges: [F64], counts: [Int], level: Level) {
  bins = distfit.histogram(edges, counts)
  Level { confidence, cutoff } = level
  expect_intervals(distfit.fit(bins, [family], Options { confidence }).ranking[0], bins, cutoff)
}

const infinity = F64.infinity()

test "a mean's interval follows whichever peak of the dispersion is higher" {
  // The higher one is the Poisson in the first of these, and a wide curve in the second.
  expect_intervals_of(:negative_binomial, [0.0, 18.0, 28.0], [30, 1], level_95)
  expect_intervals_of(:negative_binomial, [0.0, 6.0, 29.0], [121, 48], level_95)
}

test "a mean's interval follows a dispersion in the hundreds" {
  expect_intervals_of(:negative_binomial, [0.0, 7.0, 8.0, 12.0, 19.0], [234952, 1, 68, 2], level_95)
}

test "a gamma's scale isn't cut short by shapes too tiny to work with" {
  expect_intervals_of(:gamma, [-infinity, 2.0, 8.0, infinity], [1, 1, 1], level_99_9)
}

test "an interval doesn't end just because the other parameter has nearly run out of floats" {
  expect_intervals_of(:weibull, [0.0, 1.0, 3.0, infinity], [2, 1, 6], level_99_9)
  expect_intervals_of(:negative_binomial, [0.0, 2.0, 5.0, infinity], [3, 1, 4], level_99_9)
}

test "a cut-off location's interval follows whichever peak of the scale is higher" {
  (bins, minimum) = each(
    (distfit.histogram([0.0, 1.0, 2.0, 3.0, infinity], [1, 2, 6, 27]), 0.80464),
    (distfit.histogram([0.0, 2.0, 5.0, infinity], [2, 3, 85]), -3.08),
  )

  options = Options { confidence: level_50.confidence, minimum: :known(minimum) }
  expect_intervals(distfit.fit(bins, [:logistic], options).ranking[0], bins, level_50.cutoff)
}

test "an end isn't lost by stepping past it, to where the best curve is endlessly wide" {
  limits = [
    seen(:at_most(5.03)),
    seen(:at_least(0.476)),
    seen(:at_most(0.135)),
    seen(:at_most(0.886)),
  ]
  fit = distfit.fit(limits, [:weibull], Options { confidence: level_50.confidence }).ranking[0]
  expect fit.parameters[1].high.is_finite()
  expect_intervals(fit, limits, level_50.cutoff)
}

test "an interval takes in both peaks of a cut-off family" {
  bins = distfit.histogram([0.0, 2.0, 3.0, 4.0, 28.0, infinity], [2, 3, 96, 41, 3])
  options = Options { confidence: level_80.confidence, minimum: :known(1.98465) }
  [limit, fit] = distfit.fit(bins, [:exponential, :gumbel], options).ranking else panic("both fit")
  expect fit.parameters[0].low == -infinity
    and fit.parameters[1].high > limit.parameters[0].estimate
  expect_intervals(fit, bins, level_80.cutoff)
}
