import random
import ../distfit { Options }
import ../tests/support/helpers { agrees, draw, exactly, mixed_sample, seen, typical }
import ../tests/support/samples { Form, few_points }
import ../tests/support/slow_search {
  Level, expect_intervals, level_50, level_95, level_99_9, level_for,
}
import ./estimate { estimate }
import ./family { Family }
import ./numbers { Share }
import ./observation { Observation }
import ./sample { Sample }

const infinity = F64.infinity()

fn intervals(
  family: Family,
  observations: [Observation],
  confidence: Share = 0.95,
) -> List<Parameter> {
  sample = Sample.new(observations, family.kind())
  surface = Surface.new(family, sample)
  parameters_of(surface, estimate(surface), confidence)
}

test "the intervals match ones that were worked out independently" {
  for (family, expected) in [
    (Family.normal, [2.6181304, 6.0283963, 1.7798244, 4.6639302][..]),
    (Family.logistic, [2.4554934, 5.7440659, 0.94702745, 2.7994945][..]),
    (Family.gumbel, [1.8045363, 4.5797443, 1.2812613, 3.6851042][..]),
    (Family.lognormal, [0.86403051, 1.7445886, 0.44843011, 1.1920994][..]),
    (Family.loglogistic, [1.386098, 4.1842449, 2.3747144, 5.5817516][..]),
    (Family.weibull, [0.90242462, 2.5905965, 3.2722365, 7.6799835][..]),
    (Family.gamma, [0.93652741, 5.5328374, 0.75982875, 5.9508186][..]),
    (Family.exponential, [2.7700258, 9.2359189][..]),
    (Family.poisson, [2.6244616, 4.8223393][..]),
    (Family.geometric, [0.10677393, 0.3145441][..]),
    (Family.negative_binomial, [2.0135557, 14.709311, 0.47067199, 4.9122269][..]),
  ] {
    found = intervals(family, mixed_sample(family.kind())).flat_map(each => [each.low, each.high])
    expect found.size == expected.size
    for at, end in found { expect agrees(end, expected[at], 1e-6) }
  }
}

test "a normal mean's interval matches its formula, at any confidence" {
  // These 8 values have a mean of 5 and a standard deviation of 2.
  (confidence, z) = each((0.5, 0.6744897501960817), (0.99, 2.5758293035489004), (1e-300, 0.0))
  mean = intervals(:normal, exactly([2.0, 4.0, 4.0, 4.0, 5.0, 5.0, 7.0, 9.0]), confidence)[0]
  reach = 2.0 * (z * z / 8.0).expm1().sqrt()
  expect mean.name == "mean" and mean.low <= mean.estimate <= mean.high
  expect mean.low.is_near(5.0 - reach, 1e-6) and mean.high.is_near(5.0 + reach, 1e-6)
}

test "an interval runs to its parameter's limit if the data doesn't stop it" {
  dispersion = intervals(:negative_binomial, exactly([3.0, 4.0, 4.0, 5.0]))[1]
  expect dispersion.low == 0.0 and dispersion.estimate == 0.0 and 0.0 < dispersion.high < 1.0

  limits = [
    seen(:at_most(2.0)),
    seen(:at_least(2.0), 2),
    seen(:at_most(9.0), 2),
    seen(:at_least(9.0)),
  ]
  [mean, sd] = intervals(:normal, limits) else panic("a normal has two parameters")
  expect mean.low == -infinity and mean.high == infinity
  expect sd.low > 0.0 and sd.high == infinity
}

test "an 80% interval holds the true value about 80% of the time" {
  truth = each(typical)
  var rng = random.new(3), held = 0, tried = 0
  for _ in 0..100 {
    values = draw(truth, 40, edit rng).map(x => seen(:rounded(x.round(), 1.0)))
    for at, parameter in intervals(truth.family(), values, 0.8) {
      held += Int(parameter.low <= truth.parameters()[at].1 <= parameter.high)
      tried += 1
    }
  }

  // That's three standard errors either way.
  expect (F64(held) / F64(tried)).is_near(0.8, 0.12)
}

test "an estimate is the peak, and its interval ends where the likelihood has dropped enough" (
  seed: u32,
  form: Form,
) {
  set_time_limit(120s)
  drawn = samples.generate(form, seed)
  Level { confidence, cutoff } = level_for(seed)
  options = Options { ..few_points, confidence }
  for fit in distfit.fit(
    drawn.observations,
    drawn.truth.family().kind().families(),
    options,
  ).ranking {
    expect_intervals(fit, drawn.observations, cutoff)
  }
}

test "with a known minimum, an estimate is the peak, and its interval ends at the right drop" (
  seed: u32,
  form: Form,
) {
  set_time_limit(120s)
  drawn = samples.generate(form, seed)
  kind = drawn.truth.family().kind()
  Level { confidence, cutoff } = level_for(seed)
  minimum = samples.minimum_under(drawn.observations, kind, seed)
  options = Options { ..few_points, confidence, minimum: :known(minimum) }
  for fit in distfit.fit(drawn.observations, kind.families(), options).ranking {
    expect_intervals(fit, drawn.observations, cutoff)
  }
}

test "a negative binomial's intervals are right however rare its tail is" (seed: u32) {
  set_time_limit(120s)
  bins = samples.rare_tail(seed)
  Level { confidence, cutoff } = level_for(seed)
  for fit in distfit.fit(bins, [:negative_binomial], Options { ..few_points, confidence }).ranking {
    expect_intervals(fit, bins, cutoff)
  }
}

fn expect_intervals_of(family: Family, edges: [F64], counts: [Int], level: Level) {
  bins = distfit.histogram(edges, counts)
  Level { confidence, cutoff } = level
  expect_intervals(distfit.fit(bins, [family], Options { confidence }).ranking[0], bins, cutoff)
}

test "a mean's interval follows whichever peak of the dispersion is higher" {
  // The higher one is the Poisson in the first of these, and a wide curve in the second.
  expect_intervals_of(:negative_binomial, [0.0, 18.0, 28.0], [30, 1], level_95)
  expect_intervals_of(:negative_binomial, [0.0, 6.0, 29.0], [121, 48], level_95)
}

test "a mean's interval follows a dispersion in the hundreds" {
  expect_intervals_of(:negative_binomial, [0.0, 7.0, 8.0, 12.0, 19.0], [234952, 1, 68, 2], level_95)
}

test "a gamma's scale isn't cut short by shapes too tiny to work with" {
  expect_intervals_of(:gamma, [-infinity, 2.0, 8.0, infinity], [1, 1, 1], level_99_9)
}

test "an interval doesn't end just because the other parameter has nearly run out of floats" {
  expect_intervals_of(:weibull, [0.0, 1.0, 3.0, infinity], [2, 1, 6], level_99_9)
  expect_intervals_of(:negative_binomial, [0.0, 2.0, 5.0, infinity], [3, 1, 4], level_99_9)
}

test "an end isn't lost by stepping past it, to where the best curve is endlessly wide" {
  limits = [
    seen(:at_most(5.03)),
    seen(:at_least(0.476)),
    seen(:at_most(0.135)),
    seen(:at_most(0.886)),
  ]
  fit = distfit.fit(limits, [:weibull], Options { confidence: level_50.confidence }).ranking[0]
  expect fit.parameters[1].high.is_finite()
  expect_intervals(fit, limits, level_50.cutoff)
}
