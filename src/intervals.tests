import random
import ../tests/support/helpers { agrees, draw, exactly, mixed_sample, seen, typical }
import ./estimate { estimate }
import ./family { Family }
import ./observation { Observation }
import ./sample { Sample }

fn intervals(
  family: Family,
  observations: [Observation],
  confidence: Share = 0.95,
) -> List<Parameter> {
  sample = Sample.new(observations, family.kind())
  surface = Surface.new(family, sample)
  parameters_of(surface, estimate(surface), confidence)
}

test "the intervals match ones that were worked out independently" {
  for (family, expected) in [
    (Family.normal, [2.6181304, 6.0283963, 1.7798244, 4.6639302][..]),
    (Family.logistic, [2.4554934, 5.7440659, 0.94702745, 2.7994945][..]),
    (Family.gumbel, [1.8045363, 4.5797443, 1.2812613, 3.6851042][..]),
    (Family.lognormal, [0.86403051, 1.7445886, 0.44843011, 1.1920994][..]),
    (Family.loglogistic, [1.386098, 4.1842449, 2.3747144, 5.5817516][..]),
    (Family.weibull, [0.90242462, 2.5905965, 3.2722365, 7.6799835][..]),
    (Family.gamma, [0.93652741, 5.5328374, 0.75982875, 5.9508186][..]),
    (Family.exponential, [2.7700258, 9.2359189][..]),
    (Family.poisson, [2.6244616, 4.8223393][..]),
    (Family.geometric, [0.10677393, 0.3145441][..]),
    (Family.negative_binomial, [2.0135557, 14.709311, 0.47067199, 4.9122269][..]),
  ] {
    found = intervals(family, mixed_sample(family.kind())).flat_map(each => [each.low, each.high])
    expect found.size == expected.size
    for at, end in found { expect agrees(end, expected[at], 1e-6) }
  }
}

test "a normal mean's interval matches its formula, at any confidence" {
  // These 8 values have a mean of 5 and a standard deviation of 2.
  (confidence, z) = each((0.5, 0.6744897501960817), (0.99, 2.5758293035489004), (1e-300, 0.0))
  mean = intervals(:normal, exactly([2.0, 4.0, 4.0, 4.0, 5.0, 5.0, 7.0, 9.0]), confidence)[0]
  reach = 2.0 * (z * z / 8.0).expm1().sqrt()
  expect mean.name == "mean" and mean.low <= mean.estimate <= mean.high
  expect mean.low.is_near(5.0 - reach, 1e-6) and mean.high.is_near(5.0 + reach, 1e-6)
}

test "an interval runs to its parameter's limit if the data doesn't stop it" {
  dispersion = intervals(:negative_binomial, exactly([3.0, 4.0, 4.0, 5.0]))[1]
  expect dispersion.low == 0.0 and dispersion.estimate == 0.0 and 0.0 < dispersion.high < 1.0

  limits = [
    seen(:at_most(2.0)),
    seen(:at_least(2.0), 2),
    seen(:at_most(9.0), 2),
    seen(:at_least(9.0)),
  ]
  [mean, sd] = intervals(:normal, limits) else panic("a normal has two parameters")
  expect mean.low == -F64.infinity() and mean.high == F64.infinity()
  expect sd.low > 0.0 and sd.high == F64.infinity()
}

test "an 80% interval holds the true value about 80% of the time" {
  truth = each(typical)
  var rng = random.new(3), held = 0, tried = 0
  for _ in 0..100 {
    values = draw(truth, 40, edit rng).map(x => seen(:rounded(x.round(), 1.0)))
    for at, parameter in intervals(truth.family(), values, 0.8) {
      held += Int(parameter.low <= truth.parameters()[at].1 <= parameter.high)
      tried += 1
    }
  }

  // That's three standard errors either way.
  expect (F64(held) / F64(tried)).is_near(0.8, 0.12)
}
