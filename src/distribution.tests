import ./helpers { agrees }

const continuous: List<Distribution> = [
  :normal(3.0, 2.0),
  :logistic(-3.0, 2.0),
  :gumbel(3.0, 2.0),
  :lognormal(1.0, 0.5),
  :loglogistic(3.0, 2.0),
  :weibull(0.7, 2.0),
  :gamma(0.3, 2.0),
  :gamma(1e6, 2.0),
  :exponential(4.0),
]

// The expected numbers come from the textbook formulas, worked out with mpmath.
test "each continuous family has its textbook density and cumulative probability" {
  for (distribution, x, density, cumulative) in [
    (Distribution.normal(3.0, 2.0), -1.5, 0.01586982591783371, 0.012224472655044703),
    (Distribution.logistic(3.0, 2.0), 4.5, 0.10894749688090702, 0.679178699175393),
    (Distribution.gumbel(3.0, 2.0), 1.5, 0.12743521041151837, 0.12039226207982959),
    (Distribution.lognormal(1.0, 0.5), 4.0, 0.14800157244728182, 0.7801170895122241),
    (Distribution.loglogistic(3.0, 2.0), 1.5, 0.4173409008573844, 0.2967032967032967),
    (Distribution.weibull(1.5, 2.0), 4.0, 0.06269111130157909, 0.9408942534380438),
    (Distribution.gamma(2.5, 2.0), 4.0, 0.1439759107018348, 0.4505840486472198),
    (Distribution.gamma(0.5, 2.0), 0.1, 1.200038948430136, 0.24817036595415073),
    (Distribution.exponential(4.0), 3.0, 0.11809163818525367, 0.5276334472589853),
    (Distribution.exponential(4.0), 0.0, 0.25, 0.0),
  ] {
    expect agrees(distribution.density(x), density, 1e-13)
    expect agrees(distribution.cumulative(x), cumulative, 1e-13)
  }
}

test "a continuous quantile undoes the cumulative probability" {
  distribution = each(continuous)
  for share in [1e-30, 0.001, 0.3, 0.5, 0.9, 0.999999] {
    expect agrees(distribution.cumulative(distribution.quantile(share)), share, 1e-10)
  }
}

test "the extreme floats have all of a distribution between them" {
  distribution = each(continuous)
  expect distribution.cumulative(F64.min_value()) == 0.0
  expect distribution.cumulative(F64.max_value()) == 1.0
  expect distribution.density(F64.min_value()) == 0.0
  expect distribution.density(F64.max_value()) == 0.0
}
