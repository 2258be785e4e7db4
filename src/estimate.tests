import ../tests/support/helpers { agrees, exactly, is_close, mixed_sample, seen }
import ./family { Family, Kind }
import ./numbers { Finite }
import ./observation { Observation }
import ./sample { Sample }

fn most_likely(
  family: Family,
  observations: [Observation],
  minimum: Finite? = none,
) -> Distribution {
  sample = Sample.new(observations, family.kind())
  estimate(Surface.new(family, sample, minimum)).distribution
}

fn two_parameter_curves() -> List<Family> {
  Kind.continuous.families().filter(family => family.parameter_count == 2)
}

test "each family's estimate matches an independent one" {
  for expected in [
    Distribution.normal(4.299007578, 2.688388284),
    Distribution.logistic(4.023814602, 1.542872909),
    Distribution.gumbel(3.181758803, 2.044007296),
    Distribution.lognormal(1.303104588, 0.6834821094),
    Distribution.loglogistic(2.53849617, 3.657655396),
    Distribution.weibull(1.622886963, 4.960865946),
    Distribution.gamma(2.495172241, 1.791776408),
    Distribution.exponential(4.774631355),
    Distribution.poisson(3.614815545),
    Distribution.geometric(0.1964349118),
    Distribution.negative_binomial(4.346853222, 1.564935825),
  ] {
    family = expected.family()
    expect is_close(most_likely(family, mixed_sample(family.kind())), expected)
  }
}

test "the estimates that have formulas match them, in any unit" {
  unit = each(1e-250, 1.0, 1e250)
  values = exactly([2.0, 4.0, 4.0, 4.0, 5.0, 5.0, 7.0, 9.0].map(x => x * unit))
  expect is_close(most_likely(:normal, values), :normal(5.0 * unit, 2.0 * unit))
  expect is_close(most_likely(:exponential, values), :exponential(5.0 * unit))
}

test "values that are huge beside their spread still fit" {
  values = exactly([2.0, 4.0, 4.0, 4.0, 5.0, 5.0, 7.0, 9.0].map(x => x + 1e9))
  fitted = most_likely(each(Family.normal, :lognormal, :gamma), values)
  expect fitted.quantile(0.5).is_near(1e9 + 5.0, 1e-3)
  expect fitted.quantile(0.8413447460685429).is_near(1e9 + 7.0, 1e-3)
}

test "counts that vary less than a Poisson's get no dispersion at all" {
  :negative_binomial(mean, dispersion) = most_likely(:negative_binomial, exactly([
    3.0, 4.0, 4.0, 5.0,
  ])) else panic("it's the family that was asked for")
  expect agrees(mean, 4.0, 1e-6) and dispersion == 0.0
}

test "values that could all be the same have no most likely spread" {
  family = each(two_parameter_curves())
  expect most_likely(family, exactly([3.0, 3.0])) fails :no_maximum
  expect most_likely(family, [seen(:exact(3.0)), seen(:at_least(2.0))]) fails :no_maximum

  // Rounding leaves a gap between some of these neighbors, and an overlap between others.
  for tenths in 1..40 {
    pair = [tenths, tenths + 1].map(n => seen(:rounded(F64(n) / 10.0, 0.1)))
    expect most_likely(family, pair) fails :no_maximum
  }
}

test "limits on just one side have no most likely position" {
  family = each(Family.all)
  expect most_likely(family, [seen(:at_least(1.0)), seen(:at_least(5.0))]) fails :no_maximum
  expect most_likely(family, [seen(:at_most(1.0)), seen(:at_most(5.0))]) fails :no_maximum
}

test "limits alone fix a spread only if more values are below the higher limit" {
  family = each(two_parameter_curves() + [Family.negative_binomial])
  at_two = [seen(:at_most(2.0), 2), seen(:at_least(2.001), 8)]
  rising = most_likely(family, at_two[..] + [seen(:at_most(9.0), 7), seen(:at_least(9.001), 3)])
  expect rising.cumulative(2.0).is_near(0.2, 1e-3) and rising.cumulative(9.0).is_near(0.7, 1e-3)

  falling = at_two[..] + [seen(:at_most(9.0), 1), seen(:at_least(9.001), 9)]
  expect most_likely(family, falling) fails :no_maximum
}

test "an estimate that floats can't express is refused" {
  expect most_likely(:lognormal, exactly([1e15, 1e15 + 1.0, 1e15 + 9.0])) fails :beyond_precision
  expect most_likely(:poisson, exactly([1e17, 2e17])) fails :beyond_precision
  expect most_likely(:exponential, [
    seen(:exact(1.0)),
    seen(:at_least(1e308), 9),
  ]) fails :beyond_precision
}

test "a range that ends far away doesn't blur its near end" {
  values = [seen(:exact(1.0)), seen(:between(5.0, 1e20))]
  expect is_close(
    most_likely(:normal, values),
    most_likely(:normal, [values[0], seen(:at_least(5.0))]),
  )
}

test "a few failures among many survivors get the most likely parameters" {
  days = [
    seen(:rounded(84.0, 1.0), 4),
    seen(:rounded(241.0, 1.0), 4),
    seen(:at_least(365.0), 200_000),
  ]

  // These were worked out with mpmath.
  expected = each(
    Distribution.lognormal(21.70149203, 4.006475314),
    Distribution.normal(3732.609271, 853.8781645),
  )

  expect is_close(most_likely(expected.family(), days), expected, 1e-4)
}

test "a family that fits sizes in the billions very badly still has an estimate" {
  sizes = [seen(:exact(1e8), 1000), seen(:exact(8e9), 1000)]
  expect is_close(most_likely(:poisson, sizes), :poisson(4.05e9))
}

test "a family that's moved along with its values keeps its estimate" {
  family = each(Family.all.filter(each => each.support != :any_number))
  minimum = each(0.0, 30.0, 1e9)
  [here, there] = [0.0, minimum].map(
    start => exactly([1.0, 2.0, 2.0, 4.0, 11.0].map(x => start + x)) + [
      seen(:between(start - 3.0, start + 3.0)),
      seen(:at_least(start + 8.0)),
      seen(:at_most(start + 1.0)),
    ]
  ) else panic("there are two starts")

  moved = most_likely(family, there, minimum)
  expect moved.minimum() == minimum and is_close(moved, most_likely(family, here))
}

test "values that could all be the minimum have no most likely position" {
  family = each(Kind.discrete.families() + [Family.exponential])
  expect most_likely(family, [seen(:exact(3.0)), seen(:between(2.0, 9.0))], 3.0) fails :no_maximum
}
