import ../tests/support/helpers { is_close, jobs, mixed_sample, seen }
import ./distribution { Distribution, Finite }
import ./estimate { estimate }
import ./family { Family }
import ./observation { Observation }
import ./sample { Sample }

fn fitted(family: Family, observations: [Observation], minimum: Finite) -> Distribution {
  sample = Sample.new(observations, :continuous)
  (found, _) = most_likely(Surface.new(family, sample, minimum), 0.95)
  found.distribution
}

fn parameters(
  family: Family,
  observations: [Observation],
  minimum: Finite,
  confidence: Share,
) -> List<Parameter> {
  sample = Sample.new(observations, :continuous)
  (_, found) = most_likely(Surface.new(family, sample, minimum), confidence)
  found
}

test "a cut-off normal has a peak just when the values vary less than an exponential's" {
  // Their mean is 1 above the minimum, and this is their standard deviation.
  sd = each(0.5, 0.9, 0.99, 0.9999, 1.0001, 1.01, 1.4)
  count = each(1, 100, 7000, 1_000_000)
  values = [
    seen(:exact(31.0 - sd / F64(2).sqrt()), 2 * count),
    seen(:exact(31.0 + sd * F64(2).sqrt()), count),
  ]
  if sd > 1.0 {
    expect fitted(:normal, values, 30.0) fails :no_maximum
    return
  }

  // The most likely one has the values' own mean and variance.
  cut = fitted(:normal, values, 30.0)
  (center, variance) = (cut.parameters()[0].1, cut.parameters()[1].1.powi(2))
  lift = variance * cut.density(30.0)
  expect (center + lift).is_near(31.0, 1e-6)
  expect (variance - lift * (center + lift - 30.0)).is_near(sd * sd, 1e-6)
}

test "a cut that's far below the values changes no estimate" {
  (family, values) = (each(Family.normal, :logistic, :gumbel), mixed_sample(:continuous))
  expect is_close(
    fitted(family, values, each(-1e3, -1e20, -1e300)),
    estimate(Surface.new(family, Sample.new(values, :continuous))).distribution,
  )
}

test "a cut-off family's position has no lower end if an exponential fits nearly as well" {
  family = each(Family.normal, :logistic, :gumbel)
  [position, spread] = parameters(family, jobs, 30.0, 0.95) else panic("there are two")
  expect position.low == -F64.infinity() and position.high.is_finite()
  expect spread.low > 0.0 and spread.high.is_finite() == (family != :normal)
  expect parameters(family, jobs, 30.0, 0.1).all(each => (each.high - each.low).is_finite())
}
