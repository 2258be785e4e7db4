import ../distfit { Options }
import ../tests/support/helpers { is_close, jobs, mixed_sample, seen }
import ../tests/support/samples { Form, above_a_gap, few_points, ranges_of }
import ../tests/support/slow_search { expect_intervals, level_50, level_80 }
import ../tests/support/textbook { Model }
import ./distribution { Distribution }
import ./estimate { estimate }
import ./family { Family }
import ./numbers { Finite, Share }
import ./observation { Observation }
import ./sample { Sample }

const infinity = F64.infinity()

fn fitted(family: Family, observations: [Observation], minimum: Finite) -> Distribution {
  sample = Sample.new(observations, :continuous)
  (found, _) = most_likely(Surface.new(family, sample, minimum), 0.95)
  found.distribution
}

fn parameters(
  family: Family,
  observations: [Observation],
  minimum: Finite,
  confidence: Share,
) -> List<Parameter> {
  sample = Sample.new(observations, :continuous)
  (_, found) = most_likely(Surface.new(family, sample, minimum), confidence)
  found
}

test "a cut-off normal has a peak just when the values vary less than an exponential's" {
  // Their mean is 1 above the minimum, and this is their standard deviation.
  sd = each(0.5, 0.9, 0.99, 0.9999, 1.0001, 1.01, 1.4)
  count = each(1, 100, 7000, 1_000_000)
  values = [
    seen(:exact(31.0 - sd / F64(2).sqrt()), 2 * count),
    seen(:exact(31.0 + sd * F64(2).sqrt()), count),
  ]
  if sd > 1.0 {
    expect fitted(:normal, values, 30.0) fails :no_maximum
    return
  }

  // The most likely one has the values' own mean and variance.
  cut = fitted(:normal, values, 30.0)
  (center, variance) = (cut.parameters()[0].1, cut.parameters()[1].1.powi(2))
  lift = variance * cut.density(30.0)
  expect (center + lift).is_near(31.0, 1e-6)
  expect (variance - lift * (center + lift - 30.0)).is_near(sd * sd, 1e-6)
}

test "a cut that's far below the values changes no estimate" {
  (family, values) = (each(Family.normal, :logistic, :gumbel), mixed_sample(:continuous))
  expect is_close(
    fitted(family, values, each(-1e3, -1e20, -1e300)),
    estimate(Surface.new(family, Sample.new(values, :continuous))).distribution,
  )
}

test "a cut-off family's position has no lower end if an exponential fits nearly as well" {
  family = each(Family.normal, :logistic, :gumbel)
  [position, spread] = parameters(family, jobs, 30.0, 0.95) else panic("there are two")
  expect position.low == -F64.infinity() and position.high.is_finite()
  expect spread.low > 0.0 and spread.high.is_finite() == (family != :normal)
  expect parameters(family, jobs, 30.0, 0.1).all(each => (each.high - each.low).is_finite())
}

test "nothing on a wide grid beats a cut-off fit, or the exponential if there's no fit" (
  seed: u32,
  form: Form,
) {
  set_time_limit(120s)
  observations = samples.generate(form, seed).observations
  minimum = samples.minimum_under(observations, :continuous, seed)
  options = Options { ..few_points, minimum: :known(minimum) }
  if above_a_gap(ranges_of(observations, :continuous)).is_empty() { return }

  limit = distfit.fit(observations, [:exponential], options).ranking[0]
  for family in [Family.normal, :logistic, :gumbel] {
    report = distfit.fit(observations, [family], options)
    expect report.excluded.all(each => each.reason == :no_maximum)
    expect report.ranking.all(fit => fit.log_likelihood > limit.log_likelihood)

    best = report.best()?.log_likelihood else limit.log_likelihood
    for widening in -40..=20 {
      ln_scale = limit.parameters[0].estimate.ln() + F64(widening) / 10.0
      for rise in -20..=20 {
        location = minimum + ln_scale.exp() * (F64(rise) / 6.0).sinh()
        other = Model { family, numbers: [location, ln_scale], minimum }
        expect not (other.log_likelihood(observations) > best + 1e-8)
      }
    }
  }
}

test "a peak is found even if the exponential is better than the curves near it" {
  bins = distfit.histogram([0.0, 2.0, 3.0, 4.0, 28.0, F64.infinity()], [2, 3, 96, 41, 3])
  report = distfit.fit(bins, [:gumbel, :exponential], Options { minimum: :known(1.98) })
  expect report.ranking.max_by(fit => fit.log_likelihood)?.family == :gumbel
}

test "a cut-off normal that's too wide for floats isn't ranked" {
  values = [seen(:at_least(F64.max_value())), seen(:exact(1e9)), seen(:at_least(1e9), 2)]
  report = distfit.fit(values, [:normal], Options { minimum: :known(-1.0) })
  expect report.excluded.map(each => each.reason) == [:beyond_precision]
}

test "rounding error in narrow ranges doesn't pass for a cut-off family's peak" {
  // This tail is longer than an exponential's, so no cut-off curve beats that.
  values = distfit.rounded([1.0, 1.0, 2.0, 3.0, 5.0, 9.0, 40.0], each(0.01, 0.001, 0.0001))
  report = distfit.fit(values, [:normal, :logistic, :gumbel], Options { minimum: :known(0.0) })
  expect report.excluded.map(each => each.reason) == [:no_maximum, :no_maximum, :no_maximum]
}

test "a cut-off location's interval follows whichever peak of the scale is higher" {
  (bins, minimum) = each(
    (distfit.histogram([0.0, 1.0, 2.0, 3.0, infinity], [1, 2, 6, 27]), 0.80464),
    (distfit.histogram([0.0, 2.0, 5.0, infinity], [2, 3, 85]), -3.08),
  )

  options = Options { confidence: level_50.confidence, minimum: :known(minimum) }
  expect_intervals(distfit.fit(bins, [:logistic], options).ranking[0], bins, level_50.cutoff)
}

test "an interval takes in both peaks of a cut-off family" {
  bins = distfit.histogram([0.0, 2.0, 3.0, 4.0, 28.0, infinity], [2, 3, 96, 41, 3])
  options = Options { confidence: level_80.confidence, minimum: :known(1.98465) }
  [limit, fit] = distfit.fit(bins, [:exponential, :gumbel], options).ranking else panic("both fit")
  expect fit.parameters[0].low == -infinity
    and fit.parameters[1].high > limit.parameters[0].estimate
  expect_intervals(fit, bins, level_80.cutoff)
}
