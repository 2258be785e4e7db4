// Worked examples of fits with a known minimum.
import ../distfit { Observation, Options, Reason }
import ./support/fits { fit_all, fit_one, numbers }
import ./support/helpers { jobs, seen }

const infinity = F64.infinity()

const batches: List<Observation> = [
  seen(:exact(1.0), 5),
  seen(:exact(2.0), 3),
  seen(:exact(3.0)),
  seen(:exact(6.0)),
]

test "a known minimum moves a family, and isn't a parameter" {
  fit = fit_one(:exponential, jobs, :known(30.0))
  expect numbers(fit) == [5.0, 28.094]
  expect fit.distribution.quantile(0.5).round_to(3) == 33.466
  expect fit.distribution.density(29.0) == 0.0 and fit.distribution.cumulative(29.0) == 0.0

  first = fit.plots.cumulative[0]
  expect (first.value, first.observed, first.fitted.round_to(4)) == (31.0, 0.2, 0.1813)
  middle = fit.plots.quantiles[2]
  expect (middle.observed, middle.fitted.round_to(3)) == (34.0, 33.466)
  expect numbers(fit_one(:gamma, jobs, :known(30.0))) == [1.687, 2.964, 29.389]
}

test "a known minimum cuts off a normal, which may then have no peak" {
  fit = fit_one(:normal, jobs, :known(30.0))
  expect fit.parameters.map(each => each.estimate.round_to(2)) == [31.32, 5.62]
  expect fit.score.round_to(3) == 29.458 and fit.distribution.quantile(0.5).round_to(3) == 34.326

  skewed = fit_all(:continuous, distfit.exact([30.1, 30.2, 30.5, 31.0, 33.0, 50.0]), :known(30.0))
  expect skewed.excluded.map(each => each.family) == [:normal, :logistic, :gumbel]
  expect skewed.excluded.all(each => each.reason == :no_maximum)
}

test "a value on a known minimum excludes the families that are all above it" {
  values = jobs + [seen(:exact(30.0))]
  excluded = fit_all(:continuous, values, :known(30.0)).excluded
  expect excluded[2..].map(each => each.family) == [:lognormal, :loglogistic, :weibull, :gamma]
  expect excluded[2..].all(each => each.reason == :cannot_produce(5, :exact(30.0)))

  // These two can produce it, but their likelihoods keep rising as their locations fall.
  expect excluded[..2].map(each => (each.family, each.reason))
    == [(:logistic, :no_maximum), (:gumbel, :no_maximum)]
  expect numbers(fit_one(:exponential, values, :known(30.0)))[0] == 4.167
}

test "a value below a known minimum excludes every family" {
  excluded = fit_all(:continuous, jobs + [seen(:exact(29.5))], :known(30.0)).excluded
  expect excluded.map(each => each.reason) == List.filled(8, Reason.cannot_produce(5, :exact(29.5)))
}

test "a range that straddles a known minimum counts for its upper part" {
  values = jobs + [seen(:rounded(30.0, 2.0))]
  excluded = fit_all(:continuous, values, :known(30.0)).excluded
  expect excluded.all(each => each.reason is not :cannot_produce(_, _))
  expect numbers(fit_one(:exponential, values, :known(30.0)))[0] == 4.247
}

test "a discrete family produces its known minimum, and nothing less" {
  geometric = fit_one(:geometric, batches, :known(1.0))
  expect numbers(geometric) == [0.5, 29.726]
  expect geometric.distribution.density(0.0) == 0.0 and geometric.distribution.quantile(0.01) == 1.0
  expect numbers(fit_one(:poisson, batches, :known(1.0))) == [1.0, 32.961]
}

test "a known minimum that makes no sense is refused, after the other problems" {
  expect fit_all(:discrete, batches, :known(each(1.5, -1.0, infinity))) fails :bad_minimum
  expect fit_all(:continuous, jobs, :known(each(F64.nan(), -infinity))) fails :bad_minimum

  options = Options { minimum: :known(infinity) }
  expect distfit.fit(jobs, [], options) fails :no_candidates
  expect distfit.fit([], [:gamma], options) fails :no_observations
  expect distfit.fit([seen(:exact(infinity))], [:gamma], options) fails :bad_observation(0, _)
}

expect numbers(fit_one(:exponential, distfit.exact([-1.0, 2.0]), :known(-1.5)))[0] == 2.0

test "a histogram's bars begin at the minimum" {
  sizes = [seen(:at_most(1001.0), 30), seen(:exact(1004.0), 2), seen(:exact(1006.0), 9)]
  fit = fit_one(:poisson, sizes, :known(1000.0))
  expect fit.plots.histogram.map(bar => bar.low) == [1000.0, 1002.0, 1003.0, 1004.0, 1005.0, 1006.0]
}
