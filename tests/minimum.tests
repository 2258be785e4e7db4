// The owner's worked examples of a minimum, and other fixed cases.
import ../distfit { Family, Fit, Kind, Minimum, Observation, Options, Reason }
import ./support/fits { fit_all, fit_one }
import ./support/helpers { high_counts, jobs, seen }
import ./support/samples { shifted }

const infinity = F64.infinity()

const batches: List<Observation> = [
  seen(:exact(1.0), 5),
  seen(:exact(2.0), 3),
  seen(:exact(3.0)),
  seen(:exact(6.0)),
]

// Lists the estimates and then the score, each to three places.
fn numbers(fit: Fit) -> List<F64> {
  fit.parameters.map(each => each.estimate.round_to(3)) + [fit.score.round_to(3)]
}

test "a known minimum moves a family, and isn't a parameter" {
  fit = fit_one(:exponential, jobs, :known(30.0))
  expect numbers(fit) == [5.0, 28.094]
  expect fit.distribution.quantile(0.5).round_to(3) == 33.466
  expect fit.distribution.density(29.0) == 0.0 and fit.distribution.cumulative(29.0) == 0.0

  first = fit.plots.cumulative[0]
  expect (first.value, first.observed, first.fitted.round_to(4)) == (31.0, 0.2, 0.1813)
  middle = fit.plots.quantiles[2]
  expect (middle.observed, middle.fitted.round_to(3)) == (34.0, 33.466)
  expect numbers(fit_one(:gamma, jobs, :known(30.0))) == [1.687, 2.964, 29.389]
}

test "a known minimum cuts off a normal, which may then have no peak" {
  fit = fit_one(:normal, jobs, :known(30.0))
  expect fit.parameters.map(each => each.estimate.round_to(2)) == [31.32, 5.62]
  expect fit.score.round_to(3) == 29.458 and fit.distribution.quantile(0.5).round_to(3) == 34.326

  skewed = fit_all(:continuous, distfit.exact([30.1, 30.2, 30.5, 31.0, 33.0, 50.0]), :known(30.0))
  expect skewed.excluded.map(each => each.family) == [:normal, :logistic, :gumbel]
  expect skewed.excluded.all(each => each.reason == :no_maximum)
}

test "a value on a known minimum excludes the families that are all above it" {
  values = jobs + [seen(:exact(30.0))]
  excluded = fit_all(:continuous, values, :known(30.0)).excluded
  expect excluded[2..].map(each => each.family) == [:lognormal, :loglogistic, :weibull, :gamma]
  expect excluded[2..].all(each => each.reason == :cannot_produce(5, :exact(30.0)))

  // These two can produce it, but their likelihoods keep rising as their locations fall.
  expect excluded[..2].map(each => (each.family, each.reason))
    == [(:logistic, :no_maximum), (:gumbel, :no_maximum)]
  expect numbers(fit_one(:exponential, values, :known(30.0)))[0] == 4.167
}

test "a value below a known minimum excludes every family" {
  excluded = fit_all(:continuous, jobs + [seen(:exact(29.5))], :known(30.0)).excluded
  expect excluded.map(each => each.reason) == List.filled(8, Reason.cannot_produce(5, :exact(29.5)))
}

test "a range that straddles a known minimum counts for its upper part" {
  values = jobs + [seen(:rounded(30.0, 2.0))]
  excluded = fit_all(:continuous, values, :known(30.0)).excluded
  expect excluded.all(each => each.reason is not :cannot_produce(_, _))
  expect numbers(fit_one(:exponential, values, :known(30.0)))[0] == 4.247
}

test "a discrete family produces its known minimum, and nothing less" {
  geometric = fit_one(:geometric, batches, :known(1.0))
  expect numbers(geometric) == [0.5, 29.726]
  expect geometric.distribution.density(0.0) == 0.0 and geometric.distribution.quantile(0.01) == 1.0
  expect numbers(fit_one(:poisson, batches, :known(1.0))) == [1.0, 32.961]
}

test "a known minimum that makes no sense is refused, after the other problems" {
  expect fit_all(:discrete, batches, :known(each(1.5, -1.0, infinity))) fails :bad_minimum
  expect fit_all(:continuous, jobs, :known(each(F64.nan(), -infinity))) fails :bad_minimum

  options = Options { minimum: :known(infinity) }
  expect distfit.fit(jobs, [], options) fails :no_candidates
  expect distfit.fit([], [:gamma], options) fails :no_observations
  expect distfit.fit([seen(:exact(infinity))], [:gamma], options) fails :bad_observation(0, _)
}

expect numbers(fit_one(:exponential, distfit.exact([-1.0, 2.0]), :known(-1.5)))[0] == 2.0

test "a histogram's bars begin at the minimum" {
  sizes = [seen(:at_most(1001.0), 30), seen(:exact(1004.0), 2), seen(:exact(1006.0), 9)]
  fit = fit_one(:poisson, sizes, :known(1000.0))
  expect fit.plots.histogram.map(bar => bar.low) == [1000.0, 1002.0, 1003.0, 1004.0, 1005.0, 1006.0]
}

test "a report states a known minimum, and marks the families that are cut off" {
  expect "{distfit.fit(jobs, [:normal, :exponential], Options { minimum: :known(30.0) })}" == """
    5 observations, ranked by AIC, with a known minimum of 30
    1. exponential: 28.09
       mean 5 (2.33 to 13.94)
       fits worst from 31 to 41: 5 observed, 3.5 expected
    2. normal (cut off): 29.46, 1.36 behind, indistinguishable from the best (margin 2)
       mean 31.32 (-Infinity to 38.12)
       sd 5.62 (2.38 to Infinity)
       fits worst above 32 and below 37: 1 observed, 2.5 expected
    """
}

// Returns a parameter's estimate and interval, each to three places.
fn interval(fit: Fit, name: Str) -> (F64, F64, F64) {
  found = fit.parameters.first_where(each => each.name == name) else panic("there's no {name}")
  (found.estimate.round_to(3), found.low.round_to(3), found.high.round_to(3))
}

test "an estimated minimum stops at the ceiling, and is a parameter" {
  exponential = fit_one(:exponential, jobs, :estimated)
  expect numbers(exponential) == [4.1, 30.9, 28.11]
  expect interval(exponential, "mean") == (4.1, 1.908, 11.433)
  expect interval(exponential, "minimum") == (30.9, 28.98, 30.9)
  expect numbers(fit_one(:gamma, jobs, :estimated)) == [0.747, 5.49, 30.9, 29.795]
}

test "an estimated minimum leaves alone the families that don't start at 0" {
  expect fit_one(:normal, jobs, :estimated).score.round_to(3) == 31.09
  family = each(Family.normal, :logistic, :gumbel)
  expect fit_one(family, jobs, :estimated) == fit_one(family, jobs, :absent)
}

test "AICc needs one more observation for an estimated minimum" {
  options = Options { criterion: :aicc, minimum: :estimated }
  report = distfit.fit(jobs[..4], [:exponential, :gamma, :normal], options)
  expect report.excluded.map(each => (each.family, each.reason))
    == [(:gamma, :too_few_observations)]
  expect report.ranking.map(fit => (fit.score + 2.0 * fit.log_likelihood).round_to(9))
    == [16.0, 16.0]
}

test "BIC charges for an estimated minimum, and not for a known one" {
  (minimum, score) = each((Minimum.known(30.0), 27.704), (Minimum.estimated, 27.329))
  report = distfit.fit(jobs, [:exponential], Options { criterion: :bic, minimum })
  expect report.ranking[0].score.round_to(3) == score
}

test "an estimated minimum may be inside the first bin" {
  edges = [30.0, 32.0, 34.0, 36.0, 40.0, 45.0, 50.0, infinity]
  fit = fit_one(:weibull, distfit.histogram(edges, [10, 32, 38, 60, 40, 14, 6]), :estimated)
  expect interval(fit, "shape") == (1.47, 1.221, 1.817) and interval(fit, "scale").0 == 8.014
  expect fit.score.round_to(3) == 699.342

  (minimum, low, high) = interval(fit, "minimum")
  expect (minimum.round_to(2), low.round_to(2), high) == (30.94, 29.84, 31.525)
  expect fit.plots.histogram[0].low == fit.distribution.minimum()
}

test "a minimum of 0 gives the usual estimates, and is still charged for" {
  values = distfit.exact([4.0, 7.0, 8.0, 9.0, 9.5, 10.0])
  (moved, usual) = (fit_one(:gamma, values, :estimated), fit_one(:gamma, values, :absent))
  expect numbers(moved) == [12.113, 0.654, 0.0, 32.552]
  expect moved.parameters[1].estimate.round_to(4) == 0.6536
  expect moved.distribution == :moved(usual.distribution, 0.0)
  expect moved.score.is_near(usual.score + 2.0, 1e-13)
}

test "a discrete minimum and its interval are whole numbers" {
  fit = fit_one(:poisson, high_counts, :estimated)
  expect numbers(fit) == [5.0, 14.0, 138.055] and interval(fit, "minimum") == (14.0, 11.0, 16.0)
}

test "an estimated minimum doesn't change which values a family can produce" {
  values = jobs + [seen(:exact(each(0.0, -1.0, 2.5)))]
  kind = each(Kind.all)
  expect fit_all(kind, values, :estimated).excluded == fit_all(kind, values, :absent).excluded
}

test "coarse bins can leave the minimum free up to the ceiling, and other ends open" {
  fit = fit_one(:weibull, distfit.histogram([30.0, 32.0, 34.0, infinity], [60, 10, 30]), :estimated)
  expect fit.parameters[2].estimate == 30.0 and fit.parameters[2].high == 32.0
  expect fit.parameters[0].low == 0.0 and fit.parameters[0].high < 1.0
}

test "a report prints enough of a minimum to place it among the values" {
  values = shifted(jobs, 1e6)
  report = distfit.fit(values, [:exponential], Options { minimum: :estimated })
  expect "{report}".lines()[3] == "   minimum 1000030.9 (1000028.9797 to 1000030.9)"
}

test "a fit with a minimum is the same in any unit" {
  (unit, is_known) = (each(1e-250, 1e-3, 1e250), each(true, false))
  [plain, scaled] = [1.0, unit].map(each => {
    values = distfit.exact([31.0, 33.0, 34.0, 35.0, 37.0, 41.0].map(x => x * each))
    fit_all(:continuous, values, if is_known { :known(30.0 * each) } else { :estimated })
  }) else panic("there are two units")

  expect scaled.ranking.size == 8
  for at, fit in scaled.ranking {
    expected = plain.ranking[at].distribution
    expect fit.family == expected.family()
    expect (fit.distribution.quantile(0.1) / unit).is_near(expected.quantile(0.1), 1e-3)
  }
}

test "a discrete minimum among large counts is the best whole number" {
  counts = [
    seen(:exact(1e9 + 16.0), 3),
    seen(:exact(1e9 + 17.0), 6),
    seen(:exact(1e9 + 18.0), 6),
    seen(:exact(1e9 + 19.0), 6),
    seen(:exact(1e9 + 20.0), 3),
    seen(:exact(1e9 + 21.0), 3),
    seen(:exact(1e9 + 25.0), 3),
  ]
  expect interval(fit_one(:poisson, counts, :estimated), "minimum")
    == (1e9 + 14.0, 1e9 + 11.0, 1e9 + 16.0)
}
