import random
import ./tests/support/helpers { agrees, draw, mixed_sample, seen, typical }

fn ranked_families(result: Report) -> List<Family> { result.ranking.map(each => each.family) }

test "the family that made the data is the best, or within the margin of it" {
  truth = each(typical)
  var rng = random.new(7)
  values = rounded(draw(truth, 3000, edit rng), 0.5)
  result = fit(values, truth.family().kind().families(), Options { criterion: :bic })
  expect result.indistinguishable().has(truth.family())
}

test "a score is the penalty less twice the log-likelihood" {
  // The most likely normal has a mean of 5 and a standard deviation of 2.
  values = exact([2.0, 4.0, 4.0, 4.0, 5.0, 5.0, 7.0, 9.0])
  expected = -4.0 * ((8.0 * 3.141592653589793).ln() + 1.0)
  (chosen, penalty) =
    each((Criterion.aic, 4.0), (Criterion.aicc, 6.4), (Criterion.bic, 2.0 * F64(8).ln()))
  best = fit(values, [:normal], Options { criterion: chosen }).ranking[0]
  expect agrees(best.log_likelihood, expected, 1e-13)
  expect agrees(best.score, penalty - 2.0 * expected, 1e-13)
}

test "a family is excluded by the first observation that it can't produce" {
  values = [seen(:bin(-9.0, -8.0), 0), seen(:exact(3.0)), seen(:exact(0.0)), seen(:at_most(-1.0))]
  result = fit(values, [:lognormal, :normal, :exponential])
  expect ranked_families(result) == [:normal] and result.observation_count == 3
  expect result.excluded == [
    Exclusion { family: :lognormal, reason: :cannot_produce(2, :exact(0.0)) },
    Exclusion { family: :exponential, reason: :cannot_produce(3, :at_most(-1.0)) },
  ]
}

test "a report may have no ranking" {
  result = fit(exact([1.0, 2.5]), Kind.discrete.families())
  expect result.best() is none and result.indistinguishable() == []
  expect result.excluded.map(each => each.reason)
    == List.filled(3, Reason.cannot_produce(1, :exact(2.5)))
}

test "the other exclusions give their reasons" {
  expect fit(exact([3.0, 3.0]), [:gamma]).excluded[0].reason == :no_maximum
  expect fit(exact([1e17]), [:poisson]).excluded[0].reason == :beyond_precision
  expect fit(exact([1.0, 2.0, 4.0]), [:gamma], Options { criterion: :aicc }).excluded[0].reason
    == :too_few_observations
}

test "the margin includes a family that's exactly that far behind" {
  (values, candidates) = (mixed_sample(:continuous), Kind.continuous.families())
  all = fit(values, candidates)
  gap = all.ranking[2].score - all.ranking[0].score
  just_short = all.ranking[2].score.nextafter(0.0) - all.ranking[0].score
  expect fit(values, candidates, Options { margin: gap }).indistinguishable()
    == ranked_families(all)[..3]
  expect fit(values, candidates, Options { margin: just_short }).indistinguishable().size == 2
  expect fit(values, candidates, Options { margin: 0.0 }).indistinguishable().size == 1
}

test "a histogram fits as its values would, in any order" {
  candidates = Kind.continuous.families()
  binned = fit(histogram([0.5, 1.5, 2.5, 3.5, 4.5], [2, 3, 0, 1]), candidates)
  listed = fit(rounded([2.0, 4.0, 1.0, 2.0, 1.0, 2.0], 1.0), candidates)
  expect binned.ranking.size == 8 and binned.ranking == listed.ranking
}

test "a count on a histogram's edge is in the bin above it, and no other" {
  candidates = Kind.discrete.families()
  binned = fit(histogram([0.0, 1.0, 2.0, 3.0, 4.0], [3, 1, 0, 2]), candidates)
  listed = fit(exact([0.0, 0.0, 0.0, 1.0, 3.0, 3.0]), candidates)
  expect binned.ranking.size == 3 and binned.ranking == listed.ranking

  expect fit(histogram([-1.0, 0.0, 1.0], [1, 1]), [:poisson]).excluded[0].reason
    == :cannot_produce(0, :bin(-1.0, 0.0))
}

test "a range with equal ends is an exact value, and one with no top is a lower limit" {
  ranges = [seen(:between(3.0, 3.0)), seen(:exact(5.0)), seen(:between(4.0, F64.infinity()))]
  best = fit(ranges, [:exponential]).ranking[0]
  expect best.parameters[0].estimate.round_to(3) == 6.0 and best.score.round_to(3) == 13.167
  expect best == fit(exact([3.0, 5.0]) + [seen(:at_least(4.0))], [:exponential]).ranking[0]
}

test "a candidate that's named twice is ranked once" {
  expect ranked_families(fit(exact([1.0, 2.0]), [:gamma, :gamma])) == [:gamma]
}

test "equal scores stay in the caller's order" {
  // Each of these can match a histogram of two bins exactly.
  halves = histogram([0.0, 2.0, F64.infinity()], [5, 5])
  (first, second) = each((Family.poisson, Family.geometric), (Family.geometric, Family.poisson))
  result = fit(halves, [first, second, first])
  expect result.ranking[0].score == result.ranking[1].score
  expect ranked_families(result) == [first, second]
  expect result.best()?.family == first and result.indistinguishable() == [first, second]
}

test "a request that makes no sense is refused" {
  values = exact([1.0, 2.0])
  expect fit(values, []) fails :no_candidates
  expect fit(values, [:normal, :gamma, :poisson]) fails :mixed_kinds(:normal, :poisson)
  expect fit([], [:normal]) fails :no_observations
  expect fit(histogram([0.0, 1.0], [0]), [:normal]) fails :no_observations
  expect fit(exact([1.0, F64.nan()]), [:normal]) fails :bad_observation(1, :not_finite)
  expect fit(histogram([0.0, 1.0, 2.0], [Int.max_value(), 1]), [:normal]) fails :counts_overflow
}

test "the options set the sizes of the plots" {
  values = exact(List.filled_by(50, i => F64(i)))
  drawn = fit(values, [:normal], Options { plot_points: 7, histogram_bars: 3 }).ranking[0].plots
  expect drawn.cumulative.size == 7 and drawn.quantiles.size == 7 and drawn.histogram.size == 3
}

test "a problem prints as a sentence" {
  expect "{Problem.mixed_kinds(:gamma, :poisson)}"
    == "gamma is continuous and poisson is discrete, so they can't be ranked together"
  expect "{Problem.bad_observation(3, :bad_step)}"
    == "the observation at index 3 needs a finite step above 0"
}

test "a negative value excludes the discrete families" {
  result = fit(exact([2.0, -7.0]), [:poisson])
  expect result.excluded[0].reason == :cannot_produce(1, :exact(-7.0))
}

test "a negative binomial with no dispersion is always just within the usual margin of the Poisson" {
  counts = [seen(:exact(3.0)), seen(:exact(4.0), each(1..40)), seen(:exact(6.0), 2)]
  result = fit(counts, [:negative_binomial, :poisson])
  expect result.ranking[0].log_likelihood == result.ranking[1].log_likelihood
  expect result.indistinguishable() == [:poisson, :negative_binomial]
}

test "rounding doesn't set a family apart from the simpler one that it includes" {
  halving = histogram([0.0, 1.0, 2.0, 3.0, F64.infinity()], [4, 2, 1, 1])
  expect fit(halving, [:exponential, :weibull]).indistinguishable() == [:exponential, :weibull]
}

test "a tie in likelihood is within the margin even when the scores are small" {
  one_bin = [seen(:between(2.0, 10.0))]
  expect fit(one_bin, [:poisson, :negative_binomial]).indistinguishable().size == 2
}

test "by AIC, a family is never told apart from a simpler one that it includes" (seed: u32) {
  var rng = random.new(seed)
  (simple, wider) = each(
    (Family.exponential, Family.gamma),
    (Family.exponential, Family.weibull),
    (Family.poisson, Family.negative_binomial),
    (Family.geometric, Family.negative_binomial),
  )

  // Each bin has the same share of what's left, so an exponential or a geometric matches it
  // exactly.
  (width, a, b) = (F64(1 + rng.below(9)), 1 + rng.below(9), 1 + rng.below(9))
  decaying = histogram([0.0, width, 2.0 * width, F64.infinity()], [a * (a + b), a * b, b * b])
  for observations in [decaying, [seen(:between(F64(a), F64(a + b)))]] {
    result = fit(observations, [simple, wider])
    expect ranked_families(result).has(wider) == result.indistinguishable().has(wider)
  }
}

test "a histogram may aim for 10,000 bars, and no more" {
  durations = histogram([0.0, 1.0, 2.0, F64.infinity()], [632, 233, 135])
  drawn = fit(durations, [:exponential], Options { histogram_bars: 10_000 }).ranking[0].plots
  expect drawn.histogram.map(bar => bar.observed) == [632.0, 233.0, 135.0]
  expect [0, 1, 10_000, 10_001].filter(bars => BarCount.of(bars) is not none) == [1, 10_000]
}

test "a fit finishes with any options that are in range" (chosen: Options) {
  options = Options {
    ..chosen,
    minimum: each(Minimum.absent, Minimum.known(0.5), Minimum.estimated),
  }

  // AICc needs a fourth observation for an estimated minimum.
  extra = Int(options.minimum == :estimated)
  drawn = fit(
    exact([1.0, 2.0, 4.0]) + [seen(:exact(4.0), extra)],
    [:exponential],
    options,
  ).ranking[0].plots
  expect drawn.cumulative.size == min(options.plot_points, 3)
  expect drawn.histogram.size == options.histogram_bars
  expect drawn.histogram.sum(bar => bar.observed) == F64(3 + extra)
}
