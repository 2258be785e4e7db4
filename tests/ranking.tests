// On realistic data, the right families are ranked, each at its most likely parameters and with the
// textbook's score.
import ../distfit { Distribution, Fit, Kind, Minimum, Observation, Options }
import ../src/likelihood { log_likelihood }
import ./support/helpers { typical }
import ./support/samples { Drawn, Form, above_a_gap, few_points, ranges_of }
import ./support/sound { expect_sound }
import ./support/textbook { Model, model_of }

// Changes each parameter by a factor. A dispersion of 0 would stay there, so it's raised as well.
fn nudged(distribution: Distribution, a: F64, b: F64) -> Distribution {
  match distribution {
    :normal(mean, sd) => :normal(mean + sd * (a - 1.0), sd * b)
    :logistic(location, scale) => :logistic(location + scale * (a - 1.0), scale * b)
    :gumbel(location, scale) => :gumbel(location + scale * (a - 1.0), scale * b)
    :lognormal(mean, sd) => :lognormal(mean + sd * (a - 1.0), sd * b)
    :loglogistic(shape, scale) => :loglogistic(shape * a, scale * b)
    :weibull(shape, scale) => :weibull(shape * a, scale * b)
    :gamma(shape, scale) => :gamma(shape * a, scale * b)
    :exponential(mean) => :exponential(mean * a)
    :poisson(mean) => :poisson(mean * a)
    :geometric(chance) => :geometric(chance / (chance + (1.0 - chance) * a))
    :negative_binomial(mean, dispersion) =>
      :negative_binomial(mean * a, dispersion * b + max(b - 1.0, 0.0))
    :moved(base, minimum) => :moved(nudged(base, a, b), minimum)
    :cut_off(base, minimum) => :cut_off(nudged(base, a, b), minimum)
  }
}

// The other distribution may be at the very same peak, so this allows for rounding.
fn is_as_likely(fit: Fit, other: Distribution, observations: [Observation]) -> Bool {
  log_likelihood(other, observations)
    <= fit.log_likelihood + 1e-11 * (1.0 + fit.log_likelihood.abs())
}

fn expect_most_likely(fit: Fit, observations: [Observation]) {
  factors = [0.5, 0.999, 1.0, 1.001, 2.0]
  for a in factors {
    for b in factors {
      expect is_as_likely(fit, nudged(fit.distribution, a, b), observations)
    }
  }
}

test "on realistic data, no nearby parameters are more likely, and nor are the true ones" (
  seed: u32,
  form: Form,
) {
  set_time_limit(120s)
  Drawn { truth, observations } = samples.generate(form, seed)
  report = distfit.fit(observations, truth.family().kind().families(), few_points)
  expect_sound(report, observations)
  expect report.excluded.all(each => each.reason != :beyond_precision)
  for fit in report.ranking {
    expect_most_likely(fit, observations)
    if fit.family == truth.family() { expect is_as_likely(fit, truth, observations) }
  }
}

test "a family is scored as the textbook would, or excluded by a value that it gives no chance" (
  seed: u32,
  form: Form,
  kind: Kind,
) {
  set_time_limit(120s)
  observations = samples.generate(form, seed).observations
  report = distfit.fit(observations, kind.families(), few_points)
  for fit in report.ranking {
    expected = model_of(fit.distribution).log_likelihood(observations)
    expect fit.log_likelihood.is_near(expected, 1e-8)
    expect fit.score.is_near(2.0 * F64(fit.parameters.size) - 2.0 * expected, 1e-7)
  }

  for family in kind.families() {
    // This member of the family is wide enough that no sample's chances underflow.
    wide = Model { family, numbers: [1.0, 3.0] }
    impossible = observations.find_where(each => each.count > 0 and wide.chance(each.value) == 0.0)
    reason = report.excluded.first_where(each => each.family == family)?.reason
    expect impossible == if reason is some(:cannot_produce(index, _)) { index } else { none }
  }
}

test "a family is ranked if it can produce the values, and they show a place and a spread" (
  seed: u32,
  form: Form,
  kind: Kind,
) {
  set_time_limit(120s)
  observations = samples.generate(form, seed).observations
  ranges = ranges_of(observations, kind)

  // A value that's bounded on both sides rules out an endlessly wide or distant curve, and a gap
  // between two values rules out an endlessly narrow one.
  is_anchored = ranges.any(range => 0.0 < range.low and range.high < F64.infinity())
  if not is_anchored or above_a_gap(ranges).is_empty() { return }

  report = distfit.fit(observations, kind.families(), few_points)
  expect report.excluded.all(each => each.reason is :cannot_produce(_, _))
}

test "however many values are censored, the true parameters are no more likely than the estimate" (
  seed: u32,
) {
  set_time_limit(120s)
  for truth in typical.filter(each => each.family().kind() == :continuous) {
    observations = samples.heavily_censored(truth, seed)
    report = distfit.fit(observations, [truth.family()], few_points)
    expect report.excluded == []

    // The search allows for a rounding error in each observation's term.
    rounding = 1e-13 * F64(report.observation_count)
    expect log_likelihood(truth, observations) <= report.ranking[0].log_likelihood + rounding
    expect_sound(report, observations)
  }
}

test "however many values are censored, a cut-off or moved fit is as likely as the truth" (
  seed: u32,
) {
  set_time_limit(120s)
  minimum = Minimum.known(4.0)
  for truth in [
    Distribution.cut_off(typical[Int(seed) % 3], 4.0),
    Distribution.moved(typical[3 + Int(seed) % 5], 4.0),
  ] {
    observations = samples.heavily_censored(truth, seed)
    report =
      distfit.fit(observations, [truth.family(), :exponential], Options { ..few_points, minimum })

    // A cut-off family that has no peak is no better than the exponential.
    expect report.excluded.all(
      each => each.family.support == :any_number and each.reason == :no_maximum
    )
    fit = report.ranking.first_where(each => each.family == truth.family()) else report.ranking[0]

    // A family has to beat the exponential clearly, or it's taken to tie with it.
    is_tied = report.ranking.all(each => each.log_likelihood == fit.log_likelihood)
    rounding = min((if is_tied { 3e-12 } else { 1e-13 }) * F64(report.observation_count), 0.1)
    expect log_likelihood(truth, observations) <= fit.log_likelihood + rounding
    expect_sound(report, observations)
  }
}
