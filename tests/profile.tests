// Checks estimates and intervals by a plain search of the textbook's likelihood.
import ../distfit { Family, Fit, Observation, Options }
import ../src/helpers { seen }
import ./samples { Form, few_points }
import ./textbook { model_of, number_for }

pub data Point { at: F64, value: F64 }

// Finds a peak. It walks out from `start` until it's well past one on each side, and then tries
// ever shorter steps from the best point.
fn climb(start: F64, f: fn(F64) -> F64) -> Point {
  var best = Point { at: start, value: -F64.infinity() }
  var is_open = [true, true]
  for distance in List.filled_by(50, n => 0.02 * (F64(1.5).powi(n) - 1.0)) {
    for side, at in [start - distance, start + distance] {
      if not is_open[side] { continue }
      value = f(at)
      if value > best.value { best = Point { at, value } }
      is_open[side] = best.value == -F64.infinity() or value > best.value - 5.0
    }
  }

  var reach = 0.02 + (best.at - start).abs()
  while reach > 1e-8 {
    reach /= 2.0
    for at in [best.at - reach, best.at + reach] {
      value = f(at)
      if value > best.value { best = Point { at, value } }
    }
  }

  best
}

// Holds one parameter at this number, and finds the best number for the other.
pub fn best_other(fit: Fit, observations: [Observation], at: Int, number: F64) -> Point {
  fitted = model_of(fit.distribution)
  held = fitted.changed(at, number)
  if fit.parameters.size == 1 {
    return Point { at: 0.0, value: held.log_likelihood(observations) }
  }

  other = fitted.numbers[1 - at]
  starts: List<F64> = match fit.family {
    // The dispersion may have more than one peak.
    :negative_binomial if at == 0 => [-6.0, -2.0, 2.0, 8.0]
    // A narrow gamma has to keep its mean, or its chances underflow.
    :gamma => [other, other + fitted.numbers[at] - number]
    // A wide normal that's cut off has to fall by the square of its width.
    :normal if at == 1 and fitted.minimum is some(minimum) => [
      other,
      minimum - (2.0 * number).exp() / (fit.distribution.quantile(0.63) - minimum),
    ]
    else => [other]
  }

  peaks =
    starts.map(start => climb(start, x => held.changed(1 - at, x).log_likelihood(observations)))
  peaks.max_by(peak => peak.value) else panic("there's a start")
}

// Returns how far the best log-likelihood with this number falls short of the fit's.
fn drop(fit: Fit, observations: [Observation], at: Int, number: F64) -> F64 {
  fit.log_likelihood - best_other(fit, observations, at, number).value
}

// Levels of confidence, each with half of the chi-squared quantile for one degree of freedom.
pub const levels = [
  (0.5, 0.2274682115597864),
  (0.8, 0.8211872075749082),
  (0.95, 1.920729410347062),
  (0.999, 5.413783085331366),
]

fn expect_profile(fit: Fit, observations: [Observation], cutoff: F64) {
  for at, parameter in fit.parameters {
    expect (parameter.name, parameter.estimate) == fit.distribution.parameters()[at]
    estimate = number_for(fit.family, at, parameter.estimate)
    expect drop(fit, observations, at, estimate).is_near(0.0, 1e-6)

    for (direction, value) in [(-1.0, parameter.low), (1.0, parameter.high)] {
      end = number_for(fit.family, at, value)
      if end.is_finite() {
        expect drop(fit, observations, at, end).is_near(cutoff, 1e-4)
      }

      // Nothing on the way there is more likely than the estimate, and no end was passed by.
      for number in on_the_way(estimate, end, direction) {
        lost = drop(fit, observations, at, number)
        expect lost > -1e-6
        expect lost < cutoff
          or is_dip_before_limit(fit, observations, at, number, cutoff)
          or (not end.is_finite() and ends_beyond_floats(fit, observations, at, number, cutoff))
      }
    }
  }
}

// Finds the end that's between the estimate and this number, and says whether the other parameter
// is at the edge of what a float can hold there, or past it.
fn ends_beyond_floats(
  fit: Fit,
  observations: [Observation],
  at: Int,
  number: F64,
  cutoff: F64,
) -> Bool {
  var inside = max(model_of(fit.distribution).numbers[at], -30.0), outside = number
  for _ in 0..25 {
    middle = (inside + outside) / 2.0
    if drop(fit, observations, at, middle) < cutoff { inside = middle } else { outside = middle }
  }

  best_other(fit, observations, at, inside).at.abs() > 690.0
}

// A cut-off logistic or Gumbel can have a second peak at its exponential limit. Says whether that's
// within the drop, and this number is on the way there.
fn is_dip_before_limit(
  fit: Fit,
  observations: [Observation],
  at: Int,
  number: F64,
  cutoff: F64,
) -> Bool {
  :cut_off(:logistic(_, _) | :gumbel(_, _), minimum) = fit.distribution else return false
  limit = distfit.fit(observations, [:exponential], Options { minimum: :known(minimum) }).ranking[0]
  goal = [-infinity, limit.parameters[0].estimate.ln()][at]
  fit.log_likelihood - limit.log_likelihood < cutoff
    and (number < goal) != (number < model_of(fit.distribution).numbers[at])
}

fn on_the_way(estimate: F64, end: F64, direction: F64) -> List<F64> {
  match (estimate.is_finite(), end.is_finite()) {
    (true, true) => [0.02, 0.6].map(part => estimate + part * (end - estimate))
    (true, false) => [0.1, 3.0, 10.0].map(distance => estimate + direction * distance)
    (false, true) => [0.5, 4.0].map(distance => end - direction * distance)
    (false, false) => if direction > 0.0 { [-3.0, 0.0, 10.0] } else { [] }
  }
}

test "an estimate is the peak, and its interval ends where the likelihood has dropped enough" (
  seed: u32,
  form: Form,
) {
  set_time_limit(120s)
  drawn = samples.generate(form, seed)
  (confidence, cutoff) = levels[Int(seed) % levels.size]
  options = Options { ..few_points, confidence }
  for fit in distfit.fit(
    drawn.observations,
    drawn.truth.family().kind().families(),
    options,
  ).ranking {
    expect_profile(fit, drawn.observations, cutoff)
  }
}

test "the same goes for a family that's moved or cut off by a known minimum" (
  seed: u32,
  form: Form,
) {
  set_time_limit(120s)
  drawn = samples.generate(form, seed)
  kind = drawn.truth.family().kind()
  (confidence, cutoff) = levels[Int(seed) % levels.size]
  minimum = samples.minimum_under(drawn.observations, kind, seed)
  options = Options { ..few_points, confidence, minimum: :known(minimum) }
  for fit in distfit.fit(drawn.observations, kind.families(), options).ranking {
    expect_profile(fit, drawn.observations, cutoff)
  }
}

test "a negative binomial's intervals are right however rare its tail is" (seed: u32) {
  set_time_limit(120s)
  bins = samples.rare_tail(seed)
  (confidence, cutoff) = levels[Int(seed) % levels.size]
  for fit in distfit.fit(bins, [:negative_binomial], Options { ..few_points, confidence }).ranking {
    expect_profile(fit, bins, cutoff)
  }
}

fn expect_profile_of(family: Family, edges: [F64], counts: [Int], level: Int) {
  bins = distfit.histogram(edges, counts)
  (confidence, cutoff) = levels[level]
  expect_profile(distfit.fit(bins, [family], Options { confidence }).ranking[0], bins, cutoff)
}

const infinity = F64.infinity()

test "a mean's interval follows whichever peak of the dispersion is higher" {
  // The higher one is the Poisson in the first of these, and a wide curve in the second.
  expect_profile_of(:negative_binomial, [0.0, 18.0, 28.0], [30, 1], level: 2)
  expect_profile_of(:negative_binomial, [0.0, 6.0, 29.0], [121, 48], level: 2)
}

test "a mean's interval follows a dispersion in the hundreds" {
  expect_profile_of(:negative_binomial, [0.0, 7.0, 8.0, 12.0, 19.0], [234952, 1, 68, 2], level: 2)
}

test "a gamma's scale isn't cut short by shapes too tiny to work with" {
  expect_profile_of(:gamma, [-infinity, 2.0, 8.0, infinity], [1, 1, 1], level: 3)
}

test "an interval doesn't end just because the other parameter has nearly run out of floats" {
  expect_profile_of(:weibull, [0.0, 1.0, 3.0, infinity], [2, 1, 6], level: 3)
  expect_profile_of(:negative_binomial, [0.0, 2.0, 5.0, infinity], [3, 1, 4], level: 3)
}

test "a cut-off location's interval follows whichever peak of the scale is higher" {
  (bins, minimum) = each(
    (distfit.histogram([0.0, 1.0, 2.0, 3.0, infinity], [1, 2, 6, 27]), 0.80464),
    (distfit.histogram([0.0, 2.0, 5.0, infinity], [2, 3, 85]), -3.08),
  )

  options = Options { confidence: levels[0].0, minimum: :known(minimum) }
  expect_profile(distfit.fit(bins, [:logistic], options).ranking[0], bins, levels[0].1)
}

test "an end isn't lost by stepping past it, to where the best curve is endlessly wide" {
  limits = [
    seen(:at_most(5.03)),
    seen(:at_least(0.476)),
    seen(:at_most(0.135)),
    seen(:at_most(0.886)),
  ]
  fit = distfit.fit(limits, [:weibull], Options { confidence: levels[0].0 }).ranking[0]
  expect fit.parameters[1].high.is_finite()
  expect_profile(fit, limits, levels[0].1)
}

test "an interval takes in both peaks of a cut-off family" {
  bins = distfit.histogram([0.0, 2.0, 3.0, 4.0, 28.0, infinity], [2, 3, 96, 41, 3])
  options = Options { confidence: levels[1].0, minimum: :known(1.98465) }
  [limit, fit] = distfit.fit(bins, [:exponential, :gumbel], options).ranking else panic("both fit")
  expect fit.parameters[0].low == -infinity
    and fit.parameters[1].high > limit.parameters[0].estimate
  expect_profile(fit, bins, levels[1].1)
}
