// Judges estimates and intervals by a plain search of the textbook's likelihood. It shares no
// searching with the package, and has to stay that way.
import ../../distfit { Fit, Observation, Options }
import ./textbook { model_of, number_for }

// A level of confidence, and how far the log-likelihood drops at each end of its interval. That's
// half of the chi-squared quantile for one degree of freedom.
pub data Level { confidence: F64, cutoff: F64 }

pub const level_50 = Level { confidence: 0.5, cutoff: 0.2274682115597864 }
pub const level_80 = Level { confidence: 0.8, cutoff: 0.8211872075749082 }
pub const level_95 = Level { confidence: 0.95, cutoff: 1.920729410347062 }
pub const level_99_9 = Level { confidence: 0.999, cutoff: 5.413783085331366 }

pub fn level_for(seed: u32) -> Level { [level_50, level_80, level_95, level_99_9][Int(seed) % 4] }

pub data Peak { at: F64, value: F64 }

// Finds a peak. It walks out from `start` until it's well past one on each side, and then tries
// ever shorter steps from the best point.
fn climb(start: F64, f: fn(F64) -> F64) -> Peak {
  var best = Peak { at: start, value: -F64.infinity() }
  var is_open = [true, true]
  for distance in List.filled_by(50, n => 0.02 * (F64(1.5).powi(n) - 1.0)) {
    for side, at in [start - distance, start + distance] {
      if not is_open[side] { continue }
      value = f(at)
      if value > best.value { best = Peak { at, value } }
      is_open[side] = best.value == -F64.infinity() or value > best.value - 5.0
    }
  }

  var reach = 0.02 + (best.at - start).abs()
  while reach > 1e-8 {
    reach /= 2.0
    for at in [best.at - reach, best.at + reach] {
      value = f(at)
      if value > best.value { best = Peak { at, value } }
    }
  }

  best
}

// Holds one parameter at this number, and finds the best number for the other.
pub fn best_other(fit: Fit, observations: [Observation], at: Int, number: F64) -> Peak {
  fitted = model_of(fit.distribution)
  held = fitted.changed(at, number)
  if fit.parameters.size == 1 {
    return Peak { at: 0.0, value: held.log_likelihood(observations) }
  }

  other = fitted.numbers[1 - at]
  starts: List<F64> = match fit.family {
    // The dispersion may have more than one peak.
    :negative_binomial if at == 0 => [-6.0, -2.0, 2.0, 8.0]
    // A narrow gamma has to keep its mean, or its chances underflow.
    :gamma => [other, other + fitted.numbers[at] - number]
    // A wide normal that's cut off has to fall by the square of its width.
    :normal if at == 1 and fitted.minimum is some(minimum) => [
      other,
      minimum - (2.0 * number).exp() / (fit.distribution.quantile(0.63) - minimum),
    ]
    else => [other]
  }

  peaks =
    starts.map(start => climb(start, x => held.changed(1 - at, x).log_likelihood(observations)))
  peaks.max_by(peak => peak.value) else panic("there's a start")
}

// Returns how far the best log-likelihood with this number falls short of the fit's.
fn drop(fit: Fit, observations: [Observation], at: Int, number: F64) -> F64 {
  fit.log_likelihood - best_other(fit, observations, at, number).value
}

// Checks that each estimate is the peak, and that its interval ends where the best log-likelihood
// has dropped by the cutoff.
pub fn expect_intervals(fit: Fit, observations: [Observation], cutoff: F64) {
  for at, parameter in fit.parameters {
    expect (parameter.name, parameter.estimate) == fit.distribution.parameters()[at]
    estimate = number_for(fit.family, at, parameter.estimate)
    expect drop(fit, observations, at, estimate).is_near(0.0, 1e-6)

    for (direction, value) in [(-1.0, parameter.low), (1.0, parameter.high)] {
      end = number_for(fit.family, at, value)
      if end.is_finite() {
        expect drop(fit, observations, at, end).is_near(cutoff, 1e-4)
      }

      // Nothing on the way there is more likely than the estimate, and no end was passed by.
      for number in on_the_way(estimate, end, direction) {
        lost = drop(fit, observations, at, number)
        expect lost > -1e-6
        expect lost < cutoff
          or is_dip_before_limit(fit, observations, at, number, cutoff)
          or (not end.is_finite() and ends_beyond_floats(fit, observations, at, number, cutoff))
      }
    }
  }
}

// Finds the end that's between the estimate and this number, and says whether the other parameter
// is at the edge of what a float can hold there, or past it.
fn ends_beyond_floats(
  fit: Fit,
  observations: [Observation],
  at: Int,
  number: F64,
  cutoff: F64,
) -> Bool {
  var inside = max(model_of(fit.distribution).numbers[at], -30.0), outside = number
  for _ in 0..25 {
    middle = (inside + outside) / 2.0
    if drop(fit, observations, at, middle) < cutoff { inside = middle } else { outside = middle }
  }

  best_other(fit, observations, at, inside).at.abs() > 690.0
}

// A cut-off logistic or Gumbel can have a second peak at its exponential limit. Says whether that's
// within the drop, and this number is on the way there.
fn is_dip_before_limit(
  fit: Fit,
  observations: [Observation],
  at: Int,
  number: F64,
  cutoff: F64,
) -> Bool {
  :cut_off(:logistic(_, _) | :gumbel(_, _), minimum) = fit.distribution else return false
  limit = distfit.fit(observations, [:exponential], Options { minimum: :known(minimum) }).ranking[0]
  goal = [-F64.infinity(), limit.parameters[0].estimate.ln()][at]
  fit.log_likelihood - limit.log_likelihood < cutoff
    and (number < goal) != (number < model_of(fit.distribution).numbers[at])
}

fn on_the_way(estimate: F64, end: F64, direction: F64) -> List<F64> {
  match (estimate.is_finite(), end.is_finite()) {
    (true, true) => [0.02, 0.6].map(part => estimate + part * (end - estimate))
    (true, false) => [0.1, 3.0, 10.0].map(distance => estimate + direction * distance)
    (false, true) => [0.5, 4.0].map(distance => end - direction * distance)
    (false, false) => if direction > 0.0 { [-3.0, 0.0, 10.0] } else { [] }
  }
}
