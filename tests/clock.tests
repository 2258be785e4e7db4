// Durations that are end times less start times, so that equal ones differ in their last digits.
import random
import ../distfit { Family, Observation, exact }
import ./support/fits { fit_all, fit_one }
import ./support/helpers { jobs, seen }
import ./support/samples { shifted }

fn durations(first: F64, second: F64) -> List<Observation> {
  exact([first, second, 3.3, 3.4, 3.5, 3.6, 3.7, 3.8, 3.9, 4.0, 4.2, 4.5])
}

test "a clock's last digit doesn't pick the winner" {
  (first, second) = each((11.2 - 8.1, 12.3 - 9.2), (3.0999999, 3.1000001))
  report = fit_all(:continuous, durations(first, second), :estimated)
  best = report.ranking[0]
  expect best.family == :exponential and best.score.round_to(3) == 15.539
  expect best.parameters.map(each => each.estimate.round_to(3)) == [0.595, 3.08]

  gamma = report.ranking.first_where(each => each.family == :gamma) else panic("it has a peak")
  expect gamma.parameters[0].estimate.round_to(3) == 1.075 and gamma.score.round_to(2) == 17.5
}

test "values that are close, but really differ, still set the ceiling" {
  close = fit_one(:exponential, durations(3.1, 3.10001), :estimated)
  expect close.parameters[1].estimate.round_to(6) == 3.099999

  late = fit_one(:exponential, shifted(jobs, 1e9), :estimated)
  expect late.parameters[1].estimate == 1_000_000_030.9 and late.score.round_to(3) == 28.11
}

// Makes records in tenths of a unit, where many have a number in common with the smallest exact
// value. Each number is off by up to this part of itself.
fn records(seed: u32, error: F64) -> List<Observation> {
  var rng = random.new(seed)
  (unit, lowest) = (F64(10).powi(rng.below(13) - 7), 3 + rng.below(50))
  List.filled_by(3 + rng.below(10), at => {
    tenths = lowest + ([0, 7].get(at) else rng.below(3))
    [below, x, above] = [tenths - 2, tenths, tenths + 2].map(
      n => F64(n) * unit * (1.0 + error * (2.0 * rng.float() - 1.0))
    ) else panic("there are three")

    seen(match if at < 2 { 0 } else { rng.below(6) } {
      0 | 1 => :exact(x)
      2 => :at_least(x)
      3 => :at_most(x)
      4 => :between(x, above)
      else => :bin(below, x)
    })
  })
}

test "numbers that are a hair off get the score that the true ones do" (seed: u32) {
  set_time_limit(120s)
  family = [Family.gamma, :weibull, :loglogistic, :lognormal, :exponential][Int(seed) % 5]
  error = F64(10).powi(-9 - Int(seed) / 5 % 7)
  typed = fit_one(family, records(seed, 0.0), :estimated)
  measured = fit_one(family, records(seed, error), :estimated)
  expect measured.score.is_near(typed.score, 1e-4)
}
