import random
import ../distfit { Family, Observation }
import ../tests/support/fits { fit_all, fit_one, interval, numbers }
import ../tests/support/helpers { exactly, jobs, seen }
import ../tests/support/samples { shifted }
import ./family { Kind }
import ./observation { Value }

fn highest(kind: Kind, values: [Value]) -> F64 {
  unseen = seen(:exact(0.0), 0)
  Ceiling.new(Sample.new(values.map(value => seen(value)) + [unseen], kind)).highest()
}

test "the ceiling is the lowest top, and stays below an exact value" {
  expect highest(:continuous, [:exact(32.0), :exact(31.0), :exact(31.0)]) == 30.9
  expect highest(:continuous, [:exact(31.0), :between(20.0, 36.0), :exact(41.0)]) == 30.5
  expect highest(:continuous, [:exact(31.0), :at_least(51.0)]) == 29.0
  expect highest(:continuous, [:exact(31.0), :at_least(31.0)]) == 0.0
  expect highest(:continuous, [:exact(1.0), :exact(12.0)]) == 0.0
  expect highest(:continuous, [:exact(0.0), :exact(12.0)]) == 0.0
  expect highest(:continuous, [:exact(31.0), :at_most(30.5), :exact(41.0)]) == 30.0
  expect highest(:continuous, [:exact(31.0), :at_most(8.0), :exact(41.0)]) == 7.999999999999999
  expect highest(:continuous, [:bin(30.0, 32.0), :bin(32.0, 34.0)]) == 31.999999999999996
  expect highest(:continuous, [:exact(1.0), :exact(1.0000000000000002)]) == 0.9999999999999999
  expect highest(:discrete, [:exact(16.0), :exact(17.0)]) == 16.0
  expect highest(:discrete, [:bin(10.0, 20.0), :exact(25.0)]) == 19.0
  expect highest(:discrete, [:at_most(4.5), :at_least(2.0)]) == 4.0
}

// The rounded value's top is 0.15000000000000002, which was meant to be the exact value.
expect highest(:continuous, [:exact(0.15), :rounded(0.1, 0.1), :exact(0.25)]).is_near(0.14, 1e-15)

test "the ceiling passes over what's within a millionth of the smallest value, or of the spread" {
  for (smallest, near, far, ceiling) in [
    (1e6, 0.5, 3e6, 7e5),
    (1e6, 1.0, 3e6, 1e6 - 0.1),
    (3e6, 0.5, 1e6, 2.9e6),
    (3e6, 1.0, 1e6, 3e6 - 0.1),
  ] {
    (second, last) = (smallest + near, smallest + far)
    expect highest(:continuous, [:exact(smallest), :exact(second), :exact(last)]) == ceiling
    expect highest(:continuous, [:exact(smallest), :at_most(second), :at_least(last)]) == ceiling
  }
}

test "an estimated minimum stops at the ceiling, and is a parameter" {
  exponential = fit_one(:exponential, jobs, :estimated)
  expect numbers(exponential) == [4.1, 30.9, 28.11]
  expect interval(exponential, "mean") == (4.1, 1.908, 11.433)
  expect interval(exponential, "minimum") == (30.9, 28.98, 30.9)
  expect numbers(fit_one(:gamma, jobs, :estimated)) == [0.747, 5.49, 30.9, 29.795]
}

test "coarse bins can leave the minimum free up to the ceiling, and other ends open" {
  fit = fit_one(
    :weibull,
    distfit.histogram([30.0, 32.0, 34.0, F64.infinity()], [60, 10, 30]),
    :estimated,
  )
  expect fit.parameters[2].estimate == 30.0 and fit.parameters[2].high == 32.0
  expect fit.parameters[0].low == 0.0 and fit.parameters[0].high < 1.0
}

// Durations are end times less start times, so two equal ones may differ in their last digits.
fn durations(first: F64, second: F64) -> List<Observation> {
  exactly([first, second, 3.3, 3.4, 3.5, 3.6, 3.7, 3.8, 3.9, 4.0, 4.2, 4.5])
}

test "a clock's last digit doesn't pick the winner" {
  (first, second) = each((11.2 - 8.1, 12.3 - 9.2), (3.0999999, 3.1000001))
  report = fit_all(:continuous, durations(first, second), :estimated)
  best = report.ranking[0]
  expect best.family == :exponential and best.score.round_to(3) == 15.539
  expect best.parameters.map(each => each.estimate.round_to(3)) == [0.595, 3.08]

  gamma = report.ranking.first_where(each => each.family == :gamma) else panic("it has a peak")
  expect gamma.parameters[0].estimate.round_to(3) == 1.075 and gamma.score.round_to(2) == 17.5
}

test "values that are close, but really differ, still set the ceiling" {
  close = fit_one(:exponential, durations(3.1, 3.10001), :estimated)
  expect close.parameters[1].estimate.round_to(6) == 3.099999

  late = fit_one(:exponential, shifted(jobs, 1e9), :estimated)
  expect late.parameters[1].estimate == 1_000_000_030.9 and late.score.round_to(3) == 28.11
}

// Makes records in tenths of a unit, where many have a number in common with the smallest exact
// value. Each number is off by up to this part of itself.
fn records(seed: u32, error: F64) -> List<Observation> {
  var rng = random.new(seed)
  (unit, lowest) = (F64(10).powi(rng.below(13) - 7), 3 + rng.below(50))
  List.filled_by(3 + rng.below(10), at => {
    tenths = lowest + ([0, 7].get(at) else rng.below(3))
    [below, x, above] = [tenths - 2, tenths, tenths + 2].map(
      n => F64(n) * unit * (1.0 + error * (2.0 * rng.float() - 1.0))
    ) else panic("there are three")

    seen(match if at < 2 { 0 } else { rng.below(6) } {
      0 | 1 => :exact(x)
      2 => :at_least(x)
      3 => :at_most(x)
      4 => :between(x, above)
      else => :bin(below, x)
    })
  })
}

test "numbers that are a hair off get the score that the true ones do" (seed: u32) {
  set_time_limit(120s)
  family = [Family.gamma, :weibull, :loglogistic, :lognormal, :exponential][Int(seed) % 5]
  error = F64(10).powi(-9 - Int(seed) / 5 % 7)
  typed = fit_one(family, records(seed, 0.0), :estimated)
  measured = fit_one(family, records(seed, error), :estimated)
  expect measured.score.is_near(typed.score, 1e-4)
}
