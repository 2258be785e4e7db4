import ../tests/support/helpers { exactly, jobs, seen }
import ./observation { Observation }

fn most_likely(family: Family, observations: [Observation]) -> F64 {
  var profile = Profile.new(family, Sample.new(observations, family.kind()))
  profile.most_likely()
}

const curves: List<Family> = [:lognormal, :loglogistic, :weibull, :gamma]

test "the most likely minimum may be 0, the ceiling, or between them" {
  expect most_likely(:gamma, exactly([4.0, 7.0, 8.0, 9.0, 9.5, 10.0])) == 0.0
  expect most_likely(:gamma, jobs) == 30.9

  // These counts halve every 2, from a start at 31.
  bins = [
    seen(:bin(30.0, 32.0), 414_214),
    seen(:bin(32.0, 34.0), 500_000),
    seen(:at_least(34.0), 500_000),
  ]
  expect most_likely(:exponential, bins).is_near(31.0, 1e-5)
}

test "values that could all be one minimum have no most likely fit" {
  expect most_likely(
    each(Family.poisson, :geometric, :negative_binomial),
    exactly([5.0, 5.0]),
  ) fails :no_maximum
  expect most_likely(:exponential, [
    seen(:between(3.0, 8.0)),
    seen(:at_least(5.0)),
  ]) fails :no_maximum
  expect most_likely(:exponential, [
    seen(:bin(30.0, 32.0)),
    seen(:bin(32.0, 34.0)),
  ]) fails :no_maximum
}

// Equal exact values have a ceiling of 0.
expect most_likely(:exponential, exactly([5.0, 5.0])) == 0.0

test "a minimum that leaves only limits lets a curve spread without end" {
  values = [seen(:bin(30.0, 32.0), 5), seen(:at_least(40.0), 5)]
  expect most_likely(each(curves), values) fails :no_maximum
}

test "of equally likely minimums the lowest is taken, however the bins' ends were rounded" {
  // Each curve matches these exactly from any minimum in the first bin, and from none below it.
  (family, tenths) = (each(curves), F64(each(1..6)))
  bins = [
    seen(:rounded(tenths / 10.0, 0.1), 60),
    seen(:rounded((tenths + 1.0) / 10.0, 0.1), 10),
    seen(:at_least((tenths + 1.5) / 10.0), 30),
  ]

  expect most_likely(family, bins).is_near((tenths - 0.5) / 10.0, 1e-12)
}

test "rounding error doesn't pull the minimum away from 0" {
  values = exactly([4.0, 7.0, 8.0, 9.0, 9.5, 10.0].map(x => x + 1e9))
  expect most_likely(each(curves), values) == 0.0
}

test "a peak that's less than a float from the ceiling is refused" {
  bins = [
    seen(:bin(0.0, 5.0), 3),
    seen(:bin(5.0, 6.0), 21),
    seen(:bin(6.0, 8.0)),
    seen(:at_least(8.0), 59),
  ]
  expect most_likely(:lognormal, bins) fails :beyond_precision
}
