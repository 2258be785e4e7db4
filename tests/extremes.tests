// Fits to extreme values, counts and units. The families whose answers have formulas are checked by
// those, and any other fit has to be sound.
import random
import ../distfit { Family, Fit, Kind, Minimum, Observation, Options, Value }
import ./support/fits { fit_all }
import ./support/helpers { seen }
import ./support/samples { few_points }
import ./support/slow_search { level_95 }
import ./support/sound { expect_sound }

// Returns a whole number with up to this many digits, where each length is as likely as another.
fn with_digits(most: F64, edit rng: random.Rng) -> F64 { F64(10).pow(most * rng.float()).round() }

// Checks a Poisson's fit to `size` counts that add up to `total`.
fn expect_poisson(fit: Fit, size: F64, total: F64) {
  mean = fit.parameters[0]
  for (value, drop) in [
    (mean.estimate, 0.0),
    (mean.low, level_95.cutoff),
    (mean.high, level_95.cutoff),
  ] {
    excess = value * size / total - 1.0
    expect (total * (excess - excess.log1p())).is_near(drop, 0.1)
  }
}

test "a Poisson is fitted at the average, however badly it fits" (seed: u32) {
  var rng = random.new(seed)
  for _ in 0..20 {
    values = List.filled_by(3, _ => with_digits(10.0, edit rng))
    report = distfit.fit(values.map(x => seen(:exact(x), 1000)), [:poisson], few_points)
    expect report.excluded == []
    expect_poisson(report.ranking[0], 3000.0, 1000.0 * values.sum())
  }
}

test "rounding error isn't passed off as a fit" {
  report =
    distfit.fit([seen(:exact(0.0), 1_000_000_000_000_000), seen(:exact(1.0), 10)], [:poisson])
  expect report.excluded.map(each => each.reason) == [:beyond_precision]
}

test "a mean that's beyond floats isn't ranked where the search lost its way" {
  observations = [
    seen(:exact(0.0), 1 << 60),
    seen(:at_least(7.0), 1_000_000_000),
    seen(:exact(1e9)),
    seen(:exact(3.0)),
  ]
  report = distfit.fit(observations, [:negative_binomial])
  expect report.excluded.map(each => each.reason) == [:beyond_precision]
}

test "at any count a fit is right or excluded, and it's only excluded beyond a trillion" (
  seed: u32,
) {
  var rng = random.new(seed)
  (many, few) = (with_digits(18.0, edit rng), with_digits(3.0, edit rng))
  rare = distfit.fit([seen(:exact(0.0), Int(many)), seen(:exact(1.0), Int(few))], [:poisson])
  for fit in rare.ranking { expect_poisson(fit, many + few, few) }

  // These have a mean of 2 and a standard deviation of 1.
  even = distfit.fit([seen(:exact(1.0), Int(many)), seen(:exact(3.0), Int(many))], [:normal])
  for fit in even.ranking {
    mean = fit.parameters[0]
    for (value, drop) in [
      (mean.estimate, 0.0),
      (mean.low, level_95.cutoff),
      (mean.high, level_95.cutoff),
    ] {
      expect (many * (value - 2.0).powi(2).log1p()).is_near(drop, 0.1)
    }
  }

  for each in rare.excluded + even.excluded {
    expect each.reason == :beyond_precision and many > 1e12
  }
}

// With one small value to stand against so many large ones, the most likely curve puts most of its
// tail beyond the largest float.
fn expect_beyond_floats(zeros: Int, large: Int) {
  observations = [seen(:at_most(0.5), zeros), seen(:exact(3.0)), seen(:at_least(7.0), large)]
  for family in [Family.gamma, :negative_binomial] {
    report = distfit.fit(observations, [family], few_points)
    expect report.excluded.map(each => each.reason) == [:beyond_precision]
  }
}

test "a very long tail doesn't stop the search at a false peak" {
  expect_beyond_floats(779_088_451_993, 3_059_199)
}

test "a peak that's beyond floats is never ranked, whatever the counts" (seed: u32) {
  set_time_limit(120s)
  var rng = random.new(seed)
  zeros = 1_000_000_000_000 / Int(with_digits([1.0, 7.0][rng.below(2)], edit rng))
  expect_beyond_floats(zeros, 10_000 * Int(with_digits(4.0, edit rng)))
}

test "a fit with a minimum is the same in any unit" {
  (unit, is_known) = (each(1e-250, 1e-3, 1e250), each(true, false))
  [plain, scaled] = [1.0, unit].map(each => {
    values = distfit.exact([31.0, 33.0, 34.0, 35.0, 37.0, 41.0].map(x => x * each))
    fit_all(:continuous, values, if is_known { :known(30.0 * each) } else { :estimated })
  }) else panic("there are two units")

  expect scaled.ranking.size == 8
  for at, fit in scaled.ranking {
    expected = plain.ranking[at].distribution
    expect fit.family == expected.family()
    expect (fit.distribution.quantile(0.1) / unit).is_near(expected.quantile(0.1), 1e-3)
  }
}

const wild_numbers = [
  0.0,
  -0.0,
  1.0,
  2.0,
  3.0,
  7.0,
  0.1,
  -1.0,
  1000.0,
  1001.0,
  1.0000000000000002,
  1e9,
  1000000001.0,
  4e15,
  1e-9,
  5e-324,
  1e-300,
  1e300,
  -1e300,
  F64.max_value(),
  F64.min_value(),
]

const wild_counts = [0, 1, 1, 1, 1, 2, 5, 1000, 1_000_000_000, 1 << 38, 1 << 60]

fn wild_observation(edit rng: random.Rng) -> Observation {
  (a, b) = (wild_numbers[rng.below(wild_numbers.size)], wild_numbers[rng.below(wild_numbers.size)])
  value: Value = match rng.below(7) {
    0 if b > 0.0 => :rounded(a, b)
    1 => :between(min(a, b), max(a, b))
    2 if a != b => :bin(min(a, b), max(a, b))
    3 => :at_least(a)
    4 => :at_most(a)
    else => :exact(a)
  }

  seen(value, wild_counts[rng.below(wild_counts.size)])
}

test "on wild data, each family is excluded or gets a sound fit" (seed: u32, kind: Kind) {
  set_time_limit(120s)
  var rng = random.new(seed)
  observations = List.filled_by(1 + rng.below(4), _ => wild_observation(edit rng))
  if observations.all(each => each.count == 0) { return }

  report = distfit.fit(observations, kind.families(), few_points)
  expect report.ranking.size + report.excluded.size == kind.families().size
  expect_sound(report, observations)
}

test "on wild data with a wild minimum, each family is excluded or gets a sound fit" (
  seed: u32,
  kind: Kind,
) {
  set_time_limit(120s)
  var rng = random.new(seed)
  observations = List.filled_by(1 + rng.below(4), _ => wild_observation(edit rng))
  if observations.all(each => each.count == 0) { return }

  usable = wild_numbers.filter(x => kind.can_start_at(x))
  minimum = each(Minimum.known(usable[rng.below(usable.size)]), Minimum.estimated)
  options = Options { ..few_points, minimum }
  expect_sound(distfit.fit(observations, kind.families(), options), observations)
}

test "a huge pile of zeros doesn't give a bar a negative count" {
  observations = [
    seen(:at_most(0.0), each(1 << 40, 1 << 60)),
    seen(:at_least(7.0), each(100, 1_000_000_000)),
    seen(:exact(1e9)),
    seen(:rounded(3.0, 1.0000000000000002)),
  ]
  expect_sound(distfit.fit(observations, Kind.discrete.families(), few_points), observations)
}
