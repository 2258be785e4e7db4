// Rounded values that are a little off their ticks, as when they were saved to a few decimals.
import random
import ../distfit { Kind, Minimum, Options, rounded }
import ./support/fits { fit_all }
import ./support/helpers { tally }
import ./support/points { cumulative, expect_points }

test "ticks that were saved to four decimals get the right winner" {
  hours = tally([0.5, 0.5833, 0.6667, 0.75, 0.8333, 0.9167], 1.0 / 12.0, [26, 47, 17, 6, 3, 1])
  report = fit_all(:continuous, hours, :estimated)
  best = report.ranking[0]
  expect best.family == :exponential and best.score.round_to(3) == 270.478
  expect best.parameters.map(each => each.estimate.round_to(5)) == [0.08203, 0.51697]
  expect report.ranking.first_where(each => each.family == :gamma)?.score.round_to(3) == 272.442
}

test "ticks that were saved to four decimals have a point each" {
  hours = tally([0.3333, 0.4167, 0.5, 0.5833, 0.6667, 0.75], 1.0 / 12.0, [10, 30, 30, 20, 7, 3])
  points = distfit.fit(hours, [:lognormal]).ranking[0].plots.cumulative
  expect points.map(point => point.observed) == [0.1, 0.4, 0.7, 0.9, 0.97, 1.0]
  expect points[1].value.round_to(4) == 0.4583 and points[1].fitted.round_to(4) == 0.3868
}

test "ticks that came from subtracting have a point each" {
  var values = List<F64>()
  for at, count in [10, 30, 30, 20, 10] {
    for i in 0..count { values.push(F64(161 + i + at) / 10.0 - F64(160 + i) / 10.0) }
  }

  plots = distfit.fit(rounded(values, 0.1), [:normal]).ranking[0].plots
  expect_points(cumulative(plots), [
    (0.15, 0.1),
    (0.25, 0.4),
    (0.35, 0.7),
    (0.45, 0.9),
    (0.55, 1.0),
  ])
}

test "a value near a tick is fitted as the tick, and named as it was passed" {
  near = tally([1.009, 2.009, 3.009], 1.0, [10, 30, 10])
  fit = distfit.fit(near, [:normal]).ranking[0]
  expect fit.parameters.map(each => each.estimate.round_to(4)) == [2.0, 0.5613]

  report = distfit.fit(near, [:normal], Options { minimum: :known(1.5) })
  expect report.excluded.map(each => each.reason) == [:cannot_produce(0, :rounded(1.009, 1.0))]
}

test "a value that's further off stays as given" {
  far = tally([1.02, 2.02, 3.02], 1.0, [10, 30, 10])
  expect distfit.fit(far, [:normal]).ranking[0].parameters[0].estimate.round_to(3) == 2.02
}

test "values within a hundredth of a step of their ticks get the ticks' own fits and plots" (
  seed: u32,
) {
  set_time_limit(120s)
  var rng = random.new(seed)
  step = F64(10).powi(rng.below(13) - 6) / F64(1 + rng.below(60))
  first = rng.below([5, 100, 100_000][rng.below(3)]) - 2
  ticks = List.filled_by(2 + rng.below(6), at => F64(first + at) * step)
  counts = ticks.map(_ => 1 + rng.below(40))
  saved =
    ticks.map(tick => tick + step * 0.0099 * (2.0 * rng.float() - 1.0).powi([1, 15][rng.below(2)]))

  // A known minimum is on the lowest tick's top, or a little to either side.
  known = ticks[0] + step * [0.0, 0.495, 0.5, 0.505][rng.below(4)]
  options = Options { minimum: [Minimum.absent, :known(known), :estimated][rng.below(3)] }
  family = Kind.continuous.families()[rng.below(8)]
  expect distfit.fit(tally(saved, step, counts), [family], options).ranking
    == distfit.fit(tally(ticks, step, counts), [family], options).ranking
}
