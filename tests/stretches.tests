// Checks a fit's worst stretch and its histogram by counting with the textbook's formulas.
import random
import ../distfit { Fit, Minimum, Observation, Options, Stretch }
import ./support/helpers { draw }
import ./support/samples { Form, few_points }
import ./support/textbook { Model, ends_of, model_of }

const infinity = F64.infinity()

// Counts the values that are below x, and if asked, those exactly on it. A range is split as the
// model would split it.
fn count_below(model: Model, observations: [Observation], x: F64, includes_x: Bool) -> F64 {
  observations.filter(each => each.count > 0).sum(each => {
    (low, high) = ends_of(each.value, model.family.kind())
    part = if low == high {
      if low < x or (low == x and includes_x) { 1.0 } else { 0.0 }
    } else if x <= low {
      0.0
    } else {
      model.share(low, min(x, high)) / model.share(low, high)
    }

    F64(each.count) * part
  })
}

// Checks that a stretch's two counts belong to its ends. For a continuous family, the flags say
// whether an exact value on each end is inside it.
fn expect_counts(
  fit: Fit,
  observations: [Observation],
  stretch: Stretch,
  has_low: Bool,
  has_high: Bool,
) {
  model = model_of(fit.distribution)
  end = if fit.family.kind() == :discrete { stretch.high + 1.0 } else { stretch.high }
  observed = count_below(model, observations, end, has_high)
    - count_below(model, observations, stretch.low, not has_low)
  size = F64(observations.sum(each => each.count))
  expect stretch.observed.is_near(observed, 1e-6)
  expect stretch.expected.is_near(size * model.share(stretch.low, end), 1e-6)
}

fn expect_worst(fit: Fit, observations: [Observation]) {
  worst = fit.worst_stretch
  is_pile = worst.observed > worst.expected
  expect_counts(fit, observations, worst, has_low: is_pile, has_high: is_pile)

  // A stretch may end on either side of any value's end, or well inside or outside a range.
  model = model_of(fit.distribution)
  ends = observations.flat_map(each => {
    (low, high) = ends_of(each.value, model.family.kind())
    [low, high, low - 1.0, low / 2.0 + high / 2.0].filter(x => x.is_finite())
  })

  size = F64(observations.sum(each => each.count))
  surpluses = (ends + [-infinity, infinity]).flat_map(x => [false, true].map(includes_x => {
    count_below(model, observations, x, includes_x) - size * model.share(-infinity, x)
  }))

  var largest = 0.0
  for before in surpluses {
    for after in surpluses { largest = max(largest, after - before) }
  }

  expect (worst.observed - worst.expected).abs().is_near(largest, 1e-6)
}

test "no stretch is worse than the worst, and each bar has its own counts" (seed: u32, form: Form) {
  set_time_limit(120s)
  drawn = samples.generate(form, seed)
  kind = drawn.truth.family().kind()
  minimum = each(
    Minimum.absent,
    Minimum.estimated,
    Minimum.known(samples.minimum_under(drawn.observations, kind, seed)),
  )
  report = distfit.fit(drawn.observations, kind.families(), Options { ..few_points, minimum })
  for fit in report.ranking {
    expect_worst(fit, drawn.observations)
    for at, bar in fit.plots.histogram {
      is_last = at == fit.plots.histogram.size - 1
      expect_counts(fit, drawn.observations, bar, has_low: true, has_high: is_last)
    }
  }
}

test "a pile is found among thousands of different values, wherever it is" {
  var rng = random.new(4)
  center = each(-1.5, 0.0, 1.5)
  values = draw(:normal(0.0, 1.0), 5000, edit rng) + draw(:normal(center, 0.001), 300, edit rng)
  observations = each(distfit.exact(values), distfit.rounded(values.map(x => x.round_to(3)), 0.001))
  fit = distfit.fit(observations, [:normal], few_points).ranking[0]
  worst = fit.worst_stretch
  expect worst.low < center < worst.high and worst.observed > worst.expected + 250.0
  expect_counts(fit, observations, worst, has_low: true, has_high: true)
}
