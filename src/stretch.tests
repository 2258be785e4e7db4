import random
import ../distfit { Fit, Minimum, Options }
import ../tests/support/helpers { agrees, draw, exactly, seen, typical }
import ../tests/support/samples { Form, few_points }
import ../tests/support/textbook { Model, ends_of, model_of }
import ./distribution { Distribution, formula_of }
import ./observation { Observation }

const infinity = F64.infinity()

fn worst_of(distribution: Distribution, observations: [Observation]) -> Stretch {
  sample = Sample.new(observations, distribution.family().kind())
  Comparison.new(formula_of(distribution), sample).worst_stretch()
}

test "a pile of values is the worst stretch, and so is a hole" {
  normal = Distribution.normal(0.0, 1.0)
  pile = worst_of(normal, exactly([-1.0, 0.5, 0.51, 0.52, 0.53, 1.5]))
  expect (pile.low, pile.high, pile.observed) == (0.5, 0.53, 4.0)

  hole = worst_of(normal, exactly([-2.0, -1.5, -1.0, 1.0, 1.5, 2.0]))
  expect (hole.low, hole.high, hole.observed) == (-1.0, 1.0, 0.0)
  expect agrees(hole.expected, 6.0 * 0.6826894921370859, 1e-12)
}

test "a stretch never cuts a bin in two" {
  bins = [seen(:bin(0.0, 1.0), 10), seen(:bin(1.0, 3.0), 70), seen(:at_least(3.0), 20)]
  found = worst_of(:exponential(2.0), bins)
  expect (found.low, found.high, found.observed) == (1.0, 3.0, 70.0)
}

test "too many zeros make a stretch of one count" {
  counts = [seen(:exact(0.0), 30), seen(:exact(1.0), 5), seen(:between(2.0, 9.0), 65)]
  found = worst_of(:poisson(3.0), counts)
  expect found.low == 0.0 and found.high == 0.0 and found.observed == 30.0
}

test "no stretch is worse than the worst, by trying them all" (seed: u32, size: u8) {
  distribution = each(typical)
  var rng = random.new(seed)
  values = draw(typical[rng.below(3) + 8], Int(size % 12) + 1, edit rng)
  found = worst_of(distribution, exactly(values))

  // Every stretch that matters ends just beside a value, or beyond them all.
  ends = values.flat_map(x => [x - 1e-9, x + 1e-9]) + [-1e9, 1e9]
  var largest = 0.0
  for low in ends {
    for high in ends.filter(end => end > low) {
      expected = F64(values.size) * (distribution.cumulative(high) - distribution.cumulative(low))
      largest = max(largest, (F64(values.count(x => low < x < high)) - expected).abs())
    }
  }

  expect (found.observed - found.expected).abs().is_near(largest, 1e-6)

  includes_ends = found.observed > found.expected or distribution.family().kind() == :discrete
  inside = values.count(x => if includes_ends {
    found.low <= x <= found.high
  } else {
    found.low < x < found.high
  })

  expect found.observed == F64(inside)
}

test "one exact value among many binned ones doesn't draw them all to itself" {
  // These are about the counts that the distribution expects.
  bins = [seen(:bin(0.0, 1.0), 632), seen(:bin(1.0, 2.0), 233), seen(:at_least(2.0), 135)]
  found = worst_of(:exponential(1.0), bins[..] + exactly([0.4, 2.5]))
  expect (found.observed - found.expected).abs() < 2.0
}

test "ranges are split as a plain sum over them would be" (ranges: List<(u8, u8)>, at: u8) {
  // Most of these ranges are so far out that their probabilities underflow.
  formula = formula_of(:normal(3.0, each(1.0, 50.0)))
  spans = ranges.map(((low, width)) => (F64(low), F64(low) + F64(width) + 1.0))
  sample = Sample.new(spans.map(((low, high)) => seen(:bin(low, high))), :continuous)
  x = F64(at) + each(0.0, 0.01)
  expected = spans.sum(((low, high)) => {
    if x <= low { return 0.0 }
    (ln_probability(formula, low, min(x, high)) - ln_probability(formula, low, high)).exp()
  })

  expect Comparison.new(formula, sample).cut_below(x).observed.is_near(expected, 1e-8)
}

test "a stretch far up the tail keeps its tiny expected count" {
  sample = Sample.new(exactly([1.0]), :continuous)
  comparison = Comparison.new(formula_of(:exponential(1.0)), sample)
  far = comparison.stretch(comparison.cut_below(100.0), comparison.cut_below(F64.infinity()))
  expect agrees(far.expected, F64(-100).exp(), 1e-13)
}

test "a stretch of counts doesn't reach below the minimum" {
  sample = Sample.new(exactly([7.0, 9.0]), :discrete)
  comparison = Comparison.new(formula_of(:moved(:poisson(1.0), 7.0)), sample)
  found = comparison.stretch(comparison.cut_below(-F64.infinity()), comparison.cut_below(9.0))
  expect (found.low, found.high, found.observed) == (7.0, 8.0, 1.0)
}

// Counts the values that are below x, and if asked, those exactly on it. A range is split as the
// model would split it.
fn count_below(model: Model, observations: [Observation], x: F64, includes_x: Bool) -> F64 {
  observations.filter(each => each.count > 0).sum(each => {
    (low, high) = ends_of(each.value, model.family.kind())
    part = if low == high {
      if low < x or (low == x and includes_x) { 1.0 } else { 0.0 }
    } else if x <= low {
      0.0
    } else {
      model.share(low, min(x, high)) / model.share(low, high)
    }

    F64(each.count) * part
  })
}

// Checks that a stretch's two counts belong to its ends. For a continuous family, the flags say
// whether an exact value on each end is inside it.
fn expect_counts(
  fit: Fit,
  observations: [Observation],
  stretch: Stretch,
  has_low: Bool,
  has_high: Bool,
) {
  model = model_of(fit.distribution)
  end = if fit.family.kind() == :discrete { stretch.high + 1.0 } else { stretch.high }
  observed = count_below(model, observations, end, has_high)
    - count_below(model, observations, stretch.low, not has_low)
  size = F64(observations.sum(each => each.count))
  expect stretch.observed.is_near(observed, 1e-6)
  expect stretch.expected.is_near(size * model.share(stretch.low, end), 1e-6)
}

fn expect_worst(fit: Fit, observations: [Observation]) {
  worst = fit.worst_stretch
  is_pile = worst.observed > worst.expected
  expect_counts(fit, observations, worst, has_low: is_pile, has_high: is_pile)

  // A stretch may end on either side of any value's end, or well inside or outside a range.
  model = model_of(fit.distribution)
  ends = observations.flat_map(each => {
    (low, high) = ends_of(each.value, model.family.kind())
    [low, high, low - 1.0, low / 2.0 + high / 2.0].filter(x => x.is_finite())
  })

  size = F64(observations.sum(each => each.count))
  surpluses = (ends + [-infinity, infinity]).flat_map(x => [false, true].map(includes_x => {
    count_below(model, observations, x, includes_x) - size * model.share(-infinity, x)
  }))

  var largest = 0.0
  for before in surpluses {
    for after in surpluses { largest = max(largest, after - before) }
  }

  expect (worst.observed - worst.expected).abs().is_near(largest, 1e-6)
}

test "no stretch is worse than the worst, and each bar has its own counts" (seed: u32, form: Form) {
  set_time_limit(120s)
  drawn = samples.generate(form, seed)
  kind = drawn.truth.family().kind()
  minimum = each(
    Minimum.absent,
    Minimum.estimated,
    Minimum.known(samples.minimum_under(drawn.observations, kind, seed)),
  )
  report = distfit.fit(drawn.observations, kind.families(), Options { ..few_points, minimum })
  for fit in report.ranking {
    expect_worst(fit, drawn.observations)
    for at, bar in fit.plots.histogram {
      is_last = at == fit.plots.histogram.size - 1
      expect_counts(fit, drawn.observations, bar, has_low: true, has_high: is_last)
    }
  }
}

test "a pile is found among thousands of different values, wherever it is" {
  var rng = random.new(4)
  center = each(-1.5, 0.0, 1.5)
  values = draw(:normal(0.0, 1.0), 5000, edit rng) + draw(:normal(center, 0.001), 300, edit rng)
  observations = each(distfit.exact(values), distfit.rounded(values.map(x => x.round_to(3)), 0.001))
  fit = distfit.fit(observations, [:normal], few_points).ranking[0]
  worst = fit.worst_stretch
  expect worst.low < center < worst.high and worst.observed > worst.expected + 250.0
  expect_counts(fit, observations, worst, has_low: true, has_high: true)
}

test "a fit's worst stretch finds a second hump" {
  var rng = random.new(2)
  values = draw(:gamma(2.0, 3.0), 900, edit rng) + draw(:normal(15.0, 0.2), 100, edit rng)
  worst = distfit.fit(exactly(values), [:gamma]).ranking[0].worst_stretch
  expect 14.0 < worst.low < 15.0 < worst.high < 16.0 and worst.observed > worst.expected + 70.0
}
