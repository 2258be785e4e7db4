import random
import ../tests/support/helpers { agrees, draw, exactly, seen, typical }
import ./distribution { Distribution, formula_of }
import ./observation { Observation }

fn worst(distribution: Distribution, observations: [Observation]) -> Stretch {
  sample = Sample.new(observations, distribution.family().kind())
  Comparison.new(formula_of(distribution), sample).worst_stretch()
}

test "a pile of values is the worst stretch, and so is a hole" {
  normal = Distribution.normal(0.0, 1.0)
  pile = worst(normal, exactly([-1.0, 0.5, 0.51, 0.52, 0.53, 1.5]))
  expect (pile.low, pile.high, pile.observed) == (0.5, 0.53, 4.0)

  hole = worst(normal, exactly([-2.0, -1.5, -1.0, 1.0, 1.5, 2.0]))
  expect (hole.low, hole.high, hole.observed) == (-1.0, 1.0, 0.0)
  expect agrees(hole.expected, 6.0 * 0.6826894921370859, 1e-12)
}

test "a stretch never cuts a bin in two" {
  bins = [seen(:bin(0.0, 1.0), 10), seen(:bin(1.0, 3.0), 70), seen(:at_least(3.0), 20)]
  found = worst(:exponential(2.0), bins)
  expect (found.low, found.high, found.observed) == (1.0, 3.0, 70.0)
}

test "too many zeros make a stretch of one count" {
  counts = [seen(:exact(0.0), 30), seen(:exact(1.0), 5), seen(:between(2.0, 9.0), 65)]
  found = worst(:poisson(3.0), counts)
  expect found.low == 0.0 and found.high == 0.0 and found.observed == 30.0
}

test "no stretch is worse than the worst, by trying them all" (seed: u32, size: u8) {
  distribution = each(typical)
  var rng = random.new(seed)
  values = draw(typical[rng.below(3) + 8], Int(size % 12) + 1, edit rng)
  found = worst(distribution, exactly(values))

  // Every stretch that matters ends just beside a value, or beyond them all.
  ends = values.flat_map(x => [x - 1e-9, x + 1e-9]) + [-1e9, 1e9]
  var largest = 0.0
  for low in ends {
    for high in ends.filter(end => end > low) {
      expected = F64(values.size) * (distribution.cumulative(high) - distribution.cumulative(low))
      largest = max(largest, (F64(values.count(x => low < x < high)) - expected).abs())
    }
  }

  expect (found.observed - found.expected).abs().is_near(largest, 1e-6)

  includes_ends = found.observed > found.expected or distribution.family().kind() == :discrete
  inside = values.count(x => if includes_ends {
    found.low <= x <= found.high
  } else {
    found.low < x < found.high
  })

  expect found.observed == F64(inside)
}

test "one exact value among many binned ones doesn't draw them all to itself" {
  // These are about the counts that the distribution expects.
  bins = [seen(:bin(0.0, 1.0), 632), seen(:bin(1.0, 2.0), 233), seen(:at_least(2.0), 135)]
  found = worst(:exponential(1.0), bins[..] + exactly([0.4, 2.5]))
  expect (found.observed - found.expected).abs() < 2.0
}

test "ranges are split as a plain sum over them would be" (ranges: List<(u8, u8)>, at: u8) {
  // Most of these ranges are so far out that their probabilities underflow.
  formula = formula_of(:normal(3.0, each(1.0, 50.0)))
  spans = ranges.map(((low, width)) => (F64(low), F64(low) + F64(width) + 1.0))
  sample = Sample.new(spans.map(((low, high)) => seen(:bin(low, high))), :continuous)
  x = F64(at) + each(0.0, 0.01)
  expected = spans.sum(((low, high)) => {
    if x <= low { return 0.0 }
    (ln_probability(formula, low, min(x, high)) - ln_probability(formula, low, high)).exp()
  })

  expect Comparison.new(formula, sample).cut_below(x).observed.is_near(expected, 1e-8)
}

test "a stretch far up the tail keeps its tiny expected count" {
  sample = Sample.new(exactly([1.0]), :continuous)
  comparison = Comparison.new(formula_of(:exponential(1.0)), sample)
  far = comparison.stretch(comparison.cut_below(100.0), comparison.cut_below(F64.infinity()))
  expect agrees(far.expected, F64(-100).exp(), 1e-13)
}

test "a stretch of counts doesn't reach below the minimum" {
  sample = Sample.new(exactly([7.0, 9.0]), :discrete)
  comparison = Comparison.new(formula_of(:moved(:poisson(1.0), 7.0)), sample)
  found = comparison.stretch(comparison.cut_below(-F64.infinity()), comparison.cut_below(9.0))
  expect (found.low, found.high, found.observed) == (7.0, 8.0, 1.0)
}
