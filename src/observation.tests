test can_produce {
  :normal, :exact(-5.0)         => true
  :lognormal, :exact(0.0)       => false
  :gamma, :exact(0.0)           => false
  :exponential, :exact(0.0)     => true
  :exponential, :exact(-0.1)    => false
  :exponential, :at_most(0.0)   => false
  :weibull, :rounded(0.0, 1.0)  => true
  :weibull, :between(-1.0, 0.0) => false
  :weibull, :at_least(-1.0)     => true
  :poisson, :exact(0.0)         => true
  :poisson, :exact(2.5)         => false
  :poisson, :exact(-1.0)        => false
  :poisson, :exact(1e300)       => true
  :poisson, :between(2.1, 3.0)  => true
  :poisson, :bin(2.1, 3.0)      => false
  :geometric, :at_most(0.0)     => true
  :geometric, :at_most(-0.5)    => false
}

test "a rounded value keeps its own number when only the top of its range rounds to it" {
  // Floats are twice as close together below a power of two as above it.
  (x, step) = each((1.0, 1.5e-16), (F64(1 << 52), 1.0))
  expect can_produce(:poisson, :rounded(x, step))
  expect span_of(Observation { value: :rounded(x, step) }, :discrete)
    == Span { low: x, high: x + 1.0, count: 1.0 }
}

test "a huge odd count that's rounded to the nearest 1 is still one count" {
  x = F64((1 << 52) + 1)
  expect span_of(Observation { value: :rounded(x, 1.0) }, :discrete)
    == Span { low: x, high: x + 1.0, count: 1.0 }
}

test "a rounded count stands for just the counts within half a step, at any size" (
  offset: u8,
  quarters: u8,
) {
  count = each(100, 1 << 50, 1 << 51, 1 << 52) + Int(offset)
  step = Int(quarters) + 1
  span = span_of(Observation { value: :rounded(F64(count), F64(step) / 4.0) }, :discrete)
  for distance in -40..=40 {
    expect (span.low <= F64(count + distance) < span.high) == (-step <= 8 * distance < step)
  }
}

// The ends are whole numbers of quarters, so that the answer can be found without floats.
test "a value's span has just the counts that it stands for" {
  for a in -9..=9 {
    for width in 1..=9 {
      (low, high) = (F64(a) / 4.0, F64(a + width) / 4.0)
      expect_counts(:exact(low), n => 4 * n == a)
      expect_counts(:rounded(low, high - low), n => 2 * a - width <= 8 * n < 2 * a + width)
      expect_counts(:between(low, high), n => a <= 4 * n <= a + width)
      expect_counts(:bin(low, high), n => a <= 4 * n < a + width)
      expect_counts(:at_least(low), n => a <= 4 * n)
      expect_counts(:at_most(low), n => 4 * n <= a)
    }
  }
}

fn expect_counts(value: Value, is_inside: fn(Int) -> Bool) {
  span = span_of(Observation { value }, :discrete)
  for n in 0..9 { expect (span.low <= F64(n) < span.high) == is_inside(n) }
  for family in Kind.discrete.families() {
    expect can_produce(family, value) == any n in 0..9 { is_inside(n) }
  }
}

const infinity = F64.infinity()

test flaw_of {
  Observation { value: :exact(F64.nan()) }             => :not_finite
  Observation { value: :at_least(infinity) }           => :not_finite
  Observation { value: :rounded(1.0, 0.0) }            => :bad_step
  Observation { value: :rounded(1.0, F64.nan()) }      => :bad_step
  Observation { value: :between(2.0, 1.0) }            => :empty_range
  Observation { value: :between(F64.nan(), 1.0) }      => :empty_range
  Observation { value: :between(infinity, infinity) }  => :empty_range
  Observation { value: :bin(1.0, 1.0) }                => :empty_range
  Observation { value: :exact(1.0), count: -1 }        => :negative_count
  Observation { value: :between(1.0, 1.0) }            => none
  Observation { value: :bin(1.0, infinity), count: 0 } => none
}

// 15 rounds up to 20, and 25 to 30.
expect span_of(Observation { value: :rounded(20.0, 10.0) }, :discrete)
  == Span { low: 15.0, high: 25.0, count: 1.0 }

// Only the top of this range rounds to the value, which is the minimum.
expect can_produce(:exponential, :rounded(1.0, 1.5e-16), 1.0)

test "only continuous families take a rounded value as its tick" {
  near = Observation { value: :rounded(20.05, 10.0) }
  expect span_of(near, :continuous) == Span { low: 15.0, high: 25.0, count: 1.0 }
  expect span_of(near, :discrete) == Span { low: 16.0, high: 26.0, count: 1.0 }
  expect can_produce(:poisson, near.value, 25.0) and not can_produce(:exponential, near.value, 25.0)
}
