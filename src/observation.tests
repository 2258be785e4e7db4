test can_produce {
  :normal, :exact(-5.0)         => true
  :lognormal, :exact(0.0)       => false
  :gamma, :exact(0.0)           => false
  :exponential, :exact(0.0)     => true
  :exponential, :exact(-0.1)    => false
  :exponential, :at_most(0.0)   => false
  :weibull, :rounded(0.0, 1.0)  => true
  :weibull, :between(-1.0, 0.0) => false
  :weibull, :at_least(-1.0)     => true
  :poisson, :exact(0.0)         => true
  :poisson, :exact(2.5)         => false
  :poisson, :exact(-1.0)        => false
  :poisson, :exact(1e300)       => true
  :poisson, :between(2.1, 3.0)  => true
  :poisson, :bin(2.1, 3.0)      => false
  :geometric, :at_most(0.0)     => true
  :geometric, :at_most(-0.5)    => false
}

const infinity = F64.infinity()

test flaw_of {
  Observation { value: :exact(F64.nan()) }             => :not_finite
  Observation { value: :at_least(infinity) }           => :not_finite
  Observation { value: :rounded(1.0, 0.0) }            => :bad_step
  Observation { value: :rounded(1.0, F64.nan()) }      => :bad_step
  Observation { value: :between(2.0, 1.0) }            => :empty_range
  Observation { value: :between(F64.nan(), 1.0) }      => :empty_range
  Observation { value: :between(infinity, infinity) }  => :empty_range
  Observation { value: :bin(1.0, 1.0) }                => :empty_range
  Observation { value: :exact(1.0), count: -1 }        => :negative_count
  Observation { value: :between(1.0, 1.0) }            => none
  Observation { value: :bin(1.0, infinity), count: 0 } => none
}

// 15 rounds up to 20, and 25 to 30.
expect span_of(Observation { value: :rounded(20.0, 10.0) }, :discrete)
  == Span { low: 15.0, high: 25.0, count: 1.0 }
