// How a density f changes across a range, as t runs from -1 at one end to 1 at the other.
//
// For the normal and the gamma, f'(t) / f(t) is exactly (slope - bend × t) / (1 + skew × t), which
// is Pearson's equation.
pub data Arc { slope: F64, bend: F64, skew: F64 = 0.0 }

// Across any other arc, the tails at the two ends differ enough to be subtracted.
pub fn Arc.is_gentle(self) -> Bool {
  @slope.abs() < 0.25 and @bend.abs() < 0.01 and @skew.abs() < 0.1
}

// Returns the mean of f(t) / f(0), or none unless the arc is gentle. The equation gives each term
// of Taylor's series from the two before it, and the odd ones cancel over the range.
pub fn Arc.mean_density_ratio(self) -> F64? {
  if not @is_gentle() { return none }

  // The terms soon shrink tenfold each, so this many are more than enough.
  var odd = 0.0, even = 1.0, total = 1.0
  for terms in 0..40 by 2 {
    power = F64(terms)
    odd = ((@slope - @skew * power) * even - @bend * odd) * (1.0 / (power + 1.0))
    even = ((@slope - @skew * (power + 1.0)) * odd - @bend * even) * (1.0 / (power + 2.0))
    total += even / (power + 3.0)
    if odd.abs() + even.abs() <= 1e-16 { break }
  }

  total
}
