// The special functions behind the distributions. They work in logarithms, so that an observation
// far out in a tail gets a tiny probability, and isn't mistaken for one that can't happen.
import math { tau }
import ./arc { Arc }

// The logarithms of the probabilities on the two sides of a point. Each is kept, because a tiny one
// can't be recovered by subtracting the other from 1.
pub data Tails { ln_below: F64, ln_above: F64 }

pub const ln_zero = -F64.infinity()
pub const ln_sqrt_tau = 0.5 * F64(tau).ln()
pub const all_above = Tails { ln_below: ln_zero, ln_above: 0.0 }
pub const all_below = Tails { ln_below: 0.0, ln_above: ln_zero }

// Rounding can leave a probability just over 1, which counts as 1.
pub fn tails_from_below(ln_below: F64) -> Tails {
  if ln_below >= 0.0 { all_below } else { Tails { ln_below, ln_above: ln_complement(ln_below) } }
}

pub fn tails_from_above(ln_above: F64) -> Tails { tails_from_below(ln_above).mirrored() }

pub fn Tails.mirrored(self) -> Tails { Tails { ln_below: @ln_above, ln_above: @ln_below } }

// Returns ln(1 - p), given ln(p).
pub fn ln_complement(ln_p: F64) -> F64 {
  if ln_p > -0.7 { (-ln_p.expm1()).ln() } else { (-ln_p.exp()).log1p() }
}

// Returns ln(a + b), given ln(a) and ln(b).
pub fn ln_sum(ln_a: F64, ln_b: F64) -> F64 {
  (lesser, greater) = (min(ln_a, ln_b), max(ln_a, ln_b))
  if lesser == ln_zero { greater } else { greater + (lesser - greater).exp().log1p() }
}

// Returns ln(x / y), even if the quotient is too large or too small for a float.
pub fn ln_ratio(x: F64, y: F64) -> F64 {
  ratio = x / y
  if F64.smallest_normal() <= ratio <= F64.max_value() { ratio.ln() } else { x.ln() - y.ln() }
}

pub fn normal_ln_density(z: F64) -> F64 { -0.5 * z * z - ln_sqrt_tau }

pub fn normal_tails(z: F64) -> Tails {
  distance = z.abs()

  // erfc underflows at a distance of about 38.
  outer = tails_from_above(
    if distance < 30.0 {
      (0.5 * (distance / F64(2).sqrt()).erfc()).ln()
    } else {
      normal_ln_density(distance) + far_mills_ratio(distance).ln()
    }
  )

  if z < 0.0 { outer.mirrored() } else { outer }
}

// Returns the z that has this share of the standard normal distribution below it.
pub fn normal_quantile(share: F64) -> F64 {
  if share == 0.5 { return 0.0 }

  // Newton's method on the logarithm of the tail, which is concave, closes in from this start.
  ln_tail = min(share, 1.0 - share).ln()
  var z = (-2.0 * ln_tail).sqrt()
  for _ in 0..8 { z += (normal_tails(z).ln_above - ln_tail) * mills_ratio(z) }
  if share < 0.5 { -z } else { z }
}

// Returns the standard normal's probability above z, divided by its density at z.
pub fn mills_ratio(z: F64) -> F64 {
  if z < 30.0 {
    (normal_tails(z).ln_above - normal_ln_density(z)).exp()
  } else {
    far_mills_ratio(z)
  }
}

// Laplace's continued fraction, which needs only a few terms beyond z = 30.
fn far_mills_ratio(z: F64) -> F64 {
  var fraction = z
  for term in reverse 1..9 { fraction = z + F64(term) / fraction }
  1.0 / fraction
}

// Returns what Stirling's formula leaves out of ln(gamma(a)).
fn stirling_error(a: F64) -> F64 {
  if a < 20.0 { return a.ln_gamma() - (a - 0.5) * a.ln() + a - ln_sqrt_tau }
  r = 1.0 / (a * a)
  (1.0 / 12.0 - r * (1.0 / 360.0 - r * (1.0 / 1260.0 - r * (1.0 / 1680.0 - r / 1188.0)))) / a
}

// Returns t - 1 - ln(t) for t = x / y, which is 0 when they're equal and positive otherwise.
pub fn deviance(x: F64, y: F64) -> F64 { x / y - 1.0 - ln_ratio(x, y) }

// Returns ln(y^a e^-y / gamma(a)) for y = a x / mean. Written that way, the terms would cancel when
// a is large, so this uses Loader's form.
pub fn gamma_ln_kernel(a: F64, x: F64, mean: F64) -> F64 {
  0.5 * a.ln() - ln_sqrt_tau - stirling_error(a) - a * deviance(x, mean)
}

// Returns the logarithm of the probability of a range above 0, or none unless it's narrow.
pub fn gamma_ln_narrow(shape: F64, low: F64, width: F64, mean: F64) -> F64? {
  middle = low + width / 2.0
  (skew, ratio) = (width / middle / 2.0, middle / mean)
  if skew < F64.smallest_normal() { return none }

  slope = (shape * (1.0 - ratio) - 1.0) * skew
  mean_ratio = try Arc { slope, bend: shape * ratio * skew * skew, skew }.mean_density_ratio()
  gamma_ln_kernel(shape, middle, mean) + (2.0 * skew * mean_ratio).ln()
}

// Below this shape, a lower tail is so near 1 that its logarithm would be lost in rounding, and the
// upper tail with it. That logarithm is proportional to the shape, so it's scaled down from here.
const tiny_shape = 1e-7

// Returns the tails at a positive x of the gamma distribution with this shape and mean.
pub fn gamma_tails(shape: F64, x: F64, mean: F64) -> Tails {
  ratio = x / mean
  if shape > 1e4 and ratio.is_near(1.0, 0.05) { return large_gamma_tails(shape, ratio) }

  y = shape * ratio
  if y == F64.infinity() { return all_below }

  if shape < tiny_shape and y < shape + 1.0 {
    ln_below = gamma_ln_kernel(tiny_shape, x, mean / shape * tiny_shape)
      + ln_ratio(gamma_series(tiny_shape, y), tiny_shape)
    return tails_from_below(ln_below * (shape / tiny_shape))
  }

  ln_kernel = gamma_ln_kernel(shape, x, mean)
  if y < shape + 1.0 {
    return tails_from_below(ln_kernel + ln_ratio(gamma_series(shape, y), shape))
  }

  fraction = continued_fraction(y - shape + 1.0, n => (n * (shape - n), y - shape + 1.0 + 2.0 * n))
  tails_from_above(ln_kernel - fraction.ln())
}

// Sums y^n / ((a + 1) … (a + n)). Where `gamma_tails` uses it, it takes under 1,000 terms.
fn gamma_series(a: F64, y: F64) -> F64 {
  var term = 1.0, total = 1.0
  for n in 1..max_terms {
    term *= y / (a + F64(n))
    total += term
    if term <= total * 1e-17 { return total }
  }

  F64.nan()
}

// Temme's expansion, for the middle of a distribution where the series would be slow.
fn large_gamma_tails(shape: F64, ratio: F64) -> Tails {
  eta = (2.0 * max(deviance(ratio, 1.0), 0.0)).sqrt().copysign(ratio - 1.0)
  first = polynomial(eta, [-1.0 / 3.0, 1.0 / 12.0, -2.0 / 135.0, 1.0 / 864.0, 1.0 / 2835.0])
  second = polynomial(eta, [-1.0 / 540.0, -1.0 / 288.0, 1.0 / 378.0])
  correction = (first + second / shape) / shape.sqrt()
  z = eta * shape.sqrt()
  if z < 0.0 {
    tails_from_below(normal_ln_density(z) + (mills_ratio(-z) - correction).ln())
  } else {
    tails_from_above(normal_ln_density(z) + (mills_ratio(z) + correction).ln())
  }
}

// Returns ln(x^a y^b / beta(a, b)) in Loader's form. y is 1 - x, which is passed in so that it
// keeps its digits when it's tiny.
pub fn beta_ln_kernel(a: F64, b: F64, x: F64, y: F64) -> F64 {
  total = a + b
  0.5 * (ln_ratio(a, total) + b.ln())
    - ln_sqrt_tau
    + stirling_error(total)
    - stirling_error(a)
    - stirling_error(b)
    - a * deviance(x, a / total)
    - b * deviance(y, b / total)
}

// Returns the tails at x of the beta distribution. y is 1 - x.
pub fn beta_tails(a: F64, b: F64, x: F64, y: F64) -> Tails {
  // In the middle of a distribution this narrow, the fraction is slow, and a shifted normal is as
  // accurate.
  if min(a, b) > 1e10 {
    total = a + b
    z = (2.0 * max(a * deviance(x, a / total) + b * deviance(y, b / total), 0.0)).sqrt()
    shift = (b - a) / total / (3.0 * (a / total * b).sqrt())
    if z < 3.0 { return normal_tails(z.copysign(b * x - a * y) + shift) }
  }

  if (a + 1.0) * y > (b + 1.0) * x {
    tails_from_below(beta_ln_below(max(a, tiny_shape), b, x, y) * min(a / tiny_shape, 1.0))
  } else {
    tails_from_above(beta_ln_below(b, a, y, x))
  }
}

// DiDonato and Morris's continued fraction. Unlike the usual one, it stays accurate for a huge a.
fn beta_ln_below(a: F64, b: F64, x: F64, y: F64) -> F64 {
  lead = a * y - b * x + 1.0
  fraction = continued_fraction(lead * (a / (a + 1.0)), n => {
    span = a + (2.0 * n - 1.0)
    step = n * (b - n) * x / span
    (
      step * x * (a + b + (n - 1.0)) * ((a + (n - 1.0)) / span),
      n + step + (lead + n * (1.0 + y)) * ((a + n) / (span + 2.0)),
    )
  })

  beta_ln_kernel(a, b, x, y) - fraction.ln()
}

// The coefficients begin with the constant term.
fn polynomial(x: F64, coefficients: [F64]) -> F64 {
  var total = 0.0
  for coefficient in reverse coefficients { total = total * x + coefficient }
  total
}

// A series or a fraction that hasn't settled after this many terms gives NaN, and not a wrong
// number.
const max_terms = 10_000_000

// Evaluates b0 + a1 / (b1 + a2 / (b2 + …)) by Lentz's method. `terms(n)` returns (an, bn).
fn continued_fraction(b0: F64, terms: fn(F64) -> (F64, F64)) -> F64 {
  var value = b0, upper = b0, lower = 0.0
  for n in 1..max_terms {
    (a, b) = terms(F64(n))
    lower = 1.0 / (b + a * lower)
    upper = b + a / upper
    value *= upper * lower
    if value.is_nan() or (upper * lower).is_near(1.0, 1e-15) { return value }
  }

  F64.nan()
}
