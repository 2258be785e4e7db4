// The distributions of counts. Each is a negative binomial, whose variance is
// mean + dispersion × mean². The Poisson has a dispersion of 0, and the geometric has one of 1.
import ./arc { Arc }
import ./special { Tails }

pub data Counting { mean: F64, dispersion: F64 }

// With this little dispersion, a float can't tell the variance from the mean.
fn Counting.is_poisson(self) -> Bool { @dispersion * max(@mean, 1.0) < 1e-17 }

// The same distribution counts the failures before `size` successes, in trials with these chances.
data Trials { size: F64, success: F64, failure: F64 }

fn Counting.trials(self) -> Trials {
  size = 1.0 / @dispersion
  Trials { size, success: size / (size + @mean), failure: @mean / (size + @mean) }
}

// Returns the logarithm of the probability of this count. Between whole numbers, it's a smooth
// curve.
pub fn Counting.ln_mass(self, count: F64) -> F64 {
  if count < 0.0 { return special.ln_zero }

  next = count + 1.0
  if @is_poisson() {
    return special.gamma_ln_kernel(next, @mean, next) - @mean.ln()
  }

  Trials { size, success, failure } = @trials()
  special.beta_ln_kernel(size, next, success, failure) - (count + size).ln() - failure.ln()
}

// Returns the probabilities of a count below x, and of one at or above it.
pub fn Counting.tails(self, x: F64) -> Tails {
  if x <= 0.0 { return special.all_above }

  count = x.ceil()
  if @is_poisson() { return special.gamma_tails(count, @mean, count).mirrored() }

  Trials { size, success, failure } = @trials()
  special.beta_tails(size, count, success, failure)
}

// Up to this many counts are added up one by one.
const few_counts = 64.0

// Returns the logarithm of the probability of `width` counts from `low` up, or none unless their
// own probabilities are nearly the same.
pub fn Counting.ln_narrow(self, low: F64, width: F64) -> F64? {
  if low < 0.0 or width < 1.0 { return none }
  if width <= few_counts { @ln_by_adding(low, width) } else { @ln_by_gauss(low, width) }
}

fn Counting.ln_by_adding(self, low: F64, width: F64) -> F64? {
  // Adding up is exact, so it only asks that the middle third of the range be gentle.
  if not @is_gentle_around(low + (width - 1.0) / 2.0, reach: width / 6.0) { return none }

  var total = 1.0
  for at in reverse 0..Int(width) - 1 { total = 1.0 + total * (1.0 + @growth_after(low + F64(at))) }

  @ln_mass(low) + total.ln()
}

// Takes the counts' mean probability from five points among them.
fn Counting.ln_by_gauss(self, low: F64, width: F64) -> F64? {
  middle = low + (width - 1.0) / 2.0
  if not @is_gentle_around(middle, reach: width / 2.0) { return none }

  excess = gauss_points(width).sum(((offset, weight)) => {
    weight * (@ln_mass_ratio(middle, -offset).expm1() + @ln_mass_ratio(middle, offset).expm1())
  })

  @ln_mass(middle) + (width * (1.0 + excess)).ln()
}

fn Counting.is_gentle_around(self, middle: F64, reach: F64) -> Bool {
  arc = Arc {
    slope: @growth_after(middle) * reach,
    bend: -@curvature(middle) * reach * reach,
    skew: reach / middle,
  }

  arc.is_gentle()
}

// Returns how much more likely the next count is, as a part of this one's probability.
fn Counting.growth_after(self, count: F64) -> F64 {
  next = count + 1.0
  ((@mean - next) / @mean - @dispersion) / (1.0 / @mean + @dispersion) / next
}

// Returns the slope of ln(1 + growth), which is very nearly the second derivative of `ln_mass`.
fn Counting.curvature(self, count: F64) -> F64 {
  (@dispersion - 1.0) / (1.0 + count * @dispersion) / (count + 1.0)
}

// Returns ln_mass(count + distance) - ln_mass(count), for a count that's in the hundreds or more,
// and ten times the distance. That's a sum of ln(1 + growth), so this integrates its Taylor series,
// and adds the first of Euler and Maclaurin's corrections.
fn Counting.ln_mass_ratio(self, count: F64, distance: F64) -> F64 {
  start = count - 0.5
  (a, b) = (-distance / (start + 1.0 / @dispersion), -distance / (start + 1.0))

  // `gap` is b^n - a^n, which would lose its digits if it were found by subtracting. It shrinks
  // about tenfold each time, so this many terms are more than enough.
  first_gap = @curvature(start) * distance
  var total = @growth_after(start).log1p(), gap = first_gap, b_power = b
  for n in 1..40 {
    if (gap * distance).abs() <= 1e-15 { break }
    total += gap / F64(n * (n + 1))
    (gap, b_power) = (a * gap + b_power * first_gap, b_power * b)
  }

  total * distance + (@curvature(start) - @curvature(start + distance)) / 24.0
}

// Gauss's five-point rule, for a mean over this many whole numbers. Its points are the roots of
// Gram's polynomial. Returns each pair's distance from the middle, and the weight of either point.
// The middle has the rest of the weight.
fn gauss_points(width: F64) -> [(F64, F64); 2] {
  r = 1.0 / (width * width)
  (variance, fourth_moment) = ((1.0 - r) / 12.0, (1.0 - r) * (3.0 - 7.0 * r) / 240.0)
  center = 5.0 * (1.0 - 7.0 * r) / 36.0
  gap = (center * center - (15.0 - 230.0 * r + 407.0 * r * r) / 1008.0).sqrt()
  (near, far) = (center - gap, center + gap)
  [
    (width * near.sqrt(), (variance * far - fourth_moment) / (4.0 * gap * near)),
    (width * far.sqrt(), (fourth_moment - variance * near) / (4.0 * gap * far)),
  ]
}
