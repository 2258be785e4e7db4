// The distributions of counts. Each is a negative binomial, whose variance is
// mean + dispersion × mean². The Poisson has a dispersion of 0, and the geometric has one of 1.
import ./special { Tails }

pub data Counting { mean: F64, dispersion: F64 }

// With this little dispersion, a float can't tell the variance from the mean.
fn Counting.is_poisson(self) -> Bool { @dispersion * max(@mean, 1.0) < 1e-17 }

// The same distribution counts the failures before `size` successes, in trials with these chances.
data Trials { size: F64, success: F64, failure: F64 }

fn Counting.trials(self) -> Trials {
  size = 1.0 / @dispersion
  Trials { size, success: size / (size + @mean), failure: @mean / (size + @mean) }
}

// Returns the logarithm of the probability of this count. Between whole numbers, it's a smooth
// curve.
pub fn Counting.ln_mass(self, count: F64) -> F64 {
  if count < 0.0 { return special.ln_zero }

  next = count + 1.0
  if @is_poisson() {
    return special.gamma_ln_kernel(next, @mean, next) - @mean.ln()
  }

  Trials { size, success, failure } = @trials()
  special.beta_ln_kernel(size, next, success, failure) - (count + size).ln() - failure.ln()
}

// Returns the probabilities of a count below x, and of one at or above it.
pub fn Counting.tails(self, x: F64) -> Tails {
  if x <= 0.0 { return special.all_above }

  count = x.ceil()
  if @is_poisson() { return special.gamma_tails(count, @mean, count).mirrored() }

  Trials { size, success, failure } = @trials()
  special.beta_tails(size, count, success, failure)
}
