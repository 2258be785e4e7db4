// How a distribution's probabilities are worked out.
import ./counting { Counting }
import ./cut_off { CutOff }
import ./special { Tails }
import ./standard { Placed }

// The form measures values from `origin`.
pub data Formula { form: Form, origin: F64 }

// Several families share each form.
pub type Form = placed(Placed) | gamma(shape: F64, mean: F64) | counting(Counting) | cut_off(CutOff)

pub fn Formula.ln_density(self, x: F64) -> F64 { @form.ln_density(x - @origin) }

pub fn Form.ln_density(self, x: F64) -> F64 {
  match self {
    :placed(placed) => placed.ln_density(x)
    :gamma(shape, mean) if shape == 1.0 and x >= 0.0 => -x / mean - mean.ln()
    :gamma(shape, mean) if x > 0.0 => special.gamma_ln_kernel(shape, x, mean) - x.ln()
    :gamma(_, _) => special.ln_zero
    :counting(counting) => counting.ln_mass(x)
    :cut_off(curve) => curve.ln_density(x)
  }
}

// Returns the probabilities of a value below x, and of one at or above it. x may be infinite.
pub fn Formula.tails(self, x: F64) -> Tails { @form.tails(x - @origin) }

fn Form.tails(self, x: F64) -> Tails {
  if x == F64.infinity() { return special.all_below }
  match self {
    :placed(placed) => placed.tails(x)
    :gamma(shape, mean) if x > 0.0 => special.gamma_tails(shape, x, mean)
    :gamma(_, _) => special.all_above
    :counting(counting) => counting.tails(x)
    :cut_off(curve) => curve.tails(x)
  }
}

// Returns the logarithm of the probability of a range, or none unless it's so narrow that the
// density changes little across it.
pub fn Form.ln_narrow(self, low: F64, width: F64) -> F64? {
  match self {
    :placed(placed) => placed.ln_narrow(low, width)
    :gamma(shape, mean) if low > 0.0 => special.gamma_ln_narrow(shape, low, width, mean)
    :gamma(_, _) => none
    :counting(counting) => counting.ln_narrow(low, width)
    :cut_off(curve) => curve.ln_narrow(low, width)
  }
}
