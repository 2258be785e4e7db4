// Most continuous families are a standard curve that's shifted and stretched, either along the
// values or along their logarithms.
import ./arc { Arc }
import ./special { Tails }

pub type Curve = normal | logistic | largest_extreme | smallest_extreme
pub type Axis = linear | logarithmic
pub data Placed { curve: Curve, axis: Axis, location: F64, scale: F64 }

pub fn Curve.ln_density(self, z: F64) -> F64 {
  if z.abs() == F64.infinity() { return special.ln_zero }
  match self {
    :normal => special.normal_ln_density(z)
    :logistic => -z.abs() - 2.0 * (-z.abs()).exp().log1p()
    :largest_extreme => -z - (-z).exp()
    :smallest_extreme => z - z.exp()
  }
}

fn Curve.tails(self, z: F64) -> Tails {
  match self {
    :normal => special.normal_tails(z)
    :logistic => {
      ln_inner = -(-z.abs()).exp().log1p()
      Tails { ln_below: ln_inner + min(z, 0.0), ln_above: ln_inner - max(z, 0.0) }
    }
    :largest_extreme => smallest_extreme_tails(-z).mirrored()
    :smallest_extreme => smallest_extreme_tails(z)
  }
}

fn smallest_extreme_tails(z: F64) -> Tails {
  // Far to the left, the probability below is e^z to every digit, and that would underflow.
  ln_above = -z.exp()
  Tails { ln_below: if z < -40.0 { z } else { special.ln_complement(ln_above) }, ln_above }
}

// Returns the logarithm of the density at z + distance, divided by that at z. It keeps its digits
// however far z is into the upper tail.
pub fn Curve.ln_density_ratio(self, z: F64, distance: F64) -> F64 {
  match self {
    :normal => -distance * (z + distance / 2.0)
    :logistic => -distance - 2.0 * ((-z - distance).exp().log1p() - (-z).exp().log1p())
    :largest_extreme => -distance - (-z).exp() * (-distance).expm1()
    :smallest_extreme => distance - z.exp() * distance.expm1()
  }
}

// The same, for the probability above z, divided by the density at z.
pub fn Curve.ln_mills_ratio(self, z: F64) -> F64 {
  match self {
    :normal => special.mills_ratio(z).ln()
    :logistic => (-z).exp().log1p()
    :largest_extreme => if z > 40.0 { 0.0 } else { ((-z).exp().expm1() / (-z).exp()).ln() }
    :smallest_extreme => -z
  }
}

// A range that's shorter than this on a standard curve is narrow.
const narrow_length = 0.2

// Returns the mean density within `reach` of z, divided by that at z. Returns none unless that
// range is narrow, and the density changes little across it.
pub fn Curve.mean_density_ratio(self, z: F64, reach: F64) -> F64? {
  if not (F64.smallest_normal() < reach < narrow_length / 2.0) { return none }
  match self {
    :normal => Arc { slope: -z * reach, bend: reach * reach }.mean_density_ratio()
    :logistic => {
      (sinh, cosh_less_one) = hyperbolic(reach)
      sinh / reach / (1.0 + cosh_less_one / (1.0 + z.cosh()))
    }
    :largest_extreme => smallest_extreme_mean_density_ratio(-z, reach)
    :smallest_extreme => smallest_extreme_mean_density_ratio(z, reach)
  }
}

fn smallest_extreme_mean_density_ratio(z: F64, reach: F64) -> F64? {
  hazard = z.exp()
  if not (F64.smallest_normal() < hazard * reach < 0.25) { return none }

  (sinh, cosh_less_one) = hyperbolic(reach)
  (-hazard * cosh_less_one).exp() * (hazard * sinh).sinh() / (hazard * reach)
}

// Returns sinh(x) and cosh(x) - 1, which keep their digits when x is tiny.
fn hyperbolic(x: F64) -> (F64, F64) {
  growth = x.expm1()
  cosh_less_one = growth * growth / (2.0 * (growth + 1.0))
  (growth - cosh_less_one, cosh_less_one)
}

fn Curve.quantile(self, share: F64) -> F64 {
  match self {
    :normal => special.normal_quantile(share)
    :logistic => share.ln() - (-share).log1p()
    :largest_extreme => -(-share.ln()).ln()
    :smallest_extreme => (-(-share).log1p()).ln()
  }
}

pub fn Placed.ln_density(self, x: F64) -> F64 {
  if @axis == :linear {
    return @curve.ln_density((x - @location) / @scale) - @scale.ln()
  }

  if x <= 0.0 { return special.ln_zero }

  ln_x = x.ln()
  @curve.ln_density((ln_x - @location) / @scale) - @scale.ln() - ln_x
}

pub fn Placed.tails(self, x: F64) -> Tails {
  if @axis == :linear { return @curve.tails((x - @location) / @scale) }
  if x <= 0.0 { special.all_above } else { @curve.tails((x.ln() - @location) / @scale) }
}

pub fn Placed.ln_narrow(self, low: F64, width: F64) -> F64? {
  // This turns a wide range away before it has cost any logarithms.
  is_linear = @axis == :linear
  if not (width < narrow_length * @scale * (if is_linear { 1.0 } else { low })) { return none }

  (start, length) = if is_linear { (low, width) } else { (low.ln(), (width / low).log1p()) }
  reach = length / @scale / 2.0
  z = (start - @location) / @scale + reach
  mean_ratio = try @curve.mean_density_ratio(z, reach)
  @curve.ln_density(z) + (2.0 * reach * mean_ratio).ln()
}

pub fn Placed.quantile(self, share: F64) -> F64 {
  position = @location + @scale * @curve.quantile(share)
  if @axis == :linear { position } else { position.exp() }
}
