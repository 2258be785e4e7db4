// How likely a distribution makes some observations.
import math { ExactSum }
import ./distribution { Distribution, formula_of }
import ./formula { Formula }
import ./observation { Observation, can_produce, span_of }
import ./span { Span }
import ./special { ln_complement, ln_sum, ln_zero }

// Adds up the logarithms of each exact value's density and each range's probability. The sum is
// exact, so the observations' order can't change it.
pub fn log_likelihood(distribution: Distribution, observations: [Observation]) -> F64 {
  (family, minimum) = (distribution.family(), distribution.minimum())
  formula = formula_of(distribution)
  var total = ExactSum.new()
  for observation in observations {
    if observation.count == 0 { continue }
    if not can_produce(family, observation.value, minimum) { return ln_zero }

    span = span_of(observation, family.kind())
    total.add_product(span.count, ln_likelihood_of(formula, span))
  }

  total.value()
}

pub fn ln_likelihood_of(formula: Formula, span: Span) -> F64 {
  if span.is_point() {
    formula.ln_density(span.low)
  } else {
    ln_probability(formula, span.low, span.high)
  }
}

// Returns the logarithm of the probability of a value that's at least `low` and below `high`.
pub fn ln_probability(formula: Formula, low: F64, high: F64) -> F64 {
  if formula.form is :counting(counting) and high - low == 1.0 {
    return counting.ln_mass(low - formula.origin)
  }

  // A narrow range's two tails share most of their digits. Their difference would have far more
  // rounding error than the searches allow for, and they'd spend their time chasing it.
  if formula.form.ln_narrow(low - formula.origin, high - low) is some(ln_narrow) {
    return ln_narrow
  }

  // The probability is the difference of two tails, and the smaller pair has more digits to give.
  (start, end) = (formula.tails(low), formula.tails(high))
  (outer, inner) = if end.ln_below < start.ln_above {
    (end.ln_below, start.ln_below)
  } else {
    (start.ln_above, end.ln_above)
  }

  if outer == ln_zero { return ln_zero }
  if outer - inner < 1e-4 {
    // Even a wide range's tails can share most of their digits, under a far wider curve. Then the
    // density does better, unless it's far from flat.
    (ln_integral, tilt) = integrate(formula, low, high)
    if tilt < 0.01 or outer - inner < 1e-12 { return ln_integral }
  }

  outer + ln_complement(inner - outer)
}

// Integrates the density by Gauss's two-point rule. Returns the result's logarithm, and how much
// the density's logarithm differs between the two points.
fn integrate(formula: Formula, low: F64, high: F64) -> (F64, F64) {
  (form, start, width) = (formula.form, low - formula.origin, high - low)
  (middle, offset) = if form is :counting(_) {
    (start + (width - 1.0) / 2.0, ((width * width - 1.0) / 12.0).sqrt())
  } else {
    (start + width / 2.0, width / F64(12).sqrt())
  }

  (left, right) = (form.ln_density(middle - offset), form.ln_density(middle + offset))
  (width.ln() + ln_sum(left, right) - F64(2).ln(), (right - left).abs())
}
